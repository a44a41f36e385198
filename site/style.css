/* This has what looks the same in every window, and then the four layouts:

     upright    a phone, or any window that's narrow or no wider than it's high
     sideways   a side panel in a short window, such as a phone on its side
     desktop    a side panel with room to spare
     laptop     the desktop's panel, closed up so that it never scrolls
*/
@import "stet/look";

@palette { color: #8a69c2 }

:root {
  --gold: #ffd479;
  --cream: #fff3da;
  --mist: #c5bde6;
  --glass: rgb(255 255 255 / 0.08);
  --radius: 12px;
  --font-heading: "Iowan Old Style", "Palatino Linotype", Georgia, "Liberation Serif", serif;
}

body {
  background: #15142f;
}

.game {
  display: grid;
  color: var(--cream);
  background: linear-gradient(#12122e, #26215a 55%, #553570);
}

.story p,
.prompt p {
  margin: 0;
}

h2 {
  font-family: var(--font-heading);
}

.masthead {
  grid-area: masthead;
}

h1 {
  line-height: 1;
}

h1 em {
  color: var(--gold);
}

.stage {
  grid-area: stage;
  position: relative;
  background: url(./stars.svg);
}

canvas {
  position: absolute;
  width: 100%;
  height: 100%;
  touch-action: none;
  user-select: none;
  -webkit-tap-highlight-color: transparent;
}

/* Its focus shows as the cursor that it draws. */
canvas:focus-visible {
  outline: none;
}

.story {
  grid-area: story;
  overflow-y: auto;
}

.eyebrow {
  color: var(--mist);
  font-size: 0.75rem;
  letter-spacing: 0.12em;
  text-transform: uppercase;
}

.compass,
.words-read {
  display: flex;
  padding: 0;
  list-style: none;
}

.compass {
  flex-wrap: wrap;
}

.compass b {
  display: inline-grid;
  place-items: center;
  border-radius: 50%;
  color: white;
  font-family: "DejaVu Sans", var(--font-sans);
}

.words-read {
  margin: 0.6rem 0 0;
}

.words-read li {
  border: 2px solid;
  border-radius: 9px;
  background: var(--cream);
  color: #3b2b4a;
  font-family: var(--font-heading);
  font-weight: 700;
  text-align: center;
}

.words-read .blank {
  border: 2px dashed rgb(255 255 255 / 0.22);
  background: none;
}

.controls {
  grid-area: controls;
  display: grid;
  align-content: end;
}

.controls button,
.send {
  min-height: 2.75rem;
  border-color: rgb(255 255 255 / 0.16);
  background: var(--glass);
  color: inherit;
}

.controls button:hover:enabled,
.send:hover {
  background: rgb(255 255 255 / 0.18);
}

/* Each layout fixes its height, so that a longer sentence can't move the house under a finger. */
.prompt {
  grid-area: prompt;
  display: flex;
  gap: 1rem;
  align-items: center;
  justify-content: center;
}

.prompt p {
  font-family: var(--font-heading);
  line-height: 1.2;
  text-align: center;
}

.is-refusal {
  color: #ffc1b8;
}

.onward {
  flex: none;
  min-height: 2.75rem;
  border: none;
  background: var(--gold);
  color: #3b2b4a;
  font-weight: 700;
}

/* At the bottom, a toast would cover a phone's buttons. */
.toasts {
  --toasts-inset: 0.5rem 0.5rem auto auto;
}

/* An error stays, so it goes over the game's name, clear of a dialog's Close. */
.toasts:has([data-kind="error"]) {
  --toasts-inset: 0.5rem auto auto 0.5rem;
}

/* It has a Dismiss button of its own. */
.toast[data-kind="error"] [aria-label="Dismiss"] {
  display: none;
}

dialog.modal {
  width: min(50rem, 100vw - 1.5rem);
  max-width: none;
  border: 1px solid rgb(255 255 255 / 0.16);
  background: #211d4a;
  color: var(--cream);
}

dialog.modal > header {
  display: flex;
  align-items: center;
  justify-content: space-between;
}

dialog.modal h2 {
  font-size: 1.7rem;
}

/* UPRIGHT. The house goes between the words and one row of buttons, and everything else is small
   to leave it room. A window has this layout unless it's one of those below. */

.game {
  grid-template:
    "masthead" auto
    "story"    auto
    "stage"    minmax(19rem, 1fr)
    "prompt"   auto
    "controls" auto / minmax(0, 1fr);
  min-height: 100dvh;
}

.masthead {
  padding: 0.75rem 1rem 0;
}

h1 {
  font-size: 1.4rem;
}

.story {
  padding: 0.6rem 1rem 0;
}

/* The padding leaves room for Send. */
.story h2 {
  margin: 0;
  padding-right: 4.25rem;
  font-size: 1.2rem;
}

.note {
  font-size: 0.875rem;
  line-height: 1.35;
}

.compass {
  gap: 0.25rem 0.5rem;
  margin: 0.5rem 0 0;
  font-size: 0.7rem;
}

.compass b {
  width: 1.15rem;
  height: 1.15rem;
}

.par {
  display: none;
}

/* The words scroll, since a second row would push the house down in the middle of a game. */
.words-read {
  gap: 0.25rem;
  overflow-x: auto;
  scrollbar-width: none;
}

.words-read li {
  flex: none;
  min-width: 3rem;
  height: 1.5rem;
  padding: 0 0.25rem;
  font-size: 0.7rem;
  line-height: 1.25rem;
}

.prompt {
  height: 3.5rem;
  padding: 0 1rem;
}

.prompt p {
  font-size: 1.05rem;
}

.controls {
  grid-template-columns: repeat(7, 1fr);
  gap: 0.3rem;
  padding: 0 0.5rem 0.5rem;
}

.controls button {
  flex-direction: column;
  gap: 0.1rem;
  height: 3rem;
  padding: 0;
  font-size: 0.7rem;
}

/* Send goes beside the house's title, since a row of its own would move the house. */
.send {
  grid-area: story;
  place-self: start end;
  width: 4.5rem;
  margin: 0.25rem 0.5rem -0.5rem 0;
  padding: 0;
  font-size: 0.7rem;
  white-space: normal;
}

.send svg {
  display: none;
}

/* The other three layouts put the words and two rows of buttons in a panel beside the house. */
@media (aspect-ratio > 1 / 1) and (width > 35rem) {
  .game {
    grid-template:
      "masthead stage" auto
      "story    stage" 1fr
      "send     stage" auto
      "controls stage" auto
      "controls prompt" auto / min(22rem, 38%) minmax(0, 1fr);
    height: 100dvh;
  }

  .story h2 {
    padding-right: 0;
  }

  /* Twelve columns divide evenly into the first row's three buttons, and the second's four. */
  .controls {
    grid-template-columns: repeat(12, 1fr);
  }

  .controls button {
    grid-column: span 3;
  }

  .controls button:nth-child(-n + 3) {
    grid-column: span 4;
  }

  /* SIDEWAYS. Everything is as small as it is upright. The house's title can scroll away, so Send
     goes beside the game's name. */
  @media (height <= 36rem) {
    .send {
      grid-area: masthead;
    }

    h1 {
      padding-right: 4.25rem;
      font-size: 1.05rem;
    }
  }

  /* DESKTOP. Everything is full size, the par shows, the words wrap, and Send has its own row.
     `revert-layer` gives a button back what Stet's look gives it. */
  @media (height > 36rem) {
    .masthead {
      padding: 2rem 0 0 2rem;
    }

    h1 {
      font-size: 2.9rem;
    }

    .story {
      padding: 2.5rem 0 1rem 2rem;
    }

    .story h2 {
      margin: 0.2rem 0 0.5rem;
      font-size: 1.7rem;
    }

    .note {
      font-size: 1.05rem;
      line-height: 1.5;
    }

    .compass {
      gap: 0.6rem 1rem;
      margin: 1.5rem 0 2rem;
      font-size: inherit;
    }

    .compass b {
      width: 1.7rem;
      height: 1.7rem;
      margin-right: 0.15rem;
    }

    .par {
      display: block;
    }

    .words-read {
      flex-wrap: wrap;
      gap: 0.5rem;
      overflow-x: visible;
    }

    .words-read li {
      flex: initial;
      min-width: 4.5rem;
      height: 2.2rem;
      padding: 0 0.7rem;
      font-size: 1rem;
      line-height: 2rem;
    }

    .prompt {
      height: 4.5rem;
      padding-bottom: 1rem;
    }

    .prompt p {
      font-size: 1.3rem;
    }

    .controls {
      gap: 0.5rem;
      padding: 0 0 2rem 2rem;
    }

    .controls button {
      height: auto;
      padding: 0 0.4rem;
    }

    /* Only the first row has room for a label beside its icon. */
    .controls button:nth-child(-n + 3) {
      flex-direction: row;
      gap: revert-layer;
      font-size: revert-layer;
    }

    .send {
      grid-area: send;
      place-self: auto;
      width: auto;
      margin: 0 0 0.5rem 2rem;
      padding: 0 0.4rem;
      font-size: revert-layer;
      white-space: revert-layer;
    }

    .send svg {
      display: revert-layer;
    }

    /* LAPTOP. The headings and gaps are smaller, and the gaps grow with the window. */
    @media (width >= 1280px) and (height <= 54rem) {
      .game {
        --spare: calc(100dvh - 36rem);
      }

      .masthead {
        padding-top: calc(1rem + var(--spare) * 0.05);
      }

      h1 {
        font-size: 1.7rem;
      }

      .story {
        padding-top: calc(0.6rem + var(--spare) * 0.1);
        padding-bottom: 0;
      }

      .story h2 {
        margin: 0 0 0.2rem;
        font-size: 1.5rem;
      }

      .note {
        font-size: 1rem;
        line-height: 1.35;
      }

      .compass {
        row-gap: 0.35rem;
        margin: calc(0.6rem + var(--spare) * 0.06) 0;
      }

      .controls {
        padding-bottom: calc(0.75rem + var(--spare) * 0.07);
      }
    }
  }
}
