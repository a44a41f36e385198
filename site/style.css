@import "stet/look";

@palette { color: #8a69c2 }

:root {
  --gold: #ffd479;
  --cream: #fff3da;
  --mist: #c5bde6;
  --glass: rgb(255 255 255 / 0.08);
  --radius: 12px;
  --font-heading: "Iowan Old Style", "Palatino Linotype", Georgia, "Liberation Serif", serif;
}

body {
  background: #15142f;
}

.game {
  display: grid;
  grid-template:
    "masthead stage" auto
    "story    stage" 1fr
    "controls stage" auto
    "controls prompt" auto / 22rem minmax(0, 1fr);
  height: 100dvh;
  color: var(--cream);
  background: url(./stars.svg), linear-gradient(#12122e, #26215a 55%, #553570);
}

.story p,
.prompt p {
  margin: 0;
}

h2 {
  font-family: var(--font-heading);
}

.masthead {
  grid-area: masthead;
  padding: 2rem 0 0 2rem;
}

h1 {
  font-size: 2.9rem;
  line-height: 1;
}

h1 em {
  color: var(--gold);
}

.stage {
  grid-area: stage;
  position: relative;
}

canvas {
  position: absolute;
  width: 100%;
  height: 100%;
  touch-action: none;
  user-select: none;
  -webkit-tap-highlight-color: transparent;
}

.story {
  grid-area: story;
  padding: 2.5rem 0 1rem 2rem;
  overflow-y: auto;
}

.eyebrow {
  color: var(--mist);
  font-size: 0.75rem;
  letter-spacing: 0.12em;
  text-transform: uppercase;
}

.story h2 {
  margin: 0.2rem 0 0.5rem;
  font-size: 1.7rem;
}

.note {
  font-size: 1.05rem;
  line-height: 1.5;
}

.compass,
.words-read {
  display: flex;
  flex-wrap: wrap;
  gap: 0.5rem;
  margin: 0.6rem 0 0;
  padding: 0;
  list-style: none;
}

.compass {
  gap: 0.6rem 1rem;
  margin: 1.5rem 0 2rem;
}

.compass b {
  display: inline-grid;
  place-items: center;
  width: 1.7rem;
  height: 1.7rem;
  margin-right: 0.15rem;
  border-radius: 50%;
  color: white;
  font-family: "DejaVu Sans", var(--font-sans);
}

.words-read li {
  min-width: 4.5rem;
  height: 2.2rem;
  padding: 0 0.7rem;
  border: 2px solid;
  border-radius: 9px;
  background: var(--cream);
  color: #3b2b4a;
  font: 700 1rem / 2rem var(--font-heading);
  text-align: center;
}

.words-read .blank {
  border: 2px dashed rgb(255 255 255 / 0.22);
  background: none;
}

.controls {
  grid-area: controls;
  display: grid;
  grid-template-columns: repeat(3, 1fr);
  gap: 0.5rem;
  align-content: end;
  padding: 0 0 2rem 2rem;
}

.controls button {
  min-height: 2.75rem;
  padding: 0 0.4rem;
  border-color: rgb(255 255 255 / 0.16);
  background: var(--glass);
  color: inherit;
}

.controls button:hover:enabled {
  background: rgb(255 255 255 / 0.18);
}

/* Its height is fixed, so that a longer sentence can't move the house under a finger. */
.prompt {
  grid-area: prompt;
  display: flex;
  gap: 1rem;
  align-items: center;
  justify-content: center;
  height: 4.5rem;
  padding: 0 1rem 1rem;
}

.prompt p {
  font: 1.3rem / 1.2 var(--font-heading);
  text-align: center;
}

.is-refusal {
  color: #ffc1b8;
}

.onward {
  flex: none;
  min-height: 2.75rem;
  border: none;
  background: var(--gold);
  color: #3b2b4a;
  font-weight: 700;
}

dialog.modal {
  width: min(50rem, 100vw - 1.5rem);
  max-width: none;
  border: 1px solid rgb(255 255 255 / 0.16);
  background: #211d4a;
  color: var(--cream);
}

dialog.modal > header {
  display: flex;
  align-items: center;
  justify-content: space-between;
}

dialog.modal h2 {
  font-size: 1.7rem;
}
