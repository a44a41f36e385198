@import "stet/look";

@palette { color: #8a69c2 }

:root {
  --gold: #ffd479;
  --cream: #fff3da;
  --mist: #c5bde6;
  --glass: rgb(255 255 255 / 0.08);
  --radius: 12px;
  --font-heading: "Iowan Old Style", "Palatino Linotype", Georgia, "Liberation Serif", serif;
}

body {
  background: #15142f;
}

.game {
  display: grid;
  grid-template:
    "masthead stage" auto
    "story    stage" 1fr
    "controls stage" auto
    "controls prompt" auto / 22rem minmax(0, 1fr);
  height: 100dvh;
  color: var(--cream);
  background: url(./stars.svg), linear-gradient(#12122e, #26215a 55%, #553570);
}

.masthead {
  grid-area: masthead;
  padding: 2rem 0 0 2rem;
}

.stage {
  grid-area: stage;
  position: relative;
}

canvas {
  position: absolute;
  width: 100%;
  height: 100%;
}
