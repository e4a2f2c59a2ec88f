@import "stet/look";

@palette { color: #f4b73f; gray: warm }

:root {
  --font-heading: "Iowan Old Style", "Palatino Linotype", Palatino, Georgia, "Liberation Serif", serif;
  --radius: 10px;

  --wall: #17393f;
  --wall-lit: #2b6263;
  --bench: #141c21;
  --ink: #1b1720;
  --cream: #fbf2dc;
  --dim: #aab9b8;
  --dim-on-wall: #c3d2d0;
  --rule: #33444b;
  --gold: #f4b73f;
  --hit: #7fdca4;
  --miss: #ff8b78;
}

/* The shelf can't be scrolled, so a large default font gives way there, as far as 16 pixels. Each
   layout in bench.css and shelf.css needs so many rems, across and down. */
:root:has(.at-shelf) {
  --across: 40;
  --down: 33.3;

  font-size: min(1rem, max(16px, min(100vw / var(--across), 100dvh / var(--down))));
}

@media (max-width: 640px) {
  :root:has(.at-shelf) { --across: 19.5; --down: 31 }
}

@media (max-aspect-ratio: 4 / 5) and (min-height: 660px) {
  :root:has(.at-shelf) { --down: 38 }
}

@media (orientation: landscape) and (max-height: 560px) {
  :root:has(.at-shelf) { --across: 35.5; --down: 19.5 }
}

@media (orientation: landscape) and (max-height: 335px) {
  :root:has(.at-shelf) { --down: 17 }
}

body {
  background: var(--bench);
  color: var(--cream);
}

button:not(.primary, .plain, .ghost, .danger) { background: rgb(255 255 255 / 0.12) }
button:not(.primary, .plain, .ghost, .danger):hover { background: rgb(255 255 255 / 0.2) }

/* The tips appear over the chart, which is pale. */
[role="tooltip"] { background: var(--ink); color: var(--cream) }
