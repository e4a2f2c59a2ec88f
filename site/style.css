@import "stet/look";
@import "./layouts.css";

@palette { color: #f4b73f; gray: warm }

:root {
  --font-heading: "Iowan Old Style", "Palatino Linotype", Palatino, Georgia, "Liberation Serif", serif;
  --radius: 10px;

  --wall: #17393f;
  --wall-lit: #2b6263;
  --bench: #141c21;
  --ink: #1b1720;
  --cream: #fbf2dc;
  --dim: #aab9b8;
  --dim-on-wall: #c3d2d0;
  --rule: #33444b;
  --gold: #f4b73f;
  --hit: #7fdca4;
  --miss: #ff8b78;
}

body {
  background: var(--bench);
  color: var(--cream);
}

button:not(.primary, .plain, .ghost, .danger) { background: rgb(255 255 255 / 0.12) }
button:not(.primary, .plain, .ghost, .danger):hover { background: rgb(255 255 255 / 0.2) }

/* The tips appear over the chart, which is pale. */
[role="tooltip"] { background: var(--ink); color: var(--cream) }
