.machine {
  display: block;
  width: 100%;
  overflow: visible;
  stroke: var(--ink);
  stroke-width: 3;
  stroke-linecap: round;
  stroke-linejoin: round;
  transition: filter 0.4s;
}

.off { filter: saturate(0.45) brightness(0.72) }

.lid {
  transform-origin: 46px 194px;
  transition: rotate 0.16s 0.14s ease-in;
}

/* The arm is put away by shrinking it to its shoulder, which is behind the case. */
.arm {
  transform-origin: 88px 214px;
  scale: 0;
  transition: scale 0.2s ease-in;
}

.open .lid { rotate: -116deg; transition: rotate 0.16s ease-out }
.open .arm { scale: 1; transition: scale 0.22s ease-out }

.lever {
  transform-origin: 178px 196px;
  rotate: -24deg;
  fill: #f0503c;
  transition: rotate 0.08s;
}

.off .lever { rotate: 32deg }

.outline { stroke-width: 12 }
.steel { stroke: #d5dde0; stroke-width: 6 }
.outline.thick { stroke-width: 18 }
.steel.thick { stroke: #9aa9b1; stroke-width: 12 }
.ribs { stroke: #5d6c75; stroke-width: 12; stroke-dasharray: 2 7; stroke-linecap: butt }
.brass { fill: #dba23c }
.rivet, .pupil, .foot { fill: var(--ink); stroke: none }
.glove { fill: #fffdf5 }
.crease { stroke-width: 2 }

.shade { fill: rgb(60 20 40 / 0.18); stroke: none }
.shine { fill: none; stroke: rgb(255 255 255 / 0.5) }
.lamp { fill: #b8ff7a; stroke-width: 2.5 }
.off .lamp { fill: #39413a }
.nameplate { transform-origin: 120px 280px; scale: var(--name-scale, 1) }
.plate { fill: var(--cream); stroke-width: 2 }

.name, .snore {
  stroke: none;
  font-family: var(--font-heading);
  font-weight: 700;
  text-anchor: middle;
}

.name { fill: var(--ink); font-size: 15px }
.snore { fill: white; font-size: 24px; font-style: italic }

.eye { fill: white }
.eyelid { fill: #5d5566 }
.line { fill: none }
.caught .mouth { fill: #7a2230 }
