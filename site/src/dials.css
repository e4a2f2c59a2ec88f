.dials { display: flex; justify-content: center; gap: clamp(0.6rem, 1.5vw, 1.25rem) }
.dial { flex: 0 1 calc(var(--instrument-size) * 0.85); min-width: 0; margin: 0; text-align: center }

svg { display: block; width: 100% }

.face { fill: var(--cream); stroke: #dba23c; stroke-width: 5 }
.red-zone { fill: none; stroke: var(--miss); stroke-width: 8 }
.mark { stroke: var(--ink); stroke-width: 1.5 }
.needle { fill: #d63a28; transition: rotate 0.6s cubic-bezier(0.3, 1.6, 0.5, 1) }
.hub { fill: var(--ink) }

/* A name may be a little wider than its dial. */
figcaption { margin-inline: -0.3rem; color: var(--dim); font-size: min(0.85rem, 3.5vw); line-height: 1.25 }
b { display: block; margin-top: 0.3rem; color: var(--cream); font-size: 1.5em }
