.pad {
  display: grid;
  justify-items: center;
  gap: 0.3rem;
  margin: 0;
}

svg { width: var(--instrument-size); fill: none }

.glass { fill: #0b1215 }
.sights { stroke: var(--rule) }
.groove { stroke: var(--rule); stroke-width: 8 }
.gathered { stroke: var(--gold); stroke-width: 8 }
.enough .gathered { stroke: var(--hit) }
.trail { stroke: var(--cream); stroke-width: 3; stroke-linecap: round; stroke-linejoin: round; opacity: 0.4 }
.puck { fill: var(--cream) }

figcaption { color: var(--dim); font-size: 0.85rem; white-space: nowrap }
.enough figcaption { color: var(--hit) }
.at-edge figcaption { color: var(--gold) }
