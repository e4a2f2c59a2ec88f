.tally { display: grid; justify-items: end; gap: 0.25rem; margin-left: auto; font-size: 0.9rem; white-space: nowrap }
.lamps { display: flex; gap: clamp(2px, 0.4vw, 5px) }

i { width: clamp(5px, 1vw, 12px); aspect-ratio: 1; border-radius: 50%; background: rgb(0 0 0 / 0.35) }
.hit { background: var(--hit) }

/* A miss has a shape of its own, for those who can't tell it by its color. */
.miss { border-radius: 1px; background: var(--miss); scale: 1 0.4 }

@media (forced-colors: active) {
  i { border: 1px solid }
  .hit, .miss { background: CanvasText }
}
