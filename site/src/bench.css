/* Its height is the same at every stage, so that the shelf stays where it is. */
.bench {
  --instrument-size: 10.5rem;

  position: relative;
  display: grid;
  grid-template-columns: minmax(0, 1fr) minmax(0, 1.5fr) minmax(0, 1fr);
  align-items: center;
  gap: 0 clamp(1rem, 3vw, 2.5rem);
  min-height: 16rem;
  padding: 0.75rem max(1rem, 3vw, 50vw - 38rem);
}

.message {
  grid-area: 1 / 2;
  display: grid;
  justify-items: center;
  gap: 0.85rem;
  text-align: center;
}

h2 { margin: 0; font-family: var(--font-heading); font-size: clamp(1.35rem, 2.5vw, 2rem); line-height: 1.15 }
p { max-width: 30rem; margin: 0; color: var(--dim); font-size: 1.02rem; line-height: 1.45; text-wrap: balance }
.row { justify-content: center }
button { min-width: 8rem; min-height: 2.8rem; font-size: 1.05rem; font-weight: 700 }

.hit { color: var(--hit) }
.miss { color: var(--miss) }

.fuse {
  position: absolute;
  inset: 0 0 auto;
  height: 5px;
  background: var(--gold);
}

@media (max-width: 640px) and (orientation: portrait) {
  .bench {
    --instrument-size: 6rem;

    grid-template: minmax(10.25rem, auto) 8rem / minmax(0, 1fr) minmax(0, 1fr);
    padding-block: 0.5rem;
  }

  .message { grid-area: 1 / 1 / 2 / 3; gap: 0.55rem }
  p { font-size: 0.88rem; line-height: 1.35 }
}

@media (orientation: landscape) and (max-height: 560px) {
  .bench {
    --instrument-size: 6rem;

    grid-template-columns: minmax(0, 1fr) minmax(0, 2.4fr) minmax(0, 1fr);
    gap: 0.75rem;
    min-height: 9.25rem;
    padding-block: 0.4rem;
  }

  .message { gap: 0.4rem }
  h2 { font-size: 1.2rem }
  p { font-size: 0.82rem; line-height: 1.3 }
  button { min-height: 2.3rem }
}
