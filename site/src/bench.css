/* Its height is the same at every stage, so that the shelf stays where it is. */
.bench {
  --instrument-size: 10.5rem;

  position: relative;
  display: grid;
  grid-template-columns: minmax(0, 1fr) minmax(0, 1.5fr) minmax(0, 1fr);
  align-items: center;
  gap: 0 clamp(1rem, 3vw, 2.5rem);
  min-height: 16rem;
  padding: 0.75rem max(1rem, 3vw, 50vw - 38rem);
}

.middle { grid-area: 1 / 2 }

.fuse {
  position: absolute;
  inset: 0 0 auto;
  height: 5px;
  background: var(--gold);
}

@media (forced-colors: active) {
  .fuse { background: CanvasText }
}

@media (max-width: 640px) and (orientation: portrait), (max-width: 640px) and (min-height: 561px) {
  .bench {
    --instrument-size: 6rem;

    grid-template: minmax(10.25rem, auto) 8rem / minmax(0, 1fr) minmax(0, 1fr);
    padding-block: 0.5rem;
  }

  .middle { grid-area: 1 / 1 / 2 / 3 }
}

@media (orientation: landscape) and (max-height: 560px) {
  .bench {
    --instrument-size: 6rem;

    /* To fit a row of three buttons, the instruments may stand out in the padding. */
    grid-template-columns: minmax(8rem, 1fr) minmax(min(17rem, 100vw - 18.25rem), 2.4fr) minmax(8rem, 1fr);
    justify-content: center;
    gap: 0.75rem;
    min-height: 9.25rem;
    padding-block: 0.4rem;
  }
}

/* A small phone on its side. */
@media (orientation: landscape) and (max-height: 335px) {
  .bench {
    --instrument-size: 5rem;

    gap: 0.5rem;
    min-height: 7rem;
    padding: 0.25rem 0.5rem;
  }
}
