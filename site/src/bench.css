/* Its height is the same at every stage, so that the shelf stays where it is. */
.bench {
  --instrument-size: 10.5rem;

  position: relative;
  display: grid;
  grid-template-columns: minmax(0, 1fr) minmax(0, 1.5fr) minmax(0, 1fr);
  align-items: center;
  gap: 0 clamp(1rem, 3vw, 2.5rem);
  min-height: 16rem;
  padding: 0.75rem max(1rem, 3vw, 50vw - 38rem);
}

.middle { grid-area: 1 / 2 }

.fuse {
  position: absolute;
  inset: 0 0 auto;
  height: 5px;
  background: var(--gold);
}

@media (forced-colors: active) {
  .fuse { background: CanvasText }
}
