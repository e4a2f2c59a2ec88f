.traces { display: grid; gap: 0.25rem; margin: 0; font-size: 0.85rem }

.trace { display: grid; grid-template-columns: 4em minmax(0, 1fr); align-items: center; font-weight: 700 }

svg {
  width: 100%;
  height: calc(var(--instrument-size) * 0.3);
  border-radius: 6px;
  background: repeating-linear-gradient(90deg, transparent 0 19px, #1c282d 19px 20px), #0b1215;
}

polyline {
  fill: none;
  stroke: currentColor;
  stroke-width: 2;
  stroke-linejoin: round;
  vector-effect: non-scaling-stroke;
}

figcaption { color: var(--dim); text-align: end; white-space: nowrap }

/* The lines take the color of the text. */
@media (forced-colors: active) {
  svg { background: none }
}
