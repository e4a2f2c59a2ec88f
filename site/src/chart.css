.chart {
  margin: 0;
  padding: clamp(0.6rem, 2vw, 1.5rem);
  border-radius: 14px;
  background: var(--cream);
  box-shadow: 0 10px 0 rgb(0 0 0 / 0.25);
  color: var(--ink);

  /* Forced colors would replace the paper, but not what's drawn on it. */
  forced-color-adjust: none;
}

.chart > svg { display: block; width: 100%; fill: var(--ink); font-size: 13px; text-anchor: middle }

.grid { stroke: #e3d6b6 }
.ray { stroke: #9b8f76; stroke-width: 1.5 }
.interference-label { text-anchor: end }
.axis-name { font-size: 1.1em; font-weight: 700 }

.region { fill: rgb(244 183 63 / 0.5) }
.frontier { fill: none; stroke: #b9740c; stroke-width: 3; stroke-linejoin: round }

.bands { stroke: #6b4fbb; stroke-width: 28; stroke-linecap: round; opacity: 0.28 }
figcaption .bands { stroke-width: 16 }

.earlier { fill: none; stroke: #4a6fa5; stroke-width: 2.5; stroke-dasharray: 6 3 }

.place-name { font: italic 700 24px var(--font-heading) }
.stranger { fill: #857a66; text-anchor: end }
.self { fill: #7c4a00 }

.hit { fill: #1c7a4d; stroke: #1c7a4d; stroke-width: 2 }

/* An outline would make a slice look bigger than it is. */
path.hit { stroke: none }

.miss { fill: white; stroke: #c8402d; stroke-width: 2 }
.check, .cross { fill: none; stroke-width: 2.4; stroke-linecap: round; stroke-linejoin: round }
.check { stroke: white }
.cross { stroke: #c8402d }
.mark:focus-visible { outline-color: var(--ink) }
.count-badge { stroke: var(--cream) }
.count { fill: white; font-size: 14px; font-weight: 700 }

figcaption {
  display: flex;
  flex-wrap: wrap;
  justify-content: center;
  gap: 0.3rem 1.1rem;
  margin-top: 0.75rem;
  color: inherit;
  font-size: 0.85rem;
}

figcaption span { display: flex; align-items: center; gap: 0.35rem }
figcaption svg { width: 1.2rem }

/* This leaves room for the plot of games beneath it. */
@media (min-width: 801px) {
  .chart > svg { max-height: max(22rem, 100dvh - 22.5rem) }
}

@media (max-width: 640px) {
  .chart > svg { font-size: 16px }
}
