.results {
  display: grid;
  grid-template: "summary charts" "limits charts" / minmax(0, 1fr) minmax(0, 1.55fr);
  align-content: center;
  gap: 0.75rem clamp(1.5rem, 4vw, 4rem);
  width: min(100%, 76rem);
  margin-inline: auto;
  padding: 1rem clamp(1rem, 3vw, 2.5rem) 1.25rem;
}

.summary { grid-area: summary; display: grid; align-self: end; gap: 1rem; outline: none }
.limits { grid-area: limits; display: grid; align-self: start; gap: 1rem }
.charts { grid-area: charts; display: grid; align-self: center; gap: 1.4rem }

.sleepers {
  display: grid;
  grid-template-columns: repeat(5, 1fr);
  max-width: 28rem;
  margin-top: -2.5rem;
  border-bottom: 6px solid #a86a3a;
  pointer-events: none;
}

hgroup { display: grid; gap: 0.1rem }
.showing { color: var(--dim-on-wall); font-size: 0.95rem; font-weight: 700 }

h2 { margin: 0; color: var(--gold); font: 700 clamp(2rem, 3.6vw, 2.9rem) / 1.05 var(--font-heading) }
p { margin: 0; font-size: 1.05rem }
small { color: var(--dim-on-wall) }

dl { display: grid; gap: 0; margin: 0 }

/* A row is as high with no range, so that nothing jumps from one game to the next. */
dl > div {
  display: grid;
  grid-template: auto minmax(1.2rem, auto) / auto 1fr;
  align-items: baseline;
  gap: 0 1rem;
  padding-block: 0.4rem;
  border-bottom: 1px solid rgb(255 255 255 / 0.18);
}

dt { color: var(--dim-on-wall); font-size: 1rem; white-space: nowrap }
dd { margin: 0; text-align: end }
.limit { font-size: 1.3rem; font-weight: 700; line-height: 1.25 }
.doubt { grid-column: 1 / -1; color: var(--dim-on-wall); font-size: 0.88rem; line-height: 1.2rem }
button { min-height: 2.8rem; padding-inline: 1rem; font-size: 1.05rem; font-weight: 700 }
.forget { height: 2.2rem; min-height: 0; margin-left: auto; padding-inline: 0.9rem; font-size: 0.9rem }

/* On a phone, the rank and the whole chart come first, so that they show without scrolling. */
@media (max-width: 800px) {
  .results { grid-template: "summary" "charts" "limits" / minmax(0, 1fr); align-content: start; padding-top: 0.6rem }
  .summary { gap: 0.4rem; scroll-margin-top: 6rem }
  .sleepers { display: none }
  h2 { font-size: clamp(1.6rem, 8vw, 2rem) }
  p { font-size: 0.92rem; line-height: 1.35 }
  .limits button { padding-inline: 0.7rem; font-size: 0.98rem }
}
