.chooser {
  /* The room for "All games" and the plot's scale. */
  --lead: 5.2rem;

  position: relative;
  display: grid;
  gap: 0.4rem;
}

.chooser :global([role="tablist"]) { display: flex; gap: 0.4rem; overflow: visible; border: 0; box-shadow: none }

.chooser :global([role="tab"]) {
  height: auto;
  min-height: 2.5rem;
  margin: 0;
  padding: 0 1rem;
  border: 0;
  border-radius: 8px;
  background: rgb(0 0 0 / 0.22);
  color: var(--cream);
  font-size: 0.9rem;
  font-weight: 700;
}

.chooser :global([role="tab"]:hover) { background: rgb(255 255 255 / 0.1) }

.chooser :global([role="tab"][aria-selected="true"]) {
  background: rgb(0 0 0 / 0.5);
  box-shadow: inset 0 0 0 2px var(--gold);
}

.has-plot :global([role="tablist"]) {
  display: grid;
  grid-template: 6.2rem / var(--lead);
  grid-auto-columns: minmax(0, 1fr);
  grid-auto-flow: column;
  gap: 0;
}

.has-plot :global([role="tab"]) { align-items: end; justify-content: center; min-width: 0; margin-inline: 1px; padding: 0 0 0.2rem }
.has-plot :global([role="tab"]:first-child) { align-items: center; margin: 0 1.4rem 0 0; white-space: normal }

.plot {
  position: absolute;
  top: 0.6rem;
  left: var(--lead);
  width: calc(100% - var(--lead));
  height: 3.9rem;
  pointer-events: none;
}

.plot, .dot { overflow: visible }
.plot text { fill: var(--dim-on-wall); font-size: 0.72rem; text-anchor: end }
g line { stroke: currentColor; stroke-width: 1.5 }
.rule { stroke: rgb(255 255 255 / 0.18) }

.ladder-delay { color: #8fd0ff; fill: currentColor }
.ladder-interference { color: #ffa9d0; fill: currentColor }
.ladder-both { color: var(--cream); fill: currentColor }

footer { display: flex; flex-wrap: wrap; align-items: center; gap: 0.4rem 1rem; min-height: 2.2rem }

.key { display: flex; flex-wrap: wrap; gap: 0 0.6rem; color: var(--dim-on-wall); font-size: 0.82rem }
.key span { display: flex; align-items: center; gap: 0.2rem }
.key svg { width: 0.9rem }

/* The plot keeps its colors, so it keeps a piece of the wall behind it. */
@media (forced-colors: active) {
  .chooser { border-radius: 8px; background: var(--wall); box-shadow: 0 0 0 0.5rem var(--wall); forced-color-adjust: none }
}
