main {
  display: grid;
  grid-template: 1fr auto / minmax(0, 1fr);
  min-height: 100dvh;
  background: var(--bench);
  color: var(--cream);
  outline: none;
}

.at-shelf {
  user-select: none;
  -webkit-user-select: none;

  /* Every touch moves the hand, so one mustn't scroll the page, nor two zoom it. */
  touch-action: none;
}

.wall {
  display: grid;
  grid-template: auto 1fr / minmax(0, 1fr);
  overflow: clip;
  background:
    var(--lamp, none) top center / auto 100% no-repeat,
    repeating-linear-gradient(90deg, rgb(255 255 255 / 0.022) 0 28px, transparent 28px 56px),
    radial-gradient(ellipse 62% 85% at 50% 62%, var(--wall-lit), var(--wall));
}

header {
  display: flex;
  align-items: center;
  justify-content: space-between;
  gap: 1rem;
  padding: 1rem clamp(1rem, 3vw, 2.5rem) 0;
}

h1 {
  margin: 0;
  font-size: clamp(1.3rem, 3vw, 2.2rem);
  white-space: nowrap;
}

h1 em { color: var(--gold) }

.title { display: flex; flex-wrap: wrap; align-items: center; gap: 0 0.75rem }

.guest {
  padding-inline: 0.6em;
  border-radius: 1rem;
  background: var(--cream);
  color: var(--ink);
  font-size: clamp(0.72rem, 1.6vw, 0.95rem);
  font-weight: 700;
  white-space: nowrap;
}
