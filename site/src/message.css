.message { display: grid; justify-items: center; gap: 0.85rem; text-align: center }

h2 { margin: 0; font: 700 clamp(1.35rem, 2.5vw, 2rem) / 1.15 var(--font-heading) }
.hit { color: var(--hit) }
.miss { color: var(--miss) }

p {
  max-width: 30rem;
  margin: 0;
  color: var(--dim);
  font-size: 1.02rem;
  line-height: 1.45;
  text-wrap: balance;
}

.row { justify-content: center }
button { min-width: 8rem; min-height: 2.8rem; font-size: 1.05rem; font-weight: 700 }

/* It looks like the numbers on the boxes. */
.shortcut {
  width: 1.5em;
  border-radius: 50%;
  background: var(--cream);
  color: var(--ink);
  font-size: 0.85em;
  line-height: 1.5;
}
