.message { display: grid; justify-items: center; gap: 0.85rem; text-align: center }

h2 { margin: 0; font: 700 clamp(1.35rem, 2.5vw, 2rem) / 1.15 var(--font-heading) }
.hit { color: var(--hit) }
.miss { color: var(--miss) }

p {
  max-width: 30rem;
  margin: 0;
  color: var(--dim);
  font-size: 1.02rem;
  line-height: 1.45;
  text-wrap: balance;
}

.row { justify-content: center }
button { min-width: 8rem; min-height: 2.8rem; font-size: 1.05rem; font-weight: 700 }

/* It looks like the numbers on the boxes. */
.shortcut {
  width: 1.5em;
  border-radius: 50%;
  background: var(--cream);
  color: var(--ink);
  font-size: 0.85em;
  line-height: 1.5;
}

@media (max-width: 640px) and (orientation: portrait) {
  .message { gap: 0.55rem }
  p { font-size: 0.88rem; line-height: 1.35 }
}

@media (orientation: landscape) and (max-height: 560px) {
  .message { gap: 0.4rem }
  h2 { font-size: 1.2rem }
  p { font-size: 0.82rem; line-height: 1.3 }
  button { min-height: 2.3rem }
}

@media (orientation: landscape) and (max-height: 335px) {
  .message { gap: 0.25rem }
  h2 { font-size: 0.95rem }
  p { font-size: 0.72rem; line-height: 1.2 }
  button { min-width: 6rem; min-height: 2rem; height: 2rem; font-size: 0.9rem }
}

/* Three buttons have to share one line on a small phone. */
@media (max-width: 1100px), (max-height: 560px) {
  .crowded { gap: 0.4rem }
  .crowded button { min-width: 4rem; padding-inline: 0.55rem; font-size: 0.88rem; white-space: nowrap }
}

@media (max-width: 640px), (max-height: 560px) {
  .crowded { flex-wrap: nowrap }
}
