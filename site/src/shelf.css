.shelf {
  --place-width: min(19.4vw, max(8rem, (100dvh - 23rem) * 0.72), 21rem);
  --plank: 18px;

  display: flex;
  flex-wrap: wrap;
  align-content: end;
  justify-content: center;
  padding-bottom: 1.5rem;
}

.place {
  position: relative;
  width: var(--place-width);
  padding-bottom: var(--plank);
}

/* Each place has its own length of plank, so that the shelf can break into two on a phone. */
.place::after {
  content: "";
  position: absolute;
  inset: auto -0.5px 0;
  height: var(--plank);
  background: linear-gradient(#d9a066 0 22%, #a86a3a 22% 80%, #7d4a28 80%);
  box-shadow: 0 calc(var(--plank) * 0.6) 0 #122c31;
}

.pick {
  position: absolute;
  inset: 0 0 var(--plank);
  width: 100%;
  height: auto;
  border-radius: 16px 16px 0 0;
  background: none;
  cursor: pointer;
}

.key, .tag {
  position: absolute;
  z-index: 1;
  left: 50%;
  border: 2px solid var(--ink);
  border-radius: 1rem;
  color: var(--ink);
  font-weight: 700;
  text-align: center;
}

.key {
  bottom: calc(var(--plank) / -1.2);
  translate: -50% 50%;
  width: 1.8em;
  background: var(--cream);
  line-height: 1.6;
}

/* It wraps sooner than be wider than its place, so it can't cover a neighbor's. */
.tag {
  top: calc(100% - var(--plank));
  translate: -50% 0;
  width: max-content;
  max-width: 100%;
  padding: 0.25em min(0.8em, 5%);
  line-height: 1.1;
  animation: pop 0.25s ease-out;
}

.yours { background: var(--hit) }
.mistaken { background: var(--miss) }

@media (hover: hover) {
  .pick:hover .key { background: var(--gold); scale: 1.2 }
}

@keyframes pop {
  from { opacity: 0; scale: 0.5 }
}

@media (max-width: 640px), (max-height: 560px) {
  .shelf { --plank: 10px; padding-bottom: 1rem; font-size: min(0.75rem, 2.9vw) }
}

/* A tall window has three boxes above two. */
@media (max-aspect-ratio: 4 / 5) and (min-height: 660px) {
  .shelf { --place-width: max(26vw, min(32.5vw, (100dvh - 23.5rem) * 0.35)) }
}

@media (orientation: landscape) and (max-height: 560px) {
  .shelf { --place-width: clamp(4rem, (100dvh - 14rem) * 0.72, 19.4vw) }

  /* There's width to spare, so small boxes stand apart and their tags keep to one line. */
  .place {
    box-sizing: content-box;
    padding-inline: max(0px, (min(6.5rem, 19.4vw) - var(--place-width)) / 2);
  }
}

/* Five abreast on an upright phone, a tag takes two lines. */
@media (max-width: 480px) and (max-height: 659px) {
  .shelf { padding-bottom: 1.5rem }
}
