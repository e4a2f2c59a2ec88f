/* It takes the height that the header and the bench leave, and its boxes shrink to fit that. Their
   names keep to the usual size, which a large font never makes smaller. layouts.css changes these
   sizes for small and tall windows. */
.shelf {
  /* About what the header (3.75rem), the bench (16rem), the plank and the overhang take. The 368px
     is 23rem in a 16-pixel font, so that a larger font doesn't shrink the usual width. */
  --taken-height: min(23rem, 368px);

  /* A box is 240 wide by 322 high, or 0.745. This is a little less, to leave some wall above it. */
  --width-per-height: 0.72;
  --width-by-height: calc((100dvh - var(--taken-height)) * var(--width-per-height));

  /* At 19.4vw, five boxes all but fill the window's width. */
  --usual-width: min(19.4vw, max(8rem, var(--width-by-height)), 21rem);
  --least-place: min(8rem, 19.4vw);
  --rows: 1;
  --plank: 18px;

  /* The room beneath a plank, for a box's number or its tag. */
  --overhang: 1.5rem;

  container-type: size;
  display: flex;
  align-content: end;
  align-items: end;
  justify-content: center;
  min-height: 6.5rem;
}

/* A box is drawn 240 wide by 322 high. Small ones stand apart, so that their tags have room. */
.place {
  --headroom: calc(100cqh / var(--rows) - var(--plank) - var(--overhang));
  --box-width: min(var(--usual-width), var(--headroom) * 240 / 322);

  /* This needs a browser that can divide one length by another. In any other, a name plate just
     shrinks with its box. */
  --name-scale: calc(var(--usual-width) / var(--box-width));

  position: relative;
  box-sizing: content-box;
  width: var(--box-width);
  margin-bottom: var(--overhang);
  padding: 0 max(0px, (var(--least-place) - var(--box-width)) / 2) var(--plank);
}

/* Each place has its own length of plank, so that the shelf can break into two on a phone. */
.place::after {
  content: "";
  position: absolute;
  inset: auto -0.5px 0;
  height: var(--plank);
  background: linear-gradient(#d9a066 0 22%, #a86a3a 22% 80%, #7d4a28 80%);
  box-shadow: 0 calc(var(--plank) * 0.6) 0 #122c31;
}

.pick {
  position: absolute;
  inset: 0 0 var(--plank);
  width: 100%;
  height: auto;
  border-radius: 16px 16px 0 0;
  background: none;
  cursor: pointer;
}

.key, .tag {
  position: absolute;
  z-index: 1;
  left: 50%;
  border: 2px solid var(--ink);
  border-radius: 1rem;
  color: var(--ink);
  font-weight: 700;
  text-align: center;
}

.key {
  bottom: min(var(--plank) / -1.2, -0.7em);
  translate: -50% 50%;
  width: 1.8em;
  background: var(--cream);
  line-height: 1.6;
}

/* It wraps sooner than be wider than its place, so it can't cover a neighbor's. */
.tag {
  top: calc(100% - var(--plank));
  translate: -50% 0;
  width: max-content;
  max-width: 100%;
  padding: 0.25em min(0.8em, 5%);
  line-height: 1.1;
  animation: pop 0.25s ease-out;
}

.yours { background: var(--hit) }
.mistaken { background: var(--miss) }

@media (hover: hover) {
  .pick:hover .key { background: var(--gold); scale: 1.2 }
}

@keyframes pop {
  from { opacity: 0; scale: 0.5 }
}
