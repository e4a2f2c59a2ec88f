/* How the shelf, the bench and the header change with the window. Each part's own sheet has the
   WIDE layout, with five boxes above a bench of three columns, and all the others are here. A
   window can be in several, and a later one wins. test/fit.mjs checks that they fit.

     SMALL     narrow or short, either of which needs smaller trimmings
     NARROW    up to 640 wide, with two steps inside it:
       STACKED   unless it's sideways, the message goes above the instruments
       UPRIGHT   if it's also no wider than it's high, the message and the tags are set for a phone
     TALL      three boxes stand above two
     SIDEWAYS  a phone on its side, with one step inside it:
       TINY      a small one

   Each selector here has to be more specific than the one that it overrides, since the parts' own
   sheets come after this one. */

/* The shelf can't be scrolled, so a large default font gives way there, as far as 16 pixels. It's
   kept small enough that the window is --across rems wide and --down rems high. Each layout's pair
   is about where it runs out of room, and isn't exact, so run slow/fit.sh after changing one.

   Here, 40 rems is the narrowest wide window, 640 pixels, in a 16-pixel font. The header and the
   bench take 20 rems of the height, and 33.3 lets 1280 by 800 keep a 24-pixel font. */
:root:has(.at-shelf) {
  --across: 40;
  --down: 33.3;

  font-size: min(1rem, max(16px, min(100vw / var(--across), 100dvh / var(--down))));
}

/* SMALL. The last screen has this header too. */
@media (max-width: 640px), (max-height: 560px) {
  .wall > header { gap: 0.4rem; padding: 0.4rem 0.4rem 0 1rem }
  .wall h1 { font-size: clamp(1rem, 5vw, 1.3rem) }
  .wall .shelf { --plank: 10px; --overhang: 1rem; font-size: min(0.75rem, 2.9vw) }
  .message .crowded { flex-wrap: nowrap }
}

/* NARROW */
@media (max-width: 640px) {
  /* A 320-pixel phone is 20 rems wide. The header and the stacked bench take 22.5 of the height. */
  :root:has(.at-shelf) { --across: 19.5; --down: 31 }

  /* STACKED. A sideways window has no height to spare for this. */
  @media (orientation: portrait), (min-height: 561px) {
    .at-shelf .bench {
      --instrument-size: 6rem;

      grid-template: minmax(10.25rem, auto) 8rem / minmax(0, 1fr) minmax(0, 1fr);
      padding-block: 0.5rem;
    }

    .bench .middle { grid-area: 1 / 1 / 2 / 3 }
  }

  /* UPRIGHT. This leaves out the stacked windows that are wider than they're high, such as 600 by
     570, which have room for the usual words. */
  @media (orientation: portrait) {
    /* Five abreast, a tag takes two lines. */
    .wall .shelf { --overhang: 2.4em }
    .bench .message { gap: 0.55rem }
    .message p { font-size: 0.88rem; line-height: 1.35 }
  }
}

/* TALL */
@media (max-aspect-ratio: 4 / 5) and (min-height: 660px) {
  /* The second row of boxes needs 7 rems more than a narrow window's one. */
  :root:has(.at-shelf) { --down: 38 }

  .wall .shelf {
    /* That's about the header, the stacked bench and two planks. Each row gets half of the rest. */
    --taken-height: min(23.5rem, 376px);
    --width-per-height: 0.35;
    --usual-width: min(32.5vw, var(--width-by-height));

    /* Four places can't share a row. */
    --least-place: 26vw;
    --rows: 2;
    --overhang: 1.4em;

    flex-wrap: wrap;
  }
}

/* SIDEWAYS */
@media (orientation: landscape) and (max-height: 560px) {
  /* A 568-pixel phone is 35.5 rems wide. The header and the bench take 12.5 of the height, and the
     shelf at least 6.5. */
  :root:has(.at-shelf) { --across: 35.5; --down: 19.5 }

  .wall .shelf {
    /* That's the header, the bench, the plank and the overhang. */
    --taken-height: min(14rem, 224px);
    --usual-width: clamp(4rem, var(--width-by-height), 19.4vw);
    --least-place: min(6.5rem, 19.4vw);
  }

  .at-shelf .bench {
    --instrument-size: 6rem;

    /* To fit a row of three buttons, the instruments may stand out in the padding. */
    grid-template-columns: minmax(8rem, 1fr) minmax(min(17rem, 100vw - 18.25rem), 2.4fr) minmax(8rem, 1fr);
    justify-content: center;
    gap: 0.75rem;
    min-height: 9.25rem;
    padding-block: 0.4rem;
  }

  .pad figcaption, .dial figcaption { font-size: clamp(0.65rem, 1.65vw, 0.85rem) }
  .bench .message { gap: 0.4rem }
  .message h2 { font-size: 1.2rem }
  .message p { font-size: 0.82rem; line-height: 1.3 }

  /* "No idea" keeps the look's own size, in every layout. */
  .message :is(.primary, .row button) { min-height: 2.3rem }

  /* TINY */
  @media (max-height: 335px) {
    /* A 270-pixel phone is 17 rems high, of which the header and the bench take 10. */
    :root:has(.at-shelf) { --down: 17 }

    .at-shelf .bench {
      --instrument-size: 5rem;

      gap: 0.5rem;
      min-height: 7rem;
      padding: 0.25rem 0.5rem;
    }

    .bench .message { gap: 0.25rem }
    .message h2 { font-size: 0.95rem }
    .message p { font-size: 0.72rem; line-height: 1.2 }
    .message :is(.primary, .row button) { min-width: 6rem; min-height: 2rem; height: 2rem; font-size: 0.9rem }
  }
}

/* Three things need more room than the rest, so they change at sizes of their own. */

/* The first screen's three buttons have to share one line. */
@media (max-width: 1100px), (max-height: 560px) {
  .message .crowded { gap: 0.4rem }
  .message .crowded button { min-width: 4rem; padding-inline: 0.55rem; font-size: 0.88rem; white-space: nowrap }
}

/* A verdict's traces have to fit in the pad's column. */
@media (max-width: 800px), (max-height: 560px) {
  .bench .traces { gap: 0.15rem; font-size: 0.72rem }
}

/* The lamp hangs only in a large window. With a picture in its background, the wall would stay dark
   under a light theme's forced colors. */
@media (orientation: landscape) and (min-width: 900px) and (min-height: 700px) and (forced-colors: none) {
  .at-shelf { --lamp: url(/lamp.svg) }
}
