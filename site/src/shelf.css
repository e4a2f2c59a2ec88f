.shelf {
  --place-width: min(19.4vw, (100dvh - 23rem) * 0.72, 21rem);
  --plank: 18px;

  display: flex;
  flex-wrap: wrap;
  align-content: end;
  justify-content: center;
  padding-bottom: 1.5rem;
}

.place {
  position: relative;
  width: max(var(--place-width), 6.5rem);
  padding-bottom: var(--plank);
}

/* Each place has its own length of plank, so that the shelf can break into two on a phone. */
.place::after {
  content: "";
  position: absolute;
  inset: auto -0.5px 0;
  height: var(--plank);
  background: linear-gradient(#d9a066 0 22%, #a86a3a 22% 80%, #7d4a28 80%);
  box-shadow: 0 calc(var(--plank) * 0.6) 0 #122c31;
}

@media (max-width: 640px) and (orientation: portrait) {
  .shelf {
    --place-width: max(26vw, min(32.5vw, (100dvh - 23rem) * 0.36));
    --plank: 10px;

    padding-bottom: 1rem;
  }

  .place { width: var(--place-width) }
}
