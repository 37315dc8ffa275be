span {
  position: relative;
  display: block;
  place-self: stretch;
}

/* The canvas is sized from its box, so it mustn't have any say in the size of that box. */
span > :global(canvas) {
  position: absolute;
  inset: 0;
  width: 100%;
  height: 100%;
  border-radius: 0.25rem;
}
