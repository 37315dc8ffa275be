.controls {
  display: grid;
  gap: 0.7rem;
  padding: 1rem;
  border-radius: var(--radius);
  background: var(--card);
}

h2 {
  margin: 0;
  font-size: 1.05rem;
}

.slider {
  display: grid;
  grid-template-columns: auto 1fr;
  gap: 0.1rem 0.5rem;
  font-size: 0.9rem;
}

.slider span { color: var(--muted-foreground) }

.slider b {
  font-variant-numeric: tabular-nums;
  text-align: right;
  white-space: nowrap;
}

/* Most of these run both ways from the middle, so the track isn't filled up to the thumb. */
.slider :global(input) {
  grid-column: 1 / -1;
  width: 100%;
  height: 1.5rem;
  min-height: 0;
  margin: 0;
  padding: 0;
  border: 0;
  background: linear-gradient(#4b5280 0 0) center / 100% 4px no-repeat;
  box-shadow: none;
  appearance: none;
  cursor: pointer;
}

.slider :global(input)::-webkit-slider-thumb {
  width: 1.15rem;
  height: 1.15rem;
  border-radius: 50%;
  background: var(--you);
  appearance: none;
}

.slider :global(input)::-moz-range-thumb {
  width: 1.15rem;
  height: 1.15rem;
  border: 0;
  border-radius: 50%;
  background: var(--you);
}

.slider :global(input):disabled {
  cursor: default;
  filter: grayscale(1);
}

.bowl {
  min-height: 2.9rem;
  font: italic 800 1.2rem var(--font-heading);
  letter-spacing: 0.04em;
}

@media (max-width: 760px) {
  .controls {
    grid-template-columns: 1fr 1fr;
    gap: 0.4rem 1rem;
    padding: 0.7rem 0.8rem;
  }

  h2, .bowl { grid-column: 1 / -1 }
}
