.controls {
  display: grid;
  gap: 0.7rem;
  padding: 1rem;
  border-radius: var(--radius);
  background: var(--card);
}

h2 {
  margin: 0;
  font-size: 1.05rem;
}

.slider {
  display: grid;
  grid-template-columns: auto 1fr;
  gap: 0.1rem 0.5rem;
  font-size: 0.9rem;
}

.slider span { color: var(--muted-foreground) }

.slider b {
  font-variant-numeric: tabular-nums;
  text-align: right;
  white-space: nowrap;
}

.slider input {
  grid-column: 1 / -1;
  width: 100%;
}

/* They share one row, so that a phone has room for them all. */
.buttons {
  display: flex;
  gap: 0.4rem;
}

.buttons button {
  min-height: 2.9rem;
  padding-inline: 0.7rem;
}

.buttons [aria-pressed="true"] {
  border-color: var(--you);
  background: color-mix(in srgb, var(--you) 22%, transparent);
}

.bowl {
  flex: 1;
  font: italic 800 1.2rem var(--font-heading);
  letter-spacing: 0.04em;
}

@media (max-height: 720px), (max-width: 1000px) and (orientation: portrait) {
  .controls {
    grid-template-columns: 1fr 1fr;
    gap: 0.4rem 1rem;
    padding: 0.7rem 0.8rem;
  }

  h2, .buttons { grid-column: 1 / -1 }
}
