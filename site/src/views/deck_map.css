figure {
  position: absolute;
  inset: auto auto 0.75rem 0.75rem;
  display: flex;
  flex-direction: column;
  width: clamp(5.5rem, 28cqh, 10.5rem);
  max-height: calc(100% - 0.85rem);
  margin: 0;
  padding: 0.4rem;
  border: 1px solid var(--border);
  border-radius: var(--radius);
  background: rgb(11 12 28 / 0.9);
  pointer-events: none;
}

/* It shrinks if the stage is too short for the whole map. */
svg {
  width: 100%;
  min-height: 0;
}

.deck { fill: #262a4a }

line {
  stroke: var(--you);
  stroke-dasharray: 0.1 1.6;
  stroke-linecap: round;
  stroke-width: 0.6;
}

g circle { fill: #1a1d38 }
g.standing circle { fill: #fffdf6 }

text {
  fill: #5c628c;
  font: 700 3.2px var(--font-sans);
  text-anchor: middle;
}

.standing text { fill: #171a33 }

.ball {
  fill: color-mix(in srgb, var(--you) 30%, transparent);
  stroke: var(--you);
  stroke-width: 0.4;
}

figcaption {
  margin-top: 0.2rem;
  color: var(--muted-foreground);
  font-size: 0.75rem;
  line-height: 1.3;
  text-align: center;
}

figcaption b {
  display: block;
  color: var(--foreground);
}

/* On a narrow stage the lane fills the bottom, and the room is beside the pins. */
@container stage (aspect-ratio < 1.35) or (width < 26rem) {
  figure {
    inset: 0.4rem auto auto 0.4rem;
    width: 25cqw;
    max-width: 9.5rem;
    max-height: calc(100% - 0.5rem);
    padding: 0.2rem;
  }

  figcaption { font-size: 0.65rem }
}
