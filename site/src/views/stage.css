.stage {
  position: relative;
  container: stage / size;
  overflow: hidden;
  border-radius: var(--radius);
  background: #07080f;
}

canvas {
  position: absolute;
  inset: 0;
  width: 100%;
  height: 100%;
}

canvas.aimable {
  cursor: crosshair;
  touch-action: none;
}

.corner, .no-line {
  position: absolute;
  pointer-events: none;
}

.corner {
  inset: 0.4rem 0.4rem auto auto;
  display: grid;
  justify-items: end;
  gap: 0.25rem;
}

.traffic {
  font-size: clamp(0.85rem, 3cqh, 1.05rem);
  font-variant-numeric: tabular-nums;
  font-weight: 700;
}

/* On the smallest stage, this keeps it above the pins. */
@container stage (width < 16.5rem) and (height < 9.6rem) {
  .traffic { line-height: 1 }
}

/* At this width it stays beside the pins, and clear even of dots that run down the gutter. */
.offer {
  max-width: calc(26cqw - 0.4rem);
  height: auto;
  min-height: 2.75rem;
  padding: 0.2em 0.4em;
  border: 1px solid var(--gold);
  background: rgb(11 12 28 / 0.9);
  color: var(--gold);
  font-size: clamp(0.7rem, 3.4cqw, 1rem);
  font-weight: 700;
  line-height: 1.15;
  white-space: normal;
  pointer-events: auto;
}

.offer:hover { background: var(--muted) }

/* It lies over the boards' numbers, so that it's in view on a phone and moves no control. */
.no-line {
  inset: auto 0.2rem 0;
  display: grid;
  justify-items: center;
  color: var(--gold);
  font-size: clamp(0.75rem, 3cqh, 1rem);
  text-align: center;
}

.traffic p, .no-line p {
  margin: 0;
  padding: 0.2em 0.7em;
  border: 1px solid var(--border);
  border-radius: var(--radius);
  background: rgb(11 12 28 / 0.9);
}

.callout {
  position: absolute;
  inset: auto 0 12%;
  display: grid;
  justify-items: center;
  pointer-events: none;
}

.callout p {
  margin: 0;
  padding: 0.5rem 2rem 0.6rem;
  border: 2px solid var(--bowler);
  border-radius: 1rem;
  background: rgb(10 11 26 / 0.88);
  font: italic 800 2rem/1.1 var(--font-heading);
  text-align: center;
  animation: arrive 0.3s cubic-bezier(0.2, 1.6, 0.5, 1);
}

.callout p.cleared {
  font-size: clamp(2.4rem, 6vw, 3.6rem);
  text-transform: uppercase;
  text-shadow: 0 0 1.2rem var(--bowler);
  box-shadow: 0 0 2.5rem color-mix(in srgb, var(--bowler) 55%, transparent);
}

.callout small {
  display: block;
  color: var(--bowler);
  font: 600 0.8rem/1.4 var(--font-sans);
  letter-spacing: 0.1em;
  text-shadow: none;
  text-transform: uppercase;
}

.callout .drift {
  color: var(--gold);
  letter-spacing: 0;
  text-transform: none;
}

.skip {
  position: absolute;
  inset: auto 0.75rem 0.75rem auto;
  background: var(--card);
}

@keyframes arrive {
  from { opacity: 0; scale: 0.6 }
}

@media (prefers-reduced-motion: reduce) {
  .callout p { animation: none }
}
