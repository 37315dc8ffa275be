.review {
  display: grid;
  flex: 1;
  grid-template: auto 1fr / minmax(0, 5fr) minmax(0, 11fr);
  gap: 0.7rem;
}

header {
  display: flex;
  flex-wrap: wrap;
  grid-column: 1 / -1;
  align-items: center;
  gap: 0.2rem 1rem;
}

h2 {
  margin: 0;
  outline: 0;
  font: italic 800 1.7rem var(--font-heading);
}

header p {
  flex: 1 1 16rem;
  margin: 0;
  color: var(--muted-foreground);
}

.drifted { color: var(--gold) }

.review :global([role=tablist]) {
  display: grid;
  grid-template: 1fr 1fr / repeat(5, minmax(0, 1fr));
  gap: 0.3rem;
  padding: 0.5rem;
  border: 0;
  border-radius: var(--radius);
  background: var(--card);
  box-shadow: none;
}

.review :global([role=tab]) {
  display: grid;
  grid-template: minmax(3rem, 1fr) / minmax(0, 1fr);
  gap: 0.1rem;
  height: auto;
  margin: 0;
  padding: 0.25rem;
  border: 2px solid transparent;
  border-radius: 0.5rem;
  box-shadow: none;
  font-size: 0.78rem;
  text-align: center;
  white-space: nowrap;
}

.review :global([role=tab][aria-selected=true]) { border-color: var(--gold) }

.review :global([role=tabpanel]) {
  display: grid;
  grid-template-columns: minmax(0, 1fr) minmax(0, 1fr);
  gap: 0.7rem;
  margin: 0;
  padding: 0;
}

figure {
  display: grid;
  grid-template: auto minmax(22rem, 1fr) auto / minmax(0, 1fr);
  margin: 0;
  padding: 0.6rem;
  border-radius: var(--radius);
  background: #11132a;
}

.segmented {
  justify-self: center;
  background: var(--muted);
}

figcaption {
  display: flex;
  flex-wrap: wrap;
  justify-content: center;
  gap: 0.2rem 0.9rem;
  color: var(--muted-foreground);
  font-size: 0.78rem;
}

figcaption i {
  display: inline-block;
  width: 1.1rem;
  margin-right: 0.35rem;
  vertical-align: middle;
}

.lifted, .oily { height: 0.65rem; border-radius: 2px }
.lifted { background: rgb(255 150 50) }
.oily { background: rgb(110 140 255) }
.path { border-top: 3px solid var(--bowler) }
.dots { border-top: 3px dotted white }

.balls {
  display: flex;
  flex-direction: column;
  gap: 0.4rem;
  margin: 0;
  padding: 0;
  list-style: none;
}

.balls li {
  margin: 0;
  border: 1px solid transparent;
  border-radius: var(--radius);
  background: var(--card);
}

.balls li.chosen { border-color: var(--bowler) }

.balls button {
  display: grid;
  grid-template-columns: 2.4rem 1fr auto;
  align-items: baseline;
  column-gap: 0.4rem;
  width: 100%;
  padding: 0.55rem 0.8rem;
  font-size: 0.9rem;
  border-radius: var(--radius);
  background: none;
  text-align: left;
}

.balls small:not(.drifted) { color: var(--muted-foreground) }
.who { color: var(--bowler) }

.why {
  display: grid;
  gap: 0.45rem;
  padding: 0 0.8rem 0.8rem;
  font-size: 0.9rem;
}

.why p { margin: 0 }

/* Beside the map, a long list scrolls, and doesn't stretch the map. */
@media (min-width: 761px) {
  .balls {
    overflow-y: auto;
    contain: size;
  }
}

@media (max-width: 1050px) {
  .review { grid-template: auto auto 1fr / minmax(0, 1fr) }

  .review :global([role=tablist]) {
    grid-template: auto / repeat(10, minmax(0, 1fr));
    gap: 0;
    padding: 0.25rem;
  }

  .review :global([role=tab]) { padding: 0.1rem }
}

@media (max-width: 760px) {
  h2 { font-size: 1.4rem }
  header p { font-size: 0.9rem }
  .review :global([role=tabpanel]) { grid-template-columns: minmax(0, 1fr) }
}
