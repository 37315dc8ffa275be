.scoreboard {
  overflow: hidden;
  border-radius: var(--radius);
  background: var(--card);
  font-variant-numeric: tabular-nums;
}

.scoreboard :global(div:has(> table)) {
  border: 0;
  background: none;
}

.scoreboard :global(table) {
  width: 100%;
  min-width: 0;
  table-layout: fixed;
}

.scoreboard :global(:is(th, td)) {
  height: auto;
  min-width: 0;
  padding: 0;
  border-left: 1px solid var(--border);
  background: none;
  text-align: center;
}

.scoreboard :global(:is(th, td):first-child) { border-left: 0 }

.scoreboard :global(th) {
  padding: 0.15rem 0;
  color: var(--muted-foreground);
  font-size: 0.72rem;
}

.name, .total { color: var(--bowler) }
.total { font-size: 1.35rem }

.frame {
  display: grid;
  grid-template-rows: 1.1rem 1.35rem;
  padding: 0.1rem 0;
  line-height: 1.2;
}

.frame.current {
  background: color-mix(in srgb, var(--bowler) 14%, transparent);
  box-shadow: inset 0 -2px var(--bowler);
}

.marks {
  display: flex;
  justify-content: center;
  gap: 0.6em;
  color: var(--muted-foreground);
  font-size: 0.85rem;
}

.marks i { font-style: normal }

.marks .cleared {
  color: var(--bowler);
  font-weight: 800;
}

.running {
  font-size: 1.05rem;
  font-weight: 600;
}

@media (max-width: 760px) {
  .scoreboard :global(th) { font-size: 0.6rem }
  .scoreboard :global(th:is(:first-child, :last-child)) { width: 2.3rem }
  .frame { grid-template-rows: 0.85rem 1rem }
  .marks { gap: 0.15em; font-size: 0.68rem }
  .running, .name { font-size: 0.76rem }
  .total { font-size: 0.95rem }
}
