.coach {
  display: grid;
  flex: 1;
  align-content: start;
  gap: 0.4rem;
  padding: 1rem;
  border-radius: var(--radius);
  background: var(--card);
  font-size: 0.9rem;
}

h2, p { margin: 0 }
h2 { font-size: 1.05rem }
h2.drifted { color: var(--gold) }
small, p { color: var(--muted-foreground) }
.advice { color: var(--foreground) }
