.help {
  display: grid;
  gap: 0.7rem;
}

h2, p { margin: 0 }
h2 { outline: 0 }
b { color: var(--gold) }

.help :global(dl) {
  display: grid;
  grid-template-columns: 1fr 1fr;
  gap: 0 1.5rem;
  margin: 0;
}
