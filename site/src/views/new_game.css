fieldset {
  display: grid;
  gap: 0.35rem;
}

label {
  display: flex;
  align-items: center;
  gap: 0.7rem;
  width: auto;
  margin: 0;
  padding: 0.45rem 0.7rem;
  border: 1px solid var(--border);
  border-radius: var(--radius);
  cursor: pointer;
}

label:has(:checked) { border-color: var(--gold) }

small {
  display: block;
  color: var(--muted-foreground);
}
