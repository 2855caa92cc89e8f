.supposing {
  display: grid;
  gap: .2rem;
  padding: .75rem 1rem;
  border-inline-start: 3px solid var(--primary);
  background: color-mix(in oklab, var(--primary) 7%, var(--card));
}

strong { font-size: 1.1rem }
