section:focus { outline: none }

ul {
  display: grid;
  grid-template-columns: repeat(auto-fill, minmax(min(16.5rem, 100%), 1fr));
  gap: 0.6rem;
  margin: 0;
  padding: 0;
  list-style: none;
}

li { display: grid; margin: 0 }

button {
  display: grid;
  gap: 0.1rem;
  align-content: start;
  justify-content: start;
  padding: 0.7rem 0.85rem;
  border: 1px solid var(--border);
  border-radius: var(--radius);
  font-size: 0.875rem;
  text-align: start;
}

button:hover { border-color: var(--primary); background: var(--muted) }
.price { font-size: 1.25rem; font-weight: 700 }
small { font-size: 0.78rem; font-weight: 400; color: var(--tone, var(--muted-foreground)) }
.blind { color: var(--tone) }
