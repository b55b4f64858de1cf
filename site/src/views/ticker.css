.ticker {
  position: sticky;
  bottom: 0.5rem;
  display: flex;
  gap: 0.5rem;
  align-items: center;
  justify-content: space-between;
  padding: 0.5rem 0.5rem 0.5rem 0.85rem;
  border-radius: var(--radius);
  color: #f4efe4;
  background: #14264a;
  box-shadow: 0 2px 12px #0005;
}

p { margin: 0; font-size: 0.8rem; line-height: 1.25 }
b { display: block; font-size: 1.1rem }
button, button:hover { flex: none; color: #1c1607; background: #f2b84b }

@media (min-width: 70.01rem) { .ticker { display: none } }
