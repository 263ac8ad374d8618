section { grid-column: 1 / -1; padding: 0.85rem 1rem; border-radius: 14px; background: var(--panel) }
h3 { font-size: 1.1rem }

ol {
  display: grid;
  grid-template-columns: repeat(auto-fill, minmax(min(16rem, 100%), 1fr));
  gap: 0.5rem;
  margin: 0.4rem 0 0;
  padding: 0;
  list-style: none;
}

li {
  display: flex;
  flex-wrap: wrap;
  align-items: center;
  gap: 0.4rem;
  margin: 0;
  padding: 0.5rem 0.7rem;
  border-radius: 10px;
  background: var(--night);
}

p { display: grid; flex: 1; line-height: 1.3 }
small { color: var(--muted-foreground) }
