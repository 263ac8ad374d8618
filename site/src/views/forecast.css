ul { display: flex; flex-wrap: wrap; justify-content: center; gap: 0.4rem; margin: 0.4rem 0 0; padding: 0; list-style: none }
li { margin: 0; padding: 0.2rem 0.8rem; border-radius: 1rem; background: var(--night) }
