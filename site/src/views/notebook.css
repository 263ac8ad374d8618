.notebook { display: flex; flex-direction: column; gap: 0.6rem }

section {
  display: flex;
  flex-direction: column;
  gap: 0.4rem;
  padding: 0.85rem 1rem;
  border-radius: 14px;
  background: var(--panel);
}

h2 { font-size: 1.45rem }
h2 em, li { color: var(--tone) }
h3 { display: flex; align-items: baseline; justify-content: space-between; font-size: 1.1rem }
p, small { color: var(--muted-foreground); font: 0.87rem/1.35 var(--font-sans) }

#worn b { color: var(--paper) }
.over .hint { display: none }

.gauge { display: grid; grid-template-columns: 3.5rem 1fr 2rem; align-items: center; gap: 0.5rem }
.gauge span { font-size: 0.92rem; text-transform: capitalize }
[role=meter] { overflow: hidden; border-radius: 6px; background: var(--night) }
[role=meter] div { height: 12px; border-radius: inherit; background: var(--tone); transition: width 0.6s }

ul, ol { margin: 0; padding: 0; list-style: none }
li { display: flex; align-items: center; gap: 0.5rem; margin: 0 }

#sores ul { display: flex; flex-wrap: wrap; gap: 0.4rem }

#sores li {
  padding: 0.1rem 0.5rem;
  border: 2px solid transparent;
  border-radius: 8px;
  background: var(--night);
  font-size: 0.85rem;
}

#sores li.raised { border-color: var(--tone) }

#record { flex: 1; min-height: 0 }
#record ol { display: grid; gap: 0.5rem; overflow-y: auto }
#record li div { display: grid; line-height: 1.3 }
#record i { color: var(--paper); font-size: 0.87rem }

/* Beside the stage, a long record scrolls and doesn't stretch the page. */
@media (width >= 960px) {
  .notebook { contain: size }

  /* Grudges and worn tones take room that the record needs. */
  .notebook:has(~ :global(#diary)) { min-height: 46rem }
}
