.desk {
  /* sideways.css fits the stave below the verdict by these two. */
  --desk-gap: 0.6rem;
  --two-line-verdict-height: 3rem;
  display: grid;
  gap: var(--desk-gap);
  container-type: inline-size;
}

/* The verdict's height doesn't follow its words, so that the stave never moves under the pointer. */
.verdict { align-content: center; height: 2rem; text-align: center; color: var(--muted-foreground) }

@container (width < 700px) {
  .verdict { height: var(--two-line-verdict-height); line-height: 1.3 }
}

.verdict strong {
  display: inline-block;
  margin-inline: 0.2rem;
  padding: 0.1rem 0.7rem;
  border-radius: 1rem;
  background: var(--tone);
  color: var(--ink);
}

.examples { display: grid; grid-template-columns: repeat(5, minmax(0, 1fr)); gap: 0.5rem }

button {
  position: relative;
  display: flex;
  align-items: center;
  justify-content: center;
  gap: 0 0.5rem;
  padding: 0.5rem 0.25rem;
  border: 2px solid transparent;
  border-radius: 12px;
  background: var(--panel);
  color: var(--tone);
  transition: border-color 0.15s, opacity 0.15s;
}

button:hover, button.lit { border-color: var(--tone) }
button[aria-disabled=true] { opacity: 0.5 }

/* There's room for the longest caption, so that the buttons hold still as their captions change. */
button span { display: grid; align-content: center; min-height: 3.7rem; line-height: 1.25 }
small { color: var(--muted-foreground); text-wrap: balance }

mark {
  position: absolute;
  top: -0.45rem;
  padding: 0.1em 0.5em;
  border-radius: 0.7em;
  background: var(--muted-foreground);
  color: var(--ink);
  font: bold 0.75rem/1.05 var(--font-sans);
}

@container (width < 880px) {
  button { flex-flow: column; justify-content: start; text-align: center }
  button span { align-content: start }
}

/* The smaller type for a phone, whichever way it's held, is in sideways.css. */
