.curtain {
  display: grid;
  align-content: center;
  gap: 1.5rem;
  min-height: 19rem;
  padding: 1.5rem;
  border-radius: 14px;
  outline: 3px double #f2b84366;
  outline-offset: -12px;
  background: var(--panel);
  text-align: center;
}

small { color: var(--muted-foreground); letter-spacing: 0.1em; text-transform: uppercase }
h2 { color: var(--brass); font-size: clamp(2.2rem, 6vw, 3.4rem); font-style: italic }
p { font: 1.2rem/1.4 var(--font-heading) }
.row { justify-content: center }
button { max-width: 100%; white-space: normal }

ul { display: flex; flex-wrap: wrap; justify-content: center; gap: 0.4rem; margin: 0.4rem 0 0; padding: 0; list-style: none }
li { margin: 0; padding: 0.2rem 0.8rem; border-radius: 1rem; background: var(--night) }

/* On Friday, the night's ending makes way for the week's. */
.curtain:has(#epilogue) > :first-child h2 { font-size: 1.6rem }
#epilogue h2 { font-size: clamp(1.9rem, 5vw, 2.8rem) }
