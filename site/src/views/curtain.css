.curtain {
  display: grid;
  align-content: center;
  gap: 1.5rem;
  min-height: 19rem;
  padding: 1.5rem;
  border-radius: 14px;
  outline: 3px double #f2b84366;
  outline-offset: -12px;
  background: var(--panel);
  text-align: center;
}

/* Other files' views fill it. */
.curtain :global(small) { color: var(--muted-foreground); letter-spacing: 0.1em; text-transform: uppercase }
.curtain :global(h2) { color: var(--brass); font-size: clamp(2.2rem, 6vw, 3.4rem); font-style: italic }
.curtain :global(p) { font: 1.2rem/1.4 var(--font-heading) }
.curtain :global(.row) { justify-content: center }
.curtain :global(button) { max-width: 100%; white-space: normal }
