.cinema {
  display: grid;
  grid-template-rows: 1fr auto;
  min-height: 19rem;
  padding: 1rem;
  border-radius: 14px;
  background: #0d0b14;
}

.line small { color: var(--muted-foreground) }
.line b { letter-spacing: 0.1em; text-transform: uppercase }
.line p { font: 1.15rem/1.3 var(--font-heading) }
.line[data-speaker=trumpet] { color: #ffd257 }
.line:not([data-speaker]) p { font-style: italic }

.subtitle { padding: 1.2rem 4%; text-align: center }
.subtitle p { margin-top: 0.4rem; font-size: clamp(1.3rem, 3vw, 2.2rem); text-wrap: balance }
.position { color: var(--muted-foreground) }

.script { display: grid; gap: 0.8rem; margin-top: 1rem }
.script [data-speaker=trombone] { padding-inline-start: 2rem }
