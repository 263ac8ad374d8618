@import "stet/look";
@import "./sideways.css";

@palette { color: #f2b843; gray: warm }

:root {
  --font-heading: "Iowan Old Style", "Palatino Linotype", Palatino, Georgia, "Liberation Serif", serif;
  --font-size: 15px;
  --muted-foreground: light-dark(#5b5268, #bdb3c9);
  --night: #1b1726;
  --panel: #2a2438;
  --paper: #fbf1d9;
  --ink: #2a1c1a;
  --brass: #f2b843;
  background: var(--night);
}

body { background: none }
h1, h2, h3, p { margin: 0 }
h2, h3 { font-family: var(--font-heading) }

/* Each way of being heard, and each feeling, has the same color wherever it appears. */
[data-tone=question], [data-tone=hurt] { --tone: #7cc0ff }
[data-tone=protest], [data-tone=temper] { --tone: #ff8468 }
[data-tone=plea] { --tone: #c8a5ff }
[data-tone=joke], [data-tone=warmth] { --tone: #ffd257 }
[data-tone=imitation], [data-tone=sympathy] { --tone: #6edcb0 }
[data-tone=mockery] { --tone: #ff8cc0 }

.house {
  /* A short window gets a narrower stage, so that the stave still fits below it. */
  max-width: clamp(960px, 190vh - 235px, 1600px);
  margin-inline: auto;
  padding: 0 clamp(0.6rem, 2vw, 1.5rem) 1rem;
  background: none;
  color: var(--paper);
}

button:not(.plain, .primary) { background: #ffffff14; color: var(--paper) }
button:not(.plain, .primary):hover { background: #ffffff29 }

dialog, .toast { background: var(--panel) }

/* A question's default answer is marked even when a pointer asked it. */
[role=alertdialog] button:focus { outline: 2px solid var(--brass) }

.masthead, .controls { display: flex; align-items: center; gap: 0.2rem 0.5rem }

/* Controls that don't fit beside the title go below it together. Only a button's words can wrap. */
.masthead { flex-wrap: wrap; justify-content: end; min-height: 3.75rem; padding-block: 0.2rem }
.controls > * { flex: none }
.controls > button:not(.icon) { flex: initial; min-width: min-content; white-space: normal }
.masthead h1 { flex: 1; font-size: clamp(1.1rem, 3.5vw, 1.8rem); line-height: 1.1 }
.masthead em { color: var(--brass); white-space: nowrap }

.more-time { display: flex; align-items: center; gap: 0.4rem; min-height: 2.75rem; padding-inline: 0.4rem; white-space: nowrap; cursor: pointer }
.more-time:has(:checked) { color: var(--brass) }

/* The masthead is one row high on most phones, so that the switch takes no room from the stave. */
@media (width < 480px) {
  .masthead, .controls { column-gap: 0.35rem }
  .masthead h1 { font-size: clamp(1rem, 4.4vw, 1.1rem) }
  .masthead button:not(.icon) { padding-inline: 0.45rem; font-size: 0.87rem }
  .more-time { flex-direction: column; justify-content: center; gap: 0.35rem; padding: 0; font-size: 0.75rem; line-height: 1 }
}

main { display: grid; grid-template-columns: minmax(0, 1fr); gap: 0.9rem }
.theater { display: grid; grid-template-columns: minmax(0, 1fr); align-content: start; gap: 0.6rem }
.proscenium { position: relative }
.theater:focus { outline: none }

@media (width >= 960px) {
  main { grid-template-columns: minmax(0, 1fr) 20.5rem; min-height: 35rem }
}

.curve { fill: none; stroke: currentColor; stroke-linecap: round; stroke-linejoin: round }
.thumbnail { flex: none; width: 56px; max-width: 100%; height: 30px; stroke-width: 2.5 }
