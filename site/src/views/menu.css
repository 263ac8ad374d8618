.menu { padding-top: 0.4rem; display: grid; gap: 0.7rem }
h2 { font-size: 1.5rem; font-style: italic; text-align: center }
.topics { display: grid; grid-template-columns: 1fr 1fr; gap: 0.7rem }

.topics button {
  display: grid;
  grid-template-rows: auto 1fr auto;
  align-items: start;
  justify-content: stretch;
  gap: 0.15rem;
  padding: 1rem 1.2rem;
  border-radius: 14px;
  background: var(--paper);
  color: var(--ink);
  text-align: start;
  transition: translate 0.15s, background 0.15s;
}

.topics button:hover { translate: 0 -3px; background: #ffe7ab }
b { display: flex; justify-content: space-between; font: bold 1.3rem var(--font-heading) }
small { color: #8c3a22; font-weight: 600 }

.week {
  display: flex;
  flex-wrap: wrap;
  align-items: center;
  gap: 0.7rem 1.2rem;
  padding: 0.9rem 1.2rem;
  border: 2px solid var(--brass);
  border-radius: 14px;
  background: var(--panel);
}

.week > :first-child { flex: 1 1 16rem }
.week b { color: var(--brass) }

aside { padding: 1.3rem; border-radius: 14px; background: var(--panel) }
aside h2 { font-size: 2rem; line-height: 1.1; text-align: start }
aside h3 { margin-top: 1.5rem; color: var(--brass); font-size: 1.25rem }
aside p { margin-top: 0.4rem }

@media (width < 560px) {
  .topics { grid-template-columns: 1fr }
}
