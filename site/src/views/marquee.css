/* It lies over the floor of the flat, so that it can't move the stave. */
.marquee {
  position: absolute;
  inset: auto 1% 2%;
  display: grid;
  justify-items: center;
  gap: 0.15rem;
  font-size: clamp(0.75rem, 1.9vw, 1.1rem);
  line-height: 1.25;
}

p { padding: 0.1em 0.7em; border-radius: 0.8em; background: var(--night) }
b { color: var(--brass) }
#unsaved { background: #ff8468; color: var(--ink); font-weight: bold }
