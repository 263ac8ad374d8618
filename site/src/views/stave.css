.paper {
  position: relative;
  overflow: hidden;
  border-radius: 14px;
  background: var(--paper);
  user-select: none;
}

svg {
  display: block;
  width: 100%;
  height: clamp(10.625rem, 25vh, 280px);
  cursor: crosshair;
  touch-action: none;
}

svg :global(*) { vector-effect: non-scaling-stroke }
.rules { stroke: #d8c7a3; stroke-width: 1.5 }
.his { color: #6b583647; stroke-width: 12 }
.his.thrown { color: #d9482f61 }
.ink { color: color-mix(in oklab, var(--tone, gray) 78%, #3d1500); stroke-width: 7 }

/* The words lie over the stave, so that no length of them can move it. */
.margin {
  position: absolute;
  inset: auto 0.9rem 0.4rem;
  color: #6b5836;
  font: italic clamp(0.8rem, 2.5vw, 1rem)/1.2 var(--font-heading);
  text-shadow: 2px 0 2px var(--paper), -2px 0 2px var(--paper);
  pointer-events: none;
}

.advice { max-width: none; color: #8c2a14; font-weight: bold }
.breath { position: absolute; bottom: 0; height: 6px; background: #b9852a }
