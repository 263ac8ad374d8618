svg { display: block; width: 100%; border-radius: 14px }

.notice, .luggage { stroke: var(--ink); stroke-width: 3; stroke-linejoin: round }
.notice { fill: var(--paper) }
.notice text { fill: var(--ink); stroke: none; font: bold 28px var(--font-heading); text-anchor: middle }

@media (prefers-reduced-motion: no-preference) {
  svg { animation: dawn 1.2s }
}

@keyframes dawn { from { opacity: 0 } }
