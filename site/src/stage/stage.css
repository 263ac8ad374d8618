svg { display: block; width: 100%; border-radius: 14px }

.balloon { color: var(--ink); stroke-width: 5 }
.balloon path { fill: var(--tone, var(--paper)); stroke: var(--ink); stroke-width: 3; stroke-linejoin: round }
.balloon.thrown { --tone: #ffc4b3; color: #a32c14 }
.balloon text { fill: currentColor; font: bold 46px var(--font-heading) }

.rain { stroke: #9fd4ff; stroke-width: 3; stroke-dasharray: 6 8; stroke-linecap: round }

@media (prefers-reduced-motion: no-preference) {
  .drift { animation: drift 0.8s ease-in-out infinite alternate }
  .rain { animation: rain 0.5s linear infinite }
}

@keyframes drift { to { translate: 0 -8px } }
@keyframes rain { to { stroke-dashoffset: -14 } }
