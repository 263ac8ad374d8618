svg { display: block; width: 100%; border-radius: 14px }

.balloon { color: var(--ink); stroke-width: 5 }
.balloon path { fill: var(--tone, var(--paper)); stroke: var(--ink); stroke-width: 3; stroke-linejoin: round }
.balloon.thrown { --tone: #ffc4b3; color: #a32c14 }
.balloon text { fill: currentColor; font: bold 46px var(--font-heading) }

.slam { fill: #ffd257; stroke: var(--ink); stroke-width: 10; stroke-linejoin: round; paint-order: stroke; font: italic 900 92px var(--font-sans) }
.note { fill: #fff3c9; font-size: 36px }
.rain { stroke: #9fd4ff; stroke-width: 3; stroke-dasharray: 6 8; stroke-linecap: round }

@media (prefers-reduced-motion: no-preference) {
  .lighting { animation: fade-in 1.2s }
  .shaken { animation: shake 0.09s 5 }
  .note { animation: rise 3s linear infinite }
  .drift { animation: drift 0.8s ease-in-out infinite alternate }
  .rain { animation: rain 0.5s linear infinite }
}

@keyframes fade-in { from { opacity: 0 } }
@keyframes shake { 25% { translate: -6px 3px } 75% { translate: 6px -3px } }
@keyframes rise { from { translate: 0 60px; opacity: 0 } 30% { opacity: 1 } to { translate: 0 -70px; opacity: 0 } }
@keyframes drift { to { translate: 0 -8px } }
@keyframes rain { from { translate: 0 -8px } to { translate: 0 6px } }
