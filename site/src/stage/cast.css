path { stroke-linecap: round; stroke-linejoin: round }

.trumpet { --metal: #f9c846 }
.trombone { --metal: #e9a23b }
.tuba { --metal: #d5dde0 }
.inner { --metal: #d5dde0 }
.body { transform-origin: -20px -70px; transition: rotate 0.12s linear }
.slide { transition: translate 0.08s linear }

.brass, .silver, .bell, .cloth { stroke: var(--ink); stroke-width: 3 }
.brass { fill: var(--metal) }
.silver { fill: #d5dde0 }
.bell { fill: #7a4416 }
.pupil { fill: var(--ink) }

.tube-edge, .tube, .gleam, .limb, .brow { fill: none; stroke: var(--ink) }
.tube-edge { stroke-width: 14 }
.tube { stroke: var(--metal); stroke-width: 8 }
.inner .tube-edge { stroke-width: 10 }
.inner .tube { stroke-width: 5 }
.gleam { stroke: #fff3c9; stroke-width: 3 }
.limb { stroke-width: 5 }
.brow { stroke-width: 4.5 }

.tear { fill: #9fd4ff }

@media (prefers-reduced-motion: no-preference) {
  .body { animation: breathe 1.9s ease-in-out infinite alternate }
  .trombone { animation-duration: 2.6s }
  .tear { animation: fall 1.4s ease-in infinite }
}

@keyframes breathe { to { translate: 0 3px } }
@keyframes fall { to { translate: 0 46px; opacity: 0 } }
