svg { position: relative; width: 100%; height: 100%; min-height: 0; overflow: visible }

.plot-orchard { --leaf: #7d9548 }
.plot-creek { --leaf: #5f9168 }
.plot-ridge { --leaf: #4e7d4a }
.plot-forest { --leaf: #35695a }
.grove { --leaf: #c4dc6e }
.leaves-0 { fill: color-mix(in oklab, var(--leaf) 38%, #0b1519) }
.leaves-1 { fill: color-mix(in oklab, var(--leaf) 66%, #0b1519) }
.leaves-2 { fill: var(--leaf) }
.trunks { fill: #1c1516 }
.roots { fill: none; stroke: #6d4f38; stroke-width: 0.9; stroke-linecap: round; opacity: 0.6 }
.water { fill: #6fa3b5 }

.bird { fill: #0f1424; stroke: #c9d8f066; stroke-width: 0.5; animation: glide 6s ease-in-out infinite alternate, flap 0.5s ease-in-out infinite alternate }
.bird.boom { fill: #b5301c; stroke: #ffb09a88 }

.nymphs, .planned { fill: none; stroke: var(--cicada); stroke-width: 1.7; stroke-linecap: round; opacity: 0.85 }
.planned { stroke: #fff3d9; opacity: 0.55 }
.nymphs.hybrid { stroke: var(--overlap) }
.nymphs, text { transition: translate 0.16s linear }
text { fill: #fff3d9; stroke: #1a110d; stroke-width: 5; stroke-linejoin: round; paint-order: stroke; font-size: 11.5px; font-weight: 600; text-anchor: middle }

/* A narrow screen shows only the middle of each plot, so the wood is drawn closer together. */
.wildlife { scale: var(--squeeze, 1) calc((1 + var(--squeeze, 1)) / 2); transform-origin: 150px 176px }
.nymphs, .planned { scale: var(--squeeze, 1) 1; transform-origin: 150px 0 }
@media (width < 760px) { svg { --squeeze: 0.75 } }
@media (width < 540px) { svg { --squeeze: 0.5 } text { font-size: 14.5px } }

@keyframes glide { from { translate: -12px 3px } to { translate: 12px -3px } }
@keyframes flap { to { scale: 1 0.45 } }

@media (prefers-reduced-motion: reduce) { .bird { animation: none } }
