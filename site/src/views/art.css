.art { display: block; width: 100%; overflow: visible }

.soup { fill: var(--soup) }
.oil { fill: none; stroke: var(--oil); stroke-width: 2; stroke-linecap: round }
.bit { fill: var(--leaf) }
.bit.meat { fill: #6b3a22 }

.plastic { fill: light-dark(#ffffffd9, #ffffff26); stroke: light-dark(#9aa7b0, #7f8c99); stroke-width: 1.2 }
.lid { fill: var(--lid) }
.frost { fill: #e6f5ff; opacity: .35 }
.ice { fill: #fff; stroke: #a8d4ee; stroke-width: .6 }
.drip { fill: #6cb8e6 }
.tape { fill: #fbf0cf; stroke: #0002; stroke-width: .6 }
text { fill: #25204a; font: bold 12px var(--font-heading); text-anchor: middle }

.metal { fill: #8d949e }
.rim { fill: #c9ced6 }
.shine, .handle, .steam, .band { fill: none; stroke-width: 2.5; stroke-linecap: round }
.shine { stroke: #fff7 }
.handle { stroke: #5b616b; stroke-width: 3 }
.steam { stroke: #b9b0a6; stroke-width: 2 }

.enamel { fill: #fffdf7; stroke: #cdc5b4; stroke-width: 1 }
.lip { stroke: #34418c; stroke-width: 2 }
.band { stroke: #34418c; stroke-dasharray: .1 6; stroke-width: 3 }

@media (prefers-reduced-motion: no-preference) {
  .steam { animation: rise 3s ease-in-out infinite alternate }
}

@keyframes rise {
  to { opacity: .35; transform: translateY(-2px) }
}
