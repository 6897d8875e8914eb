/* The pictures keep their own colors in dark mode, as the plates in a book would. */
.stage { display: block; width: 100%; height: 100%; --blood: #9c2a18; --reed: #0c585c }
.stage :is(stop, .hills, .woods, .reeds, .sun) { transition: stop-color 1.2s, fill 1.2s, color 1.2s }

.light-dawn { --high: #a9c6cf; --low: #fbe0b6; --water: #7fa6a4; --land: #5f8466; --shade: #24402f; --sun: #fff6da }
.light-morning { --high: #8fc0d8; --low: #f3f0cf; --water: #6aa5ad; --land: #5c8c54; --shade: #234a2c; --sun: #fffbe6 }
.light-noon { --high: #6db1d9; --low: #dff0e6; --water: #4f97ad; --land: #55904f; --shade: #1f4a2b; --sun: #fffdf0 }
.light-storm { --high: #566673; --low: #aebbb8; --water: #55696e; --land: #44604f; --shade: #1c2f28; --sun: #cfd6d2 }
.light-evening { --high: #8f9fc4; --low: #ffd08e; --water: #8a8fa0; --land: #6c7a48; --shade: #303a22; --sun: #fff0c0 }
.light-dusk { --high: #5b5a96; --low: #f9ae8a; --water: #5d5f8c; --land: #5c5560; --shade: #282436; --sun: #ffe2b0 }
.light-night { --high: #0e1533; --low: #3c5386; --water: #16224a; --land: #22345a; --shade: #0a1024; --sun: #f5f0d8 }
.light-autumn { --high: #7d98b5; --low: #f8dca4; --water: #76899a; --land: #b08a3e; --shade: #5a3d1c; --sun: #fff2cc }

.sky-high { stop-color: var(--high) }
.sky-low { stop-color: var(--low) }
.water-near { stop-color: var(--water) }
.sun { fill: var(--sun) }
.clouds { fill: var(--sun); opacity: 0.55; animation: drift 40s ease-in-out infinite alternate }
.hills { fill: color-mix(in oklab, var(--land) 22%, var(--low)) }
.woods { fill: color-mix(in oklab, var(--land) 45%, var(--low)) }
.ripples { fill: none; stroke: var(--sun); stroke-width: 3; stroke-linecap: round; opacity: 0.4; animation: drift 9s ease-in-out infinite alternate }

.reeds { fill: currentColor }
.reeds.far { color: color-mix(in oklab, var(--land) 66%, var(--low)) }
.reeds.middle { color: var(--land) }
.reeds.near { color: var(--shade) }
.stem { fill: none; stroke: currentColor; stroke-width: 6; stroke-linecap: round }
.plume { fill: color-mix(in oklab, currentColor 60%, #8a5560) }
.far .plume { fill: currentColor }
.swaying { transform-origin: 400px 820px; animation: sway 4.5s ease-in-out infinite alternate }

.nest-hollow { fill: #4d351d; stroke: #c79f5c; stroke-width: 8 }
.nest-wall { fill: #a67c42 }
.straw { fill: none; stroke-width: 4; stroke-linecap: round }
.straw.dark { stroke: #7a562b }
.straw.pale { stroke: #dcbb78 }
.egg { fill: #e9eedb }
.speckles { stroke: #7d8462; stroke-width: 5; stroke-linecap: round }
.stirring { transform-origin: 376px 500px; animation: stir 4s ease-in-out infinite }

.murmur path { fill: none; stroke: var(--voice); stroke-width: 2; stroke-linecap: round; stroke-dasharray: 1 7 }
.murmur text { fill: var(--voice); font-size: 25px; font-style: italic }

@keyframes drift {
  to { translate: 28px 0 }
}

@keyframes sway {
  to { transform: skewX(-1.6deg) }
}

@keyframes stir {
  0%, 70%, 100% { rotate: 0deg }
  77%, 91% { rotate: -3deg }
  84% { rotate: 3deg }
}
