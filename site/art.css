/* This much of a picture's middle, across and down, has all that matters. The plate's height in
   style.css goes by it, and src/art/stage.stet gives it in the drawing's own units. */
:root { --never-cropped: 0.68 }

/* A picture fills its plate, unless that would crop its middle. Then it has a margin of paper. */
.stage {
  width: min(100cqw, 100cqh / var(--never-cropped));
  height: min(100cqh, 100cqw / var(--never-cropped));
}

/* The pictures keep their own colors in dark mode, as the plates in a book would. */
.stage { --blood: #9c2a18; --reed: #0c585c }
.stage :is(stop, .hills, .woods, .reeds, .sun) { transition: stop-color 1.2s, fill 1.2s, color 1.2s }

.light-dawn { --high: #a9c6cf; --low: #fbe0b6; --water: #7fa6a4; --land: #5f8466; --shade: #24402f; --sun: #fff6da }
.light-morning { --high: #8fc0d8; --low: #f3f0cf; --water: #6aa5ad; --land: #5c8c54; --shade: #234a2c; --sun: #fffbe6 }
.light-noon { --high: #6db1d9; --low: #dff0e6; --water: #4f97ad; --land: #55904f; --shade: #1f4a2b; --sun: #fffdf0 }
.light-storm { --high: #566673; --low: #aebbb8; --water: #55696e; --land: #44604f; --shade: #1c2f28; --sun: #cfd6d2 }
.light-evening { --high: #8f9fc4; --low: #ffd08e; --water: #8a8fa0; --land: #6c7a48; --shade: #303a22; --sun: #fff0c0 }
.light-dusk { --high: #5b5a96; --low: #f9ae8a; --water: #5d5f8c; --land: #5c5560; --shade: #282436; --sun: #ffe2b0 }
.light-night { --high: #0e1533; --low: #3c5386; --water: #16224a; --land: #22345a; --shade: #0a1024; --sun: #f5f0d8 }
.light-autumn { --high: #7d98b5; --low: #f8dca4; --water: #76899a; --land: #b08a3e; --shade: #5a3d1c; --sun: #fff2cc }

.sky-high { stop-color: var(--high) }
.sky-low { stop-color: var(--low) }
.water-near { stop-color: var(--water) }
.sun { fill: var(--sun) }
.clouds { fill: var(--sun); opacity: 0.55; animation: drift 40s ease-in-out infinite alternate }
.hills { fill: color-mix(in oklab, var(--land) 22%, var(--low)) }
.woods { fill: color-mix(in oklab, var(--land) 45%, var(--low)) }
.open-sea { fill: var(--water); opacity: 0.55 }
.bank { fill: color-mix(in oklab, var(--land) 55%, var(--shade)) }
.ripples { fill: none; stroke: var(--sun); stroke-width: 3; stroke-linecap: round; opacity: 0.4; animation: drift 9s ease-in-out infinite alternate }

.reeds { fill: currentColor }
.reeds.far { color: color-mix(in oklab, var(--land) 66%, var(--low)) }
.reeds.middle { color: var(--land) }
.light-night .reeds.middle,
.reeds.near { color: var(--shade) }
.stem { fill: none; stroke: currentColor; stroke-width: 6; stroke-linecap: round }
.plume { fill: color-mix(in oklab, currentColor 60%, #8a5560) }
.far .plume { fill: currentColor }
.swaying { transform-origin: 400px 820px; animation: sway 4.5s ease-in-out infinite alternate }

.nest-hollow { fill: #4d351d; stroke: #c79f5c; stroke-width: 8 }
.nest-wall { fill: #a67c42 }
.straw { fill: none; stroke-width: 4; stroke-linecap: round }
.straw.dark { stroke: #7a562b }
.straw.pale { stroke: #dcbb78 }
.egg { fill: #e9eedb }
.speckles { stroke: #7d8462; stroke-width: 5; stroke-linecap: round }
.stirring { transform-origin: 376px 500px; animation: stir 4s ease-in-out infinite }

.murmur path { fill: none; stroke: var(--voice); stroke-width: 2; stroke-linecap: round; stroke-dasharray: 1 7 }
.murmur text { fill: var(--voice); font-size: 23px; font-style: italic }

.figures { animation: arrive 0.7s both }
.warbler { --back: #9a6c3c; --wing: #74502b; --breast: #f4e4c2; --legs: #5a4028 }
.fledged { --back: #c06a28; --wing: #8a4619 }
.cuckoo { --back: #76818f; --wing: #4d5766; --breast: #f4f1e8; --legs: #e2b33c }
.cuckoo.bare { --back: #b9858a; --wing: #9c6972 }
.back { fill: var(--back) }
.wing { fill: var(--wing) }
.far-wing { fill: color-mix(in oklab, var(--wing) 75%, #000) }
.breast { fill: var(--breast) }
.beak { fill: #3a3129 }
.gape { fill: #e8492a }
.iris { fill: #f3c53d }
.pupil { fill: #1c1714 }
.crow { fill: #1d1f28 }

.legs, .brow, .grub, .limbs, .bars, .quills, .tufts, .tail-spots, .eyelid, .gape-edge, .cries, .silk, .rings, .whorl {
  fill: none;
  stroke-width: 3;
  stroke-linecap: round;
  stroke-linejoin: round;
}

.legs { stroke: var(--legs) }
.cuckoo .legs { stroke-width: 5 }
.brow { stroke: var(--breast); stroke-width: 2 }
.bars { stroke: var(--wing) }
.quills, .tufts { stroke: var(--back) }
.tail-spots { stroke: var(--breast); stroke-width: 5 }
.eyelid { stroke: #2f2530 }
.gape-edge { stroke: #f5cf5a; stroke-width: 5 }
.cries { stroke: #e8492a; stroke-width: 5 }
.silk, .rings { stroke: #fff; stroke-width: 2; opacity: 0.8 }
.beating { animation: beat 0.9s ease-in-out infinite alternate }
.warbler .beating { animation-duration: 0.35s }

.grub { stroke: #8fc43c; stroke-width: 5 }
.gnat, .midge, .spider { fill: currentColor; color: #2e2622 }
.greenfly { fill: #8fd13c; color: #3f6b1c }
.moth { fill: currentColor; color: #5f4a35 }
.limbs { stroke: currentColor; stroke-width: 1.3 }
.insect-wings { fill: #f6f1e2; stroke: currentColor; stroke-width: 0.8 }
.moth .insect-wings { fill: #e6d8bb }
.snail { fill: #e3d3b0; stroke: #e3d3b0; stroke-width: 2 }
.snail circle { fill: #c2853f; stroke: none }
.whorl { stroke: #6d4620; stroke-width: 2 }
.caterpillar { fill: none; stroke: #221c19 }
.bristles { stroke-width: 38; stroke-dasharray: 1.2 4 }
.ginger { stroke: #dd7726; stroke-width: 17; stroke-linecap: round }
.bands { stroke-width: 17; stroke-dasharray: 7 9 }

.rain { stroke: #e4eef0; stroke-width: 2; stroke-dasharray: 34 86; opacity: 0.5; animation: pour 0.3s linear infinite }

.tits .warbler { --back: #4f7f9c; --wing: #33566e; --breast: #f2d95c }
.elder .cuckoo { --back: #98a3b1; --wing: #66728a }
.reflection { opacity: 0.4 }

.bark { fill: #5b4630 }
.bark.dead { fill: #4a4038 }
.crown, .foliage { fill: var(--land) }
.fronds { fill: none; stroke: color-mix(in oklab, var(--land) 72%, var(--sun)); stroke-width: 9; stroke-linecap: round; stroke-dasharray: 16 11 }
.ragwort { fill: #d9931f }
.petals { fill: #f7d23e; stroke: #f7d23e; stroke-width: 14; stroke-dasharray: 4.5 1.8 }

.trail { fill: none; stroke: var(--sun); opacity: 0.2 }
.wheeling { animation: wheel 400s linear infinite }
.wind { fill: none; stroke: #fff; stroke-width: 3; stroke-linecap: round; stroke-dasharray: 260 140; opacity: 0.6; animation: blow 4s linear infinite }
.berries { fill: #3b2140 }
.chalk { fill: color-mix(in oklab, #fff 55%, var(--low)) }
.chalk.shaded { fill: color-mix(in oklab, #fff 30%, var(--water)) }
.mist { fill: #fff; opacity: 0.5; filter: blur(14px) }
.far-off { opacity: 0.55 }

@keyframes wheel {
  to { rotate: -360deg }
}

@keyframes blow {
  to { stroke-dashoffset: -400 }
}

@keyframes beat {
  to { scale: 1 0.55 }
}

@keyframes pour {
  to { stroke-dashoffset: -120 }
}

@keyframes drift {
  to { translate: 28px 0 }
}

@keyframes sway {
  to { transform: skewX(-1.6deg) }
}

@keyframes stir {
  0%, 70%, 100% { rotate: 0deg }
  77%, 91% { rotate: -3deg }
  84% { rotate: 3deg }
}
