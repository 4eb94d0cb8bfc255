/* A pattern isn't painted if its svg is hidden with display: none. */
.hatchings { position: absolute; width: 0; height: 0; fill: none; stroke: var(--ink) }

.engraving { display: block; width: 100%; max-height: var(--engraving-height, 22rem); color: var(--ink) }

.engraving :is(path, rect, circle) {
  stroke: currentColor;
  stroke-width: var(--line, 1px);
  stroke-linejoin: round;
  vector-effect: non-scaling-stroke;
}

text { fill: currentColor; dominant-baseline: central; font: italic 82px var(--serif) }
.stop-number { font-size: 96px; font-style: normal; font-weight: 700; text-anchor: middle }

.hatch-0 { fill: url(#hatch-0) }
.hatch-1 { fill: url(#hatch-1) }
.hatch-2 { fill: url(#hatch-2) }
.hatch-3 { fill: url(#hatch-3) }
.wood { fill: url(#grain) }
.engraving .shade { fill: url(#shade); stroke: none }
.tape, .roundel { fill: var(--paper) }
.tape { --line: 0.6px }
.edge, .arrow, .leader, .guide path { fill: none }
.arrow { --line: 1.6px }
.leader { stroke-dasharray: 1 3 }

.tier { transition: translate 0.5s ease-in-out }
.accent-lifted, .accent-set_down { --line: 2px; color: var(--blue-pencil) }
.accent-delivered { --line: 2px; color: var(--green-ink) }
.accent-faulty, .crushed { --line: 2px; color: var(--red-ink) }
.accent-pressing .arrow, .guide { color: var(--red-ink) }
.guide path:not(.measure) { stroke-dasharray: 6 3 }

@media (prefers-reduced-motion: reduce) {
  .tier { transition: none }
}
