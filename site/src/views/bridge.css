.bridge { display: block; width: 100%; border-radius: 8px; }
path { stroke-linejoin: round; }

.sky { fill: light-dark(#dcecf5, #17222e); }
.hills { fill: light-dark(#bfd5c4, #1d2d2d); }
.field { fill: light-dark(#cddbb0, #232f22); }
.tree { fill: light-dark(#86a683, #2f4636); }
.creek { fill: light-dark(#94c3dc, #24465c); }
.ripples { fill: none; stroke: #fff; stroke-width: 2; stroke-linecap: round; opacity: 0.45; }

.approach .top { fill: light-dark(#6d7176, #3a3d42); }
.approach .front { fill: light-dark(#a9bd87, #2d3b28); }
.approach .side { fill: light-dark(#aaa59b, #4a4843); }
.support .top { fill: light-dark(#ebe8e1, #7b7870); }
.support .front { fill: light-dark(#d3cfc5, #625f58); }
.support .side { fill: light-dark(#b9b4a9, #514e48); }
.letter { fill: light-dark(#7d786d, #aba79d); font-size: 28px; font-weight: 800; text-anchor: middle; }

.cribbing { fill: #b98b56; stroke: #7d5a31; }
.packing { fill: #4f9bd9; stroke: #27608f; }
.ram { fill: #e8ebee; stroke: #6f7780; }
.barrel { fill: #f2c230; stroke: #8a6a08; }
.moving .barrel { fill: #f26a1b; stroke: #8f3806; }

.slab { fill: light-dark(#50555b, #8a9098); fill-opacity: 0.58; stroke: light-dark(#3f4449, #9aa0a8); }
.girder { fill: light-dark(#3d5566, #7391a6); stroke: light-dark(#273843, #1c272e); }
.centerline { fill: none; stroke: #f7d358; stroke-width: 3; stroke-dasharray: 18 14; }

.tag rect { fill: var(--card); stroke: light-dark(#273843, #9aa0a8); }
.tag text { fill: var(--foreground); font-size: 15px; font-weight: 650; text-anchor: middle; font-variant-numeric: tabular-nums; }
.tag.moving rect { fill: #c44e06; stroke: #fff; stroke-width: 2; }
.tag.flagged rect { fill: #c21d1d; stroke: #fff; stroke-width: 2; }
.tag.moving text, .tag.flagged text { fill: #fff; }
.arrow { fill: #f26a1b; stroke: #fff; stroke-width: 2; }

@media (max-width: 34rem) {
  .roomy .chip { scale: 1.35; }
}

@media (prefers-reduced-motion: no-preference) {
  path { transition: d 0.45s ease-in-out; }
  .tag { transition: transform 0.45s ease-in-out; }
  .arrow { animation: nudge 0.8s ease-in-out infinite alternate; }
}

@keyframes nudge {
  to { translate: 0 -5px; }
}
