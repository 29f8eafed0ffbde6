.map { display: block; width: 100%; user-select: none; }

/* A move takes as long as an hour does, so the vans never stop between branches. */
.pace-slow { --hour: 1200ms; }
.pace-steady { --hour: 500ms; }
.pace-fast { --hour: 120ms; }
.moving { transition: translate var(--hour) ease-in-out, opacity 200ms; }

@media (prefers-reduced-motion: reduce) {
  .moving { transition: none; }
}

.road, .lane, .drive { fill: none; stroke-linejoin: round; stroke-linecap: round; }
.road { stroke: var(--paper); stroke-width: 13; }
.drive { stroke: var(--paper); stroke-width: 6; }
.lane { stroke: var(--route); stroke-width: 3; }
.stop { fill: var(--paper); stroke: var(--route); stroke-width: 3; }

.lawn { fill: light-dark(#cfe2b8, #2c4431); }
.walls { fill: var(--paper); stroke: light-dark(#0002, #fff2); }
.roof { fill: var(--route); stroke: var(--route); stroke-width: 3; stroke-linejoin: round; }

.name {
  fill: light-dark(#fff, #15170f);
  font: 700 14.5px var(--font-heading);
  text-anchor: middle;
}

.plank { fill: var(--status); }

.body { fill: var(--route); }
.window { fill: var(--paper); }
.wheel { fill: #33312c; stroke: var(--paper); stroke-width: 1.5; }
.flipped { scale: -1 1; }
.parked .body { fill: color-mix(in srgb, var(--route) 45%, var(--paper)); }

.spine { stroke: var(--paper); stroke-width: 0.6; }
.gilt { stroke: #fffa; stroke-width: 1; }
.pages { fill: #fffdf5; }
.outside-mark { fill: #ffd84d; stroke: #5c4300; stroke-width: 0.8; stroke-linejoin: round; }

.book { cursor: pointer; }
.dimmed { opacity: 0.16; }
.halo { fill: #ffd84d55; stroke: var(--foreground); stroke-width: 2.5; pointer-events: none; }

/* On a small map, the zoom buttons would cover a branch, so they get a strip of their own. */
@container (width < 34rem) {
  .map { padding-bottom: 3rem; }
}
