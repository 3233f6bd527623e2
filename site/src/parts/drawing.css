.drawing {
  display: block;
  stroke-width: 2;
  stroke-linecap: round;
  stroke-linejoin: round;
}

.thumbnail { stroke-width: 6; width: 9rem; flex: none }
.lines { fill: none }
.frame { fill: var(--frame); stroke: var(--frame-edge) }

.station { --ink: var(--steel); --wash: 16% }
.station path { stroke: var(--ink) }
.body { fill: color-mix(in srgb, var(--ink) var(--wash), var(--card)); transition: fill 0.4s }
.is-open { --ink: var(--due); --wash: 45% }
.is-check_on_site { --ink: var(--doubt); --wash: 45% }
.is-modified { --ink: var(--done); --wash: 35% }
.is-vacant { --wash: 0% }
.is-vacant path { stroke-dasharray: 3 7; opacity: 0.6 }

@media (max-width: 40rem) {
  .thumbnail { width: 5.5rem }
}
