.drawing {
  display: block;
  stroke-width: 2;
  stroke-linecap: round;
  stroke-linejoin: round;
}

.thumbnail { stroke-width: 6; width: 9rem; flex: none }
.lines { fill: none }
.frame { fill: var(--frame); stroke: var(--frame-edge) }

.station { --ink: var(--steel); --wash: 16% }
.station path { stroke: var(--ink) }
.body { fill: color-mix(in srgb, var(--ink) var(--wash), var(--card)); transition: fill 0.4s }
.is-open { --ink: var(--due); --wash: 45% }
.is-check_on_site { --ink: var(--doubt); --wash: 45% }
.is-modified { --ink: var(--done); --wash: 35% }
.is-vacant { --wash: 0% }
.is-vacant path { stroke-dasharray: 3 7; opacity: 0.6 }
.is-unrecorded { --ink: light-dark(#7a5cc2, #b5a0f0); --wash: 14% }
.is-unrecorded path { stroke-dasharray: 9 6 }

figure { margin-inline: 0 }
.diagram { max-width: 60rem; margin-inline: auto }
[role="button"] { cursor: pointer }
[role="button"]:is(:hover, :focus-visible) { stroke-width: 4 }
text { text-anchor: middle; font-size: 13px; fill: var(--muted-foreground) }
.type { font-size: 16px; font-weight: 700; fill: color-mix(in srgb, var(--ink) 75%, var(--foreground)) }

figcaption { --gap: 0.4rem 1.1rem; font-size: 0.8rem; color: var(--muted-foreground) }
.legend { display: inline-flex; align-items: center; gap: 0.4rem }

.legend::before {
  content: "";
  width: 0.8rem;
  height: 0.8rem;
  border: 1.5px solid var(--ink);
  border-radius: 3px;
  background: color-mix(in srgb, var(--ink) var(--wash), var(--card));
}

.legend.is-vacant::before { border-style: dotted }
.legend.is-unrecorded::before { border-style: dashed }

@media (max-width: 40rem) {
  .thumbnail { width: 5.5rem }
  .diagram { stroke-width: 3 }
  text:not(.type) { display: none }
  .type { font-size: 28px }
}
