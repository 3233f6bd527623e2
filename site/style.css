@import "stet/look";

@palette { color: #0f5c73; gray: cool }

:root {
  --radius: 6px;
  --font-code: ui-monospace, "SF Mono", "Cascadia Mono", "DejaVu Sans Mono", monospace;

  /* These three mean the same on every screen and in every drawing. */
  --due: light-dark(#d03a22, #ff7a63);
  --doubt: light-dark(#d69200, #f2bb3c);
  --done: light-dark(#1c8653, #4ccb8c);

  --steel: light-dark(#5d7382, #8fa5b3);
  --frame: light-dark(#f0f3f5, #1c252b);
  --frame-edge: light-dark(#c9d3d9, #3a4852);
}

main { overflow-wrap: anywhere }
.badges { display: inline-flex; flex-wrap: wrap; gap: 0.3rem; vertical-align: middle; letter-spacing: 0 }
.code { font-family: var(--font-code); font-size: 0.92em; font-weight: 600; white-space: normal }
.banner { display: flex; flex-wrap: wrap; align-items: center; justify-content: space-between; gap: 0.5rem 1rem }
.banner button { background: var(--card); border-color: var(--border) }
.list small { white-space: normal }
.stats { margin-block: 1.5rem }
.bulletin-line { display: flex; flex-wrap: wrap; align-items: baseline; gap: 0.1rem 0.6rem }
.decision { margin: 0; font-size: 0.85rem; font-weight: 600; white-space: normal }
.decision span { margin-inline-end: 0.6rem }

hgroup .day { font-weight: 600; color: var(--foreground) }
.dates { align-items: end }

.facts { display: flex; flex-wrap: wrap; gap: 0.8rem 2.5rem }
.facts > div { display: block; margin: 0; padding: 0; border: none }
.facts dt { font-size: 0.8rem; color: var(--muted-foreground) }
.facts dd { margin: 0; font-weight: 600 }
.facts .urgency { font-size: inherit }

.urgency { font-size: 0.78rem; white-space: nowrap; color: var(--muted-foreground) }
.urgency.danger { color: var(--due); font-weight: 600 }
.urgency svg { display: inline; width: 1em; height: 1em; margin-inline-end: 0.25em; vertical-align: -0.12em }
.columns { --column-width: 19rem }

.tools { --gap: 0.15rem; flex-wrap: nowrap }

/* It hangs from the top, so that its fields stay put when a preview or a message appears. */
dialog.editor { width: min(36rem, 100vw - 1.5rem); max-width: none; max-height: 90dvh; margin: 5dvh auto auto }

/* The buttons, and the reason for a refusal, stay in view while a long form scrolls. */
dialog.editor { scroll-padding-block-end: 6rem }
dialog.editor:has(.pinned) { padding-block-end: 0 }
.pinned { position: sticky; inset-block-end: 0; flex-wrap: wrap; margin-inline: -0.5rem; padding: 1rem 0.5rem 1.5rem; background: var(--popover) }
.pinned .alert { flex-basis: 100%; margin: 0 0 0.5rem }

.apart { margin-inline-end: auto }
.fields { display: grid; grid-template-columns: repeat(auto-fit, minmax(11rem, 1fr)); gap: 1rem; align-items: start }

/* A combobox goes in one of these. Directly in a form, its list would add a gap while it's open. */
.picker { display: grid }
.picker > label { margin-block-end: 0.375rem }
.picker > small { margin-block-start: 0.375rem }

@media print, (max-width: 48rem) {
  .stats { display: flex; flex-wrap: wrap; gap: 0.75rem }
  .stats > div { display: grid; flex: 1 1 3.5rem; align-content: space-between; min-width: min-content }
  .stats dt { font-size: 0.75rem; overflow-wrap: normal }
}

@media screen {
  .print-only { display: none }
}

@media print {
  main button:not(th *), .shell > header, .screen-only { display: none }
  section > header, h2, h3, h4 { break-after: avoid }

  /* Chromium can't keep a table's first row with its heading, so a list that won't fit starts a sheet. */
  #kits, #parts, tr { break-inside: avoid }

  /* Padding could run on to a sheet by itself. */
  main { padding-block-end: 0 }

  /* On paper, the icon for sorting would follow a heading, and push it away from its figures. */
  th .table-icon { display: none }

  /* A sheet is narrow, so the figures take only the room that they need. */
  .data-table th { width: auto }
}
