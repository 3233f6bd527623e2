/* The print rules below work out from these sizes what fits on a sheet, so change them here. */
.stop, .idle { --stop-space: 1.1rem }
li { --job-padding: 0.7rem; --job-border: 1px }

.stop { display: grid; grid-template-columns: 14rem 1fr; gap: 0.75rem 1.5rem; margin: 0; padding-block: var(--stop-space) }
.stop + .stop, .stop + .idle { border-block-start: 1px solid var(--border) }
.idle { padding-block-start: var(--stop-space) }
.machine { display: grid; gap: 0.35rem; align-content: start }
h3, h4 { margin: 0; font-size: 1rem }
h4 .badge { margin-inline-start: 0.3rem }
ul { display: grid; gap: 0.5rem; align-content: start; margin: 0; padding: 0; list-style: none }

li {
  display: flex;
  align-items: center;
  justify-content: space-between;
  gap: 1rem;
  margin: 0;
  padding: var(--job-padding) 1rem;
  border: var(--job-border) solid var(--border);
  border-inline-start: 4px solid var(--edge, var(--done));
  border-radius: var(--radius);
  background: var(--card);
}

li > div, .body > div { display: grid; gap: 0.25rem }
li :global(button) { flex: none }
.instructions, .ranges { margin: 0; font-size: 0.85rem; white-space: pre-line }
.ranges { font-weight: 600 }
.actions { flex: none }
.to-check .row { --gap: 0.4rem }
.need-due { --edge: var(--due) }
.need-if_confirmed { --edge: var(--doubt) }
.need-follow_up { --edge: var(--steel); border-style: dashed dashed dashed solid }
.left-out { --edge: var(--frame-edge); background: var(--muted) }
.job + .left-out { margin-block-start: 0.6rem }

@media screen and (max-width: 44rem) {
  .stop { grid-template-columns: 1fr }
  .job, .left-out { flex-direction: column; align-items: stretch; gap: 0.5rem }
  li > .actions { display: flex }
  .machine :global(svg) { display: none }
}

@media print {
  /* A machine's block or a job stays whole if it fits on a sheet, and otherwise starts where it is.
     `break-inside: avoid` would send a longer one to a fresh sheet too. So that goes on an empty box
     behind it, which is just as tall if it fits, and otherwise has no height. */
  .stop::before, .body::before {
    /* 100vh is a sheet, and 100% is the block or the job's body. */
    --room-left: calc(100vh - var(--job-frame, 0px) - var(--heading, 0px) - 100%);

    content: "";
    grid-area: 1 / 1;

    /* CSS has no `if` for lengths, so a large factor turns the clamp into one. A sheet is about
       1,000px tall, so a pixel of room gives the full height, and no room gives none. */
    height: clamp(0px, var(--room-left) * 1000, 100%);
    break-inside: avoid;
  }

  .machine, .body > div { grid-area: 1 / 1; align-self: start }
  ul { grid-area: 1 / 2 }

  /* A job's frame has to fit on the sheet with its body, with a pixel to spare for rounding. If that
     pixel changes, so does ROUNDING in test/sheets.py. */
  li { --job-frame: calc(2 * (var(--job-padding) + var(--job-border)) + 1px) }

  /* "Work on site" has to fit above the first block, and above its first job. Stet's look sets the
     title's sizes, and has no variables for them: a line of 2px, padding of 12px, text of 20px and a
     margin of 8px, which are rounded up here. HEADING in test/sheets.py has to equal --heading. */
  h2 + .stop { --title-height: 2.65rem; --heading: calc(var(--title-height) + var(--stop-space)) }
  li + li { --heading: 0px }

  /* Chromium would leave a grid's padding alone on a sheet, so these use blocks and margins, and the
     line between two machines takes no room. */
  .stop { grid-template-columns: 10rem 1fr; margin-block: var(--stop-space); padding: 0 }
  .stop + .stop { margin-block-start: 1.4rem; border: none }
  .stop + .stop::after { content: ""; grid-area: 1 / 1 / 2 / 3; height: 0; border-block-start: 1px solid var(--border); translate: 0 -0.7rem }
  ul, .job, .left-out, .body > div { display: block }
  li + li { margin-block-start: 0.5rem }
  .job + .left-out { margin-block-start: 1.1rem }
  .body > div > :global(* + *) { margin-block-start: 0.25rem }

  /* A job's frame closes on each sheet, so that its last edge can't run on alone. */
  li { box-decoration-break: clone }
  .machine, li:not(.job, .left-out) { break-inside: avoid }
  li > .actions { display: none }
}
