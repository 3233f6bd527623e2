.stop { display: grid; grid-template-columns: 14rem 1fr; gap: 0.75rem 1.5rem; margin: 0; padding-block: 1.1rem }
.stop + .stop, .stop + .idle { border-block-start: 1px solid var(--border) }
.idle { padding-block-start: 1.1rem }
.machine { display: grid; gap: 0.35rem; align-content: start }
h3, h4 { margin: 0; font-size: 1rem }
h4 .badge { margin-inline-start: 0.3rem }
ul { display: grid; gap: 0.5rem; align-content: start; margin: 0; padding: 0; list-style: none }

li {
  display: flex;
  align-items: center;
  justify-content: space-between;
  gap: 1rem;
  margin: 0;
  padding: 0.7rem 1rem;
  border: 1px solid var(--border);
  border-inline-start: 4px solid var(--edge, var(--done));
  border-radius: var(--radius);
  background: var(--card);
}

li > div, .body > div { display: grid; gap: 0.25rem }
li :global(button) { flex: none }
.instructions, .ranges { margin: 0; font-size: 0.85rem; white-space: pre-line }
.ranges { font-weight: 600 }
.actions { flex: none }
.to-check .row { --gap: 0.4rem }
.need-due { --edge: var(--due) }
.need-if_confirmed { --edge: var(--doubt) }
.need-follow_up { --edge: var(--steel); border-style: dashed dashed dashed solid }
.left-out { --edge: var(--frame-edge); background: var(--muted) }
.job + .left-out { margin-block-start: 0.6rem }

@media screen and (max-width: 44rem) {
  .stop { grid-template-columns: 1fr }
  .job, .left-out { flex-direction: column; align-items: stretch; gap: 0.5rem }
  li > .actions { display: flex }
  .machine :global(svg) { display: none }
}

@media print {
  /* A machine's block or a job stays whole if it fits on a sheet, and otherwise starts where it is.
     `break-inside: avoid` would send a longer one to a fresh sheet too. So that goes on an empty box
     behind it, which is just as tall if it fits, and otherwise has no height. */
  .stop::before, .body::before {
    content: "";
    grid-area: 1 / 1;
    height: clamp(0px, (100vh - var(--job-frame, 0px) - var(--heading, 0px) - 100%) * 1000, 100%);
    break-inside: avoid;
  }

  .machine, .body > div { grid-area: 1 / 1; align-self: start }
  ul { grid-area: 1 / 2 }

  /* These have to fit on the same sheet. */
  li { --job-frame: calc(1.4rem + 3px) }
  h2 + .stop { --heading: 3.75rem }
  li + li { --heading: 0px }

  /* Chromium would leave a grid's padding alone on a sheet, so these use blocks and margins, and the
     line between two machines takes no room. */
  .stop { grid-template-columns: 10rem 1fr; margin-block: 1.1rem; padding: 0 }
  .stop + .stop { margin-block-start: 1.4rem; border: none }
  .stop + .stop::after { content: ""; grid-area: 1 / 1 / 2 / 3; height: 0; border-block-start: 1px solid var(--border); translate: 0 -0.7rem }
  ul, .job, .left-out, .body > div { display: block }
  li + li { margin-block-start: 0.5rem }
  .job + .left-out { margin-block-start: 1.1rem }
  .body > div > :global(* + *) { margin-block-start: 0.25rem }

  /* A job's frame closes on each sheet, so that its last edge can't run on alone. */
  li { box-decoration-break: clone }
  .machine, li:not(.job, .left-out) { break-inside: avoid }
  li > .actions { display: none }
}
