.stop { display: grid; grid-template-columns: 14rem 1fr; gap: 0.75rem 1.5rem; margin: 0; padding-block: 1.1rem; break-inside: avoid }
.stop + .stop, .stop + .idle { border-block-start: 1px solid var(--border) }
.idle { padding-block-start: 1.1rem }
.machine { display: grid; gap: 0.35rem; align-content: start }
h3, h4 { margin: 0; font-size: 1rem }
h4 .badge { margin-inline-start: 0.3rem }
ul { display: grid; gap: 0.5rem; align-content: start; margin: 0; padding: 0; list-style: none }

li {
  display: flex;
  align-items: center;
  justify-content: space-between;
  gap: 1rem;
  margin: 0;
  padding: 0.7rem 1rem;
  border: 1px solid var(--border);
  border-inline-start: 4px solid var(--edge, var(--done));
  border-radius: var(--radius);
  background: var(--card);
}

li > div { display: grid; gap: 0.25rem }
li :global(button) { flex: none }
.instructions, .ranges { margin: 0; font-size: 0.85rem; white-space: pre-line }
.ranges { font-weight: 600 }
.actions { flex: none }
.to-check .row { --gap: 0.4rem }
.need-due { --edge: var(--due) }
.need-if_confirmed { --edge: var(--doubt) }
.need-follow_up { --edge: var(--steel); border-style: dashed dashed dashed solid }
.left-out { --edge: var(--frame-edge); background: var(--muted) }
.job + .left-out { margin-block-start: 0.6rem }

@media screen and (max-width: 44rem) {
  .stop { grid-template-columns: 1fr }
  .job, .left-out { flex-direction: column; align-items: stretch; gap: 0.5rem }
  li > .actions { display: flex }
  .machine :global(svg) { display: none }
}

@media print {
  .stop { grid-template-columns: 10rem 1fr }
  li { break-inside: avoid }
  li > .actions { display: none }
}
