.sites { columns: 27rem; gap: 1.25rem }
.site { break-inside: avoid; margin-block-end: 1.25rem; padding-block-end: 0.5rem }
.site > header, .site > p { margin-block-end: 0.75rem }

.machine {
  display: flex;
  align-items: center;
  gap: 1rem;
  margin: 0;
  padding-block: 0.7rem;
  border-block-start: 1px solid var(--border);
  color: inherit;
  text-decoration: none;
}

.name { display: grid; flex: 1; min-width: 0 }
.name small { color: var(--muted-foreground) }
.machine :global(.badges) { flex-direction: column; align-items: end }
