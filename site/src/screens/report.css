.reported { display: grid; gap: 0.5rem; margin-block-start: 1.5rem; break-inside: avoid }
.reported > * { margin: 0 }
.reported > h3 { margin-block-start: 0.5rem; font-size: 0.95rem }
ol, ul { display: grid; gap: 0.4rem; padding: 0; list-style: none }
ol:empty, ul:empty { display: none }
li { display: grid; grid-template-columns: 7rem 1fr; gap: 0.75rem; margin: 0; break-inside: avoid }

.idle { margin-block-start: 1.5rem }
.idle h2 { margin: 0 }

.signatures { display: grid; grid-template-columns: 1fr 1fr; gap: 2.5rem; padding-block-start: 4.5rem; break-inside: avoid }
.signatures p { margin: 0; padding-block-start: 0.3rem; border-block-start: 1px solid var(--foreground); font-size: 0.85rem }
