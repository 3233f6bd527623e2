figure { margin-inline: 0; overflow-x: auto }
figcaption { font-size: 0.8rem }
.ruler { position: relative; height: 100px; margin-block-end: 2.2rem; border-block-end: 2px solid var(--steel) }

.range {
  position: absolute;
  inset-block: 0;
  border-inline: 1px solid var(--primary-text);
  background: color-mix(in srgb, var(--primary-text) 11%, transparent);
}

.everything { inset-inline: 0; border: none }

.range span {
  position: absolute;
  inset: calc(100% + 6px) auto auto 50%;
  translate: -50%;
  white-space: nowrap;
  font-size: 0.8rem;
  font-weight: 600;
  color: var(--primary-text);
}

.pin { position: absolute; inset-block-end: 0; border-inline-start: 1px solid var(--steel) }
.pin a { position: absolute; z-index: 1; translate: -50%; max-width: none; white-space: nowrap; outline: 1px solid; text-decoration: none }
.pin a:focus-visible { outline-width: 3px }

.crowded .pin { border-color: transparent }
.crowded .pin a { width: 7px; min-width: 0; height: 7px; min-height: 0; padding: 0; outline: none; background: currentColor; font-size: 0 }
.crowded .pin .muted { z-index: 0; color: var(--frame-edge) }
.crowded .pin a:is(:hover, :focus-visible) { z-index: 2; scale: 2 }
