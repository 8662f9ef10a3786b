.support-level { display: inline-flex; align-items: baseline; gap: 0.5rem; font-weight: 500; white-space: nowrap }
.bars { display: inline-flex; align-items: end; gap: 2px; height: 1em; translate: 0 0.1em; print-color-adjust: exact }
.bars > span { width: 0.35em; height: 100%; border-radius: 2px; background: color-mix(in srgb, var(--primary) 24%, transparent) }
.bars > :nth-child(2) { height: 76% }
.bars > :nth-child(3) { height: 52% }
.bars > :nth-child(4) { height: 28% }
.bars > .agreed { background: var(--primary-text) }
.helps { white-space: pre-line; overflow-wrap: anywhere }
