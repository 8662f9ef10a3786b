.run { display: flex; align-items: center; gap: 0.625rem; color: var(--muted-foreground); font-size: 0.875rem }
.steps { display: inline-flex; gap: 0.25rem; print-color-adjust: exact }
.steps > span { width: 0.875rem; height: 0.875rem; border: 1.5px solid var(--input); border-radius: 50% }
.steps > .taken { border-color: var(--primary-text); background: var(--primary-text) }
