.sharing { display: inline-flex; flex-wrap: wrap; align-items: center; gap: 0.25rem 0.75rem }
.who { display: inline-flex; align-items: center; gap: 0.375rem; color: var(--muted-foreground); font-size: 0.875rem }
.who.shared { color: var(--primary-text); font-weight: 500 }
