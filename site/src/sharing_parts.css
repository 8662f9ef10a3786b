.who { display: inline-flex; flex: none; align-items: center; gap: 0.375rem; color: var(--muted-foreground); font-size: 0.875rem }
.shared { color: var(--primary-text); font-weight: 500 }

/* In a row that's too short, it's her coach's name that gives way. */
.shared, .share-one { flex: initial; min-width: 0 }
.names-coach { overflow: hidden; text-overflow: ellipsis }
