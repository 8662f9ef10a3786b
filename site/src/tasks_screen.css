.current-tasks { display: grid; gap: 0.875rem }
.current-tasks:empty { display: none }
.current-tasks :global(li) { padding: 1.125rem 1.25rem 1.125rem 0.625rem; border: 1px solid var(--border); border-radius: calc(var(--radius) * 1.5); background: var(--card) }
.summary { --gap: 0.5rem; flex: 1; min-width: 0 }
.summary h2 { font-size: 1.125rem }
