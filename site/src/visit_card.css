.visit { --gap: 0.75rem; align-content: start }
.row { --gap: 0.5rem }
.facts { display: grid; gap: 0.25rem }
.facts h3 { margin: 0; font-size: 1.125rem }
.facts p { display: grid; grid-template-columns: auto 1fr; gap: 0.5rem; margin: 0; overflow-wrap: anywhere }
.facts :global(svg) { margin-top: 0.2em; color: var(--muted-foreground) }
.canceled .facts { color: var(--muted-foreground) }
.canceled h3 { text-decoration: line-through }
.suggestion { border-inline-start: 3px solid var(--primary); padding-inline-start: 0.75rem }
.suggestion p { margin: 0; white-space: pre-line; overflow-wrap: anywhere }
