article { --gap: 0.75rem }
hr { margin-block: 0.25rem }
.sight { display: grid; grid-template-columns: auto 1fr; gap: 0.625rem }
.sight :global(svg) { margin-top: 0.2em; color: var(--primary-text) }
.who { min-width: 0; overflow-wrap: anywhere }
.who small { display: block }
