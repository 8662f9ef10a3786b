.request, .row { --gap: 0.5rem }
p { margin: 0 }
.asked-about { display: grid; grid-template-columns: auto 1fr; gap: 0.5rem; overflow-wrap: anywhere }
.asked-about :global(svg) { margin-top: 0.2em; color: var(--muted-foreground) }
