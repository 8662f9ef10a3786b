.week { display: grid; grid-template-columns: 1.75rem repeat(7, minmax(0, 1fr)) 1.75rem; gap: 0.25rem }
.week > * { display: grid; place-content: center; justify-items: center; border-radius: var(--radius); color: inherit; text-decoration: none }
.week > a:hover { background: var(--accent) }
.day { padding-block: 0.375rem 0.5rem; line-height: 1.35 }
.day small { color: inherit; font-size: 0.75rem }
.week > .to-come { color: var(--muted-foreground) }
.to-come b { font-weight: 400 }
.week > a[aria-current] { background: var(--primary); color: var(--primary-foreground) }
.dot { width: 0.375rem; height: 0.375rem; margin-top: 0.125rem; border-radius: 50% }
.dot.filled { background: currentColor }
aside { scroll-margin-top: 4.5rem }
.row > :global(button) { height: auto; min-height: 2.25rem; max-width: 100%; white-space: normal; overflow-wrap: anywhere }
