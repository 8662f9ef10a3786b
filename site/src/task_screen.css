.ladder { display: grid; gap: 0.25rem; padding: 0; list-style: none }
.ladder li { display: flex; flex-wrap: wrap; justify-content: space-between; align-items: baseline; margin: 0; padding: 0.625rem 0.875rem; border: 1px solid transparent; border-radius: var(--radius); color: var(--muted-foreground) }
.ladder li[aria-current] { border-color: var(--primary); color: var(--foreground) }
.ladder li > div { flex: 1 }
.ladder li > p { flex-basis: 100%; margin: 0 }
