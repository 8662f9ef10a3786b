/* It never wraps, so it's always the same height. */
.waiting { display: flex; align-items: center; gap: 0.75rem; max-width: none; height: 2.75rem; margin: 0; padding-inline: 0.75rem; overflow: auto hidden; border-radius: var(--radius); background: var(--muted); color: var(--muted-foreground); font-size: 0.875rem; white-space: nowrap }
.has-any { background: color-mix(in srgb, var(--primary) 10%, var(--card)); color: inherit }
a { font-weight: 600; line-height: 2.75rem; outline-offset: -2px }
