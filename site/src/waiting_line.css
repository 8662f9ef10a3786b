/* It's always the same height, which has room for two rows on a phone. */
.waiting { display: flex; flex-wrap: wrap; gap: 0 0.75rem; max-width: none; height: 3rem; margin: 0; padding-inline: 0.75rem; overflow: auto; border-radius: var(--radius); background: var(--muted); color: var(--muted-foreground); font-size: 0.875rem; white-space: nowrap }
.waiting > * { display: flex; align-items: center }
.has-any { background: color-mix(in srgb, var(--primary) 10%, var(--card)); color: inherit }
a { font-weight: 600; outline-offset: -2px }
