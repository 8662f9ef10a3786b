.offer { --gap: 0.75rem; border-color: var(--primary); background: color-mix(in srgb, var(--primary) 7%, var(--card)) }
.eyebrow { display: flex; align-items: center; gap: 0.375rem; color: var(--primary-text); font-size: 0.875rem; font-weight: 600 }
dl { display: grid; grid-template-columns: repeat(auto-fit, minmax(min(100%, 14rem), 1fr)); gap: 0.5rem }
dl > div { display: block; padding: 0.625rem 0.75rem; border-radius: var(--radius); background: var(--card) }
dt { color: var(--muted-foreground); font-size: 0.875rem }
dd { margin: 0 }
.answers { display: grid; grid-template-columns: 1fr 1fr; gap: 0.5rem }
.answers button { height: auto; min-height: 2.75rem; padding-inline: 0.5rem; border: 1px solid var(--primary); background: var(--card); white-space: normal }
