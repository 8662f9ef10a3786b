li { --gap: 0.75rem }
.marks { display: grid; grid-template-columns: repeat(3, minmax(0, 1fr)); gap: 0.5rem }
.marks button { height: auto; min-height: 3.25rem; border: 1px solid var(--input); background: var(--card); font-size: 1rem; white-space: normal }
.marks button:hover { background: var(--muted) }
.marks button[aria-pressed=true] { border-color: var(--mark-ink); background: var(--mark-fill); color: var(--mark-ink); box-shadow: inset 0 0 0 2px var(--mark-ink) }

/* This row is as tall before a mark as after it, so that the next task doesn't move. */
.details { display: flex; align-items: center; min-height: 2.25rem; gap: 0.25rem; font-size: 0.875rem }

.title h2 { margin: 0 }
.seen-by { display: none }

/* On a phone, who sees an entry goes beside its title, so that its buttons fit in one row. */
@media (width < 40rem) {
  li { --gap: 0.5rem; padding: 0.75rem 0.75rem 0.5rem }
  .title { display: grid; grid-template-columns: minmax(0, 1fr) 5.25rem; align-items: start; gap: 0.5rem }
  .seen-by { display: flex; justify-content: end; height: 1.375rem; white-space: nowrap }
  .marks button { flex-direction: column; justify-content: start; gap: 0.125rem; padding: 0.375rem 0.25rem; font-size: 0.875rem; line-height: 1.2 }
  .details { flex-wrap: nowrap; height: 2.25rem; line-height: 1.2 }
  .details :global(.who), .details :global(svg) { display: none }
  .details :global(button) { padding-inline: 0.5rem }
  .details > .end, .details :global(.sharing) { display: flex; min-width: 0 }
  .details :global(.sharing button) { display: block; max-width: 100%; overflow: hidden; text-overflow: ellipsis; white-space: nowrap }
}
