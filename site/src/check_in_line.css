li { --gap: 0.75rem }
.marks { display: grid; grid-template-columns: repeat(3, minmax(0, 1fr)); gap: 0.5rem }
.marks button { height: auto; min-height: 3.25rem; padding-inline: 0.5rem; border: 1px solid var(--input); background: var(--card); font-size: 1rem; white-space: normal }
.marks button:hover { background: var(--muted) }
.marks button[aria-pressed=true] { border-color: var(--mark-ink); background: var(--mark-fill); color: var(--mark-ink); box-shadow: inset 0 0 0 2px var(--mark-ink) }

/* A busy button's spinner takes its icon's place, so they have to be the same size. */
.marks button::before, .marks :global(svg) { flex: none; width: 1.15em; height: 1.15em; margin: 0 }

/* This row has one height whatever is in it, so that the next task doesn't move. To fit, her
   coach's name is cut short. */
.details { display: flex; flex-wrap: nowrap; align-items: center; height: 2.25rem; gap: 0.25rem; font-size: 0.875rem; line-height: 1.2 }
.sharing { display: flex; align-items: center; gap: 0.75rem; min-width: 0; white-space: nowrap }

.title h2 { margin: 0 }
.beside-title { display: none }

/* A card is narrow on a phone, and on a tablet where her offers are beside it. Who sees an entry
   then goes beside its title, so that its buttons fit in one row. */
@media (width < 48rem), (60rem <= width < 72rem) {
  .title { display: grid; grid-template-columns: minmax(0, 1fr) 5.25rem; align-items: start; gap: 0.5rem }
  .beside-title { display: flex; justify-content: end; height: 1.375rem; white-space: nowrap }
  .sharing > .beside-button { display: none }
}

@media (width < 40rem) {
  li { --gap: 0.5rem; padding: 0.75rem 0.75rem 0.5rem }
  .marks button { flex-direction: column; justify-content: start; gap: 0.125rem; padding: 0.375rem 0.25rem; font-size: 0.875rem; line-height: 1.2 }
  .details { gap: 0.125rem }
  .details :global(svg) { display: none }
  .details :global(button) { padding-inline: 0.5rem }
}
