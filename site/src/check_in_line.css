li { --gap: 0.75rem }
.marks { display: grid; grid-template-columns: repeat(3, minmax(0, 1fr)); gap: 0.5rem }
.marks button { height: auto; min-height: 3.25rem; border: 1px solid var(--input); background: var(--card); font-size: 1rem; white-space: normal }
.marks button:hover { background: var(--muted) }
.marks button[aria-pressed=true] { border-color: var(--mark-ink); background: var(--mark-fill); color: var(--mark-ink); box-shadow: inset 0 0 0 2px var(--mark-ink) }

/* This row is as tall before a mark as after it, so that the next task doesn't move. */
.details { display: flex; align-items: center; min-height: 2.25rem; gap: 0.25rem; font-size: 0.875rem }

@media (width < 40rem) {
  .marks button { flex-direction: column; justify-content: start; gap: 0.25rem; padding: 0.625rem 0.25rem; font-size: 0.875rem; line-height: 1.2 }
  .details { align-content: start; align-items: start; min-height: 4.25rem }
  .details > .end { flex-basis: 100% }
}
