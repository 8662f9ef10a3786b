.sharing { display: inline-flex; flex-wrap: wrap; align-items: center; gap: 0.25rem 0.75rem }
.who, .brief { display: inline-flex; align-items: center; gap: 0.375rem; color: var(--muted-foreground); font-size: 0.875rem }
.shared { color: var(--primary-text); font-weight: 500 }

/* In a table, the buttons line up down the end of the column. */
@media (width >= 60rem) {
  :global(td) .sharing { display: flex; flex-wrap: nowrap; justify-content: space-between; white-space: nowrap }
}
