.sharing { display: inline-flex; flex-wrap: wrap; align-items: center; gap: 0.25rem 0.75rem }

/* The buttons line up down the end of the column. */
@media (width >= 60rem) {
  .sharing { display: flex; flex-wrap: nowrap; justify-content: space-between; white-space: nowrap }
}
