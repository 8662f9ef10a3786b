.recent { display: flex; flex-wrap: wrap; justify-content: space-between; align-items: start; gap: 0.5rem 1rem }
.recent > :global(ol) { flex: 0 1 29rem }
