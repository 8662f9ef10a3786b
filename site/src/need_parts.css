.strip { display: grid; grid-template-columns: repeat(14, minmax(0, 2.25rem)); gap: 3px; margin: 0; padding: 0; list-style: none }
.strip li { margin: 0; text-align: center }
.strip small { display: block; font-size: 0.6875rem }

.strip span, .legend > span > span {
  display: grid;
  place-items: center;
  aspect-ratio: 1;
  border-radius: 0.3rem;
  background: var(--mark-fill, transparent);
  box-shadow: inset 0 0 0 1px var(--mark-ink, var(--border));
  color: var(--mark-ink);
}

:is(.strip, .legend) :global(svg) { width: 62%; height: 62% }
.legend { --gap: 0.375rem 1rem }
.legend > span { display: inline-flex; align-items: center; gap: 0.375rem }
.legend > span > span { width: 1.375rem }
