.welcome {
  display: grid;
  grid-template-columns: repeat(auto-fit, minmax(min(100%, 22rem), 1fr));
  align-items: center;
  gap: 2.5rem 4rem;
  max-width: 64rem;
  min-height: 100dvh;
  margin-inline: auto;
  padding: 2.5rem 1.25rem;
}

.wordmark { display: flex; align-items: center; gap: 0.5rem; color: var(--primary-text); font-weight: 600 }
h1 { font-size: clamp(1.75rem, 4vw, 2.5rem); line-height: 1.15 }
ol { display: grid; gap: 1.25rem; margin-top: 1rem; padding: 0; list-style: none }
li { padding-inline-start: 1rem; border-inline-start: 3px solid var(--primary); color: var(--muted-foreground) }
strong { display: block; color: var(--foreground) }
