.when { display: grid; grid-template-columns: repeat(auto-fit, minmax(9rem, 1fr)); gap: 1rem }
.choice { display: flex; flex: 1; flex-wrap: wrap; justify-content: space-between; gap: 0.25rem 1rem }
.request { --gap: 0.5rem; border-bottom: 1px solid var(--border); padding-bottom: 1rem }
