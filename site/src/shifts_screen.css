.weekday { display: flex; flex-wrap: wrap; gap: 0.5rem 1rem; border-top: 1px solid var(--border); padding-top: 0.875rem }
.weekday h3 { flex: 0 0 6.5rem; margin: 0; font-size: 1rem; line-height: 2rem }
.shifts { display: grid; flex: 1 1 auto; justify-items: start; gap: 0.5rem }
.shift { display: flex; flex-wrap: wrap; align-items: end; gap: 0.5rem }
