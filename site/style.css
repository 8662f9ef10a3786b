@import "stet/look";

/* The look is quiet on purpose: soft colors, roomy type, and nothing that flashes or moves by itself. */
@palette { color: #3f6f6a; gray: warm }

:root { --font-size: 16px; --spacing: 4.5px; --radius: 0.625rem }

/* An offer can make the page long enough to scroll, and a new scroll bar would move every button. */
:root { scrollbar-gutter: stable }

.flow > section { border-top: 1px solid var(--border); padding-top: 1.5rem }

/* A stack's gap is all the room that its items need, even in an article. */
.card.stack > :not(hr) { margin-block: 0 }

.account { display: flex; align-items: center; gap: 0.5rem; color: inherit; text-decoration: none }
.account-name { max-width: 12rem; overflow: hidden; text-overflow: ellipsis; white-space: nowrap }
.brand { white-space: nowrap }

/* On a tablet the bar is still on top, and an employee's five links have to fit in it. */
@media (width < 72rem) { .account-name { display: none } }
@media (48rem <= width < 60rem) { .shell > header nav svg { display: none } }

.list small { white-space: normal }
.back-link { display: flex; align-items: center; gap: 0.375rem; width: fit-content; text-decoration: none }
.reading-width { max-width: 40rem }
.small-print { color: var(--muted-foreground); font-size: 0.875rem }
form > .small-print { margin: 0 }
.list:empty, .row:empty { display: none }
@media print { .screen-only { display: none } }
h1, h2, h3, .small-print { overflow-wrap: anywhere }

/* A main column with a narrower one beside it, which goes below on a small screen. */
.with-aside { display: grid; grid-template-columns: minmax(0, 1fr); align-items: start; gap: 1.25rem 2rem }
.with-aside > aside .card { --gap: 0.75rem }
@media (width >= 60rem) { .with-aside { grid-template-columns: minmax(0, 1fr) 23rem } }

/* A list whose items are cards. */
.cards { display: grid; gap: 0.875rem; padding: 0; list-style: none }
.cards:empty { display: none }
.cards :is(h2, h3) { font-size: 1.125rem }
.tiles { display: grid; grid-template-columns: repeat(auto-fill, minmax(min(100%, 20rem), 1fr)); gap: 0.875rem }

/* A task's name and what helps, with its level of support at the end. */
.task-line { display: flex; flex-wrap: wrap; align-items: baseline; gap: 0.25rem 1.5rem }
.task-line > :first-child { flex: 1 1 14rem; min-width: 0 }

/* A level of support, with its review day beside it. */
.level-line { display: flex; flex-wrap: wrap; align-items: baseline; gap: 0 0.75rem }
.level-line > p { margin: 0 }

/* Each mark's colors. */
[data-mark=fine_alone] { --mark-fill: light-dark(#dfefe4, #1e3a2b); --mark-ink: light-dark(#235c3a, #a3dcb6) }
[data-mark=with_reminder] { --mark-fill: light-dark(#f8ecd0, #40341a); --mark-ink: light-dark(#70500c, #efd08c) }
[data-mark=needed_help] { --mark-fill: light-dark(#e7e4f6, #302b4f); --mark-ink: light-dark(#4b4194, #c9c2f7) }

.mark-badge {
  display: inline-flex;
  align-items: center;
  gap: 0.375rem;
  padding: 0.125rem 0.625rem;
  border-radius: 1rem;
  background: var(--mark-fill, var(--muted));
  color: var(--mark-ink, var(--muted-foreground));
  font-size: 0.875rem;
  font-weight: 500;
  white-space: nowrap;
}

td.note-cell { padding-block: 0.5rem; max-width: 26rem; white-space: pre-line; overflow-wrap: anywhere }
.note { padding: 0.5rem 0.75rem; border-radius: var(--radius); background: var(--muted); white-space: pre-line; overflow-wrap: anywhere }

/* Radio buttons that each have a name and a line of explanation. */
.options { display: grid; gap: 0.5rem; padding: 0; border: 0 }
.options label { padding: 0.625rem 0.875rem; border: 1px solid var(--border); border-radius: var(--radius); cursor: pointer }
.options label:has(:checked) { border-color: var(--primary); background: color-mix(in srgb, var(--primary) 7%, var(--card)) }
.options small { display: block }

/* Signing in */
.sign-in { width: 100%; max-width: 26rem; margin-inline: auto }
.signed-out { visibility: hidden }
.sign-in-again { width: 26rem; border: 0; background: none; box-shadow: none }
.sign-in-again[open] { display: grid; gap: 1rem }
.sign-in-again > .row { order: -1 }
.sign-in-again::backdrop { background: var(--background) }
fieldset[name=code] { display: contents }
