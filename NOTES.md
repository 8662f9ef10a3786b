# Notes

"She" is the employee, as in SPEC.md.

## Open questions

1. **Who has to agree to "the support currently agreed"?** Here she alone decides. She picks a task's first level, accepts each step down, and can go back up at any time. Her coach isn't asked to sign it off.
2. **What happens after she declines?** Here her answer starts a new run, whichever way it goes, so she's asked again only after five more entries of fine alone.
3. **Is it all right that a change says something?** When she accepts, her coach and supervisor see the new level, and can work out that she had a steady run. The offer tells her that they'll see it. A decline shows them nothing.
4. **Can she have several coaches or supervisors?** Here she has at most one of each at a time.

## Rules that must always hold

Who may see and do what:

| | Sees | Does |
|-|-|-|
| An employee | Everything of her own, and nothing of another employee's | Lists her tasks, checks in, shares entries, answers offers and visits, and chooses her team |
| Her job coach | Her tasks and their agreed support, the entries that she has shared with that coach, and the visits | Plans, moves and cancels visits, and may leave her team |
| Her supervisor | Her current tasks and their agreed support | May leave her team |
| Anyone else | Nothing, except her name and address if she has invited them | Accepts or declines that invitation |

Nobody is in charge of the app, and no account can see everyone.

1. Less support is offered only after five straight entries of fine alone.
2. A day without the task neither counts toward the run nor breaks it.
3. Only she can accept or decline an offer. Her support never goes down in any other way, and goes down one level at a time.
4. Only she can change her tasks, her support and her entries.
5. Her supervisor never sees her daily entries, and can't tell whether she has made any.
6. Her coach sees only the entries that she has shared with that coach, and can't tell whether there are others.
7. Nobody else sees her run, an open offer, or that she declined one.
8. Nobody joins her team unless she invites them, and nobody is both her coach and her supervisor. Someone who has left it sees nothing more.
9. Only her coach plans her visits.
