# Notes

"She" is the employee, as in SPEC.md.

## Rules that must always hold

Nobody sees or does more than this table says. Nobody is in charge of the app, and no account can see everyone.

| | Sees | Does |
|-|-|-|
| An employee | Everything of her own, and nothing of another employee's | Lists her tasks and her shifts, checks in, shares entries, answers offers, chooses more support, replies to visits, suggests other times, asks for a visit, clears canceled visits away, and chooses her team |
| Her job coach | Her tasks with their agreed support and review days, the entries that she has shared with that coach, her shifts, her open request, and the visits with her suggestions | Plans, moves and cancels visits, takes her suggestions, closes her request, and may leave her team |
| Her supervisor | Her current tasks with their agreed support and review days, exactly as her preview shows them | May leave her team |
| Anyone else, including someone who has left her team | Nothing, except her name and address if she has invited them | Accepts or declines that invitation |

1. Less support is offered only after five straight entries of fine alone. A day without the task neither counts toward the run nor breaks it.
2. Her support goes down only when she accepts an offer, and one level at a time. Once she has answered, an entry that earned that offer never counts toward another, however she changes her hour or her time zone. Nobody can change or remove her past decisions.
3. Her supervisor can't tell whether she has made any entries, and her coach can't tell whether there are any besides those shared with them. A change to an entry changes nothing else. No limit, and no other change of hers, gives away anything of her entries, except that there was room for whatever she shares, and what rule 4 allows.
4. Nobody else sees her run, an open offer, or that she declined one. A yes shows as her new level, from which her team can work out that she had a steady run, and the offer tells her so. A coach who has been shown five entries of fine alone and no change could guess at a no.
5. Sharing sends only the words that her screen shows.
6. Her last mark is the one that's saved, or she's told that it wasn't.
7. Only she moves a review day. It never moves back, and never decides a level, a run or an offer.
8. She has at most one coach and one supervisor at a time. Nobody joins her team unless she invites them, and nobody is both.
9. When a coach leaves or is removed, every entry becomes private, their visits show as canceled, and her request, its answer and her suggestions end. That holds even if the same coach comes back.
10. A visit is confirmed only with exactly the plan that both she and her coach agreed to, and never for a time that's over.
11. No visit is planned, moved or confirmed outside her shifts as they then stand. Her shifts never move or cancel a visit, and have no say in an entry or a run.
12. Her check-in always shows her next visit that's neither canceled nor past its planned time.
13. She learns nothing of her coach's visits to anyone else.
14. If the server has a list of who may join, nobody else can, even by invitation. Only an address's owner can learn whether it's listed.
15. Nothing is added beyond a limit. At or over one, everything that adds none of those still works.

## Other rules

Joining:
- The list of who may join ignores the case of A to Z, and doesn't affect an account that already exists. A domain doesn't cover those under it, so agency.example leaves out mail.agency.example.
- Every address is mailed a code. One that isn't listed is told to ask whoever runs the site, once that code has been entered.
- An account has one role, which can be changed only while it has no tasks and no team.

Teams:
- An invitation sends no mail, since a mistyped address would tell a stranger about her. It waits for whoever signs in with that address, spelled the same apart from the case of A to Z. Only an account with the matching role can accept it.

Limits, whose sizes are in README.md:
- Tasks that are put away count, and so do visits that are over or canceled. A coach's visits are counted from when they last joined her team. A note that's only spaces is saved as none.
- One more is refused, in words that give the limit, and so is the whole of a series that would pass it. Only whoever tried is told.

Tasks and support:
- She picks a task's first level, and can go back up at any time. Her coach isn't asked to sign off any level.
- A task's name and what helps count as agreed support, so her whole team sees them.
- No two of her tasks have the same name, ignoring case.
- A task is put away and never deleted. It keeps its entries and its run, has no offer while it's away, and drops off her team's lists. It stays in the visits that are already about it, until her coach unticks it.

Review days:
- A task's review day is beside its level, as "Reviewed March 1, 2027", on her supervisor's list and its printout, her coach's screen for her and the task's own screen. Only the latest day is shown, with no time or reason.
- It starts as her today when she adds the task. It moves to her today, unless it's already later, when she accepts an offer, chooses more support, or saves a different name or different words for what helps. Nothing else moves it, not even a no to an offer, which a new day would give away.
- Any change to that text counts as different, even in case or spacing, and even while the task is put away.
- A task from before there were review days shows none, until something first moves it.

Her day:
- Today goes by the time zone in her profile, and by the whole hour at which she has chosen that her day ends, from midnight (the default) to noon. Until that hour it's still the day before, for her check-in, her decisions and her coach's 14 days.
- Shifts and visits go by the clock at her workplace, whenever her day ends.

Entries:
- A task has one entry a day. She can make one for today or any earlier day, but not for a later one. An entry keeps its day, and can always be opened, corrected and cleared, even if a new hour or time zone has made that day later than today.
- A mark that she presses on today's screen is refused if it arrives on another day, so that a screen that was left open can't change yesterday's.
- On a slow connection her marks and Clear still take presses, which are saved in the order that she made them. The last mark that she pressed for a task has a spinner until then, and only a saved one shows as chosen. Clear is refused, and she's told, if the entry's note or sharing is by then not what her screen showed.
- When the day on her check-in changes, a note that she's typing stays open, says which day it's for, and saves to that entry.

Runs and offers:
- A run goes by the entries' days, and not by when she made them or whether they're shared.
- An offer has no deadline, but closes if her last five entries stop being fine alone.
- A yes, a no and a choice of more support each start a new run. It starts that day, or the day after the task's latest entry if that's later, and never before the last one did.
- The check-in doesn't show runs, so that a streak can't sway a mark. They're under My tasks.

Sharing:
- An entry's note is shared with it, and so are later corrections, until she makes it private again.
- While a note is open on her screen, Share for its entry or its day shares nothing, and says "Save or cancel your note first." Her typing stays.

Her check-in:
- It shows her next two visits that are neither canceled nor past their planned time, and below them the day and time of each canceled one on her list.
- A line at its top links to her offers, to the visits that await her reply, however far ahead, to an answer to her request, and to those canceled visits, as "1 canceled".
- No mark, share or change to that line moves a mark's button, at any width from 320 pixels. So the line is always there, with room for two rows, and a card cuts her coach's name short if it doesn't fit. A narrow card says just "Shared" or "Only you", beside its title.

A coach's lists:
- Her tasks go by the last 14 days of shared entries: those that needed help, then those with reminders, then those with nothing shared, then the rest. A task whose latest five of those entries are fine alone ranks and shows as fine alone, and starts unticked in a new visit. A task's 14 squares show each shared mark.
- The first screen has those who have asked for a visit first, oldest request first.
- It says "Asked for another time" on the card of anyone who has asked that about a visit that isn't over, whatever she has shared. Under a task, a visit that's past its planned time shows only if the task has no other.

Shifts:
- Her shifts are her own, whoever her coach is. Her usual week has up to two starting on each weekday. An end before its start is on the next day, and an equal one is refused. A week with no shifts is no usual week.
- For a date from her today to 366 days ahead, she can replace the shifts that start on it, with others or a day off. She can undo that until the date is before her today.
- A visit has to lie wholly within one shift, which may have started the day before. Shifts may touch or overlap, but two never count as one. With no usual week, a date that she hasn't set allows any visit that starts on it.
- A visit that doesn't fit, and isn't canceled or past its planned time, says "Outside shift hours" to both, and "Needs another time" to her if it awaits her reply. She can't say yes to it, though an earlier yes stands, but can ask for another time. Her coach can cancel it, or change it so that it fits.

Planning a visit:
- A visit lasts 5 to 720 minutes, is about at least one task, and can't be planned in the past. A coach's visits can't overlap, each by its own workplace's clock.
- Any change asks her again, unless it's her own suggestion.
- Her visits are numbered from 1, across all her coaches, and the number is in the address. So a new coach can tell how many came before, though nothing else about them.

Another time:
- One press asks for another time. She can then suggest a day and start, add up to 300 characters, or both. At the visit's length, a suggestion has to fit her shifts and not be past.
- Once she has asked, her button for a yes says "Keep the planned time" in place of "That works".
- Her coach takes her suggestion with one press, if it's still as they saw it and passes every check for a change. The visit moves, keeps all else, and is confirmed.
- Any later reply, change or cancellation drops the suggestion and its words, and so does taking it.

When a visit ends:
- A visit is over once its planned end has come, unless a start that she has suggested is still to come. Until it's over, it's on both Visits screens and on her coach's screen for her, even if it's canceled. Then it's only under her coach's Earlier visits, which leaves out those that were canceled.
- While only her suggestion keeps a visit from being over, it says "The planned time has passed". Her coach can take the suggestion, or change the visit to a time still to come, but can't cancel it. She can't keep the planned time, but can change her suggestion, or end the visit by taking the time out, and the form says so.
- She can clear away one canceled visit, or all that her screen shows. They go from all her screens for good, and a coach sees no difference.

Weekly visits:
- A new visit can be repeated for 2 to 26 weeks, counting the first. Weeks that don't fit her shifts are skipped, even the first, and the coach is told their dates.
- If none fits, or one that fits is past or clashes, nothing is saved, and the refusal gives the date.
- A visit stays in its series when it's moved. A coach can cancel one with the series' later ones, which are those that now start after it.
- Her yes to a whole series is under Visits, where she can read each one. It confirms those that await her reply, fit, and are still as her screen showed them. She's told if it left any out.

Asking for a visit:
- If she has a coach, she can ask about one or more current tasks, with up to 300 characters. Nothing is ticked for her. She has one open request at a time, and can withdraw it.
- While her request is open, the form for a new visit starts with its tasks that are still current. Saving closes it, unless the coach unticks that. A request that came after the form was opened stays open.
- A coach can instead close it with up to 300 characters, or none. She sees that until she dismisses it or asks again, and the coach can't tell whether she has dismissed it.
