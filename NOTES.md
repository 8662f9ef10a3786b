# Notes

"She" is the employee, as in SPEC.md.

## Rules that must always hold

Who may see and do what:

| | Sees | Does |
|-|-|-|
| An employee | Everything of her own, and nothing of another employee's | Lists her tasks and her shifts, checks in, shares entries, answers offers and visits, suggests other times, asks for a visit, clears canceled visits away, and chooses her team |
| Her job coach | Her tasks with their agreed support and review days, the entries that she has shared with that coach, her shifts, her open request, and the visits with her suggestions | Plans, moves and cancels visits, takes her suggestions, closes her request, and may leave her team |
| Her supervisor | Her current tasks with their agreed support and review days | May leave her team |
| Anyone else | Nothing, except her name and address if she has invited them | Accepts or declines that invitation |

Nobody is in charge of the app, and no account can see everyone.

1. Less support is offered only after five straight entries of fine alone.
2. A day without the task neither counts toward the run nor breaks it.
3. Only she can accept or decline an offer. Her support never goes down in any other way, and goes down one level at a time. An entry that has earned one offer never counts toward another once she has answered, however she changes her hour or her time zone.
4. Only she can change her tasks, her support, her entries and her shifts. Nobody can change or remove her past decisions.
5. Her supervisor never sees her daily entries, and can't tell whether she has made any. A change to an entry changes nothing else, and nobody else can learn anything of her entries from her other changes, apart from an offer that she accepts.
6. Her coach sees only the entries that she has shared with that coach, and can't tell whether there are others.
7. Nobody else sees her run, an open offer, or that she declined one. A yes shows as her new level, from which her team can work out that she had a steady run, and the offer tells her so. A coach who has been shown five entries of fine alone and no change could guess at a no.
8. She has at most one coach and one supervisor at a time. Nobody joins her team unless she invites them, and nobody is both her coach and her supervisor. Someone who has left it sees nothing more.
9. Only her coach plans her visits. Only she suggests a time or asks for a visit.
10. If the server has a list of who may join, nobody else can, even by invitation. Only an address's owner can learn whether it's listed.
11. Nothing is added beyond a limit. At or over one, everything that adds none of those still works. Nobody else can learn anything of her entries from a limit, except that there was room for whatever she shares.
12. Her check-in always shows her next visit that isn't canceled.
13. A visit is confirmed only with exactly the plan that both she and her coach agreed to.
14. No visit is planned, moved or confirmed outside her shifts as they then stand. Changing her shifts never moves or cancels a visit, and never affects an entry or a run.
15. Her shifts, requests and suggestions reach only her current coach, and give away nothing of her entries. Requests, answers and suggestions end when that coach leaves, even if they come back.
16. She learns nothing of her coach's visits to anyone else.
17. Only she can move a review day, and it never moves back.
18. Her preview shows exactly the review days that her supervisor sees.
19. A review day never affects a level, a run or an offer.
20. Sharing sends only the words that her screen shows.
21. Her last mark is the one that's saved, or she's told that it wasn't.
22. A visit whose planned time is over is never confirmed for that time, and never hides her next visit.

## Other rules

Joining:
- The list has addresses and whole domains, and ignores the case of A to Z. A domain doesn't cover those under it, so agency.example leaves out mail.agency.example.
- Every address is mailed a code. One that isn't listed is told to ask whoever runs the site, once that code has been entered.
- With no list, anyone may join. An account that already exists works whether or not it's listed.

Limits:
- She may keep 200 tasks, counting those put away, and 50,000 entries, of which 5,000 may have a note. A note that's only spaces is saved as none.
- A coach may plan 2,000 visits for her, counting from when they last joined her team. Those that are over or canceled count.
- One more is refused, in words that give the limit, and so is the whole of a series that would pass it. Only whoever tried is told, so a coach can't tell a note that was refused from one that was never written.

Tasks and support:
- The levels are coach alongside, coach nearby, reminders only and independent.
- She alone decides what support is agreed. She picks a task's first level, accepts each step down, and can go back up at any time. Her coach isn't asked to sign it off.
- That goes for any new task, so she can correct a first level by renaming the task, putting it away and adding it again. Her supervisor then sees the new level with no run behind it.
- A task's name and what helps count as agreed support, so her whole team sees them.
- No two of her tasks have the same name, ignoring case.
- A task is put away and never deleted. It keeps its entries and its run, has no offer while it's away, and drops off her team's lists.

Review days:
- A task's review day is beside its level, as "Reviewed March 1, 2027", on her supervisor's list and its printout, her preview, her coach's screen for her and the task's own screen. Only the latest day is shown, with no time or reason.
- It starts as her today when she adds the task. It moves to her today when she accepts an offer, chooses more support, or saves a different name or different words for what helps. Nothing else moves it, not even a no to an offer, which a new day would give away.
- Any change to that text counts as different, even in case or spacing, and even while the task is put away.
- If a new hour or time zone has made her today earlier than the review day, the review day stays.
- A task from before there were review days shows none, until something first moves it.

Entries and runs:
- A task has one entry a day. She can make one for today or any earlier day, but not for a later one. One that exists can always be opened, corrected and cleared, even if a new hour or time zone has made its day later than today.
- Today goes by the time zone in her profile, and by the whole hour at which she has chosen that her day ends, from midnight (the default) to noon. Until that hour it's still the day before, for her check-in, her decisions and her coach's 14 days. Changing the hour moves no entry.
- A mark that she presses on today's screen is refused if it arrives on another day, so that a screen that was left open can't change yesterday's.
- On a slow connection her marks and Clear still take presses, which are saved in the order that she made them. The last mark that she pressed for a task has a spinner until then, and only a saved one shows as chosen. Clear is refused, and she's told, if the entry's note or sharing is by then not what her screen showed.
- When the day on her check-in changes, a note that she's typing stays open, says which day it's for, and saves to that entry.
- A run goes by the entries' days, and not by when she made them. Private entries count too.
- An offer has no deadline, but closes if her last five entries stop being fine alone.
- A no starts a new run, as a yes does, so she's asked again only after five more entries of fine alone.
- After she accepts, declines or chooses more support, the next run starts that day, or the day after the task's latest entry if that's later. It never starts before the last one did, even if she has since cleared that mark or changed her hour or time zone.
- The check-in doesn't show runs, so that a streak can't sway a mark. They're under My tasks.

Sharing and teams:
- An entry is private until she shares it. Its note is shared with it, and so are later corrections, until she makes it private again.
- While a note is open on her screen, Share for its entry or its day shares nothing, and says "Save or cancel your note first." Her typing stays. Other entries can still be shared singly, and Make private always works.
- When a coach leaves or is removed, every entry becomes private and their visits show as canceled. That holds even if the same coach comes back.
- An invitation sends no mail, since a mistyped address would tell a stranger about her. It waits for whoever signs in with that address, and only an account with the matching role can accept it.
- An invitation's address has to be spelled as the account's is, apart from the case of A to Z.
- An account has one role, which can be changed only while it has no tasks and no team.
- An account can't be deleted yet.

Shifts:
- Her usual week has up to two shifts starting on each weekday, by her workplace's clock. An end before its start is on the next day, and an equal one is refused. A week with no shifts is no usual week.
- For a date from her today to 366 days ahead, she can replace the shifts that start on it, with others or a day off. She can undo that until the date is before her today.
- A visit has to lie wholly within one shift, which may have started the day before. Shifts may touch or overlap, but two never count as one.
- With no usual week, a date that she hasn't set allows any visit that starts on it, even one that runs into a day off.
- A visit that doesn't fit, and isn't canceled or past its planned time, says "Outside shift hours" to both. She can't say yes to it, but can ask for another time. Her coach can cancel it, and can change it only so that it fits. A yes that she gave earlier stands.
- If such a visit awaits her reply, her card says "Needs another time" in place of asking whether it works.
- Her shifts stay when her coach changes.

Visits:
- A coach's list goes by the last 14 days of shared entries: tasks that needed help, then those with reminders, then those with nothing shared, then the rest. A task whose latest five of those entries are fine alone ranks and shows as fine alone, and starts unticked. Its 14 squares still show every mark.
- A visit lasts 5 to 720 minutes, is about at least one task, and can't be planned in the past.
- Her visits are numbered from 1, across all her coaches, and the number is in the address. So a new coach can tell how many came before, though nothing else about them.
- A task that she puts away stays in the visits that are already about it, until her coach unticks it.
- Its day and time are the clock's at her workplace, whenever her day ends. A coach's visits can't overlap by those clocks.
- Any change to a visit asks her again, unless it's her own suggestion. A canceled one stays on her list until its time has passed, or she clears it away.
- She can clear away one canceled visit, or all that her screen shows. They go from all her screens for good, and a coach sees no difference.
- Her check-in shows her next two visits that aren't canceled, and below them the day and time of each canceled one. A visit counts until its planned time is over.

Weekly visits:
- A new visit can be repeated for 2 to 26 weeks, counting the first. Weeks that don't fit her shifts are skipped, even the first, and the coach is told their dates.
- If none fits, or one that fits is past or clashes, nothing is saved, and the refusal gives the date.
- Each is an ordinary visit, and stays in its series when it's moved. A coach can cancel one with the series' later ones, which are those that now start after it.
- Her yes to a whole series is under Visits, where she can read each one. It confirms those that await her reply, fit, and are still as her screen showed them. She's told if it left any out.

Another time:
- One press asks for another time. She can then suggest a day and start, add up to 300 characters, or both. At the visit's length, a suggestion has to fit her shifts and not be past.
- Once she has asked, her button for a yes says "Keep the planned time" in place of "That works".
- Her coach takes her suggestion with one press, if it's still as they saw it and passes every check for a change. The visit moves, keeps all else, and is confirmed.
- Any later reply, change or cancellation drops the suggestion and its words, and so does taking it.
- While a suggested start is still to come, the visit stays on both Visits screens and on her coach's screen for her, even once its planned time is over. It then says "The planned time has passed", and isn't on her check-in or counted at its top.
- Her coach can then take the suggestion, or change the visit to a time still to come, and she can change her suggestion. She can't keep the planned time, and her coach can't cancel it.
- After its planned time, a visit is over once the suggested start has passed too, or if no time is suggested. So she ends it by taking the time out of her suggestion, and the form says so.
- A coach's first screen says "Asked for another time" on the card of anyone who has asked that about a visit that isn't over, whatever she has shared. Under a task, a visit that's past its planned time shows only if the task has no other.

Asking for a visit:
- If she has a coach, she can ask about one or more current tasks, with up to 300 characters. Nothing is ticked for her. She has one open request at a time, and can withdraw it.
- A coach's list has those who have asked first, oldest request first.
- While her request is open, the form for a new visit starts with its tasks that are still current. Saving closes it, unless the coach unticks that. A request that came after the form was opened stays open.
- A coach can instead close it with up to 300 characters, or none. She sees that until she dismisses it or asks again, and the coach can't tell whether she has dismissed it.

What awaits her:
- A line at the top of her check-in links to her offers, to the visits that await her reply, however far ahead, to an answer to her request, and to the canceled visits on her list, as "1 canceled". Each of those counts until she clears it away or its time has passed.
- No mark, share or change to that line moves a mark's button, at any width from 320 pixels. So the line is always there, with room for two rows, and a card cuts her coach's name short if it doesn't fit. A narrow card says just "Shared" or "Only you", beside its title.
