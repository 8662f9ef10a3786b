# Support at My Pace

Support at My Pace is a web app for autistic employees who have a job coach. An employee says how each task went at work, and decides for herself when her coach steps back. From here on, "she" means that employee.

Three kinds of people sign in:
- **An employee** lists the tasks of her job. After a shift, she gives each one a *mark*, which is fine alone, fine with a reminder or needed help. A task's mark for one day, with any note, is an *entry*, and it's private until she shares it.
- **Her job coach** sees the entries that she shares, with her tasks in order of need, and plans single or weekly visits within the shifts that she has listed. She can say yes to a visit, *suggest* another time for it, or send a *request* for a new one.
- **Her supervisor** sees only the support that's agreed for each task, and its *review day*, which is when she last changed that support or its description.

Each task has a level of support, which is coach alongside, coach nearby, reminders only or independent. A task's latest entries of fine alone are its *run*. When a run reaches five, the app *offers* her the next level down. Her yes, her no, or her choice to go back to more support is a *decision*, and each one starts a new run.

SPEC.md is the owner's brief, and NOTES.md has the detailed rules.

## Trying it

You need Stet, and Node 22.15 or later. Start the server from this folder:

    stet run

When it prints `ready 8080`, open http://127.0.0.1:8080. It saves its data in data/, and prints each mail in the terminal instead of sending it. These steps take Maya from joining to her first offer, and need only one sitting, since she can fill in earlier days.

1. Press **Create an account**, and choose **Employee**. Enter `maya@example.com`, the name `Maya` and the password `a-long-password`, and press **Join**. The terminal prints a mail with a code like `k7qm-2x9d-ht4b`. Enter that code, and press **Join** again.
2. Press **Add my first task**. Enter `Till`, choose **Coach alongside**, and press **Add task**.
3. Go to **Check in**, and press the arrow to the left of the days, which opens last week. Press **Mon** and then **Fine alone**, and do the same for **Tue**, **Wed**, **Thu** and **Fri**.
4. After the fifth mark, a card asks "Less support for Till?" Press **Yes, less support**. The app says "Your support for Till is now: Coach nearby."
5. Go to **My team**. Enter `sam@example.com` as your supervisor's email, and press **Invite my supervisor**. Then press **Sign out**.
6. Create an account as in step 1, but choose **Supervisor**, and enter `sam@example.com` and the name `Sam`. Press **Accept** on Maya's invitation.

Sam now sees Maya's task Till as "Coach nearby", with today as the day that it was reviewed. Sam sees none of her five entries. A job coach joins in the same way, from an invitation under My team.

## What's proved

`stet prove` shows that each statement here is true for every input. They're all about the server. A † marks one that also covers any call that's added to the server later. The files are in src/.

Offers:
- **She has an offer only after five straight entries of fine alone.** Those are in her current run, and have no other mark among or after them, however many days lie between. Five such entries always bring an offer, unless the task is put away or already independent. Her list of offers has each one, and no other. The proofs are in promises/offer_promises.stet, and on `open` in offers.stet.
- **Her answer does what she said.** It's saved just when the offer is still as she saw it. A yes takes that task down one level, and a no leaves it alone. A choice of more support is never refused. The proofs are in promises/offer_promises.stet.
- **Only she lowers a task's support, and only to the level that's on offer.** Every change of support is saved with a decision, and her decisions are never changed or removed. After any decision, no entry that she had made by then counts toward her run. The proofs are in rules.stet, under Tasks, Decisions and Support. †
- **One run can't earn two offers.** After a yes or a no, the next offer needs five entries that are all later than any that she had made by then, even if she changes her clock settings. The proof is in promises/over_time.stet. †

Entries:
- **A day lasts for 24 hours of her clock,** from the hour at which she has chosen that her day ends. The proof is in promises/entry_promises.stet.
- **She can always correct or clear an entry that exists,** whatever day it is for her. The proof is in promises/entry_promises.stet.
- **An entry begins private,** and can be shared only with the coach that she has now. The proofs are in rules.stet, under Entries. †
- **Sharing shares the entries that she chose, and no others.** Each has the mark and the note that her screen sent. Making an entry private is never refused. The proofs are in promises/entry_promises.stet.

Visits:
- **No visit is planned, moved or confirmed outside her shifts as they then stand.** A visit is inside them if it lies wholly within one shift, or if she has listed neither a usual week nor its date. The proofs are in rules.stet, under Visits, and on `Plan.fits` in visit_plan.stet. †
- **A visit is confirmed only with a plan that both agreed to, and never for a time that's over.** Either she confirms her coach's plan as it stands, or her coach takes the day and start of her saved suggestion, with all else unchanged. The proofs are in rules.stet, under Visits. †
- **A screen that's out of date can't confirm a different plan,** by her yes to one visit or by her coach's taking a suggestion. The proofs are in promises/visit_promises.stet. For her yes to a weekly series, each visit that's picked has the plan that her screen sent. That proof is on `agreed_to` in series.stet.
- **Her list of visits has each one whose suggested start is still to come,** unless it's canceled or its coach has gone. The proof is in promises/visit_promises.stet.
- **The visits that are picked for her check-in are her next two** that are neither canceled nor past their planned end. The proof is on `next_two` in visits.stet.

Review days:
- **Only she moves a review day, and it never moves back.** It becomes her today, unless it's already later, just when she adds the task or changes its name, its description or its level. The proofs are in rules.stet, under Tasks and Review days. †
- **A task's run and its offer are the same whatever its review day is.** The proof is in promises/offer_promises.stet.

Who changes what:
- **Only she changes her tasks, entries, decisions and shifts.** Someone joins her team only by accepting her invitation. Only her coach plans a visit, and only she replies to it or suggests a time. Only she clears a visit off her screens, once it's canceled, and that's never undone. Only she requests a visit, one at a time, and only the coach that she asked answers. The proofs are in rules.stet, under each subject. †
- **No change adds a task, an entry, a note or a visit once the count of those is at its limit.** The proof is in rules.stet, under Limits. †

Who sees what:
- **Only she and her current coach can open her entries, visits, shifts and requests, and only she can open her decisions.** So her supervisor can open none of them. Her coach gets just her shifts, the entries that are shared with them now, and the visits and the open request from since they joined. The proofs are in access.stet, and a claim in main.stet rules out any other way in. †
- **A coach who joins, or comes back, finds no entry, visit or request from before.** The proof is in promises/over_time.stet. †
- **Her supervisor's list is the same whatever those private records hold.** Any list that they're sent about her is the one that she's shown under My team. The proofs are in promises/privacy.stet.
- **A change to her entries changes nothing else that anyone is shown.** A decision changes only her support, along with the review day if the level is new. The proofs are in rules.stet, under "Private changes leave no trace". †
- **Her other changes copy nothing out of her entries.** What she saves for others to see about her tasks, profile, team, shifts, request or visits is the same whatever her entries and decisions are. A yes to an offer shows only as the new level and its review day, and a no doesn't show at all. The proofs are in promises/her_changes.stet.
- **Marking, writing a note, clearing and making private put nothing from a private entry into a shared one,** except that a new note shows that she had room for it. The proofs are in promises/her_changes.stet.
- **A coach's lists and refusals give away no entry that isn't shared with them now.** Nor do they give away which visits she has cleared, or any more of her decisions than the agreed level and its review day. The lists also give away no request that isn't open to that coach. The proofs are in promises/privacy.stet.
- **Strangers and former teammates learn nothing of her tasks or shifts** from the lists of employees, agreed support, shared entries or shifts. The proofs are in promises/privacy.stet.

The proofs stop here:
- They know who made a change, but not which button was pressed.
- Code that's added to the server could still read anyone's tasks, count private records, or compare one with a guess. That's enough to find the mark of an entry with no note.
- They say nothing of a call that panics, of a server that's full, or of how long a reply takes.
- That a new coach finds nothing from before holds for a server that began empty, and has only made changes that pass rules.stet.
- They take Stet's store and sign-in on trust.

## What's checked as it runs

The server checks the rules in rules.stet again on every change, and saves nothing if one is broken. That nobody is both her coach and her supervisor, and the limits on names, notes and a visit's length, are checked whenever such a value is made.

## What's only tested

`stet test` runs the tests, some of which need Chromium. Nothing in this section is proved.

The whole page is only tested. These are its main promises:
- Nothing but her yes accepts an offer or confirms a visit on her behalf, and nothing but Share shares an entry.
- Share sends the words that her screen shows, and sends nothing while that note is open.
- Her last press of a mark or Clear is saved on a slow or broken connection, or she's told that it wasn't.
- No mark, share or change to the top of her check-in moves a mark's button. That's measured at 15 widths from 320 pixels.

These are only tested on the server:
- A new run starts no later than it should, a task that's put away has no offer, and a valid mark, share or invitation is accepted. model.tests runs generated steps on the real server and on a plain model, and compares what each person sees.
- Her today is worked out rightly from her time zone, and an entry for a later day can be opened.
- Her supervisor's list has each current task, with the level and the review day that are saved.
- A coach's list counts the right shared entries for each task, and is in the right order.
- A valid visit is accepted, and her suggestion is saved as she typed it. Each visit is on the right lists until it's over, and allows the right actions meanwhile. The two that are picked for her check-in are the ones that are sent.
- The right weeks of a series are saved, skipped, confirmed or canceled. She can set just the right dates for her shifts, a visit says "Outside shift hours" when it should, and suggestions and requests end when they should.
- No other reply, count or refusal gives away a task, a shift, an entry, a visit or a declined offer. That includes a coach's list of visits, and what she could learn of her coach's other visits by suggesting a time. secrets.tests plays a scene with the secret and without it, and compares what outsiders are sent.
- Only a listed address may join, and only its owner can tell whether it's listed. Signing in and out, and changing or resetting a password, copy nothing out of her entries.
- Notes and visits are counted rightly, there's room up to each limit, and whatever adds nothing still works at a limit. test/full_account.py fills one account on a 256 MB server.
- No call panics. Three random searches try that, and scenes cover password resets and canceled visits, which the searches may not reach.
- Races, lost replies and restarts leave the right data.

## Known limits

The page is built on Stet's support for pages, which is still experimental.

Size:
- An employee may keep 200 tasks and 50,000 entries, of which 5,000 may have a note. A coach may plan 2,000 visits for her.
- A few accounts can still fill a small server between them, and so can a coach who keeps leaving and being invited back. On 256 MB, the fifth account to write the longest notes was refused. So set MAY_JOIN, as below.
- On 256 MB, about 2,000 visits that each name 200 long tasks stop both Visits screens from loading.

Accounts and saved data:
- The data folder holds notes as plain text, even after she clears them. An account can't be deleted.
- Two employees with the same name can't be told apart on a coach's list or a supervisor's.

Tasks and entries:
- Her supervisor can see less support with no run behind it. She can rename a task, put it away, and add it again at any level, with a fresh review day.
- A renamed task keeps its run, however old. So she can be offered less support for what is really a new task.
- A reload loses a note that she's typing, with no warning.

Visits and shifts:
- If her coach unticks a task, ticks it again and saves, the visit's tasks can change order. That counts as a change, and undoes her yes.
- A coach's change erases her suggestion, even one that came while the form was open, and that they never saw.
- Once a visit has started, Change is still offered, but even a new message is refused unless the visit is moved too.
- A coach with people in two time zones can be booked twice for the same hour.
- A visit can be planned at a time that doesn't exist, on the night when the clocks go forward.
- With no usual week, a visit that starts the evening before her day off can run through it.
- A coach's first screen counts a visit that falls on her day off, and doesn't say "Outside shift hours".
- Saving shifts for a date replaces any that she saved for it before, without asking.

## Reading the code

The server is in src/, the page is in site/src/, and share/ has what both use.

| To find | Read |
|-|-|
| When less support is offered | src/pace.stet |
| What's saved | src/state.stet |
| How that may change | src/rules.stet |
| Who may see it | src/access.stet |
| A visit's stages, and who may do what in each | share/visit_stages.stet |
| The calls for one feature | The file with its name, such as src/sharing.stet |
| The functions that exist only to be proved | src/promises/ |
| The tests | The .tests files in src/, whose shared helpers are in src/helpers.tests |

AGENTS.md says how to make a change.

The page uses Stet's look, data_table, sortable, dialog, toasts, tooltips, avatar and icons. It leaves out tabs and menus, so that each screen has an address and every action is in plain view. It leaves out combobox too, since a visit's few tasks are clearer as boxes to tick, each beside its need. Her shifts are short lists with nothing to sort, so they don't use data_table.

## Putting it online

**Her coaching service should run the server, and never her workplace.** The saved data isn't encrypted, so whoever can read the data folder or a backup can read every entry, shared or not. The log also has each change's kind, time and account, such as that she answered an offer. The app keeps her entries from her supervisor, but can't keep them from whoever runs it.

For a hosting service, run `stet release --verify --target x86_64-linux-gnu` and then `stet deploy docker`, which adds a Dockerfile and out/backup. Ship everything in out/, and give it these settings. `stet doc DEPLOY BACKUPS` has the rest.
- HOST=0.0.0.0 serves other machines, and PORT is 8080 by default. HOSTS lists the names that people call it by, separated by commas, such as notes.example.com or a router's nas.lan or nas.fritz.box. The server refuses any other, apart from an address or a local name such as localhost.
- STET_BEHIND_PROXY=https says that a proxy in front of it handles TLS. With no proxy, as on a local network, set it to `none`. Passwords and cookies then travel unencrypted.
- MAY_JOIN lists the addresses and whole domains that may join, separated by commas, as in `agency.example,maya@example.com`. Set it on any site that strangers can reach. If it's empty or isn't set, anyone may join, and can fill the server by making many accounts. The server doesn't start if the list has anything else in it.
- DATA is the folder that it saves in, which has to be on a disk that lasts. After the first start, set DATA_THERE=1, so that it won't start empty if that disk is missing. Back it up with `out/backup --from FOLDER --to NEW_FOLDER`, and never with cp.
- SMTP is the mail relay's HOST:PORT, and SMTP_LOGIN is user:password@HOST if it needs a login. MAIL_FROM is the sender's address, and SITE_URL is where a mail's links lead. Until mail is set up, the server runs but nobody can join. To try a built server on your own machine, set SMTP=log, which prints each mail.
