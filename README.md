# Support at My Pace

A workday check-in where autistic employees say how each task went, and decide for themselves when their job coach steps back.

- **An employee** lists her tasks, and after a shift marks each as fine alone, fine with a reminder or needed help. After five straight entries of fine alone she's offered less support, and says yes or no. Under Visits she lists her shifts, asks for a visit, and suggests other times.
- **Her job coach** sees the entries that she shares, with her tasks in order of need, and plans single or weekly visits within her shifts, which she can accept or ask to move.
- **Her supervisor** sees the support that's agreed now, with the day that each task was last reviewed, and nothing else.

The four levels of support are coach alongside, coach nearby, reminders only and independent. NOTES.md has the rules in full.

## Starting it

    stet run --watch    # serves it at http://127.0.0.1:8081, with no settings or data
    stet test           # checks the code and runs its tests
    stet prove          # proves the claims

It needs Node 22.15 or later, and some tests need Chromium. Create an account as an employee, with the code that `stet run` prints in place of mailing it. Then invite a coach and a supervisor under My team, and create their accounts with those addresses. There's no admin.

## What's proved

These are about the server. The page is only tested. A † means that the proof also covers any call that's added to the server later.

Offers:
- **She has an offer just when she has five straight.** That's five entries of fine alone in her current run, with no other mark among or after them, however many days lie between. The task has to be current, and not yet independent. Her list of open offers has each such task, and no other. A new run starts after each decision. That it doesn't start too late is only tested.
- **Her answer does what she said.** It's saved whenever the offer is still as she saw it. A yes takes that task down one level, and a no leaves it alone. A choice of more support is never refused.
- **Only she lowers a task's support,** and only to the level that's on offer. A new task can start at any level. Every change of support is saved with a decision, and her decisions are never changed or removed. After any decision, including a no, no entry that she had made by then counts toward her run. †
- **One run can't earn two offers.** After a yes or a no, whatever changes follow, including to her hour or her time zone, the next offer needs five entries that are all later than any that she had made by then. †

Days, visits and limits:
- **A day runs for 24 hours of her clock, from the hour that she chose.** Reading that clock from her time zone, and using that day as today, are only tested.
- **An entry that exists can be corrected and cleared, whatever day it is for her.** Opening it is only tested.
- **The visits that are chosen for her check-in are her next two that aren't canceled or past their planned time,** however many others are. Sending and showing them is only tested.
- **No change adds a task, an entry, a note or a visit beyond its limit.** † The indexes that count notes and visits are only tested, and so is that there's room up to each limit.
- **No visit is planned, moved or confirmed outside her shifts as they then stand.** † It fits just when it lies wholly within one shift that starts that day or the day before, or she has no usual week and hasn't set its date.
- **A visit is confirmed only with a plan that both agreed to.** Either she confirms her coach's plan as it stands, or her coach takes the day and start of her saved suggestion, with all else unchanged. † That her suggestion is saved as she typed it is only tested.
- **A visit is never confirmed for a time that's over,** by her clock. †
- **Her list of visits has each one whose suggested start is still to come,** even after its planned time, unless it's canceled or its coach has gone. That her coach's lists have it too, what each can then do, and when it leaves the lists are only tested.
- **A screen that's out of date can't confirm a different plan.** That holds for her yes to one visit, and for her coach's taking a suggestion. For her yes to a whole series, picking the visits is proved, and saving just those is only tested.

Review days:
- **Only she moves a review day, and it never moves back.** It becomes her today, unless it's already later, just when she adds the task or changes its name, what helps or its level. So declining an offer doesn't move it. †
- **Whatever list her supervisor is sent about her is the same as her preview,** review days included. That it has each current task, with the level and the review day that are saved, is only tested.
- **A task's run and its offer are the same whatever its review day is.** Her answer and her choice of more support give the levels described above, whatever that day is.

Who changes what:
- **Only she changes her tasks, entries, decisions and shifts.** Someone joins her team only by accepting her invitation. Only her coach plans a visit, and only she replies to it or suggests a time. Only she asks for a visit, with one request open at a time, and only the coach that she asked answers. Only she clears a visit away, once it's canceled, and that's never undone. †
- **An entry begins private,** and can only be shared with the coach that she has now. A coach who joins, or comes back, finds no entry, visit or request from before. †
- **Sharing shares the entries that she chose, and no others.** Each has the mark and the note that her screen sent with the press. That the screen sends what it shows, and nothing while that note is open, is only tested. Making an entry private is never refused.

Who sees what:
- **Only she and her current coach can read her entries, visits, suggestions, shifts and requests, and only she can read her decisions.** So her supervisor can read none of them. Her coach can read just the entries that are shared with them now, her shifts, and the visits and open request from since they joined. †
- **Her supervisor's list is the same whatever those private records hold.** That list is all that they're sent of her work.
- **A change to her entries changes nothing else, and a decision changes only her support,** along with the review day if the level is new. So marking, sharing or declining can't alter that list, and a mark can't answer an offer. †
- **Her other changes copy nothing out of her entries.** What a change to her tasks, her profile, her team, her shifts, her request or a visit saves for others to see is the same whatever her entries and decisions are, and so is a choice of more support. A yes shows only as the level that she was offered and that task's review day, and a no doesn't show at all.
- **Marking, writing a note, clearing and making private put nothing from a private entry into a shared one.** The one exception is that a new note on a shared entry shows that she had room for it.
- **A coach's lists and refusals give away no entry that isn't shared with them now,** even one that was shared before. Nor do they give away the visits that she has cleared, or her decisions, apart from the level and review day that are agreed. That covers planning, moving and canceling visits, taking a suggestion and closing a request, and it holds for a former coach too. The lists also give away no request that isn't open to that coach.
- **Strangers and former teammates learn nothing of her tasks or shifts** from a coach's lists or a supervisor's. For task names in a coach's list of visits, that's only tested.

Where the proofs stop:
- The rules without a † are about the calls that exist today, so add a new one to src/promises/privacy.stet or src/promises/her_changes.stet. src/promises/her_changes.tests fails until it's listed there.
- The rules know who made a change, and not which button she pressed. So it's only tested that nothing but her yes accepts an offer or confirms a visit on her behalf, and that nothing but Share shares an entry.
- Code on the server could still read anyone's tasks, count private records, or compare one with a guess, which is enough to find the mark of an entry with no note. Outside the calls that are named above, only tests would notice.
- The proofs say nothing of a call that panics, of a server that's full, or of how long a reply takes. "Finds no entry, visit or request from before" holds for a server that began empty, and has only made changes that pass these rules.
- They take Stet's store and sign-in on trust.

## What's checked at run time

- `State.rules` tests its rules again on every change, and saves nothing if one is broken.
- That nobody is both her coach and her supervisor, and the limits on names, notes and a visit's length, are checked whenever such a value is made.

## What's only tested

- That a new run starts on the right day, and no later, and that a valid mark, share, invitation or visit is accepted. Generated series of marks, answers, rewordings, shares, changes of coach, hour and time zone, and restarts are run on the real server and on a plain model, and what each person sees is compared after every step.
- That no other reply, count or refusal gives away a task, an entry, a visit or a declined offer, including the replies to another employee. These tests play a scene with the secret and without it, and compare what outsiders are sent. NOTES.md says what can be worked out: that she had a steady run, and how many visits came before a new coach's.
- That no request panics. Three random searches try that, and between them they save answers, shares and moved visits. They can't be counted on to save a password reset or a canceled visit, so scenes cover those.
- Who may join, and that only an address's owner can tell whether it's listed.
- That signing in and out, and changing or resetting a password, copy nothing out of her entries.
- That at or over a limit, whatever adds nothing still works. A script fills one employee's account on a 256 MB server, and has another check in before and after a restart.
- Which weeks of a series are saved, skipped or canceled, which dates she may set, when a visit says "Outside shift hours", and when a suggestion or a request ends.
- That she learns nothing of her coach's other visits by suggesting a time.
- Time zones, the times of visits, and which shared entries a coach's list counts for each task, and its order.
- That her last press of a mark or Clear is saved on a slow or broken connection, or she's told that it wasn't.
- That no mark, share or change to the top of her check-in moves a mark's button. That's measured in Chromium, at 15 widths from 320 pixels.
- Everything else on the page, and what happens with stale screens, races, lost replies and restarts.

## Known limits

The page is built on Stet's support for pages, which is still experimental.

Size:
- An employee may keep 200 tasks and 50,000 entries, of which 5,000 may have a note. A coach may plan 2,000 visits for her.
- A few accounts can still fill a small server between them, and so can a coach who keeps leaving and being invited back. On 256 MB, the fifth account to write the longest notes was refused. So set MAY_JOIN, as below.
- On 256 MB, about 2,000 visits that each name 200 long tasks stop both Visits screens from loading.

Accounts and saved data:
- The data folder holds notes as plain text, even after she clears them. An account can't be deleted.
- Two employees with the same name can't be told apart on a coach's list or a supervisor's.

Tasks and entries:
- Her supervisor can see less support with no run behind it. She can rename a task, put it away, and add it again at any level, with a fresh review day.
- A renamed task keeps its run, however old. So she can be offered less support for what is really a new task.
- A reload loses a note that she's typing, with no warning.

Visits and shifts:
- If her coach unticks a task, ticks it again and saves, the visit's tasks can change order. That counts as a change, and undoes her yes.
- A coach's change erases her suggestion, even one that came while the form was open, and that they never saw.
- Once a visit has started, Change is still offered, but even a new message is refused unless the visit is moved too.
- A coach with people in two time zones can be booked twice for the same hour.
- A visit can be planned at a time that doesn't exist, on the night when the clocks go forward.
- With no usual week, a visit that starts the evening before her day off can run through it.
- A coach's first screen counts a visit that falls on her day off, and doesn't say "Outside shift hours".
- Saving shifts for a date replaces any that she saved for it before, without asking.

## Reading the code

Start with src/pace.stet, which is the main rule. src/state.stet has the saved data, src/rules.stet says how it may change, and src/access.stet says who may see it. Most other files in src/ export the calls for one feature, whose screens are in site/src/. Each has its tests beside it. src/promises/ holds only proofs.

The page uses Stet's look, data_table, sortable, dialog, toasts, tooltips, avatar and icons. It leaves out tabs and menus, so that each screen has an address and every action is in plain view. It leaves out combobox too, since a visit's few tasks are clearer as boxes to tick, each beside its need. Her shifts are short lists with nothing to sort, so they don't use data_table.

## Putting it online
**Her coaching service should run the server, and never her workplace.** The saved data isn't encrypted, so whoever can read the data folder or a backup can read every entry, shared or not. The log also has each change's kind, time and account, such as that she answered an offer. The app keeps her entries from her supervisor, but can't keep them from whoever runs it.

For a hosting service, run `stet release --verify --target x86_64-linux-gnu` and then `stet deploy docker`, which adds a Dockerfile and out/backup. Ship everything in out/, and give it these settings. `stet doc DEPLOY BACKUPS` has the rest.
- HOST=0.0.0.0 serves other machines, and PORT is 8080 by default. HOSTS lists the names that people call it by, separated by commas, such as notes.example.com or a router's nas.lan or nas.fritz.box. The server refuses any other, apart from an address or a local name such as localhost.
- STET_BEHIND_PROXY=https says that a proxy in front of it handles TLS. With no proxy, as on a local network, set it to `none`. Passwords and cookies then travel unencrypted.
- MAY_JOIN lists the addresses and whole domains that may join, separated by commas, as in `agency.example,maya@example.com`. Set it on any site that strangers can reach. If it's empty or isn't set, anyone may join, and can fill the server by making many accounts. The server doesn't start if the list has anything else in it.
- DATA is the folder that it saves in, which has to be on a disk that lasts. After the first start, set DATA_THERE=1, so that it won't start empty if that disk is missing. Back it up with `out/backup --from FOLDER --to NEW_FOLDER`, and never with cp.
- SMTP is the mail relay's HOST:PORT, and SMTP_LOGIN is user:password@HOST if it needs a login. MAIL_FROM is the sender's address, and SITE_URL is where a mail's links lead. Until mail is set up, the server runs but nobody can join. To try a built server on your own machine, set SMTP=log, which prints each mail.
