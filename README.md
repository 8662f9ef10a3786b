# Support at My Pace

A workday check-in where autistic employees say how each task went, and decide for themselves when their job coach steps back.

- **An employee** lists her tasks, and after a shift marks each as fine alone, fine with a reminder or needed help. After five straight entries of fine alone she's offered less support, and says yes or no.
- **Her job coach** sees the entries that she shares, with her tasks in order of need, and plans visits that she can accept or ask to move.
- **Her supervisor** sees the support that's agreed now, and nothing else.

NOTES.md has the rules in full, and the open questions.

## Starting it

    stet run --watch    # serves it at http://127.0.0.1:8081, with no settings or data
    stet test           # checks the code and runs its tests
    stet prove          # proves the claims

It needs Node 22.15 or later, and some tests need Chromium. Create an account as an employee, with the code that `stet run` prints in place of mailing it. Then invite a coach and a supervisor under My team, and create their accounts with those addresses. There's no admin.

## What's proved

- **An offer follows five straight entries.** Whenever the server finds an offer, her saved entries for that task have five different days of fine alone, and no other mark from the first of those on.
- **Support goes down only by her own call,** to the level that's on offer, which is one step. Any change of support starts her run again from nothing.
- **Only she changes her tasks, entries and decisions.** Someone joins her team only by accepting her invitation. Only her coach plans a visit, and only she replies to it.
- **Her supervisor can't open her entries, decisions or visits.** Only she and her current coach get past the two checks that open those rows. The supervisor's list of agreed support is the same whatever those rows hold.
- **The entries that are fetched for a coach** were all shared since that coach joined.

The second and third hold for every mutation, and `State.rules` checks them again on every change. The proofs take Stet's store and sign-in on trust.

## What's only tested

- That an offer does appear after five, however many days lie between, and that a decline starts the count again. Runs are compared with a plain count on generated histories.
- That no other reply, count or refusal gives away an entry, a visit or a declined offer. These tests play a scene with the secret and without it, and compare what outsiders are sent. They don't compare how long a reply takes.
- That strangers and former teammates can't see her tasks, and that a new coach can't see an earlier one's visits.
- Time zones, the times of visits, and the order of a coach's list.
- Everything on the page, and what happens with stale screens, races, lost replies and restarts.

## Reading the code

Start with src/pace.stet, which is the main rule. src/state.stet has the saved data, src/rules.stet says how it may change, and src/access.stet says who may see it. Most other files in src/ export the calls for one feature, whose screens are in site/src/. Each has its tests beside it.

The page uses Stet's look, data_table, sortable, dialog, toasts, tooltips, avatar and icons. It leaves out tabs and menus, so that each screen has an address and every action is in plain view. It leaves out combobox too, since a visit's few tasks are clearer as boxes to tick, each beside its need.

## Putting it online
Stet's pages are experimental. The saved data isn't encrypted, so whoever can read the data folder or a backup can read every entry.

For a hosting service, run `stet release --verify --target x86_64-linux-gnu` and then `stet deploy docker`, which adds a Dockerfile and out/backup. Ship everything in out/, and give it these settings. `stet doc DEPLOY BACKUPS` has the rest.
- HOST=0.0.0.0 serves other machines, and PORT is 8080 by default. HOSTS lists the names that people call it by, separated by commas, such as notes.example.com or a router's nas.lan or nas.fritz.box. The server refuses any other, apart from an address or a local name such as localhost.
- STET_BEHIND_PROXY=https says that a proxy in front of it handles TLS. With no proxy, as on a local network, set it to `none`. Passwords and cookies then travel unencrypted.
- DATA is the folder that it saves in, which has to be on a disk that lasts. After the first start, set DATA_THERE=1, so that it won't start empty if that disk is missing. Back it up with `out/backup --from FOLDER --to NEW_FOLDER`, and never with cp.
- SMTP is the mail relay's HOST:PORT, and SMTP_LOGIN is user:password@HOST if it needs a login. MAIL_FROM is the sender's address, and SITE_URL is where a mail's links lead. Until mail is set up, the server runs but nobody can join. To try a built server on your own machine, set SMTP=log, which prints each mail.
