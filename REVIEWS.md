# Reviews

Bugs 1, 2 and 4 below have since been fixed, and so have the owner's 1 and 10. Bug 3 is still open.

## January 9, 2027, at 08a11e8

I tried the built server by its calls and in Chromium, and used scenes where days had to pass.

- Strangers, the wrong role, a removed coach, a replayed call, 16 answers to one offer at once, a kill and restart, and a second server on the same data.
- Whether a supervisor's replies, headers or live updates change when she marks a task, and what Back shows after signing out.
- Odd addresses against MAY_JOIN, every time zone that Chromium lists, the years 0 and 9999, and saving a task again with the same spaces and line breaks.
- Stale forms, two tabs, reloads, random presses, widths from 320 to 1,380 pixels, and an eight-page printout.
- 200 tasks, 50,000 shared entries and 2,000 visits. No call that I timed took over 0.1 s, and the slowest screen opened in about 4 s.

I found no way round SPEC.md's three rules, and no panic.

### Bugs, worst first

**1. Sharing while she edits a note sends her coach the words that she has just deleted.**
- Input: Maya's private entry for Till has the note "The scanner jammed. I cried in the stockroom." On her check-in she presses Edit note, and cuts it to "The scanner jammed." Before Save note, she presses "Share with Dana" on that card, or "Share this day with Dana".
- Right: Dana doesn't get the second sentence, or Maya is warned first. She chooses what her coach reads, and that sentence is nowhere on her screen. The app already refuses to share a note that an out-of-date screen hasn't shown.
- Seen: Dana's open screen shows both sentences within seconds. Maya still sees only "The scanner jammed.", and under it "This entry is shared, so your job coach will see the note too." Dana has the old words until Maya saves or makes the entry private.

**2. In a window the size of a tablet's, a mark moves the buttons of every task below it.**
- Input: her coach is named "Dana Whitfield". She opens her check-in at 1024 × 768, with four tasks, and presses Fine alone on the first.
- Right: nothing moves. NOTES.md says that "a card is as tall before a mark as after it, so that neither moves a button".
- Seen: the card grows by 27 pixels, so the next row of marks goes from y = 615 to 642. Each marked card adds as much again. It happens at widths from 960 to 1040 with that name, and at 960 and 980 with "Dana". With "Alexandra Montgomery-Hughes" it's 640 to 680, and 960 to 1160. Phones and 1280 were fine.

**3. Saving a visit with the same tasks can undo her yes.**
- Input: Maya shares Needed help for Bins and a reminder for Till. Dana plans the visit that the form suggests, and Maya says That works. Dana opens Change, unticks Bins, ticks it again, and saves.
- Right: it stays confirmed, as it does if Dana saves without touching a box. Its day, time, length, tasks and message are all the same, and the form has no way to put tasks in order.
- Seen: her yes is gone, and her card asks "Changed. Does this work?" The only difference is that Till is now listed above Bins.

### For the owner to decide

README.md or NOTES.md names each of these, or allows it. I saw each one, and it could hurt someone.

1. **Her suggestion disappears once the planned time has passed.** She suggests March 4 for a visit on March 2, and Dana hasn't looked by that afternoon. Both are then told "No visits are planned", although March 4 is still to come. Dana has it only under Earlier visits, and nothing tells Maya that it has lapsed.
2. **A coach's change can erase a suggestion that they never saw.** While Dana has the Change form open, Maya asks for another time and writes "I have a hospital appointment then". The form shows none of that. Dana saves a new message, the time stays, and Maya's words are gone from both screens.
3. **A coach with people in two time zones can be booked twice.** 10:00 in New York and 09:00 in Chicago are the same hour, and both were saved.
4. **Her supervisor can see less support with no run behind it,** and now with a fresh review day. She renamed Till, put it away, and added Till as Independent.
5. **A no doesn't move the review day,** although the ticket says that it should. I'd keep it as built, since a new day would give away her run and her answer. The owner has since agreed.
6. **The data folder holds notes as plain text, even after she clears them.** I found a cleared private note there straight afterward. She can't delete her account either.
7. **A few accounts can fill a small server.** On 256 MB, the fifth account to write the longest notes was told that the site had no room, after 28 s in all. Another employee's next mark was still saved. Set MAY_JOIN.
8. **With no usual week, a visit can run through her day off.** Twelve hours from 23:00 the night before were saved.

## January 9, 2027, second review, at 0f32552

I looked where the review above didn't, on the built server by its calls and in Chromium. The code hasn't changed since then, so its three bugs are still open.

- A slow or cut connection: correcting a mark, sharing while a save is on its way, an outage of 45 s, a double click on two offers, and an offer that arrives under the pointer.
- Data from three earlier versions, with a note being typed during each upgrade, and then going back. Nothing was lost, and the older servers refused to start.
- Each file of saved data cut short, emptied, removed or with a bit flipped. The server either refused to start or gave the same answers.
- A mail relay on this machine, without TLS: slow and refused addresses among good ones, and a restart while it was down. Also wrong codes, joining twice, and a password reset under an open screen.
- Her supervisor signing in at her ended session, a removed coach's open screen, and whether a private mark sends her coach anything.
- High contrast, printing in dark mode, other browser languages, and long names on a phone. A task name of 80 letters with no space makes the forms for a request and a new visit scroll sideways.
- One coach with 40 people and 12,480 visits to come. No call that I timed took over 0.1 s, and their Visits screen opened in 11 s.

I found no panic, and no way for anyone to see or change what isn't theirs. I couldn't try a backup, since `stet deploy docker` doesn't run on this machine.

### Bug

**4. On a poor connection her last mark is dropped, and she can be offered less support after pressing Needed help.**
- Input: Till is Fine alone on each of the last four days. Her connection drops for three seconds. On today's check-in she presses Needed help, then Fine alone by mistake, and then Needed help again, a second apart. The same happens with no outage if each reply takes three seconds.
- Right: the entry is Needed help, and there's no offer, or else she's told that her last press wasn't saved. The screen says "Each choice is saved when you press it", and a correction works on the same connection if she presses only two marks.
- Seen: both buttons show a spinner. Then the entry is saved as Fine alone, with no warning, and the screen says "1 of 3 tasks marked and saved" and "For you: 1 offer". Her five straight include a day for which her last word was Needed help.

### For the owner to decide

README.md or NOTES.md allows each of these, or says nothing of it. I saw each one, and it could hurt someone. The numbers go on from the list above.

9. **Two employees with the same name can't be told apart.** Sam's list had two cards headed "Maya", one with Till as Coach alongside and one as Independent. Neither shows an address, and nor does Dana's list.
10. **"Nothing is waiting for you" heads her check-in after a visit that she confirmed is canceled.** On a phone with three tasks, the cancellation is below the first screenful. She could wait for a coach who isn't coming.
11. **A coach's first screen counts a visit that falls on her day off.** She confirms Tuesday, and then makes it a day off. Employees still says "Visit on Tuesday, Jan 12" under the task, and "Outside shift hours" isn't on that screen.
12. **A renamed task keeps its run.** Bins had five entries of fine alone, all over a year old. She renamed it Forklift, and was asked "Less support for Forklift?" The refusal at 200 tasks tells her to "rename one instead".
13. **A reload loses a note that she's typing, with no warning.** Notes are kept off the device on purpose, but the browser doesn't ask first. If she follows a link and comes back, her words are quoted to her.
14. **A coach can't change a visit once its start has come.** Change is still offered, but saving just the message "Running 10 minutes late" is refused with "That time has already passed."
15. **A second shift for a date replaces the first.** She saves 09:00 to 11:00 for a date, and later 15:00 to 17:00. The form starts empty and doesn't ask, and only the afternoon is left in her list.
16. **A visit can be planned at a time that doesn't exist.** 02:15 in New York on March 14, 2027, when the clocks go forward, was saved.
