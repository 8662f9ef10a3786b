# Reviews

## January 9, 2027, at 08a11e8

I tried the built server by its calls and in Chromium, and used scenes where days had to pass.

- Strangers, the wrong role, a removed coach, a replayed call, 16 answers to one offer at once, a kill and restart, and a second server on the same data.
- Whether a supervisor's replies, headers or live updates change when she marks a task, and what Back shows after signing out.
- Odd addresses against MAY_JOIN, every time zone that Chromium lists, the years 0 and 9999, and saving a task again with the same spaces and line breaks.
- Stale forms, two tabs, reloads, random presses, widths from 320 to 1,380 pixels, and an eight-page printout.
- 200 tasks, 50,000 shared entries and 2,000 visits. No call that I timed took over 0.1 s, and the slowest screen opened in about 4 s.

I found no way round SPEC.md's three rules, and no panic.

### Bugs, worst first

**1. Sharing while she edits a note sends her coach the words that she has just deleted.**
- Input: Maya's private entry for Till has the note "The scanner jammed. I cried in the stockroom." On her check-in she presses Edit note, and cuts it to "The scanner jammed." Before Save note, she presses "Share with Dana" on that card, or "Share this day with Dana".
- Right: Dana doesn't get the second sentence, or Maya is warned first. She chooses what her coach reads, and that sentence is nowhere on her screen. The app already refuses to share a note that an out-of-date screen hasn't shown.
- Seen: Dana's open screen shows both sentences within seconds. Maya still sees only "The scanner jammed.", and under it "This entry is shared, so your job coach will see the note too." Dana has the old words until Maya saves or makes the entry private.

**2. In a window the size of a tablet's, a mark moves the buttons of every task below it.**
- Input: her coach is named "Dana Whitfield". She opens her check-in at 1024 × 768, with four tasks, and presses Fine alone on the first.
- Right: nothing moves. NOTES.md says that "a card is as tall before a mark as after it, so that neither moves a button".
- Seen: the card grows by 27 pixels, so the next row of marks goes from y = 615 to 642. Each marked card adds as much again. It happens at widths from 960 to 1040 with that name, and at 960 and 980 with "Dana". With "Alexandra Montgomery-Hughes" it's 640 to 680, and 960 to 1160. Phones and 1280 were fine.

**3. Saving a visit with the same tasks can undo her yes.**
- Input: Maya shares Needed help for Bins and a reminder for Till. Dana plans the visit that the form suggests, and Maya says That works. Dana opens Change, unticks Bins, ticks it again, and saves.
- Right: it stays confirmed, as it does if Dana saves without touching a box. Its day, time, length, tasks and message are all the same, and the form has no way to put tasks in order.
- Seen: her yes is gone, and her card asks "Changed. Does this work?" The only difference is that Till is now listed above Bins.

### For the owner to decide

README.md or NOTES.md names each of these, or allows it. I saw each one, and it could hurt someone.

1. **Her suggestion disappears once the planned time has passed.** She suggests March 4 for a visit on March 2, and Dana hasn't looked by that afternoon. Both are then told "No visits are planned", although March 4 is still to come. Dana has it only under Earlier visits, and nothing tells Maya that it has lapsed.
2. **A coach's change can erase a suggestion that they never saw.** While Dana has the Change form open, Maya asks for another time and writes "I have a hospital appointment then". The form shows none of that. Dana saves a new message, the time stays, and Maya's words are gone from both screens.
3. **A coach with people in two time zones can be booked twice.** 10:00 in New York and 09:00 in Chicago are the same hour, and both were saved.
4. **Her supervisor can see less support with no run behind it,** and now with a fresh review day. She renamed Till, put it away, and added Till as Independent.
5. **A no doesn't move the review day,** although the ticket says that it should. This is NOTES.md's open question. I'd keep it as built, since a new day would give away her run and her answer.
6. **The data folder holds notes as plain text, even after she clears them.** I found a cleared private note there straight afterward. She can't delete her account either.
7. **A few accounts can fill a small server.** On 256 MB, the fifth account to write the longest notes was told that the site had no room, after 28 s in all. Another employee's next mark was still saved. Set MAY_JOIN.
8. **With no usual week, a visit can run through her day off.** Twelve hours from 23:00 the night before were saved.
