# Reviews

## 2027-01-08, of d0e86b1

Two bugs, both in what a blocked customer is told. No wrong figure was found on any sheet.

**Tried,** on the built page in Chromium:

- About 3,200 random jobs in every stock, many at the limits, against a separate model of the shop's rules. They agreed on which get a sheet, and on the outside sizes, marks, blanks and lists of parts of the 800 that did. Where a job had just one problem, every button (about 950) led to a sheet.
- 40 odd ways to type a length, runs around each multiple of 10 ft, the longest name and note, and drawings at extreme sizes.
- Changing earlier answers, leaving a branch and returning, reloading, New job and then Back, damaged saved answers, and a browser that won't save.
- Printing to letter and A4.

### Bugs

Both are in 24 gauge galvanized, with defaults for whatever isn't given.

**1. A liner is told that plainer edges wouldn't be enough, when leaving off its lips gets a sheet.**

- Input: Line a recess, 44 in wide, 2 1/8 in deep and 8 ft long. With lips, Indoors, One closed.
- Right answer: "Leaving off the lips would make room." The spec has the page say what would work, and README.md has it say that cuts wouldn't be enough only where none would do.
- What it did: both red boxes say "Less cover or plainer edges wouldn't be enough", and one asks for a recess 2 1/4 in deep. Yet the first has a button, "Leave off the lips", which gives a sheet for the same recess, with its plate and a blank of 47.9002 in. A customer who believes the words gives up on a job that the shop can make.
- It happens with open ends too: 47 3/8 in wide, 7/16 in deep and 8 ft long, with lips.

**2. A button that says "Tighten the clearance" loosens it.**

- Input: Line a recess, 10 in wide, 7/16 in deep and `10 ft 1/2` long. Easy clearance (1/8 in), Outdoors.
- Right answer: no such button, or one that says it loosens the fit. README.md offers only "a tighter clearance", and the customer relies on the label to know how their liner will fit.
- What it did: it offers "Tighten the clearance to 1/4 in". That doubles the gap on each side, and the sheet then holds B at 9.5000 in, in place of 9.7500 in.
- Likewise, a Snug liner (1/16 in) for a recess 2 in wide, 3 1/2 in deep and `10 ft 1/4` long, outdoors, is offered "Tighten the clearance to 1/8 in". And an Easy one with lips, for a recess 1/4 in wide, 1/4 in deep and 30 in long, is offered 1/4 in for its deep channel.

### For the owner to decide

- **Should advice tell a customer that another size of their wall or recess "would work"?** A recess 7/16 in deep, in bug 2, is told "Recess depth: 1/2 in or more would work". Typing that would order a liner that stands proud. A deep recess is worded as the shop's limit to avoid just this.
- **Should advice on one problem say that it counts on a wider opening?** A recess 1/2 in wide and 1/2 in deep, with lips of 1/16 in, is told that lips of "1/4 in or more would work". They leave it blocked by its narrow floor, which has a red box of its own.
- **Should the deepest recess mention the lips?** A 16 in opening, 32 in deep, with 6 in lips, is told "At this opening and fit, the deepest recess that we can line is 10 1/8 in". Flush, a depth of 14 in gets a sheet.
- **Should the quantity and the note follow a change of purpose?** Order 3 caps with the note "drip edge to the street", switch to a guard, and go to Sheet by the row of steps. It's for 3 guards, with that note.
- **Does landscape printing matter?** On letter paper in landscape, a 250 in cap's part is taller than a page (761 px against 739), so it can't stay on one, as README.md promises. In portrait it does.
- README.md's question about rounding up is still open. The page does as it says: 358 1/4 in is 120, 120 and 118 1/4 in.

Already settled, and seen to be as README.md says: if the browser won't save, a reload after New job brings back the last customer's sheet, with their name.

## 2027-01-08, of 6bffa0a

One new bug: a customer's name outlasts their tab. The code hasn't changed since the review above, so its bugs 1 and 2 are still open.

**Tried,** on the built page in Chromium, mostly by touch at a tablet's sizes:

- The words in about 2,600 red boxes, from 2,291 random jobs with sizes in sixteenths, thirty-seconds and millimeters, against a separate model of the shop's limits. Where a job had one problem, the advised sizes and cuts got a sheet, and no advice left out that a strap or a plate would block it. For each of 863 boxes that say nothing would do, a search by sixteenths found nothing either. These jobs didn't hit bug 1.
- Those jobs' drawings, for labels that overlap or are cut off. Three sheets at 28 widths, whose tables only overflow on a phone of 360 px or less. Printing to PDF, with straps, plates and notes.
- Double taps, tapping a tile in the middle of typing, editing inside a length, undo, a keyboard that composes words, 34 ways to type a length, odd names and odd addresses. Dark mode, other languages and time zones, and the time that a key takes with several red boxes showing (about 55 ms).
- Leaving the page and coming back after New job, reopening a closed tab, and restarting the browser.

### Bugs

**3. A closed tab's job comes back, with the customer's name and phone.**

- Input: Cap a wall, 7 5/8 in wide and 8 ft long, Indoors, for `Ann Lee 555-0142`. Go to Sheet, and close the tab without pressing New job. Then reopen the closed tab from another (Ctrl+Shift+T).
- Right answer: an empty form. README.md says "A job ends with its tab, so that no name stays on the tablet", which is the owner's own rule, from the ticket in 1ff24e9.
- What it did: it showed her job sheet, headed "Ann Lee 555-0142", to whoever had the tablet next.
- It also comes back after the browser is quit and started again, if it's set to restore its tabs (`--restore-last-session`). A new tab starts empty, and so does a reopened one if New job was pressed before it was closed.

### For the owner to decide

- **Should a cap that's closed at both ends have room to slip on lengthwise?** For a wall 8 ft long it's cut to exactly 96 in, with a plate on each end. That leaves 1/16 in to spare on each side and none at the ends, so a wall that's a hair longer than measured may not take it. It follows the rule that a plate changes no section, but neither the form nor the sheet warns of it.
- **Should the phone number have a field of its own?** After a name in Arabic script, as in `محمد علي 555-123-4567`, the browser shows the number's groups in reverse, and the sheet prints "4567-123-555".
- **Should a small plate offer "Leave off the lips"?** A lipped liner for a recess 10 in wide, 2 1/8 in deep and 8 ft long, with one end closed, is only told to have a deeper recess or to leave the ends open. Flush, it gets a sheet with its plate.
