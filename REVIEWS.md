# Reviews

## 2027-01-08, of d0e86b1

Two bugs, both in what a blocked customer is told. No wrong figure was found on any sheet.

**Tried,** on the built page in Chromium:

- About 3,200 random jobs in every stock, many at the limits, against a separate model of the shop's rules. They agreed on which get a sheet, and on the outside sizes, marks, blanks and lists of parts of the 800 that did. Where a job had just one problem, every button (about 950) led to a sheet.
- 40 odd ways to type a length, runs around each multiple of 10 ft, the longest name and note, and drawings at extreme sizes.
- Changing earlier answers, leaving a branch and returning, reloading, New job and then Back, damaged saved answers, and a browser that won't save.
- Printing to letter and A4.

### Bugs

Both are in 24 gauge galvanized, with defaults for whatever isn't given.

**1. A liner is told that plainer edges wouldn't be enough, when leaving off its lips gets a sheet.**

- Input: Line a recess, 44 in wide, 2 1/8 in deep and 8 ft long. With lips, Indoors, One closed.
- Right answer: "Leaving off the lips would make room." The spec has the page say what would work, and README.md has it say that cuts wouldn't be enough only where none would do.
- What it did: both red boxes say "Less cover or plainer edges wouldn't be enough", and one asks for a recess 2 1/4 in deep. Yet the first has a button, "Leave off the lips", which gives a sheet for the same recess, with its plate and a blank of 47.9002 in. A customer who believes the words gives up on a job that the shop can make.
- It happens with open ends too: 47 3/8 in wide, 7/16 in deep and 8 ft long, with lips.

**2. A button that says "Tighten the clearance" loosens it.**

- Input: Line a recess, 10 in wide, 7/16 in deep and `10 ft 1/2` long. Easy clearance (1/8 in), Outdoors.
- Right answer: no such button, or one that says it loosens the fit. README.md offers only "a tighter clearance", and the customer relies on the label to know how their liner will fit.
- What it did: it offers "Tighten the clearance to 1/4 in". That doubles the gap on each side, and the sheet then holds B at 9.5000 in, in place of 9.7500 in.
- Likewise, a Snug liner (1/16 in) for a recess 2 in wide, 3 1/2 in deep and `10 ft 1/4` long, outdoors, is offered "Tighten the clearance to 1/8 in". And an Easy one with lips, for a recess 1/4 in wide, 1/4 in deep and 30 in long, is offered 1/4 in for its deep channel.

### For the owner to decide

- **Should advice tell a customer that another size of their wall or recess "would work"?** A recess 7/16 in deep, in bug 2, is told "Recess depth: 1/2 in or more would work". Typing that would order a liner that stands proud. A deep recess is worded as the shop's limit to avoid just this.
- **Should advice on one problem say that it counts on a wider opening?** A recess 1/2 in wide and 1/2 in deep, with lips of 1/16 in, is told that lips of "1/4 in or more would work". They leave it blocked by its narrow floor, which has a red box of its own.
- **Should the deepest recess mention the lips?** A 16 in opening, 32 in deep, with 6 in lips, is told "At this opening and fit, the deepest recess that we can line is 10 1/8 in". Flush, a depth of 14 in gets a sheet.
- **Should the quantity and the note follow a change of purpose?** Order 3 caps with the note "drip edge to the street", switch to a guard, and go to Sheet by the row of steps. It's for 3 guards, with that note.
- **Does landscape printing matter?** On letter paper in landscape, a 250 in cap's part is taller than a page (761 px against 739), so it can't stay on one, as README.md promises. In portrait it does.
- README.md's question about rounding up is still open. The page does as it says: 358 1/4 in is 120, 120 and 118 1/4 in.

Already settled, and seen to be as README.md says: if the browser won't save, a reload after New job brings back the last customer's sheet, with their name.
