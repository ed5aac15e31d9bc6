# Get It Bent to Fit

This is a form for the tablet on a sheet metal shop's counter. It keeps the shop from remaking parts because nobody said whether a width was inside or outside. The customer says what their piece has to do (cap a wall, line a recess or guard a corner), and measures only the thing that they already have. A cross-section shows the metal hugging it. The last step is a job sheet to print, with inside and outside dimensions, bends and the flat blank.

## Running it

The page has no server. It's written in Stet, whose pages are experimental, and it has only been tried in Chromium. These commands need Stet, and Node 22.15 or later.

    stet run --watch       # serves the page, and prints its address
    stet test --scripts    # runs the tests, some of them in Chromium
    stet prove             # proves the claims
    stet release           # writes the site to site/dist

## One job from start to end

Ann wants a cap for a wall that's 7 5/8 in wide and 8 ft long. Open the address that `stet run --watch` prints, and follow along.

1. Tap **Cap a wall**.
2. Type `7 5/8` for the wall's width and `8 ft` for its length, and tap **Next**.
3. Keep the 3 in of cover and the 1/2 in drip edges, and tap **Next**.
4. Tap **16 gauge**. A red box says "The drip edge is too short to bend", and "Drip edge size: 3/4 in or more would work, up to 1 in." Tap its button **Use a 3/4 in drip edge**, and then **Next**.
5. Tap **Indoors**, and then **Next**.
6. Leave both ends open, and tap **Next**.
7. Type `Ann Lee 555-0142` for the name and phone, and tap **Next**.

The sheet is headed "Wall cap", with her name. It asks for 1 piece of 16 gauge galvanized steel, from a flat blank of 15.1854 in by 96 in, and it says:

> **Hold C at 7.7500 in INSIDE**
>
> Fits a wall 7 5/8 in wide and 96 in long, with 1/16 in to spare on each side. Covers 3 in of each face, with drip edges.

The Hold line is the size that makes the piece fit. C is one of the piece's flat faces, or *flanges*, which the sheet draws and lists along with where to mark each bend.

| Flange | Inside | Outside |
|-|-|-|
| A · Front drip | 0.7237 | 0.7500 |
| B · Front leg | 2.9737 | 3.0635 |
| C · Top | 7.7500 | 7.8770 |
| D · Back leg | 2.9737 | 3.0635 |
| E · Back drip | 0.7237 | 0.7500 |

Tap **Print** for the shop's copy, and **New job** to clear the form for the next customer.

## The rules

Each subject below gives its rules, and then says which are proved and which are only tested. A proved rule holds for every size and every stock, though a proof doesn't cover a call that panics. A tested one has been tried on worked examples, and often on generated jobs too. The fit, the shop's limits and the sheet's sums are proved. Apart from the Hold lines, whatever the page draws or says is only tested.

### How a piece fits

Thickness never changes the fit. A piece is laid out by the face that touches the customer's object, and the thickness is added on the other side. Sizes run to where the bends' corners would be if they were sharp.

- A **cap** is 1/8 in wider inside than its wall, and grows outward. Its legs and drip edges are as long as was asked.
- A **liner** is narrower outside than its opening by the clearance on each side, and grows inward. It has that clearance at each end too, whether the end is open or closed. It ends flush, or else it clears the floor and its lips cover as much as was asked.
- A **guard** is as wide as was asked on its face against the walls, and is bent to its corner's angle and direction.
- Each flange's inside and outside differ by just the metal at its bends. A finish adds no thickness.
- Picking another metal or thickness changes the job's stock and nothing else, so any new sheet fits the same object.
- The Hold line gives the flange, the size and the face that make the fit, and is the same in every stock.
- A real bend is round, so it stands slightly off a sharp edge. If the stock's bend radius is over 1/16 in, the Metal step and the sheet say to round the edge to that radius, rounded up to a sixteenth. This is for caps, liners with lips, and guards on a corner that sticks out. It blocks nothing and changes no figure.

All of this is proved, and the Hold line word for word. That the page shows the warning about a sharp edge is only tested.

### What the shop can make

The stocks, radii, K-factors and limits are those in [shop.stet](site/src/rules/shop.stet). A filled-in form gets a sheet exactly when its job meets these limits.

- Every flange is long enough for the brake, which is the bending machine, to grip in that stock.
- A channel is at most twice as deep as it's wide, on the face that touches the object. That's a cap's legs against its top, and a liner's sides against its floor. Drip edges and lips add nothing to the depth, and guards have no such limit.
- The blank is at most 48 in across its bends. It's never turned on the sheet of metal, however short its run.
- The piece is at least 2 in long.
- A strap meets the limits on flanges, depth and blank width by its own sizes.
- An end plate's rectangle is at least 2 in each way, outside.

This is proved. So is that a blocked job has every one of its problems found, and no others, except that a problem which the piece has isn't repeated for its strap.

### Long runs

- A run over 10 ft is made in the fewest sections that fit the brake, and each is from 2 to 120 in long. With their gaps, they come to exactly the object's length, less a liner's clearance at each end.
- Butted sections have nothing added for a lap, and strapped ones have a 1/4 in gap between them. A guard's are always butted. With butted joints on an outdoor cap or liner, the Joints step and the sheet say that they let water in.
- Every section but the last is cut to a whole inch. That's the nearest to an equal share of the run less its gaps, with a half going up, and the last takes what's left. If that would be over 120 in, the others are an inch longer, so a butted run of 358 1/4 in is 2 of 120 in and a last of 118 1/4 in. A run of one section keeps its length.

The number of sections and their lengths are proved. That Strapped joints get straps and gaps, and Butted ones get neither, is only tested, and so is the warning about water.

### Straps and end plates

A cap or a liner can have a strap over each gap, and a plate on each closed end. Both are of the job's stock and finish, and lie over a cap or inside a liner, 1/16 in off the piece's showing face. Neither changes the piece's flanges or the width of its blank.

- A **strap** is 6 in long and has its piece's bends. Its edges end level with the piece's, except that its drip edges are as long as the cap's.
- An **end plate** is a rectangle with three square tabs, each 1 in outside, which lie along the top and legs, or the floor and sides. Its fourth edge is level with the foot of the cover, or the rim of the recess. Each bend is marked the same distance from its own tab's edge, to 0.0001 in, and the blank's two corners between tabs are notched out to the marks.
- A plate changes no section, so a cap with closed ends gets no extra length. Its plates go on last, and their tabs let them sit out a little.
- There's one spot with less than 1/16 in. A plate's side tabs end where a drip edge starts to turn out, so their bottom edges pass it by about 0.036 in for 24 gauge galvanized, and 0.008 in for .125 aluminum. The owner has chosen not to clip them.

Their profiles, clearances and marks are proved, to sharp corners and apart from that spot. It's also proved that they leave the piece as described, that their blanks fit a sheet of metal, and that their Hold lines are right, word for word. A strap's length and the drawing of the notches are only tested.

### The job sheet

- The sheet has what the customer said: the lengths that were read, and the drip edges, clearance, lips, corner, stock, finish, ends, joints, quantity, name and note that were chosen.
- Each flat blank is the outside dimensions less the bend deductions, and each bend has its mark where those put it.
- A cap's or a liner's sheet opens with a list of its parts. Every count is just enough for the whole quantity.
- Where a run's last section differs from the others, the sheet gives both lengths, and how many to cut of each. They share one Hold line, one profile and one table of bends.
- A section's length is written as the customer's own sizes are: `96 in`, `95 1/2 in`, or a decimal if it falls between a tape's marks. The shop's other figures, a strap's length among them, have four decimals.
- In the name and the note, a number reads left to right as it was typed. That holds even among Arabic or Hebrew words, where it also stays on one line if it fits. A line with only such words runs from right to left, and one that has other letters too runs from left to right.
- Sheets are printed in portrait, where no part is split across pages, and each part carries the customer's name. A sheet's date is the day on which it was last opened.
- No drawing is to scale, on the sheet or in the form. Thickness, gaps and small flanges are enlarged, so a narrow floor can look wider than a longer lip.

It's proved that the sheet's job has what the customer said, and that the blanks, the marks and the counts add up. The bend allowances and setbacks are only tested, against the usual formulas. So are which figure is printed where, and how it's written.

### Filling in the form

- Lengths are typed as they come off a tape: `7 5/8`, `7.625`, `8 ft 6` or `194 mm`. A bare number is in inches, and a length can be from 1/16 in to 100 ft. `75/8` is refused, since it's probably `7 5/8` with the space missed. `8ft.6` is 102 in, but `8'.6` is refused, since its point could be a period.
- The object's own sizes start blank and the kind of corner starts unchosen, so that no default is taken for a fact. The picture shows a sample meanwhile. How much of the object to cover has a default.
- The row of steps goes back to any earlier answer, and can skip any step that has defaults. The last step opens exactly when the lengths on the customer's own branch can be read, a guard's corner is picked and a place is chosen. The name is optional.
- Giving an answer changes no other, and each metal remembers its thickness. The quantity, which is from 1 to 99, and the note follow a change of purpose.
- Answers on an abandoned branch stay off the sheet, and come back if the customer does. That covers another purpose's answers, and a finish, color, drip size, lip size or kind of joint that no longer applies.
- Caps and liners have a Joints step, and each remembers its own answers. Both ends start open. Joints are only asked about when the metal's run is over 120 in. Until the customer picks, they're strapped outdoors and butted otherwise. Tapping the one that's already marked picks it, and pressing Next doesn't.
- **New job** asks first, and then clears every answer.

It's proved when the last step opens, that only picking a corner gives the form one, that an answer changes no other, that a metal remembers its thickness, and that **New job** only clears the form after a yes. It's also proved that an abandoned answer can't change the sheet, the problems or whether the last step opens. Reading a typed length is only tested, and so is that each control gives the right answer.

### What's saved

- What's typed in "Your name and phone" is never saved. It lasts from step to step, and is empty after a reload or in a reopened tab.
- Every other answer, the note included, outlasts a reload, and each tab has its own. A browser may bring those back when it reopens a closed tab or restores its tabs.
- If the browser won't save, a notice says so. A reload then goes back to what was last saved, even after **New job**.
- Answers that an earlier version of the page saved still open. They keep their corner, even if it was that version's default, and get the defaults for ends and joints if they have none. Any name in them is erased when the page opens, along with any saved text that can't be read.

These rules are only tested.

### Advice when a job can't be made

Each problem gets a red box that says what would work. It shows as soon as the object is measured, but only blocks the last step, since a later choice of metal may solve it. Each box speaks of its own problem, so a job with several may need a change for each.

**What a box advises** depends on the problem. Its sizes suit any strap or plate as well as the piece.

- **A short flange or a small plate** gets a range of sizes, if any size would do. Every size in it leaves the flanges and the plate large enough, the channel within its limit and the blank within a sheet of metal. No sixteenth, or drip edge on offer, outside it would do. If even the least doesn't fit a sheet, the box says how much is over, and advises a cut as for a wide blank. If the channel's depth rules out every size, it says that.
- **A short run** gets a length that's enough, with less than 1/16 in to spare, or is told that the channel's depth rules out every length.
- **A deep channel** gets the most cover, or the deepest recess with the lips as chosen, that can be bent at the customer's own wall or opening. No deeper sixteenth can. It's less than twice the width where a sheet of metal runs out first. If another problem rules out every depth, the box gives the tools' limit, rounded down to a sixteenth, and doesn't say that it works.
- **A wide blank** gets an amount that has to come off, which is enough, with less than 1/16 in to spare. It also gets a cut in cover, drip edges or lips, whenever one would make room in that stock and clearance. The cut keeps the edges if it can, and then the most cover, to a sixteenth. It leaves the object's sizes alone, and the channel within its limit.

Ranges, depths and cuts assume that any other short part is first brought up to its least size, so one may not be enough by itself. For a range or a cut, that can mean a larger wall or recess than the customer has. Even so, cuts are never said to be too little when one of any size gets a sheet for the object as it was measured. If only a cover between two sixteenths would do, the least that can be bent is advised, as a decimal. If a shallow recess only has room to go flush, its box adds that it then needn't be any deeper.

**A box adds a warning** in these cases.

- If it advises another wall width, opening, recess depth or length of run, it says once, "We make it to the sizes that you give, so only change a measurement if it was wrong." Advice on cover, lips or drip edges doesn't, and nor does the limit on a deep recess.
- If a range or a cut is only within the limit on depth once a narrow wall or opening is wider, it says which width it's for. The caution above is then left to the box about that width. A size that's only said to be needed, beside a cut, gets no such warning of its own.
- If a strap or a plate would still block the sheet after that change alone, it says so. Otherwise, if one of them changes the advice, it says that, and that butted joints or open ends don't need it.

**A box's buttons** each clear its problem and cause no new one, so none passes a problem from the piece to its strap. None changes the customer's object or loosens the fit.

- "Tighten the clearance" offers the nearest clearance that works, of those that are smaller than the one chosen.
- Whenever going flush would by itself leave a job with no problem, each of its boxes has "Leave off the lips".
- A deep cap is offered its most cover, and a deep liner only a tighter clearance.
- A strap or a plate that can't be made is offered "Butt the joints" or "Leave the ends open". Where they're enough, it's also offered the nearest cover, a tighter clearance, and the nearest thickness, in the same metal if that can be.

It's proved that every problem gets a box, that the ranges, lengths, depths, amounts and cuts are as described, and that a cut is found whenever one would do for the object as it was measured. It's also proved that every button clears its problem without causing another, changing the object or loosening the fit, that one about the clearance makes it smaller, and that "Leave off the lips" is offered whenever it's enough.

Choosing which of those figures a box gives, and putting them into words, are only tested, by a customer who does just what the words say and has to get a sheet. The warnings are only tested too. So are finding the other useful buttons, and what their labels say.

## The code

The code is in site/src, and each `.tests` file is beside what it tests.

- `rules/` has the shop, the arithmetic and the claims, with no vars or views. `answers.stet` has what the customer said, `job.stet` the job that it comes to, and `job_sheet.stet` the figures for the shop. `job/limits.stet` states the shop's limits, and `job/snags.stet` finds the ones that a job breaks, which the code calls *snags*.
- Advice is in `rules/` too. `sizes.stet`, `ranges.stet`, `depths.stet` and `trims.stet` work out sizes, `remedies.stet` and `caveats.stet` choose what to tell the customer, `advice.stet` has the words, and `fixes.stet` has the buttons.
- `fit.stet`, `seals.stet` and `branches.stet` in `rules/` have the promises about the fit, straps and plates, and abandoned answers. `formulas.stet` is only for proofs.
- `visit.stet` has the state, `form/` the steps, `drawing/` the pictures and `sheet/` the job sheet.

The tests of advice build jobs with `rules/samples.tests`, draw them with `orders.tests`, and read the boxes with `reading.tests` and `directions.tests`. `example.tests` follows the job in this README. The script in test/ checks where Chromium draws each character of a name or a note. Stet writes proofs/, which has proofs that took a long search, and saved/, which records the format of saved answers. Commit both.

The page uses Stet's look, icons, dialog and data table. It leaves out tabs, since the steps are a sequence that's unlocked in order and kept in the address. It leaves out tooltips, since a tablet has no hover, and toasts, since a problem has to stay in view until it's solved. It leaves out zoomable, since the drawings already enlarge their small parts and have to read on paper.
