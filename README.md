# Get It Bent to Fit

A form for the tablet on a sheet metal shop's counter. The customer says what their piece has to do (cap a wall, line a recess or guard a corner) and measures only the thing that they already have. A cross-section shows the metal hugging it, and the last step is a job sheet to print, with inside and outside dimensions, bends and the flat blank. A cap or a liner can have straps over its joints and plates on its ends, and each of those gets the same.

Type lengths as they come off a tape: `7 5/8`, `7.625`, `8 ft 6` or `194 mm`. The row of steps goes back to any earlier answer, and **New job** clears the form for the next customer.

It's written in Stet, whose pages are experimental, and it has only been tried in Chromium. There's no server. These commands need Node 22.15 or later.

    stet run --watch       # serves the page, and prints its address
    stet test --scripts    # runs the tests, some of them in Chromium
    stet prove             # proves the claims
    stet release           # writes the site to site/dist

## The rules that it keeps

**Thickness never changes the fit.** A piece is laid out by the face that touches the customer's object, and the thickness is added on the other side. These are proved of every sheet, for every size and stock, measuring to where the bends' corners would be if they were sharp:

- A cap is 1/8 in wider inside than its wall, and grows outward. Its legs and drip edges are as long as was asked.
- A liner is narrower outside than its opening by the clearance on each side, and grows inward. It ends flush, or else it clears the floor and its lips cover as much as was asked.
- A guard's face against the walls is as wide as was asked, and it's bent to its corner's angle and direction.
- Each flange's inside and outside differ by just the metal at its bends.
- Picking another metal or thickness changes the job's stock and nothing else, so any new sheet fits the same object.
- The piece's "Hold … INSIDE" or "OUTSIDE" line gives the right flange, size and face, word for word, and is the same in every stock.

**Every strap and end plate clears its piece by 1/16 in.** These are proved of every sheet, in every stock, and to sharp corners too:

- A strap has its piece's bends, and each flange is sized to run 1/16 in off the piece and end level with it. Its drip edges are the cap's.
- A plate's tabs are 1 in outside and square, and lie 1/16 in off the top and legs, or the floor and sides. Its fourth edge is level with the foot of the cover or the rim. Each mark is the same distance from its own tab's edge, to 0.0001 in.
- Their Hold lines are right, word for word, and their blanks fit a sheet of metal.
- Neither changes the piece's flanges or the width of its blank, and a plate changes no section. A job that has neither only has to meet its piece's limits.

That leaves out one spot. A plate's side tabs end where a drip edge starts to turn out, so their bottom edges pass closer to it: by about 0.036 in for 24 gauge galvanized, and 0.008 in for .125 aluminum. The owner has chosen not to clip them.

**A wide bend comes with a warning.** A real bend is round, so it stands slightly off a sharp edge. The Metal step and the sheet then say what radius to round the edge to, which blocks nothing and changes no figure. It's proved that there's such a radius exactly when the stock's is over 1/16 in and the piece is a cap, a liner with lips, or a guard on a corner that sticks out, and that it's the stock's, rounded up to a sixteenth. That the page shows it is only tested.

**The sheet has what the customer said.** It's proved that its job has the lengths that were read, and the drip edges, clearance, lips, corner, stock, finish, ends, joints, quantity, name and note that were chosen. It's also proved that a new form has no corner, and that only picking one gives it one. Reading a typed length is only tested. That Strapped joints then get straps and gaps, and Butted ones get neither, is only tested too.

**Answers on an abandoned branch stay off the sheet, and come back.** It's proved that the sheet, the problems and whether the last step can be reached don't depend on another purpose's answers, or on a finish, color, drip size, lip size or kind of joint that no longer applies. The last step opens exactly when the lengths on the customer's own branch can be read, a guard's corner is picked and a place is chosen. It's also proved that giving an answer changes no other, that each metal remembers its thickness, and that **New job** only clears the form after a yes. That each control gives the right answer, that answers outlast a reload or a new version of the page, and that the name is never saved, are only tested.

**A flange too short or a channel too deep to bend blocks the sheet, and the page says what would work.** These are proved:

- A filled-in form gets a sheet exactly when every flange is long enough, no channel is more than twice as deep as it's wide, the blank is at most 48 in across, the piece is at least 2 in long, and any strap or plate is within its limits. Otherwise every problem that it has is found, and no others, and each gets advice.
- Each button on offer clears its problem, causes no new one, and never changes the customer's object. None loosens the fit, and one about the clearance makes it smaller.
- Whenever going flush would by itself leave a job with no problem, each of its problems has the button "Leave off the lips".
- The length that's advised for a short run is enough, with less than 1/16 in to spare.

These are proved of the other sizes that advice is made from, allowing for any strap or plate:

- **A short flange or a small plate** has a range of sizes, if any size would do. Every size in it leaves the flanges and the plate large enough, the channel within its limit and the blank within a sheet. No sixteenth, or drip edge on offer, outside it would do.
- **A deep channel** has a greatest cover or depth that can be bent at the customer's own wall or opening, and no deeper sixteenth can. If no depth can, the tools' limit is worked out, rounded down to a sixteenth.
- **A wide blank** has an amount that must come off, which is enough, with less than 1/16 in to spare. A cut in cover, drip edges or lips is found whenever one would make room in that stock and clearance. It keeps the edges if it can, and then the most cover, to a sixteenth. It leaves the object's sizes alone, and the channel within its limit.

All three assume that any other short part is first brought up to its least size. For a range or a cut, that can mean a larger wall or recess than the customer has. So an advised size may not be enough by itself. But it's also proved that a cut is found whenever one of any size would do for the object as it was measured. That the page then doesn't say that cuts wouldn't be enough is only tested.

Putting the sizes into words is only tested, by a customer who does just what the words say and has to get a sheet. So is the warning that a strap or a plate would still block the sheet. That the other useful buttons are found, and what their labels say, are only tested too.

**The sheet adds up.** It's proved that each flat blank is the outside dimensions less the deductions, and that each bend has its mark where those put it. A run is cut into the fewest sections that fit the brake, and each is from 2 to 120 in long, the last included. With their gaps they come to exactly the object's length, less a liner's clearance at each end. Where there are several, all but the last are the nearest whole inch to an equal share, or an inch more just where the last wouldn't otherwise fit the brake. The numbers to cut of each length are just enough for the quantity, with one strap for each gap and one plate for each closed end.

The rest is only tested: the bend allowances and setbacks (against the usual formulas), and everything else that the page draws or says, including which figure it prints where, and how a length is written. A proof doesn't cover a call that panics.

## The shop's rules

- The stocks, radii, K-factors and limits are those in [shop.stet](site/src/rules/shop.stet). A finish adds no thickness.
- A channel is at most twice as deep as it's wide, on the face that touches the object: a cap's legs against its top, and a liner's sides against its floor. Drip edges and lips add nothing to the depth, and guards have no such limit.
- A blank is never turned on the sheet. One that's over 48 in across its bends is refused, however short its run.
- A run over 10 ft is made in the fewest sections that fit the brake. Butted sections have nothing added for a lap, and strapped ones have a 1/4 in gap between them. A guard's are always butted.
- Every section but the last is cut to a whole inch: the nearest to an equal share of the run less its gaps, with a half going up. The last takes what's left. If that would be over 120 in, the others are rounded up instead, so a butted run of 358 1/4 in is 2 of 120 in and a last of 118 1/4 in. A run of one section keeps its length.
- A **strap** covers each gap. It's 6 in long, has the piece's bends, and lies over a cap or inside a liner, 1/16 in off the piece's showing face. Its edges end level with the piece's, except that its drip edges are as long as the cap's.
- An **end plate** closes an end, and changes no section. It's a rectangle with three square tabs, each 1 in outside, which lie 1/16 in off the top and legs, or the floor and sides. Its fourth edge is level with the foot of the cover, or the rim of the recess. Its blank's two corners between tabs are notched out to the bend marks.
- A cap with closed ends gets no extra length. Its plates go on last, and their tabs let them sit out a little.
- Straps and plates have the job's stock and finish. A strap has to meet the limits on flanges, depth and blank width by its own sizes, and a plate's rectangle has to be at least 2 in each way, outside. One that doesn't blocks the sheet, but a problem that the piece has too isn't repeated for its strap.
- No advice says that a size works when a strap or a plate would then block the sheet, unless it says that too.

## Other things that you'd notice

- The object's own sizes start blank and the kind of corner starts unchosen, so that no default is taken for a fact. The picture shows a sample meanwhile. How much of it to cover has a default.
- Answers that an earlier version of the page saved keep their corner, even if it was that version's default.
- The name is optional, and the row of steps can skip any step that has defaults.
- The quantity and the note follow a change of purpose.
- A bare number is in inches. `75/8` is refused, since it's probably `7 5/8` with the space missed. `8ft.6` is 102 in, but `8'.6` is refused, since its point could be a period.
- A problem shows as soon as the object is measured, but only blocks the last step, since a later choice of metal may solve it.
- Each red box speaks of its own problem, so a job with several may need a change for each.
- The advice for a short flange gives the least size and the greatest that suit both a sheet of metal and the limit on depth. If even the least doesn't fit a sheet, it says how much is over, and which cover or edges to cut, or that those wouldn't be enough. If the channel's depth rules out every size of a flange or a run, it says that.
- Cuts are never said to be too little when one gets a sheet for the object as it was measured. If only a cover between two sixteenths would do, the least that can be bent is advised, as a decimal. If a shallow recess only has room to go flush, its box adds that it then needn't be any deeper.
- A red box that advises another wall width, opening, recess depth or length of run also says, once, "We make it to the sizes that you give, so only change a measurement if it was wrong." Advice on cover, lips or drip edges doesn't, and nor does the limit on a deep recess.
- Advice that's only within the limit once a narrow wall or opening is wider says which width it's for. Advice on cover or edges leaves the caution to the box about that width.
- Advised sizes suit the job's strap and plate too. Where one of them changes the advice, it says so, and that butted joints or open ends don't need it. Where one would still block the sheet after that change alone, it says that instead.
- A strap or a plate that can't be made offers "Butt the joints" or "Leave the ends open" and, where they're enough, the nearest cover, a tighter clearance, and the nearest thickness, in the same metal if that can be. No button is offered that would pass a problem from the piece to its strap.
- "Tighten the clearance" offers the nearest clearance that works, of those that are smaller than the one chosen.
- A deep cap has a button for its most cover. A deep liner is told the deepest recess that the shop can line with the lips as chosen, and is only offered a tighter clearance. Either depth is less than twice the width where a sheet of metal runs out first. If another problem rules out every depth, the tools' limit is given, and isn't said to work.
- A liner has its clearance at each end too, whether that's open or closed.
- Caps and liners have a Joints step, and each remembers its own answers. Both ends start open. Joints are only asked about when the metal's run is over 120 in, and until the customer picks, they're strapped outdoors and butted otherwise. Tapping the one that's already marked picks it, and pressing Next doesn't. Answers that an earlier version saved get these defaults.
- With butted joints outdoors, the Joints step and the sheet say that they let water in.
- A cap's or a liner's sheet opens with a list of its parts, counted for the whole quantity. Sheets are printed in portrait, where no part is split across pages, and each carries the customer's name.
- In the name and the note, a number reads left to right as it was typed, even among Arabic or Hebrew words, where it also stays on one line if it fits. A line with only such words runs from right to left, and one that has other letters too runs from left to right.
- Where a run's last section differs from the others, the sheet gives both lengths, and how many to cut of each for the whole quantity. They share one Hold line, one profile and one table of bends.
- A section's length is written as the customer's own sizes are: `96 in`, `95 1/2 in`, or a decimal if it falls between a tape's marks. The shop's other figures, a strap's length among them, have four decimals.
- A plate's bends are each marked from their own tab's edge.
- What's typed in "Your name and phone" is never saved. It lasts from step to step, and is empty after a reload or in a reopened tab. A name that an earlier version saved is erased when the page opens, along with any saved text that can't be read.
- Every other answer, the note included, outlasts a reload, and each tab has its own. A browser may bring those back when it reopens a closed tab or restores its tabs, and **New job** clears them. If the browser won't save, a notice says so, and a reload goes back to what was last saved, even after **New job**.
- A sheet's date is the day on which it was last opened.
- No drawing is to scale: thickness, gaps and small flanges are enlarged, so a narrow floor can look wider than a longer lip.

## The code

In site/src, `rules/` has the shop, the arithmetic and the claims, with no vars or views. Its `fit.stet`, `seals.stet`, `branches.stet`, `sizes.stet`, `depths.stet` and `trims.stet` have the main promises, and `formulas.stet` is only for proofs. `visit.stet` has the state, `form/` the steps, `drawing/` the cross-section and `sheet/` the job sheet. The script in test/ checks where Chromium draws each character of a name or a note.

The page uses Stet's look, icons, dialog and data table. It leaves out tabs, since the steps are a sequence that's unlocked in order and kept in the address. It leaves out tooltips, since a tablet has no hover, and toasts, since a problem has to stay in view until it's solved. It leaves out zoomable, since the drawings already enlarge their small parts and have to read on paper.
