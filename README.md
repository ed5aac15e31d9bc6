# Get It Bent to Fit

A form for the tablet on a sheet metal shop's counter. The customer says what their piece has to do (cap a wall, line a recess or guard a corner) and measures only the thing that they already have. A cross-section shows the metal hugging it, and the last step is a job sheet to print, with inside and outside dimensions, bends and the flat blank.

Type lengths as they come off a tape: `7 5/8`, `7.625`, `8 ft 6` or `194 mm`. The row of steps goes back to any earlier answer, and **New job** clears the form for the next customer.

It's written in Stet, whose pages are experimental, and it has only been tried in Chromium. There's no server. These commands need Node 22.15 or later.

    stet run --watch    # serves the page, and prints its address
    stet test           # runs the tests, some of them in Chromium
    stet prove          # proves the claims
    stet release        # writes the site to site/dist

## Questions for the owner

- **Do the shop's figures match yours?** The stocks, radii, K-factors and limits in [shop.stet](site/src/rules/shop.stet) are invented. Check them against test bends before cutting metal.
- **How deep a channel can your tooling reach?** No limit is set, so a very deep, narrow cap or liner gets a sheet.
- **Should long runs lap?** A run over 10 ft is made in equal sections that butt together, with nothing added for a lap.
- **Should a finish count toward the fit?** Here it adds no thickness.

## The rules that it keeps

**Thickness never changes the fit.** A piece is laid out by the face that touches the customer's object, and the thickness is added on the other side. These are proved for every size and stock:

- A cap is 1/8 in wider inside than its wall, and grows outward.
- A liner is narrower outside than its opening by the clearance on each side, and grows inward. It ends flush, or with lips it clears the floor.
- A guard's face against the walls is as wide as was asked.
- The lengths that were read from those answers are the job's, and the sheet's flanges have the job's sizes.

**Answers on an abandoned branch stay off the sheet, and come back.** It's proved that the job doesn't depend on another purpose's answers, or on a finish, color, drip size or lip size that no longer applies. It's also proved that taking a branch changes no other answer, and that answers given elsewhere leave those alone. That each metal remembers its thickness is only tested.

**A flange too short to bend blocks the sheet, and the page says what would work.** It's proved that a job gets a sheet exactly when every flange is long enough, the blank is at most 48 in across and the piece is at least 2 in long. It's proved that each fix on offer clears its problem, causes no new one, and never changes the size of the customer's object. That the right flange is named, that the useful fixes are found, and that the size in the advice is the least that works, are only tested.

**The sheet adds up.** It's proved that the flat blank is the outside dimensions less the deductions, and that a long run's sections fit the brake and total no more than the run.

The rest is only tested: reading typed lengths, the bend allowances (against the usual formulas), the bend marks, the sizes of a cap's legs and drip edges and of a liner's lips, saving, and everything that the page draws or says. A proof doesn't cover a call that panics.

## Other things that you'd notice

- The object's own sizes start blank, so that no default is taken for a measurement. How much of it to cover has a default.
- A bare number is in inches. `75/8` is refused, since it's probably `7 5/8` with the space missed.
- A problem shows as soon as the object is measured, but only blocks the last step, since a later choice of metal may solve it.
- A liner is open at both ends, and has its clearance there too.
- Answers outlast a reload, but not the tab's closing. Each tab has its own, and past jobs aren't kept.
- No drawing is to scale: thickness, gaps and small flanges are enlarged.

## The code

In site/src, `rules/` has the shop, the arithmetic and the claims, with no vars or views. `visit.stet` has the state, `form/` the steps, `drawing/` the cross-section and `sheet/` the job sheet.

The page uses Stet's look, icons, dialog and data table. It leaves out tabs, since the steps are a sequence that's unlocked in order and kept in the address. It leaves out tooltips, since a tablet has no hover, and toasts, since a problem has to stay in view until it's solved. It leaves out zoomable, since the drawings already enlarge their small parts and have to read on paper.
