// The job sheet itself, as it's shown and printed.
import locale
import time
import ../form/edge_note { EdgeNote }
import ../form/water_note { WaterNote }
import ../rules/inches { Inches, in_decimal }
import ../rules/job { Job }
import ../rules/job_sheet { JobSheet }
import ../rules/layout { Layout }
import ../rules/shop { strap_length }
import ./blank_drawing { BlankDrawing, PlateBlankDrawing }
import ./letters { PlateFlange }
import ./profile_drawing { ProfileDrawing }
import ./tables { BendTable, FlangeTable, PartTable, bend_rows, tab_rows }
import ./typed_text { TypedText }
import ./wording

pub view Paper(sheet: JobSheet) {
  <article>
    <PiecePart sheet={sheet}/>
    <StrapPart sheet={sheet}/>
    <PlatePart sheet={sheet}/>
    if not sheet.job.note.is_blank() {
      <p class="note"><strong>"Note: "</strong><TypedText text={sheet.job.note.trim()}/></p>
    }
    <p class="small-print">
      "Sizes are in inches, and the drawings aren't to scale. The profile's lines are outside sizes. "
      "Inside and outside run to the sharp corner on that side of each bend. "
      "Lay the blank with the side that shows facing up, and mark from the edge of A to the middle "
      if sheet.plate is none { "of each bend. " } else { "of each bend, except on an end plate. " }
      "Radii are inside, and the K-factor is {sheet.job.stock.metal.k_factor}. "
      "The blank is the outside sizes less the deductions."
    </p>
    <div class="signatures"><p>"Customer: sizes checked"</p><p>"Cut by"</p><p>"Bent by"</p></div>
  </article>
}

view PiecePart(sheet: JobSheet) {
  var today = locale.local_date(Clock.now())

  <section class="part piece">
    <Header title={wording.title(sheet.job.piece)} job={sheet.job} date={@today}/>
    if sheet.job.piece is not :guard(_) {
      <div class="summary">
        <PartTable sheet={sheet}/>
        <p class="joints">{wording.joints_and_ends(sheet)}</p>
        <WaterNote job={sheet.job}/>
      </div>
    }
    <Facts
      job={sheet.job}
      across={sheet.piece.blank_length}
      along="{wording.section_lengths(sheet.sections)} along the bends"
      counts={wording.pieces_to_cut(sheet)}
      detail={wording.sections_in_a_run(sheet.sections)}
    />
    <div class="fit">
      <p class="hold">{wording.hold(sheet)}</p>
      <p class="measured">{wording.as_measured(sheet.job)}</p>
    </div>
    <EdgeNote job={sheet.job}/>
    <Figures layout={sheet.piece} length={wording.section_lengths(sheet.sections)}/>
  </section>
}

view StrapPart(sheet: JobSheet) {
  strap = sheet.strap else return

  <section class="part strap">
    <Header title="Joint strap" job={sheet.job}/>
    <Facts
      job={sheet.job}
      across={strap.blank_length}
      along="{in_decimal(strap_length)} along the bends"
      counts={[sheet.strap_count().with_noun("strap", "straps")]}
      detail="1 for each gap"
    />
    <div class="fit">
      <p class="hold">{wording.hold_strap(sheet)}</p>
      <p>"It lies {wording.seat(sheet.job.piece)}."</p>
    </div>
    <Figures layout={strap} length="{strap_length}"/>
  </section>
}

view PlatePart(sheet: JobSheet) {
  plate = sheet.plate else return

  <section class="part plate">
    <Header title="End plate" job={sheet.job}/>
    <Facts
      job={sheet.job}
      across={plate.across.blank_length}
      along={in_decimal(plate.down.blank_length)}
      counts={[sheet.plate_count().with_noun("plate", "plates")]}
      detail="1 for each closed end"
    />
    <div class="fit">
      <p class="hold">{wording.hold_plate(sheet)}</p>
      <p>
        "Its tabs lie {wording.seat(sheet.job.piece)}. Mark each bend from its own tab's edge, "
        "and notch out the two corners between tabs to the marks."
      </p>
    </div>
    <div class="halves">
      <section>
        <h3>"From above"</h3>
        <ProfileDrawing layout={plate.across} label="The bent plate, seen from above"/>
      </section>
      <section>
        <h3>"From the side"</h3>
        <ProfileDrawing
          layout={plate.down}
          label="The bent plate, seen from the side"
          first_letter={Int(PlateFlange.third_tab)}
        />
      </section>
      <section>
        <h3>"Flat blank"</h3>
        <PlateBlankDrawing plate={plate}/>
      </section>
      <section class="stack">
        <FlangeTable flanges={PlateFlange.all.map(flange => flange.row_in(plate))}/>
        <BendTable rows={tab_rows(plate)}/>
      </section>
    </div>
  </section>
}

// Every part has the name, since each may be printed on a page of its own.
view Header(title: Str, job: Job, date: time.Date? = none) {
  <header>
    <h2>{title}</h2>
    <p class="customer"><TypedText text={job.customer.trim()}/></p>
    if date is some(day) { <p>{locale.date(day)}</p> }
  </header>
}

view Facts(job: Job, across: Inches, along: Str, counts: [Text], detail: Str) {
  <dl>
    <div>
      <dt>"Material"</dt>
      <dd>{job.stock.label()}</dd>
      <dd class="detail">"{in_decimal(job.stock.thickness)} thick"</dd>
    </div>
    <div>
      <dt>"Flat blank length"</dt>
      <dd>{in_decimal(across)}</dd>
      <dd class="detail">"by {along}"</dd>
    </div>
    <div>
      <dt>"Make"</dt>
      for count in counts { <dd>{count}</dd> }
      if not detail.is_empty() { <dd class="detail">{detail}</dd> }
    </div>
    <div>
      <dt>"Use"</dt>
      <dd>{wording.finish(job.setting)}</dd>
    </div>
  </dl>
}

view Figures(layout: Layout, length: Str) {
  <div class="halves">
    <section>
      <h3>"Profile"</h3>
      <ProfileDrawing layout={layout} label="The bent piece, seen from its end"/>
      <FlangeTable flanges={layout.flanges}/>
    </section>
    <section>
      <h3>"Flat blank"</h3>
      <BlankDrawing layout={layout} length={length}/>
      <BendTable rows={bend_rows(layout)}/>
    </section>
  </div>
}
