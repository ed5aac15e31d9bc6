// The job sheet itself, as it's shown and printed.
import locale
import ../form/edge_note { EdgeNote }
import ../rules/inches { in_decimal }
import ../rules/job_sheet { JobSheet }
import ./blank_drawing { BlankDrawing }
import ./profile_drawing { ProfileDrawing }
import ./tables { BendTable, FlangeTable }
import ./wording

pub view Paper(sheet: JobSheet) {
  var today = locale.local_date(Clock.now())

  <article>
    <header>
      <h2>{wording.title(sheet.job.piece)}</h2>
      <p class="customer">{sheet.job.customer.trim()}</p>
      if @today is some(day) { <p>{locale.date(day)}</p> }
    </header>
    <Facts sheet={sheet}/>
    <div class="fit">
      <p class="hold">{wording.hold(sheet)}</p>
      <p class="measured">{wording.as_measured(sheet.job)}</p>
    </div>
    <EdgeNote job={sheet.job}/>
    <div class="halves">
      <section>
        <h3>"Profile"</h3>
        <ProfileDrawing layout={sheet.piece}/>
        <FlangeTable layout={sheet.piece}/>
      </section>
      <section>
        <h3>"Flat blank"</h3>
        <BlankDrawing layout={sheet.piece} length={sheet.sections.length}/>
        <BendTable layout={sheet.piece}/>
      </section>
    </div>
    if not sheet.job.note.is_blank() {
      <p class="note"><strong>"Note: "</strong>{sheet.job.note.trim()}</p>
    }
    <p class="small-print">
      "Sizes are in inches, and the drawings aren't to scale. The profile's lines are outside sizes. "
      "Inside and outside run to the sharp corner on that side of each bend. "
      "Lay the blank with the side that shows facing up, and mark from the edge of A to the middle "
      "of each bend. Radii are inside, and the K-factor is {sheet.job.stock.metal.k_factor}. "
      "The blank is the outside sizes less the deductions."
    </p>
    <div class="signatures"><p>"Customer: sizes checked"</p><p>"Cut by"</p><p>"Bent by"</p></div>
  </article>
}

view Facts(sheet: JobSheet) {
  (job, sections) = (sheet.job, sheet.sections)

  <dl>
    <div>
      <dt>"Material"</dt>
      <dd>{job.stock.label()}</dd>
      <dd class="detail">"{in_decimal(job.stock.thickness)} thick"</dd>
    </div>
    <div>
      <dt>"Flat blank length"</dt>
      <dd>{in_decimal(sheet.piece.blank_length)}</dd>
      <dd class="detail">"by {in_decimal(sections.length)} along the bends"</dd>
    </div>
    <div>
      <dt>"Make"</dt>
      <dd>{sheet.blank_count().with_noun("piece", "pieces")}</dd>
      if sections.count > 1 {
        <dd class="detail">"{sections.count} butt together for each run"</dd>
      }
    </div>
    <div>
      <dt>"Use"</dt>
      <dd>{wording.finish(job.setting)}</dd>
    </div>
  </dl>
}
