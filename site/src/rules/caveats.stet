// What has to be added to a remedy about the job's strap and end plate.
import ./inches { longest_length }
import ./job { Job, Joints, Snag }
import ./remedies { Remedy, remedy_for }

pub type Fitting = strap | plate

pub type Caveat =
  // A remedy counts on other short parts being lengthened, and this would block until they are.
  | still_blocks(Fitting)
  // The remedy would be different without this, and the customer can do without it.
  | allowed_for(Fitting)
  // A short run has no joints, but its remedy takes in the runs that do.
  | strap_blocks_a_long_run

// `joints` is what the customer would have if the run were long enough to have any.
pub fn caveats_for(job: Job, snag: Snag, remedy: Remedy, joints: Joints) -> List<Caveat> {
  var caveats = Fitting.all.filter_map(fitting => caveat_about(fitting, job, snag, remedy))
  if snag == :short_run and is_blocked_by(Job { ..job, run: longest_length, joints }, :strap) {
    caveats.push(:strap_blocks_a_long_run)
  }

  caveats
}

fn caveat_about(fitting: Fitting, job: Job, snag: Snag, remedy: Remedy) -> Caveat? {
  without = match fitting {
    :strap => Job { ..job, joints: :butted }
    :plate => Job { ..job, ends: :both_open }
  }

  if without == job { return none }
  if remedy.outcomes.any(it => is_blocked_by(it, fitting)) { return :still_blocks(fitting) }
  if without.snags().has(snag) and remedy_for(without, snag).finding == remedy.finding {
    return none
  }

  :allowed_for(fitting)
}

fn is_blocked_by(job: Job, fitting: Fitting) -> Bool {
  job.snags().any(snag => fitting_of(snag) == fitting)
}

table fitting_of(snag: Snag) -> Fitting? {
  :short_strap_flange(_) or :deep_strap or :wide_strap => :strap
  :small_plate => :plate
  _            => none
}
