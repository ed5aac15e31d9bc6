// The step about a cap's or a liner's ends, and the joints between its sections.
import ../rules/job { Ends, Joints }
import ../visit
import ./choice { Choice, Choices }
import ./water_note { WaterNote }

pub view JointsStep() {
  job = visit.given.job() else return

  <Choices legend="Ends">
    for ends in Ends.all {
      <Choice
        group="ends"
        label={ends.label}
        blurb={
          if ends.plates == 0 {
            "No end plates"
          } else {
            ends.plates.with_noun("end plate", "end plates")
          }
        }
        is_chosen={job.ends == ends}
        on.choose={visit.give(:ends(ends))}
      />
    }
  </Choices>
  if job.has_joints() {
    <Choices legend="Joints, since it's too long to make in one piece">
      for joints in Joints.all {
        <Choice
          group="joints"
          label={joints.label}
          blurb={joints.blurb}
          is_chosen={job.joints == joints}
          on.choose={visit.give(:joints(joints))}
        />
      }
    </Choices>
  }
  <div role="status"><WaterNote job={job}/></div>
}
