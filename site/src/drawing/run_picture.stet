// The cheerful picture of a whole run from the side, with its sections, straps and end plates.
import ../rules/answers { Answers }
import ../rules/inches { on_tape }
import ../rules/job_sheet { sections_for }
import ./colors { piece_color }
import ./picture { CalloutLabel, CalloutLine }
import ./point { Point }
import ./scene { Callout }
import ./scenery { Backdrop, Smile, Texture, texture_fill }

// The box that the metal fills.
const left = 50.0
const right = 550.0
const top = 190.0
const depth = 70.0

// Straps and plates are of the job's metal too, but are picked out in color.
const strap_color: Literal = "#3fc9b0"
const plate_color: Literal = "#b98af0"

data Kind { noun: Text, count: Int, color: Literal }

fn Kind.label(self) -> Text { @count.with_noun(@noun, "{@noun}s") }

pub view RunPicture(answers: Answers) {
  purpose = answers.purpose else return
  job = answers.job() else return
  count = if job.has_joints() { sections_for(job).count } else { 1 }
  straps = if job.has_straps() { count - 1 } else { 0 }
  pitch = (right - left) / F64(count)
  kinds = [
    Kind { noun: "section", count, color: piece_color(job) },
    Kind { noun: "strap", count: straps, color: strap_color },
    Kind { noun: "end plate", count: job.ends.plates, color: plate_color },
  ].filter(kind => kind.count > 0)
  tape = Callout {
    kind: :tape,
    text: "{if purpose == :cap { "Wall" } else { "Recess" }} {on_tape(job.run)}",
    from: Point(left, top + depth),
    to: Point(right, top + depth),
    offset: Point(0.0, 50.0),
  }

  // Straps and plates stand proud of a cap, and sit within a liner.
  (y, height) = if purpose == :cap { (top - 7.0, depth + 7.0) } else { (top, depth - 7.0) }
  overhang = if purpose == :cap { 7.0 } else { 0.0 }

  <svg
    class="run"
    viewBox="0 0 {scene.width} {scene.height}"
    role="img"
    aria-label="Your {purpose.name} from the side: {kinds.map(kind => kind.label()).join(", ")}"
  >
    <Backdrop place={answers.place} light={Point(54.0, 52.0)}/>
    <Texture purpose={purpose}/>
    <path
      class="object"
      d={if purpose == :cap { wall() } else { recess() }}
      fill={texture_fill(purpose)}
    />
    <Smile at={Point(300.0, 385.0)} is_worried={not answers.snags().is_empty()}/>
    for i in 0..count {
      <rect
        class="section"
        x={left + pitch * F64(i)}
        y={top}
        width={pitch}
        height={depth}
        rx="3"
        fill={piece_color(job)}
      />
    }
    for i in 1..=straps {
      <rect
        class="strap"
        x={left + pitch * F64(i) - 13.0}
        y={y}
        width="26"
        height={height}
        rx="4"
        fill={strap_color}
      />
    }
    for i in 0..job.ends.plates {
      x = if i == 0 { left - overhang } else { right + overhang - 16.0 }
      <rect class="plate" x={x} y={y} width="16" height={height} rx="4" fill={plate_color}/>
    }
    for i, kind in kinds key i {
      <g class="key" transform="translate({305 + i * 160 - kinds.size * 80} 116)">
        <rect width="150" height="36" rx="18" fill="white"/>
        <circle cx="19" cy="18" r="10" fill={kind.color}/>
        <text x="37" y="24">{kind.label()}</text>
      </g>
    }
    <CalloutLine callout={tape}/>
    <CalloutLabel callout={tape}/>
  </svg>
}

fn wall() -> Text {
  "M{left},{scene.height + 9.0} V{top + 4.0} H{right} V{scene.height + 9.0} Z"
}

fn recess() -> Text {
  "M-9,{top} H{left - 6.0} v{depth} H{right + 6.0} V{top} H{scene.width + 9.0} "
    + "V{scene.height + 9.0} H-9 Z"
}
