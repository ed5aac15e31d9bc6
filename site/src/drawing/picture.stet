// The cheerful cross-section of the metal hugging the customer's object.
import ../rules/answers { Answers }
import ../rules/bending { Part }
import ../rules/job { Snag }
import ../rules/questions { Purpose }
import ./colors { piece_color }
import ./point { path_through }
import ./scene { Callout, Scene, sketch }
import ./scenery { Backdrop, Smile, Texture, texture_fill }

pub view Picture(answers: Answers, is_labeled: Bool = true) {
  purpose = answers.purpose else return
  job = sketch(answers) else return
  shown = Scene(job, answers)
  callouts = if is_labeled { shown.callouts } else { [] }
  snags = answers.snags()

  <svg
    class="picture"
    viewBox="0 0 {scene.width} {scene.height}"
    role="img"
    aria-label={describe(purpose, callouts)}
  >
    <Backdrop place={answers.place} light={shown.light}/>
    <Texture purpose={purpose}/>
    <path class="object" d="{path_through(shown.object)} Z" fill={texture_fill(purpose)}/>
    <Smile at={shown.smile} is_worried={not snags.is_empty()}/>
    for face in shown.profile.faces if is_in_trouble(face.flange.part, snags) key face.flange.name {
      <path class="trouble" d={path_through([face.from, face.to])}/>
    }
    <path class="metal" d={shown.profile.outline()} fill={piece_color(job)}/>
    for i, callout in callouts key i { <CalloutLine callout={callout}/> }
    for i, callout in callouts key i { <CalloutLabel callout={callout}/> }
  </svg>
}

fn is_in_trouble(part: Part, snags: [Snag]) -> Bool {
  snags.has(:short_flange(part)) or (part is :leg | :side and snags.has(:deep_channel))
}

fn describe(purpose: Purpose, callouts: [Callout]) -> Text {
  (["Cross-section of your {purpose.name}"] + callouts.map(callout => callout.text)).join(". ")
}

pub view CalloutLine(callout: Callout) {
  (from, to) = (callout.from.plus(callout.offset), callout.to.plus(callout.offset))
  line = path_through([from, to])

  <g class="is-{callout.kind.name}">
    <path class="leader" d="{path_through([callout.from, from])} {path_through([callout.to, to])}"/>
    <path class="rule" d={line}/>
    if callout.kind == :tape {
      <path class="blade" d={line}/>
      <path class="marks" d={line}/>
    } else {
      <circle cx={from.x} cy={from.y} r="4.5"/>
      <circle cx={to.x} cy={to.y} r="4.5"/>
    }
  </g>
}

pub view CalloutLabel(callout: Callout) {
  middle = callout.from.halfway_to(callout.to).plus(callout.offset).plus(callout.label_shift)
  half_width = F64(callout.text.size) * 4.1 + 10.0
  x = middle.x.clamp(half_width + 4.0, scene.width - half_width - 4.0)

  <g class="is-{callout.kind.name}">
    <rect x={x - half_width} y={middle.y - 14.0} width={half_width * 2.0} height="28" rx="14"/>
    <text x={x} y={middle.y + 5.5}>{callout.text}</text>
  </g>
}
