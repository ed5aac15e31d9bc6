import ../rules/questions { Purpose }

fn span(scene: Scene, name: Str) -> (F64, F64) {
  callout =
    scene.callouts.first_where(it => it.text.starts_with(name)) else panic("no such callout")
  (callout.from.x, callout.to.x)
}

fn is_within(inner: (F64, F64), outer: (F64, F64)) -> Bool { outer.0 < inner.0 < inner.1 < outer.1 }

fn scene_of(answers: Answers) -> Scene {
  Scene(sketch(answers) else panic("nothing to draw"), answers)
}

test "a wall is drawn within its cap's inside, and that within its outside" (chosen: Answers) {
  scene = scene_of(chosen.after(:purpose(:cap)).after(:measure(:wall_width, "8")))
  expect is_within(span(scene, "Wall"), span(scene, "Inside"))
  expect is_within(span(scene, "Inside"), span(scene, "Outside"))
}

test "a liner's inside is drawn within its outside, and that within its opening" (chosen: Answers) {
  scene = scene_of(chosen.after(:purpose(:liner)).after(:measure(:opening, "8")))
  expect is_within(span(scene, "Inside"), span(scene, "Outside"))
  expect is_within(span(scene, "Outside"), span(scene, "Opening"))
}

test "there's a picture whatever has been typed" (chosen: Answers, purpose: Purpose) {
  expect not scene_of(chosen.after(:purpose(purpose))).profile.outline().contains("NaN")
}
