import ./lesson { take_every_step }
import ./loom
import ./pattern { Pattern }

test "an invented figure can be juggled, and has plenty of passing" (seed: u32) {
  var rng = random.new(seed)
  var pattern = Pattern.cascade(), lesson = loom.weave(routes(edit rng))
  take_every_step(edit lesson, edit pattern)
  expect pattern.throws == lesson.goal
  expect pattern.throws.count(throw => throw.is_pass()) >= 90
}
