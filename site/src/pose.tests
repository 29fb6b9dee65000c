import ./ink { free_edge }
import ./leaf

fn edge(step: Step) -> F64 { free_edge(poses[step].outline) }

fn squash(step: Step) -> F64 {
  poses[step].ink_transform.cut(' ').1?.strip_suffix(")")?.to_float() else panic("no scale")
}

test "an upright flap and a hanging one are seen whole, on either side of the hinge" {
  (upright, hanging) = (step_at(0.0), step_at(leaf.hanging))
  expect (edge(upright), edge(hanging)) == (-40.0, 40.0)
  for step in [upright, hanging] {
    expect (poses[step].ink_transform, poses[step].ink_opacity) == ("scale(1 1)", 1.0)
  }
}

test "a flap's ink is squashed with it, and its front is seen just while it's above the hinge" {
  for step in 0..=steps {
    expect (squash(step) * 40.0).is_near(edge(step).abs(), 0.1)
    expect shows_front(step) == (edge(step) < 0.0)
  }
}
