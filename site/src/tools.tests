import shading { vec2 }

test "a drag leaves evenly spaced dabs, and none past its end" {
  start = Dab { tool: :inject, at: vec2(10, 5), ink: :jade }
  expect start.trail_to(vec2(10, 69))
    == [Dab { ..start, at: vec2(10, 31) }, Dab { ..start, at: vec2(10, 57) }]
  expect start.trail_to(start.at).is_empty()
}
