import shading { vec2 }

const dogleg = Route([vec2(0, 0), vec2(40, 0), vec2(40, 80)])

test "a route is followed around its corners, and stops at its ends" {
  expect dogleg.length == 120
  expect dogleg.at(20) == vec2(20, 0) and dogleg.at(60) == vec2(40, 20)
  expect dogleg.at(-5) == vec2(0, 0) and dogleg.at(500) == vec2(40, 80)
  expect dogleg.reversed().at(20) == vec2(40, 60)
}

test "traffic keeps to the right" {
  expect dogleg.stance(20, 3) == Stance { at: vec2(20, 3), heading: vec2(1, 0) }
}
