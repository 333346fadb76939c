import shading { vec2 }

test "a sketch has each branch once, in the order that they were touched" {
  var sketch = Sketch()
  for branch in [Branch.wharf, :wharf, :central, :highgate, :wharf] {
    sketch.touch(circus(branch).center)
  }

  sketch.touch(circus(:foundry).gate() - vec2(0, 5))
  sketch.touch(vec2(0, 0))
  expect sketch.stops == [:wharf, :central, :highgate]
}

expect toggle_stop([:wharf, :central], :foundry) == [:wharf, :central, :foundry]
expect toggle_stop([:wharf, :central], :wharf) == [:central]
