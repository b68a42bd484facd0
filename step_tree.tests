import math { tau }
import random

// Adds up the angle that each step sweeps, which isn't how the code does it.
fn plain_winding(outline: [Point], point: Point) -> Int {
  var swept = 0.0
  for start in 0..outline.size {
    step = step_at(outline, start)
    (a, b) = (Step { from: point, to: step.from }, Step { from: point, to: step.to })
    swept += F64(Int(a.cross(b))).atan2(F64(Int(a.dot(b))))
  }

  (swept / tau).round().to_int() else panic("too many turns")
}

test "the winding around a point agrees with adding up angles" (seed: u64) {
  // On a small grid, the point is often level with several corners.
  var rng = random.new(seed)
  outline = List.filled_by(1 + rng.below(20), _ => Point { x: rng.below(7), y: rng.below(7) })
  tree = StepTree.new(outline)
  for _ in 0..20 {
    point = Point { x: rng.below(9) - 1, y: rng.below(9) - 1 }
    dot = Step { from: point, to: point }
    if List.filled_by(outline.size, start => tree.step(start)).any(step => step.touches(dot)) {
      continue
    }

    expect tree.winding_around(point) == plain_winding(outline, point)
  }
}
