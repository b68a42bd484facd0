import random
import ./helpers/plain { plain_winding }
import ./helpers/sketches { spot_of }

test "the winding around a point agrees with adding up angles" (seed: u64) {
  // On a small grid, the point is often level with several corners.
  var rng = random.new(seed)
  outline = List.filled_by(1 + rng.below(20), _ => Point { x: rng.below(7), y: rng.below(7) })
  tree = StepTree.new(outline)
  for _ in 0..20 {
    point = Point { x: rng.below(9) - 1, y: rng.below(9) - 1 }
    dot = Step { from: point, to: point }
    if List.filled_by(outline.size, start => tree.step(start)).any(step => step.touches(dot)) {
      continue
    }

    expect tree.winding_around(point) == plain_winding(outline.map(spot_of), spot_of(point))
  }
}
