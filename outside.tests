import random { Rng }
import ./grading { compile }
import ./helpers/plain { has_overlap, has_slit_outside }
import ./helpers/sketches { Spot, moved, outline_in, partway, plus, sketch }
import ./helpers/tracks { Track, any_sketch_of, with_more_points }

test "a spike that was drawn with no width can swing and grow, even in line with an edge" {
  outline = [(0.0, 0.0), (120.0, 0.0), (100.0, 0.0), (100.0, 100.0), (0.0, 100.0)]
  draft = moved(sketch(outline), [1], each(2, 50), 0)
  expect outline_in("L", draft) succeeds

  spike = [(0.0, 0.0), (50.0, 0.0), (90.0, -2.0), (50.0, 0.0), (100.0, 0.0), (0.0, 100.0)]
  expect outline_in("L", moved(sketch(spike, [1, 2, 3]), [2], 0, -30)) succeeds
}

fn any_grid_spot(edit rng: Rng) -> Spot { (5.0 * F64(rng.below(5)), 5.0 * F64(rng.below(5))) }

// A square with a few slits, forks, holes and darts. Their points are on a small grid, so they
// often touch each other and the edges, or lie along them.
fn any_cut_square(edit rng: Rng) -> List<Spot> {
  var outline: List<Spot> = [(0.0, 0.0), (20.0, 0.0), (20.0, 20.0), (0.0, 20.0)]
  for _ in 0..1 + rng.below(3) {
    at = rng.below(outline.size)
    (from, a, b) = (outline[at], any_grid_spot(edit rng), any_grid_spot(edit rng))
    middle = partway(from, outline[(at + 1) % outline.size], 0.5)
    cuts = [[a, from][..], [middle, a, middle], [a, b, a, from], [a, b, from], [a]]
    outline = outline[..at + 1] + cuts[rng.below(cuts.size)] + outline[at + 1..]
  }

  outline
}

// One or two places move, with some or all of the points that were drawn there.
fn any_grading(edit rng: Rng, drawn: [Spot]) -> List<Spot> {
  var graded = copy drawn
  for _ in 0..1 + rng.below(2) {
    (chosen, is_all) = (rng.below(drawn.size), rng.below(2) == 0)
    (x, y) = (1.5 * F64(rng.below(7) - 3), 1.5 * F64(rng.below(7) - 3))
    for point, edit place in graded {
      if point == chosen or (is_all and drawn[point] == drawn[chosen]) { place = plus(place, x, y) }
    }
  }

  graded
}

test "no size gains an overlap or a slit outside the cloth, however its parts were drawn touching" (
  seed: u64,
) {
  var rng = random.new(seed)
  for _ in 0..10 {
    drawn = any_cut_square(edit rng)
    graded = any_grading(edit rng, drawn)
    plain =
      List.filled_by(drawn.size, point => Track { drawn: drawn[point], graded: graded[point] })
    tracks = with_more_points(edit rng, plain)
    draft = any_sketch_of(edit rng, tracks)
    _ = compile(draft).size("L") catch _ { continue }
    if has_overlap(drawn, 0.01) or has_slit_outside(drawn, 0.2) { continue }

    expect not has_overlap(graded, 1.0)
    expect not has_slit_outside(graded, 1.0)
  }
}
