import random { Rng }
import ./grading { Draft, compile }
import ./helpers/plain { has_overlap, has_slit_outside }
import ./helpers/sketches { Spot, moved, outline_in, partway, plus, sketch }
import ./helpers/tracks { Track, any_sketch_of, with_more_points }
import ./problem { Place }

// A slit that lies along the hem, from 100 to its tip, point 2, at 300.
fn slit_along_hem() -> Draft {
  slit = [(100.0, 0.0), (300.0, 0.0), (100.0, 0.0)]
  rest = [(150.0, 0.0), (160.0, 0.0), (170.0, 0.0), (400.0, 0.0), (400.0, 200.0), (0.0, 200.0)]
  sketch([(0.0, 0.0)][..] + slit + rest)
}

test "a slit that was drawn along its edge can swing into the cloth, but not out of it" {
  draft = moved(slit_along_hem(), [2], 0, each(-1.0, -50.0))
  expect outline_in("L", draft) fails :crosses_itself(Place { piece: "sketch", .. })
  expect outline_in("S", draft) succeeds
}

test "nor can the edge draw back from a short stretch of it" {
  expect outline_in("L", moved(slit_along_hem(), [5], 0, 2)) fails :crosses_itself(_)
}

test "it can slide along the edge, but not past the corner" {
  expect outline_in("L", moved(slit_along_hem(), [2], 20, 0)) succeeds
  expect outline_in("L", moved(slit_along_hem(), [2], 102, 0)) fails :crosses_itself(_)
}

test "a near repeat at the slit's mouth doesn't hide it" {
  slit = [(99.95, 0.0), (100.0, 0.0), (300.0, 0.0), (100.0, 0.0)]
  outline = [(0.0, 0.0)][..] + slit + [(400.0, 0.0), (400.0, 200.0), (0.0, 200.0)]
  expect outline_in("L", moved(sketch(outline, [2, 3, 4]), [3], -50, -100)) fails :crosses_itself(_)
}

test "nor does a short step that shrinks to one, at the corner that draws back from its tip" {
  slit = [(0.0, 0.0), (40.0, 0.0), (10.0, 0.0)]
  outline = slit[..] + [(39.8, 0.0), (40.0, 0.0), (40.0, 40.0), (0.0, 40.0)]
  draft = moved(sketch(outline, [0, 1, 2, 4, 5]), [4], -20, 0)
  expect outline_in("L", draft) fails :crosses_itself(_)
}

test "a spike that was drawn with no width can swing and grow, even in line with an edge" {
  outline = [(0.0, 0.0), (120.0, 0.0), (100.0, 0.0), (100.0, 100.0), (0.0, 100.0)]
  draft = moved(sketch(outline), [1], each(2, 50), 0)
  expect outline_in("L", draft) succeeds

  spike = [(0.0, 0.0), (50.0, 0.0), (90.0, -2.0), (50.0, 0.0), (100.0, 0.0), (0.0, 100.0)]
  expect outline_in("L", moved(sketch(spike, [1, 2, 3]), [2], 0, -30)) succeeds
}

test "a slit that leaves its edge smoothly can open, though that bares a very sharp point" {
  // The cloth under it is too thin to find for over a millimeter.
  leg = List.filled_by(201, n => (100.0 + F64(n), F64(n * n) / 800.0))
  outline = [(0.0, 0.0)][..] + leg + leg.reversed()[1..] + [(400.0, 0.0), (200.0, 200.0)]
  expect outline_in("L", moved(sketch(outline, [0, 1, 201, 401]), [1], 0, 5)) succeeds
}

fn any_grid_spot(edit rng: Rng) -> Spot { (5.0 * F64(rng.below(5)), 5.0 * F64(rng.below(5))) }

// A square with a few slits, forks, holes and darts. Their points are on a small grid, so they
// often touch each other and the edges, or lie along them.
fn any_cut_square(edit rng: Rng) -> List<Spot> {
  var outline: List<Spot> = [(0.0, 0.0), (20.0, 0.0), (20.0, 20.0), (0.0, 20.0)]
  for _ in 0..1 + rng.below(3) {
    at = rng.below(outline.size)
    (from, a, b) = (outline[at], any_grid_spot(edit rng), any_grid_spot(edit rng))
    middle = partway(from, outline[(at + 1) % outline.size], 0.5)
    cuts = [[a, from][..], [middle, a, middle], [a, b, a, from], [a, b, from], [a]]
    outline = outline[..at + 1] + cuts[rng.below(cuts.size)] + outline[at + 1..]
  }

  outline
}

// One or two places move, with some or all of the points that were drawn there.
fn any_grading(edit rng: Rng, drawn: [Spot]) -> List<Spot> {
  var graded = copy drawn
  for _ in 0..1 + rng.below(2) {
    (chosen, is_all) = (rng.below(drawn.size), rng.below(2) == 0)
    (x, y) = (1.5 * F64(rng.below(7) - 3), 1.5 * F64(rng.below(7) - 3))
    for point, edit place in graded {
      if point == chosen or (is_all and drawn[point] == drawn[chosen]) { place = plus(place, x, y) }
    }
  }

  graded
}

test "no size gains an overlap or a slit outside the cloth, however its parts were drawn touching" (
  seed: u64,
) {
  var rng = random.new(seed)
  for _ in 0..10 {
    drawn = any_cut_square(edit rng)
    graded = any_grading(edit rng, drawn)
    plain =
      List.filled_by(drawn.size, point => Track { drawn: drawn[point], graded: graded[point] })
    tracks = with_more_points(edit rng, plain)
    draft = any_sketch_of(edit rng, tracks)
    _ = compile(draft).size("L") catch _ { continue }
    if has_overlap(drawn, 0.01) or has_slit_outside(drawn, 0.2) { continue }

    expect not has_overlap(graded, 1.0)
    expect not has_slit_outside(graded, 1.0)
  }
}
