import random { Rng }
import ./geometry { max_coordinate }
import ./grading { Draft, Pattern, compile }
import ./helpers/plain { layers_at, plain_winding, stays_away }
import ./helpers/samples { draft_of, even_rule, key, mm, piece_of, points }
import ./helpers/sketches { spot_of }
import ./problem { Place }

fn compiled(outline: [(Int, Int)]) -> Pattern { compile(draft_of([piece_of("panel", outline)])) }

test "a panel with two corners in the wrong order is refused" {
  bow_tie = mm([(0, 0), (300, 0), (60, 600), (240, 600)])
  expect compiled(bow_tie) fails :tangled(Place { piece: "panel", point: 2 | 3 })
  expect compiled(mm([(0, 0), (300, 0), (240, 600), (60, 600)])) succeeds
}

test "an outline that's traced twice is refused" {
  once = mm([(0, 0), (200, 0), (200, 100), (0, 100)])
  expect compiled(once + once) fails :tangled(Place { piece: "panel", .. })
}

// A piece with a slit whose legs overlap by this much at its mouth.
fn crossed_slit(overlap: Int) -> List<(Int, Int)> {
  [(0, 0), (100_000 + overlap, 0)][..] + mm([(100, 60), (100, 0), (200, 0), (200, 100), (0, 100)])
}

test "a slit's legs can be drawn overlapping a little, but not a lot" {
  expect compiled(crossed_slit(400)).size("M").pieces[0].outline == points(crossed_slit(400))
  expect compiled(crossed_slit(10_000)) fails :tangled(Place { piece: "panel", point: 1..=3 })
}

test "a slit can lead to a hole" {
  hole = [(100, 40), (80, 40), (80, 60), (120, 60), (120, 40), (100, 40)]
  outline = mm([(0, 0), (100, 0)][..] + hole + [(100, 0), (200, 0), (200, 100), (0, 100)])
  drawn = piece_of("panel", outline, [key(0, ["right"])])
  pattern = compile(Draft { ..draft_of([drawn]), rules: [even_rule("right", "hip", 10_000, 0)] })
  expect pattern.size("L").pieces[0].outline == points(outline.map(((x, y)) => (x + 10_000, y)))
}

test "a bow tie whose halves cancel out is refused as enclosing nothing" {
  expect compiled(mm([(0, 0), (200, 0), (0, 100), (200, 100)])) fails :no_area("panel")
}

// The same shape, turned, moved, and listed from any start in either direction. Some of its steps
// are finely drawn, and some points repeat. Nothing is rounded, if its coordinates are multiples of
// 25 and its steps run along the axes.
fn disguised(edit rng: Rng, outline: [(Int, Int)]) -> List<(Int, Int)> {
  var path = List<(Int, Int)>()
  for index, from in outline {
    to = outline[(index + 1) % outline.size]
    (x, y) = ((to.0 - from.0) / 25, (to.1 - from.1) / 25)
    most = [0, 0, 3, 40][rng.below(4)]
    shares = [0][..] + List.filled_by(rng.below(most + 1), _ => rng.below(101)).sorted()
    for share in shares {
      path.push((from.0 + 25 * (x * share / 100), from.1 + 25 * (y * share / 100)))
    }
  }

  (cos, sin) = [(25, 0), (0, 25), (24, 7), (20, -15), (-15, 20)][rng.below(5)]
  shift = (rng.below(100_000) - 50_000, rng.below(100_000) - 50_000)
  (start, direction) = (rng.below(path.size), 2 * rng.below(2) - 1)
  List.filled_by(path.size, point => {
    (x, y) = path[(start + direction * point).floor_mod(path.size)]
    (shift.0 + (x * cos - y * sin) / 25, shift.1 + (x * sin + y * cos) / 25)
  })
}

// Whether a block of squares on a millimeter grid is all overlap, for some place in the grid.
fn has_block(is_overlap: [List<Bool>], side: Int) -> Bool {
  for x in 0..is_overlap.size - side + 1 {
    for y in 0..is_overlap.size - side + 1 {
      if is_overlap[x..x + side].all(column => not column[y..y + side].has(false)) { return true }
    }
  }

  false
}

test "on a grid, an overlap 5 mm square is refused, and those 1 mm wide aren't" (seed: u64) {
  var rng = random.new(seed)
  for _ in 0..10 {
    // A walk along the lines of a small grid often retraces itself, and lays three or four layers.
    size = 3 + rng.below(14)
    turns = List.filled_by(3 + rng.below(10), _ => (rng.below(size + 1), rng.below(size + 1)))
    var walk = List<(Int, Int)>()
    for index, (x, y) in turns {
      walk.extend(mm([(x, y), (turns[(index + 1) % turns.size].0, y)]))
    }

    outline = points(walk).map(spot_of)
    layers = List.filled_by(size, x => List.filled_by(size, y => {
      plain_winding(outline, (F64(x) + 0.5, F64(y) + 0.5))
    }))

    cloth = layers.sum(column => column.sum()).sign()
    is_overlap = layers.map(column => column.map(count => count != 0 and count != cloth))
    drawn = disguised(edit rng, walk)
    if cloth == 0 {
      expect compiled(drawn) fails :no_area("panel")
    } else if has_block(is_overlap, 5) {
      expect compiled(drawn) fails :tangled(Place { piece: "panel", .. })
    } else if not has_block(is_overlap, 2) {
      expect compiled(drawn) succeeds
    }
  }
}

// A strap comes round from below, and lies across a long band of cloth, far from any point.
fn any_strap(edit rng: Rng, width: Int) -> List<(Int, Int)> {
  (left, end) = (25 * (1000 + rng.below(1 << rng.below(24))), 500_000_000)
  (right, top) = (left + width, 25 * (1000 + rng.below(20_000)))
  strap = [(end, -50_000), (right, -50_000), (right, top), (left, top), (left, -60_000)]
  rest = [(end + 10_000, -60_000), (end + 10_000, 8000), (0, 8000)]
  disguised(edit rng, [(0, 0), (end, 0)][..] + strap + rest)
}

test "an overlap is found wherever two long steps cross" (seed: u64) {
  var rng = random.new(seed)
  expect compiled(any_strap(edit rng, 5000)) fails :tangled(Place { piece: "panel", .. })
  expect compiled(any_strap(edit rng, 1000)) succeeds
}

test "a draft can have an overlap 2.9 mm wide, but not 3 mm" (seed: u64) {
  var rng = random.new(seed)
  expect compiled(any_strap(edit rng, 3000)) fails :tangled(_)
  expect compiled(any_strap(edit rng, 2900)) succeeds
}

test "narrow overlaps don't add up, however close together they are" (seed: u64) {
  // The hem is a comb of slots, whose sides have each passed through the other by 1 mm.
  var rng = random.new(seed), outline: List<(Int, Int)> = [(0, 0)]
  pitch = 1025 + 25 * rng.below(40)
  for left in 10_000..20_000 by pitch {
    outline.extend([(left + 1000, 0), (left + 1000, 20_000), (left, 20_000), (left, 0)])
  }

  outline.extend(mm([(50, 0), (50, 50), (0, 50)]))
  expect compiled(disguised(edit rng, outline)) succeeds
}

// A finger of cloth comes round from below, and reaches across a band from its hem up to `top`.
fn fingered(top: Int) -> List<(Int, Int)> {
  finger = [(400, -300), (210, -300), (210, top), (200, top), (200, -310), (410, -310)]
  mm([(0, 0), (0, 0), (400, 0)][..] + finger + [(410, 20), (0, 20)])
}

test "a corner of the overlap is named, or else the nearest end of the steps that cross" {
  expect compiled(fingered(each(10, 70))) fails :tangled(Place { point: 5 | 6, .. })
}

test "an overlap can be at the very edge of the range of coordinates" {
  (far, side) = (max_coordinate, each(1, -1))
  once = [(far - 5000, far - 5000), (far, far - 5000), (far, far), (far - 5000, far)]
  expect compiled((once[..] + once).map(((x, y)) => (side * x, side * y))) fails :tangled(_)
}

test "no scribble compiles if a circle 5 mm across fits where it overlaps" (seed: u64) {
  var rng = random.new(seed)
  size = 10_000 << rng.below(5)
  drawn = List.filled_by(4 + rng.below(4), _ => (rng.below(size), rng.below(size)))
  _ = compiled(drawn) catch _ { return }

  outline = points(drawn).map(spot_of)
  for _ in 0..500 {
    spot = spot_of(Point { x: rng.below(size), y: rng.below(size) })
    if stays_away(outline, spot, 2.5) { expect layers_at(outline, spot) is 0 | 1 }
  }
}
