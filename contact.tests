import random { Rng }
import ./geometry { squared_distance }
import ./grading { compile }
import ./helpers/plain { has_overlap, has_slit_outside }
import ./helpers/samples { points }
import ./helpers/sketches { Spot, moved, outline_in, partway, plus, point_of, sketch }
import ./helpers/tracks { Track, any_sketch_of, with_more_points }

// Solves for where the two lines meet, which isn't how the code does it.
fn plain_touch(a: Point, b: Point, c: Point, d: Point) -> Bool {
  whole = (b.x - a.x) * (d.y - c.y) - (b.y - a.y) * (d.x - c.x)
  if whole == 0 {
    return lies_on(a, c, d) or lies_on(b, c, d) or lies_on(c, a, b) or lies_on(d, a, b)
  }

  along_first = ((c.x - a.x) * (d.y - c.y) - (c.y - a.y) * (d.x - c.x)) * whole.sign()
  along_second = ((c.x - a.x) * (b.y - a.y) - (c.y - a.y) * (b.x - a.x)) * whole.sign()
  0 <= along_first <= whole.abs() and 0 <= along_second <= whole.abs()
}

fn lies_on(point: Point, a: Point, b: Point) -> Bool {
  (ax, ay, bx, by_) = (a.x - point.x, a.y - point.y, b.x - point.x, b.y - point.y)
  ax * by_ == ay * bx and ax * bx + ay * by_ <= 0
}

fn ends_of(outline: [Point], step: Int) -> (Point, Point) {
  (outline[step.floor_mod(outline.size)], outline[(step + 1).floor_mod(outline.size)])
}

fn steps_touch(outline: [Point], i: Int, j: Int) -> Bool {
  (first, second) = (ends_of(outline, i), ends_of(outline, j))
  plain_touch(first.0, first.1, second.0, second.1)
}

fn plain_opposed(outline: [Point], i: Int, j: Int) -> Bool {
  (a, b) = ends_of(outline, i)
  (c, d) = ends_of(outline, j)
  apart = F64(b.y - a.y).atan2(F64(b.x - a.x)) - F64(c.y - d.y).atan2(F64(c.x - d.x))
  a != b and c != d and apart.cos() > 2.0 / 5.0.sqrt() + 1e-9
}

fn retraces(outline: [Point], i: Int, j: Int) -> Bool {
  (a, b) = ends_of(outline, i)
  ends_of(outline, j) == (b, a)
}

// The step, and each neighbor that joins it on the other step. On the grid, near means on.
fn plain_beside(outline: [Point], step: Int, other: Int) -> List<Int> {
  (own, ends) = (ends_of(outline, step), ends_of(outline, other))
  choices = [
    (step, true),
    (step - 1, lies_on(own.0, ends.0, ends.1)),
    (step + 1, lies_on(own.1, ends.0, ends.1)),
  ]
  choices.filter(choice => choice.1).map(choice => choice.0.floor_mod(outline.size))
}

// The steps after `start` that go against a chord and are beside it, before one that touches it.
fn plain_facing(outline: [Point], chord: Int, start: Int) -> List<Int> {
  (a, b) = ends_of(outline, chord)
  ahead = List.filled_by(outline.size, taken => (start + 1 + taken) % outline.size)
  last = ahead.find_where(step => steps_touch(outline, chord, step)) else return []
  is_run = ahead[..last + 1].all(step => plain_opposed(outline, chord, step))
    and ahead[..last].all(step => is_between(ends_of(outline, step).1, a, b))
  if is_run { copy ahead[..last] } else { [] }
}

// Whether the triangle that a point makes with a and b has acute angles at both of those.
fn is_between(point: Point, a: Point, b: Point) -> Bool {
  (squared_distance(point, a) - squared_distance(point, b)).abs() < squared_distance(a, b)
}

// Whether a point is on a step, or beyond the end of each step from there to one that it's on.
fn plain_further_along(outline: [Point], point: Int, step: Int, direction: Int) -> Bool {
  place = outline[point]
  for taken in 0..outline.size {
    at = (step + direction * taken).floor_mod(outline.size)
    if at == point or at == (point - 1).floor_mod(outline.size) { return false }

    (a, b) = ends_of(outline, at)
    (near, far) = if direction == 1 { (a, b) } else { (b, a) }
    if lies_on(place, a, b) { return true }
    if squared_distance(place, near) < squared_distance(place, far) + squared_distance(a, b) {
      return false
    }
  }

  false
}

// Each two steps of an outline that aren't neighbors.
fn pairs_of(outline: [Point]) -> List<(Int, Int)> {
  var pairs = List<(Int, Int)>()
  for i in 0..outline.size {
    for j in i + 2..outline.size {
      if (j + 1) % outline.size != i { pairs.push((i, j)) }
    }
  }

  pairs
}

fn repeats(outline: [Point], point: Int) -> Bool {
  outline[point] == outline[(point - 1).floor_mod(outline.size)]
}

// Tries every pair of steps, and returns the first point of each pair that's newly in contact.
fn plain_contacts(drawn: [Point], graded: [Point]) -> List<Int> {
  all = List.filled_by(drawn.size, point => point)
  starts = all.filter(point => not repeats(graded, point))
  corners = all.filter(point => not (repeats(graded, point) and repeats(drawn, point)))
  (before, after) = (corners.map(point => drawn[point]), starts.map(point => graded[point]))

  // A graded step came from the drawn one that ends at the same point.
  sources = List.filled_by(starts.size, step => {
    end = corners.find(starts[(step + 1) % starts.size]) else panic("lost")
    (end - 1).floor_mod(corners.size)
  })

  var slits = List.filled_by(before.size, step => step)
  for (i, j) in pairs_of(before) {
    if not (steps_touch(before, i, j) and plain_opposed(before, i, j)) { continue }
    for step in [j][..] + plain_facing(before, i, j) + plain_facing(before, j, i) {
      slits = slits.map(slit => if slit == slits[step] { slits[i] } else { slit })
    }
  }

  pairs_of(after).filter_map(((i, j)) => {
    is_on_slit = plain_beside(after, i, j).any(a => {
      plain_beside(after, j, i).any(b => {
        (slits[sources[a]] == slits[sources[b]] or retraces(before, sources[a], sources[b]))
          and plain_opposed(after, a, b)
      })
    })

    has_slid = [(i, j), (i + 1, j), (j, i), (j + 1, i)].any(((end, step)) => {
      (point, ends) = (end % after.size, ends_of(after, step))
      lies_on(after[point], ends.0, ends.1)
        and [1, -1].any(
          direction => plain_further_along(before, sources[point], sources[step], direction)
        )
    })

    is_new = steps_touch(after, i, j) and not steps_touch(before, sources[i], sources[j])
    if is_new and not is_on_slit and not has_slid { starts[i] } else { none }
  })
}

fn contact_in(drawn: [Point], graded: [Point]) -> Size? {
  find_contact(drawn, graded, Merged.new(drawn, graded))
}

fn grid_point(edit rng: random.Rng) -> Point {
  Point { x: 1000 * rng.below(6), y: 1000 * rng.below(6) }
}

test "the search for new touches agrees with trying every pair of steps" (seed: u64) {
  var rng = random.new(seed)
  for _ in 0..20 {
    // A scribble on a small grid has many ties. Moving one point makes few new contacts, or none.
    drawn = List.filled_by(1 + rng.below(14), _ => grid_point(edit rng))
    var graded = copy drawn
    graded[rng.below(drawn.size)] = grid_point(edit rng)

    expected = plain_contacts(drawn, graded)
    merged = Merged.new(drawn, graded)
    step = if compare_if_touching(drawn, graded, merged) is some(piece) {
      find_new_touch(piece)
    } else {
      none
    }

    match step.map(found => merged.in_graded[found]) {
      some(point) => expect expected.has(point) and contact_in(drawn, graded) == point
      none => expect expected.is_empty()
    }
  }
}

// Returns the point that's named when one point of an outline has this move.
fn point_named(outline: [Spot], point: Size, x: F64, y: F64) -> Size? {
  drawn = outline.map(point_of)
  var graded = copy drawn
  graded[point] = point_of(plus(outline[point], x, y))
  contact_in(drawn, graded)
}

test "where several checks find a fault, the earliest one names the point" {
  // A new touch comes before an overlap, a crossing and a stray slit, which would name point 2.
  expect point_named([(0, 0), (20, 0), (20, 20), (0, 5), (0, 20)], 0, 4, 8) == 0

  // It comes before a flipped corner at point 3.
  expect point_named([(0, 0), (20, 0), (10, 5), (0, 0), (20, 20), (0, 20)], 3, 4, -8) == 1

  // An overlap comes before a flipped corner, and before a crossing, each at point 2.
  expect point_named([(0, 0), (20, 0), (15, 0), (20, 20), (0, 20)], 2, 4, -6) == 0
  expect point_named([(0, 0), (20, 0), (0, 0), (20, 20), (0, 20)], 0, 8, 4) == 0

  // A flipped corner comes before a crossing at point 2, and before a stray slit at point 3.
  expect point_named([(0, 0), (5, 5), (0, 0), (20, 0), (20, 20), (0, 20)], 0, 8, -2) == 0
  expect point_named([(0, 0), (20, 0), (20, 20), (0, 20), (5, 5), (0, 20)], 0, 6, 6) == 5

  // A crossing comes before a stray slit at point 0.
  expect point_named([(0, 0), (20, 5), (0, 0), (20, 0), (20, 20), (0, 20)], 1, 6, 6) == 1
}

test "the point that's named counts along the piece's own outline, with its repeats" {
  // Only the last check finds this fault.
  repeated = List.filled(each(1, 3), (0.0, 0.0))
  outline = repeated + [(15.0, 20.0), (20.0, 0.0), (20.0, 20.0), (0.0, 20.0)]
  expect point_named(outline, repeated.size + 2, -6, 4) == repeated.size
}

// Whether no step touches another, apart from its neighbors. A repeated point counts once.
fn is_simple(outline: [Point]) -> Bool {
  var corners = copy outline
  corners.dedup()
  if corners.size > 1 and corners.last() == corners[0] { _ = corners.pop() }

  not pairs_of(corners).any(((i, j)) => steps_touch(corners, i, j))
}

test "an outline that was drawn clear of itself is refused just when it no longer is" (seed: u64) {
  var rng = random.new(seed)
  for _ in 0..100 {
    drawn = List.filled_by(4 + rng.below(4), _ => grid_point(edit rng))
    if Set.of(drawn).size < drawn.size or not is_simple(drawn) { continue }

    // Half of the points that move land on a neighbor, so that an edge shrinks to nothing.
    var graded = copy drawn
    for _ in 0..1 + rng.below(3) {
      point = rng.below(drawn.size)
      neighbor = graded[(point + 2 * rng.below(2) - 1).floor_mod(drawn.size)]
      graded[point] = if rng.below(2) == 0 { neighbor } else { grid_point(edit rng) }
    }

    expect (contact_in(drawn, graded) is none) == is_simple(graded)
  }
}

test "a slit that was drawn closed can stay closed" {
  drawn = points([(0, 0), (500, 0), (500, 500), (500, 0), (900, 0), (900, 900), (0, 900)])
  expect contact_in(drawn, drawn.map(point => Point { x: point.x * 2, y: point.y })) is none
}

// An edge that jogs back by `jog` and up by `lift`, and then goes on to a corner at the given
// height.
fn jogged(jog: Int, height: Int, lift: Int = 1) -> List<Point> {
  points([(0, 0), (5000, 0), (5000 - jog, lift), (9000, height), (9000, 9000), (0, 9000)])
}

test "a loop that's too small to cut isn't a crossing" {
  expect contact_in(jogged(1, 2000), jogged(1, -4500)) is none
  expect contact_in(jogged(99, 2000), jogged(99, -2000)) is none
  expect contact_in(jogged(101, 2000), jogged(101, -2000)) is none
  expect contact_in(jogged(500, 2000, 100), jogged(500, -2000, 100)) is none
  expect contact_in(jogged(500, 2000, 101), jogged(500, -2000, 101)) == 0
}

test "a crossing is found however closely the points are spaced" {
  dense = List.filled_by(900, step => Point { x: 10 * step, y: 0 })
  drawn = dense + points([(9000, 9000), (4000, 500), (0, 9000)])
  expect contact_in(drawn, dense + points([(9000, 9000), (4000, -500), (0, 9000)])) is not none
}

// A generated panel was once refused for this.
test "a near repeat that was drawn backward can open without flipping a corner" {
  hem = [(0.0, 0.0), (20.0, 0.0), (19.999, 0.0), (60.0, 0.0)]
  outline = hem[..] + [(60.0, 30.0), (60.0, 0.0), (90.0, 0.0), (90.0, 90.0)]
  draft = moved(sketch(outline, [0, 1, 2, 3]), [1], -4, each(1, -1))
  expect outline_in("L", draft) succeeds
}

fn any_grid_spot(edit rng: Rng) -> Spot { (5.0 * F64(rng.below(5)), 5.0 * F64(rng.below(5))) }

// A square with a few slits, forks, holes and darts. Their points are on a small grid, so they
// often touch each other and the edges, or lie along them.
fn any_cut_square(edit rng: Rng) -> List<Spot> {
  var outline: List<Spot> = [(0.0, 0.0), (20.0, 0.0), (20.0, 20.0), (0.0, 20.0)]
  for _ in 0..1 + rng.below(3) {
    at = rng.below(outline.size)
    (from, a, b) = (outline[at], any_grid_spot(edit rng), any_grid_spot(edit rng))
    middle = partway(from, outline[(at + 1) % outline.size], 0.5)
    cuts = [[a, from][..], [middle, a, middle], [a, b, a, from], [a, b, from], [a]]
    outline = outline[..at + 1] + cuts[rng.below(cuts.size)] + outline[at + 1..]
  }

  outline
}

// One or two places move, with some or all of the points that were drawn there.
fn any_grading(edit rng: Rng, drawn: [Spot]) -> List<Spot> {
  var graded = copy drawn
  for _ in 0..1 + rng.below(2) {
    (chosen, is_all) = (rng.below(drawn.size), rng.below(2) == 0)
    (x, y) = (1.5 * F64(rng.below(7) - 3), 1.5 * F64(rng.below(7) - 3))
    for point, edit place in graded {
      if point == chosen or (is_all and drawn[point] == drawn[chosen]) { place = plus(place, x, y) }
    }
  }

  graded
}

test "no size gains an overlap or a slit outside the cloth, however its parts were drawn touching" (
  seed: u64,
) {
  var rng = random.new(seed)
  for _ in 0..10 {
    drawn = any_cut_square(edit rng)
    graded = any_grading(edit rng, drawn)
    plain =
      List.filled_by(drawn.size, point => Track { drawn: drawn[point], graded: graded[point] })
    tracks = with_more_points(edit rng, plain)
    draft = any_sketch_of(edit rng, tracks)
    _ = compile(draft).size("L") catch _ { continue }
    if has_overlap(drawn, 0.01) or has_slit_outside(drawn, 0.2) { continue }

    expect not has_overlap(graded, 1.0)
    expect not has_slit_outside(graded, 1.0)
  }
}
