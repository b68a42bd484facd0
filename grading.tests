// Compares the whole library with a plain model in floats, on garments made up from a seed.

import math { tau }
import random { Rng }
import ./geometry { Coordinate, Move, Point, max_coordinate }
import ./helpers/panels { Flaw, any_panel }
import ./helpers/plain { distance, length_along, whole_length }
import ./helpers/samples { draft_of, key, piece_of }
import ./helpers/sketches { whole }
import ./measure { Going, Measure }
import ./piece { KeyPoint, Mark }
import ./problem { Name, Place }
import ./seam { Edge }

fn names(prefix: Str, count: Int) -> List<Text> { List.filled_by(count, i => "{prefix}{i}") }

// A rough circle about 2 m across, which steps of under a centimeter can't spoil.
fn any_piece(edit rng: Rng, name: Str, rules: [Rule]) -> Piece {
  count = 3 + rng.below(10)
  turn = if rng.below(2) == 0 { tau } else { -tau }
  var drawn = Piece { name, outline: [], keys: [] }
  for point in 0..count {
    (angle, radius) = (turn * F64(point) / F64(count), 800_000.0 + 200_000.0 * rng.float())
    drawn.outline.push(Point { x: whole(radius * angle.cos()), y: whole(radius * angle.sin()) })
    if rng.below(3) == 0 {
      chosen = List.filled_by(rng.below(3), _ => rules[rng.below(rules.size)].name)
      drawn.keys.push(KeyPoint { point, rules: chosen })
    }
  }

  rng.shuffle(edit drawn.keys)
  drawn.marks =
    names("notch", rng.below(5)).map(text => Mark { name: text, point: rng.below(count) })
  drawn
}

fn any_edge(edit rng: Rng, pieces: [Piece]) -> Edge {
  on = pieces[rng.below(pieces.size)]
  Edge { piece: on.name, from: rng.below(on.outline.size), to: rng.below(on.outline.size) }
}

fn any_draft(edit rng: Rng) -> Draft {
  (sizes, zones) = (names("size", 1 + rng.below(5)), names("zone", 3))
  rules = names("rule", 4).map(name => {
    steps = List.filled_by(sizes.size - 1, _ => {
      Move { x: rng.below(10_001) - 5000, y: rng.below(10_001) - 5000 }
    })

    Rule { name, zone: zones[rng.below(3)], steps }
  })

  pieces = names("piece", 3).map(name => any_piece(edit rng, name, rules))
  var draft = Draft { sizes, base_size: sizes[rng.below(sizes.size)], zones, rules, pieces }

  // Each allowance is near the drawn difference, so that grading decides whether it's flagged.
  outlines = pieces.map(drawn => drawn.outline)
  for name in names("seam", 4) {
    first = List.filled_by(1 + rng.below(2), _ => any_edge(edit rng, pieces))
    second = List.filled_by(1 + rng.below(2), _ => any_edge(edit rng, pieces))
    gap = side_length(draft, outlines, first) - side_length(draft, outlines, second)
    draft.seams.push(Seam { name, first, second, allowance: whole(gap.abs()) })
  }

  draft
}

fn any_fit(edit rng: Rng, sizes: [Text]) -> Fit {
  size = rng.below(sizes.size)
  is_between = size < sizes.size - 1 and rng.below(2) == 0
  Fit { size: sizes[size], toward_next: if is_between { rng.below(1001) } else { 0 } }
}

// How far a rule has moved its points since the smallest size.
fn model_growth(draft: Draft, rule: Rule, fit: Fit) -> (F64, F64) {
  reached = F64(draft.sizes.find(fit.size) else panic("no size")) + F64(fit.toward_next) / 1000.0
  var x = 0.0, y = 0.0
  for index, step in rule.steps {
    share = (reached - F64(index)).clamp(0.0, 1.0)
    (x, y) = (x + share * F64(step.x), y + share * F64(step.y))
  }

  (x, y)
}

data Request { overall: Fit, zones: List<ZoneFit> }

fn model_key_move(draft: Draft, request: Request, found: KeyPoint) -> (F64, F64) {
  var x = 0.0, y = 0.0
  for name in found.rules {
    rule = draft.rules.first_where(rule => rule.name == name) else panic("no rule")
    fit = request.zones.first_where(chosen => chosen.zone == rule.zone)?.fit else request.overall
    to = model_growth(draft, rule, fit)
    from = model_growth(draft, rule, Fit { size: draft.base_size })
    (x, y) = (x + to.0 - from.0, y + to.1 - from.1)
  }

  (x, y)
}

// Walks from a point in one direction, and returns the first key point and how far away it was.
fn walk_to_key(drawn: Piece, start: Int, direction: Int) -> (KeyPoint, F64) {
  var at = start, walked = 0.0
  loop {
    if drawn.keys.first_where(found => found.point == at) is some(found) { return (found, walked) }
    next = (at + direction).floor_mod(drawn.outline.size)
    walked += distance(drawn.outline[at], drawn.outline[next])
    at = next
  }
}

fn model_move(draft: Draft, request: Request, drawn: Piece, point: Int) -> (F64, F64) {
  if drawn.keys.is_empty() { return (0.0, 0.0) }

  (before, back) = walk_to_key(drawn, point, -1)
  (after, ahead) = walk_to_key(drawn, point, 1)
  (a, b) = (model_key_move(draft, request, before), model_key_move(draft, request, after))
  share = if back == 0.0 { 0.0 } else { back / (back + ahead) }
  (a.0 + (b.0 - a.0) * share, a.1 + (b.1 - a.1) * share)
}

// The total length of one side of a seam. An edge from a point to itself goes all the way around.
fn side_length(draft: Draft, outlines: [List<Point>], edges: [Edge]) -> F64 {
  edges.sum(edge => {
    index = draft.pieces.find_where(drawn => drawn.name == edge.piece) else panic("lost")
    outline = outlines[index]
    if edge.from == edge.to {
      whole_length(outline)
    } else {
      length_along(outline, edge.from, edge.to)
    }
  })
}

// `drift` is how far a carried point can be off because each step is measured in whole nanometers.
fn expect_pieces_match(draft: Draft, request: Request, garment: Garment, drift: F64 = 0.001) {
  is_whole =
    request.overall.toward_next == 0 and request.zones.all(chosen => chosen.fit.toward_next == 0)

  expect garment.pieces.map(graded => graded.name) == draft.pieces.map(drawn => drawn.name)
  for index, drawn in draft.pieces {
    graded = garment.pieces[index]
    most_rules = drawn.keys.map(found => found.rules.size).max() else 0
    expect graded.outline.size == drawn.outline.size
    expect graded.marks.map(mark => (mark.name, mark.at))
      == drawn.marks.map(mark => (mark.name, graded.outline[mark.point]))

    for point, at in graded.outline {
      // Between sizes, each of a key's rules is rounded. A carried point is rounded once more.
      is_key = drawn.keys.any(found => found.point == point)
      slack = (if is_whole { 0.0 } else { 0.5 * F64(most_rules) })
        + (if is_key { 1e-6 } else { 0.5 + drift })
      (x, y) = model_move(draft, request, drawn, point)
      expect (F64(at.x - drawn.outline[point].x) - x).abs() <= slack
      expect (F64(at.y - drawn.outline[point].y) - y).abs() <= slack
    }
  }
}

// Each step leaves a nanometer of doubt in a length.
fn doubt_in(draft: Draft, edges: [Edge]) -> F64 {
  steps = edges.sum(edge => {
    on = draft.pieces.first_where(drawn => drawn.name == edge.piece) else panic("lost")
    (edge.to - edge.from - 1).floor_mod(on.outline.size) + 1
  })

  0.001 * F64(steps)
}

fn expect_seams_match(draft: Draft, garment: Garment) {
  flagged = garment.mismatches.map(found => found.seam)
  expect flagged == draft.seams.map(seam => seam.name).filter(name => flagged.has(name))

  outlines = garment.pieces.map(graded => graded.outline)
  for seam in draft.seams {
    first = side_length(draft, outlines, seam.first)
    second = side_length(draft, outlines, seam.second)
    excess = (first - second).abs() - F64(seam.allowance)

    doubt = doubt_in(draft, seam.first + seam.second)
    if garment.mismatches.first_where(found => found.seam == seam.name) is some(found) {
      expect excess > -doubt and found.allowance == seam.allowance
      expect (F64(found.first_length) - first).abs() <= 0.5 + doubt_in(draft, seam.first) / 2.0
      expect (F64(found.second_length) - second).abs() <= 0.5 + doubt_in(draft, seam.second) / 2.0
    } else {
      expect excess < 1e-6
    }
  }
}

fn any_request(edit rng: Rng, draft: Draft) -> Request {
  zones = draft.zones.filter(_ => rng.below(2) == 0)
  Request {
    overall: any_fit(edit rng, draft.sizes),
    zones: zones.map(zone => ZoneFit { zone, fit: any_fit(edit rng, draft.sizes) }),
  }
}

test "any blend agrees with the model" (seed: u64) {
  var rng = random.new(seed)
  draft = any_draft(edit rng)
  request = any_request(edit rng, draft)
  garment = compile(draft).blend(request.overall, request.zones)
  expect_pieces_match(draft, request, garment)
  expect_seams_match(draft, garment)
}

test "every listed size agrees with the model, and the base size is exact" (seed: u64) {
  var rng = random.new(seed)
  draft = any_draft(edit rng)
  pattern = compile(draft)
  for size in draft.sizes {
    garment = pattern.size(size)
    expect_pieces_match(draft, Request { overall: Fit { size }, zones: [] }, garment)
    expect_seams_match(draft, garment)
  }

  expect pattern.size(draft.base_size).pieces.map(graded => graded.outline)
    == draft.pieces.map(drawn => drawn.outline)
}

test "a panel like a real one is never refused, and agrees with the model" (seed: u64) {
  var rng = random.new(seed)
  draft = any_panel(edit rng)
  pattern = compile(draft)
  expect pattern.size("S") succeeds
  expect pattern.size("L") succeeds

  // An edge has up to 160 steps, and its ends move apart by under half its length.
  request = any_request(edit rng, draft)
  garment = pattern.blend(request.overall, request.zones)
  expect_pieces_match(draft, request, garment, drift: 0.08)
  expect_seams_match(draft, garment)
}

test "a panel with a flaw in its rules is refused, except in its base size" (
  seed: u64,
  flaw: Flaw,
) {
  var rng = random.new(seed)
  pattern = compile(any_panel(edit rng, flaw))
  expect pattern.size("M") succeeds
  for size in ["S", "L"] {
    match flaw {
      :slit_overlaps | :dart_overlaps => expect pattern.size(size) fails :crosses_itself(_)
      :notches_swap => expect pattern.size(size) fails :folded(_)
    }
  }
}

type Pair { x: Coordinate, y: Coordinate }

fn Pair.point(self) -> Point { Point { x: @x, y: @y } }

type Corner { at: Pair, step: Pair?, is_marked: Bool, measure: (u8, Going)? }

// Leaves out corners until the rest can be compiled, or enclose nothing.
fn untangled(corners: [Corner]) -> List<Corner> {
  var kept = copy corners
  loop {
    drawn = Piece { name: "wild", outline: kept.map(corner => corner.at.point()), keys: [] }
    _ = compile(draft_of([drawn])) catch problem {
      :tangled(place) = problem else return kept
      kept.remove(place.point)
      continue
    }

    return kept
  }
}

test "a wild piece is graded or refused, and its base size always comes back" (
  scribble: List<Corner>,
) {
  corners = untangled(scribble)
  var draft =
    draft_of([Piece { name: "wild", outline: corners.map(corner => corner.at.point()), keys: [] }])
  for point, corner in corners {
    if corner.is_marked {
      measure =
        corner.measure.map(((from, going)) => Measure { from: Int(from) % corners.size, going })
      draft.pieces[0].marks.push(Mark { name: "notch", point, measure })
    }

    step = corner.step.map(pair => Move { x: pair.x, y: pair.y }) else continue
    draft.rules.push(Rule { name: "{point}", zone: "hip", steps: [step, step] })
    draft.pieces[0].keys.push(key(point, ["{point}"]))
  }

  around: List<Edge> = [Edge { piece: "wild", from: 0, to: 0 }]
  draft.seams.push(Seam { name: "around", first: around, second: around + around, allowance: 0 })
  pattern = compile(draft) catch :no_area(_) { return }
  expect pattern.size("M").pieces[0].outline == draft.pieces[0].outline

  for size in ["S", "L"] {
    garment = pattern.size(size) catch _ { continue }
    expect garment.pieces[0].marks.size == draft.pieces[0].marks.size
    expect garment.mismatches.size == 1
  }
}

test "a piece can fill the whole range of coordinates" {
  far = max_coordinate
  keys = [key(0, ["hip"]), key(2)]
  var draft = draft_of([piece_of("vast", [(-far, -far), (0, -far), (far, far), (-far, far)], keys)])
  (first, second) =
    ([Edge { piece: "vast", from: 0, to: 1 }], [Edge { piece: "vast", from: 2, to: 3 }])
  draft.seams.push(Seam { name: "long", first, second, allowance: 0 })

  expect compile(draft).size("M").mismatches.map(found => found.second_length) == [2 * far]
  expect compile(draft).size("L").pieces[0].outline[0].x == 200 - far
  expect compile(draft).size("S") fails :out_of_range(Place { piece: "vast", point: 0 })
}

test "each problem is described by name" {
  (place, name) = (Place { piece: "cuff", point: 7 }, Name { noun: :piece, text: "cuff" })
  problems: List<Problem> = [
    :duplicate(name),
    :unknown(name),
    :wrong_step_count("cuff"),
    :rule_out_of_range("cuff"),
    :no_area("cuff"),
    :no_such_point(place),
    :duplicate_key(place),
    :empty_side("cuff"),
    :repeated_zone("cuff"),
    :no_larger_size("cuff"),
    :out_of_range(place),
    :folded(place),
    :marks_meet(place),
    :crosses_itself(place),
    :inside_out("cuff"),
    :tangled(place),
    :marks_crowd(place),
    :too_few_to_bend(place),
    :cannot_hold(place),
    :too_short_to_measure(place),
    :marks_swap(place),
    :drawn_out_of_range(place),
    :allowance_out_of_range("cuff"),
    :blend_out_of_range("cuff"),
  ]

  expect problems.all(problem => describe(problem).contains("'cuff'"))
  expect describe(:folded(place)) == "point 7 of piece 'cuff' would pass the point after it"
}
