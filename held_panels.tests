// Puts holds on made-up panels, and judges their sizes by a plain model in floats.

import random { Rng }
import ./geometry { Point }
import ./grading { Draft, compile }
import ./growth { Fit, ZoneFit }
import ./helpers/panels { any_panel }
import ./helpers/plain { distance, length_along, wrapped }
import ./helpers/samples { Mirror, mirrored, renumber }
import ./hold { Bend, Hold, Keep }
import ./piece { Piece }

// The points from a key to the next one, forward (1) or backward (-1), with both keys.
fn run_from(drawn: Piece, key: Size, direction: Int) -> List<Size> {
  var run: List<Size> = [key]
  loop {
    point = (key + direction * run.size).floor_mod(drawn.outline.size)
    run.push(point)
    if drawn.keys.any(found => found.point == point) { return run }
  }
}

// A run needs two points that are at least 1 mm from both of its keys, and a tenth of its length
// between the points that give its directions.
fn can_bend(drawn: Piece, run: [Size]) -> Bool {
  path = run.map(point => drawn.outline[point])
  (first, last) = (path[0], path[path.size - 1])
  if path.count(point => min(distance(first, point), distance(last, point)) >= 1000.0) < 2 {
    return false
  }

  near = path.find_where(point => distance(first, point) >= 1000.0) else panic("too short")
  far = path.find_last_where(point => distance(last, point) >= 1000.0) else panic("too short")
  length_along(path, near, far) >= length_along(path, 0, path.size - 1) / 10.0
}

fn bends(drawn: Piece, key: Size, direction: Int) -> Bool {
  hold = drawn.keys.first_where(found => found.point == key)?.hold else return false
  hold.bend != if direction == 1 { Bend.before } else { Bend.after }
}

// A key's direction on one side, in radians.
fn heading(drawn: Piece, outline: [Point], key: Size, direction: Int) -> F64 {
  var point = key
  while distance(drawn.outline[key], drawn.outline[point]) < 1000.0 {
    point = (point + direction).floor_mod(outline.size)
  }

  F64(outline[point].y - outline[key].y).atan2(F64(outline[point].x - outline[key].x))
}

// How far the hold at a key should turn one of its runs from plain.
fn model_turn(drawn: Piece, plain: [Point], key: Size, direction: Int) -> F64 {
  hold = drawn.keys.first_where(found => found.point == key)?.hold else return 0.0
  if not bends(drawn, key, direction) { return 0.0 }

  lost = [direction, -direction][..].map(side => {
    heading(drawn, drawn.outline, key, side) - heading(drawn, plain, key, side)
  })

  if hold.keep == :direction { return wrapped(lost[0]) }
  wrapped(lost[0] - lost[1]) / if hold.bend == :both { 2.0 } else { 1.0 }
}

fn expect_same_angle(a: F64, b: F64) { expect wrapped(a - b).to_degrees().abs() <= 0.25 }

fn expect_holds_kept(drawn: Piece, bent: [Point]) {
  for key in drawn.keys {
    hold = key.hold else continue
    swings = [-1, 1][..].map(side => {
      heading(drawn, bent, key.point, side) - heading(drawn, drawn.outline, key.point, side)
    })

    if hold.keep == :angle {
      expect_same_angle(swings[0], swings[1])
    } else {
      if hold.bend != :after { expect_same_angle(swings[0], 0.0) }
      if hold.bend != :before { expect_same_angle(swings[1], 0.0) }
    }
  }
}

fn expect_runs_match(drawn: Piece, plain: [Point], bent: [Point]) {
  for key in drawn.keys.map(found => found.point) {
    expect bent[key] == plain[key]
    for side in [-1, 1] {
      run = run_from(drawn, key, side)
      if bends(drawn, key, side) or bends(drawn, run[run.size - 1], -side) {
        expect_same_angle(
          heading(drawn, bent, key, side),
          heading(drawn, plain, key, side) + model_turn(drawn, plain, key, side),
        )
      } else {
        expect run.all(point => bent[point] == plain[point])
      }
    }
  }
}

// Gives a hold to each of the chosen keys that can have one. The keys are in the landmarks' order.
fn with_holds(edit rng: Rng, plain: Draft, chosen: [Int]) -> Draft {
  var draft = copy plain
  drawn = plain.pieces[0]
  for index in chosen {
    (keep, bend) = (Keep.all[rng.below(2)], Bend.all[rng.below(3)])
    key = drawn.keys[index].point
    if (bend == :after or can_bend(drawn, run_from(drawn, key, -1)))
        and (bend == :before or can_bend(drawn, run_from(drawn, key, 1))) {
      draft.pieces[0].keys[index].hold = Hold { keep, bend }
    }
  }

  draft
}

test "a hold compiles just if its run can bend" (seed: u64) {
  var rng = random.new(seed), draft = any_panel(edit rng)
  (index, side) = (rng.below(draft.pieces[0].keys.size), 2 * rng.below(2) - 1)
  draft.pieces[0].keys[index].hold = Hold {
    keep: :angle,
    bend: if side == 1 { :after } else { :before },
  }

  drawn = draft.pieces[0]
  place = drawn.place(drawn.keys[index].point)
  if can_bend(drawn, run_from(drawn, place.point, side)) {
    expect compile(draft) succeeds
  } else {
    expect compile(draft) fails :too_few_to_bend(place)
  }
}

// No bend at these corners can close the dart or the slit.
const outer_corners = [6, 7, 11, 12]

fn any_zones(edit rng: Rng, draft: Draft) -> List<ZoneFit> {
  draft.zones.map(zone => {
    toward_next = if rng.below(2) == 0 { 1000 * rng.below(2) } else { rng.below(1001) }
    ZoneFit { zone, fit: Fit { size: draft.sizes[rng.below(2)], toward_next } }
  })
}

fn outline_for(zones: [ZoneFit], draft: Draft) -> List<Point> {
  compile(draft).blend(Fit { size: "M" }, zones).pieces[0].outline
}

fn expect_model_agrees(zones: [ZoneFit], plain: Draft, draft: Draft) {
  (drawn, unbent) = (draft.pieces[0], outline_for(zones, plain))
  bent = outline_for(zones, draft)
  expect_holds_kept(drawn, bent)
  expect_runs_match(drawn, unbent, bent)
}

test "a panel with holds on its outer corners agrees with the model" (seed: u64) {
  var rng = random.new(seed)
  plain = any_panel(edit rng)
  draft = with_holds(edit rng, plain, outer_corners)
  expect_model_agrees(any_zones(edit rng, draft), plain, draft)
}

test "a panel with holds on its dart or slit agrees with the model, unless they cross its legs" (
  seed: u64,
) {
  var rng = random.new(seed)
  plain = any_panel(edit rng)
  draft = with_holds(edit rng, plain, [1, 2, 3, 8, 9, 10][..].filter(_ => rng.below(2) == 0))
  expect_model_agrees(any_zones(edit rng, draft), plain, draft) catch :crosses_itself(_) {}
}

// Returns the draft with its outline graded, or none if a hold can't be kept.
fn graded(zones: [ZoneFit], draft: Draft) -> Draft? {
  var changed = copy draft
  changed.pieces[0].outline = outline_for(zones, draft) catch :cannot_hold(_) { return none }
  changed
}

fn twin_of(draft: Draft, mirror: Mirror, start: Int, direction: Int) -> Draft {
  var twin = mirrored(draft, mirror)
  renumber(edit twin.pieces[0], start, direction)
  Draft { ..twin, seams: [] }
}

test "a held panel grades alike when it's mirrored, or listed another way" (seed: u64) {
  var rng = random.new(seed)
  draft = with_holds(edit rng, any_panel(edit rng), outer_corners)
  zones = any_zones(edit rng, draft)
  (start, direction) = (rng.below(draft.pieces[0].outline.size), 2 * rng.below(2) - 1)
  mirror = Mirror.all[rng.below(4)]
  expect graded(zones, twin_of(draft, mirror, start, direction))
    == graded(zones, draft).map(found => twin_of(found, mirror, start, direction))
}
