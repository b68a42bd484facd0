// The parts of a draft, in the library's own micrometers. These suit a test that needs several
// pieces, or rules with names. For a single piece, a sketch is shorter.

import random { Rng }
import /geometry { Move, Point }
import /grading { Draft, compile }
import /growth { Rule }
import /landing { Landing }
import /piece { KeyPoint, Mark, Piece }

pub fn points(pairs: [(Int, Int)]) -> List<Point> { pairs.map(((x, y)) => Point { x, y }) }

// Turns millimeters into micrometers.
pub fn mm(pairs: [(Int, Int)]) -> List<(Int, Int)> { pairs.map(((x, y)) => (1000 * x, 1000 * y)) }

// Marks that have stayed on these points of an outline.
pub fn riding(graded: [Point], marked: [Size]) -> List<Landing> {
  marked.map(point => Landing.on(graded, point))
}

// A rule that takes the same step from S to M, and from M to L.
pub fn even_rule(name: Str, zone: Str, x: Int, y: Int) -> Rule {
  Rule { name, zone, steps: List.filled(2, Move { x, y }) }
}

pub fn key(point: Size, rules: [Str] = []) -> KeyPoint {
  KeyPoint { point, rules: rules.map(name => copy name) }
}

pub fn piece_of(name: Str, outline: [(Int, Int)], keys: [KeyPoint] = []) -> Piece {
  Piece { name, outline: points(outline), keys }
}

// A draft in S, M and L, drawn in M. Its rules move a point 100 right, 200 right and 40 up.
pub fn draft_of(pieces: [Piece]) -> Draft {
  Draft {
    sizes: ["S", "M", "L"],
    base_size: "M",
    zones: ["waist", "hip", "height"],
    rules: [
      even_rule("waist", "waist", 100, 0),
      even_rule("hip", "hip", 200, 0),
      even_rule("up", "height", 0, 40),
    ],
    pieces,
  }
}

// Lists an outline's points from another start, in the same direction (1) or the other (-1).
pub fn renumber(edit drawn: Piece, start: Int, direction: Int) {
  count = drawn.outline.size
  drawn.outline =
    List.filled_by(count, point => drawn.outline[(start + direction * point).floor_mod(count)])
  for edit found in drawn.keys {
    found.point = (direction * (found.point - start)).floor_mod(count)
    if direction == -1 and edit found.hold is some(hold) and hold.bend != :both {
      hold.bend = if hold.bend == :before { :after } else { :before }
    }
  }

  for edit mark in drawn.marks {
    mark.point = (direction * (mark.point - start)).floor_mod(count)
    if edit mark.measure is some(measure) {
      measure.from = (direction * (measure.from - start)).floor_mod(count)
      if direction == -1 {
        measure.going = if measure.going == :forward { :backward } else { :forward }
      }
    }
  }
}

pub type Mirror = neither | left_right | up_down | diagonal

pub fn Mirror.image(self, x: Int, y: Int) -> (Int, Int) {
  match self {
    :neither => (x, y)
    :left_right => (-x, y)
    :up_down => (x, -y)
    :diagonal => (y, x)
  }
}

// Reflects a draft's pieces and its rules.
pub fn mirrored(draft: Draft, mirror: Mirror) -> Draft {
  var image = copy draft
  for edit drawn in image.pieces {
    drawn.outline = points(drawn.outline.map(point => mirror.image(point.x, point.y)))
  }

  for edit rule in image.rules {
    rule.steps = rule.steps.map(step => mirror.image(step.x, step.y)).map(((x, y)) => Move { x, y })
  }

  image
}

// A rectangle whose right side follows the hip at the bottom and the waist at the top. Point 2 is a
// quarter of the way up that side.
pub fn panel(name: Str = "panel") -> Piece {
  outline = [(0, 0), (1000, 0), (1000, 500), (1000, 2000), (0, 2000)]
  piece_of(name, outline, [key(0), key(1, ["hip"]), key(3, ["waist", "up"]), key(4, ["up"])])
}

// Some places along a step, in order, as ten-thousandths from 0 to 10,000. Both ends are included.
pub fn any_shares(edit rng: Rng) -> List<Int> {
  inner = List.filled_by(rng.below(8), _ => 1 + rng.below(9999))
  ([0, 10_000][..] + inner).sorted()
}

pub fn with_notches(drawn: Piece, at: [Size]) -> Piece {
  Piece { ..drawn, marks: at.map(point => Mark { name: "notch {point}", point }) }
}

// Returns a piece's outline in one size, by the rules of `draft_of`.
pub fn graded_alone(size: Str, drawn: Piece) -> List<Point> {
  compile(draft_of([drawn])).size(size).pieces[0].outline
}

// An outline that's 1 mm square.
pub const small_square = [(0, 0), (1000, 0), (1000, 1000), (0, 1000)]
