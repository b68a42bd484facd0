// Finds where the two sides of a corner have swung through each other. A slit has no width, so when
// one passes through another or out through an edge, no cloth is doubled to show it.

import math { pi }
import /cloth { Cloth }
import /geometry { Point, same_spot, squared_distance }
import /step { Step, are_closed }
import ./arm { Arm, Parting, find_parting }
import ./comparison { Comparison }

// A corner's sides are at least this long, so that they're clear of the noise at the corner itself.
const least_side = 2000

// A point of an outline, and the far ends of the sides that meet there.
type Corner { cloth: read Cloth, back: Size, at: Size, ahead: Size }

// Returns the step that leaves a corner whose sides have swung through each other.
pub fn find_flipped_corner(piece: Comparison) -> Size? {
  outline = piece.after.tree.outline
  for at in 0..outline.size {
    back = end_of_side(outline, at, -1) else continue
    ahead = end_of_side(outline, at, 1) else continue
    now = Corner { cloth: piece.after, back, at, ahead }
    was = Corner {
      cloth: piece.before,
      back: piece.source(back),
      at: piece.source(at),
      ahead: piece.source(ahead),
    }

    if (was.is_sharp() or now.is_sharp())
        and (was.is_touching() or now.is_touching())
        and was.flips_to(now) {
      return at
    }
  }

  none
}

// Returns the first point in one direction that's far enough away to end a corner's side.
fn end_of_side(outline: [Point], start: Size, direction: Int) -> Size? {
  for count in 1..outline.size {
    point = (start + direction * count).floor_mod(outline.size)
    if squared_distance(outline[start], outline[point]) >= least_side * least_side { return point }
  }

  none
}

fn Corner.side(self, from: Size, to: Size) -> Step {
  Step { from: @cloth.tree.outline[from], to: @cloth.tree.outline[to] }
}

fn Corner.arriving(self) -> Step { @side(@back, @at) }

fn Corner.leaving(self) -> Step { @side(@at, @ahead) }

// Sides that are over a right angle apart, both before and after, can't have passed each other.
fn Corner.is_sharp(self) -> Bool { @arriving().dot(@leaving()) <= 0 }

// Whether more than its own two steps come within 0.1 mm of it, as at a slit's mouth. The sides of
// a corner that stays clear can't end up across anything without a new touch, which
// find_new_touch finds.
fn Corner.is_touching(self) -> Bool {
  point = @cloth.tree.outline[@at]
  var count = 0
  for step in @cloth.tree.steps_around(point, same_spot) {
    if step.is_near(point) { count += 1 }
    if count > 2 { return true }
  }

  false
}

fn Corner.flips_to(self, other: Corner) -> Bool {
  was = @parting() else return false

  // If a slit's own legs have passed each other at its tip, it's for find_overlap to judge.
  if are_closed(@arriving(), @leaving()) and was.turn() * F64(@cloth.winding) < 0.0 { return false }
  now = other.parting() else return false

  // This is the other corner's turn, unless the sides crossed. Then it's a whole circle away.
  swung = was.turn() + was.leaving.angle_to(now.leaving) - was.arriving.angle_to(now.arriving)
  (swung - now.turn()).abs() > pi
}

// Returns where its sides have parted by over 0.1 mm, with plain cloth or none between them.
fn Corner.parting(self) -> Parting? {
  center = @cloth.tree.outline[@at]
  var gap = F64(same_spot)
  loop {
    var back = Arm.back(@cloth.tree, center, @at - 1), ahead = Arm.ahead(@cloth.tree, center, @at)
    parting = try find_parting(edit back, edit ahead, gap, F64(least_side))

    // A single place might be on another slit, whose legs overlap by a rounding error.
    if [0.45, 0.55].any(share => not @cloth.is_bad(parting.across.at(share))) { return parting }
    gap *= 2.0
  }
}
