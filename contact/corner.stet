// Finds where the two sides of a corner have swung through each other. A slit has no width, so when
// one passes through another or out through an edge, no cloth is doubled to show it.

import math { pi }
import /cloth { Cloth }
import /geometry { same_spot, squared_distance, winding }
import /step { Step, are_closed }
import /step_tree { StepTree }
import ./arm { Arm, Parting, find_parting }

// A corner's sides are at least this long, so that they're clear of the noise at the corner itself.
const reach = 2000

// A point of an outline, and the far ends of the sides that meet there.
type Corner { tree: read StepTree, back: Size, at: Size, ahead: Size }

// Returns the step that leaves such a corner. `sources` has the drawn step for each graded one.
pub fn find_flipped_corner(drawn: StepTree, graded: StepTree, sources: [Size]) -> Size? {
  cloth_winding = winding(drawn.outline)
  for at in 0..sources.size {
    back = point_in_reach(graded, at, -1) else continue
    ahead = point_in_reach(graded, at, 1) else continue
    was = Corner { tree: drawn, back: sources[back], at: sources[at], ahead: sources[ahead] }
    now = Corner { tree: graded, back, at, ahead }
    if (was.is_sharp() or now.is_sharp())
        and (was.is_touching() or now.is_touching())
        and was.flips_to(now, cloth_winding) {
      return at
    }
  }

  none
}

// Returns the first point in one direction that's far enough away to end a corner's side.
fn point_in_reach(tree: StepTree, start: Size, direction: Int) -> Size? {
  for count in 1..tree.outline.size {
    point = (start + direction * count).floor_mod(tree.outline.size)
    if squared_distance(tree.outline[start], tree.outline[point]) >= reach * reach { return point }
  }

  none
}

fn Corner.side(self, from: Size, to: Size) -> Step {
  Step { from: @tree.outline[from], to: @tree.outline[to] }
}

fn Corner.arriving(self) -> Step { @side(@back, @at) }

fn Corner.leaving(self) -> Step { @side(@at, @ahead) }

// Sides that are over a right angle apart, both before and after, can't have passed each other.
fn Corner.is_sharp(self) -> Bool { @arriving().dot(@leaving()) <= 0 }

// Whether more than its own two steps come within 0.1 mm of it, as at a slit's mouth. The sides of
// a corner that stays clear can't end up across anything without a new touch, which is found
// elsewhere.
fn Corner.is_touching(self) -> Bool {
  point = @tree.outline[@at]
  var count = 0
  for step in @tree.steps_around(point, same_spot) {
    if step.is_near(point) { count += 1 }
    if count > 2 { return true }
  }

  false
}

fn Corner.flips_to(self, other: Corner, cloth_winding: Int) -> Bool {
  was = @parting(cloth_winding) else return false

  // If a slit's own legs have passed each other at its tip, it's for find_overlap to judge.
  if are_closed(@arriving(), @leaving()) and was.turn() * F64(cloth_winding) < 0.0 { return false }
  now = other.parting(cloth_winding) else return false

  // This is the other corner's turn, unless the sides crossed. Then it's a whole circle away.
  swung = was.turn() + was.leaving.angle_to(now.leaving) - was.arriving.angle_to(now.arriving)
  (swung - now.turn()).abs() > pi
}

// Returns where its sides have parted by over 0.1 mm, with plain cloth or none between them.
fn Corner.parting(self, cloth_winding: Int) -> Parting? {
  (center, cloth) = (@tree.outline[@at], Cloth { tree: @tree, winding: cloth_winding })
  var gap = F64(same_spot)
  loop {
    var back = Arm.back(@tree, center, @at - 1), ahead = Arm.ahead(@tree, center, @at)
    parting = try find_parting(edit back, edit ahead, gap, F64(reach))

    // A single place might be on another slit, whose legs overlap by a rounding error.
    if [0.45, 0.55].any(share => not cloth.is_bad(parting.across.at(share))) { return parting }
    gap *= 2.0
  }
}
