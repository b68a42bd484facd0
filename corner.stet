// Finds where the two sides of a corner have swung through each other. A slit has no width, so when
// one passes through another or out through an edge, no cloth is doubled, and only this shows it.

import math { pi }
import ./geometry { same_spot, squared_distance, winding }
import ./overlap { Cloth, beside }
import ./step { Step }
import ./step_tree { StepTree }

// A corner's sides are at least this long, so that they're clear of the noise at the corner itself.
const reach = 2000

// A point of an outline, and the far ends of the sides that meet there.
type Corner { tree: read StepTree, back: Size, at: Size, ahead: Size }

// Returns the step that leaves such a corner. `sources` has the drawn step for each graded one.
pub fn find_flipped_corner(drawn: StepTree, graded: StepTree, sources: [Size]) -> Size? {
  cloth_winding = winding(drawn.outline)
  for at in 0..sources.size {
    back = point_in_reach(graded, at, -1) else continue
    ahead = point_in_reach(graded, at, 1) else continue
    was = Corner { tree: drawn, back: sources[back], at: sources[at], ahead: sources[ahead] }
    now = Corner { tree: graded, back, at, ahead }
    if was.flips_to(now)
        and (was.is_touching() or now.is_touching())
        and was.is_open(cloth_winding)
        and now.is_open(cloth_winding) {
      return at
    }
  }

  none
}

// Returns the first point in one direction that's far enough away to end a corner's side.
fn point_in_reach(tree: StepTree, start: Size, direction: Int) -> Size? {
  for count in 1..tree.outline.size {
    point = (start + direction * count).floor_mod(tree.outline.size)
    if squared_distance(tree.outline[start], tree.outline[point]) >= reach * reach { return point }
  }

  none
}

fn Corner.side(self, from: Size, to: Size) -> Step {
  Step { from: @tree.outline[from], to: @tree.outline[to] }
}

fn Corner.arriving(self) -> Step { @side(@back, @at) }

fn Corner.leaving(self) -> Step { @side(@at, @ahead) }

// Whether more than its own two steps come within 0.1 mm of it, as at a slit's mouth. The sides of
// a corner that stays clear can't end up across anything without a new touch, which is found
// elsewhere.
fn Corner.is_touching(self) -> Bool {
  point = @tree.outline[@at]
  var count = 0
  @tree.any_step_around(point, same_spot, step => {
    if step.is_near(point) { count += 1 }
    count > 2
  })
}

fn Corner.turn(self) -> F64 { @arriving().angle_to(@leaving()) }

fn Corner.flips_to(self, other: Corner) -> Bool {
  // This is the other corner's turn, unless the sides crossed. Then it's a whole circle away.
  swung = @turn() + @leaving().angle_to(other.leaving()) - @arriving().angle_to(other.arriving())
  (swung - other.turn()).abs() > pi
}

// Whether the sides end over 0.1 mm apart, with plain cloth or none between them. At a slit's tip
// they're closer, or they overlap, and it's for find_overlap to say if that's too much.
fn Corner.is_open(self, cloth_winding: Int) -> Bool {
  if @passes(@back, @at, @ahead) or @passes(@ahead, @back, @at) { return false }

  // This is midway between the sides, where the shorter one ends.
  leaving = @leaving()
  half = min(@arriving().length(), leaving.length()) / 2.0
  (along, left) = (half * (1.0 - @turn().cos()), half * @turn().sin())

  // A single place might be on another slit, whose legs overlap by a rounding error.
  cloth = Cloth { tree: @tree, winding: cloth_winding }
  [0.9, 1.1].any(share => {
    beside(leaving, leaving.length(), along, share * left) is some(place)
      and not cloth.is_bad(place)
  })
}

// Whether the outline passes within 0.1 mm of one of its points, on its way between two others.
fn Corner.passes(self, point: Size, from: Size, to: Size) -> Bool {
  count = @tree.outline.size
  for start in from..from + (to - from).floor_mod(count) {
    if @tree.step(start % count).is_near(@tree.outline[point]) { return true }
  }

  false
}
