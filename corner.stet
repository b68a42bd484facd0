// Finds where the two sides of a corner have swung through each other. A slit has no width, so when
// one passes through another or out through an edge, no cloth is doubled, and only this shows it.

import math { pi }
import ./geometry { same_spot, squared_distance, winding }
import ./overlap { Cloth, beside }
import ./step { Step }
import ./step_tree { StepTree }

// A corner's sides are at least this long, so that they're clear of the noise at the corner itself.
const reach = 2000

type Corner { arriving: Step, leaving: Step }

// Returns the step that leaves such a corner. `sources` has the drawn step for each graded one.
pub fn find_flipped_corner(drawn: StepTree, graded: StepTree, sources: [Size]) -> Size? {
  before = Cloth { tree: drawn, winding: winding(drawn.outline) }
  after = Cloth { tree: graded, winding: before.winding }
  for at in 0..sources.size {
    back = point_in_reach(graded, at, -1) else continue
    ahead = point_in_reach(graded, at, 1) else continue
    was = Corner.new(drawn, sources[back], sources[at], sources[ahead])
    now = Corner.new(graded, back, at, ahead)
    if was.flips_to(now) and was.is_open(before) and now.is_open(after) { return at }
  }

  none
}

// Returns the first point in one direction that's far enough away to end a corner's side.
fn point_in_reach(tree: StepTree, start: Size, direction: Int) -> Size? {
  for count in 1..tree.outline.size {
    point = (start + direction * count).floor_mod(tree.outline.size)
    if squared_distance(tree.outline[start], tree.outline[point]) >= reach * reach { return point }
  }

  none
}

fn Corner.new(tree: StepTree, back: Size, at: Size, ahead: Size) -> Corner {
  Corner {
    arriving: Step { from: tree.outline[back], to: tree.outline[at] },
    leaving: Step { from: tree.outline[at], to: tree.outline[ahead] },
  }
}

fn Corner.turn(self) -> F64 { @arriving.angle_to(@leaving) }

fn Corner.flips_to(self, other: Corner) -> Bool {
  // This is the other corner's turn, unless the sides crossed. Then it's a whole circle away.
  swung = @turn() + @leaving.angle_to(other.leaving) - @arriving.angle_to(other.arriving)
  (swung - other.turn()).abs() > pi
}

// Whether the sides are 0.1 mm apart, with plain cloth or none between them. At a slit's tip
// they're closer, or they overlap, and it's for find_overlap to say if that's too much.
fn Corner.is_open(self, cloth: Cloth) -> Bool {
  // This is midway between the sides, where the shorter one ends.
  half = min(@arriving.length(), @leaving.length()) / 2.0
  (along, left) = (half * (1.0 - @turn().cos()), half * @turn().sin())
  2.0 * left.abs() > F64(same_spot)
    and beside(@leaving, @leaving.length(), along, left) is some(middle)
    and not cloth.is_bad(middle)
}
