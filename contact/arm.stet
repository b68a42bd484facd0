// Follows two parts of an outline away from a place where they meet, until they part. While they
// run together, however far that is, nothing shows which side one is of the other.

import /geometry { Point, point_at, same_spot }
import /step { Step }
import /step_tree { StepTree }

// Two arms are looked at again before they're this many times as far out. That's often enough to
// see them part and rejoin along one step, and a long step still takes only a few dozen looks.
const most_growth = 1.25

// One way along an outline from a place on it.
pub type Arm {
  tree: read StepTree,
  center: Point,
  // The first point that it comes to, and 1 or -1 for the way that it goes on from there.
  first: Int,
  direction: Int,
  // How many points it has passed, and the furthest that any of them is from the center.
  passed: Size = 0,
  furthest: F64 = 0.0,
}

// Sets off from a place on a step, toward the step's end.
pub fn Arm.ahead(tree: StepTree, center: Point, step: Int) -> Arm {
  Arm { tree, center, first: step + 1, direction: 1 }
}

// Sets off toward its start.
pub fn Arm.back(tree: StepTree, center: Point, step: Int) -> Arm {
  Arm { tree, center, first: step, direction: -1 }
}

// Its points count from 0, and the center comes before them.
fn Arm.point(self, count: Int) -> Point {
  if count < 0 { @center } else { point_at(@tree.outline, @first + @direction * count) }
}

fn Arm.step_to(self, count: Int) -> Step { Step { from: @point(count - 1), to: @point(count) } }

// Returns the step that it has got to, pointing the way that it's going.
pub fn Arm.step(self) -> Step { @step_to(@passed) }

// Returns the positions of the outline's steps that it has gone the whole length of.
pub fn Arm.whole_steps(self) -> List<Size> {
  List.filled_by(max(@passed - 1, 0), count => {
    (@first + @direction * count + min(@direction, 0)).floor_mod(@tree.outline.size)
  })
}

fn Arm.radius_of(self, point: Point) -> F64 { Step { from: @center, to: point }.length() }

// Goes on to where it's first this far from the center. Returns none if it turns back before that.
pub fn Arm.go_out_to(edit self, radius: F64) -> Point? {
  while @radius_of(@point(@passed)) < radius {
    @furthest = max(@furthest, @radius_of(@point(@passed)))
    @passed += 1
    has_turned_back = @radius_of(@step().nearest_to(@center)) < @furthest - F64(same_spot)
    if has_turned_back or @passed > @tree.outline.size { return none }
  }

  step = @step()
  (foot, offset) = step.measure(@center)
  along = foot + max(radius * radius - offset * offset, 0.0).sqrt()
  step.at(min(along / step.length(), 1.0))
}

// Returns the shortest way to the arm from a point that's as far out as it has gone, or none if
// that's within `gap`. Only the steps that are about as far out need trying.
fn Arm.shortest_from(self, point: Point, gap: F64) -> Step? {
  var shortest = Step { from: point, to: @step().nearest_to(point) }
  if shortest.length() <= gap { return none }

  radius = @radius_of(point)
  for stride in [-1, 1] {
    var count = @passed + stride
    while 0 <= count <= @tree.outline.size
        and (@radius_of(@point(min(count, count - stride))) - radius).abs() <= gap {
      other = Step { from: point, to: @step_to(count).nearest_to(point) }
      if other.length() <= gap { return none }
      if other.length() < shortest.length() { shortest = other }
      count += stride
    }
  }

  shortest
}

// Where two arms have parted.
pub data Parting {
  // The straight ways in to the center from the first, and out from there to the second.
  arriving: Step,
  leaving: Step,
  // The shortest way from one to the other.
  across: Step,
}

pub fn Parting.turn(self) -> F64 { @arriving.angle_to(@leaving) }

// Returns where two arms from one center are first over `gap` apart, at least `least` from it.
// Returns none if either turns back before that, as one does at a slit's tip.
pub fn find_parting(edit first: Arm, edit second: Arm, gap: F64, least: F64) -> Parting? {
  var radius = least
  loop {
    // On a curve, places that weren't equally far out could seem to be in either order.
    (a, b) = (try first.go_out_to(radius), try second.go_out_to(radius))
    if second.shortest_from(a, gap) is some(from_a)
        and first.shortest_from(b, gap) is some(from_b) {
      across = if from_a.length() <= from_b.length() { from_a } else { from_b }
      (arriving, leaving) = (Step { from: a, to: first.center }, Step { from: first.center, to: b })
      return Parting { arriving, leaving, across }
    }

    // It also looks partway along a step, since two arms can part and then join at the next point.
    // But it goes on by at least a quarter of the gap, however closely the points are spaced.
    next_point = min(first.radius_of(first.step().to), second.radius_of(second.step().to))
    radius = max(min(next_point, most_growth * radius), radius + gap / 4.0)
  }
}
