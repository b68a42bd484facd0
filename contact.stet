// Finds where grading has made an outline run into itself, as when a dart's legs cross.

import ./geometry { Point, is_same_spot }

// The straight line from one point of an outline to the next.
type Step { from: Point, to: Point }

// A rectangle around some steps.
type Bounds { low: Point, high: Point }

// Two items from one level of the tree of bounds, where `first <= second`.
type Pair { level: Size, first: Size, second: Size }

// Returns a point whose step touches another step that isn't its neighbor. Two steps that were
// drawn touching, as the sides of a slit are, don't count.
pub fn find_contact(drawn: [Point], graded: [Point]) -> Size? {
  require drawn.size == graded.size

  kept = distinct_points(graded)
  found = try search(kept.map(point => drawn[point]), kept.map(point => graded[point]))
  kept[found]
}

// Returns the positions of an outline's points, without those that repeat the one before. Grading
// can twist a near repeat into a loop that's far too small to cut.
fn distinct_points(outline: [Point]) -> List<Size> {
  var kept = List<Size>()
  for index, point in outline {
    if kept.last() is some(last) and is_same_spot(outline[last], point) { continue }
    kept.push(index)
  }

  while kept.size > 1 and is_same_spot(outline[kept[kept.size - 1]], outline[0]) { _ = kept.pop() }
  kept
}

fn search(drawn: [Point], graded: [Point]) -> Size? {
  if graded.is_empty() { return none }

  // Steps that are close in the outline are close on the page, so most pairs of runs are ruled out
  // high in the tree.
  levels = tree_of(List.filled_by(graded.size, start => step_at(graded, start).bounds()))
  var pending: List<Pair> = [Pair { level: levels.size - 1, first: 0, second: 0 }]
  while pending.pop() is some(Pair { level, first, second }) {
    if not levels[level][first].overlaps(levels[level][second]) { continue }

    if level > 0 {
      count = levels[level - 1].size
      for a in 2 * first..min(2 * first + 2, count) {
        for b in max(a, 2 * second)..min(2 * second + 2, count) {
          pending.push(Pair { level: level - 1, first: a, second: b })
        }
      }
    } else if 1 < second - first < graded.size - 1 {
      if touch(graded, first, second) and not touch(drawn, first, second) { return first }
    }
  }

  none
}

// Each level after the first has the bounds of each two items in the level before. The last has
// one.
fn tree_of(take leaves: List<Bounds>) -> List<List<Bounds>> {
  var levels: List<List<Bounds>> = [leaves]
  while levels.last() is some(top) and top.size > 1 {
    levels.push(top.chunks(2).map(pair => pair[0].joined(pair[pair.size - 1])))
  }

  levels
}

fn step_at(outline: [Point], start: Size) -> Step {
  Step { from: outline[start], to: outline[(start + 1) % outline.size] }
}

fn touch(outline: [Point], a: Size, b: Size) -> Bool {
  (first, second) = (step_at(outline, a), step_at(outline, b))
  first.bounds().overlaps(second.bounds()) and first.straddles(second) and second.straddles(first)
}

// Whether this step reaches the endless line through the other.
fn Step.straddles(self, other: Step) -> Bool { other.side_of(@from) * other.side_of(@to) <= 0 }

// Returns 1 for a point on one side of the step's line, -1 for the other side, and 0 for one on it.
fn Step.side_of(self, point: Point) -> Int {
  ((@to.x - @from.x) * (point.y - @from.y) - (@to.y - @from.y) * (point.x - @from.x)).sign()
}

fn Step.bounds(self) -> Bounds {
  Bounds { low: @from, high: @from }.joined(Bounds { low: @to, high: @to })
}

fn Bounds.joined(self, other: Bounds) -> Bounds {
  Bounds {
    low: Point { x: min(@low.x, other.low.x), y: min(@low.y, other.low.y) },
    high: Point { x: max(@high.x, other.high.x), y: max(@high.y, other.high.y) },
  }
}

fn Bounds.overlaps(self, other: Bounds) -> Bool {
  @low.x <= other.high.x
    and other.low.x <= @high.x
    and @low.y <= other.high.y
    and other.low.y <= @high.y
}
