// An index of an outline's steps. Steps that are close in the outline are close on the page, so a
// search rules out most chains of them high in the tree.

import ./geometry { Point }
import ./step { Bounds, Step, step_at }

pub type StepTree {
  pub readonly outline: List<Point>,
  // The first level has each step's bounds. Each of the others has the bounds of each two items in
  // the level before, and the last has one.
  levels: List<List<Bounds>>,
}

pub fn StepTree.new(take outline: List<Point>) -> StepTree {
  require not outline.is_empty()

  leaves = List.filled_by(outline.size, start => step_at(outline, start).bounds())
  var levels: List<List<Bounds>> = [leaves]
  while levels.last() is some(top) and top.size > 1 {
    levels.push(top.chunks(2).map(pair => pair[0].joined(pair[pair.size - 1])))
  }

  StepTree { outline, levels }
}

pub fn StepTree.step(self, start: Size) -> Step { step_at(@outline, start) }

pub fn StepTree.touch(self, a: Size, b: Size) -> Bool { @step(a).touches(@step(b)) }

// Returns each two steps that aren't neighbors and whose bounds are within `gap`, with the earlier
// step first. A refusal names the first fault that's found, so their order decides its point.
pub fn StepTree.pairs_within(self, gap: Size) -> StepPairs {
  StepPairs { tree: self, gap, pending: [Pair { level: @levels.size - 1, first: 0, second: 0 }] }
}

pub type StepPairs { tree: read StepTree, gap: Size, pending: List<Pair> }

// Two items from one level of the tree whose bounds are within the gap, where `first <= second`.
type Pair { level: Size, first: Size, second: Size }

pub StepPairs is Iterator {
  fn next(edit self) -> (Size, Size)? {
    while @pending.pop() is some(Pair { level, first, second }) {
      if level > 0 {
        below = @tree.levels[level - 1]
        for a in 2 * first..min(2 * first + 2, below.size) {
          for b in max(a, 2 * second)..min(2 * second + 2, below.size) {
            if below[a].is_within(@gap, below[b]) {
              @pending.push(Pair { level: level - 1, first: a, second: b })
            }
          }
        }
      } else if 1 < second - first < @tree.outline.size - 1 {
        return (first, second)
      }
    }

    none
  }
}

// Returns each step whose bounds are within `gap` of a rectangle.
pub fn StepTree.steps_near(self, area: Bounds, gap: Size) -> NearSteps {
  NearSteps { tree: self, area, gap, pending: [(@levels.size - 1, 0)] }
}

// The same, for those within `gap` of a point.
pub fn StepTree.steps_around(self, point: Point, gap: Size) -> NearSteps {
  @steps_near(Step { from: point, to: point }.bounds(), gap)
}

pub type NearSteps { tree: read StepTree, area: Bounds, gap: Size, pending: List<(Size, Size)> }

pub NearSteps is Iterator {
  fn next(edit self) -> Step? {
    levels = @tree.levels
    while @pending.pop() is some((level, item)) {
      if not levels[level][item].is_within(@gap, @area) { continue }
      if level == 0 { return @tree.step(item) }

      for part in 2 * item..min(2 * item + 2, levels[level - 1].size) {
        @pending.push((level - 1, part))
      }
    }

    none
  }
}

// Returns how many times the outline goes around a point, counting the way from x to y as positive.
pub fn StepTree.winding_around(self, point: Point) -> Int {
  var turns = 0, start = 0, level = @levels.size - 1
  while start < @outline.size {
    // This finds the longest chain of steps from `start` that stays clear of the point.
    while level > 0 and @levels[level][start >> level].has(point) { level -= 1 }
    end = start + (1 << level)

    // Such a chain counts the same as one step between its ends: 1 if that goes up past the right
    // of the point, and -1 if it goes down.
    chord = Step { from: @outline[start], to: @outline[if end < @outline.size { end } else { 0 }] }
    rise = Int(chord.to.y > point.y) - Int(chord.from.y > point.y)
    if rise != 0 and chord.side_of(point) == rise { turns += rise }

    (start, level) = (end, Int(u64(end).trailing_zeros()))
  }

  turns
}
