// An index of an outline's steps. Steps that are close in the outline are close on the page, so a
// search rules out most runs of them high in the tree.

import ./geometry { Point }
import ./step { Bounds, Step, step_at }

pub type StepTree {
  pub readonly outline: List<Point>,
  // The first level has each step's bounds. Each of the others has the bounds of each two items in
  // the level before, and the last has one.
  levels: List<List<Bounds>>,
}

pub fn StepTree.new(take outline: List<Point>) -> StepTree {
  require not outline.is_empty()

  leaves = List.filled_by(outline.size, start => step_at(outline, start).bounds())
  var levels: List<List<Bounds>> = [leaves]
  while levels.last() is some(top) and top.size > 1 {
    levels.push(top.chunks(2).map(pair => pair[0].joined(pair[pair.size - 1])))
  }

  StepTree { outline, levels }
}

pub fn StepTree.step(self, start: Size) -> Step { step_at(@outline, start) }

pub fn StepTree.touch(self, a: Size, b: Size) -> Bool { @step(a).touches(@step(b)) }

// Two items from one level of the tree, where `first <= second`.
type Pair { level: Size, first: Size, second: Size }

// Tries each two steps that aren't neighbors and whose bounds are within `gap`, earlier step first.
// Returns the earlier step of the first pair that `is_wanted` accepts.
pub fn StepTree.find_pair(self, gap: Size, is_wanted: fn(Size, Size) -> Bool) -> Size? {
  var pending: List<Pair> = [Pair { level: @levels.size - 1, first: 0, second: 0 }]
  while pending.pop() is some(Pair { level, first, second }) {
    if not @levels[level][first].is_within(gap, @levels[level][second]) { continue }

    if level > 0 {
      count = @levels[level - 1].size
      for a in 2 * first..min(2 * first + 2, count) {
        for b in max(a, 2 * second)..min(2 * second + 2, count) {
          pending.push(Pair { level: level - 1, first: a, second: b })
        }
      }
    } else if 1 < second - first < @outline.size - 1 and is_wanted(first, second) {
      return first
    }
  }

  none
}

// Whether `is_wanted` accepts any step whose bounds are within `gap` of a point.
pub fn StepTree.any_step_around(
  self,
  point: Point,
  gap: Size,
  is_wanted: fn(Step) -> Bool,
) -> Bool {
  @any_step_near(Step { from: point, to: point }.bounds(), gap, is_wanted)
}

// The same, for those within `gap` of a rectangle.
pub fn StepTree.any_step_near(self, area: Bounds, gap: Size, is_wanted: fn(Step) -> Bool) -> Bool {
  var pending: List<(Size, Size)> = [(@levels.size - 1, 0)]
  while pending.pop() is some((level, item)) {
    if not @levels[level][item].is_within(gap, area) { continue }

    if level > 0 {
      for part in 2 * item..min(2 * item + 2, @levels[level - 1].size) {
        pending.push((level - 1, part))
      }
    } else if is_wanted(@step(item)) {
      return true
    }
  }

  false
}

// Returns how many times the outline goes around a point, counting the way from x to y as positive.
pub fn StepTree.winding_around(self, point: Point) -> Int {
  var turns = 0, start = 0, level = @levels.size - 1
  while start < @outline.size {
    // This finds the longest run of steps from `start` that stays clear of the point.
    while level > 0 and @levels[level][start >> level].has(point) { level -= 1 }
    end = start + (1 << level)

    // Such a run counts the same as one step between its ends: 1 if that goes up past the right of
    // the point, and -1 if it goes down.
    chord = Step { from: @outline[start], to: @outline[if end < @outline.size { end } else { 0 }] }
    rise = Int(chord.to.y > point.y) - Int(chord.from.y > point.y)
    if rise != 0 and chord.side_of(point) == rise { turns += rise }

    (start, level) = (end, Int(u64(end).trailing_zeros()))
  }

  turns
}
