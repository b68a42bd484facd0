// An index of an outline's steps. Steps that are close in the outline are close on the page, so a
// search rules out most runs of them high in the tree.

import ./geometry { Point }
import ./step { Bounds, Step, step_at }

pub type StepTree {
  outline: List<Point>,
  // The first level has each step's bounds. Each of the others has the bounds of each two items in
  // the level before, and the last has one.
  levels: List<List<Bounds>>,
}

pub fn StepTree.new(take outline: List<Point>) -> StepTree {
  require not outline.is_empty()

  leaves = List.filled_by(outline.size, start => step_at(outline, start).bounds())
  var levels: List<List<Bounds>> = [leaves]
  while levels.last() is some(top) and top.size > 1 {
    levels.push(top.chunks(2).map(pair => pair[0].joined(pair[pair.size - 1])))
  }

  StepTree { outline, levels }
}

pub fn StepTree.step(self, start: Size) -> Step { step_at(@outline, start) }

// Two items from one level of the tree, where `first <= second`.
type Pair { level: Size, first: Size, second: Size }

// Tries each two steps that aren't neighbors and whose bounds overlap, earlier step first. Returns
// the earlier step of the first pair that `is_wanted` accepts.
pub fn StepTree.find_pair(self, is_wanted: fn(Size, Size) -> Bool) -> Size? {
  var pending: List<Pair> = [Pair { level: @levels.size - 1, first: 0, second: 0 }]
  while pending.pop() is some(Pair { level, first, second }) {
    if not @levels[level][first].overlaps(@levels[level][second]) { continue }

    if level > 0 {
      count = @levels[level - 1].size
      for a in 2 * first..min(2 * first + 2, count) {
        for b in max(a, 2 * second)..min(2 * second + 2, count) {
          pending.push(Pair { level: level - 1, first: a, second: b })
        }
      }
    } else if 1 < second - first < @outline.size - 1 and is_wanted(first, second) {
      return first
    }
  }

  none
}
