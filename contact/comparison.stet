// What each check on a touching outline is given: the piece before and after grading.

import /cloth { Cloth }
import /geometry { Point, same_spot }
import /merged { Merged, cluster_end }
import /step { Step, step_at }
import /step_tree { StepTree }

// The checks look at `before` and `after`, whose near repeats have been merged, and count steps
// along those. Both have the winding of `before`, so that a piece can't pass by turning over.
pub type Comparison {
  pub readonly before: Cloth,
  pub readonly after: Cloth,
  merged: read Merged,
  // The piece's own outline, with nothing merged.
  drawn: [Point],
  graded: [Point],
}

// Returns none if the graded outline stays over 0.1 mm clear of itself. Most do, and then there's
// nothing to check.
pub fn compare_if_touching(drawn: [Point], graded: [Point], merged: Merged) -> Comparison? {
  tree = StepTree.new(merged.in_graded.map(point => graded[point]))
  pairs = tree.pairs_within(same_spot)
  if not pairs.any(((a, b)) => tree.step(a).is_within(same_spot, tree.step(b))) { return none }

  before = Cloth.new(merged.in_drawn.map(point => drawn[point]))
  Comparison { before, after: Cloth { tree, winding: before.winding }, merged, drawn, graded }
}

// Returns the step of `before` that a step of `after` came from. It works for their starts too.
pub fn Comparison.source(self, step: Size) -> Size { @merged.sources[step] }

// Returns where a step of `after` was before grading.
pub fn Comparison.step_before(self, step: Size) -> Step { @before.step(@source(step)) }

// Returns the cloth as it was drawn and after grading, with nothing merged.
pub fn Comparison.unmerged(self) -> (Cloth, Cloth) {
  drawn = Cloth.new(@drawn)
  graded = Cloth { tree: StepTree.new(@graded), winding: drawn.winding }
  (drawn, graded)
}

// Whether any of the piece's own steps that two steps of `after` stand for have come to touch.
pub fn Comparison.have_come_to_touch(self, a: Size, b: Size) -> Bool {
  (starts, count) = (@merged.in_graded[..], @drawn.size)
  for first in starts[a]..cluster_end(starts, a, count) {
    for second in starts[b]..cluster_end(starts, b, count) {
      (i, j) = (first % count, second % count)
      if step_at(@graded, i).touches(step_at(@graded, j))
          and not step_at(@drawn, i).touches(step_at(@drawn, j)) {
        return true
      }
    }
  }

  false
}
