// Finds an outline's slits, whose legs may go on touching however their points slide along them.

import graph { UnionFind }
import /geometry { is_same_spot, same_spot }
import /step { Step, are_closed, are_opposed }
import /step_tree { StepTree }
import ./comparison { Comparison }

pub type Slits {
  piece: read Comparison,
  // Two steps of `before` have the same label if they're parts of one slit.
  labels: List<Size>,
}

pub fn Slits.new(piece: Comparison) -> Slits {
  before = piece.before.tree
  var slits = UnionFind.new()
  for (a, b) in before.pairs_within(same_spot) {
    if run_together(before.step(a), before.step(b)) {
      _ = slits.union(a, b)
      for step in steps_off_chord(before, a, b) { _ = slits.union(a, step) }
      for step in steps_off_chord(before, b, a) { _ = slits.union(b, step) }
    }
  }

  Slits { piece, labels: slits.labels(before.outline.size) }
}

// On a curved slit, one leg's long chord can stand well off the other leg's short ones. Returns
// those that leave the chord after `start`, if they come back to it, which a dart's leg doesn't.
fn steps_off_chord(before: StepTree, chord: Size, start: Size) -> List<Size> {
  var passed = List<Size>(), next = start
  long = before.step(chord)
  loop {
    next = (next + 1) % before.outline.size
    if run_together(long, before.step(next)) { return passed }
    if not are_opposed(long, before.step(next)) or not long.faces(before.step(next).to) {
      return []
    }

    passed.push(next)
  }
}

// Whether two steps that touch after grading do so because a slit is closed there. That covers its
// legs, and the steps that end on them, such as the hem at its mouth. A slit's steps have to be
// opposed, so that a hem doesn't join two slits into one, and a slit can't cross itself.
pub fn Slits.explain(self, a: Size, b: Size) -> Bool {
  after = @piece.after.tree
  steps_beside(after, a, b).any(first => {
    steps_beside(after, b, a).any(second => {
      @are_one_slit(@piece.source(first), @piece.source(second))
        and are_opposed(after.step(first), after.step(second))
    })
  })
}

// The two steps at a tip aren't given one label, since a dart's can be short enough to look closed,
// and that would join the rest of its legs. But they may be the whole of a slit.
fn Slits.are_one_slit(self, a: Size, b: Size) -> Bool {
  (first, second) = (@piece.before.step(a), @piece.before.step(b))
  @labels[a] == @labels[b]
    or (is_same_spot(first.from, second.to) and is_same_spot(first.to, second.from))
}

// Returns a step, and each neighbor that joins it within 0.1 mm of another step.
fn steps_beside(tree: StepTree, start: Size, other: Size) -> List<Size> {
  var found: List<Size> = [start]
  count = tree.outline.size
  if tree.step(other).is_near(tree.step(start).from) { found.push((start + count - 1) % count) }
  if tree.step(other).is_near(tree.step(start).to) { found.push((start + 1) % count) }
  found
}

// Legs that are apart can still be a slit's, since points on a slanted line are rounded.
fn run_together(a: Step, b: Step) -> Bool {
  are_opposed(a, b) and (a.touches(b) or are_closed(a, b))
}
