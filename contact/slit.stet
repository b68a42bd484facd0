// Finds an outline's slits, whose legs may go on touching however their points slide along them.

import graph { UnionFind }
import /geometry { is_same_spot, same_spot }
import /step { Step, are_closed, are_opposed }
import /step_tree { StepTree }

pub type Slits {
  drawn: read StepTree,
  // For each graded step, the drawn step that it came from.
  sources: [Size],
  // Two drawn steps have the same label if they're parts of one slit.
  labels: List<Size>,
}

pub fn Slits.new(drawn: StepTree, sources: [Size]) -> Slits {
  var slits = UnionFind.new()
  for (a, b) in drawn.pairs_within(same_spot) {
    if run_together(drawn.step(a), drawn.step(b)) {
      _ = slits.union(a, b)
      for step in steps_off_chord(drawn, a, b) { _ = slits.union(a, step) }
      for step in steps_off_chord(drawn, b, a) { _ = slits.union(b, step) }
    }
  }

  Slits { drawn, sources, labels: slits.labels(drawn.outline.size) }
}

// On a curved slit, one leg's long chord can stand well off the other leg's short ones. Returns
// those that leave the chord after `start`, if they come back to it, which a dart's leg doesn't.
fn steps_off_chord(drawn: StepTree, chord: Size, start: Size) -> List<Size> {
  var passed = List<Size>(), next = start
  long = drawn.step(chord)
  loop {
    next = (next + 1) % drawn.outline.size
    if run_together(long, drawn.step(next)) { return passed }
    if not are_opposed(long, drawn.step(next)) or not long.faces(drawn.step(next).to) { return [] }
    passed.push(next)
  }
}

// Whether two steps that touch after grading do so because a slit is closed there. That covers its
// legs, and the steps that end on them, such as the hem at its mouth. A slit's steps have to be
// opposed, so that a hem doesn't join two slits into one, and a slit can't cross itself.
pub fn Slits.explain(self, graded: StepTree, a: Size, b: Size) -> Bool {
  steps_beside(graded, a, b).any(first => {
    steps_beside(graded, b, a).any(second => {
      @are_one_slit(@sources[first], @sources[second])
        and are_opposed(graded.step(first), graded.step(second))
    })
  })
}

// The two steps at a tip aren't given one label, since a dart's can be short enough to look closed,
// and that would join the rest of its legs. But they may be the whole of a slit.
fn Slits.are_one_slit(self, a: Size, b: Size) -> Bool {
  (first, second) = (@drawn.step(a), @drawn.step(b))
  @labels[a] == @labels[b]
    or (is_same_spot(first.from, second.to) and is_same_spot(first.to, second.from))
}

// Returns a step, and each neighbor that joins it within 0.1 mm of another step.
fn steps_beside(tree: StepTree, start: Size, other: Size) -> List<Size> {
  var found: List<Size> = [start]
  count = tree.outline.size
  if tree.step(other).is_near(tree.step(start).from) { found.push((start + count - 1) % count) }
  if tree.step(other).is_near(tree.step(start).to) { found.push((start + 1) % count) }
  found
}

// Legs that are apart can still be a slit's, since points on a slanted line are rounded.
fn run_together(a: Step, b: Step) -> Bool {
  are_opposed(a, b) and (a.touches(b) or are_closed(a, b))
}
