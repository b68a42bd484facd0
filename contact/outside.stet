// Finds where a slit has left the cloth. One that was drawn along an edge can do that without
// crossing anything or flipping a corner, so this looks for outline that has no cloth beside it.

import /cloth { Cloth, beside, clearance, places_beside }
import /geometry { Point, same_spot }
import /step { Step, are_closed }
import /step_tree { StepTree }
import ./arm { Arm }
import ./comparison { Comparison }

// How far the middle of a stretch can be from the cloth. Its ends can be twice as far.
const margin = 400

// Cloth that's thinner than this is a hair, such as the end of a very sharp point.
const hair = 20.0

// The search for a hair goes this many times further out at each try. A sharp point's cloth is
// found once it's `clearance` thick, so going half as far again still lands where it's well under a
// hair.
const hair_search_growth = 1.5

// Returns a step that was drawn beside the cloth, and has left it.
pub fn find_stray_slit(piece: Comparison) -> Size? {
  // The steps are merged ones, but the cloth beside them isn't, since merging can cut off a corner
  // or put a sliver between a slit's legs.
  after = piece.after.tree
  (drawn, graded) = piece.unmerged()

  // These are the stretches with no cloth beside them that were drawn that way, and the middles of
  // those that weren't.
  var spikes = List<Step>(), suspects = List<(Size, Point)>()
  for start, company in company_of_steps(after) {
    step = after.step(start)
    if company == :nothing { continue }
    if company == :other_leg and has_cloth_beside(graded, step, 0.5) { continue }

    for stretch in stretches(after, step) {
      if has_cloth_beside(graded, step, stretch.middle()) { continue }
      if was_beside_cloth(drawn, piece.step_before(start), stretch.middle()) {
        suspects.push((start, step.at(stretch.middle())))
      } else {
        spikes.push(Step { from: step.at(stretch.from), to: step.at(stretch.to) })
      }
    }
  }

  // A spike can slide along the edge that it's in line with, as an overshot corner does.
  for (start, place) in suspects {
    if is_stray(graded, after, start, place) and not spikes.any(spike => spike.is_near(place)) {
      return start
    }
  }

  none
}

// What comes within 0.1 mm of a step, other than where its neighbors join it.
type Company = nothing | other_leg | more

fn company_of_steps(tree: StepTree) -> List<Company> {
  // The search for pairs leaves out neighbors, such as the two steps at a tip.
  count = tree.outline.size
  var found = List.filled_by(count, start => {
    neighbors = [(start + count - 1) % count, (start + 1) % count]
    is_at_tip = neighbors.any(other => are_closed(tree.step(start), tree.step(other)))
    if is_at_tip { Company.other_leg } else { Company.nothing }
  })

  for (a, b) in tree.pairs_within(same_spot) {
    if are_closed(tree.step(a), tree.step(b)) {
      if found[a] == :nothing { found[a] = :other_leg }
      if found[b] == :nothing { found[b] = :other_leg }
    } else if tree.step(a).is_within(same_spot, tree.step(b)) {
      (found[a], found[b]) = (:more, :more)
    }
  }

  found
}

// Part of a step, between two shares of its length.
type Stretch { from: F64, to: F64 }

fn Stretch.middle(self) -> F64 { (@from + @to) / 2.0 }

// Cuts a step wherever another crosses it or ends near it, since what's beside it can change there.
fn stretches(tree: StepTree, step: Step) -> List<Stretch> {
  var cuts = List<F64>()
  for other in tree.steps_near(step.bounds(), 2 * margin) {
    if step.is_near(other.from, 2 * margin) { cuts.push(step.share_at(other.from)) }
    if step.crossing(other) is some(place) { cuts.push(step.share_at(place)) }
  }

  // Cuts that are on one spot count as one.
  least = F64(same_spot) / step.length()
  var found = List<Stretch>(), from = 0.0
  for cut in cuts.sorted_by(share => share) {
    if from + least < cut < 1.0 - least {
      found.push(Stretch { from, to: cut })
      from = cut
    }
  }

  found.push(Stretch { from, to: 1.0 })
  found
}

// Whether there's cloth at some distance to one side or the other of a place on a step.
fn has_cloth_beside(cloth: Cloth, step: Step, share: F64, distance: F64 = clearance) -> Bool {
  length = step.length()
  [F64(cloth.winding), -F64(cloth.winding)].any(side => {
    beside(step, length, share * length, side * distance) is some(place) and cloth.covers(place)
  })
}

// Whether a place on a step was drawn on the cloth, to 0.1 mm. It wasn't if it was on the side of a
// thin spike, or if any of its step was outside.
fn was_beside_cloth(drawn: Cloth, step: Step, share: F64) -> Bool {
  step.from == step.to or stretches(drawn.tree, step).all(stretch => {
    is_elsewhere = not stretch.from <= share <= stretch.to
    has_cloth_beside(drawn, step, stretch.middle(), F64(same_spot) + clearance)
      or (is_elsewhere and has_cloth_beside(drawn, step, stretch.middle()))
  })
}

// Whether a place on a step is away from all cloth, and isn't just the end of a very sharp point.
fn is_stray(cloth: Cloth, tree: StepTree, start: Size, place: Point) -> Bool {
  is_near_cloth = cloth.tree.steps_around(place, margin).any(step => {
    step.from != step.to and places_beside(step, place, F64(margin)).any(near => cloth.covers(near))
  })

  arms = [Arm.ahead(tree, place, start), Arm.back(tree, place, start)]
  not is_near_cloth and not arms.any(arm => leads_to_hair(cloth, arm))
}

// Whether the first cloth that an arm comes to goes on as a hair. A point of cloth widens
// gradually, so that's what lies beyond the part that's too thin to find.
fn leads_to_hair(cloth: Cloth, start: Arm) -> Bool {
  var arm = copy start, radius = F64(margin)
  loop {
    place = arm.go_out_to(radius) else return false
    if has_cloth_beside(cloth, arm.step(), arm.step().share_at(place)) { break }
    radius *= hair_search_growth
  }

  beyond = arm.go_out_to(radius + F64(margin)) else return false
  not has_cloth_beside(cloth, arm.step(), arm.step().share_at(beyond), hair)
}
