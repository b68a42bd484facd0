// Lemmas about holds.

part of hold

// The outline that was drawn keeps its own holds.
pub proof fn drawn_keeps_holds(ends: [HeldEnd], drawn: Piece) {
  require cover_holds(ends, drawn)

  claim keeps_holds(drawn, drawn.outline)

  prove every end in ends {
    is_kept(drawn.outline, drawn.outline, end.hold.keep, end.key, end.toward, end.behind)
  } by {
    aligns_with_itself(
      way_between(drawn.outline, end.key, end.behind),
      way_between(drawn.outline, end.key, end.toward),
    )
  }
}

proof fn aligns_with_itself(a: Way, b: Way) {
  require a.along(a) > 0, b.along(b) > 0

  claim are_aligned(b, b) and are_aligned(seen_from(a, b), seen_from(a, b))
}

// The harm that holds rule out, in plain coordinates. Take a curve that was drawn square to an
// upright fold, at a key that holds its angle. While the fold is still upright, the curve's first
// step rises or falls by no more than 1 in 230, so the unfolded cloth has no V.
pub proof fn fold_has_no_v(drawn: Piece, graded: [Point], key: KeyPoint) {
  require keeps_holds(drawn, graded), drawn.keys.has(key), key.hold?.keep == :angle
  require drawn.outline.size == graded.size, 1 <= key.point < graded.size - 1
  require drawn.outline[key.point - 1].x == drawn.outline[key.point].x
  require drawn.outline[key.point - 1].y >= drawn.outline[key.point].y + 1000
  require drawn.outline[key.point + 1].x >= drawn.outline[key.point].x + 1000
  require drawn.outline[key.point + 1].y == drawn.outline[key.point].y
  require graded[key.point - 1].x == graded[key.point].x

  claim 230 * (graded[key.point + 1].y - graded[key.point].y).abs()
    <= (graded[key.point + 1].x - graded[key.point].x).abs()

  (outline, at) = (drawn.outline, key.point)
  prove every point: Int {
    if gives_direction(outline, at, :after, point) { point == at + 1 }
  }

  prove every point: Int {
    if gives_direction(outline, at, :before, point) { point == at - 1 }
  }

  // The hold measures the curve against the fold, or the fold against the curve.
  prove is_kept(outline, graded, :angle, at, at + 1, at - 1)
    or is_kept(outline, graded, :angle, at, at - 1, at + 1)
  stays_level(
    way_between(outline, at, at - 1),
    way_between(outline, at, at + 1),
    way_between(graded, at, at - 1),
    way_between(graded, at, at + 1),
  )
}

proof fn stays_level(fold: Way, curve: Way, new_fold: Way, new_curve: Way) {
  require fold.x == 0, new_fold.x == 0, curve.y == 0
  require are_aligned(seen_from(fold, curve), seen_from(new_fold, new_curve))
    or are_aligned(seen_from(curve, fold), seen_from(new_curve, new_fold))

  claim 230 * new_curve.y.abs() <= new_curve.x.abs()

  scale = fold.y * curve.x * new_fold.y
  prove scale * new_curve.x > 0 and 230 * (scale * new_curve.y).abs() <= scale * new_curve.x
}
