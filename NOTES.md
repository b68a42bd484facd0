# Notes

## Open questions about the spec
There are none.

## Rules that must always hold
1. The base size comes back with exactly the coordinates that I drew.
2. Every size has the same matching marks, in the same order. No mark meets or passes its neighbor,
   except that marks drawn within 0.1 mm may meet.
3. If two edges that get sewn together differ by more than their allowance, I'm told.
4. A seam that's within its allowance doesn't raise a false alarm. One that's too close to call is
   flagged.
5. A key point moves by just what its rules say, for the size that I chose for each rule's zone.
6. A mistake in a pattern or a request is refused by name, and so is a number that's out of range.
   It never gives me a wrong piece to cut.
7. I'm never given a piece from an outline that I drew plainly crossing itself.
8. Neighboring marks that I drew at least 2 mm apart along the outline are at least 1 mm apart along
   it in every size that I get.
9. In every size that I get, each angle or direction that I held is within a quarter of a degree of
   what I drew.
10. A hold never moves a key point, or a run that I didn't let it bend.
11. In every size that I get, a measured mark is on the outline, at the distance that I drew.
12. Measuring a mark never adds or moves a point of an outline.
13. If I drew no overlap and no slit outside the cloth, no size that I get has either by more than
    1 mm, however its parts were drawn touching. A slit that swings out with real cloth between its
    legs is a thin point of cloth, and not a slit outside it, so that size can come back.
14. A dart is never refused as running into itself while it crosses nothing and each of its points
    stays 0.3 mm clear of every step but its own two, whatever else is on the piece.

## Other rules
- A seam's allowance is how far its two lengths may differ, either way. It isn't the margin of cloth
  outside the stitching, and there's no separate figure for ease.
- An allowance is out of range if it's negative, or over 2^56 micrometers.
- An allowance of 0 is accepted, but only suits edges that are twins or mirror images. A slanted
  edge with a notch on it is too close to call against the same edge without one.
- A size whose rules would swap two marks is refused, and the pattern's other sizes still work.
- Rules 2 and 8 go by where a measured mark lands, and not by where its own point goes. So a size is
  refused if keeping a mark's distance would take it past its neighbor, onto it or too near it. That
  holds on a piece with just two marks too. A refusal names the point that a mark was drawn on.
- Two marks that were drawn on the very same point have no order along the outline, and may part
  either way. Marks on two points that share a spot do keep their order.
- A measured mark is rounded to the nearest micrometer, and is on a point if that puts it there. If
  several points in a row are in that place, it has the number of the one that's nearest to its own.
- A mark whose distance is just the whole outline's length comes back on the point that it's
  measured from. Each step is rounded down to a nanometer for that comparison.
- A curve is a run of points, so a drafting program that keeps splines has to flatten them first.
- Every mark is on the outline. There are none inside a piece, such as drill holes.
- There's no size past either end of the run. Anything between its ends can be asked for.
- A size in which a curved dart's legs would cross is refused, unless it's by under about 0.1 mm
  where they were drawn that close. That can happen near a fine tip when the dart narrows, and key
  points along each leg let it narrow further.
- Moves are rounded to the nearest micrometer, with ties away from zero, so mirror images grade
  alike. Between sizes, each rule is rounded before a key's rules are added up.
- A curve can gain a corner at a key point, unless that key has a hold.
- A run that needs no turn at either end is exactly plain. A turn of under a twentieth of a degree
  counts as none.
- A hold is refused when compiled if the two points that give its run's directions were drawn under
  a tenth of the run's length apart. If that's too close to call, within a nanometer for each step,
  it compiles.
- A held angle can't be kept if its unbent side shrinks to nothing, so that size is refused.
- Where two keys are within 1 mm, one's direction can reach into a run that the other bends, and
  then follows that bend. A held angle allows for it. If both keys hold their angle, they share the
  turn, and a size is refused if they don't settle on one that suits both.
- A size that a bend spoils in another way, as by crossing an edge, is refused for that reason. It
  names the place of the fault, and not the held point.
- A held piece grades alike, to the micrometer, when it's mirrored, listed from another start, or
  listed backward with before and after exchanged. The exception is a carried point between two keys
  on one spot, which follows the key that's before it in the outline, and so follows the other key
  when the piece is listed backward.
- A piece with no key points is the same in every size. One with a single key slides as a whole.
- A seam that's too close to its allowance to call, within a nanometer for each step, is flagged. So
  a mismatch's rounded lengths can differ by just the allowance.
- An edge from a point to itself goes all the way around its outline.
- Names are compared exactly. Sizes, zones, rules, pieces and seams each need different names, but
  marks can share one.
- Marks come back in the order that they were listed in, which needn't be the outline's.
- An outline has to enclose some area. It may repeat a point, or touch itself as a slit does, and
  what was drawn touching may go on touching. A slit's legs can be drawn up to 0.1 mm apart, and
  their points can slide along each other.
- A bow tie whose halves are just equal is refused as enclosing nothing, which names only the piece.
- The cloth is whichever way round most of an outline's area goes, and the rest is inside out.
- Narrow overlaps in a draft don't add up, unless the gaps between them are just a few micrometers
  wide, or under 0.1 mm long.
- A tangled draft's refusal names the point that's nearest to a wide part of the overlap. Where long
  steps cross far from any point, it names the nearest of their ends.
- A size is refused if a slit's legs would pass through each other, or the cloth would otherwise
  overlap itself, by more than about 0.1 mm. An overlap that was drawn can stay, and is refused once
  it has grown by two to four times.
- Parts that were drawn within 0.1 mm count as touching. They can stay together, part, or slide
  along each other, even past other points. A size is refused if one goes on through the other by
  more than about 0.5 mm, even where both are slits. A crossing that was drawn can stay, and is
  refused once it has grown by two to four times.
- A slit that was drawn along an edge, or within 0.1 mm of it, counts as inside the cloth. A size is
  refused if it ends up over 0.4 to 0.8 mm outside, or if cloth that was drawn there is left with no
  width. A spike that was drawn outside with no width can stay, swing and grow.
- Slits that start from one point keep their order around it, and stay inside the cloth.
- Two points in a row that were drawn on one spot may part, but only in their order. A size is
  refused if the step between them would point more nearly back along the edge that arrives than on
  along the edge that leaves. That goes for points within 0.1 mm too, once their step has tripled or
  turned by more than a right angle. At a slit's tip, as README.md defines it, they may part any
  way that overlaps no cloth.
- Of two marks that come too close, the one that's named is the first going forward along the
  outline. Across the outline's start, that's the last mark. A distance that's too close to 1 mm or
  2 mm to call, within a nanometer for each step, counts against the size.
- A jog in an edge can be undercut. A size is refused if the jog would turn by over 45 degrees, and
  lie back within 27 degrees of the edge on both sides. An overhang that was drawn can grow.
- A size in which a dart closes completely is refused, as an outline that runs into itself. In that
  check, points in a row that are within 0.1 mm count as one.
- A rule that adds up to more than a kilometer is refused, and so is a size that moves a point that
  far, or takes it that far from the origin.
- Only the first mistake that's found is reported.
