# Notes

## Open questions about the spec
There are none.

## Rules that must always hold
1. The base size comes back with exactly the coordinates that I drew.
2. Every size has the same matching marks, in the same order. No mark meets or passes its neighbor,
   except that marks drawn within 0.1 mm may meet.
3. If two edges that get sewn together differ by more than their allowance, I'm told.
4. A seam that's within its allowance doesn't raise a false alarm. One that's too close to call is
   flagged.
5. A key point moves by just what its rules say, for the size that I chose for each rule's zone.
6. A mistake in a pattern or a request is refused by name, and so is a number that's out of range.
   It never gives me a wrong piece to cut.
7. I'm never given a piece from an outline that I drew plainly crossing itself.
8. Neighboring marks that I drew at least 2 mm apart along the outline are at least 1 mm apart along
   it in every size that I get.
9. In every size that I get, each angle or direction that I held is within a quarter of a degree of
   what I drew.
10. A hold never moves a key point, or a run that I didn't let it bend.
11. In every size that I get, a measured mark is on the outline, at the distance that I drew.
12. Measuring a mark never adds or moves a point of an outline.
13. If I drew no overlap and no slit outside the cloth, no size that I get has either by more than
    1 mm, however its parts were drawn touching. A slit that swings out with real cloth between its
    legs is a thin point of cloth, and not a slit outside it, so that size can come back.
14. A dart is never refused as running into itself while it crosses nothing and each of its points
    stays 0.3 mm clear of every step but its own two, whatever else is on the piece.

## Other rules
### Drafts and refusals
- Only the first mistake that's found is reported.
- Names are compared exactly. Sizes, zones, rules, pieces and seams each need different names, but
  marks can share one.
- The limit of a kilometer applies along each axis, to a rule's total, to a key's move, and to a
  point's distance from the origin in any size. An allowance goes from 0 to 2^56 micrometers.
- An outline has to enclose some area, which a bow tie with equal halves doesn't, and that refusal
  names only the piece. The cloth is whichever way round most of the area goes, and the rest is
  inside out.
- A draft is refused if a circle 3 mm across fits where its cloth is doubled or inside out, and
  accepted if one of 2.9 mm doesn't. Narrow overlaps don't add up, unless the gaps between them are
  just a few micrometers wide, or under 0.1 mm long. The refusal names the point that's nearest to a
  wide part of the overlap, or the nearest end of long steps that cross far from any point.

### Rounding
- Moves are rounded with ties away from zero, so mirror images grade alike. Between sizes, each rule
  is rounded before a key's rules are added up.
- A length that's too close to call counts against a seam or the spacing of marks, and in favor of a
  hold's tenth. So a mismatch's rounded lengths can differ by just the allowance, and an allowance
  of 0 only suits edges that are twins or mirror images.

### Marks
- Rules 2 and 8 go by where a measured mark lands, after any bend, and not by where its own point
  goes. The last mark and the first are neighbors, even on a piece with just two.
- A refusal names the point that a mark was drawn on. Of two marks, it names the first going forward
  along the outline, which across the outline's start is the last mark.
- A mark that's measured from its own point stays on it. One whose distance is just the whole
  outline's length, with each step rounded down to a nanometer, lands where it's measured from.
- A measured mark is rounded to the nearest micrometer, and is on a point if that puts it there. If
  several points in a row are in that place, it has the number of the one that's nearest to its own.

### Holds
A key's direction, on each side, is toward the first point that was drawn at least 1 mm from it.
Plain is a size's shape with no holds.
- For a held angle, one run that bends makes the whole turn, and two make half each. A size is
  refused if the angle's unbent side shrinks to nothing.
- A run can only bend if it has two carried points at least 1 mm from both of its keys, and the
  points that give its two directions were drawn at least a tenth of its length apart along it.
- The point that gives the held end's direction swings about the key, by the turn that's needed.
  Every other carried point takes a share of that point's move, by its drawn distance along the run.
  The share rises evenly from 0 at the key to 1 at that point. It goes on at the same slope along a
  cubic, which levels out at 0 on the point that gives the far end's direction.
- A run that's bent from both ends takes the sum of the two bends, and an end that no hold bends
  keeps its plain direction. A turn of under a twentieth of a degree counts as none, and a run that
  needs none is exactly plain.
- Where two keys are within 1 mm, one's direction can reach into a run that the other bends, and
  then follows that bend. A held angle allows for it. If both keys hold their angle, they share the
  turn, and a size is refused if they don't settle on one that suits both.
- Seams are measured, and every other check is made, on the bent outline, so a hold can cure a size
  or spoil it. A refusal then names the place of the fault, and not the held point.
- A held piece grades alike, to the micrometer, when it's mirrored, listed from another start, or
  listed backward with before and after exchanged. The exception is a carried point between two keys
  on one spot, which follows the other key when the piece is listed backward.

### A size's shape
- Two points in a row that were drawn on one spot may part, but they and their marks keep their
  order. A size is refused if the step between them would point more nearly back along the edge that
  arrives than on along the edge that leaves. That goes for points within 0.1 mm too, once their
  step has tripled or turned by more than a right angle.
- At a slit's tip, such points may part any way that overlaps no cloth. A tip is a slit's if its two
  steps were drawn within 0.1 mm of each other where the shorter one ends, or crossing by up to 1 mm
  there. A sharp point of cloth is measured as crossed legs are. Steps under 10 mm are extended to
  10 mm for this, so a tip is a dart's if its legs part by at least 1 mm in 100.
- A size is refused if a jog in an edge would turn by over 45 degrees, and lie back within 27
  degrees of the edge on both sides. A jog can be undercut short of that, and an overhang that was
  drawn can grow.
- A size is refused as running into itself if a dart closes completely, or its legs cross. Points in
  a row that are within 0.1 mm count as one for that. A curved dart can cross near a fine tip as it
  narrows, and key points along each leg let it narrow further.
- Parts that were drawn within 0.1 mm count as touching, as a slit's legs do. They can stay
  together, part, or slide along each other, even past other points. An overlap or a crossing that
  was drawn is refused once it has grown by two to four times.
- A slit that was drawn along an edge, or within 0.1 mm of it, counts as inside the cloth. A size is
  refused if it ends up over 0.4 to 0.8 mm outside, or if cloth that was drawn, such as a tab, is
  left with no width.
- Slits that start from one point keep their order around it.
