# Notes

## Open questions about the spec
- **What is a seam's "allowance"?** Here it's how far the two lengths may differ, either way, and
  not the margin of cloth outside the stitching. There's no separate figure for intended ease, since
  the spec says that any difference over the allowance is flagged. So a sleeve cap that has lost its
  ease isn't flagged.
- **What should a size do if its rules would swap two marks?** Here that size is refused, and the
  pattern's other sizes still work.
- **Are curves splines?** Here a curve is a run of closely spaced points, as in the trade's exchange
  files. A drafting program that keeps splines has to flatten them first.
- **Does "any size" go past the ends of the size run?** Here it doesn't, since no rule says how a
  point moves there. Anything between the smallest and the largest size can be asked for.
- **Are there marks inside a piece, such as drill holes?** Here every mark is on the outline.

## Rules that must always hold
1. The base size comes back with exactly the coordinates that I drew.
2. Every size has the same matching marks, in the same order. No mark meets or passes its neighbor.
3. If two edges that get sewn together differ by more than their allowance, I'm told.
4. A seam that's within its allowance doesn't raise a false alarm.
5. A key point moves by just what its rules say, for the size that I chose for each rule's zone.
6. A mistake in a pattern or a request is refused by name. It never gives me a wrong piece to cut.
