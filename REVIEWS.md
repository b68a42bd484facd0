# Reviews

## 2027-01-07, of commit 84838db
Everything was tried through hosts/cpp/grading.hpp. Figures are in millimeters, and points count
from 0. The sizes are S, M and L, and M is the base. A move is from M to L, and S gets the opposite
move. Unless the keys are listed, every point is a key, and those with no move given stay put.

These showed nothing wrong:
- Measured marks on 30,000 generated pieces, with repeated points, holds and blends. Their places,
  numbers and refusals agreed with a separate model.
- 4,000 bodices with holds and evenly or unevenly drawn curves. No size was refused.
- Time: a million points with holds and measured marks, a slanted fringe of 3,000 slits, slits of
  200,000 points, and 50,000 marks on one spot. Nothing took over 3 s.
- Bad numbers, names and enums from C++, using a pattern after `Stopped`, and 16 threads at once.

The bugs came from some 300,000 sizes of squares with slits and holes, and from slits that open.

### Bugs
**1. Two points of cloth that were drawn touching can cross, and the size comes back.**
- Input: (0,0), (200,0), (200,130), (100,200), (170,100), (30,100), (100,200), (0,130). It has an
  opening whose two tips meet at (100,200). Point 3 moves by (-15,0), and point 6 by (15,0).
- Right answer: L is refused. The tips cross, and a circle 6 mm across fits in the doubled cloth,
  where none was drawn. NOTES.md refuses a size whose cloth overlaps itself by more than about
  0.1 mm, and rule 6 says that I never get a wrong piece to cut.
- What it did: L came back with no warning, though that same outline is refused as `tangled` when
  it's given as a draft. Moves of 5 are refused, but moves of 7, 15 and 30 come back, with overlaps
  of 3, 6 and 10 mm. With the tips drawn 0.001 apart, moves of 7 are refused.

**2. A slit whose tip was drawn on another edge can go out through it.**
- Input: (0,0), (100,0), (100,100), (100,0), (200,0), (200,100), (0,100), with a mark on point 2,
  which moves by (0,20).
- Right answer: L is refused. NOTES.md lets what was drawn touching go on touching, but this
  crosses, and README.md refuses a size in which a slit goes out through an edge.
- What it did: L came back with the slit's tip and its mark at (100,120), 20 mm outside the cloth.
  With the tip drawn at (100,99.999), L is refused.

**3. A slit whose legs were drawn crossing a little is refused when it's partly open.**
- Input: (0,0), (100,0), (100.3,25), (100.4,50), (100.3,75), (100,100), (100,75), (100,50),
  (100,25), (100,0), (200,0), (200,200), (0,200). The keys are 0, 1, 5 and 9 to 12. Point 1 moves by
  (-2,0), which opens the slit. Ask for halfway from M to L.
- Right answer: it comes back, with points 1 to 4 at x = 99, 99.55, 99.9 and 100.05. The overlap has
  shrunk from 0.4 to 0.05, and NOTES.md says that one which was drawn can stay until it has grown.
- What it did: "the outline would run into itself after point 3". So did each blend tried from 275
  to 600 thousandths, while 250 and L came back. Without points 6 to 8, which lie on a straight leg,
  halfway comes back. Of 1,152 such slits, opened by 0.5 to 10 mm, 272 were refused.

### For the owner to decide
README.md or NOTES.md allows each of these, but it could spoil a garment. The panel is (0,0),
(50,0), (200,0), (200,100), (0,100). Its corners are its keys, and points 2 and 3 move by (20,0).
- **Nothing checks that measured notches line up.** Add (50,100) to the panel after point 3, and put
  a plain mark there and one on point 1 that's measured forward from 0. A seam from the left edge to
  each, with an allowance of 1, isn't flagged in L, where the notches are at x = 55 and 50. If both
  are measured from the left edge, and the new point is a key that stays put, it's flagged though
  both are at 50.
- **Two marks on one point change their order between sizes** (the open question in NOTES.md). On
  the panel's point 1, measure one forward from 0 and one backward from 2. They're at x = 50 and 30
  in S, and 50 and 70 in L. SPEC.md says that every size keeps its marks in the same order.
- **A dart can be drawn right through the far edge.** (0,0), (96,0), (100,150), (104,0), (200,0),
  (200,100), (0,100) compiles and grades, though its tip is 50 mm outside the piece, since that part
  is under 3 mm wide. So do two slits that cross in an X. Rule 7 reads as if these were refused.
- **An overlap that was drawn can grow past the limit for drafts.** In (0,0), (101.7,0), (100,60),
  (100,0), (200,0), (200,100), (0,100), point 1 moves by (4.5,0). L comes back with legs that
  overlap by 6.2, and would be refused as a draft.
- **A hold can just move the corner by 1 mm.** In (0,0), (1,0), (200,0), (400,0), (400,300),
  (0,300), the corners are the keys, and points 3 and 4 move by (0,60). Point 0 holds its direction,
  bending the run after it. In L the edge turns by 8.6 degrees at point 1, so it's cut as if plain.
- **Three marks can be cut as one.** Marks at x = 50, 51.9 and 53.8 on a hem came back at 51.89,
  51.9 and 51.91, since no two neighbors were drawn 2 mm apart.

The other gaps that README.md names were as it says, and look harmless: marks on a slit's doubled
tip swapped by 0.09, a fork's arms under 2 mm long swapped, and a jog 10 deep was undercut by 15.
