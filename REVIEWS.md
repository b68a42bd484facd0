# Reviews
Bugs 1, 2, 4, 6 and 7 below have been fixed, and the owner has settled that two marks on one point
have no order. Bugs 3, 5 and 8 are still open.

## 2027-01-07, of commit 84838db
Everything was tried through hosts/cpp/grading.hpp. Figures are in millimeters, and points count
from 0. The sizes are S, M and L, and M is the base. A move is from M to L, and S gets the opposite
move. Unless the keys are listed, every point is a key, and those with no move given stay put.

These showed nothing wrong:
- Measured marks on 30,000 generated pieces, with repeated points, holds and blends. Their places,
  numbers and refusals agreed with a separate model.
- 4,000 bodices with holds and evenly or unevenly drawn curves. No size was refused.
- Time: a million points with holds and measured marks, a slanted fringe of 3,000 slits, slits of
  200,000 points, and 50,000 marks on one spot. Nothing took over 3 s.
- Bad numbers, names and enums from C++, using a pattern after `Stopped`, and 16 threads at once.

The bugs came from some 300,000 sizes of squares with slits and holes, and from slits that open.

### Bugs
**1. Two points of cloth that were drawn touching can cross, and the size comes back.**
- Input: (0,0), (200,0), (200,130), (100,200), (170,100), (30,100), (100,200), (0,130). It has an
  opening whose two tips meet at (100,200). Point 3 moves by (-15,0), and point 6 by (15,0).
- Right answer: L is refused. The tips cross, and a circle 6 mm across fits in the doubled cloth,
  where none was drawn. NOTES.md refuses a size whose cloth overlaps itself by more than about
  0.1 mm, and rule 6 says that I never get a wrong piece to cut.
- What it did: L came back with no warning, though that same outline is refused as `tangled` when
  it's given as a draft. Moves of 5 are refused, but moves of 7, 15 and 30 come back, with overlaps
  of 3, 6 and 10 mm. With the tips drawn 0.001 apart, moves of 7 are refused.

**2. A slit whose tip was drawn on another edge can go out through it.**
- Input: (0,0), (100,0), (100,100), (100,0), (200,0), (200,100), (0,100), with a mark on point 2,
  which moves by (0,20).
- Right answer: L is refused. NOTES.md lets what was drawn touching go on touching, but this
  crosses, and README.md refuses a size in which a slit goes out through an edge.
- What it did: L came back with the slit's tip and its mark at (100,120), 20 mm outside the cloth.
  With the tip drawn at (100,99.999), L is refused.

**3. A slit whose legs were drawn crossing a little is refused when it's partly open.**
- Input: (0,0), (100,0), (100.3,25), (100.4,50), (100.3,75), (100,100), (100,75), (100,50),
  (100,25), (100,0), (200,0), (200,200), (0,200). The keys are 0, 1, 5 and 9 to 12. Point 1 moves by
  (-2,0), which opens the slit. Ask for halfway from M to L.
- Right answer: it comes back, with points 1 to 4 at x = 99, 99.55, 99.9 and 100.05. The overlap has
  shrunk from 0.4 to 0.05, and NOTES.md says that one which was drawn can stay until it has grown.
- What it did: "the outline would run into itself after point 3". So did each blend tried from 275
  to 600 thousandths, while 250 and L came back. Without points 6 to 8, which lie on a straight leg,
  halfway comes back. Of 1,152 such slits, opened by 0.5 to 10 mm, 272 were refused.

### For the owner to decide
README.md or NOTES.md allows each of these, but it could spoil a garment. The panel is (0,0),
(50,0), (200,0), (200,100), (0,100). Its corners are its keys, and points 2 and 3 move by (20,0).
- **Nothing checks that measured notches line up.** Add (50,100) to the panel after point 3, and put
  a plain mark there and one on point 1 that's measured forward from 0. A seam from the left edge to
  each, with an allowance of 1, isn't flagged in L, where the notches are at x = 55 and 50. If both
  are measured from the left edge, and the new point is a key that stays put, it's flagged though
  both are at 50.
- **Two marks on one point change their order between sizes** (the open question in NOTES.md). On
  the panel's point 1, measure one forward from 0 and one backward from 2. They're at x = 50 and 30
  in S, and 50 and 70 in L. SPEC.md says that every size keeps its marks in the same order.
- **A dart can be drawn right through the far edge.** (0,0), (96,0), (100,150), (104,0), (200,0),
  (200,100), (0,100) compiles and grades, though its tip is 50 mm outside the piece, since that part
  is under 3 mm wide. So do two slits that cross in an X. Rule 7 reads as if these were refused.
- **An overlap that was drawn can grow past the limit for drafts.** In (0,0), (101.7,0), (100,60),
  (100,0), (200,0), (200,100), (0,100), point 1 moves by (4.5,0). L comes back with legs that
  overlap by 6.2, and would be refused as a draft.
- **A hold can just move the corner by 1 mm.** In (0,0), (1,0), (200,0), (400,0), (400,300),
  (0,300), the corners are the keys, and points 3 and 4 move by (0,60). Point 0 holds its direction,
  bending the run after it. In L the edge turns by 8.6 degrees at point 1, so it's cut as if plain.
- **Three marks can be cut as one.** Marks at x = 50, 51.9 and 53.8 on a hem came back at 51.89,
  51.9 and 51.91, since no two neighbors were drawn 2 mm apart.

The other gaps that README.md names were as it says, and look harmless: marks on a slit's doubled
tip swapped by 0.09, a fork's arms under 2 mm long swapped, and a jog 10 deep was undercut by 15.

## 2027-01-07, a second review, of commit e566c35
This looked where the first didn't, and goes by its conventions. Its three bugs are still open, so
the numbers go on from there.

These showed nothing wrong:
- 100,000 panels with a dart, a slit or a sharp point of cloth, a third of them with holds. Each
  size that came back agreed to 0.002 with a model of README.md's rules for carrying and bending,
  and none was found with a new overlap of 0.3.
- 120,000 smoothly curved darts with evenly spaced points. None that stayed clear was refused.
- The 2.9 and 3 mm limits for drafts, on 8,000 scribbles, against a separate search for circles.
- Time: 100,000 pieces and seams, a spiral flounce of 400,000 points, and long overlaps of 2.85.
  Each call took under a second. Only jitter is slow: 40,000 points within 0.1 take 34 s to compile.
- The C++ host: use before `main`, after a fork, on a 128 kB stack, and with float traps or other
  rounding modes. Memory stayed level over 30,000 rounds of refusals and stops.

### Bugs
**4. A slit that leans near its edge can swing right out of the cloth, and the size comes back.**
- Input: (0,0), (100,0), (102,0.5), (300,50), (102,0.5), (100,0), (400,0), (400,200), (0,200). The
  slit is straight, at 14 degrees to the hem. All points but 2 and 4 are keys. Point 3 has a mark,
  and moves by (0,-59).
- Right answer: L is refused, as it is without points 2 and 4, which don't change the shape.
  NOTES.md says that slits stay inside the cloth, and README.md refuses one that would swing out
  through an edge. Its limit of 3 degrees is given only for a fork's arms.
- What it did: L came back with the whole slit below the hem, and its mark at (300,-9). Drawn
  through (102,0.09) to (300,9), the mark came back 50 mm outside. A curved slit that leaves the hem
  smoothly, through (100 + 200t, 50t²) in 40 steps, came back 30 mm outside when its tip moved by
  (0,-80). Unlike in bug 2, only the slit's mouth was drawn on the edge.

**5. A mark on a repeated point lands 10 mm away when its piece is listed backward.**
- Input: (0,0), (100,0), (100,0), (100,0), (200,0), (200,100), (150,100), (50,100), (0,100), with a
  mark on point 2. The keys are 0, 1, 3, 4, 5 and 8. Points 3 to 5 move by (10,0), and point 8 by
  (0,5). Point 5 holds its angle, bending the run after it. Then list the same piece backward, with
  that hold bending the run before it.
- Right answer: both give the same place. NOTES.md says that a held piece grades alike, to the
  micrometer, when it's listed backward.
- What it did: in L, the mark is at (100,0) one way and (110,0) the other, with no warning.

**6. A dart whose legs never touch is refused as running into itself.**
- Input: (0,0), (90,0), (129,95), (130,100), (131.5,99), (110,0), (300,0), (300,300), (250,300),
  (250,250), (250,300), (0,300). The keys are 0, 1, 3, 5 and 6. Point 5 moves by (5,0), which widens
  the dart. The slit at points 8 to 10 is far away, and doesn't move.
- Right answer: L comes back, with point 4 at (131.587,99). It does without the slit. No point of
  the dart is within 1.5 mm of another of its steps, in M or in L.
- What it did: "the outline would run into itself after point 3", for L and for blends of 100 and
  500 thousandths. It needs no slit if the tip is fine: (0,0), (90,0), (92.5,22.1), (122.4,108.9),
  (123,110), (122.8,109.4), (122.2,107.6), (110,0), (300,0), (300,300), (0,300) has keys 0, 1, 4, 7
  and 8, and the middle three move by (2,-3), (2,1) and (1,0). Nothing touches, and L is refused.
  Of 1.2 million unevenly drawn darts that stayed clear, about 1,500 were refused.

**7. A corner that was drawn overshooting by 0.3 mm is refused for a crossing of under 0.001.**
- Input: (0,0), (200.3,9.013), (200,9), (200,300), (0,300). All points but 1 are keys, and points 2
  and 3 move by (10,0). Point 1 is on the hem's line, to the nearest micrometer.
- Right answer: L comes back. NOTES.md refuses cloth that overlaps by more than about 0.1 mm, and
  README.md says that these checks allow that much error. With 9.014 for 9.013, L comes back.
- What it did: "the outline would run into itself after point 0". S came back. Of 30,000 such
  corners, with overshoots of 0.02 to 2 mm and moves of up to 10, 15% were refused.

**8. A piece that only slides can be refused in every size but the base.**
- Input: (0,0), (100,0), (99.89,0.08), (100.04,-0.17), (99.75,-0.01), (200,0), (200,300), (0,300),
  which has a little jitter on its hem. Its only key is point 0, which moves by (10,0).
- Right answer: S and L are M, moved by 10. The draft compiles, and NOTES.md says that a piece with
  a single key slides as a whole, so nothing about its shape has changed.
- What it did: both were refused, as "the outline would run into itself after point 1". That's rare:
  about 100 of 200,000 outlines with up to four stray points within 1 mm.

### For the owner to decide
README.md allows each of these, but it could spoil a garment.
- **A dart with no keys takes most of its edge's growth.** In (0,0), (90,0), (100,140), (110,0),
  (200,0), (200,300), (0,300), the corners are the keys, and points 4 and 5 move by (10,0). The dart
  is 14 wide in S and 26 in L, so the sewn waist grows by 3.9 and not 10. Only a seam would show it.
- **A notch that's drawn as a cut stops the smaller sizes.** In (0,0), (100,0), (100,6), (100,0),
  (200,0), (200,100), (0,100), with those keys and moves, the cut opens by 0.6 in L. S is refused,
  since its legs cross by as much.
- **A hold can leave a jog, even with the limit of a tenth.** In (0,0), (350,0), (391,0), (400,0),
  (400,300), (0,300), the corners are the keys, and points 3 and 4 move by (0,20). Point 0 holds its
  direction, bending the run after it. That's a turn of 3 degrees, but in L the straight hem gains
  corners of 26 and 23 degrees, at points 1 and 2.
