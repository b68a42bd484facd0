// Sketches that several files of tests start from.

import /grading { Draft }
import ./sketches { Spot, moved, sketch }

// A quarter circle, from point 0 on the fold to point 40 at the shoulder.
pub fn still_neckline() -> Draft {
  curve = List.filled_by(41, n => {
    angle = (2.25 * F64(n)).to_radians()
    (80.0 * angle.sin(), 80.0 * angle.cos())
  })

  sketch(curve + [(200.0, 40.0), (200.0, 400.0), (0.0, 400.0)], [0, 40, 41, 42, 43])
}

pub fn neckline() -> Draft { moved(moved(still_neckline(), [0], 0, 15), [40], 15, 0) }

// A rectangle whose corners are its keys, with some points along its hem.
pub fn panel_with_hem(carried: [F64]) -> Draft {
  corners = [(200.0, 0.0), (200.0, 100.0), (0.0, 100.0)]
  last = carried.size
  sketch([(0.0, 0.0)][..] + carried.map(x => (x, 0.0)) + corners, [0, last + 1, last + 2, last + 3])
}

// A 100 mm square with these points along its hem, which count from 1. Every point is a key.
pub fn square_with_hem(inner: [Spot]) -> Draft {
  sketch([(0.0, 0.0)][..] + inner + [(100.0, 0.0), (100.0, 100.0), (0.0, 100.0)])
}

// An outline that starts with a slit up from (50, 0) to its tip, point 3, at (50, 50). Its legs
// have points 2 and 4 on them. The rest counts from point 6, and every point is a key.
pub fn slit_followed_by(rest: [Spot]) -> Draft {
  slit: List<Spot> = [(0, 0), (50, 0), (50, 20), (50, 50), (50, 22), (50, 0)]
  sketch(slit + rest)
}
