// Sketches that the tests of holds and of measured marks share.

import /grading { Draft }
import ./sketches { moved, sketch }

// A quarter circle, from point 0 on the fold to point 40 at the shoulder.
pub fn still_neckline() -> Draft {
  curve = List.filled_by(41, n => {
    angle = (2.25 * F64(n)).to_radians()
    (80.0 * angle.sin(), 80.0 * angle.cos())
  })

  sketch(curve + [(200.0, 40.0), (200.0, 400.0), (0.0, 400.0)], [0, 40, 41, 42, 43])
}

pub fn neckline() -> Draft { moved(moved(still_neckline(), [0], 0, 15), [40], 15, 0) }

// A rectangle whose corners are its keys, with some points along its hem.
pub fn panel_with_hem(carried: [F64]) -> Draft {
  corners = [(200.0, 0.0), (200.0, 100.0), (0.0, 100.0)]
  last = carried.size
  sketch([(0.0, 0.0)][..] + carried.map(x => (x, 0.0)) + corners, [0, last + 1, last + 2, last + 3])
}
