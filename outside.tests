import ./curves { curved, moved, outline_in }
import ./grading { Draft }
import ./problem { Place }

// A slit that lies along the hem, from 100 to its tip, point 2, at 300.
fn slit_along_hem() -> Draft {
  slit = [(100.0, 0.0), (300.0, 0.0), (100.0, 0.0)]
  rest = [(150.0, 0.0), (160.0, 0.0), (170.0, 0.0), (400.0, 0.0), (400.0, 200.0), (0.0, 200.0)]
  curved([(0.0, 0.0)][..] + slit + rest, List.filled_by(10, point => point))
}

test "a slit that was drawn along its edge can swing into the cloth, but not out of it" {
  draft = moved(slit_along_hem(), 2, 0, -each(1, 50))
  expect outline_in("L", draft) fails :crosses_itself(Place { piece: "curved", .. })
  expect outline_in("S", draft) succeeds
}

test "nor can the edge draw back from a short stretch of it" {
  expect outline_in("L", moved(slit_along_hem(), 5, 0, 2)) fails :crosses_itself(_)
}

test "it can slide along the edge, but not past the corner" {
  expect outline_in("L", moved(slit_along_hem(), 2, 20, 0)) succeeds
  expect outline_in("L", moved(slit_along_hem(), 2, 102, 0)) fails :crosses_itself(_)
}
