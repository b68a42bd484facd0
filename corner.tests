import ./curves { curved, moved, outline_in }
import ./geometry { Point }
import ./grading { compile }
import ./growth { Fit }

test "a dart that stays clear is graded, though there's a slit on the far side of the piece" {
  dart = [(0.0, 0.0), (90.0, 0.0), (129.0, 95.0), (130.0, 100.0), (131.5, 99.0), (110.0, 0.0)]
  slit = [(250.0, 300.0), (250.0, 250.0), (250.0, 300.0)]
  outline = dart[..] + [(300.0, 0.0), (300.0, 300.0)] + slit + [(0.0, 300.0)]
  draft = moved(curved(outline, [0, 1, 3, 5, 6]), 5, 5, 0)
  halfway = compile(draft).blend(Fit { size: "M", toward_next: 500 }, [])
  expect outline_in("M", draft) == draft.pieces[0].outline
  expect outline_in("S", draft)[4] == Point { x: 131_413, y: 99_000 }
  expect halfway.pieces[0].outline[4] == Point { x: 131_544, y: 99_000 }
  expect outline_in("L", draft)[4] == Point { x: 131_587, y: 99_000 }
}

test "so is one whose legs come within 0.1 mm at a fine tip" {
  left = [(0.0, 0.0), (90.0, 0.0), (92.5, 22.1), (122.4, 108.9), (123.0, 110.0)]
  right = [(122.8, 109.4), (122.2, 107.6), (110.0, 0.0), (300.0, 0.0), (300.0, 300.0), (0.0, 300.0)]
  draft = moved(moved(moved(curved(left[..] + right, [0, 1, 4, 7, 8]), 1, 2, -3), 4, 2, 1), 7, 1, 0)
  expect outline_in("L", draft) succeeds
}
