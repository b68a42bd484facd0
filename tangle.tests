import ./grading { Draft, Pattern, compile }
import ./problem { Place }
import ./samples { draft_of, even_rule, key, mm, piece, points }

fn compiled(outline: [(Int, Int)]) -> Pattern { compile(draft_of([piece("panel", outline)])) }

test "a panel with two corners in the wrong order is refused" {
  bow_tie = mm([(0, 0), (300, 0), (60, 600), (240, 600)])
  expect compiled(bow_tie) fails :tangled(Place { piece: "panel", point: 2 | 3 })
  expect compiled(mm([(0, 0), (300, 0), (240, 600), (60, 600)])) succeeds
}

test "so is an outline that's traced twice" {
  once = mm([(0, 0), (200, 0), (200, 100), (0, 100)])
  expect compiled(once + once) fails :tangled(Place { piece: "panel", .. })
}

// A piece with a slit whose legs overlap by this much at its mouth.
fn crossed_slit(overlap: Int) -> List<(Int, Int)> {
  [(0, 0), (100_000 + overlap, 0)][..] + mm([(100, 60), (100, 0), (200, 0), (200, 100), (0, 100)])
}

test "a slit's legs can be drawn overlapping a little, but not a lot" {
  expect compiled(crossed_slit(400)).size("M").pieces[0].outline == points(crossed_slit(400))
  expect compiled(crossed_slit(10_000)) fails :tangled(Place { piece: "panel", point: 1..=3 })
}

test "a slit can lead to a hole" {
  hole = [(100, 40), (80, 40), (80, 60), (120, 60), (120, 40), (100, 40)]
  outline = mm([(0, 0), (100, 0)][..] + hole + [(100, 0), (200, 0), (200, 100), (0, 100)])
  drawn = piece("panel", outline, [key(0, ["right"])])
  pattern = compile(Draft { ..draft_of([drawn]), rules: [even_rule("right", "hip", 10_000, 0)] })
  expect pattern.size("L").pieces[0].outline == points(outline.map(((x, y)) => (x + 10_000, y)))
}

test "a bow tie whose halves cancel out is still refused as enclosing nothing" {
  expect compiled(mm([(0, 0), (200, 0), (0, 100), (200, 100)])) fails :no_area("panel")
}
