import ./helpers/samples { graded_alone, key, panel, piece_of, with_notches }
import ./helpers/sketches { Spot, at_point, marked, moved, outline_in, sketch }
import ./problem { Place }

// A hem with two notches. In L, the first moves 200 toward the second.
fn notched_hem(gap: Int) -> Piece {
  outline = [(0, 0), (400, 0), (400 + gap, 0), (1000, 0), (1000, 1000)]
  with_notches(piece_of("hem", outline, [key(0), key(1, ["hip"]), key(2)]), [2, 4, 1])
}

test "a size is refused if a mark would reach or pass its neighbor" {
  expect graded_alone("L", notched_hem(201)) succeeds
  expect graded_alone("L", notched_hem(200)) fails :marks_meet(Place { piece: "hem", point: 1 })
  expect graded_alone("L", notched_hem(199)) fails :folded(Place { piece: "hem", point: 1 })
  expect graded_alone(each("S", "M"), notched_hem(199)) succeeds
}

test "marks that were drawn on one spot can stay there" {
  expect graded_alone("L", with_notches(panel(), [2, 2])) succeeds
}

test "an edge with no marks can shrink to nothing" {
  expect graded_alone("L", Piece { ..notched_hem(200), marks: [] }) succeeds
}

test "marks on opposite edges of a strap can slide past each other" {
  outline = [(0, 0), (500, 0), (1000, 0), (1000, 20), (510, 20), (0, 20)]
  strap = piece_of("strap", outline, [key(0), key(1, ["hip"]), key(2)])
  expect graded_alone("L", with_notches(strap, [1, 4])) succeeds
}

// A triangle whose tip comes down by 40 in S.
fn gusset(height: Int) -> Piece {
  piece_of("gusset", [(0, 0), (1000, 0), (500, height)], [key(0), key(1), key(2, ["up"])])
}

test "a size is refused if a piece would be flat or inside out" {
  expect graded_alone("S", gusset(41)) succeeds
  expect graded_alone("S", gusset(each(40, 39))) fails :inside_out("gusset")
}

test "of a size's faults, a fold is reported first, then a crossing, and then crowded marks" {
  hem: List<Spot> = [(0, 0), (40, 0), (50, 0), (100, 0), (100, 90), (100, 0), (200, 0)]
  draft = marked(sketch(hem + [(200.0, 100.0), (0.0, 100.0)]), [1, 2])
  crossed = moved(draft, [4], 0, 20)
  expect outline_in("L", moved(draft, [1], 9.5, 0)) fails :marks_crowd(at_point(1))
  expect outline_in("L", moved(crossed, [1], 9.5, 0)) fails :crosses_itself(at_point(4))
  expect outline_in("L", moved(crossed, [1], 11, 0)) fails :folded(at_point(1))
}
