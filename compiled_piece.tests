import ./geometry { max_coordinate }
import ./grading { Draft, compile }
import ./growth { Fit, ZoneFit }
import ./helpers/samples {
  draft_of, even_rule, graded_alone, key, mm, panel, piece_of, points, small_square, with_notches,
}
import ./helpers/sketches { Spot, moved, outline_in, point_of, relisted, sketch }
import ./problem { Place }

test "the base size is the outline that was drawn" {
  expect graded_alone("M", panel()) == panel().outline
}

test "a blend that gives every zone the base size is the outline that was drawn" {
  zones = ["height", "waist", "hip"][..].map(zone => ZoneFit { zone, fit: Fit { size: "M" } })
  pattern = compile(draft_of([panel()]))
  expect pattern.blend(Fit { size: "M" }, zones[..each(0..4)]).pieces[0].outline == panel().outline
  expect pattern.blend(Fit { size: "S", toward_next: 7 }, zones).pieces[0].outline
    == panel().outline
}

test "key points follow their rules, and carry the points between them" {
  expect graded_alone("L", panel())
    == points([(0, 0), (1200, 0), (1175, 510), (1100, 2040), (0, 2040)])
  expect graded_alone("S", panel())
    == points([(0, 0), (800, 0), (825, 490), (900, 1960), (0, 1960)])
}

test "in a blend, an edge runs smoothly from one zone's size to the other's" {
  hip = ZoneFit { zone: "hip", fit: Fit { size: "L" } }
  garment = compile(draft_of([panel()])).blend(Fit { size: "S" }, [hip])
  expect garment.pieces[0].outline
    == points([(0, 0), (1200, 0), (1125, 490), (900, 1960), (0, 1960)])
}

test "points are carried across the outline's start, and keys can be in any order" {
  drawn = piece_of("square", small_square, [key(3, ["hip"]), key(2)])
  expect graded_alone("L", drawn) == points([(133, 0), (1067, 0), (1000, 1000), (200, 1000)])
}

test "a piece with no keys stays as it is, and one with a single key slides" {
  expect graded_alone("L", piece_of("square", small_square)) == points(small_square)
  expect graded_alone("L", piece_of("square", small_square, [key(2, ["up"])]))
    == points(small_square.map(((x, y)) => (x, y + 40)))
}

test "a repeated point stays with its twin" {
  drawn = Piece { ..panel(), outline: panel().outline + points([(0, 0)]) }
  expect graded_alone("L", drawn) == graded_alone("L", panel()) + points([(0, 0)])
}

test "a size is refused if it takes a point out of range" {
  drawn = piece_of("wide", [(0, 0), (max_coordinate, 0), (0, 1000)], [key(0, ["hip"])])
  expect graded_alone("S", drawn)[1].x == max_coordinate - 200
  expect graded_alone("L", drawn) fails :out_of_range(Place { piece: "wide", point: 1 })
}

test "a size is refused if a key's rules add up to more than the limit" {
  pieces = [piece_of("square", small_square, [key(2, ["far", "far"])])]
  draft = Draft { ..draft_of(pieces), rules: [even_rule("far", "hip", max_coordinate, 0)] }
  expect compile(draft).size("S") fails :out_of_range(Place { piece: "square", point: 2 })
}

test "marks move with their points, and stay in the order that they were given in" {
  expect compile(draft_of([with_notches(panel(), [3, 2])])).size("L").pieces[0].marks == [
    GradedMark { name: "notch 3", point: 3, at: Point { x: 1100, y: 2040 } },
    GradedMark { name: "notch 2", point: 2, at: Point { x: 1175, y: 510 } },
  ]
}

test "a carried point between two keys on one spot follows the key that's before it" {
  outline: List<Spot> = [(0, 0), (100, 0), (100, 0), (100, 0), (200, 0), (200, 100), (0, 100)]
  draft = moved(sketch(outline, [0, 1, 3, 4, 5, 6]), [3], 10, 0)
  expect outline_in("L", draft)[2] == point_of((100, 0))
  expect outline_in("L", relisted(draft, -1, -1))[4] == point_of((110, 0))
}

// A panel whose corners are keys, and which is 10 mm wider in L. Points 1 to 3 are in its hem, and
// those in `keys` move by half as much as its side.
fn widening_with(cut: [Spot; 3], height: F64, keys: [Size] = []) -> Draft {
  outline = [(0.0, 0.0)][..] + cut + [(200.0, 0.0), (200.0, height), (0.0, height)]
  moved(moved(sketch(outline, keys + [0, 4, 5, 6]), [4, 5], 10, 0), keys, 5, 0)
}

test "a dart takes most of its edge's growth, unless it has keys" {
  dart = [(90.0, 0.0), (100.0, 140.0), (110.0, 0.0)]
  expect outline_in("L", widening_with(dart, 300))[1..4]
    == points([(91_953, 0), (105_000, 140_000), (118_047, 0)])
  expect outline_in("L", widening_with(dart, 300, [1, 2, 3]))[1..4]
    == points(mm([(95, 0), (105, 140), (115, 0)]))
}

test "a notch that's drawn as a cut opens in L and is refused in S, unless it has keys" {
  notch = [(100.0, 0.0), (100.0, 6.0), (100.0, 0.0)]
  large = outline_in("L", widening_with(notch, 100))
  expect (large[1], large[3]) == (point_of((104.717, 0)), point_of((105.283, 0)))
  expect outline_in("S", widening_with(notch, 100)) fails :crosses_itself(_)
  expect outline_in("S", widening_with(notch, 100, [1, 3]))[1..4]
    == points(mm([(95, 0), (95, 6), (95, 0)]))
}
