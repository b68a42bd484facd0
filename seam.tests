import ./grading { Draft, compile }
import ./growth { Fit, ZoneFit }
import ./helpers/samples { draft_of, even_rule, key, mm, panel, piece_of, points }
import ./helpers/sketches { marked, marks_in, measured, moved, sketch }
import ./problem { Name, Place }

// A strip whose first edge has this length in M, and grows by the given rules.
fn strip(name: Str, length: Int, rules: [Str]) -> Piece {
  outline = [(0, 0), (length, 0), (length, 100), (0, 100)]
  piece_of(name, outline, [key(0), key(1, rules), key(2, rules), key(3)])
}

fn edge(name: Str, from: Size = 0, to: Size = 1) -> Edge { Edge { piece: name, from, to } }

fn sewn(first: [Edge], second: [Edge], allowance: Size) -> Draft {
  pieces = [strip("band", 1000, ["waist"]), strip("skirt", 1000, ["hip"]), strip("half", 500, [])]
  Draft { ..draft_of(pieces), seams: [Seam { name: "waist", first, second, allowance }] }
}

fn lengths_in(size: Str, draft: Draft) -> List<(Int, Int)> {
  compile(draft).size(size).mismatches.map(found => (found.first_length, found.second_length))
}

test "a seam is flagged in the sizes where it's over its allowance, whichever side is longer" {
  draft = sewn([edge("band")], [edge("skirt")], 99)
  expect compile(draft).size("L").mismatches
    == [Mismatch { seam: "waist", first_length: 1100, second_length: 1200, allowance: 99 }]
  expect lengths_in("S", draft) == [(900, 800)]
  expect lengths_in("M", draft) == []
  expect lengths_in(each("S", "L"), sewn([edge("band")], [edge("skirt")], 100)) == []
}

test "a seam is checked in the base size" {
  expect lengths_in("M", sewn([edge("band")], [edge("half")], 10)) == [(1000, 500)]
}

test "a blend can break a seam that every plain size keeps" {
  pattern = compile(sewn([edge("band")], [edge("skirt")], 100))
  garment = pattern.blend(Fit { size: "S" }, [ZoneFit { zone: "hip", fit: Fit { size: "L" } }])
  expect garment.mismatches.map(found => found.second_length - found.first_length) == [300]
}

test "a side's length is the total of its edges" {
  draft = sewn([edge("band")], [edge("half"), edge("half", 2, 3)], 0)
  expect lengths_in("M", draft) == [] and lengths_in("L", draft) == [(1100, 1000)]
}

test "an edge can pass the outline's end, or go all the way around" {
  expect lengths_in("M", sewn([edge("half", 3, 1)], [edge("half", 2, 2)], 0)) == [(600, 1200)]
}

test "a piece and its mirror image, drawn backward, match with no allowance" {
  left = piece_of(
    "left",
    [(0, 2000), (-1000, 2000), (-1000, 500), (-1000, 0), (0, 0)],
    [key(4), key(3, ["-hip"]), key(1, ["-waist", "up"]), key(0, ["up"])],
  )
  var draft = draft_of([panel("right"), left])
  draft.rules += [even_rule("-hip", "hip", -200, 0), even_rule("-waist", "waist", -100, 0)]
  draft.seams.push(Seam {
    name: "side",
    first: [edge("right", 1, 3)],
    second: [edge("left", 1, 3)],
    allowance: 0,
  })

  fit = Fit { size: each("S", "M"), toward_next: each(0, 5, 333) }
  expect compile(draft).blend(fit, []).mismatches == []
}

test "a seam needs a name of its own, and edges that exist" {
  band = [edge("band")]
  expect compile(sewn(band, [], 0)) fails :empty_side("waist")
  expect compile(sewn([], band, 0)) fails :empty_side("waist")
  expect compile(sewn(band, [edge("cuff")], 0)) fails :unknown(Name { noun: :piece, text: "cuff" })
  expect compile(
    sewn([each(edge("half", 4, 0), edge("half", 0, 4))], band, 0)
  ) fails :no_such_point(Place { piece: "half", point: 4 })

  draft = sewn(band, band, 0)
  expect compile(Draft { ..draft, seams: draft.seams + draft.seams }) fails :duplicate(Name {
    noun: :seam,
    text: "waist",
  })
}

test "a seam that ends at a measured mark's point doesn't follow the mark" {
  plain = sketch([(0, 0), (50, 0), (200, 0), (200, 100), (50, 100), (0, 100)], [0, 2, 3, 5])
  var draft = marked(measured(moved(plain, [2, 3], 20, 0), 1, 0, :forward), [4])
  (first, second) = (edge("sketch", 0, 1), edge("sketch", 4, 5))
  draft.seams = [Seam { name: "notches", first: [first], second: [second], allowance: 1000 }]
  expect marks_in("L", draft) == points(mm([(50, 0), (55, 100)]))
  expect lengths_in("L", draft) == []
}
