import ./grading { compile }
import ./helpers/samples {
  draft_of, graded_alone, key, panel, piece_of, small_square, with_notches,
}
import ./problem { Name, Place }

test "a piece has to enclose something" {
  flat = [(0, 0), (10, 10), (30, 30)]
  expect graded_alone("M", piece_of("flat", flat[..each(0..4)])) fails :no_area("flat")
}

test "a key needs a point of its own, and rules that exist" {
  place = Place { piece: "square", point: 3 }
  expect graded_alone("M", piece_of("square", small_square[..3], [key(3)])) fails :no_such_point(
    place
  )
  expect graded_alone("M", piece_of("square", small_square, [
    key(3),
    key(0),
    key(3),
  ])) fails :duplicate_key(place)
  expect graded_alone("M", piece_of("square", small_square, [key(0, ["down"])])) fails :unknown(
    Name { noun: :rule, text: "down" }
  )
}

test "a mark has to be on the outline" {
  expect graded_alone("M", with_notches(panel(), [5])) fails :no_such_point(Place {
    piece: "panel",
    point: 5,
  })
}

test "two pieces can't share a name" {
  expect compile(draft_of([panel(), panel()])) fails :duplicate(Name {
    noun: :piece,
    text: "panel",
  })
}
