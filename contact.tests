import random
import ./samples { points }

// Solves for where the two lines meet, which isn't how the code does it.
fn plain_touch(a: Point, b: Point, c: Point, d: Point) -> Bool {
  whole = (b.x - a.x) * (d.y - c.y) - (b.y - a.y) * (d.x - c.x)
  if whole == 0 {
    return lies_on(a, c, d) or lies_on(b, c, d) or lies_on(c, a, b) or lies_on(d, a, b)
  }

  along_first = ((c.x - a.x) * (d.y - c.y) - (c.y - a.y) * (d.x - c.x)) * whole.sign()
  along_second = ((c.x - a.x) * (b.y - a.y) - (c.y - a.y) * (b.x - a.x)) * whole.sign()
  0 <= along_first <= whole.abs() and 0 <= along_second <= whole.abs()
}

fn lies_on(point: Point, a: Point, b: Point) -> Bool {
  (ax, ay, bx, by_) = (a.x - point.x, a.y - point.y, b.x - point.x, b.y - point.y)
  ax * by_ == ay * bx and ax * bx + ay * by_ <= 0
}

// Tries every pair of steps, and returns the first point of each pair that's newly in contact.
fn plain_contacts(drawn: [Point], graded: [Point]) -> List<Int> {
  count = graded.size
  var starts = List<Int>(), found = List<Int>()
  for i in 0..count {
    if graded[i] != graded[(i + 1) % count] { starts.push(i) }
  }

  for i, a in starts {
    for j, b in starts {
      if j <= i + 1 or (j + 1) % starts.size == i { continue }
      (after_a, after_b) = ((a + 1) % count, (b + 1) % count)
      if plain_touch(graded[a], graded[after_a], graded[b], graded[after_b])
          and not plain_touch(drawn[a], drawn[after_a], drawn[b], drawn[after_b]) {
        found.push(a)
      }
    }
  }

  found
}

test "the search agrees with trying every pair of steps" (seed: u64) {
  var rng = random.new(seed)
  for _ in 0..20 {
    // A scribble on a small grid has many ties. Moving one point makes few new contacts, or none.
    drawn = List.filled_by(1 + rng.below(14), _ => Point { x: rng.below(6), y: rng.below(6) })
    var graded = copy drawn
    graded[rng.below(drawn.size)] = Point { x: rng.below(6), y: rng.below(6) }

    expected = plain_contacts(drawn, graded)
    match find_contact(drawn, graded) {
      some(start) => expect expected.has(start)
      none => expect expected.is_empty()
    }
  }
}

test "a slit that was drawn closed can stay closed" {
  drawn = points([(0, 0), (5, 0), (5, 5), (5, 0), (9, 0), (9, 9), (0, 9)])
  expect find_contact(drawn, drawn.map(point => Point { x: point.x * 2, y: point.y })) is none
}
