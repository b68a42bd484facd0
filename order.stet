// Finds where grading has changed the order of an outline's points. Each function takes the outline
// as it was drawn, and the same points after grading.

import ./geometry { Point }

// Returns a point whose step to the next one has turned by more than a right angle.
pub fn find_fold(drawn: [Point], graded: [Point]) -> Size? {
  require drawn.size == graded.size

  for from in 0..drawn.size {
    to = (from + 1) % drawn.size
    along_x = (drawn[to].x - drawn[from].x) * (graded[to].x - graded[from].x)
    along_y = (drawn[to].y - drawn[from].y) * (graded[to].y - graded[from].y)
    if along_x + along_y < 0 { return from }
  }

  none
}

// Returns one of the marked points that has landed on the next, which it was drawn apart from.
pub fn find_merged(drawn: [Point], graded: [Point], marked: [Size]) -> Size? {
  for index, from in marked {
    to = marked[(index + 1) % marked.size]
    if graded[from] == graded[to] and drawn[from] != drawn[to] { return from }
  }

  none
}
