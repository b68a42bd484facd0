// The straight steps that an outline is made of.

import ./geometry { Point, Way, same_spot, squared_distance }

pub data Step { from: Point, to: Point }

// Returns the step from one point of a closed outline to the next.
pub fn step_at(outline: [Point], start: Size) -> Step {
  Step { from: outline[start], to: outline[(start + 1) % outline.size] }
}

pub spec fn Step.way(self) -> Way { Way { x: @to.x - @from.x, y: @to.y - @from.y } }

// Returns the cosine of the angle between two steps, multiplied by both their lengths. That fits in
// an Int, which is much quicker to multiply, but its callers go on to square it.
pub fn Step.dot(self, other: Step) -> i128 {
  claim result == @way().along(other.way())

  product: Int = (@to.x - @from.x) * (other.to.x - other.from.x)
    + (@to.y - @from.y) * (other.to.y - other.from.y)
  product
}

// Returns its sine, multiplied in the same way.
pub fn Step.cross(self, other: Step) -> i128 {
  claim result == @way().leftward(other.way())

  product: Int = (@to.x - @from.x) * (other.to.y - other.from.y)
    - (@to.y - @from.y) * (other.to.x - other.from.x)
  product
}

// Returns the angle from this step's direction to another's, from -pi to pi.
pub fn Step.angle_to(self, other: Step) -> F64 { F64(@cross(other)).atan2(F64(@dot(other))) }

pub fn Step.length(self) -> F64 { F64(squared_distance(@from, @to)).sqrt() }

// Returns the point that's this share of the way along the step, from 0 to 1.
pub fn Step.at(self, share: F64) -> Point {
  Point {
    x: @from.x + share_of(@to.x - @from.x, share),
    y: @from.y + share_of(@to.y - @from.y, share),
  }
}

fn share_of(whole: Int, share: F64) -> Int {
  (share * F64(whole)).round().to_int() else panic("a share is from 0 to 1")
}

// Returns how far a point is along the step's line, and how far to its left. The step has to have a
// length.
pub fn Step.measure(self, point: Point) -> (F64, F64) {
  (length, to_point) = (@length(), Step { from: @from, to: point })
  (F64(@dot(to_point)) / length, F64(@cross(to_point)) / length)
}

// Returns the share of the way along the step that's nearest to a point.
pub fn Step.share_at(self, point: Point) -> F64 {
  along = @dot(Step { from: @from, to: point })
  if along <= 0 { 0.0 } else { min(F64(along) / F64(@dot(self)), 1.0) }
}

pub fn Step.nearest_to(self, point: Point) -> Point { @at(@share_at(point)) }

// Returns none unless the steps touch, and aren't parallel.
pub fn Step.crossing(self, other: Step) -> Point? {
  if not @touches(other) or other.cross(self) == 0 { return none }
  @at(F64(other.cross(Step { from: @from, to: other.from })) / F64(other.cross(self)))
}

// Returns 1 for a point on the left of the step's line, -1 on the right, and 0 for one on it.
pub fn Step.side_of(self, point: Point) -> Int {
  Int(@cross(Step { from: @from, to: point }).sign())
}

pub fn Step.touches(self, other: Step) -> Bool {
  @bounds().is_within(0, other.bounds()) and @straddles(other) and other.straddles(self)
}

// Whether this step reaches the endless line through the other.
fn Step.straddles(self, other: Step) -> Bool { other.side_of(@from) * other.side_of(@to) <= 0 }

// Whether a point is off to one side of the step, and not past either of its ends.
pub fn Step.faces(self, point: Point) -> Bool {
  0 < @dot(Step { from: @from, to: point }) < @dot(self)
}

// Whether a point is within `gap` of the step.
pub fn Step.is_near(self, point: Point, gap: u16 = same_spot) -> Bool {
  limit = Int(gap) * gap
  if not @faces(point) {
    return squared_distance(@from, point) <= limit or squared_distance(@to, point) <= limit
  }

  offset = @cross(Step { from: @from, to: point })
  offset * offset <= limit * @dot(self)
}

// Whether two steps come within `gap` of each other.
pub fn Step.is_within(self, gap: u16, other: Step) -> Bool {
  @touches(other)
    or @is_near(other.from, gap)
    or @is_near(other.to, gap)
    or other.is_near(@from, gap)
    or other.is_near(@to, gap)
}

// Whether two steps go opposite ways, to within about 27 degrees.
pub fn are_opposed(a: Step, b: Step) -> Bool { -a.dot(b) > 2 * a.cross(b).abs() }

// Whether two steps are like the legs of a closed slit. Unlike a dart's, those stay within 0.1 mm
// for as long as they face each other.
pub fn are_closed(a: Step, b: Step) -> Bool {
  ends = [(a.from, b), (a.to, b), (b.from, a), (b.to, a)]
  are_opposed(a, b)
    and ends.any(((end, step)) => step.is_near(end))
    and ends.all(((end, step)) => step.is_near(end) or not step.faces(end))
}

// A rectangle around some steps.
pub type Bounds { low: Point, high: Point }

pub fn Step.bounds(self) -> Bounds {
  Bounds { low: @from, high: @from }.joined(Bounds { low: @to, high: @to })
}

pub fn Bounds.joined(self, other: Bounds) -> Bounds {
  Bounds {
    low: Point { x: min(@low.x, other.low.x), y: min(@low.y, other.low.y) },
    high: Point { x: max(@high.x, other.high.x), y: max(@high.y, other.high.y) },
  }
}

// Whether two rectangles overlap, or are no further apart than `gap` along each axis.
pub fn Bounds.is_within(self, gap: Size, other: Bounds) -> Bool {
  @low.x - other.high.x <= gap
    and other.low.x - @high.x <= gap
    and @low.y - other.high.y <= gap
    and other.low.y - @high.y <= gap
}

pub fn Bounds.has(self, point: Point) -> Bool {
  @low.x <= point.x <= @high.x and @low.y <= point.y <= @high.y
}
