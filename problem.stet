// The reasons for refusing a pattern or a size.

// The kinds of thing that a draft gives names to.
pub type Noun = size | zone | rule | piece | seam

pub data Name { noun: Noun, text: Text }

// One point of a piece's outline, counting from 0.
pub data Place { piece: Text, point: Int }

Place is Shown {
  fn text(self) -> Text { "point {@point} of piece '{@piece}'" }
}

pub type Problem =
  // Two things of one kind have this name.
  | duplicate(Name)
  // Nothing has this name.
  | unknown(Name)
  // This rule doesn't have one step for each pair of neighboring sizes.
  | wrong_step_count(Text)
  // One of this rule's steps is over max_coordinate, or they add up to more than that.
  | rule_out_of_range(Text)
  // This piece's outline encloses nothing.
  | no_area(Text)
  // The piece's outline has no such point.
  | no_such_point(Place)
  // This point is listed twice among its piece's key points.
  | duplicate_key(Place)
  // One side of this seam has no edges.
  | empty_side(Text)
  // The blend gives this zone more than one size.
  | repeated_zone(Text)
  // The blend goes on past this size, which is the largest.
  | no_larger_size(Text)
  // In this size, the point or its move would be over max_coordinate.
  | out_of_range(Place)
  // In this size, the point would pass the next one, so that the outline doubles back.
  | folded(Place)
  // In this size, the mark here would land on the next one.
  | marks_meet(Place)
  // In this size, the step after this point would touch or cross another part of the outline.
  | crosses_itself(Place)
  // In this size, the piece would be flat, or its outline would go around the other way.
  | inside_out(Text)
  // The piece was drawn with its cloth doubled or inside out, beside this point.
  | tangled(Place)
  // In this size, the mark here would come so near the next one that they'd be cut as one.
  | marks_crowd(Place)
  // The hold here would bend a run that has fewer than two points at least 1 mm from both its keys,
  // or whose two directions come from points that are under a tenth of its length apart.
  | too_few_to_bend(Place)
  // In this size, the hold here would turn a run's end by over 45 degrees, or can't be kept at all.
  | cannot_hold(Place)
  // In this size, the whole outline would be shorter than the distance that the mark here keeps.
  | too_short_to_measure(Place)
  // In this size, the mark here and the next one would pass each other, as one of them is measured.
  | marks_swap(Place)
  // This point was drawn over max_coordinate from the origin.
  | drawn_out_of_range(Place)
  // This seam's allowance is negative, or over 2^56.
  | allowance_out_of_range(Text)
  // The blend goes on from this size by thousandths that aren't from 0 to 1000.
  | blend_out_of_range(Text)

pub Problem is Shown {
  fn text(self) -> Text {
    match self {
      :duplicate(name) => "more than one {name.noun} is named '{name.text}'"
      :unknown(name) => "no {name.noun} is named '{name.text}'"
      :wrong_step_count(rule) => "rule '{rule}' needs one step from each size to the next"
      :rule_out_of_range(rule) => "rule '{rule}' moves a point more than a kilometer"
      :no_area(piece) => "the outline of piece '{piece}' encloses nothing"
      :no_such_point(place) => "there's no {place}"
      :duplicate_key(place) => "{place} is listed twice as a key point"
      :empty_side(seam) => "seam '{seam}' needs an edge on each side"
      :repeated_zone(zone) => "the blend gives zone '{zone}' more than one size"
      :no_larger_size(size) => "there's no size above '{size}' to blend toward"
      :out_of_range(place) => "{place} would go more than a kilometer away"
      :folded(place) => "{place} would pass the point after it"
      :marks_meet(place) => "the mark at {place} would land on the next mark"
      :crosses_itself(place) => "the outline would run into itself after {place}"
      :inside_out(piece) => "piece '{piece}' would be flat or inside out"
      :tangled(place) => "the outline was drawn overlapping itself beside {place}"
      :marks_crowd(place) => "the mark at {place} would be less than 1 mm from the next mark"
      :too_few_to_bend(place) => "the hold at {place} would bend a run that has too few points"
      :cannot_hold(place) => "the hold at {place} can't be kept by a turn of up to 45 degrees"
      :too_short_to_measure(place) =>
        "the outline would be too short to measure the mark at {place}"
      :marks_swap(place) => "the mark at {place} would trade places with the next mark"
      :drawn_out_of_range(place) => "{place} was drawn more than a kilometer away"
      :allowance_out_of_range(seam) => "the allowance of seam '{seam}' is negative or too large"
      :blend_out_of_range(size) => "a blend from size '{size}' has to go 0 to 1000 thousandths"
    }
  }
}
