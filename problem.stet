// The reasons for refusing a pattern or a size.

// The kinds of thing that a draft gives names to.
pub type Noun = size | zone | rule

pub data Name { noun: Noun, text: Text }

pub type Problem =
  // Two things of one kind have this name.
  | duplicate(Name)
  // Nothing has this name.
  | unknown(Name)
  // This rule doesn't have one step for each pair of neighboring sizes.
  | wrong_step_count(Text)
  // This rule's steps add up to more than max_coordinate.
  | rule_out_of_range(Text)

pub Problem is Shown {
  fn text(self) -> Text {
    match self {
      :duplicate(name) => "more than one {name.noun} is named '{name.text}'"
      :unknown(name) => "no {name.noun} is named '{name.text}'"
      :wrong_step_count(rule) => "rule '{rule}' needs one step from each size to the next"
      :rule_out_of_range(rule) => "rule '{rule}' moves a point more than a kilometer"
    }
  }
}
