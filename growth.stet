// Growth rules, and how far each one moves a point in a given size.

import ./geometry { Move, Way, all_still, nearest, no_move }
import ./names { Names }
import ./problem { Problem }

// How a key point moves between sizes. Any number of points can share a rule.
pub data Rule {
  name: Text,
  // The part of the body whose size the rule follows, such as "waist" or "height".
  zone: Text,
  // The move from each size to the next, smallest size first. There's one fewer than the sizes.
  steps: List<Move>,
}

const whole_step = 1000

pub type Thousandths = Int where 0 <= it <= whole_step

// One of the draft's sizes, or a size between two of them.
pub data Fit {
  size: Text,
  // How far to go on toward the next size up, in thousandths from 0 to 1000. Halfway is 500.
  toward_next: Int = 0,
}

// The size for one zone of a blend.
pub data ZoneFit { zone: Text, fit: Fit }

// The fit that a blend asks for in a zone.
pub spec fn fit_in(zone: Str, overall: Fit, zones: [ZoneFit]) -> Fit {
  index = zones.find_where(chosen => chosen.zone == zone) else return overall
  zones[index].fit
}

// Whether a fit is one of the sizes, or lies between two of them.
spec fn Fit.is_among(self, sizes: [Text]) -> Bool {
  0 <= @toward_next <= 1000
    and sizes.find(@size) is some(size)
    and (@toward_next == 0 or size + 1 < sizes.size)
}

// Whether a blend names only sizes and zones that exist, no zone twice, and thousandths in range.
pub spec fn is_sound_blend(
  sizes: [Text],
  zone_names: [Text],
  overall: Fit,
  zones: [ZoneFit],
) -> Bool {
  overall.is_among(sizes) and every index, chosen in zones {
    chosen.fit.is_among(sizes)
      and zone_names.has(chosen.zone)
      and every earlier in 0..index { zones[earlier].zone != chosen.zone }
  }
}

// Whether a blend gives every zone the base size, by listing it or as the overall size.
pub spec fn is_all_base(
  base_size: Str,
  zone_names: [Text],
  overall: Fit,
  zones: [ZoneFit],
) -> Bool {
  every zone in zone_names {
    fit = fit_in(zone, overall, zones)
    fit.size == base_size and fit.toward_next == 0
  }
}

// The total of a rule's steps from the smallest size up to this one.
spec fn Rule.total_to(self, size: Int) -> Way {
  taken = @steps[..max(0, min(size, @steps.size))]
  Way { x: taken.sum(step => step.x), y: taken.sum(step => step.y) }
}

// What a rule says: the steps from the base size to another, and then a share of the next step.
spec fn Rule.move_to(self, base: Int, size: Int, thousandths: Int) -> Way {
  next = @steps.get(size) else no_move
  Way {
    x: nearest(1000 * (@total_to(size).x - @total_to(base).x) + thousandths * next.x, 1000),
    y: nearest(1000 * (@total_to(size).y - @total_to(base).y) + thousandths * next.y, 1000),
  }
}

// The same, for the size that a blend asks for in the rule's zone.
pub spec fn Rule.move_in(
  self,
  sizes: [Text],
  base_size: Str,
  overall: Fit,
  zones: [ZoneFit],
) -> Way {
  fit = fit_in(@zone, overall, zones)
  @move_to(sizes.find(base_size) else 0, sizes.find(fit.size) else 0, fit.toward_next)
}

// A Fit whose size is a position in the list of sizes.
type Position { size: Size, toward_next: Thousandths }

spec fn Position.is_for(self, fit: Fit, sizes: [Text]) -> Bool {
  sizes.find(fit.size) == @size
    and @toward_next == fit.toward_next
    and (@toward_next == 0 or @size + 1 < sizes.size)
}

// A rule with its steps added up, to give each size's move from the base size.
type CompiledRule { stated: Rule, zone: Size, moves: List<Move> }

spec fn are_moves_of(rule: Rule, base: Int, moves: [Move]) -> Bool {
  moves.size == rule.steps.size + 1 and every size, move in moves {
    move.x == rule.total_to(size).x - rule.total_to(base).x
      and move.y == rule.total_to(size).y - rule.total_to(base).y
  }
}

pub type RuleTable {
  pub readonly sizes: Names,
  pub readonly base_size: Text,
  pub readonly zones: Names,
  pub readonly names: Names,
  rules: List<CompiledRule>,
}
  claim @sizes.list.has(@base_size)
  claim every rule in @rules {
    @zones.list.get(rule.zone) == rule.stated.zone
      and rule.moves.size == @sizes.list.size
      and are_moves_of(rule.stated, @sizes.list.find(@base_size) else 0, rule.moves)
  }

pub spec fn RuleTable.stated(self) -> [Rule] { @rules.map(rule => rule.stated) }

pub spec fn RuleTable.accepts(self, overall: Fit, zones: [ZoneFit]) -> Bool {
  is_sound_blend(@sizes.list, @zones.list, overall, zones)
}

pub spec fn RuleTable.asks_for_base(self, overall: Fit, zones: [ZoneFit]) -> Bool {
  @accepts(overall, zones) and is_all_base(@base_size, @zones.list, overall, zones)
}

// What each rule says for a blend, in the order of the rules.
pub spec fn RuleTable.stated_moves(self, overall: Fit, zones: [ZoneFit]) -> [Way] {
  @stated().map(rule => rule.move_in(@sizes.list, @base_size, overall, zones))
}

pub fn RuleTable.new(sizes: [Text], base_size: Str, zones: [Text], rules: [Rule]) -> RuleTable
    fails Problem {
  claim if succeeds {
    result.sizes.list == sizes
      and result.base_size == base_size
      and result.zones.list == zones
      and result.stated() == rules
      and result.names.list == rules.map(rule => rule.name)
  }

  size_names = Names.new(:size, sizes)
  zone_names = Names.new(:zone, zones)
  names = Names.new(:rule, rules.map(rule => rule.name))
  base = size_names.find(base_size)

  var compiled = List<CompiledRule>()
  for rule in rules {
    if rule.steps.size != sizes.size - 1 { fail :wrong_step_count(rule.name) }
    if not rule.steps.all(step => step.is_in_range()) { fail :rule_out_of_range(rule.name) }
    moves = moves_from_base(rule, base) else fail :rule_out_of_range(rule.name)
    compiled.push(CompiledRule { stated: rule, zone: zone_names.find(rule.zone), moves })
  }

  RuleTable { sizes: size_names, base_size, zones: zone_names, names, rules: compiled }
}

// Returns none if a size's move is out of range.
fn moves_from_base(rule: Rule, base: Size) -> List<Move>? {
  require base <= rule.steps.size

  claim if result is some(moves) { are_moves_of(rule, base, moves) }

  steps = rule.steps
  var moves = List.filled(steps.size + 1, no_move)
  for size in base..steps.size {
    invariant every done in base..size + 1 {
      moves[done].x == rule.total_to(done).x - rule.total_to(base).x
        and moves[done].y == rule.total_to(done).y - rule.total_to(base).y
    }

    moves[size + 1] = try Move.of(moves[size].x + steps[size].x, moves[size].y + steps[size].y)
  }

  for size in reverse 0..base {
    invariant every done in size..moves.size {
      moves[done].x == rule.total_to(done).x - rule.total_to(base).x
        and moves[done].y == rule.total_to(done).y - rule.total_to(base).y
    }

    larger = moves[size + 1]
    moves[size] = try Move.of(larger.x - steps[size].x, larger.y - steps[size].y)
  }

  moves
}

// Returns each rule's move from the base size, in the order of the rules. A zone that isn't listed
// takes the overall size.
pub fn RuleTable.moves(self, overall: Fit, zones: [ZoneFit] = []) -> List<Move> fails Problem {
  claim succeeds == @accepts(overall, zones)
  claim if @asks_for_base(overall, zones) { succeeds and all_still(result) }
  claim if succeeds {
    result.map(move => move.way()) == @stated_moves(overall, zones)
  }

  positions = @zone_positions(overall, zones)
  @rules.map(rule => rule.move(positions[rule.zone]))
}

fn RuleTable.zone_positions(self, overall: Fit, zones: [ZoneFit]) -> List<Position> fails Problem {
  claim succeeds == @accepts(overall, zones)
  claim if succeeds {
    result.size == @zones.list.size and every zone, position in result {
      position.is_for(fit_in(@zones.list[zone], overall, zones), @sizes.list)
    }
  }

  var positions = List.filled(@zones.list.size, @position(overall)), seen = Set<Size>()
  for done, chosen in zones {
    invariant every zone, name in @zones.list {
      seen.has(zone) == zones[..done].any(other => other.zone == name)
        and positions[zone].is_for(fit_in(name, overall, zones[..done]), @sizes.list)
    }

    zone = @zones.find(chosen.zone)
    if seen.has(zone) { fail :repeated_zone(chosen.zone) }
    seen.add(zone)
    positions[zone] = @position(chosen.fit)
  }

  positions
}

fn RuleTable.position(self, fit: Fit) -> Position fails Problem {
  claim succeeds == fit.is_among(@sizes.list)
  claim if succeeds { result.is_for(fit, @sizes.list) }

  size = @sizes.find(fit.size)
  toward_next = Thousandths.of(fit.toward_next) else fail :blend_out_of_range(fit.size)
  if toward_next > 0 and size == @sizes.list.size - 1 { fail :no_larger_size(fit.size) }
  Position { size, toward_next }
}

fn CompiledRule.move(self, position: Position) -> Move {
  claim every base: Size {
    if are_moves_of(@stated, base, @moves) {
      result.way() == @stated.move_to(base, position.size, position.toward_next)
    }
  }

  from = @moves[position.size]
  if position.toward_next == 0 { return from }
  from.toward(@moves[position.size + 1], position.toward_next, whole_step)
}
