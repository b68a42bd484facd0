// Growth rules, and how far each one moves a point in a given size.

import ./geometry { Move, all_still, no_move }
import ./names { Names }
import ./problem { Problem }

// How a key point moves between sizes. Any number of points can share a rule.
pub data Rule {
  name: Text,
  // The part of the body whose size the rule follows, such as "waist" or "height".
  zone: Text,
  // The move from each size to the next, smallest size first. There's one fewer than the sizes.
  steps: List<Move>,
}

const whole_step = 1000

pub type Thousandths = Int where 0 <= it <= whole_step

// One of the draft's sizes, or a size between two of them.
pub data Fit {
  size: Text,
  // How far to go on toward the next size up, in thousandths. Halfway is 500.
  toward_next: Thousandths = 0,
}

// The size for one zone of a blend.
pub data ZoneFit { zone: Text, fit: Fit }

// A Fit whose size is a position in the size run.
type Position { size: Size, toward_next: Thousandths }

// A rule with its steps added up, to give each size's move from the base size.
type CompiledRule { zone: Size, moves: List<Move> }

pub type RuleTable {
  sizes: Names,
  zones: Names,
  pub readonly names: Names,
  rules: List<CompiledRule>,
}

// Whether there's a size with this name, in which no rule moves anything.
pub spec fn RuleTable.has_base(self, name: Str) -> Bool {
  any size in 0..@sizes.list.size {
    @sizes.list[size] == name
      and every rule in @rules { size < rule.moves.size and rule.moves[size] == no_move }
  }
}

pub fn RuleTable.new(sizes: [Text], base_size: Str, zones: [Text], rules: [Rule]) -> RuleTable
    fails Problem {
  claim if succeeds { result.has_base(base_size) }

  size_names = Names.new(:size, sizes)
  zone_names = Names.new(:zone, zones)
  names = Names.new(:rule, rules.map(rule => rule.name))
  base = size_names.find(base_size)

  var compiled = List<CompiledRule>()
  for rule in rules {
    if rule.steps.size != sizes.size - 1 { fail :wrong_step_count(rule.name) }
    moves = moves_from_base(rule.steps, base) else fail :rule_out_of_range(rule.name)
    compiled.push(CompiledRule { zone: zone_names.find(rule.zone), moves })
  }

  RuleTable { sizes: size_names, zones: zone_names, names, rules: compiled }
}

// Returns none if a size's move is out of range.
fn moves_from_base(steps: [Move], base: Size) -> List<Move>? {
  require base <= steps.size

  claim if result is some(moves) { moves.size == steps.size + 1 and moves[base] == no_move }

  var moves = List.filled(steps.size + 1, no_move)
  for size in base..steps.size {
    moves[size + 1] = try Move.of(moves[size].x + steps[size].x, moves[size].y + steps[size].y)
  }

  for size in reverse 0..base {
    larger = moves[size + 1]
    moves[size] = try Move.of(larger.x - steps[size].x, larger.y - steps[size].y)
  }

  moves
}

// Returns each rule's move from the base size, in the order of the rules. A zone that isn't listed
// takes the overall size.
pub fn RuleTable.moves(self, overall: Fit, zones: [ZoneFit] = []) -> List<Move> fails Problem {
  claim if @has_base(overall.size) and overall.toward_next == 0 and zones.is_empty() {
    succeeds and all_still(result)
  }

  positions = @zone_positions(overall, zones)
  @rules.map(rule => rule.move(positions[rule.zone]))
}

fn RuleTable.zone_positions(self, overall: Fit, zones: [ZoneFit]) -> List<Position> fails Problem {
  var positions = List.filled(@zones.list.size, @position(overall)), seen = Set<Size>()
  for chosen in zones {
    zone = @zones.find(chosen.zone)
    if seen.has(zone) { fail :repeated_zone(chosen.zone) }
    seen.add(zone)
    positions[zone] = @position(chosen.fit)
  }

  positions
}

fn RuleTable.position(self, fit: Fit) -> Position fails Problem {
  size = @sizes.find(fit.size)
  if fit.toward_next > 0 and size == @sizes.list.size - 1 { fail :no_larger_size(fit.size) }
  Position { size, toward_next: fit.toward_next }
}

fn CompiledRule.move(self, position: Position) -> Move {
  from = @moves[position.size]
  if position.toward_next == 0 { return from }
  from.toward(@moves[position.size + 1], position.toward_next, whole_step)
}
