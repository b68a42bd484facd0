import ./geometry { max_coordinate }
import ./problem { Name }

const sizes: List<Text> = ["XS", "S", "M", "L"]

fn rule(name: Str, zone: Str, steps: [Int]) -> Rule {
  Rule { name, zone, steps: steps.map(step => Move { x: step, y: -step }) }
}

fn table_of(rules: [Rule], base: Str = "M") -> RuleTable {
  RuleTable.new(sizes, base, ["waist", "hip"], rules)
}

test "steps add up outward from the base size" {
  rules = table_of([rule("out", "hip", [1, 20, 300])])
  expect sizes.map(size => rules.moves(Fit { size })[0].x) == [-21, -20, 0, 300]
  expect sizes.map(size => rules.moves(Fit { size })[0].y) == [21, 20, 0, -300]
}

test "the base size can be at either end of the run" {
  rules = [rule("out", "hip", [1, 20, 300])]
  expect table_of(rules, "XS").moves(Fit { size: "L" })[0].x == 321
  expect table_of(rules, "L").moves(Fit { size: "XS" })[0].x == -321
}

test "a garment can have a single size" {
  expect RuleTable.new(["one"], "one", ["hip"], [rule("out", "hip", [])]).moves(Fit { size: "one" })
    == [no_move]
}

test "a name that's missing or repeated is refused" {
  out = rule("out", "hip", [1, 1, 1])
  expect table_of([out], "XL") fails :unknown(Name { noun: :size, text: "XL" })
  expect table_of([out]).moves(Fit { size: "m" }) fails :unknown(Name { noun: :size, text: "m" })
  expect table_of([Rule { ..out, zone: "hips" }]) fails :unknown(Name { noun: :zone, text: "hips" })
  expect table_of([out, out]) fails :duplicate(Name { noun: :rule, text: "out" })
  expect RuleTable.new([], "M", [], []) fails :unknown(Name { noun: :size, text: "M" })
  expect RuleTable.new(["M", "M"], "M", [], []) fails :duplicate(Name { noun: :size, text: "M" })
  expect RuleTable.new(["M"], "M", ["a", "a"], []) fails :duplicate(Name { noun: :zone, text: "a" })
}

test "a rule has one step between each two sizes" {
  expect table_of([rule("out", "hip", List.filled(each(0, 2, 4), 1))]) fails :wrong_step_count(
    "out"
  )
}

test "a rule's steps can add up to the limit, and no more" {
  expect table_of([rule("far", "hip", [1, max_coordinate - 1, 0])]).moves(Fit { size: "XS" })[0].y
    == max_coordinate
  expect table_of(
    [rule("far", "hip", [0, 1, max_coordinate])],
    each("S", "L"),
  ) fails :rule_out_of_range("far")
}

fn zone_fit(zone: Str, size: Str, toward_next: Thousandths = 0) -> ZoneFit {
  ZoneFit { zone, fit: Fit { size, toward_next } }
}

fn blended(overall: Fit, zones: [ZoneFit]) -> List<Int> {
  rules = table_of([rule("in", "waist", [1, 20, 300]), rule("out", "hip", [5, 50, 500])])
  rules.moves(overall, zones).map(move => move.x)
}

test "each rule follows the size of its own zone" {
  expect blended(Fit { size: "S" }, [zone_fit("hip", "L")]) == [-20, 500]
  expect blended(Fit { size: "S" }, [zone_fit("hip", "M"), zone_fit("waist", "XS")]) == [-21, 0]
}

test "a size between two others takes part of the step between them" {
  expect blended(Fit { size: "M", toward_next: 500 }, []) == [150, 250]
  expect blended(Fit { size: "M" }, [zone_fit("hip", "S", 100)]) == [0, -45]
  expect blended(Fit { size: "M", toward_next: 1000 }, []) == blended(Fit { size: "L" }, [])
}

test "half a micrometer rounds the same way to the left as to the right" {
  rules = table_of([rule("out", "hip", [1, 1, 1])])
  expect rules.moves(Fit { size: "M", toward_next: 500 }) == [Move { x: 1, y: -1 }]
}

test "a blend that's unclear or outside the size run is refused" {
  medium = Fit { size: "M" }
  expect blended(medium, [zone_fit("bust", "L")]) fails :unknown(Name { noun: :zone, text: "bust" })
  expect blended(medium, [zone_fit("hip", "XL")]) fails :unknown(Name { noun: :size, text: "XL" })
  expect blended(medium, [zone_fit("hip", "L"), zone_fit("hip", "S")]) fails :repeated_zone("hip")
  expect blended(medium, [zone_fit("hip", "L", 1)]) fails :no_larger_size("L")
  expect blended(Fit { size: "L", toward_next: 1 }, []) fails :no_larger_size("L")
}
