// Tests the library through its C++ interface.
#include <cstdlib>
#include <iostream>
#include <thread>

#include "grading.hpp"

using namespace grading;

#define CHECK(condition)                                                \
  do {                                                                  \
    if (!(condition)) {                                                 \
      std::cerr << "tests.cpp:" << __LINE__ << ": " #condition "\n";    \
      std::exit(1);                                                     \
    }                                                                   \
  } while (false)

static bool operator==(Point a, Point b) { return a.x == b.x && a.y == b.y; }

// Returns what the call throws, which has to be an Error.
template <class Error, class Call>
static Error thrown_by(Call call) {
  try {
    call();
  } catch (const Error &error) {
    return error;
  }
  CHECK(!"nothing was thrown");
}

// One panel, whose right side follows the hip at the bottom and the waist at the top.
static Draft sample() {
  Draft draft;
  draft.sizes = {"S", "M", "L"};
  draft.base_size = "M";
  draft.zones = {"waist", "hip"};
  draft.rules = {{"waist", "waist", {{100, 0}, {100, 0}}}, {"hip", "hip", {{200, 0}, {200, 0}}}};
  draft.pieces = {{"panel",
                   {{0, 0}, {1000, 0}, {1000, 500}, {1000, 2000}, {0, 2000}},
                   {{0}, {1, {"hip"}}, {3, {"waist"}}, {4}},
                   {{"notch", 2}}}};
  draft.seams = {{"ends", {{"panel", 0, 1}}, {{"panel", 3, 4}}, 99}};
  return draft;
}

static const std::vector<Point> large = {{0, 0}, {1200, 0}, {1175, 500}, {1100, 2000}, {0, 2000}};

static void sizes_come_back_after_the_draft_is_gone() {
  Pattern pattern(sample());
  CHECK(pattern.size("M").pieces.at(0).outline == sample().pieces[0].outline);
  CHECK(pattern.size("L").pieces.at(0).outline == large);
  CHECK(pattern.size("L").pieces.at(0).name == "panel");
}

static void a_mark_moves_with_its_edge() {
  std::vector<GradedMark> marks = Pattern(sample()).size("L").pieces.at(0).marks;
  CHECK(marks.size() == 1);
  CHECK(marks[0].name == "notch" && marks[0].point == 2 && marks[0].at == large[2]);
}

static void a_blend_gives_each_zone_its_size() {
  Pattern pattern(sample());
  std::vector<Point> blended = {{0, 0}, {1100, 0}, {1050, 500}, {900, 2000}, {0, 2000}};
  CHECK(pattern.blend({"S"}, {{"hip", {"M", 500}}}).pieces.at(0).outline == blended);
  CHECK(pattern.blend({"L"}).pieces.at(0).outline == large);
  thrown_by<Refused>([&] { pattern.blend({"S", 1001}); });
}

static void a_seam_over_its_allowance_is_flagged() {
  Pattern pattern(sample());
  CHECK(pattern.size("M").mismatches.empty());

  std::vector<Mismatch> found = pattern.size("L").mismatches;
  CHECK(found.size() == 1 && found[0].seam == "ends" && found[0].allowance == 99);
  CHECK(found[0].first_length == 1200 && found[0].second_length == 1100);
}

static void a_mistake_says_what_and_where() {
  Draft draft = sample();
  draft.pieces[0].keys.push_back({5});
  Refused refused = thrown_by<Refused>([&] { Pattern{draft}; });
  CHECK(refused.what() == std::string("there's no point 5 of piece 'panel'"));
  CHECK(refused.problem().kind == grading_Problem_no_such_point);
  CHECK(refused.problem().no_such_point.point == 5);

  refused = thrown_by<Refused>([] { Pattern(sample()).size({}); });
  CHECK(refused.what() == std::string("no size is named ''"));
  refused = thrown_by<Refused>([] { Pattern{Draft{}}; });
  CHECK(refused.problem().kind == grading_Problem_unknown);
}

static void a_tangled_draft_is_refused() {
  Draft draft = sample();
  draft.pieces.push_back({"skirt", {{0, 0}, {300'000, 0}, {60'000, 600'000}, {240'000, 600'000}}});
  Refused refused = thrown_by<Refused>([&] { Pattern{draft}; });
  CHECK(refused.what() ==
        std::string("the outline was drawn overlapping itself beside point 2 of piece 'skirt'"));
  CHECK(refused.problem().kind == grading_Problem_tangled);
}

static void a_hold_needs_points_to_bend() {
  Draft draft = sample();
  draft.pieces[0].keys[1] = {1, {"hip"}, Hold{Hold::angle, Hold::after}};
  Refused refused = thrown_by<Refused>([&] { Pattern{draft}; });
  std::string message = refused.what();
  CHECK(message == "the hold at point 1 of piece 'panel' would bend a run that has too few points");
  CHECK(refused.problem().kind == grading_Problem_too_few_to_bend);
}

// A square with two points inside each side of its corner, point 0. In L, the side before the
// corner tilts by `tilt`, and the one after it by 3 in 30.
static std::vector<Point> held_corner(std::optional<Hold> hold, int64_t tilt = 6'000) {
  Draft draft{{"M", "L"}, "M", {"hip"}, {}, {}, {}};
  draft.rules = {{"up", "hip", {{0, 3'000}}}, {"tilt", "hip", {{tilt, 0}}}};
  draft.pieces = {{"square",
                   {{0, 0}, {10'000, 0}, {20'000, 0}, {30'000, 0}, {90'000, 90'000},
                    {0, 30'000}, {0, 20'000}, {0, 10'000}},
                   {{0, {}, hold}, {3, {"up"}}, {4}, {5, {"tilt"}}}}};
  return Pattern(draft).size("L").pieces.at(0).outline;
}

static void each_kind_of_hold_reaches_the_library() {
  std::vector<Point> plain = held_corner({});
  std::vector<Point> before = held_corner(Hold{Hold::direction, Hold::before});
  std::vector<Point> after = held_corner(Hold{Hold::direction, Hold::after});
  std::vector<Point> both = held_corner(Hold{Hold::direction, Hold::both});
  CHECK(plain[7].x == 2'000 && plain[1].y == 1'000);
  CHECK(before[7].x == 0 && before[1] == plain[1]);
  CHECK(after[7] == plain[7] && after[1].y == 0);
  CHECK(both[7] == before[7] && both[1] == after[1]);
  CHECK(held_corner(Hold{Hold::angle, Hold::after})[1].y == -1'971);

  Refused refused = thrown_by<Refused>([] { held_corner(Hold{Hold::angle, Hold::after}, 30'000); });
  CHECK(refused.problem().kind == grading_Problem_cannot_hold);
  CHECK(refused.problem().cannot_hold.point == 0);
}

// Returns the marks in one size of a panel whose hem is 80 mm longer in each.
static std::vector<GradedMark> hem_marks(const char *size, std::vector<Mark> marks) {
  Draft draft{{"S", "M", "L"}, "M", {"hip"}, {{"hip", "hip", {{80'000, 0}, {80'000, 0}}}}, {}, {}};
  draft.pieces = {{"panel",
                   {{0, 0}, {50'000, 0}, {200'000, 0}, {200'000, 100'000}, {0, 100'000}},
                   {{0}, {2, {"hip"}}, {3, {"hip"}}, {4}},
                   marks}};
  return Pattern(draft).size(size).pieces.at(0).marks;
}

static void a_mark_can_be_measured_either_way() {
  GradedMark forward = hem_marks("L", {{"notch", 1, Mark::Measure{0, Mark::forward}}}).at(0);
  CHECK(forward.name == "notch" && forward.point == 0 && (forward.at == Point{50'000, 0}));
  GradedMark backward = hem_marks("L", {{"notch", 1, Mark::Measure{2, Mark::backward}}}).at(0);
  CHECK(backward.point == 1 && (backward.at == Point{130'000, 0}));
}

static void a_measured_mark_is_refused_by_name() {
  Mark around{"notch", 1, Mark::Measure{2, Mark::forward}};
  Refused refused = thrown_by<Refused>([&] { hem_marks("S", {around}); });
  CHECK(refused.what() == std::string("the outline would be too short to measure the mark at "
                                      "point 1 of piece 'panel'"));
  CHECK(refused.problem().kind == grading_Problem_too_short_to_measure);

  refused = thrown_by<Refused>([&] { hem_marks("L", {around, {"corner", 0}}); });
  CHECK(refused.problem().kind == grading_Problem_marks_swap);

  around.measure->from = 5;
  refused = thrown_by<Refused>([&] { hem_marks("M", {around}); });
  CHECK(refused.what() == std::string("there's no point 5 of piece 'panel'"));
  around.measure->from = -1;
  refused = thrown_by<Refused>([&] { hem_marks("M", {around}); });
  CHECK(refused.what() == std::string("there's no point -1 of piece 'panel'"));
}

// A piece, a rule and a seam, with a number in each place that takes one.
static Draft front() {
  Draft draft{{"S", "M", "L"}, "M", {"hip"}, {{"wider", "hip", {{100, 0}, {100, 0}}}}, {}, {}};
  draft.pieces = {{"front",
                   {{0, 0}, {200'000, 0}, {200'000, 100'000}, {0, 100'000}},
                   {{0}, {1, {"wider"}}},
                   {{"notch", 2, Mark::Measure{1, Mark::forward}}}}};
  draft.seams = {{"side", {{"front", 1, 2}}, {{"front", 3, 0}}, 1'000}};
  return draft;
}

// Returns why that draft is refused after a change.
template <class Change>
static std::string refusal_of(Change change) {
  Draft draft = front();
  change(draft);
  return thrown_by<Refused>([&] { Pattern{draft}; }).what();
}

static void a_number_out_of_range_is_refused_by_name() {
  std::string no_point = "there's no point -1 of piece 'front'";
  CHECK(refusal_of([](Draft &draft) { draft.pieces[0].keys[0].point = -1; }) == no_point);
  CHECK(refusal_of([](Draft &draft) { draft.pieces[0].marks[0].point = -1; }) == no_point);
  CHECK(refusal_of([](Draft &draft) { draft.pieces[0].marks[0].measure->from = -1; }) == no_point);
  CHECK(refusal_of([](Draft &draft) { draft.seams[0].first[0].from = -1; }) == no_point);
  CHECK(refusal_of([](Draft &draft) { draft.pieces[0].outline[1].x = 2'000'000'000; }) ==
        "point 1 of piece 'front' was drawn more than a kilometer away");
  CHECK(refusal_of([](Draft &draft) { draft.seams[0].allowance = -1; }) ==
        "the allowance of seam 'side' is negative or too large");
  CHECK(refusal_of([](Draft &draft) { draft.rules[0].steps[1].x = 2'000'000'000; }) ==
        "rule 'wider' moves a point more than a kilometer");

  Pattern pattern(front());
  for (int64_t thousandths : {1001, -1}) {
    Refused refused = thrown_by<Refused>([&] { pattern.blend({"M", thousandths}); });
    CHECK(refused.what() == std::string("a blend from size 'M' has to go 0 to 1000 thousandths"));
  }
  CHECK(pattern.size("L").pieces.at(0).outline.at(1).x == 200'100);
}

// A number in a draft or a request, its range, and what a refusal of it has to name.
struct Number {
  int64_t *value, low, high;
  std::string name;
};

static std::vector<Number> numbers_in(Draft &draft, Fit &overall, ZoneFit &zone) {
  std::vector<Number> numbers = {{&overall.toward_next, 0, 1000, overall.size},
                                 {&zone.fit.toward_next, 0, 1000, zone.fit.size}};
  auto add_pair = [&](auto &pair, const std::string &name) {
    for (int64_t *value : {&pair.x, &pair.y}) {
      numbers.push_back({value, -grading_max_coordinate, grading_max_coordinate, name});
    }
  };
  for (Move &step : draft.rules[0].steps) add_pair(step, "wider");

  Piece &piece = draft.pieces[0];
  Seam &seam = draft.seams[0];
  for (Point &point : piece.outline) add_pair(point, "front");
  for (int64_t *point : {&piece.keys[0].point, &piece.keys[1].point, &piece.marks[0].point,
                         &piece.marks[0].measure->from, &seam.first[0].from, &seam.first[0].to,
                         &seam.second[0].from, &seam.second[0].to}) {
    numbers.push_back({point, 0, 3, "front"});
  }
  numbers.push_back({&seam.allowance, 0, int64_t(1) << 56, "side"});
  return numbers;
}

static void no_number_stops_a_call() {
  Draft draft = front();
  Fit overall{"M"};
  ZoneFit zone{"hip", {"S"}};
  auto grade = [&] { Pattern(draft).blend(overall, {zone}); };
  for (const Number &number : numbers_in(draft, overall, zone)) {
    int64_t sound = *number.value;
    for (int64_t value : {INT64_MIN, number.low - 1, number.high + 1, INT64_MAX}) {
      *number.value = value;
      std::string message = thrown_by<Refused>(grade).what();
      CHECK(message.find("'" + number.name + "'") != std::string::npos);
    }

    // At the ends of its range it may spoil the piece, but that's a refusal too.
    for (int64_t value : {number.low, number.high}) {
      *number.value = value;
      try {
        grade();
      } catch (const Refused &) {
      }
    }
    *number.value = sound;
  }
}

static void a_bad_name_throws_and_the_program_goes_on() {
  Pattern pattern(sample());
  thrown_by<Stopped>([&] { pattern.size("\xff"); });
  CHECK(pattern.size("L").pieces.at(0).outline == large);
}

static void a_bad_enum_throws_and_the_program_goes_on() {
  Draft draft{{"M", "L"}, "M", {"hip"}, {{"hip", "hip", {{20'000, 0}}}}, {}, {}};
  draft.pieces = {{"panel",
                   {{0, 0}, {50'000, 0}, {100'000, 0}, {200'000, 0}, {0, 100'000}},
                   {{0, {}, Hold{Hold::angle, Hold::after}}, {3, {"hip"}}, {4}},
                   {{"notch", 1, Mark::Measure{0, Mark::forward}}}}};

  auto spoil_and_mend = [&](auto &choice) {
    auto sound = choice;
    choice = decltype(sound)(7);
    thrown_by<Stopped>([&] { Pattern{draft}; });

    choice = sound;
    GradedPiece graded = Pattern(draft).size("L").pieces.at(0);
    CHECK(graded.outline.at(3).x == 220'000 && graded.marks.at(0).at.x == 50'000);
  };
  spoil_and_mend(draft.pieces[0].keys[0].hold->keep);
  spoil_and_mend(draft.pieces[0].keys[0].hold->bend);
  spoil_and_mend(draft.pieces[0].marks[0].measure->going);
}

static void threads_share_a_pattern() {
  Pattern pattern(sample());
  std::vector<std::thread> threads;
  for (int i = 0; i < 4; i++) {
    threads.emplace_back([&] {
      for (int round = 0; round < 500; round++) {
        CHECK(pattern.size("L").pieces.at(0).outline == large);
        thrown_by<Refused>([&] { pattern.size("XL"); });
        thrown_by<Stopped>([&] { pattern.size("\xff"); });
      }
    });
  }
  for (std::thread &thread : threads) thread.join();
}

int main() {
  sizes_come_back_after_the_draft_is_gone();
  a_mark_moves_with_its_edge();
  a_blend_gives_each_zone_its_size();
  a_seam_over_its_allowance_is_flagged();
  a_mistake_says_what_and_where();
  a_tangled_draft_is_refused();
  a_hold_needs_points_to_bend();
  each_kind_of_hold_reaches_the_library();
  a_mark_can_be_measured_either_way();
  a_measured_mark_is_refused_by_name();
  a_number_out_of_range_is_refused_by_name();
  no_number_stops_a_call();
  a_bad_name_throws_and_the_program_goes_on();
  a_bad_enum_throws_and_the_program_goes_on();
  threads_share_a_pattern();
  std::cout << "The C++ tests passed.\n";
}
