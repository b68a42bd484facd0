// Grades garments far larger than real ones, checks the answers, and prints how long each took.
#include <chrono>
#include <cmath>
#include <iostream>

#include "grading.hpp"

using namespace grading;
using std::to_string;

struct Graded {
  Pattern pattern;
  Garment garment;
};

// Compiles a draft and asks for one blend of it, and prints how long each of those took.
static Graded timed(const std::string &title, const Draft &draft, const Fit &overall,
                    const std::vector<ZoneFit> &zones = {}) {
  using Clock = std::chrono::steady_clock;
  using Milliseconds = std::chrono::duration<double, std::milli>;

  auto start = Clock::now();
  Pattern pattern(draft);
  auto compiled = Clock::now();
  Garment garment = pattern.blend(overall, zones);
  auto graded = Clock::now();

  std::cout << title << ": compiled in " << Milliseconds(compiled - start).count()
            << " ms, graded in " << Milliseconds(graded - compiled).count() << " ms\n";
  return {pattern, std::move(garment)};
}

// Whether L is refused for that reason. It throws if S is refused.
static bool only_l_runs_into_itself(const Pattern &pattern) {
  pattern.size("S");
  try {
    pattern.size("L");
  } catch (const Refused &refused) {
    return refused.problem().kind == grading_Problem_crosses_itself;
  }
  return false;
}

// A circle of the given radius in micrometers, which grows by 10 mm in L. Every hundredth point is a
// key with a rule of its own, and every tenth has a mark.
static void add_circle(Draft &draft, const std::string &name, int points, double radius) {
  Piece piece{name, {}};
  for (int point = 0; point < points; point++) {
    double x = std::cos(2 * M_PI * point / points), y = std::sin(2 * M_PI * point / points);
    piece.outline.push_back({std::llround(radius * x), std::llround(radius * y)});
    if (point % 10 == 0) piece.marks.push_back({"notch", point});
    if (point % 100 != 0) continue;

    std::string rule = name + " " + to_string(point);
    draft.rules.push_back({rule, "hip", {{std::llround(10000 * x), std::llround(10000 * y)}}});
    piece.keys.push_back({point, {rule}});
  }
  draft.pieces.push_back(piece);
}

static bool grades(int pairs, int points, double radius) {
  Draft draft{{"M", "L"}, "M", {"hip"}, {}, {}, {}};
  for (int pair = 0; pair < pairs; pair++) {
    // In each pair, one circle is 2 pi mm longer. Only the first pair isn't allowed that much.
    std::string inner = "inner " + to_string(pair), outer = "outer " + to_string(pair);
    add_circle(draft, inner, points, radius);
    add_circle(draft, outer, points, radius + 1000);
    draft.seams.push_back({inner, {{inner, 0, 0}}, {{outer, 0, 0}}, pair == 0 ? 6000 : 6500});
  }

  std::string title = to_string(2 * pairs) + " pieces of " + to_string(points) + " points";
  Garment garment = timed(title, draft, {"L"}).garment;
  return garment.pieces.back().marks.size() == size_t(points / 10) &&
         garment.mismatches.size() == 1 && garment.mismatches[0].seam == "inner 0" &&
         std::abs(garment.mismatches[0].first_length / (2 * M_PI) - (radius + 10000)) < 1000;
}

// A square with a slanted slit, which has nearly all of the points, at different places on each
// leg. Its left leg moves 10 mm toward the right one from each size to the next.
static Piece slit_square(const std::string &name, int points, int64_t side) {
  Piece piece{name, {{0, 0}}};
  auto add = [&](double share) {
    double x = side * (0.5 + 0.1 * share), y = side * 0.9 * share;
    piece.outline.push_back({std::llround(x), std::llround(y)});
  };
  int up = points / 2, down = points - up - 5;
  for (int step = 0; step < up; step++) add(double(step) / up);
  for (int step = down; step >= 0; step--) add(double(step) / down);
  piece.outline.insert(piece.outline.end(), {{side, 0}, {side, side}, {0, side}});
  piece.keys = {{0}, {1, {"leg"}}, {up + 1, {"tip"}}, {up + down + 1}};
  return piece;
}

static bool checks_slits(int pieces, int points, int64_t side) {
  Draft draft{{"S", "M", "L"}, "M", {"hip", "height"}, {}, {}, {}};
  draft.rules = {{"leg", "hip", {{10000, 0}, {10000, 0}}},
                 {"tip", "height", {{0, 5000}, {0, 5000}}}};
  for (int piece = 0; piece < pieces; piece++) {
    draft.pieces.push_back(slit_square("slit " + to_string(piece), points, side));
  }

  std::string title = to_string(pieces) + " closed slits of " + to_string(points) + " points";
  return only_l_runs_into_itself(timed(title, draft, {"M"}, {{"height", {"L"}}}).pattern);
}

// A slit that lies along the hem, so that it touches that at every point. Its tip swings into the
// cloth in S, and out of it in L.
static bool checks_a_slit_on_its_edge(int points, int64_t step) {
  Draft draft{{"S", "M", "L"}, "M", {"hip", "height"}, {}, {{"slit", {{0, 0}}}}, {}};
  draft.rules = {{"along", "hip", {{5000, 0}, {5000, 0}}},
                 {"down", "height", {{0, -5000}, {0, -5000}}}};
  Piece &piece = draft.pieces[0];
  int tip = points / 2;
  for (int at = 1; at < points; at++) piece.outline.push_back({step * (tip - abs(tip - at)), 0});
  int64_t side = step * points;
  piece.outline.insert(piece.outline.end(), {{side, 0}, {side, side}, {0, side}});
  piece.keys = {{1}, {tip, {"along", "down"}}, {points - 1}};

  std::string title = "A slit of " + to_string(points) + " points along its edge";
  return only_l_runs_into_itself(timed(title, draft, {"M"}, {{"hip", {"L"}}}).pattern);
}

// A circle whose keys are `spacing` points apart. Every other key moves outward in L, which tilts
// each run by about 3 degrees.
static bool keeps_holds(int points, double radius, int spacing) {
  Draft draft{{"M", "L"}, "M", {"hip"}, {}, {{"circle", {}}}, {}};
  Piece &piece = draft.pieces[0];
  double out = 0.05 * spacing * 2 * M_PI * radius / points;
  for (int point = 0; point < points; point++) {
    double x = std::cos(2 * M_PI * point / points), y = std::sin(2 * M_PI * point / points);
    piece.outline.push_back({std::llround(radius * x), std::llround(radius * y)});
    if (point % spacing != 0) continue;

    piece.keys.push_back({point});
    if (point / spacing % 2 == 0) continue;
    std::string rule = to_string(point);
    draft.rules.push_back({rule, "hip", {{std::llround(out * x), std::llround(out * y)}}});
    piece.keys.back().rules = {rule};
  }

  // Returns how far the step that leaves point 0 has turned in L, in degrees.
  auto grade = [&](const char *kind) {
    std::string title = to_string(points) + " points, " + to_string(piece.keys.size()) + kind;
    Garment garment = timed(title, draft, {"L"}).garment;
    auto heading = [](const std::vector<Point> &outline) {
      return std::atan2(outline[1].y - outline[0].y, outline[1].x - outline[0].x) * 180 / M_PI;
    };
    return std::abs(heading(garment.pieces[0].outline) - heading(piece.outline));
  };

  double plain = grade(" plain keys");
  for (KeyPoint &key : piece.keys) key.hold = Hold{Hold::angle, Hold::both};
  return plain > 2 && grade(" held keys") < 0.25;
}

// A circle whose marks are all measured forward from point 0, so the last one goes nearly all the
// way around.
static bool measures_marks(int points, double radius) {
  Draft draft{{"M", "L"}, "M", {"hip"}, {}, {}, {}};
  add_circle(draft, "circle", points, radius);
  Piece &drawn = draft.pieces[0];
  for (Mark &mark : drawn.marks) mark.measure = Mark::Measure{0, Mark::forward};

  std::string title = to_string(points) + " points, " + to_string(drawn.marks.size());
  GradedPiece graded = timed(title + " measured marks", draft, {"L"}).garment.pieces[0];

  auto apart = [](Point a, Point b) { return std::hypot(a.x - b.x, a.y - b.y); };
  auto lengths_along = [&](const std::vector<Point> &outline) {
    std::vector<double> lengths = {0};
    for (int at = 1; at < points; at++) {
      lengths.push_back(lengths.back() + apart(outline[at - 1], outline[at]));
    }
    return lengths;
  };

  std::vector<double> was = lengths_along(drawn.outline), now = lengths_along(graded.outline);
  for (size_t index = 0; index < drawn.marks.size(); index++) {
    const GradedMark &mark = graded.marks.at(index);
    int64_t own = drawn.marks[index].point;
    double distance = now[mark.point] + apart(graded.outline[mark.point], mark.at);
    if (std::abs(distance - was[own]) > 2 + 0.001 * own) return false;
  }
  return graded.marks.back().point < drawn.marks.back().point;
}

int main() {
  bool passed = grades(20, 1000, 300'000) && grades(1, 1'000'000, 900'000'000) &&
                checks_slits(40, 1000, 600'000) && checks_slits(1, 1'000'000, 900'000'000) &&
                checks_a_slit_on_its_edge(200'000, 1000) &&
                keeps_holds(1'000'000, 900'000'000, 62'500) &&
                keeps_holds(1'000'000, 900'000'000, 4) && measures_marks(1'000'000, 900'000'000);
  return passed ? 0 : 1;
}
