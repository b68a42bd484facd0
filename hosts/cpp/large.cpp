// Grades a garment far larger than a real one, checks the answer, and prints how long that took.
#include <chrono>
#include <cmath>
#include <iostream>

#include "grading.hpp"

using namespace grading;

// A circle of the given radius in micrometers, which grows by 10 mm in L. Every hundredth point is a
// key with a rule of its own, and every tenth has a mark.
static void add_circle(Draft &draft, const std::string &name, int points, double radius) {
  Piece piece{name, {}};
  for (int point = 0; point < points; point++) {
    double x = std::cos(2 * M_PI * point / points), y = std::sin(2 * M_PI * point / points);
    piece.outline.push_back({std::llround(radius * x), std::llround(radius * y)});
    if (point % 10 == 0) piece.marks.push_back({"notch", point});
    if (point % 100 != 0) continue;

    std::string rule = name + " " + std::to_string(point);
    draft.rules.push_back({rule, "hip", {{std::llround(10000 * x), std::llround(10000 * y)}}});
    piece.keys.push_back({point, {rule}});
  }
  draft.pieces.push_back(piece);
}

static bool grades(int pairs, int points, double radius) {
  Draft draft{{"M", "L"}, "M", {"hip"}, {}, {}, {}};
  for (int pair = 0; pair < pairs; pair++) {
    // In each pair, one circle is 2 pi mm longer. Only the first pair isn't allowed that much.
    std::string inner = "inner " + std::to_string(pair), outer = "outer " + std::to_string(pair);
    add_circle(draft, inner, points, radius);
    add_circle(draft, outer, points, radius + 1000);
    draft.seams.push_back({inner, {{inner, 0, 0}}, {{outer, 0, 0}}, pair == 0 ? 6000 : 6500});
  }

  auto start = std::chrono::steady_clock::now();
  Pattern pattern(draft);
  auto compiled = std::chrono::steady_clock::now();
  Garment garment = pattern.size("L");
  auto graded = std::chrono::steady_clock::now();

  using Milliseconds = std::chrono::duration<double, std::milli>;
  std::cout << 2 * pairs << " pieces of " << points << " points: compiled in "
            << Milliseconds(compiled - start).count() << " ms, graded in "
            << Milliseconds(graded - compiled).count() << " ms\n";

  return garment.pieces.back().marks.size() == size_t(points / 10) &&
         garment.mismatches.size() == 1 && garment.mismatches[0].seam == "inner 0" &&
         std::abs(garment.mismatches[0].first_length / (2 * M_PI) - (radius + 10000)) < 1000;
}

int main() { return grades(20, 1000, 300'000) && grades(1, 1'000'000, 900'000'000) ? 0 : 1; }
