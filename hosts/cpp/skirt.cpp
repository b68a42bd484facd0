// A small caller. It drafts a straight skirt, grades it, and says which seams no longer match.
// Given a file name, it also draws all the sizes there, one over another, as an SVG.
#include <cmath>
#include <fstream>
#include <iomanip>
#include <iostream>

#include "grading.hpp"

using namespace grading;

static int64_t mm(double millimeters) { return std::llround(millimeters * 1000); }
static double in_mm(int64_t micrometers) { return micrometers / 1000.0; }

// A rule that takes the same step between each two of the five sizes.
static Rule even_rule(const std::string &name, const std::string &zone, double x, double y) {
  return {name, zone, std::vector<Move>(4, {mm(x), mm(y)})};
}

// The landmarks of a panel's outline. The hip curve has the points from side_waist to side_hip.
enum { center_waist, dart_left, dart_tip, dart_right, side_waist, zip_end = 13, side_hip = 16,
       side_hem, center_hem };

// Half of the front or the back, with its center line on the left, and y going down.
static Piece panel(const std::string &name, double waist, double dart_width, double dart_length) {
  double side = waist + dart_width, middle = side / 2;
  Piece piece{name,
              {{0, 0},
               {mm(middle - dart_width / 2), 0},
               {mm(middle), mm(dart_length)},
               {mm(middle + dart_width / 2), 0}}};
  for (int point = side_waist; point <= side_hip; point++) {
    double down = double(point - side_waist) / (side_hip - side_waist);
    piece.outline.push_back({mm(side + 45 * down * (2 - down)), mm(200 * down)});
  }
  piece.outline.push_back({mm(side + 45), mm(600)});
  piece.outline.push_back({0, mm(600)});

  piece.keys = {{center_waist},
                {dart_left, {"dart"}},
                {dart_right, {"dart"}},
                {side_waist, {"waist"}},
                {side_hip, {name + " hip", "hip depth"}},
                {side_hem, {name + " hip", "length"}},
                {center_hem, {"length"}}};
  piece.marks = {{"dart", dart_left}, {"dart", dart_right}, {"zip", zip_end}, {"hip", side_hip}};
  return piece;
}

static Draft skirt() {
  Draft draft;
  draft.sizes = {"8", "10", "12", "14", "16"};
  draft.base_size = "12";
  draft.zones = {"waist", "hip", "height"};
  draft.rules = {even_rule("waist", "waist", 10, 0),     even_rule("dart", "waist", 5, 0),
                 even_rule("band", "waist", 20, 0),      even_rule("front hip", "hip", 8, 0),
                 even_rule("back hip", "hip", 12, 0),    even_rule("hip depth", "height", 0, 3),
                 even_rule("length", "height", 0, 10)};

  Piece band{"band",
             {{0, 0}, {mm(180), 0}, {mm(355), 0}, {mm(355), mm(40)}, {0, mm(40)}},
             {{0}, {1, {"waist"}}, {2, {"band"}}, {3, {"band"}}, {4}},
             {{"side seam", 1}}};
  draft.pieces = {panel("front", 180, 20, 90), panel("back", 175, 30, 140), band};

  // The waist is sewn with its dart closed, so the dart's legs are left out.
  auto waist_of = [](const std::string &piece) -> std::vector<Edge> {
    return {{piece, center_waist, dart_left}, {piece, dart_right, side_waist}};
  };
  draft.seams = {
      {"side", {{"front", side_waist, side_hem}}, {{"back", side_waist, side_hem}}, mm(2)},
      {"front waist", waist_of("front"), {{"band", 0, 1}}, mm(1)},
      {"back waist", waist_of("back"), {{"band", 1, 2}}, mm(1)}};
  return draft;
}

static void report(const std::string &title, const Garment &garment) {
  if (garment.mismatches.empty()) std::cout << title << ": all seams match\n";
  for (const Mismatch &found : garment.mismatches) {
    std::cout << std::fixed << std::setprecision(1) << title << ": the " << found.seam
              << " seam joins " << in_mm(found.first_length) << " mm to "
              << in_mm(found.second_length) << " mm, and only " << in_mm(found.allowance)
              << " mm is allowed\n";
  }
}

// Draws the pieces side by side, with a dot at each mark.
static void draw(std::ostream &svg, const Garment &garment, const char *color) {
  double left = 20;
  for (const GradedPiece &piece : garment.pieces) {
    svg << "<polygon fill='none' stroke='" << color << "' points='";
    for (Point point : piece.outline) svg << left + in_mm(point.x) << ',' << in_mm(point.y) << ' ';
    svg << "'/>\n";
    for (const GradedMark &mark : piece.marks) {
      svg << "<circle r='2' fill='" << color << "' cx='" << left + in_mm(mark.at.x) << "' cy='"
          << in_mm(mark.at.y) << "'/>\n";
    }
    left += 310;
  }
}

int main(int argc, char **argv) try {
  Draft draft = skirt();
  Pattern pattern(draft);
  for (const std::string &size : draft.sizes) report("size " + size, pattern.size(size));

  Garment blend = pattern.blend({"10"}, {{"hip", {"16"}}});
  report("size 10 with a 16 hip", blend);
  if (argc < 2) return 0;

  std::ofstream svg(argv[1]);
  svg << "<svg xmlns='http://www.w3.org/2000/svg' viewBox='0 -20 1060 660'>\n";
  for (const std::string &size : draft.sizes) {
    draw(svg, pattern.size(size), size == draft.base_size ? "black" : "silver");
  }
  draw(svg, blend, "crimson");
  svg << "</svg>\n";
  svg.close();
  if (!svg) throw std::runtime_error(std::string("can't write ") + argv[1]);
} catch (const std::runtime_error &error) {
  std::cerr << error.what() << "\n";
  return 1;
}
