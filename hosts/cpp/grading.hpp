// The grading library for C++17. It wraps the C interface in grading.h, whose comments describe each
// field, and takes care of its memory. All coordinates and lengths are in micrometers.
#pragma once

#include <memory>
#include <optional>
#include <stdexcept>
#include <string>
#include <string_view>
#include <vector>

// Otherwise the C types are hidden, and GCC warns about every class of yours that holds a Point.
#ifndef STET_HIDES_NOTHING
#define STET_HIDES_NOTHING
#endif
#include "grading.h"

namespace grading {

using Point = grading_Point;
using Move = grading_Move;

struct Rule {
  std::string name, zone;
  std::vector<Move> steps;
};

// What a key point keeps in every size, and which of the runs that meet there bend to keep it.
struct Hold {
  enum Keep : grading_Keep { angle = grading_Keep_angle, direction = grading_Keep_direction };
  enum Bend : grading_Bend {
    before = grading_Bend_before,
    after = grading_Bend_after,
    both = grading_Bend_both
  };

  Keep keep;
  Bend bend;
};

struct KeyPoint {
  int64_t point = 0;
  std::vector<std::string> rules = {};
  std::optional<Hold> hold = {};
};

struct Mark {
  enum Going : grading_Going { forward = grading_Going_forward, backward = grading_Going_backward };

  // The point that a mark keeps its drawn distance from, and the way from there to the mark.
  struct Measure {
    int64_t from;
    Going going;
  };

  std::string name;
  int64_t point = 0;
  std::optional<Measure> measure = {};
};

struct Piece {
  std::string name;
  std::vector<Point> outline;
  std::vector<KeyPoint> keys = {};
  std::vector<Mark> marks = {};
};

// It runs forward along the outline. From a point to itself is all the way around.
struct Edge {
  std::string piece;
  int64_t from = 0, to = 0;
};

struct Seam {
  std::string name;
  std::vector<Edge> first, second;
  int64_t allowance = 0;
};

struct Draft {
  std::vector<std::string> sizes;
  std::string base_size;
  std::vector<std::string> zones;
  std::vector<Rule> rules;
  std::vector<Piece> pieces;
  std::vector<Seam> seams;
};

// One of the draft's sizes, or some thousandths of the way from it to the next size up.
struct Fit {
  std::string size;
  int64_t toward_next = 0;
};

struct ZoneFit {
  std::string zone;
  Fit fit;
};

struct GradedMark {
  std::string name;
  int64_t point = 0;
  Point at = {};
};

struct GradedPiece {
  std::string name;
  std::vector<Point> outline;
  std::vector<GradedMark> marks;
};

struct Mismatch {
  std::string seam;
  int64_t first_length = 0, second_length = 0, allowance = 0;
};

struct Garment {
  std::vector<GradedPiece> pieces;
  std::vector<Mismatch> mismatches;
};

// Thrown for a mistake in a draft or a request. what() is a sentence for the grader.
class Refused : public std::runtime_error {
 public:
  Refused(const std::string &message, std::shared_ptr<const grading_Problem> problem)
      : std::runtime_error(message), problem_(std::move(problem)) {}

  // What's wrong and where, so that an editor can point to it.
  const grading_Problem &problem() const { return *problem_; }

 private:
  std::shared_ptr<const grading_Problem> problem_;
};

// Thrown for a name that isn't UTF-8, an enum that's none of its cases, or a lack of memory.
class Stopped : public std::runtime_error {
 public:
  using std::runtime_error::runtime_error;
};

namespace detail {

// Shows C++ values to the library. What it returns lasts as long as they and the lender both do.
class Lender {
 public:
  grading_Draft lend(const Draft &draft) {
    return {.sizes = list<grading_TextList>(draft.sizes),
            .base_size = lend(draft.base_size),
            .zones = list<grading_TextList>(draft.zones),
            .rules = list<grading_RuleList>(draft.rules),
            .pieces = list<grading_PieceList>(draft.pieces),
            .seams = list<grading_SeamList>(draft.seams)};
  }

  grading_Fit lend(const Fit &fit) {
    return {.size = lend(fit.size), .toward_next = fit.toward_next};
  }

  grading_ZoneFitSlice lend(const std::vector<ZoneFit> &zones) {
    auto &lent = lend_each(zones);
    return {lent.data(), lent.size()};
  }

 private:
  grading_Text lend(const std::string &text) { return {text.data(), text.size(), 0}; }
  Point lend(Point point) { return point; }
  Move lend(Move move) { return move; }

  grading_Rule lend(const Rule &rule) {
    return {.name = lend(rule.name),
            .zone = lend(rule.zone),
            .steps = list<grading_MoveList>(rule.steps)};
  }

  grading_HoldOrNone lend(const std::optional<Hold> &hold) {
    if (!hold) return {};
    return {.is_some = true, .value = {.keep = hold->keep, .bend = hold->bend}};
  }

  grading_KeyPoint lend(const KeyPoint &key) {
    return {.point = key.point, .rules = list<grading_TextList>(key.rules), .hold = lend(key.hold)};
  }

  grading_MeasureOrNone lend(const std::optional<Mark::Measure> &measure) {
    if (!measure) return {};
    return {.is_some = true, .value = {.from = measure->from, .going = measure->going}};
  }

  grading_Mark lend(const Mark &mark) {
    return {.name = lend(mark.name), .point = mark.point, .measure = lend(mark.measure)};
  }

  grading_Piece lend(const Piece &piece) {
    return {.name = lend(piece.name),
            .outline = list<grading_PointList>(piece.outline),
            .keys = list<grading_KeyPointList>(piece.keys),
            .marks = list<grading_MarkList>(piece.marks)};
  }

  grading_Edge lend(const Edge &edge) {
    return {.piece = lend(edge.piece), .from = edge.from, .to = edge.to};
  }

  grading_Seam lend(const Seam &seam) {
    return {.name = lend(seam.name),
            .first = list<grading_EdgeList>(seam.first),
            .second = list<grading_EdgeList>(seam.second),
            .allowance = seam.allowance};
  }

  grading_ZoneFit lend(const ZoneFit &zone) {
    return {.zone = lend(zone.zone), .fit = lend(zone.fit)};
  }

  template <class Item>
  auto lend_each(const std::vector<Item> &items) -> std::vector<decltype(lend(items[0]))> & {
    auto lent = std::make_shared<std::vector<decltype(lend(items[0]))>>();
    lent->reserve(items.size());
    for (const Item &item : items) lent->push_back(lend(item));
    lists_.push_back(lent);
    return *lent;
  }

  template <class List, class Item>
  List list(const std::vector<Item> &items) {
    auto &lent = lend_each(items);
    return {lent.data(), lent.size(), 0};
  }

  std::vector<std::shared_ptr<void>> lists_;
};

// Copies the library's values into C++ ones.
struct Copier {
  static std::string copy(const grading_Text &text) { return {text.data, text.data + text.size}; }
  static Point copy(Point point) { return point; }

  static GradedMark copy(const grading_GradedMark &mark) {
    return {copy(mark.name), mark.point, mark.at};
  }

  static GradedPiece copy(const grading_GradedPiece &piece) {
    return {copy(piece.name), list<Point>(piece.outline), list<GradedMark>(piece.marks)};
  }

  static Mismatch copy(const grading_Mismatch &mismatch) {
    return {copy(mismatch.seam), mismatch.first_length, mismatch.second_length, mismatch.allowance};
  }

  static Garment copy(const grading_Garment &garment) {
    return {list<GradedPiece>(garment.pieces), list<Mismatch>(garment.mismatches)};
  }

  template <class Item, class List>
  static std::vector<Item> list(const List &items) {
    std::vector<Item> copies;
    copies.reserve(items.size);
    for (size_t i = 0; i < items.size; i++) copies.push_back(copy(items.data[i]));
    return copies;
  }
};

// Takes over a value that the library made, and frees it with `drop`.
template <class Value>
std::shared_ptr<const Value> own(const Value &value, void (*drop)(Value *)) {
  return std::shared_ptr<Value>(new Value(value), [drop](Value *owned) {
    drop(owned);
    delete owned;
  });
}

// Calls the library, and throws where it would otherwise abort the process. A stop leaves `call` by
// longjmp, so that must hold nothing with a destructor.
template <class Call>
auto attempt(Call call) {
  decltype(call()) result;
  if (grading_TRY(nullptr, result = call()) != grading_RETURNED) throw Stopped(grading_stopped());
  return result;
}

[[noreturn]] inline void refuse(const grading_Problem &failure) {
  auto problem = own(failure, grading_drop_Problem);
  auto message = own(attempt([&] { return grading_describe(problem.get()); }), grading_drop_Text);
  throw Refused(Copier::copy(*message), problem);
}

inline Garment garment_of(const grading_GarmentOrProblem &result) {
  if (result.kind != grading_GarmentOrProblem_ok) refuse(result.failed);
  return Copier::copy(*own(result.ok, grading_drop_Garment));
}

}  // namespace detail

// A compiled draft. It never changes, so it's cheap to copy, and threads can share it.
class Pattern {
 public:
  explicit Pattern(const Draft &draft) {
    detail::Lender lender;
    grading_Draft lent = lender.lend(draft);
    auto result = detail::attempt([&] { return grading_compile(&lent); });
    if (result.kind != grading_PatternOrProblem_ok) detail::refuse(result.failed);
    pattern_ = detail::own(result.ok, grading_drop_Pattern);
  }

  // Declaring these makes a move copy too, so that no Pattern is ever left empty.
  Pattern(const Pattern &) = default;
  Pattern &operator=(const Pattern &) = default;

  // Returns the garment in one of the draft's sizes.
  Garment size(std::string_view name) const {
    return detail::garment_of(detail::attempt(
        [&] { return grading_Pattern_size(pattern_.get(), {name.data(), name.size()}); }));
  }

  // Returns the garment with each listed zone in its own size, and the rest in the overall one.
  Garment blend(const Fit &overall, const std::vector<ZoneFit> &zones = {}) const {
    detail::Lender lender;
    grading_Fit lent_overall = lender.lend(overall);
    grading_ZoneFitSlice lent_zones = lender.lend(zones);
    return detail::garment_of(detail::attempt(
        [&] { return grading_Pattern_blend(pattern_.get(), &lent_overall, lent_zones); }));
  }

 private:
  std::shared_ptr<const grading_Pattern> pattern_;
};

}  // namespace grading
