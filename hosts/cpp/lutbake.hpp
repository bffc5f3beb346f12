// The library for C++17: tables free themselves, and a refusal is an exception.
// A Table never changes, so copies share their memory, and any number of threads may use one.
#pragma once

#include <cstddef>
#include <cstdint>
#include <memory>
#include <new>
#include <optional>
#include <stdexcept>
#include <string>
#include <utility>
#include <vector>

// The C types are hidden otherwise, and gcc then warns of every class that holds one.
#ifndef STET_HIDES_NOTHING
#define STET_HIDES_NOTHING
#endif
#include "lutbake.h"

namespace lutbake {

using Rgb = lutbake_Rgb;
using Comparison = lutbake_Comparison;
using FrameReport = lutbake_FrameReport;

// The channels of each pixel, in order. It's wider than the library's byte, in which 256 would pass for rgb.
enum class Layout : int {
  rgb = lutbake_Layout_rgb,
  rgba = lutbake_Layout_rgba,

  // As rgba, but the color has already been multiplied by alpha. It's divided by alpha, mapped and multiplied
  // again. If alpha is 0 or less it becomes black, so a glow is lost.
  premultiplied = lutbake_Layout_premultiplied,
};

// `count` floats of interleaved pixels. They stay the tool's, and a call only reads them.
struct Frame {
  // Without a constructor, a layout that's left out would silently be rgb.
  constexpr Frame(const float *its_pixels, std::size_t its_count, Layout its_layout)
      : pixels(its_pixels), count(its_count), layout(its_layout) {}

  const float *pixels;
  std::size_t count;
  Layout layout;
};

namespace detail {

// Throws if a call was stopped, which would otherwise abort the process.
inline void require_returned(lutbake_TryStatus status) {
  if (status == lutbake_OUT_OF_MEMORY) throw std::bad_alloc();
  if (status != lutbake_RETURNED) throw std::invalid_argument(lutbake_stopped());
}

// Owns all that a call allocates, including its result. Without one, a call that's stopped would leak.
struct Heap : lutbake_Heap {
  Heap() : lutbake_Heap() {}
  Heap(const Heap &) = delete;
  ~Heap() { lutbake_free_heap(this); }
};

template <class Reason>
std::string message_of(lutbake_TryStatus (*describe)(lutbake_Heap *, const Reason *, lutbake_Text *),
                       const Reason &reason) {
  Heap heap;
  lutbake_Text text;
  require_returned(describe(&heap, &reason, &text));
  return std::string(text.data, text.size);
}

[[noreturn]] inline void refuse(const lutbake_Refusal &reason) {
  throw std::invalid_argument(message_of(lutbake_try_Refusal_message, reason));
}

// The library would stop at a wrong layout too, but couldn't say why. `position` is a frame's among several.
inline lutbake_Layout checked(Layout layout, std::optional<std::size_t> position = std::nullopt) {
  switch (layout) {
    case Layout::rgb:
    case Layout::rgba:
    case Layout::premultiplied:
      return lutbake_Layout(layout);
  }

  std::string where = position ? "in frame " + std::to_string(*position) + ", " : "";
  throw std::invalid_argument(where + "the layout is wrong: " + std::to_string(int(layout)) +
                              " isn't rgb, rgba or premultiplied");
}

inline lutbake_Frame lend(const Frame &frame, std::optional<std::size_t> position = std::nullopt) {
  return {{frame.pixels, frame.count}, checked(frame.layout, position)};
}

inline std::vector<FrameReport> copy_of(const lutbake_FrameReportList &reports) {
  return {reports.data, reports.data + reports.size};
}

}  // namespace detail

// A table was refused. what() says why in words, and `damage` has the same as data.
struct DamagedTable : std::runtime_error {
  explicit DamagedTable(const lutbake_Damage &reason)
      : std::runtime_error(detail::message_of(lutbake_try_Damage_message, reason)), damage(reason) {}

  lutbake_Damage damage;
};

// No allowed size was good enough. `worst` is the color on which the largest of them does worst.
struct NoSizeIsEnough : std::runtime_error {
  NoSizeIsEnough(const std::string &message, const lutbake_Miss &miss)
      : std::runtime_error(message), size(miss.size), worst(miss.worst) {}

  std::int64_t size;
  Comparison worst;
};

// No allowed size was good enough for the footage. All of this is about the largest of them.
struct FootageFallsShort : std::runtime_error {
  FootageFallsShort(const std::string &message, const lutbake_FootageMiss &miss)
      : std::runtime_error(message),
        size(miss.size),
        reports(detail::copy_of(miss.reports)),
        worst_gray(miss.worst_gray),
        least_tolerance(miss.least_tolerance) {
    if (miss.short_frame.is_some) short_frame = miss.short_frame.value;
  }

  std::int64_t size;
  std::vector<FrameReport> reports;
  Comparison worst_gray;
  double least_tolerance;                   // The least that would do at that size, with the same allowance.
  std::optional<std::int64_t> short_frame;  // The first frame that falls short. If there's none, the grays do.
};

struct Baked;
struct Compared;
struct FootageBaked;

// Whether a comparison gives every pixel's difference, which takes 8 bytes each.
enum class Differences { none, all };

class Table {
 public:
  // Checks and copies the red, green and blue of each grid point, with red changing fastest and blue
  // slowest. Throws DamagedTable.
  Table(std::int64_t size, const float *numbers, std::size_t count) {
    auto owner = std::make_shared<Owner>();
    lutbake_TableOrDamage made;
    detail::require_returned(lutbake_try_Table_new(&owner->heap, size, {numbers, count}, &made));
    if (made.kind == lutbake_TableOrDamage_failed) throw DamagedTable(made.failed);
    owner->handle = made.ok;
    owner_ = owner;
  }

  Table(std::int64_t size, const std::vector<float> &numbers) : Table(size, numbers.data(), numbers.size()) {}

  // Declaring these leaves out the moves, so that no Table is ever empty.
  Table(const Table &) = default;
  Table &operator=(const Table &) = default;

  // The number of points on a side.
  std::int64_t size() const { return lutbake_Table_side(handle()); }

  // The table's numbers, in the order that the constructor takes them.
  std::vector<float> numbers() const {
    detail::Heap heap;
    lutbake_RgbList colors;
    detail::require_returned(lutbake_try_Table_colors(&heap, handle(), &colors));
    std::vector<float> all;
    all.reserve(3 * colors.size);
    for (std::size_t i = 0; i < colors.size; i++) {
      all.insert(all.end(), {colors.data[i].r, colors.data[i].g, colors.data[i].b});
    }
    return all;
  }

  // Returns what the table turns a color into. Its channels are first clamped to 0..1, and a NaN counts as 0.
  Rgb map(Rgb color) const { return lutbake_map_color(handle(), &color); }

  // Maps `count` floats of interleaved pixels in place, and leaves any alpha alone. Throws
  // std::invalid_argument, with nothing changed, if the layout is wrong or the last pixel isn't whole.
  void apply(float *pixels, std::size_t count, Layout layout) const {
    lutbake_NothingOrPartialPixel ended;
    detail::require_returned(lutbake_try_apply(nullptr, handle(), {pixels, count}, detail::checked(layout), &ended));
    if (ended.kind == lutbake_NothingOrPartialPixel_failed) throw std::invalid_argument("the last pixel isn't whole");
  }

 private:
  friend Baked bake(const std::vector<Table> &, const std::vector<std::int64_t> &, double);
  friend Compared compare(const std::vector<Table> &, const Table &, const Frame &, double, Differences);
  friend FootageBaked bake_for_footage(const std::vector<Table> &, const std::vector<std::int64_t> &, double,
                                       const std::vector<Frame> &, std::int64_t);

  // A table, and the heap of the call that made it.
  struct Owner {
    detail::Heap heap;
    lutbake_Table handle;
  };

  explicit Table(std::shared_ptr<const Owner> owner) : owner_(std::move(owner)) {}

  const lutbake_Table *handle() const { return &owner_->handle; }

  // The library reads a stack's handles side by side. These only lend them, so they aren't dropped.
  static std::vector<lutbake_Table> lend(const std::vector<Table> &stack) {
    std::vector<lutbake_Table> lent;
    lent.reserve(stack.size());
    for (const Table &table : stack) lent.push_back(*table.handle());
    return lent;
  }

  std::shared_ptr<const Owner> owner_;
};

// A table that's within the tolerance, and the checked color on which it does worst.
struct Baked {
  Table table;
  Comparison worst;
};

// Returns the smallest table, of the allowed `sizes`, on which no channel of any checked color is more
// than `tolerance` from what the stack gives. The stack's first table applies first.
// A color that isn't checked can be off by any amount: see "Where a bake's check stops" in README.md.
// Throws NoSizeIsEnough, or std::invalid_argument if an argument makes no sense.
inline Baked bake(const std::vector<Table> &stack, const std::vector<std::int64_t> &sizes, double tolerance) {
  std::vector<lutbake_Table> lent = Table::lend(stack);
  auto owner = std::make_shared<Table::Owner>();
  lutbake_BakedOrMissOrRefusal ended;
  detail::require_returned(
      lutbake_try_bake(&owner->heap, {lent.data(), lent.size()}, {sizes.data(), sizes.size()}, tolerance, &ended));
  if (ended.kind == lutbake_BakedOrMissOrRefusal_ok) {
    owner->handle = ended.ok.lut;
    return {Table(owner), ended.ok.worst};
  }

  if (ended.failed.kind == lutbake_MissOrRefusal_Refusal) detail::refuse(ended.failed.Refusal);
  throw NoSizeIsEnough(detail::message_of(lutbake_try_Miss_message, ended.failed.Miss), ended.failed.Miss);
}

// A frame's report, and each pixel's difference in order. That's empty unless it was asked for.
struct Compared {
  FrameReport report;
  std::vector<double> differences;
};

// Reports how far `table` is from the stack on a frame. A pixel is over if any of its channels is more than
// `tolerance` from what the stack gives. Throws std::invalid_argument if an argument makes no sense.
inline Compared compare(const std::vector<Table> &stack, const Table &table, const Frame &frame, double tolerance,
                        Differences wanted = Differences::none) {
  std::vector<lutbake_Table> lent = Table::lend(stack);
  lutbake_Frame pixels = detail::lend(frame);
  detail::Heap heap;
  lutbake_ComparedOrFrameFaultOrRefusal ended;
  detail::require_returned(lutbake_try_compare(&heap, {lent.data(), lent.size()}, table.handle(), &pixels, tolerance,
                                               wanted == Differences::all, &ended));
  if (ended.kind == lutbake_ComparedOrFrameFaultOrRefusal_ok) {
    const lutbake_F64List &all = ended.ok.differences;
    return {ended.ok.report, std::vector<double>(all.data, all.data + all.size)};
  }

  if (ended.failed.kind == lutbake_FrameFaultOrRefusal_Refusal) detail::refuse(ended.failed.Refusal);
  throw std::invalid_argument(detail::message_of(lutbake_try_FrameFault_message, ended.failed.FrameFault));
}

// A table that's good enough, with a report for each frame and the gray on which it does worst.
struct FootageBaked {
  Table table;
  std::vector<FrameReport> reports;
  Comparison worst_gray;
};

// Returns the smallest table, of the allowed `sizes`, that keeps every checked gray within `tolerance` of the
// stack, and has at most `allowance` per million of each frame's visible pixels over it.
// No other colors are checked, and a pixel that's over may be off by any amount.
// Throws FootageFallsShort, or std::invalid_argument if an argument makes no sense.
inline FootageBaked bake_for_footage(const std::vector<Table> &stack, const std::vector<std::int64_t> &sizes,
                                     double tolerance, const std::vector<Frame> &frames, std::int64_t allowance) {
  std::vector<lutbake_Table> lent = Table::lend(stack);
  std::vector<lutbake_Frame> footage;
  for (std::size_t i = 0; i < frames.size(); i++) footage.push_back(detail::lend(frames[i], i));

  auto owner = std::make_shared<Table::Owner>();
  lutbake_FootageBakedOrFootageMissOrFootageRefusalOrRefusal ended;
  detail::require_returned(lutbake_try_bake_for_footage(&owner->heap, {lent.data(), lent.size()},
                                                        {sizes.data(), sizes.size()}, tolerance,
                                                        {footage.data(), footage.size()}, allowance, &ended));
  if (ended.kind == lutbake_FootageBakedOrFootageMissOrFootageRefusalOrRefusal_ok) {
    owner->handle = ended.ok.lut;
    return {Table(owner), detail::copy_of(ended.ok.reports), ended.ok.worst_gray};
  }

  if (ended.failed.kind == lutbake_FootageMissOrFootageRefusalOrRefusal_Refusal) detail::refuse(ended.failed.Refusal);
  if (ended.failed.kind == lutbake_FootageMissOrFootageRefusalOrRefusal_FootageRefusal) {
    throw std::invalid_argument(detail::message_of(lutbake_try_FootageRefusal_message, ended.failed.FootageRefusal));
  }
  const lutbake_FootageMiss &miss = ended.failed.FootageMiss;
  throw FootageFallsShort(detail::message_of(lutbake_try_FootageMiss_message, miss), miss);
}

}  // namespace lutbake
