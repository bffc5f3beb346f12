// The looks and the pixels that the tests share.
#pragma once

#include <cmath>

#include "lutbake.hpp"

using lutbake::bake_for_footage;
using lutbake::Differences;
using lutbake::FootageFallsShort;
using lutbake::Frame;
using lutbake::Layout;
using lutbake::Rgb;
using lutbake::Table;

inline bool same(Rgb a, Rgb b) { return a.r == b.r && a.g == b.g && a.b == b.b; }

// Returns the numbers of the table that has `look(color)` at each grid point.
template <class Look>
std::vector<float> numbers_of(int size, Look look) {
  std::vector<float> numbers;
  float last = float(size - 1);
  for (int b = 0; b < size; b++) {
    for (int g = 0; g < size; g++) {
      for (int r = 0; r < size; r++) {
        Rgb out = look(Rgb{r / last, g / last, b / last});
        numbers.insert(numbers.end(), {out.r, out.g, out.b});
      }
    }
  }
  return numbers;
}

inline Rgb unchanged(Rgb color) { return color; }
inline Rgb rotated(Rgb color) { return {color.g, color.b, color.r}; }
inline Rgb negative(Rgb color) { return {1 - color.r, 1 - color.g, 1 - color.b}; }
inline Rgb red_squared(Rgb color) { return {color.r * color.r, color.g, color.b}; }
inline Rgb bumped(Rgb color) { return same(color, {0.5f, 0, 0}) ? Rgb{0.75f, 0, 0} : color; }

inline Rgb saturated(Rgb color) {
  float gray = 0.25f * color.r + 0.625f * color.g + 0.125f * color.b;
  auto push = [&](float channel) { return std::sqrt(gray) + 1.4f * (channel - gray); };
  return {push(color.r), push(color.g), push(color.b)};
}

// Every number in this look's worst comparison is different, so none can be lost or swapped unseen.
inline const Rgb dent = {0.875f, 0.125f, 0.625f};

inline Rgb dented(Rgb color) {
  if (same(color, dent)) return {1.375f, 3.125f, 3.9375f};
  return {color.g + 1, color.b + 2, color.r + 3};
}

inline bool is_the_dent(const lutbake::Comparison &worst) {
  return same(worst.color, dent) && same(worst.from_stack, {1.375f, 3.125f, 3.9375f}) &&
         same(worst.from_table, {1.125f, 2.625f, 3.875f}) && worst.difference == 0.5;
}

inline Frame frame_of(const std::vector<float> &pixels, Layout layout = Layout::rgb) {
  return {pixels.data(), pixels.size(), layout};
}

// Five pixels with alpha. A 2-point bake of `dented` misses them by 0, 0.25, 0, 0.5 and 0.
inline std::vector<float> dent_pixels() {
  return {0, 0, 0, 1, 0.8125f, dent.g, dent.b, NAN, NAN, -3, 9, 0, dent.r, dent.g, dent.b, 7, 1, 1, 1, 1};
}

inline bool is_the_dents_report(const lutbake::FrameReport &report, std::int64_t over) {
  return report.pixels == 5 && report.visible == 5 && report.over == over && report.worst_position == 3 &&
         is_the_dent(report.worst);
}

// Four premultiplied pixels, of which one is clear.
inline std::vector<float> title_pixels() {
  return {0.125f, 0, 0, 0.25f, 0.25f, 0, 0, 0.5f, 0.5f, 0, 0, 0, 0.125f, 0, 0, 1};
}
