// Calls that are made while the tool has changed the processor's floating-point mode.
#include <cfenv>
#ifdef __x86_64__
#include <xmmintrin.h>
#endif

#include "harness.hpp"
#include "samples.hpp"

// Returns what each call makes of subnormals, NaNs and numbers that need rounding, between `enter` and `leave`.
template <class Enter, class Leave>
static std::vector<double> results_between(Enter enter, Leave leave) {
  auto faint = [](Rgb color) { return Rgb{color.r * 1e-40f, color.g * color.b / 3, 3e38f * color.b}; };
  const std::vector<float> numbers = numbers_of(4, faint);
  std::vector<float> results = numbers_of(5, [](Rgb color) { return Rgb{color.r / 3, color.g * 1e-40f, color.b}; });
  results[0] = results[results.size() - 1] = NAN;
  std::vector<float> title;
  for (float alpha : {0.0f, 1e-40f, 0.7f, 3.0f, INFINITY}) title.insert(title.end(), {0, alpha / 3, alpha, alpha});

  enter();
  Table table(4, numbers);
  table.apply(results.data(), results.size(), Layout::rgb);
  table.apply(title.data(), title.size(), Layout::premultiplied);
  Rgb one = table.map({0.3f, 0.7f, NAN});
  std::vector<float> baked = lutbake::bake({table}, {6}, INFINITY).table.numbers();
  thrown_by<std::invalid_argument>([&] { lutbake::bake({table}, {6}, NAN); });
  lutbake::Compared compared = lutbake::compare({table}, Table(6, baked), frame_of(results), 0, Differences::all);
  auto miss = thrown_by<FootageFallsShort>([&] { bake_for_footage({table}, {6}, 0, {frame_of(results)}, 0); });
  leave();

  results.insert(results.end(), {one.r, one.g, one.b});
  results.insert(results.end(), title.begin(), title.end());
  results.insert(results.end(), baked.begin(), baked.end());
  std::vector<double> all = compared.differences;
  all.insert(all.end(), {miss.least_tolerance, double(miss.reports[0].over)});
  all.insert(all.end(), results.begin(), results.end());
  return all;
}

TEST(the_tools_floating_point_mode_changes_no_result_and_is_kept) {
  const std::vector<double> wanted = results_between([] {}, [] {});
  for (int rounding : {FE_UPWARD, FE_DOWNWARD, FE_TOWARDZERO}) {
    EXPECT(wanted == results_between([&] { std::fesetround(rounding); }, [] { std::fesetround(FE_TONEAREST); }));
  }

#ifdef __x86_64__
  const unsigned usual = _mm_getcsr(), flushing = 0x9fc0, trapping = 0, rounding_up = 0x5f80;
  for (unsigned mode : {flushing, trapping, rounding_up}) {
    auto leave = [&] {
      EXPECT((_mm_getcsr() & ~_MM_EXCEPT_MASK) == mode);
      _mm_setcsr(usual);
    };
    EXPECT(wanted == results_between([&] { _mm_setcsr(mode); }, leave));
  }
#endif
}
