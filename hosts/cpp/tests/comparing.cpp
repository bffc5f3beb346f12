// Comparing a table with a stack on one frame.
#include <cstring>

#include "harness.hpp"
#include "samples.hpp"

TEST(a_frame_is_compared_and_left_unchanged) {
  const Table look(9, numbers_of(9, dented)), flat(2, numbers_of(2, dented));
  const std::vector<float> pixels = dent_pixels();
  lutbake::Compared compared = lutbake::compare({look}, flat, frame_of(pixels, Layout::rgba), 0.125, Differences::all);
  EXPECT(is_the_dents_report(compared.report, 2));
  EXPECT(compared.differences == std::vector<double>({0, 0.25, 0, 0.5, 0}));

  compared = lutbake::compare({look}, flat, frame_of(pixels, Layout::rgba), 0.25);
  EXPECT(is_the_dents_report(compared.report, 1) && compared.differences.empty());
  EXPECT(std::memcmp(pixels.data(), dent_pixels().data(), pixels.size() * sizeof(float)) == 0);

  Rgb given = lutbake::compare({look}, flat, {&pixels[8], 3, Layout::rgb}, 0).report.worst.color;
  EXPECT(std::isnan(given.r) && given.g == -3 && given.b == 9);
}

TEST(a_comparison_that_is_refused_says_why) {
  const Table table(2, numbers_of(2, unchanged));
  const float pixels[12] = {};
  EXPECT(refusal([&] { lutbake::compare({}, table, {pixels, 3, Layout::rgb}, 0.1); }) == "the stack has no tables");
  EXPECT(refusal([&] { lutbake::compare({table}, table, {nullptr, 0, Layout::rgb}, 0.1); }) == "the frame is empty");
  EXPECT(refusal([&] { lutbake::compare({table}, table, {pixels, 7, Layout::rgb}, 0.1); }) ==
         "the frame ends partway through a pixel");
  EXPECT(refusal([&] { lutbake::compare({table}, table, {pixels, 3, Layout::rgb}, NAN); }) ==
         "the tolerance has to be 0 or more, not NaN");
}
