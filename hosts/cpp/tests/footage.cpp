// Baking a stack for footage.
#include <cstdlib>
#include <cstring>

#include "harness.hpp"
#include "samples.hpp"

TEST(a_bake_for_footage_reports_on_each_frame_either_way) {
  const Table look(9, numbers_of(9, dented));
  const std::vector<float> black(3000), pixels = dent_pixels();
  const std::vector<Frame> frames = {frame_of(black), frame_of(pixels, Layout::rgba)};
  auto are_right = [](const std::vector<lutbake::FrameReport> &reports) {
    return reports.size() == 2 && reports[0].pixels == 1000 && reports[0].over == 0 &&
           is_the_dents_report(reports[1], 2);
  };

  lutbake::FootageBaked baked = bake_for_footage({look}, {9, 2}, 0.125, frames, 400'000);
  EXPECT(baked.table.numbers() == numbers_of(2, dented) && are_right(baked.reports));

  auto miss = thrown_by<FootageFallsShort>([&] { bake_for_footage({look}, {3, 2}, 0.125, frames, 399'999); });
  EXPECT(miss.size == 3 && are_right(miss.reports) && miss.short_frame == 1 && miss.least_tolerance == 0.25);
  EXPECT(std::string(miss.what()) ==
         "no allowed size is good enough: at size 3, frame 1 falls short, "
         "and the least tolerance that would do at that size is 0.25");
  EXPECT(std::memcmp(pixels.data(), dent_pixels().data(), pixels.size() * sizeof(float)) == 0);
}

TEST(a_bake_for_footage_reports_its_worst_gray_either_way) {
  const Table look(3, numbers_of(3, red_squared));
  const std::vector<float> black(3);
  auto miss = thrown_by<FootageFallsShort>([&] { bake_for_footage({look}, {2}, 0.1, {frame_of(black)}, 1'000'000); });
  EXPECT(!miss.short_frame && std::abs(miss.least_tolerance - 0.24994) < 5e-6);

  // The tolerance is read from the message, as a colorist would.
  double told = std::strtod(std::strrchr(miss.what(), ' '), nullptr);
  lutbake::FootageBaked baked = bake_for_footage({look}, {2}, told, {frame_of(black)}, 1'000'000);
  for (const lutbake::Comparison &worst : {miss.worst_gray, baked.worst_gray}) {
    EXPECT(worst.difference == told && told == miss.least_tolerance && worst.color.r == worst.color.b);
    EXPECT(same(worst.from_stack, look.map(worst.color)) && same(worst.from_table, baked.table.map(worst.color)));
  }
}

TEST(the_least_tolerance_arrives_exactly_even_if_a_float_cannot_hold_it) {
  const Table dip(3, numbers_of(3, [](Rgb color) { return same(color, {0.5f, 0, 0}) ? Rgb{0.1f, 0, 0} : color; }));
  const std::vector<float> pixel = {0.5f, 0, 0};
  auto miss = thrown_by<FootageFallsShort>([&] { bake_for_footage({dip}, {2}, 0.1, {frame_of(pixel)}, 0); });
  EXPECT(miss.least_tolerance == 0.3999999985098839);
  EXPECT(std::string(std::strrchr(miss.what(), ' ')) == " 0.3999999985098839");
}

TEST(a_bake_mixes_frames_of_all_three_layouts) {
  const Table bump(3, numbers_of(3, bumped));
  const std::vector<float> black(3000);
  const std::vector<float> title = title_pixels();
  const std::vector<Frame> frames = {frame_of(black), frame_of(black, Layout::rgba),
                                     frame_of(title, Layout::premultiplied)};
  lutbake::FootageBaked baked = bake_for_footage({bump}, {2, 3}, 0.125, frames, 0);
  EXPECT(baked.table.size() == 2 && baked.reports[2].worst.difference == 0.125);
  EXPECT(baked.reports[0].visible == 1000 && baked.reports[1].visible == 750 && baked.reports[2].visible == 3);

  auto miss = thrown_by<FootageFallsShort>([&] { bake_for_footage({bump}, {2}, 0.05, frames, 250'000); });
  EXPECT(miss.short_frame == 2 && miss.reports[2].over == 3 && miss.least_tolerance == 0.125);
  EXPECT(refusal([&] { lutbake::compare({bump}, bump, {title.data(), 6, Layout::premultiplied}, 0.1); }) ==
         "the frame ends partway through a pixel");
}

TEST(one_pixel_too_many_fails_a_4k_frame_even_the_last_of_ten) {
  const Table bump(3, numbers_of(3, bumped));
  const std::size_t count = 3840 * 2160;
  std::vector<float> pixels(3 * count);
  for (std::size_t i = 0; i < 8294; i++) pixels[3 * 1000 * i] = 0.5f;
  lutbake::FootageBaked baked = bake_for_footage({bump}, {2, 3}, 0.125, {frame_of(pixels)}, 1000);
  EXPECT(baked.table.size() == 2 && baked.reports[0].pixels == count && baked.reports[0].over == 8294);

  std::vector<float> worse = pixels;
  worse[3 * (count - 1)] = 0.5f;
  EXPECT(bake_for_footage({bump}, {2, 3}, 0.125, {frame_of(worse)}, 1000).table.size() == 3);

  std::vector<Frame> frames(9, frame_of(pixels));
  frames.push_back(frame_of(worse));
  auto miss = thrown_by<FootageFallsShort>([&] { bake_for_footage({bump}, {2}, 0.125, frames, 1000); });
  EXPECT(miss.short_frame == 9 && miss.least_tolerance == 0.25);
  EXPECT(miss.reports.size() == 10 && miss.reports[8].over == 8294 && miss.reports[9].over == 8295);
}

TEST(a_small_logo_in_a_clear_4k_frame_is_checked) {
  const Table bump(3, numbers_of(3, bumped));
  const std::int64_t count = 3840 * 2160;

  // The logo has 8,000 pixels. A 2-point table misses the red ones by 0.25, and the rest are black.
  auto bake_logo = [&](std::size_t red, Layout layout) {
    std::vector<float> pixels(4 * count);
    for (std::size_t i = 0; i < 8000; i++) pixels[4 * 1000 * i + 3] = 1;
    for (std::size_t i = 0; i < red; i++) pixels[4 * 1000 * i] = 0.5f;
    return bake_for_footage({bump}, {2, 3}, 0.125, {frame_of(pixels, layout)}, 1000);
  };
  auto gives = [&](const lutbake::FootageBaked &baked, int size, std::int64_t visible, std::int64_t over) {
    const lutbake::FrameReport &report = baked.reports.at(0);
    return baked.table.size() == size && report.pixels == count && report.visible == visible && report.over == over;
  };

  EXPECT(gives(bake_logo(8000, Layout::premultiplied), 3, 8000, 0));
  EXPECT(gives(bake_logo(8000, Layout::rgba), 2, count, 8000));
  EXPECT(gives(bake_logo(8, Layout::premultiplied), 2, 8000, 8));
  EXPECT(gives(bake_logo(9, Layout::premultiplied), 3, 8000, 0));
}

TEST(a_bake_for_footage_that_is_refused_says_why) {
  const Table table(2, numbers_of(2, unchanged));
  const float pixels[12] = {};
  const Frame good = {pixels, 12, Layout::rgb}, cut_short = {pixels, 7, Layout::rgb}, empty = {nullptr, 0, Layout::rgb};
  EXPECT(refusal([&] { bake_for_footage({table}, {}, 0.1, {good}, 0); }) == "no sizes are allowed");
  EXPECT(refusal([&] { bake_for_footage({table}, {2}, 0.1, {}, 0); }) == "there are no frames");
  EXPECT(refusal([&] { bake_for_footage({table}, {2}, 0.1, {good}, 1'000'001); }) ==
         "the allowance has to be 0 to 1000000 pixels per million, not 1000001");
  EXPECT(refusal([&] { bake_for_footage({table}, {2}, 0.1, {good, cut_short, empty}, 0); }) ==
         "frame 1 ends partway through a pixel");
}
