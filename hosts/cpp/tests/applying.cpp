// Applying a table to pixels.
#include <algorithm>

#include "harness.hpp"
#include "samples.hpp"

TEST(pixels_are_mapped_in_place) {
  Table table(3, numbers_of(3, rotated));
  Rgb one = table.map({0.125f, 0.25f, 9.0f});
  EXPECT(one.r == 0.25f && one.g == 1.0f && one.b == 0.125f);

  std::vector<float> pixels = {0.125f, 0.25f, 0.75f, 7.0f, NAN, -1.0f, INFINITY, 0.5f};
  thrown_by<std::invalid_argument>([&] { table.apply(pixels.data(), pixels.size(), Layout::rgb); });
  EXPECT(pixels[0] == 0.125f);

  table.apply(pixels.data(), pixels.size(), lutbake::Layout::rgba);
  EXPECT(pixels == std::vector<float>({0.25f, 0.75f, 0.125f, 7.0f, 0.0f, 1.0f, 0.0f, 0.5f}));
  table.apply(nullptr, 0, Layout::rgb);
}

TEST(premultiplied_pixels_are_mapped_in_place) {
  Table table(2, numbers_of(2, negative));
  std::vector<float> pixels = {0.75f, -1, 0.125f, 0.5f, 0.5f, 0.25f, 0, 0, 1.25f, 0.625f, 0, 1.25f};
  const std::vector<float> given = pixels;
  EXPECT(refusal([&] { table.apply(pixels.data(), 6, Layout::premultiplied); }) == "the last pixel isn't whole");
  EXPECT(pixels == given);

  table.apply(pixels.data(), pixels.size(), Layout::premultiplied);
  EXPECT(pixels == std::vector<float>({0, 0.5f, 0.375f, 0.5f, 0, 0, 0, 0, 0, 0.625f, 1.25f, 1.25f}));
}

TEST(a_premultiplied_4k_frame_gets_what_the_tool_made_of_it_by_hand) {
  const std::vector<Table> stack = {Table(33, numbers_of(33, saturated)), Table(17, numbers_of(17, red_squared))};
  const Table single = lutbake::bake(stack, {17}, INFINITY).table;
  const std::size_t count = 3840 * 2160;
  std::vector<float> given;
  for (std::size_t i = 0; i < count; i++) {
    float alpha = float(i % 1021) / 1000;
    given.insert(given.end(), {alpha * (i % 251) / 250, alpha * (i % 241) / 240, alpha * (i % 239) / 238, alpha});
  }

  auto applied = [](const Table &table, std::vector<float> pixels) {
    std::vector<float> by_hand = pixels;
    for (std::size_t i = 0; i < pixels.size(); i++) by_hand[i] /= i % 4 < 3 ? pixels[i | 3] : 1;
    table.apply(by_hand.data(), by_hand.size(), Layout::rgba);
    for (std::size_t i = 0; i < pixels.size(); i++) by_hand[i] *= i % 4 < 3 ? pixels[i | 3] : 1;
    table.apply(pixels.data(), pixels.size(), Layout::premultiplied);
    EXPECT(pixels == by_hand);
    return pixels;
  };
  const std::vector<float> from_stack = applied(stack[1], applied(stack[0], given));
  const std::vector<float> from_table = applied(single, given);

  const Frame frame = frame_of(given, Layout::premultiplied);
  lutbake::Compared compared = lutbake::compare(stack, single, frame, 0, Differences::all);
  for (std::size_t i = 0; i < count; i++) {
    auto off = [&](std::size_t k) { return std::abs(double(from_stack[4 * i + k]) - from_table[4 * i + k]); };
    EXPECT(compared.differences[i] == std::max({off(0), off(1), off(2)}));
  }
}
