// Baking a stack for any picture.
#include "harness.hpp"
#include "samples.hpp"

TEST(a_stack_is_baked_in_order_and_outlived) {
  lutbake::Baked baked = [] {
    Table first(17, numbers_of(17, red_squared)), second(2, numbers_of(2, rotated));
    return lutbake::bake({first, second}, {33, 9, 2, 5}, 0.02);
  }();
  EXPECT(baked.table.size() == 5 && baked.worst.difference == 1.0 / 64);
  EXPECT(baked.table.numbers() == numbers_of(5, [](Rgb color) { return rotated(red_squared(color)); }));
}

TEST(every_table_of_a_long_stack_is_baked_even_a_repeated_one) {
  auto halved = [](Rgb color) { return Rgb{color.g / 2, color.b / 2, color.r / 2}; };
  std::vector<Table> stack(20, Table(2, numbers_of(2, halved)));
  auto wanted = [&](Rgb color) {
    for (std::size_t i = 0; i < stack.size(); i++) color = halved(color);
    return color;
  };
  EXPECT(lutbake::bake(stack, {5}, 1e-6).table.numbers() == numbers_of(5, wanted));
}

TEST(a_bake_reports_all_of_its_worst_comparison_either_way) {
  Table table(9, numbers_of(9, dented));
  lutbake::Baked baked = lutbake::bake({table}, {3, 2}, 0.5);
  EXPECT(baked.table.size() == 2 && is_the_dent(baked.worst));

  auto miss = thrown_by<lutbake::NoSizeIsEnough>([&] { lutbake::bake({table}, {3, 2}, std::nextafter(0.5, 0.0)); });
  EXPECT(miss.size == 3 && is_the_dent(miss.worst));
  EXPECT(std::string(miss.what()) ==
         "no allowed size is good enough: at size 3, the color (0.875, 0.125, 0.625) is off by 0.5");
}

TEST(a_bake_that_fails_says_why) {
  Table table(17, numbers_of(17, red_squared));
  auto miss = thrown_by<lutbake::NoSizeIsEnough>([&] { lutbake::bake({table}, {2}, 0.2); });
  EXPECT(miss.size == 2 && miss.worst.difference == 0.25 && miss.worst.color.r == 0.5f);
  EXPECT(miss.worst.from_stack.r == 0.25f && miss.worst.from_table.r == 0.5f);

  EXPECT(refusal([&] { lutbake::bake({}, {2}, 0.1); }) == "the stack has no tables");
  EXPECT(refusal([&] { lutbake::bake({table}, {}, 0.1); }) == "no sizes are allowed");
  EXPECT(refusal([&] { lutbake::bake({table}, {300}, 0.1); }) == "a table has 2 to 256 points on a side, not 300");
  EXPECT(refusal([&] { lutbake::bake({table}, {2}, NAN); }) == "the tolerance has to be 0 or more, not NaN");
}

TEST(the_largest_table_is_checked_and_baked) {
  Table table(256, numbers_of(256, red_squared));
  lutbake::Baked baked = lutbake::bake({table}, {2, 255, 256}, 1e-6);
  EXPECT(baked.table.size() == 256);
  EXPECT(same(baked.table.map({1, 1, 1}), {1, 1, 1}));

  // Halfway across a cell, the straight line between its ends is above x * x by 1 / 510^2.
  Rgb out = baked.table.map({0.5f, 0.25f, 0.75f});
  EXPECT(std::abs(out.r - (0.25 + 1.0 / (510 * 510))) < 1e-7);
  EXPECT(std::abs(out.g - 0.25) < 1e-7 && std::abs(out.b - 0.75) < 1e-7);
}
