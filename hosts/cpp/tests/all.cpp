#include <algorithm>
#include <cfenv>
#include <climits>
#include <cstdlib>
#include <cstring>
#include <thread>
#include <type_traits>
#ifdef __x86_64__
#include <xmmintrin.h>
#endif

#include "harness.hpp"
#include "samples.hpp"

TEST(a_table_keeps_its_own_copy_of_the_numbers) {
  std::vector<float> numbers = numbers_of(5, unchanged);
  Table table(5, numbers);
  numbers[0] = NAN;
  EXPECT(table.size() == 5);
  EXPECT(table.numbers() == numbers_of(5, unchanged));
}

TEST(a_damaged_table_is_refused_with_a_reason) {
  using lutbake::DamagedTable;
  auto too_large = thrown_by<DamagedTable>([] { Table(INT64_MAX, nullptr, 0); });
  EXPECT(too_large.damage.kind == lutbake_Damage_bad_size && too_large.damage.bad_size == INT64_MAX);

  auto empty = thrown_by<DamagedTable>([] { Table(2, nullptr, 0); });
  EXPECT(std::string(empty.what()) == "the table should have 24 numbers, but has 0");
  EXPECT(empty.damage.kind == lutbake_Damage_wrong_count);
  EXPECT(empty.damage.wrong_count.expected == 24 && empty.damage.wrong_count.found == 0);

  std::vector<float> numbers = numbers_of(3, unchanged);
  numbers[16] = NAN;
  auto holed = thrown_by<DamagedTable>([&] { Table(3, numbers); });
  EXPECT(holed.damage.kind == lutbake_Damage_not_finite && holed.damage.not_finite.position == 16);
  EXPECT(holed.damage.not_finite.red == 2 && holed.damage.not_finite.green == 1 && holed.damage.not_finite.blue == 0);
  EXPECT(std::string(holed.what()) == "the entry at grid point (2, 1, 0) isn't finite");
}

TEST(pixels_are_mapped_in_place) {
  Table table(3, numbers_of(3, rotated));
  Rgb one = table.map({0.125f, 0.25f, 9.0f});
  EXPECT(one.r == 0.25f && one.g == 1.0f && one.b == 0.125f);

  std::vector<float> pixels = {0.125f, 0.25f, 0.75f, 7.0f, NAN, -1.0f, INFINITY, 0.5f};
  thrown_by<std::invalid_argument>([&] { table.apply(pixels.data(), pixels.size(), Layout::rgb); });
  EXPECT(pixels[0] == 0.125f);

  table.apply(pixels.data(), pixels.size(), lutbake::Layout::rgba);
  EXPECT(pixels == std::vector<float>({0.25f, 0.75f, 0.125f, 7.0f, 0.0f, 1.0f, 0.0f, 0.5f}));
  table.apply(nullptr, 0, Layout::rgb);
}

TEST(premultiplied_pixels_are_mapped_in_place) {
  Table table(2, numbers_of(2, negative));
  std::vector<float> pixels = {0.75f, -1, 0.125f, 0.5f, 0.5f, 0.25f, 0, 0, 1.25f, 0.625f, 0, 1.25f};
  const std::vector<float> given = pixels;
  EXPECT(refusal([&] { table.apply(pixels.data(), 6, Layout::premultiplied); }) == "the last pixel isn't whole");
  EXPECT(pixels == given);

  table.apply(pixels.data(), pixels.size(), Layout::premultiplied);
  EXPECT(pixels == std::vector<float>({0, 0.5f, 0.375f, 0.5f, 0, 0, 0, 0, 0, 0.625f, 1.25f, 1.25f}));
}

// Whether `Made{parts...}` compiles.
template <class Made, class... Parts>
constexpr auto can_make(int) -> decltype(Made{std::declval<Parts>()...}, true) {
  return true;
}

template <class...>
constexpr bool can_make(...) {
  return false;
}

constexpr auto applying = [](const Table &table, auto... given) -> decltype(table.apply(given...)) {};

// Pixels reach the library only by `apply` or in a Frame. Neither may guess at a part that's left out.
template <class... Parts>
constexpr bool are_enough = std::is_invocable_v<decltype(applying), Table, Parts...> ||
                            can_make<Frame, Parts...>(0) || std::is_constructible_v<Frame, Parts...>;

// These try every way of calling, with each part left out in turn. But a slip in the templates could pass them
// all, so `needs_layout` in test/hosts.sh also gives the compiler the two statements that a tool would write.
static_assert(are_enough<float *, std::size_t, Layout>);
static_assert(!are_enough<float *, std::size_t>);
static_assert(!are_enough<float *>);
static_assert(!are_enough<>);

TEST(a_table_is_still_usable_after_a_move) {
  Table table(3, numbers_of(3, rotated)), other(2, numbers_of(2, unchanged));
  other = Table(std::move(table));
  EXPECT(table.numbers() == numbers_of(3, rotated) && other.numbers() == table.numbers());
}

TEST(threads_share_a_table_and_a_4k_frame_of_grays_stays_gray) {
  Table table(33, numbers_of(33, saturated));
  const std::size_t count = 3840 * 2160, band = count / 4;
  auto level = [&](std::size_t i) { return float(i) / count; };
  std::vector<float> frame;
  for (std::size_t i = 0; i < count; i++) frame.insert(frame.end(), 3, level(i));

  std::vector<std::thread> threads;
  for (std::size_t k = 0; k < 4; k++) {
    threads.emplace_back([&, k] { table.apply(&frame[3 * band * k], 3 * band, Layout::rgb); });
  }
  for (std::thread &thread : threads) thread.join();

  for (std::size_t i = 0; i < count; i++) {
    float wanted = table.map({level(i), level(i), level(i)}).r;
    EXPECT(frame[3 * i] == wanted && frame[3 * i + 1] == wanted && frame[3 * i + 2] == wanted);
  }
}

TEST(a_stack_is_baked_in_order_and_outlived) {
  lutbake::Baked baked = [] {
    Table first(17, numbers_of(17, red_squared)), second(2, numbers_of(2, rotated));
    return lutbake::bake({first, second}, {33, 9, 2, 5}, 0.02);
  }();
  EXPECT(baked.table.size() == 5 && baked.worst.difference == 1.0 / 64);
  EXPECT(baked.table.numbers() == numbers_of(5, [](Rgb color) { return rotated(red_squared(color)); }));
}

TEST(a_bake_that_fails_says_why) {
  Table table(17, numbers_of(17, red_squared));
  auto miss = thrown_by<lutbake::NoSizeIsEnough>([&] { lutbake::bake({table}, {2}, 0.2); });
  EXPECT(miss.size == 2 && miss.worst.difference == 0.25 && miss.worst.color.r == 0.5f);
  EXPECT(miss.worst.from_stack.r == 0.25f && miss.worst.from_table.r == 0.5f);

  EXPECT(refusal([&] { lutbake::bake({}, {2}, 0.1); }) == "the stack has no tables");
  EXPECT(refusal([&] { lutbake::bake({table}, {}, 0.1); }) == "no sizes are allowed");
  EXPECT(refusal([&] { lutbake::bake({table}, {300}, 0.1); }) == "a table has 2 to 256 points on a side, not 300");
  EXPECT(refusal([&] { lutbake::bake({table}, {2}, NAN); }) == "the tolerance has to be 0 or more, not NaN");
}

TEST(a_bake_reports_all_of_its_worst_comparison_either_way) {
  Table table(9, numbers_of(9, dented));
  lutbake::Baked baked = lutbake::bake({table}, {3, 2}, 0.5);
  EXPECT(baked.table.size() == 2 && is_the_dent(baked.worst));

  auto miss = thrown_by<lutbake::NoSizeIsEnough>([&] { lutbake::bake({table}, {3, 2}, std::nextafter(0.5, 0.0)); });
  EXPECT(miss.size == 3 && is_the_dent(miss.worst));
  EXPECT(std::string(miss.what()) ==
         "no allowed size is good enough: at size 3, the color (0.875, 0.125, 0.625) is off by 0.5");
}

TEST(every_table_of_a_long_stack_is_baked_even_a_repeated_one) {
  auto halved = [](Rgb color) { return Rgb{color.g / 2, color.b / 2, color.r / 2}; };
  std::vector<Table> stack(20, Table(2, numbers_of(2, halved)));
  auto wanted = [&](Rgb color) {
    for (std::size_t i = 0; i < stack.size(); i++) color = halved(color);
    return color;
  };
  EXPECT(lutbake::bake(stack, {5}, 1e-6).table.numbers() == numbers_of(5, wanted));
}

TEST(threads_bake_from_one_stack_at_the_same_time) {
  const std::vector<Table> stack = {Table(2, numbers_of(2, unchanged)), Table(9, numbers_of(9, dented))};
  std::vector<std::thread> threads;
  for (int k = 0; k < 4; k++) {
    threads.emplace_back([&] {
      for (int round = 0; round < 5; round++) {
        EXPECT(lutbake::bake(stack, {2, 9}, 0.25).table.numbers() == numbers_of(9, dented));
        EXPECT(is_the_dent(thrown_by<lutbake::NoSizeIsEnough>([&] { lutbake::bake(stack, {2}, 0.25); }).worst));
      }
    });
  }
  for (std::thread &thread : threads) thread.join();
}

TEST(a_frame_is_compared_and_left_unchanged) {
  const Table look(9, numbers_of(9, dented)), flat(2, numbers_of(2, dented));
  const std::vector<float> pixels = dent_pixels();
  lutbake::Compared compared = lutbake::compare({look}, flat, frame_of(pixels, Layout::rgba), 0.125, Differences::all);
  EXPECT(is_the_dents_report(compared.report, 2));
  EXPECT(compared.differences == std::vector<double>({0, 0.25, 0, 0.5, 0}));

  compared = lutbake::compare({look}, flat, frame_of(pixels, Layout::rgba), 0.25);
  EXPECT(is_the_dents_report(compared.report, 1) && compared.differences.empty());
  EXPECT(std::memcmp(pixels.data(), dent_pixels().data(), pixels.size() * sizeof(float)) == 0);

  Rgb given = lutbake::compare({look}, flat, {&pixels[8], 3, Layout::rgb}, 0).report.worst.color;
  EXPECT(std::isnan(given.r) && given.g == -3 && given.b == 9);
}

TEST(a_comparison_that_is_refused_says_why) {
  const Table table(2, numbers_of(2, unchanged));
  const float pixels[12] = {};
  EXPECT(refusal([&] { lutbake::compare({}, table, {pixels, 3, Layout::rgb}, 0.1); }) == "the stack has no tables");
  EXPECT(refusal([&] { lutbake::compare({table}, table, {nullptr, 0, Layout::rgb}, 0.1); }) == "the frame is empty");
  EXPECT(refusal([&] { lutbake::compare({table}, table, {pixels, 7, Layout::rgb}, 0.1); }) ==
         "the frame ends partway through a pixel");
  EXPECT(refusal([&] { lutbake::compare({table}, table, {pixels, 3, Layout::rgb}, NAN); }) ==
         "the tolerance has to be 0 or more, not NaN");
}

TEST(a_bake_for_footage_reports_on_each_frame_either_way) {
  const Table look(9, numbers_of(9, dented));
  const std::vector<float> black(3000), pixels = dent_pixels();
  const std::vector<Frame> frames = {frame_of(black), frame_of(pixels, Layout::rgba)};
  auto are_right = [](const std::vector<lutbake::FrameReport> &reports) {
    return reports.size() == 2 && reports[0].pixels == 1000 && reports[0].over == 0 &&
           is_the_dents_report(reports[1], 2);
  };

  lutbake::FootageBaked baked = bake_for_footage({look}, {9, 2}, 0.125, frames, 400'000);
  EXPECT(baked.table.numbers() == numbers_of(2, dented) && are_right(baked.reports));

  auto miss = thrown_by<FootageFallsShort>([&] { bake_for_footage({look}, {3, 2}, 0.125, frames, 399'999); });
  EXPECT(miss.size == 3 && are_right(miss.reports) && miss.short_frame == 1 && miss.least_tolerance == 0.25);
  EXPECT(std::string(miss.what()) ==
         "no allowed size is good enough: at size 3, frame 1 falls short, "
         "and the least tolerance that would do at that size is 0.25");
  EXPECT(std::memcmp(pixels.data(), dent_pixels().data(), pixels.size() * sizeof(float)) == 0);
}

TEST(a_bake_for_footage_reports_its_worst_gray_either_way) {
  const Table look(3, numbers_of(3, red_squared));
  const std::vector<float> black(3);
  auto miss = thrown_by<FootageFallsShort>([&] { bake_for_footage({look}, {2}, 0.1, {frame_of(black)}, 1'000'000); });
  EXPECT(!miss.short_frame && std::abs(miss.least_tolerance - 0.24994) < 5e-6);

  // The tolerance is read from the message, as a colorist would.
  double told = std::strtod(std::strrchr(miss.what(), ' '), nullptr);
  lutbake::FootageBaked baked = bake_for_footage({look}, {2}, told, {frame_of(black)}, 1'000'000);
  for (const lutbake::Comparison &worst : {miss.worst_gray, baked.worst_gray}) {
    EXPECT(worst.difference == told && told == miss.least_tolerance && worst.color.r == worst.color.b);
    EXPECT(same(worst.from_stack, look.map(worst.color)) && same(worst.from_table, baked.table.map(worst.color)));
  }
}

TEST(a_bake_for_footage_that_is_refused_says_why) {
  const Table table(2, numbers_of(2, unchanged));
  const float pixels[12] = {};
  const Frame good = {pixels, 12, Layout::rgb}, cut_short = {pixels, 7, Layout::rgb}, empty = {nullptr, 0, Layout::rgb};
  EXPECT(refusal([&] { bake_for_footage({table}, {}, 0.1, {good}, 0); }) == "no sizes are allowed");
  EXPECT(refusal([&] { bake_for_footage({table}, {2}, 0.1, {}, 0); }) == "there are no frames");
  EXPECT(refusal([&] { bake_for_footage({table}, {2}, 0.1, {good}, 1'000'001); }) ==
         "the allowance has to be 0 to 1000000 pixels per million, not 1000001");
  EXPECT(refusal([&] { bake_for_footage({table}, {2}, 0.1, {good, cut_short, empty}, 0); }) ==
         "frame 1 ends partway through a pixel");
}

TEST(threads_judge_one_frame_at_the_same_time) {
  const std::vector<Table> stack = {Table(9, numbers_of(9, dented))};
  const std::vector<float> pixels = dent_pixels();
  const Frame frame = frame_of(pixels, Layout::rgba);
  std::vector<std::thread> threads;
  for (int k = 0; k < 4; k++) {
    threads.emplace_back([&] {
      for (int round = 0; round < 50; round++) {
        Table baked = bake_for_footage(stack, {2, 9}, 0.25, {frame}, 200'000).table;
        EXPECT(is_the_dents_report(lutbake::compare(stack, baked, frame, 0.25).report, 1));
        auto miss = thrown_by<FootageFallsShort>([&] { bake_for_footage(stack, {2}, 0, {frame}, 0); });
        EXPECT(miss.least_tolerance == 0.5);
      }
    });
  }
  for (std::thread &thread : threads) thread.join();
}

TEST(a_bake_mixes_frames_of_all_three_layouts) {
  const Table bump(3, numbers_of(3, bumped));
  const std::vector<float> black(3000);
  const std::vector<float> title = title_pixels();
  const std::vector<Frame> frames = {frame_of(black), frame_of(black, Layout::rgba),
                                     frame_of(title, Layout::premultiplied)};
  lutbake::FootageBaked baked = bake_for_footage({bump}, {2, 3}, 0.125, frames, 0);
  EXPECT(baked.table.size() == 2 && baked.reports[2].worst.difference == 0.125);
  EXPECT(baked.reports[0].visible == 1000 && baked.reports[1].visible == 750 && baked.reports[2].visible == 3);

  auto miss = thrown_by<FootageFallsShort>([&] { bake_for_footage({bump}, {2}, 0.05, frames, 250'000); });
  EXPECT(miss.short_frame == 2 && miss.reports[2].over == 3 && miss.least_tolerance == 0.125);
  EXPECT(refusal([&] { lutbake::compare({bump}, bump, {title.data(), 6, Layout::premultiplied}, 0.1); }) ==
         "the frame ends partway through a pixel");
}

TEST(a_call_with_several_bad_arguments_is_refused_for_the_first) {
  const Table bump(3, numbers_of(3, bumped)), identity(2, numbers_of(2, unchanged));
  EXPECT(refusal([&] { lutbake::bake({}, {}, -1); }) == "the stack has no tables");
  EXPECT(refusal([&] { lutbake::bake({bump}, {}, -1); }) == "the tolerance has to be 0 or more, not -1");
  EXPECT(refusal([&] { lutbake::bake({bump}, {300, 1}, 0); }) == "a table has 2 to 256 points on a side, not 300");

  const Frame empty = {nullptr, 0, Layout::rgb};
  EXPECT(refusal([&] { lutbake::compare({}, identity, empty, -1); }) == "the stack has no tables");
  EXPECT(refusal([&] { lutbake::compare({bump}, identity, empty, -1); }) == "the tolerance has to be 0 or more, not -1");
}

TEST(a_wrong_layout_is_refused_with_its_number) {
  const Table table(2, numbers_of(2, negative));
  std::vector<float> pixels(12, 0.25f);
  const std::string reason = "the layout is wrong: 7 isn't rgb, rgba or premultiplied";
  EXPECT(refusal([&] { table.apply(pixels.data(), pixels.size(), Layout(7)); }) == reason);
  EXPECT(pixels == std::vector<float>(12, 0.25f));

  const std::vector<float> title = title_pixels();
  const Frame good = frame_of(title, Layout::premultiplied), bad = frame_of(pixels, Layout(7));
  EXPECT(refusal([&] { lutbake::compare({table}, table, bad, 0.1); }) == reason);
  EXPECT(refusal([&] { bake_for_footage({table}, {2}, 0.1, {good, bad, bad}, 0); }) == "in frame 1, " + reason);
}

TEST(any_wrong_layout_is_named_by_every_call_whatever_else_is_wrong) {
  const Table table(2, numbers_of(2, negative));
  std::vector<float> pixels(12, 0.25f);
  std::vector<int> numbers = {INT_MIN, INT_MAX};
  for (int i = 0; i < 600; i++) numbers.insert(numbers.end(), {-1 - i, 3 + i});

  for (int number : numbers) {
    const std::string reason = "the layout is wrong: " + std::to_string(number) + " isn't rgb, rgba or premultiplied";
    for (std::size_t count : {0, 7, 12}) {
      EXPECT(refusal([&] { table.apply(pixels.data(), count, Layout(number)); }) == reason);
      EXPECT(pixels == std::vector<float>(12, 0.25f));

      const Frame bad = {pixels.data(), count, Layout(number)};
      EXPECT(refusal([&] { lutbake::compare({table}, table, bad, 0.1); }) == reason);
      EXPECT(refusal([&] { lutbake::compare({}, table, bad, NAN); }) == reason);

      // The frames before it are empty, and the one after it has another wrong layout.
      for (std::size_t position : {0, 1, 12}) {
        std::vector<Frame> frames(position, {nullptr, 0, Layout::rgb});
        frames.insert(frames.end(), {bad, frame_of(pixels, Layout(1000))});
        const std::string wanted = "in frame " + std::to_string(position) + ", " + reason;
        EXPECT(refusal([&] { bake_for_footage({table}, {2}, 0.1, frames, 0); }) == wanted);
        EXPECT(refusal([&] { bake_for_footage({}, {1}, NAN, frames, -1); }) == wanted);
      }
    }
  }
}

TEST(the_least_tolerance_arrives_exactly_even_if_a_float_cannot_hold_it) {
  const Table dip(3, numbers_of(3, [](Rgb color) { return same(color, {0.5f, 0, 0}) ? Rgb{0.1f, 0, 0} : color; }));
  const std::vector<float> pixel = {0.5f, 0, 0};
  auto miss = thrown_by<FootageFallsShort>([&] { bake_for_footage({dip}, {2}, 0.1, {frame_of(pixel)}, 0); });
  EXPECT(miss.least_tolerance == 0.3999999985098839);
  EXPECT(std::string(std::strrchr(miss.what(), ' ')) == " 0.3999999985098839");
}

TEST(a_premultiplied_4k_frame_gets_what_the_tool_made_of_it_by_hand) {
  const std::vector<Table> stack = {Table(33, numbers_of(33, saturated)), Table(17, numbers_of(17, red_squared))};
  const Table single = lutbake::bake(stack, {17}, INFINITY).table;
  const std::size_t count = 3840 * 2160;
  std::vector<float> given;
  for (std::size_t i = 0; i < count; i++) {
    float alpha = float(i % 1021) / 1000;
    given.insert(given.end(), {alpha * (i % 251) / 250, alpha * (i % 241) / 240, alpha * (i % 239) / 238, alpha});
  }

  auto applied = [](const Table &table, std::vector<float> pixels) {
    std::vector<float> by_hand = pixels;
    for (std::size_t i = 0; i < pixels.size(); i++) by_hand[i] /= i % 4 < 3 ? pixels[i | 3] : 1;
    table.apply(by_hand.data(), by_hand.size(), Layout::rgba);
    for (std::size_t i = 0; i < pixels.size(); i++) by_hand[i] *= i % 4 < 3 ? pixels[i | 3] : 1;
    table.apply(pixels.data(), pixels.size(), Layout::premultiplied);
    EXPECT(pixels == by_hand);
    return pixels;
  };
  const std::vector<float> from_stack = applied(stack[1], applied(stack[0], given));
  const std::vector<float> from_table = applied(single, given);

  const Frame frame = frame_of(given, Layout::premultiplied);
  lutbake::Compared compared = lutbake::compare(stack, single, frame, 0, Differences::all);
  for (std::size_t i = 0; i < count; i++) {
    auto off = [&](std::size_t k) { return std::abs(double(from_stack[4 * i + k]) - from_table[4 * i + k]); };
    EXPECT(compared.differences[i] == std::max({off(0), off(1), off(2)}));
  }
}

TEST(one_pixel_too_many_fails_a_4k_frame_even_the_last_of_ten) {
  const Table bump(3, numbers_of(3, bumped));
  const std::size_t count = 3840 * 2160;
  std::vector<float> pixels(3 * count);
  for (std::size_t i = 0; i < 8294; i++) pixels[3 * 1000 * i] = 0.5f;
  lutbake::FootageBaked baked = bake_for_footage({bump}, {2, 3}, 0.125, {frame_of(pixels)}, 1000);
  EXPECT(baked.table.size() == 2 && baked.reports[0].pixels == count && baked.reports[0].over == 8294);

  std::vector<float> worse = pixels;
  worse[3 * (count - 1)] = 0.5f;
  EXPECT(bake_for_footage({bump}, {2, 3}, 0.125, {frame_of(worse)}, 1000).table.size() == 3);

  std::vector<Frame> frames(9, frame_of(pixels));
  frames.push_back(frame_of(worse));
  auto miss = thrown_by<FootageFallsShort>([&] { bake_for_footage({bump}, {2}, 0.125, frames, 1000); });
  EXPECT(miss.short_frame == 9 && miss.least_tolerance == 0.25);
  EXPECT(miss.reports.size() == 10 && miss.reports[8].over == 8294 && miss.reports[9].over == 8295);
}

TEST(a_small_logo_in_a_clear_4k_frame_is_checked) {
  const Table bump(3, numbers_of(3, bumped));
  const std::int64_t count = 3840 * 2160;

  // The logo has 8,000 pixels. A 2-point table misses the red ones by 0.25, and the rest are black.
  auto bake_logo = [&](std::size_t red, Layout layout) {
    std::vector<float> pixels(4 * count);
    for (std::size_t i = 0; i < 8000; i++) pixels[4 * 1000 * i + 3] = 1;
    for (std::size_t i = 0; i < red; i++) pixels[4 * 1000 * i] = 0.5f;
    return bake_for_footage({bump}, {2, 3}, 0.125, {frame_of(pixels, layout)}, 1000);
  };
  auto gives = [&](const lutbake::FootageBaked &baked, int size, std::int64_t visible, std::int64_t over) {
    const lutbake::FrameReport &report = baked.reports.at(0);
    return baked.table.size() == size && report.pixels == count && report.visible == visible && report.over == over;
  };

  EXPECT(gives(bake_logo(8000, Layout::premultiplied), 3, 8000, 0));
  EXPECT(gives(bake_logo(8000, Layout::rgba), 2, count, 8000));
  EXPECT(gives(bake_logo(8, Layout::premultiplied), 2, 8000, 8));
  EXPECT(gives(bake_logo(9, Layout::premultiplied), 3, 8000, 0));
}

// Returns what each call makes of subnormals, NaNs and numbers that need rounding, between `enter` and `leave`.
template <class Enter, class Leave>
static std::vector<double> results_between(Enter enter, Leave leave) {
  auto faint = [](Rgb color) { return Rgb{color.r * 1e-40f, color.g * color.b / 3, 3e38f * color.b}; };
  const std::vector<float> numbers = numbers_of(4, faint);
  std::vector<float> results = numbers_of(5, [](Rgb color) { return Rgb{color.r / 3, color.g * 1e-40f, color.b}; });
  results[0] = results[results.size() - 1] = NAN;
  std::vector<float> title;
  for (float alpha : {0.0f, 1e-40f, 0.7f, 3.0f, INFINITY}) title.insert(title.end(), {0, alpha / 3, alpha, alpha});

  enter();
  Table table(4, numbers);
  table.apply(results.data(), results.size(), Layout::rgb);
  table.apply(title.data(), title.size(), Layout::premultiplied);
  Rgb one = table.map({0.3f, 0.7f, NAN});
  std::vector<float> baked = lutbake::bake({table}, {6}, INFINITY).table.numbers();
  thrown_by<std::invalid_argument>([&] { lutbake::bake({table}, {6}, NAN); });
  lutbake::Compared compared = lutbake::compare({table}, Table(6, baked), frame_of(results), 0, Differences::all);
  auto miss = thrown_by<FootageFallsShort>([&] { bake_for_footage({table}, {6}, 0, {frame_of(results)}, 0); });
  leave();

  results.insert(results.end(), {one.r, one.g, one.b});
  results.insert(results.end(), title.begin(), title.end());
  results.insert(results.end(), baked.begin(), baked.end());
  std::vector<double> all = compared.differences;
  all.insert(all.end(), {miss.least_tolerance, double(miss.reports[0].over)});
  all.insert(all.end(), results.begin(), results.end());
  return all;
}

TEST(the_tools_floating_point_mode_changes_no_result_and_is_kept) {
  const std::vector<double> wanted = results_between([] {}, [] {});
  for (int rounding : {FE_UPWARD, FE_DOWNWARD, FE_TOWARDZERO}) {
    EXPECT(wanted == results_between([&] { std::fesetround(rounding); }, [] { std::fesetround(FE_TONEAREST); }));
  }

#ifdef __x86_64__
  const unsigned usual = _mm_getcsr(), flushing = 0x9fc0, trapping = 0, rounding_up = 0x5f80;
  for (unsigned mode : {flushing, trapping, rounding_up}) {
    auto leave = [&] {
      EXPECT((_mm_getcsr() & ~_MM_EXCEPT_MASK) == mode);
      _mm_setcsr(usual);
    };
    EXPECT(wanted == results_between([&] { _mm_setcsr(mode); }, leave));
  }
#endif
}

TEST(the_largest_table_is_checked_and_baked) {
  Table table(256, numbers_of(256, red_squared));
  lutbake::Baked baked = lutbake::bake({table}, {2, 255, 256}, 1e-6);
  EXPECT(baked.table.size() == 256);
  EXPECT(same(baked.table.map({1, 1, 1}), {1, 1, 1}));

  // Halfway across a cell, the straight line between its ends is above x * x by 1 / 510^2.
  Rgb out = baked.table.map({0.5f, 0.25f, 0.75f});
  EXPECT(std::abs(out.r - (0.25 + 1.0 / (510 * 510))) < 1e-7);
  EXPECT(std::abs(out.g - 0.25) < 1e-7 && std::abs(out.b - 0.75) < 1e-7);
}

TEST(running_out_of_memory_throws_and_harms_no_table) {
  Table table(17, numbers_of(17, red_squared)), large(65, numbers_of(65, unchanged));
  largest_block = 1 << 20;
  thrown_by<std::bad_alloc>([&] { large.numbers(); });
  thrown_by<std::bad_alloc>([&] { lutbake::bake({table}, {65}, 0.1); });
  thrown_by<std::bad_alloc>([&] { Table(65, numbers_of(65, unchanged)); });
  EXPECT(lutbake::bake({table}, {3}, 0.1).table.size() == 3);
  largest_block = SIZE_MAX;
  EXPECT(large.numbers() == numbers_of(65, unchanged));
}

TEST(a_bake_that_runs_out_of_memory_gives_back_what_it_had) {
  Table table(17, numbers_of(17, red_squared));
  const long before = live_blocks;

  // There's room for the colors of a 65-point grid, but not for the table that's made of them.
  largest_block = 4'000'000;
  thrown_by<std::bad_alloc>([&] { lutbake::bake({table}, {65}, 0.1); });
  largest_block = SIZE_MAX;
  EXPECT(live_blocks == before);
}

// Has memory run out at each block that `call` asks for, in turn. A bake asks for the same three blocks for each
// of a thousand batches of colors, so away from a call's two ends, only one block in 29 is tried.
template <class Call>
static void run_out_of_memory_throughout(Call call) {
  const long before = live_blocks;
  grants_left = INT64_MAX;
  call();
  const std::int64_t blocks = INT64_MAX - grants_left;

  for (std::int64_t grants = 0; grants < blocks; grants++) {
    if (100 < grants && grants < blocks - 30 && grants % 29 != 0) continue;
    grants_left = grants;
    try {
      call();
    } catch (const std::bad_alloc &) {
    }
    EXPECT(grants_left.exchange(INT64_MAX) < 0);
    EXPECT(live_blocks == before);
  }
}

TEST(no_call_leaks_or_gives_a_wrong_answer_wherever_memory_runs_out) {
  const std::vector<float> numbers = numbers_of(9, dented);
  const Table table(9, numbers);
  run_out_of_memory_throughout([&] { EXPECT(Table(9, numbers).numbers() == numbers); });
  run_out_of_memory_throughout([&] { EXPECT(lutbake::bake({table}, {2, 9}, 0.25).table.numbers() == numbers); });
  run_out_of_memory_throughout([&] {
    EXPECT(is_the_dent(thrown_by<lutbake::NoSizeIsEnough>([&] { lutbake::bake({table}, {2, 3}, 0.25); }).worst));
  });
  run_out_of_memory_throughout([&] { thrown_by<lutbake::DamagedTable>([&] { Table(8, numbers); }); });
  run_out_of_memory_throughout([&] { thrown_by<std::invalid_argument>([&] { lutbake::bake({table}, {2}, -1); }); });

  const Table flat(2, numbers_of(2, dented));
  const std::vector<float> pixels = dent_pixels();
  const Frame frame = frame_of(pixels, Layout::rgba);
  run_out_of_memory_throughout([&] {
    EXPECT(is_the_dents_report(lutbake::compare({table}, flat, frame, 0.25, Differences::all).report, 1));
  });
  run_out_of_memory_throughout([&] {
    EXPECT(lutbake::compare({table}, table, frame_of(pixels, Layout::premultiplied), 0).report.over == 0);
  });
  run_out_of_memory_throughout([&] {
    refusal([&] { lutbake::compare({table}, flat, {nullptr, 0, Layout::rgb}, 0.25); });
  });
  run_out_of_memory_throughout([&] {
    EXPECT(bake_for_footage({table}, {2, 9}, 0.25, {frame, frame}, 0).table.numbers() == numbers);
  });
  run_out_of_memory_throughout([&] {
    auto miss = thrown_by<FootageFallsShort>([&] { bake_for_footage({table}, {2, 3}, 0, {frame, frame}, 200'000); });
    EXPECT(miss.least_tolerance == 0.25 && is_the_dents_report(miss.reports.at(1), 2));
  });
}
