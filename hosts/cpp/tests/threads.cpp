// Threads that share tables and frames.
#include <thread>

#include "harness.hpp"
#include "samples.hpp"

TEST(threads_share_a_table_and_a_4k_frame_of_grays_stays_gray) {
  Table table(33, numbers_of(33, saturated));
  const std::size_t count = 3840 * 2160, band = count / 4;
  auto level = [&](std::size_t i) { return float(i) / count; };
  std::vector<float> frame;
  for (std::size_t i = 0; i < count; i++) frame.insert(frame.end(), 3, level(i));

  std::vector<std::thread> threads;
  for (std::size_t k = 0; k < 4; k++) {
    threads.emplace_back([&, k] { table.apply(&frame[3 * band * k], 3 * band, Layout::rgb); });
  }
  for (std::thread &thread : threads) thread.join();

  for (std::size_t i = 0; i < count; i++) {
    float wanted = table.map({level(i), level(i), level(i)}).r;
    EXPECT(frame[3 * i] == wanted && frame[3 * i + 1] == wanted && frame[3 * i + 2] == wanted);
  }
}

TEST(threads_bake_from_one_stack_at_the_same_time) {
  const std::vector<Table> stack = {Table(2, numbers_of(2, unchanged)), Table(9, numbers_of(9, dented))};
  std::vector<std::thread> threads;
  for (int k = 0; k < 4; k++) {
    threads.emplace_back([&] {
      for (int round = 0; round < 5; round++) {
        EXPECT(lutbake::bake(stack, {2, 9}, 0.25).table.numbers() == numbers_of(9, dented));
        EXPECT(is_the_dent(thrown_by<lutbake::NoSizeIsEnough>([&] { lutbake::bake(stack, {2}, 0.25); }).worst));
      }
    });
  }
  for (std::thread &thread : threads) thread.join();
}

TEST(threads_judge_one_frame_at_the_same_time) {
  const std::vector<Table> stack = {Table(9, numbers_of(9, dented))};
  const std::vector<float> pixels = dent_pixels();
  const Frame frame = frame_of(pixels, Layout::rgba);
  std::vector<std::thread> threads;
  for (int k = 0; k < 4; k++) {
    threads.emplace_back([&] {
      for (int round = 0; round < 50; round++) {
        Table baked = bake_for_footage(stack, {2, 9}, 0.25, {frame}, 200'000).table;
        EXPECT(is_the_dents_report(lutbake::compare(stack, baked, frame, 0.25).report, 1));
        auto miss = thrown_by<FootageFallsShort>([&] { bake_for_footage(stack, {2}, 0, {frame}, 0); });
        EXPECT(miss.least_tolerance == 0.5);
      }
    });
  }
  for (std::thread &thread : threads) thread.join();
}
