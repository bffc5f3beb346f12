// Calls that run out of memory.
#include <new>

#include "harness.hpp"
#include "samples.hpp"

// Has memory run out at each block that `call` asks for, in turn. A bake asks for the same three blocks for each
// of a thousand batches of colors, so away from a call's two ends, only one block in 29 is tried.
template <class Call>
static void run_out_of_memory_throughout(Call call) {
  const long before = live_blocks;
  grants_left = INT64_MAX;
  call();
  const std::int64_t blocks = INT64_MAX - grants_left;

  for (std::int64_t grants = 0; grants < blocks; grants++) {
    if (100 < grants && grants < blocks - 30 && grants % 29 != 0) continue;
    grants_left = grants;
    try {
      call();
    } catch (const std::bad_alloc &) {
    }
    EXPECT(grants_left.exchange(INT64_MAX) < 0);
    EXPECT(live_blocks == before);
  }
}

TEST(running_out_of_memory_throws_and_harms_no_table) {
  Table table(17, numbers_of(17, red_squared)), large(65, numbers_of(65, unchanged));
  largest_block = 1 << 20;
  thrown_by<std::bad_alloc>([&] { large.numbers(); });
  thrown_by<std::bad_alloc>([&] { lutbake::bake({table}, {65}, 0.1); });
  thrown_by<std::bad_alloc>([&] { Table(65, numbers_of(65, unchanged)); });
  EXPECT(lutbake::bake({table}, {3}, 0.1).table.size() == 3);
  largest_block = SIZE_MAX;
  EXPECT(large.numbers() == numbers_of(65, unchanged));
}

TEST(a_bake_that_runs_out_of_memory_gives_back_what_it_had) {
  Table table(17, numbers_of(17, red_squared));
  const long before = live_blocks;

  // There's room for the colors of a 65-point grid, but not for the table that's made of them.
  largest_block = 4'000'000;
  thrown_by<std::bad_alloc>([&] { lutbake::bake({table}, {65}, 0.1); });
  largest_block = SIZE_MAX;
  EXPECT(live_blocks == before);
}

TEST(no_call_leaks_or_gives_a_wrong_answer_wherever_memory_runs_out) {
  const std::vector<float> numbers = numbers_of(9, dented);
  const Table table(9, numbers);
  run_out_of_memory_throughout([&] { EXPECT(Table(9, numbers).numbers() == numbers); });
  run_out_of_memory_throughout([&] { EXPECT(lutbake::bake({table}, {2, 9}, 0.25).table.numbers() == numbers); });
  run_out_of_memory_throughout([&] {
    EXPECT(is_the_dent(thrown_by<lutbake::NoSizeIsEnough>([&] { lutbake::bake({table}, {2, 3}, 0.25); }).worst));
  });
  run_out_of_memory_throughout([&] { thrown_by<lutbake::DamagedTable>([&] { Table(8, numbers); }); });
  run_out_of_memory_throughout([&] { thrown_by<std::invalid_argument>([&] { lutbake::bake({table}, {2}, -1); }); });

  const Table flat(2, numbers_of(2, dented));
  const std::vector<float> pixels = dent_pixels();
  const Frame frame = frame_of(pixels, Layout::rgba);
  run_out_of_memory_throughout([&] {
    EXPECT(is_the_dents_report(lutbake::compare({table}, flat, frame, 0.25, Differences::all).report, 1));
  });
  run_out_of_memory_throughout([&] {
    EXPECT(lutbake::compare({table}, table, frame_of(pixels, Layout::premultiplied), 0).report.over == 0);
  });
  run_out_of_memory_throughout([&] {
    refusal([&] { lutbake::compare({table}, flat, {nullptr, 0, Layout::rgb}, 0.25); });
  });
  run_out_of_memory_throughout([&] {
    EXPECT(bake_for_footage({table}, {2, 9}, 0.25, {frame, frame}, 0).table.numbers() == numbers);
  });
  run_out_of_memory_throughout([&] {
    auto miss = thrown_by<FootageFallsShort>([&] { bake_for_footage({table}, {2, 3}, 0, {frame, frame}, 200'000); });
    EXPECT(miss.least_tolerance == 0.25 && is_the_dents_report(miss.reports.at(1), 2));
  });
}
