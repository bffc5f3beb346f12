// Making a table, and refusing a damaged one.
#include <utility>

#include "harness.hpp"
#include "samples.hpp"

TEST(a_table_keeps_its_own_copy_of_the_numbers) {
  std::vector<float> numbers = numbers_of(5, unchanged);
  Table table(5, numbers);
  numbers[0] = NAN;
  EXPECT(table.size() == 5);
  EXPECT(table.numbers() == numbers_of(5, unchanged));
}

TEST(a_table_is_still_usable_after_a_move) {
  Table table(3, numbers_of(3, rotated)), other(2, numbers_of(2, unchanged));
  other = Table(std::move(table));
  EXPECT(table.numbers() == numbers_of(3, rotated) && other.numbers() == table.numbers());
}

TEST(a_damaged_table_is_refused_with_a_reason) {
  using lutbake::DamagedTable;
  auto too_large = thrown_by<DamagedTable>([] { Table(INT64_MAX, nullptr, 0); });
  EXPECT(too_large.damage.kind == lutbake_Damage_bad_size && too_large.damage.bad_size == INT64_MAX);

  auto empty = thrown_by<DamagedTable>([] { Table(2, nullptr, 0); });
  EXPECT(std::string(empty.what()) == "the table should have 24 numbers, but has 0");
  EXPECT(empty.damage.kind == lutbake_Damage_wrong_count);
  EXPECT(empty.damage.wrong_count.expected == 24 && empty.damage.wrong_count.found == 0);

  std::vector<float> numbers = numbers_of(3, unchanged);
  numbers[16] = NAN;
  auto holed = thrown_by<DamagedTable>([&] { Table(3, numbers); });
  EXPECT(holed.damage.kind == lutbake_Damage_not_finite && holed.damage.not_finite.position == 16);
  EXPECT(holed.damage.not_finite.red == 2 && holed.damage.not_finite.green == 1 && holed.damage.not_finite.blue == 0);
  EXPECT(std::string(holed.what()) == "the entry at grid point (2, 1, 0) isn't finite");
}
