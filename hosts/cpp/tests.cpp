// Tests the built library as a C++ program sees it.
#include <cmath>
#include <cstdio>
#include <cstdlib>

#include "lutbake.hpp"

using lutbake::Rgb;
using lutbake::Table;

#define EXPECT(condition) expect((condition), #condition, __LINE__)

static void expect(bool holds, const char *condition, int line) {
  if (holds) return;
  std::fprintf(stderr, "tests.cpp:%d: failed: %s\n", line, condition);
  std::exit(1);
}

// Returns what `call` throws, and fails the test if it doesn't throw.
template <class Exception, class Call>
static Exception thrown_by(Call call) {
  try {
    call();
  } catch (const Exception &exception) {
    return exception;
  }
  std::fputs("tests.cpp: failed: a call didn't throw\n", stderr);
  std::exit(1);
}

template <class Look>
static std::vector<float> numbers_of(int size, Look look) {
  std::vector<float> numbers;
  float last = float(size - 1);
  for (int b = 0; b < size; b++) {
    for (int g = 0; g < size; g++) {
      for (int r = 0; r < size; r++) {
        Rgb out = look(Rgb{r / last, g / last, b / last});
        numbers.insert(numbers.end(), {out.r, out.g, out.b});
      }
    }
  }
  return numbers;
}

static Rgb unchanged(Rgb color) { return color; }

static void a_table_keeps_its_own_copy_of_the_numbers() {
  std::vector<float> numbers = numbers_of(5, unchanged);
  Table table(5, numbers);
  numbers[0] = NAN;
  EXPECT(table.size() == 5);
  EXPECT(table.numbers() == numbers_of(5, unchanged));
}

static void a_damaged_table_is_refused_with_a_reason() {
  using lutbake::DamagedTable;
  auto too_large = thrown_by<DamagedTable>([] { Table(INT64_MAX, nullptr, 0); });
  EXPECT(too_large.damage.kind == lutbake_Damage_bad_size);

  auto empty = thrown_by<DamagedTable>([] { Table(2, nullptr, 0); });
  EXPECT(std::string(empty.what()) == "the table should have 24 numbers, but has 0");

  std::vector<float> numbers = numbers_of(3, unchanged);
  numbers[16] = NAN;
  auto holed = thrown_by<DamagedTable>([&] { Table(3, numbers); });
  EXPECT(holed.damage.kind == lutbake_Damage_not_finite && holed.damage.not_finite.position == 16);
  EXPECT(std::string(holed.what()) == "the entry at grid point (2, 1, 0) isn't finite");
}

int main() {
  a_table_keeps_its_own_copy_of_the_numbers();
  a_damaged_table_is_refused_with_a_reason();
  std::puts("The C++ tests passed.");
}
