// Bakes a camera's table, a film look and a screen's table into one, as a grading tool would.
// The tool would read its tables from files. These come from formulas.
#include <cmath>
#include <cstdio>

#include "lutbake.hpp"

using lutbake::Rgb;

static std::vector<float> numbers_of(int size, Rgb (*look)(Rgb)) {
  std::vector<float> numbers;
  float last = float(size - 1);
  for (int b = 0; b < size; b++) {
    for (int g = 0; g < size; g++) {
      for (int r = 0; r < size; r++) {
        Rgb out = look({r / last, g / last, b / last});
        numbers.insert(numbers.end(), {out.r, out.g, out.b});
      }
    }
  }
  return numbers;
}

// Stretches a flat log picture to full contrast.
static Rgb camera(Rgb in) {
  auto curve = [](float x) { return x * x * (3 - 2 * x); };
  return {curve(in.r), curve(in.g), curve(in.b)};
}

// Mutes the colors, and the bright ones most.
static Rgb film(Rgb in) {
  float gray = 0.25f * in.r + 0.625f * in.g + 0.125f * in.b;
  auto mute = [&](float x) { return gray + (x - gray) * (0.9f - 0.4f * gray); };
  return {mute(in.r), mute(in.g), mute(in.b)};
}

// Makes up for a screen whose gamma is 2.2, and not 2.4.
static Rgb screen(Rgb in) {
  auto curve = [](float x) { return std::pow(x, 2.4f / 2.2f); };
  return {curve(in.r), curve(in.g), curve(in.b)};
}

int main() {
  std::vector<lutbake::Table> stack = {
      {33, numbers_of(33, camera)},
      {17, numbers_of(17, film)},
      {33, numbers_of(33, screen)},
  };

  for (double codes : {4.0, 1.0, 0.25, 0.1}) {
    std::printf("Within %g of 1023: ", codes);
    try {
      lutbake::Baked baked = lutbake::bake(stack, {9, 17, 33, 65}, codes / 1023);
      float pixel[] = {0.4f, 0.4f, 0.4f};
      baked.table.apply(pixel, 3);
      std::printf("size %d, at most %.2f off. A gray of 0.4 becomes (%.4f, %.4f, %.4f).\n", int(baked.table.size()),
                  baked.worst.difference * 1023, pixel[0], pixel[1], pixel[2]);
    } catch (const lutbake::NoSizeIsEnough &miss) {
      std::printf("%s.\n", miss.what());
    }
  }

  std::vector<float> damaged = numbers_of(17, film);
  damaged[1000] = NAN;
  try {
    lutbake::Table table(17, damaged);
  } catch (const lutbake::DamagedTable &refusal) {
    std::printf("A damaged table is refused: %s.\n", refusal.what());
  }
}
