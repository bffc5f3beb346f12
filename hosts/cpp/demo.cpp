// Bakes a camera's table, a film look and a screen's table into one, as a grading tool would.
// Then it bakes for some footage, and paints where a table is off.
// The tool would read its tables and frames from files. These come from formulas.
#include <cmath>
#include <cstdio>

#include "lutbake.hpp"

using lutbake::Rgb;

static std::vector<float> numbers_of(int size, Rgb (*look)(Rgb)) {
  std::vector<float> numbers;
  float last = float(size - 1);
  for (int b = 0; b < size; b++) {
    for (int g = 0; g < size; g++) {
      for (int r = 0; r < size; r++) {
        Rgb out = look({r / last, g / last, b / last});
        numbers.insert(numbers.end(), {out.r, out.g, out.b});
      }
    }
  }
  return numbers;
}

// Stretches a flat log picture to full contrast.
static Rgb camera(Rgb in) {
  auto curve = [](float x) { return x * x * (3 - 2 * x); };
  return {curve(in.r), curve(in.g), curve(in.b)};
}

// Mutes the colors, and the bright ones most.
static Rgb film(Rgb in) {
  float gray = 0.25f * in.r + 0.625f * in.g + 0.125f * in.b;
  auto mute = [&](float x) { return gray + (x - gray) * (0.9f - 0.4f * gray); };
  return {mute(in.r), mute(in.g), mute(in.b)};
}

// Makes up for a screen whose gamma is 2.2, and not 2.4.
static Rgb screen(Rgb in) {
  auto curve = [](float x) { return std::pow(x, 2.4f / 2.2f); };
  return {curve(in.r), curve(in.g), curve(in.b)};
}

// Decodes a wide-gamut log picture, and clips the colors that the screen can't show. No table follows that edge well.
static Rgb log_camera(Rgb in) {
  auto light = [](float x) { return (std::pow(10.0f, (x - 0.3855f) / 0.2472f) - 0.0523f) / 5.556f; };
  auto tone = [](float x) { return x > 0 ? std::pow(x / (x + 0.6f), 1 / 2.4f) : 0; };
  float r = light(in.r), g = light(in.g), b = light(in.b);
  return {tone(1.62f * r - 0.54f * g - 0.08f * b), tone(-0.07f * r + 1.33f * g - 0.26f * b),
          tone(-0.02f * r - 0.23f * g + 1.25f * b)};
}

static const int width = 640, height = 360;

// Muted colors that brighten from left to right, with a small neon sign if it's asked for.
static std::vector<float> shot(bool has_sign) {
  std::vector<float> pixels;
  for (int y = 0; y < height; y++) {
    for (int x = 0; x < width; x++) {
      float level = 0.25f + 0.4f * x / width, warmth = 0.06f * y / height - 0.03f;
      if (has_sign && 400 <= x && x < 460 && 80 <= y && y < 100) {
        pixels.insert(pixels.end(), {0.6f + 0.002f * (x - 400), 0.74f, 0.9f});
      } else {
        pixels.insert(pixels.end(), {level + warmth, level, level - warmth});
      }
    }
  }
  return pixels;
}

// Prints a # for each block of the frame that has a pixel over the tolerance.
static void paint(const std::vector<double> &differences, double tolerance) {
  std::vector<std::string> rows(height / 40, std::string(width / 20, '.'));
  for (int i = 0; i < width * height; i++) {
    if (differences[i] > tolerance) rows[i / width / 40][i % width / 20] = '#';
  }
  for (const std::string &row : rows) std::printf("  %s\n", row.c_str());
}

static void bake_for_two_shots() {
  std::vector<lutbake::Table> stack = {
      {65, numbers_of(65, log_camera)},
      {17, numbers_of(17, film)},
      {33, numbers_of(33, screen)},
  };
  const std::vector<float> street = shot(false), sign = shot(true);
  const std::vector<lutbake::Frame> frames = {
      {street.data(), street.size(), lutbake::Layout::rgb},
      {sign.data(), sign.size(), lutbake::Layout::rgb},
  };
  const double tolerance = 2.0 / 1023;

  std::printf("\nWith a log camera, within 2 of 1023:\n");
  try {
    lutbake::bake(stack, {17, 33, 65}, tolerance);
  } catch (const lutbake::NoSizeIsEnough &miss) {
    std::printf("For any picture: %s.\n", miss.what());
  }

  for (int allowance : {0, 10'000}) {
    std::printf("For two shots, with %d pixels per million over: ", allowance);
    try {
      lutbake::FootageBaked baked = lutbake::bake_for_footage(stack, {17, 33, 65}, tolerance, frames, allowance);
      std::printf("size %d, and no gray is more than %.2f off.\n", int(baked.table.size()),
                  baked.worst_gray.difference * 1023);

      auto [report, differences] =
          lutbake::compare(stack, baked.table, frames[1], tolerance, lutbake::Differences::all);
      std::printf("In frame 1, %d of %d pixels are over. The worst is at (%d, %d), and is %.2f off.\n",
                  int(report.over), int(report.pixels), int(report.worst_position % width),
                  int(report.worst_position / width), report.worst.difference * 1023);
      paint(differences, tolerance);
    } catch (const lutbake::FootageFallsShort &miss) {
      std::printf("%s.\n", miss.what());
    }
  }
}

int main() {
  std::vector<lutbake::Table> stack = {
      {33, numbers_of(33, camera)},
      {17, numbers_of(17, film)},
      {33, numbers_of(33, screen)},
  };

  for (double codes : {4.0, 1.0, 0.25, 0.1}) {
    std::printf("Within %g of 1023: ", codes);
    try {
      lutbake::Baked baked = lutbake::bake(stack, {9, 17, 33, 65}, codes / 1023);
      float pixel[] = {0.4f, 0.4f, 0.4f};
      baked.table.apply(pixel, 3, lutbake::Layout::rgb);
      std::printf("size %d, at most %.2f off. A gray of 0.4 becomes (%.4f, %.4f, %.4f).\n", int(baked.table.size()),
                  baked.worst.difference * 1023, pixel[0], pixel[1], pixel[2]);
    } catch (const lutbake::NoSizeIsEnough &miss) {
      std::printf("%s.\n", miss.what());
    }
  }

  std::vector<float> damaged = numbers_of(17, film);
  damaged[1000] = NAN;
  try {
    lutbake::Table table(17, damaged);
  } catch (const lutbake::DamagedTable &refusal) {
    std::printf("A damaged table is refused: %s.\n", refusal.what());
  }

  bake_for_two_shots();
}
