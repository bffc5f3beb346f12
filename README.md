# lutbake
lutbake is a library for a grading tool that's written in C++. Colorists pile up three-dimensional color tables: one for the camera, one for the film's look and one for the screen. On set they often need that whole stack as a single table. The library *bakes* the stack into the smallest table that keeps the look, or says that no allowed size will do and shows the worst color.

It also checks tables, applies them to pixels by tetrahedral interpolation, and compares a table with a stack on a frame. It takes tables and pixels as numbers, so files, decoding and display are the tool's job.

This page shows how to [bake a stack](#baking-a-stack), and then says [what's proved](#whats-proved) and [what's only tested](#whats-only-tested). The fine print follows, starting with the [limits](#limits).

## Building it
These commands build the library and run a demo.

    stet release lutbake.stet --lib c -o dist/c
    cc -O2 -c dist/c/lutbake_rt.c -o dist/c/lutbake_rt.o
    cc -O2 -c dist/c/lutbake_try.c -o dist/c/lutbake_try.o
    c++ -std=c++17 -O2 -Ihosts/cpp -Idist/c hosts/cpp/demo.cpp dist/c/*.o dist/c/liblutbake.a -pthread -o dist/demo
    dist/demo

The demo bakes a camera, a film look and a screen at four tolerances. Then it bakes a log camera's stack for two shots, and paints where the table is off. To run your own program, or either example below, put its file in place of demo.cpp. The whole interface is in [lutbake.hpp](hosts/cpp/lutbake.hpp).

## Baking a stack
You give `bake` the stack, the table sizes that your hardware takes, and a *tolerance*, which is the most that any channel may be off by. It tries the sizes from the smallest up. It checks each on a large, fixed set of colors from all over the cube, and returns the first table that's within the tolerance on them all.

```cpp
#include <cstdio>
#include "lutbake.hpp"

int main() {
  try {
    // The red, green and blue of each grid point, with red changing fastest, as in a .cube file.
    lutbake::Table half(2, {0,0,0, .5,0,0, 0,.5,0, .5,.5,0, 0,0,.5, .5,0,.5, 0,.5,.5, .5,.5,.5});
    lutbake::Table negative(2, {1,1,1, 0,1,1, 1,0,1, 0,0,1, 1,1,0, 0,1,0, 1,0,0, 0,0,0});

    // The stack, the sizes that the set's hardware takes, and a tolerance of one 10-bit code value.
    lutbake::Baked baked = lutbake::bake({half, negative}, {17, 33, 65}, 1.0 / 1023);

    float pixels[] = {0.5, 0.5, 0.5, 1, 0, 0};
    baked.table.apply(pixels, 6, lutbake::Layout::rgb);
    std::printf("The size is %d, and a gray of 0.5 becomes %g.\n", int(baked.table.size()), pixels[0]);

    // Pixels with alpha are ::rgba, or ::premultiplied if their color is already multiplied by it.
    float title[] = {0.25, 0.25, 0.25, 0.5};
    baked.table.apply(title, 4, lutbake::Layout::premultiplied);
    std::printf("At an alpha of %g, it becomes %g.\n", title[3], title[0]);
  } catch (const lutbake::DamagedTable &refusal) {
    std::puts(refusal.what());
  } catch (const lutbake::NoSizeIsEnough &miss) {
    std::puts(miss.what());  // miss.worst has the color, and what the stack and the table make of it.
  }
}
```
It prints:
```text
The size is 17, and a gray of 0.5 becomes 0.75.
At an alpha of 0.5, it becomes 0.375.
```

`baked.table.numbers()` gives the numbers to save. A table never changes, so threads may share one. The library starts none itself.

## Baking for your own footage
With a log camera, `bake` can miss at any useful tolerance, over saturated colors that no shot has. `bake_for_footage` checks only your own frames and the grays. It also takes an *allowance*, which is how many of each million visible pixels in a frame may be over the tolerance. `compare` reports how any one table does on a frame.

```cpp
#include <cstdio>
#include <vector>
#include "lutbake.hpp"

int main() {
  // This look changes nothing but a saturated red, which it brightens from 0.5 to 0.75.
  std::vector<float> numbers;
  for (float b : {0.0f, 0.5f, 1.0f})
    for (float g : {0.0f, 0.5f, 1.0f})
      for (float r : {0.0f, 0.5f, 1.0f}) numbers.insert(numbers.end(), {r, g, b});
  numbers[3] = 0.75f;
  std::vector<lutbake::Table> stack = {lutbake::Table(3, numbers)};

  // Neither of these two-pixel shots has that red.
  std::vector<float> wide = {0.5, 0.5, 0.5, 0.25, 0.5, 1}, close = {1, 0.75, 0.5, 1, 0, 0, 0, 1};
  std::vector<lutbake::Frame> frames = {{wide.data(), wide.size(), lutbake::Layout::rgb},
                                        {close.data(), close.size(), lutbake::Layout::rgba}};
  try {
    // Up to 1,000 per million of each frame's visible pixels may be more than two 10-bit code values off.
    lutbake::FootageBaked baked = lutbake::bake_for_footage(stack, {2, 3}, 2.0 / 1023, frames, 1000);
    std::printf("The size is %d.\n", int(baked.table.size()));

    // A later shot does have it. `differences` has one number for each pixel, to paint with.
    std::vector<float> sign = {0.5, 0.5, 0.5, 0.5, 0, 0};
    lutbake::Frame later = {sign.data(), sign.size(), lutbake::Layout::rgb};
    auto [report, differences] = lutbake::compare(stack, baked.table, later, 2.0 / 1023, lutbake::Differences::all);
    std::printf("In the later shot, pixel %d is off by %g.\n", int(report.worst_position), differences[1]);
  } catch (const lutbake::FootageFallsShort &miss) {
    std::puts(miss.what());  // The same bake would succeed at miss.least_tolerance.
  }
}
```
It prints:
```text
The size is 2.
In the later shot, pixel 1 is off by 0.25.
```

## What's proved
The compiler proves the statements below, for every size of table and for any numbers. A bake *misses* if no allowed size is good enough. A table's own grays are *neutral* if red, green and blue are exactly equal at each grid point from black to white.

**Checking and applying a table**
- A table is refused exactly when it's damaged, and there's no way to apply one that was refused. The reason is its first fault, with the right counts or position. A sound table keeps the numbers that it was given.
- A mapped color is exactly what the formula for tetrahedral interpolation in [interpolation_spec.stet](interpolation_spec.stet) gives, clamping included. That formula adds in doubles, and rounds to a float.
- Each `rgb` or `rgba` pixel of a buffer gets exactly what that color would get by itself. Each premultiplied one gets exactly what the formula in [premultiplied_spec.stet](premultiplied_spec.stet) gives.
- In any layout, a color never comes out NaN or infinite, and alpha is left alone.
- In any layout, a gray stays exactly gray through a table whose own grays are neutral. A table that's baked from such tables has neutral grays too.
- A premultiplied pixel whose alpha is 1 gets exactly the color that it would get without alpha. One whose alpha is 0 or less comes out black.
- An identity table moves no color of the cube by more than 0.000001.
- A buffer is refused exactly when it ends partway through a pixel, and is then unchanged.

**Comparing**
- A frame's report, and each pixel's difference, is exactly what you'd find by applying the stack and the table to that frame, in any layout. [comparing_spec.stet](comparing_spec.stet) defines them.
- Comparing is refused exactly when the stack, the tolerance or the frame is wrong, and the refusal names one that is.

**Baking**
- If its arguments are valid, either bake gives a table exactly when an allowed size is good enough. The table has the smallest such size, and holds the stack's color at each grid point. A smaller table whose entries were fitted some other way might still do.
- For `bake`, good enough means within the tolerance on every color that's listed under [How it decides](#how-it-decides). No other color counts. [color_sets_spec.stet](color_sets_spec.stet) defines them, as floats.
- For footage, good enough means that every frame is within the allowance, and every checked gray within the tolerance. Only visible pixels earn an allowance. With an allowance of 0, no pixel is over.
- Adding clear pixels anywhere in sound frames never changes whether a bake succeeds, its size, or a miss's least tolerance. [padding.stet](padding.stet) states that.
- A lone table is always good enough at its own size, in either bake, even at a tolerance of 0.
- Whether it succeeds or misses, `bake` reports the worst of the checked colors, and is right about what the stack and the table make of it.
- Whether it succeeds or misses, a bake for footage gives the right reports and worst gray. A miss names the first frame that falls short. If it names none, the grays fall short.
- After a bake for footage misses, the largest allowed size is good enough at the least tolerance and at any larger one, and at nothing less. A smaller size may do at less.
- Either bake is refused exactly when an argument is invalid, so it never gives a table or a miss for one. A refusal names an argument that really is wrong, and if that's a frame, it's the first bad one.

**Every call**
- No numbers make the library panic. Checking a table, applying one, comparing and baking always end.

The proofs are about the Stet code, and don't cover time, memory or a `Layout` that's none of the three. Passing a real buffer and its true count is the tool's duty, since the library can't check that. The proofs assume it, and that the generated C puts the processor in its default floating-point mode for each call.

## What's only tested
Tests check the following, but nothing proves it.
- A mapped channel stays within the range of the table's entries, and a grid point gets exactly its entry where a float can hold that point.
- The scattered colors that `bake` checks are spread evenly. They reach every cell of a 33-point table.
- The messages are worded rightly, and a miss's message gives its numbers exactly.
- Of several bad arguments, a refusal names the first in the order that NOTES.md gives. Of equally bad grays, the darkest is reported.
- The tool's rounding mode changes no result, and on x86-64 nor does flushing to zero or trapping. There the tool is also seen to get its mode back.
- Arguments and results cross the C++ header unchanged, and threads can share tables and frames.
- A lack of memory throws `std::bad_alloc`. Nothing leaks in the C++ tests, even when memory runs out partway through a call.
- The header refuses a `Layout` that's none of the three, before any other argument and with nothing changed. It throws `std::invalid_argument`, whose reason gives the layout's number and, in a bake, the first frame that has such a layout.

The interpolation is also compared with a second, plain model, at sizes 2 to 7, 17, 32, 33, 64 and 65. Premultiplied pixels are compared with dividing and multiplying by hand, on a 4K frame too. Comparing and baking for footage are tested against a model that applies the tables to copies of the frames.

`stet prove --thorough` runs the proofs. `stet test --thorough --scripts` runs the tests, the demo and the two examples above.

## Limits
### Values that are clipped
**Values over 1 are clipped between tables, and the bake doesn't report it.** Each table clamps what it's given, and the bake compares its table with the stack as it is, clipping included. A 2-point table of 4x and then one of x / 4 bake to size 5, of sizes 2 and 5, with a worst difference of 0. Yet that table turns white into a gray of 0.25. A stack with a linear or HDR stage loses its highlights in this way, unless the tool scales that stage to fit 0 to 1.

**Any premultiplied color above its alpha is clipped,** and not just a glow whose alpha is 0. Dividing by alpha takes such a channel over 1, where it's clamped. So even an identity turns the pixel (0.5, 0.25, 0, 0.125) into (0.125, 0.125, 0, 0.125), and an orange glow becomes a faint yellow.

### Shadows in linear light
**The tolerance is loose in the shadows if a stack ends in linear light.** It's the same amount at every level, and linear shadows are tiny numbers. A 65-point table of x^2.4 bakes to size 17, of sizes 17, 33 and 65, at a tolerance of 2/1023. That table turns a gray of 1/64 into about 0.000322, which is seven times the stack's 0.000046.

### Where a bake's check stops
**The tolerance holds only on the checked colors. Nothing limits how far off another color can be,** and the worst color that a bake reports is just the worst of those.

Even a smooth stack can go a little over the tolerance on colors that aren't checked. The demo's first stack bakes to size 33 at a tolerance of 0.46/1023, and the 8-bit color (19, 83, 11) is then off by 0.467/1023.

A narrow feature can be off by far more. Every entry of the stack's first table is reached, but a bake doesn't search backward for the colors that land on a later table's grid points. A later table sees the checked colors only after the earlier tables have moved them, so they can miss its grid points, and a narrow feature there can go unseen. That's likeliest after a table that adds contrast, which spreads the checked colors apart.

For example, take a 33-point table of clamp(0.5 + 2(x - 0.5)) on each channel, and then a 65-point identity with 0.1 added to red at grid point (21, 33, 41). With sizes 17, 33 and 65 and a tolerance of 1/1023, the bake gives size 17 and a worst difference of 0. Yet the color (0.4140625, 0.5078125, 0.5703125) is off by 0.1, which is about 100 times the tolerance.

If certain colors matter, such as those of a shot, `compare` the table with the stack on them, or bake for that footage.

### What a bake for footage doesn't see
**A table that's baked for footage is vouched for only on those frames and the 4,096 grays.** Any other color can be off by any amount, even in the next frame of the same shot. **A pixel that's over may be off by any amount too,** since the allowance only limits how many there are. So look at each report's worst pixel.

**Broken footage can get a perfect report.** A shot that would miss can give a table with nothing over, and a worst difference of 0, if it's left as 0 to 1023 or is all NaN. Channels are clamped to 0..1 and a NaN counts as 0, so its pixels land on the cube's corners, where a baked table is exact. The numbers alone can't say whether a frame is broken, so it isn't refused. The tool has to scale and check its footage first.

## How it decides
- **A table is damaged** if it doesn't have 2 to 256 points on a side, has the wrong count of numbers, or holds a NaN or an infinity.
- **Out-of-range values.** Every table covers 0 to 1. It has no input range of its own, like a .cube file's DOMAIN_MIN and DOMAIN_MAX, so the tool scales its pixels. Each table clamps the channels that it's given to 0..1, and counts a NaN as 0. Its entries may be outside 0..1, and what it gives isn't clamped.
- **Color difference** is the most that any one channel differs, in the units of the last table's output. It isn't perceptual, since the library doesn't know the screen's encoding.
- **A baked table** has the stack's own color at each grid point. If it's the size of the first table, those colors start from that table's entries, so a lone table comes back unchanged at its own size. Entries aren't fitted, which keeps black and white exact but can cost a size: x * x within 0.125 takes size 3, where x - 0.125 would do at size 2.
- **The allowed sizes** are those that the caller lists, since each camera or LUT box takes different ones. Each is from 2 to 256, which is the range of the .cube format.
- **If no size is good enough,** what's reported is about the largest allowed size, though a smaller one may have come closer.
- **The checked colors** of `bake` are put into both the stack's first table and the baked one. They are:
  - the baked table's grid points, and the middles of its edges, faces and cells
  - the colors of a grid of the same size as each table in the stack
  - all 4,096 grays of a 12-bit signal
  - 262,144 colors scattered through the cube, which are the same for every bake.

## Premultiplied pixels
A pixel is in one of three layouts. `rgb` has no alpha, and `rgba` has one that plays no part. `premultiplied` is red, green, blue and alpha, with the color already multiplied by alpha, as titles, overlays and renders come. The layout always has to be given, for a buffer and for a frame. A caller that leaves it out doesn't compile.

For `premultiplied`, `apply` divides each color by its alpha, maps it like any other, and multiplies the result by the alpha. Each quotient and product is a float. The alpha itself is never changed.

- **A pixel whose alpha is 0 or less is clear,** and becomes (0, 0, 0) through any table. So a look that lifts black doesn't fog the picture underneath.
- **A glow is lost.** It has color but an alpha of 0, so it's clear too. Any other color above its alpha is [clipped](#values-that-are-clipped).
- **An alpha over 1** is used as it is.
- **A color never becomes NaN or infinite.** A NaN alpha counts as 0, and an infinite one as the largest float of its sign. A product that would overflow stops at the largest float of its sign.

## How footage is judged
- **Frames** may differ in length and layout. They're never changed. Out-of-range values and NaN are treated as by `apply`. Frames and pixels count from 0.
- **Alpha** plays a part only in a premultiplied frame. There the stack and the table both give premultiplied colors, and the difference is between those, so a faint pixel counts for less. A clear pixel is off by 0. The stack's color is what you'd get by applying its tables one after another.
- **A pixel is visible** unless it's premultiplied and clear. In `rgb` and `rgba`, every pixel is visible, whatever its alpha.
- **A pixel is over** if its difference is more than the tolerance.
- **A report** has the number of pixels, how many are visible, how many are over, and the worst: its position, its color as given, what the stack and the table make of it, and the difference. Of equally bad pixels, the first is worst. The number of pixels, the positions and the list of differences include the clear ones.
- **A size is good enough** if, in each frame by itself, the pixels over times a million are at most the allowance times the frame's visible pixels. So clear pixels earn no allowance, and a wholly clear frame is within any. Every gray has to be within the tolerance too, whatever the allowance.
- **The answer** is the table that `bake` would make at the smallest such size, with a report for each frame and the worst gray.
- **A miss** has no table. It has the largest allowed size's reports and worst gray, and the least tolerance at which that size would do with the same allowance. Its message gives that tolerance exactly, says that it's for that size, and names the first frame that falls short, or else the grays. A smaller size may do at that tolerance too, or even at less.
- **A refusal** throws `std::invalid_argument`, with the reason. NOTES.md lists what's refused.

## Time and memory
These figures are rough. They were measured on one core of a shared cloud machine, where the same call can take half as long again from one run to the next. The stack has three tables of size 33 to 65. Premultiplied pixels take some 10 to 20% longer than `rgba`.

| Call | Rough time | Memory, beyond the frames and the stack |
|-|-|-|
| Applying a table to one 4K frame | 0.1 s | none |
| Baking at sizes 17, 33 and 65 | 0.1 s | under 10 MB |
| Comparing one 4K frame | 0.3 to 0.4 s | next to none |
| The same, with every difference | 0.4 s | 130 MB, of which the result keeps 66 |
| Baking for ten 4K frames, at sizes 17, 33 and 65 | 3 to 4 s | under 10 MB |
| The same, if it misses | 7 to 9 s | up to 140 MB |

Ten 4K frames are 1.0 GB of the tool's memory, or 1.3 GB with alpha, and the library doesn't copy them. A size that's too small is dropped at the first color or frame that falls short, so it usually costs little, but each can cost as much as a size that succeeds.

**A bake can't be interrupted, so allow only the sizes that you can use.** Three tables of size 256 take 0.8 GB, and trying that size takes 0.5 GB more. With such a stack and every size allowed, either bake takes a minute or two if each size is plainly too small. A plain bake takes about ten minutes if the sizes fail only on one stray entry, since each is then checked almost to the end. A bake for ten 4K frames takes four or five if they fail only on the very last pixel.
