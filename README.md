# lutbake
A library for a grading tool in C++. It checks three-dimensional color tables, maps pixels through them by tetrahedral interpolation, and bakes a stack of them into the smallest single table that keeps the look. Files, decoding and display are the tool's job.

## Building it
    stet release lutbake.stet --lib c -o dist/c
    cc -O2 -c dist/c/lutbake_rt.c -o dist/c/lutbake_rt.o
    cc -O2 -c dist/c/lutbake_try.c -o dist/c/lutbake_try.o
    c++ -std=c++17 -O2 -Ihosts/cpp -Idist/c hosts/cpp/demo.cpp dist/c/*.o dist/c/liblutbake.a -pthread -o dist/demo
    dist/demo

The demo bakes a camera, a film look and a screen at four tolerances. Put your own file in its place, and include [lutbake.hpp](hosts/cpp/lutbake.hpp):

```cpp
#include <cstdio>
#include "lutbake.hpp"

int main() {
  try {
    // The red, green and blue of each grid point, with red changing fastest, as in a .cube file.
    lutbake::Table half(2, {0,0,0, .5,0,0, 0,.5,0, .5,.5,0, 0,0,.5, .5,0,.5, 0,.5,.5, .5,.5,.5});
    lutbake::Table negative(2, {1,1,1, 0,1,1, 1,0,1, 0,0,1, 1,1,0, 0,1,0, 1,0,0, 0,0,0});

    // The stack, the sizes that the set's hardware takes, and a tolerance of one 10-bit code value.
    lutbake::Baked baked = lutbake::bake({half, negative}, {17, 33, 65}, 1.0 / 1023);

    float pixels[] = {0.5, 0.5, 0.5, 1, 0, 0};
    baked.table.apply(pixels, 6);  // For pixels with alpha, add lutbake::Layout::rgba.
    std::printf("size %d, gray %g\n", int(baked.table.size()), pixels[0]);  // size 17, gray 0.75
  } catch (const lutbake::DamagedTable &refusal) {
    std::puts(refusal.what());
  } catch (const lutbake::NoSizeIsEnough &miss) {
    std::puts(miss.what());  // miss.worst has the color, and what the stack and the table make of it.
  }
}
```

`baked.table.numbers()` gives the numbers to save. A table never changes, so threads may share one. The library starts none itself.

## How it decides
- **A table is damaged** if it doesn't have 2 to 256 points on a side, has the wrong count of numbers, or holds a NaN or an infinity.
- **Out-of-range values.** Each table clamps the channels that it's given to 0..1, and counts a NaN as 0. Its entries may be outside 0..1, and what it gives isn't clamped.
- **Color difference** is the most that any one channel differs, in the units of the last table's output. It isn't perceptual, since the library doesn't know the screen's encoding.
- **A baked table** has the stack's own color at each grid point.
- **The checked colors** are the baked table's grid points, the middles of its edges, faces and cells, the grid points of every table in the stack, 4,096 grays, and 262,144 colors scattered through the cube. Other colors can be further off. On a harsh stack that clips, the worst of 8 million random colors was up to 11% further off than the worst checked one.

On one core of a cloud machine, a 4K frame takes about 0.1 s, and so does baking three tables to size 65. The largest job, three tables of size 256 with every size allowed and none good enough, takes a minute and 1.4 GB.

## What's proved
- A table is refused exactly when it's damaged, and there's no way to apply one that was refused.
- A gray stays exactly gray through a table whose own grays are neutral. A table that's baked from such tables has neutral grays too.
- A mapped color is never NaN or infinite.
- Each pixel of a buffer gets exactly what that color would get by itself, and its alpha is left alone. A buffer that ends partway through a pixel is refused unchanged.
- A baked table has an allowed size, and is within the tolerance on every checked color. A table that was baked at any smaller allowed size wouldn't be.
- Given sensible arguments, a bake fails only if no allowed size is good enough. The color that a bake reports, either way, is the worst of those checked.
- No numbers make the library panic.

## What's only tested
- That the interpolation is tetrahedral. It's compared with a plain model, and the proofs about baking take it as it is.
- That the checked colors lie where the list above says.
- That a refusal gives the right reason and position.
- The C++ header, including that a lack of memory throws `std::bad_alloc`. test/hosts.sh runs those tests and the demo.
