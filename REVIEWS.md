# Reviews

## 2027-01-06, at f7e9129
**No bug was found.**

### What was tried
All of it went through lutbake.hpp, on a release that was built as README.md says.
- README.md's first example, the demo, and the ticket's eight cases.
- 20,000 random stacks, each applied, compared and baked for footage, and 500 of them given to `bake`. Every answer matched a separate model in C++ exactly. They mixed all three layouts, with many ties, NaNs, infinities, subnormals and the largest floats. Each miss was baked again at its least tolerance, and just under it. A short run under valgrind was clean.
- Three 256-point tables with every size allowed. `bake` missed in 93 s. Ten premultiplied 4K frames missed in 89 s, and then baked at the least tolerance in 158 s.
- A frame of over 2^32 numbers, a million one-pixel frames, a million sizes, and a stack of 2,000 tables.
- 4K frames that were clear, flat, NaN or a ramp, which all took the usual time. A premultiplied one that's full of subnormals takes about five times as long.
- Eight threads mixing refused calls with good ones, a 32 KB stack, a table that's made before `main` or outlives its thread, and a shared plugin built with `-ffast-math`.

### For the owner to decide
README.md or NOTES.md allows each of these, but each could hurt a user. The worst come first.
1. **Should `bake` look for a later table's narrow features?** README.md's example is as it says: the bake reports a worst difference of 0, and one color is off by 100 times the tolerance. On two smooth stacks, none of four million other colors was worse than the bake had said.
2. **Should a value that's clipped between tables get a warning?** A table of 4x and then one of x / 4 turn white into 0.25. They bake with a worst difference of 0. A stack with a linear or HDR stage loses its highlights in this way.
3. **Should a miss tell of the size that came closest?** Take 33-point tables of x^(1/2.4) and then 0.9x + 0.1x^2, a frame of one pixel of 0.5 gray, sizes 33 and 64, and a tolerance of 1/1023. The message is about size 64, and says that "the least tolerance that would do" is 0.00221. But size 33 does at 0.00140. `bake` likewise reports 0.00224, where size 33 is off by 0.00140.
4. **Should clear pixels earn an allowance?** The ticket says that they count. So in a 4K title with 8,000 visible pixels, an allowance of 1,000 per million lets every one of them be wrong. With those all (0.5, 0, 0, 1), the ticket's Bump bakes to size 2 at a tolerance of 1/1023, and each is off by 0.25. The report does show that. A wholly clear frame gives size 2 as well, with nothing over, since only the grays are then checked.
5. **Should README.md warn that any color above its alpha is lost, and not just a glow whose alpha is 0?** An identity turns the premultiplied (0.5, 0.25, 0, 0.01) into (0.01, 0.01, 0, 0.01), so a nearly clear orange glow becomes a faint yellow. The ticket's case 3 asks for that clamp.
6. **Is an infinite alpha better treated as clear?** This is the open question in NOTES.md. The ticket's Negative turns (0.5, 0.5, 0.5, infinity) into 3.4e38 on each channel, which is finite, but would swamp any later blur.
7. **Should a table whose entries are far out of range be refused?** One that holds 10-bit code values, from 0 to 1023, is accepted, and turns 0.5 into 511.5.
8. **Should entries be fitted?** As README.md says, x * x within 0.125 takes size 3, where a fitted table of size 2 would do.

One small thing: a `Layout` that's none of the three is refused with the text "Where at the boundary", which doesn't say that the layout is what's wrong.
