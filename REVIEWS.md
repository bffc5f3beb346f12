# Reviews
The ticket at c2d20ef has settled every question below. README.md and NOTES.md say what holds today.

## 2027-01-06, at f7e9129
**No bug was found.**

### What was tried
All of it went through lutbake.hpp, on a release that was built as README.md says.
- README.md's first example, the demo, and the ticket's eight cases.
- 20,000 random stacks, each applied, compared and baked for footage, and 500 of them given to `bake`. Every answer matched a separate model in C++ exactly. They mixed all three layouts, with many ties, NaNs, infinities, subnormals and the largest floats. Each miss was baked again at its least tolerance, and just under it. A short run under valgrind was clean.
- Three 256-point tables with every size allowed. `bake` missed in 93 s. Ten premultiplied 4K frames missed in 89 s, and then baked at the least tolerance in 158 s.
- A frame of over 2^32 numbers, a million one-pixel frames, a million sizes, and a stack of 2,000 tables.
- 4K frames that were clear, flat, NaN or a ramp, which all took the usual time. A premultiplied one that's full of subnormals takes about five times as long.
- Eight threads mixing refused calls with good ones, a 32 KB stack, a table that's made before `main` or outlives its thread, and a shared plugin built with `-ffast-math`.

### For the owner to decide
README.md or NOTES.md allows each of these, but each could hurt a user. The worst come first.
1. **Should `bake` look for a later table's narrow features?** README.md's example is as it says: the bake reports a worst difference of 0, and one color is off by 100 times the tolerance. On two smooth stacks, none of four million other colors was worse than the bake had said.
2. **Should a value that's clipped between tables get a warning?** A table of 4x and then one of x / 4 turn white into 0.25. They bake with a worst difference of 0. A stack with a linear or HDR stage loses its highlights in this way.
3. **Should a miss tell of the size that came closest?** Take 33-point tables of x^(1/2.4) and then 0.9x + 0.1x^2, a frame of one pixel of 0.5 gray, sizes 33 and 64, and a tolerance of 1/1023. The message is about size 64, and says that "the least tolerance that would do" is 0.00221. But size 33 does at 0.00140. `bake` likewise reports 0.00224, where size 33 is off by 0.00140.
4. **Should clear pixels earn an allowance?** The ticket says that they count. So in a 4K title with 8,000 visible pixels, an allowance of 1,000 per million lets every one of them be wrong. With those all (0.5, 0, 0, 1), the ticket's Bump bakes to size 2 at a tolerance of 1/1023, and each is off by 0.25. The report does show that. A wholly clear frame gives size 2 as well, with nothing over, since only the grays are then checked.
5. **Should README.md warn that any color above its alpha is lost, and not just a glow whose alpha is 0?** An identity turns the premultiplied (0.5, 0.25, 0, 0.01) into (0.01, 0.01, 0, 0.01), so a nearly clear orange glow becomes a faint yellow. The ticket's case 3 asks for that clamp.
6. **Is an infinite alpha better treated as clear?** This is the open question in NOTES.md. The ticket's Negative turns (0.5, 0.5, 0.5, infinity) into 3.4e38 on each channel, which is finite, but would swamp any later blur.
7. **Should a table whose entries are far out of range be refused?** One that holds 10-bit code values, from 0 to 1023, is accepted, and turns 0.5 into 511.5.
8. **Should entries be fitted?** As README.md says, x * x within 0.125 takes size 3, where a fitted table of size 2 would do.

One small thing: a `Layout` that's none of the three is refused with the text "Where at the boundary", which doesn't say that the layout is what's wrong.

## 2027-01-06, a second review, at eca9f36
**No bug was found.** This one looked where the first didn't.

### What was tried
All of it went through lutbake.hpp, on a release. A *code* below is 1/1023.
- A random table of every size from 2 to 256, on colors at, beside and between its grid points. All were within 3e-8 of a separate model and within their corners' range, and grays stayed gray. A damaged entry was named rightly at each size.
- The code for the oldest processors, reached by calling before the library picks its vector code. On 3,000 random stacks with odd floats, it gave the same bits as the vector code.
- The two old layouts, against a release from before the ticket (2f86731). On a 4K frame the answers were the same bits, and the times were within the machine's noise.
- Buffers of 1 to 530 pixels in each layout, at each float offset and up against unreadable pages, and read-only frames. Nothing outside a buffer was changed, and NaN alphas kept their bits.
- 48 random tables, each enlarged and put in a stack. Both bakes found the original size, and baking the answer again changed nothing.
- The least tolerance on 4K frames whose differences rise, fall, peak, repeat or tie, which was right and took under a second each time. In 100,000 other misses, the number in the message read back exactly, and the bake succeeded at it.
- Sizes and allowances that overflow 32 bits, empty null buffers, a count of -1, and tolerances of -0 and just under it.
- Threads replacing and freeing each other's tables, built as C++20 with the thread, address and undefined-behavior sanitizers, with link-time optimization, and statically. Two plugins that each hold the library were loaded and unloaded 30 times. 100,000 tables gave their memory back.

### For the owner to decide
README.md or NOTES.md allows each of these, but each could hurt a user. The worst come first.
1. **Should the layout have to be given?** It defaults to `rgb`, and the count of a 3840 by 2160 frame with alpha divides by 3, so leaving it out isn't refused. `apply` then maps the alphas as colors: the ticket's Negative made all 8,294,400 opaque pixels clear. `Frame` has the same default.
2. **Should a report count the pixels that were clamped or NaN?** A broken frame gets a perfect report. The demo's log stack misses on its shot with the sign, at 2 codes and an allowance of 0. With that shot left as 0 to 1023, or all NaN, it gives size 65, with nothing over and a worst difference of 0.
3. **Should a bake for footage also tell of the worst color outside it?** The demo's log stack, baked at 11 codes for the shot without the sign, gives size 33, and that shot's worst pixel is 3.2 codes off. When the sign appears, it's up to 211 off.
4. **Should a bake over every size be quicker, or be able to be stopped?** Take the demo's `film` as one 256-point table, with 0.01 added to red at grid point (201, 211, 241), and a tolerance of 1 code. Sizes 2 to 256 took 291 s to give size 256, where sizes 17, 33, 65, 129 and 256 took 7 s. The log stack at 0.1 code, with every size and one pixel of footage, took 69 s to say that the grays fall short.
5. **Should README.md warn that the tolerance is loose in the shadows if a stack ends in linear light?** A 65-point table of x^2.4, with sizes 17, 33 and 65, bakes to size 17 at 2 codes. A gray of 1/64 then comes out seven times as bright: 0.000322 for 0.000046.
6. **Should README.md say that ordinary stacks can go a little over the tolerance too?** Its example is a stray entry. But the demo's first, smooth stack bakes to size 33 at 0.46 codes, and the 8-bit color (19, 83, 11) is then 0.467 off. In 49 bakes that were compared on every 8-bit color, the most by which one passed the reported worst was 12%, for a gamut matrix and then a gamma.

One small thing: a table that's baked for footage holds on to about 72 bytes for each frame, until it's freed.

The footage ticket (a804107) has already settled the first review's questions 1 and 8, and question 3 as far as `bake` goes. Each stays as it is.
