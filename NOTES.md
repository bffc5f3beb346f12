# Notes

## Open questions about the spec
1. Should rule 14 cover a pointer and a count that aren't a real buffer? The library can't tell in general, so that's still the tool's duty. A null pointer to 12 numbers crashes, and a count of -1 throws `std::bad_alloc`.

## Rules that must always hold
1. A damaged table never touches a pixel, and I'm told what's wrong with it. A sound table is never refused.
2. Grays stay exactly gray through any table whose own grays are neutral, and through a table that's baked from such tables.
3. A pixel gets the color that tetrahedral interpolation gives, and that color is never NaN or infinite. If it's premultiplied, its color is divided by its alpha first, and multiplied by it afterward.
4. A baked table is within my tolerance of the stack on every color that's checked, including colors between its grid points. One that's baked for footage follows rule 8 instead.
5. No smaller allowed size would have been good enough. A lone table is always good enough at its own size.
6. If no allowed size is good enough, I get no table. I'm told so, and shown the color that's worst.
7. No numbers that I pass in crash the grading tool.
8. A table baked for footage keeps every frame within my allowance and every checked gray within my tolerance, and no smaller allowed size would. Only visible pixels earn an allowance.
9. A report says exactly what I'd find by applying the stack and the table to that frame myself.
10. After a bake for footage misses, the largest allowed size is good enough at the least tolerance I was told, and at nothing less.
11. A premultiplied pixel whose alpha is 1 gets exactly the color that it would get without alpha.
12. A clear premultiplied pixel, whose alpha is 0 or less, comes out black through any table. No pixel's alpha is ever changed.
13. Padding a sound frame with clear pixels never changes whether a bake succeeds, its size, or a miss's least tolerance.
14. Every call that has a bad argument is refused, with a reason that names what's wrong. Neither bake ever reports it as a miss.

## Other rules
- The allowed sizes may be in any order, and may repeat. One that's outside 2 to 256 refuses the whole bake.
- Either bake is refused if its stack is empty, no sizes are allowed, or the tolerance is negative or NaN. Comparing is refused for the same stacks and tolerances.
- A frame that's empty or ends partway through a pixel is refused. So is a bake for no frames, or with an allowance outside 0 to 1,000,000.
- A call with several bad arguments is refused for the first of these: a wrong layout, the stack, the tolerance, the sizes, having no frames, the allowance, the first bad frame.
- A miss names the first frame that falls short at the tolerance that was asked for. A later frame, or the grays, may be what sets the least tolerance.
- Of equally bad grays, the darkest is the worst.
- A difference that equals the tolerance is within it. An infinite tolerance gives the smallest allowed size.
- Rounding counts as a difference. So a tolerance as fine as the last digits of a float can fail even where one table could match the stack, as with an identity followed by a 32-point table.
- A table with several faults is refused for the first of these: its size, its count of numbers, its first number that isn't finite.
- A table whose grays are tinted isn't damaged, since a look may tint them on purpose.
- Pixels in the layout `rgba` are mapped as they are. Those whose color is already multiplied by alpha belong in the layout `premultiplied`.
- A premultiplied frame goes through a stack one table at a time, and is divided and multiplied for each, as when I apply them myself (rule 9). Dividing and multiplying just once would round differently.
- If memory runs out, the call frees all that it had taken and throws, and every table stays usable.
- In a premultiplied pixel, a NaN alpha counts as 0, and an infinite one as the largest float of its sign. A product that would overflow stops at the largest float of its sign.
