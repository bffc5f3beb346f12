# Notes

## Rules that must always hold
1. A damaged table never touches a pixel, and I'm told what's wrong with it. A sound table is never refused.
2. Grays stay exactly gray through any table whose own grays are neutral, and through a table that's baked from such tables.
3. A pixel gets the color that tetrahedral interpolation gives. That color is never NaN or infinite, and the pixel's alpha is never changed. A premultiplied color is divided by its alpha first and multiplied by it afterward, so at an alpha of 1 it gets exactly what it would without alpha. If its alpha is 0 or less, it's clear, and comes out black through any table.
4. A bake gives me the smallest allowed size that's good enough, and a lone table is always good enough at its own size. A plain bake's table is good enough if it's within my tolerance of the stack on every checked color, including colors between its grid points. One for footage has to keep every frame within my allowance, and every checked gray within my tolerance.
5. If no allowed size is good enough, I get no table. I'm told so, and shown the color that's worst. A bake for footage also tells me a least tolerance: the largest allowed size is good enough at that, and at nothing less.
6. Only visible pixels earn an allowance. Padding a sound frame with clear pixels never changes whether a bake succeeds, its size, or a miss's least tolerance.
7. A report says exactly what I'd find by applying the stack and the table to that frame myself.
8. So long as I pass real buffers and their true counts, no numbers crash the grading tool. Every call that has a bad argument is refused, with a reason that names what's wrong, and neither bake ever reports it as a miss.

## Other rules
- The allowed sizes may be in any order, and may repeat.
- Either bake is refused if its stack is empty, the tolerance is negative or NaN, no sizes are allowed, or any one size is outside 2 to 256. Comparing is refused for the same stacks and tolerances.
- A frame that's empty or ends partway through a pixel is refused. So is a bake for no frames, or with an allowance outside 0 to 1,000,000.
- A call with several bad arguments is refused for the first of these: a wrong layout, the stack, the tolerance, the sizes, having no frames, the allowance, the first bad frame.
- A table with several faults is refused for the first of these: its size, its count of numbers, its first number that isn't finite.
- A table whose grays are tinted isn't damaged, since a look may tint them on purpose.
- The frame that a miss names needn't be what sets its least tolerance. A later frame may, or the grays.
- Of equally bad grays, the darkest is the worst.
- A difference that equals the tolerance is within it. An infinite tolerance gives the smallest allowed size.
- Rounding counts as a difference. So a tolerance as fine as the last digits of a float can fail even where one table could match the stack, as with an identity followed by a 32-point table.
- Every table stays usable after a call runs out of memory.
