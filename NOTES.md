# Notes

## Open questions about the spec
- **Should a bake also check the colors that land on a later table's grid points?** The spec asks only for "the colors it checks, including ones between grid points". Today they're all chosen as inputs to the first table, so a bake can pass while a narrow feature of a later table is far outside the tolerance (README.md, "Where a bake's check stops"). With that section's contrast table, and its stray entry put at 200 random grid points, 91 of the bakes passed. Finding those colors means working backward through the earlier tables, which would slow a bake, and make some give a larger size or fail.
- **Should a baked table's entries be fitted, and not sampled?** The spec asks for the smallest table, but doesn't say how it's filled. Today each entry is the stack's own color there, which keeps black and white exact. Fitted entries could sometimes pass at a smaller size, but would shift those. For example, x * x within 0.125 takes size 3 today, where x - 0.125 would do at size 2.
- **Which sizes are allowed?** The spec doesn't say. The caller lists the sizes that a bake may use, since each camera or LUT box takes different ones. Every table has 2 to 256 points on a side, which is the range of the .cube format.
- **Whose worst color is reported when no size is good enough?** That of the largest allowed size.
- **Do tables need an input range of their own,** like DOMAIN_MIN and DOMAIN_MAX in a .cube file? The spec doesn't mention one, so every table covers 0 to 1, and the tool scales its pixels to that.

## Rules that must always hold
1. A damaged table never touches a pixel, and I'm told what's wrong with it. A sound table is never refused.
2. Grays stay exactly gray through any table whose own grays are neutral, and through a table that's baked from such tables.
3. A pixel gets the color that tetrahedral interpolation gives, and never becomes NaN or infinite.
4. A baked table is within my tolerance of the stack on every color that's checked, including colors between its grid points.
5. No smaller allowed size would have been good enough. A lone table is always good enough at its own size.
6. If no allowed size is good enough, I get no table. I'm told so, and shown the color that's worst.
7. No numbers that I pass in crash the grading tool.

## Other rules
- The allowed sizes may be in any order, and may repeat. One that's outside 2 to 256 refuses the whole bake.
- A bake is refused if its stack is empty, no sizes are allowed, or the tolerance is negative or NaN.
- A difference that equals the tolerance is within it. An infinite tolerance gives the smallest allowed size.
- Rounding counts as a difference. So a tolerance as fine as the last digits of a float can fail even where one table could match the stack, as with an identity followed by a 32-point table.
- A table with several faults is refused for the first of these: its size, its count of numbers, its first number that isn't finite.
- A table whose grays are tinted isn't damaged, since a look may tint them on purpose.
- Pixels with alpha are mapped as they are, so the tool has to undo any premultiplying first.
- If memory runs out, the call frees all that it had taken and throws, and every table stays usable.
