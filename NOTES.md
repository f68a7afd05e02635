# Notes

## Open questions about the spec
None.

## Rules that must always hold
1. Two finite floats are close exactly when they meet at least one tolerance: absolute, relative to the larger magnitude, or in units in the last place. Overflow and underflow don't change that, and rounding never refuses a pair that meets one.
2. Swapping the two sides never changes the verdict. Under a plan, it never changes the tally either.
3. Loosening a tolerance, or any of a plan's, never turns a pass into a failure, even near overflow. Nor does scaling, which never lowers a limit. Scaling by 1 keeps every limit, however large.
4. The two zeros are equal, an infinity matches only itself, and NaN matches only another NaN, and only on request.
5. Structures pass exactly when their shapes match and every pair passes. No override excuses a difference in shape or in an exact part.
6. A failed comparison reports its worst discrepancy, and says where that really lies. Each pair is measured against its own tolerance.
7. A comparison takes one pass: no pair is visited or judged twice. Under a plan, the tally comes from that same pass, and time still grows in proportion to the structure's size, even with an override for each float.
8. Under a plan, exactly one tolerance judges each pair of floats. Which one depends only on the pair's location and the patterns, and never on the order of the overrides or on how many there are.
9. A plan whose tolerances are all the same gives the same verdict, location and difference as that tolerance alone.
10. A scaled plan judges each pair by the same override as the original. It gives the same verdict, report and tally as a plan that's built from the same patterns, with each of its tolerances scaled by that factor.
11. Parts whose names spell steps get the same verdict, location, pattern and tally as the nested parts and items that those names spell.
12. Unless it passes through a name that can't be written, a reported location that isn't empty is accepted as a pattern, and covers the place that was reported.

## Other rules
- An F32 that's compared with an F64 is widened, and the pair's last places are counted in F64s.
- A report gives an F32 as the F64 of the same value, so 0.1 prints as 0.10000000149011612.
- An optional, a Box or a Frozen adds no step to a location. A value against none is a mismatch of shapes.
- With one tolerance, nothing after the first difference in shape or in an exact part is compared.
- A user's `pair_parts` can't fail or use a port.
- A report whose location is empty prints without `at`, even if its path has parts with empty names.
- Control characters aren't escaped in a Discrepancy's location, path, pattern or difference, but only in its printed line. An exact part's texts aren't quoted.
- If several of a plan's patterns are at fault, the error is about the first. Its message quotes that pattern.
- An index in a pattern may have any number of digits. One that no sequence reaches matches only a name that spells it.
