# Notes

## Open questions about the spec
None.

## Rules that must always hold
1. Two finite floats are close exactly when they meet at least one tolerance: absolute, relative to the larger magnitude, or in units in the last place. Overflow and underflow don't change that, and rounding never refuses a pair that meets one.
2. Swapping the two sides never changes the verdict. Under a plan, it never changes the tally either.
3. Loosening a tolerance, or any of a plan's, never turns a pass into a failure, even near overflow.
4. The two zeros are equal, an infinity matches only itself, and NaN matches only another NaN, and only on request.
5. Structures pass exactly when their shapes match and every pair passes. No override excuses a difference in shape or in an exact part.
6. A failed comparison reports its worst discrepancy, and says where that really lies. Each pair is measured against its own tolerance.
7. A comparison takes one pass: no pair is visited twice. Under a plan, the tally comes from that same pass, and time still grows in proportion to the structure's size, even with an override for each float.
8. Under a plan, each pair of floats is judged once, by exactly one tolerance. Which one depends only on the pair's location and the patterns, and never on the order of the overrides or on how many there are.
9. A plan whose tolerances are all the same gives the same verdict, location and difference as that tolerance alone.
10. A scaled plan gives the same verdict, report and tally as a plan that's built from the same patterns, with each of its tolerances scaled by that factor.
11. Scaling a plan never changes which override judges a pair.
12. Scaling never lowers a limit, so it never turns a pass into a failure. Scaling by 1 keeps every limit, however large.
13. Parts whose names spell steps get the same verdict, location, pattern and tally as the nested parts and items that those names spell.
14. Unless it passes through a name that can't be written, a reported location that isn't empty is accepted as a pattern, and covers the place that was reported.

## Other rules
- A limit is met after rounding. A pair that meets it exactly always passes, and one that misses by less than the limit's last place may too. So 7 and 10 meet a relative tolerance of 0.3, and 1 and -1e-20 meet an absolute one of 1.
- "Floats" includes F32s. An F32's last place is its own, and not that of the F64 that it widens to.
- An F32 that's compared with an F64 is widened, and the pair's last places are counted in F64s.
- A report gives an F32 as the F64 of the same value, so 0.1 prints as 0.10000000149011612.
- Differences that overflow all rank as infinite. So with only an absolute limit, 1e308 against -1e308 is reported ahead of a later 1.7e308 against -1.7e308.
- Refusing structures for their exact parts takes no longer than passing them, apart from printing the one that's reported. With one tolerance, nothing after the first difference in shape or in an exact part is compared.
- An exact part goes by `==` alone, so a NaN in one matches nothing, even with `nan_matches_nan`.
- Comparison recurses, so a structure that's too deep for the stack panics. README.md gives a depth that works for each kind of build, and approx.stet has to give the same figures.
- A Frozen is compared, and counted in a tally, once for each path that leads to it.
- An optional, a Box or a Frozen adds no step to a location. A value against none is a mismatch of shapes.
- A report whose location is empty prints without `at`, even if its path has parts with empty names.
- A user's `pair_parts` can't fail or use a port.
- Only a printed Discrepancy has its control characters escaped. Its location, path, pattern and difference keep the user's text as it was. An exact part's texts aren't quoted.

### Plans
- A pattern is written as a location prints. `[*]` is any index, and a leading `**` is any number of steps, even none. It covers each place that it matches, and everything inside it.
- Names match whole. One that's a well-formed pattern with no star counts as the steps that it spells, and an empty one as no step, in matching, in choosing among overrides and in a location. A path keeps each name as it was given. Any other name is one step that can't be written.
- Of the overrides that cover a pair, the one that matches the deepest place wins. If several match that place, they're read from the last step backward: at the first difference, an index beats `[*]`, and anything beats `**`, even the start of a pattern. Where none covers the pair, the default applies.
- The winner replaces the whole tolerance, including the choice about NaN.
- Building a plan fails, quoting the pattern, if one is malformed, has no step or is given twice. An index is written as it prints, so `[01]` is malformed. Of several such patterns, the error is about the first.
- An index may have any number of digits. One that no sequence reaches matches only a name that spells it.
- If an override judged the reported pair, the report has its pattern, and its line ends with ` under ` and that pattern.
- The tally has the pairs of floats that were judged and that failed, for the default and then each override in the order given. Equal pairs count. Floats in exact parts, or left unpaired by a difference in shape, don't. An override that judges nothing isn't an error.

### Scaling
- Scaling returns a new tolerance or plan. Each of the three limits is multiplied by the factor, and the choice about NaN is kept. In a plan, the default and every override are scaled, and the patterns and their order are kept.
- The factor is a finite float that's at least 1. Any other is refused with an error that gives it, even if every limit is zero.
- The limit in last places goes to the whole number that's nearest to the exact product, and a half goes up. The factor counts as the F64 that it is. 1.7 is a little under 17/10, so it takes 5 last places to 8.
- A limit that grows too large isn't an error. An absolute or a relative one becomes infinite, and one in last places stops at the largest u64. Each of those accepts any two finite floats.
- Each scaling rounds, so scaling twice can differ from scaling once by the product.
