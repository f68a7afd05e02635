# Notes

## Open questions about the spec
- **Is a tolerance met in exact arithmetic, or after rounding?** The spec doesn't say. Here a pair that meets it exactly always passes, and one that misses by less than the limit's last place may too. So 7 and 10 meet a relative tolerance of 0.3, though the F64 written as 0.3 is just under three tenths, and 1 and -1e-20 meet an absolute one of 1. Exact arithmetic would refuse both.
- **Does "floats" include F32?** Taken as yes. An F32's last place is its own, and not that of the F64 that it widens to.
- **Should differences that overflow be ranked by their true size?** Here they all count as infinite. So with only an absolute limit, 1e308 against -1e308 is reported ahead of a later 1.7e308 against -1.7e308. The verdict is right either way.
- **Should `nan_matches_nan` reach into an exact part?** Here it doesn't, since such a part goes by `==`.
- **How deep can a structure be?** Comparison recurses, so a linked list of 300,000 nodes works, and one of 500,000 overflows the stack and panics. Lifting that would change how users write `pair_parts`.
- **Does "one pass" count a shared value once?** Here a Frozen is compared once for each path that leads to it, so a tree that shares both children at every level takes time that doubles with its depth.

## Rules that must always hold
1. Two finite floats are close exactly when they meet at least one tolerance: absolute, relative to the larger magnitude, or in units in the last place. Overflow and underflow don't change that, and rounding never refuses a pair that meets one.
2. Swapping the two sides never changes the verdict.
3. Loosening a tolerance never turns a pass into a failure, even near overflow.
4. The two zeros are equal, an infinity matches only itself, and NaN matches only another NaN, and only on request.
5. Structures pass exactly when their shapes match and every pair passes.
6. A failed comparison reports its worst discrepancy, and says where that really lies.
7. A comparison takes one pass: no pair is visited twice.

## Other rules
- An F32 that's compared with an F64 is widened, and the pair's last places are counted in F64s.
- A report gives an F32 as the F64 of the same value, so 0.1 prints as 0.10000000149011612.
- An optional, a Box or a Frozen adds no step to a location. A value against none is a mismatch of shapes.
- A user's `pair_parts` can't fail or use a port.
- Only a printed Discrepancy has its control characters escaped. Its location, path and difference keep the user's text as it was. An exact part's texts aren't quoted.
- An exact part goes by `==` alone, so a NaN in one matches nothing, even with `nan_matches_nan`.
