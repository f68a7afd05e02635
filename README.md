# approx
approx is a Stet package that tells you whether two floats, or two structures that contain floats, are close enough to count as equal. If they aren't, it reports the worst discrepancy and where it lies. Use it to check computed results against references in a test, or to decide when an iterative solver should stop.

Its main rules for floats and containers are proved for every input. Whole comparisons that use a plan of several tolerances are only tested, as is the text of a report. [The last section](#whats-proved-and-whats-tested) says which is which.

## Getting started
Add the package to your project with `stet add PATH/TO/THIS/FOLDER local/approx`. Then put this in a .stet file, and run `stet test` on that file. The later examples go on in the same file.

```stet
import local/approx { Comparable, Pairs, Tolerance }

test "floats and sequences" {
  tolerance = Tolerance { relative: 1e-9, absolute: 1e-12 }
  expect approx.is_close(0.1 + 0.2, 0.3, tolerance)
  approx.check([1.0, 1e-15], [1.0, 0.0], tolerance)  // A discrepancy would fail the test.

  worst = approx.compare([1.0, 2.0, 3.0], [1.1, 4.0, 3.0], tolerance) else panic("they differ")
  expect "{worst}" == "at [1]: 2 vs 4 (absolute 2, relative 0.5, ulps 4503599627370496)"
}
```

There are three calls, and each makes one pass over the values.

| Call | What it does |
|-|-|
| `is_close(left, right, tolerance)` | Returns the verdict. |
| `compare(left, right, tolerance)` | Returns the worst `Discrepancy`, or none if the values are close. |
| `check(left, right, tolerance)` | Fails with the worst `Discrepancy`, if there is one. |

They take F64s and F32s, any nesting of lists, slices, arrays, deques, optionals, `Box` and `Frozen`, and [your own types](#your-own-types). demo/main.stet is a whole program, with a solver and a simulation.

## Tolerances
Two finite floats are close if they meet **any one** of the limits. Each is zero unless you set it, so `Tolerance {}` asks for equality.

| Field | Met when |
|-|-|
| `absolute` | `\|left - right\|` is at most this |
| `relative` | `\|left - right\| / max(\|left\|, \|right\|)` is at most this |
| `ulps` | they're at most this many units in the last place apart, so 1 accepts neighbors. F32s are counted in F32s |

- The two zeros are equal. An infinity matches only itself, whatever the limits. NaN matches nothing, unless you set `nan_matches_nan: true`, and then it matches only NaN.
- **Closeness isn't transitive.** Within 1.0, 0 is close to 1 and 1 is close to 2, but 0 isn't close to 2. So don't sort, group or deduplicate by it. For the same reason, a solver whose steps are each close to the last can still be far from its answer.
- **A relative limit of 1 accepts any two finite floats of one sign,** such as 1 and 1e300, **and one of 2 accepts any two finite floats at all.** So keep `relative` well under 1.
- Any number but zero is at a relative distance of 1 from zero, so set `absolute` too if a result may be zero.
- A pair that meets a limit in exact arithmetic always passes, even where its difference overflows. The difference and the ratio are rounded to F64s, so a pair that misses by less than the limit's last place may pass too.
- A limit can be infinite, but a negative or NaN one panics. For one that comes from input, `approx.Margin.of(x)` returns none instead.

## Your own types
To compare a record or a variant, make it `Comparable`, with a function that pairs up corresponding parts and names them.

```stet
type Shape = point | ball(radius: F64)
data Body { name: Text, position: [F64; 3], shape: Shape }

Body is Comparable {
  fn pair_parts(self, other: Body, edit pairs: Pairs) {
    pairs.exact("name", @name, other.name)  // This part has to be equal.
    pairs.part("position", @position, other.position)
    pairs.part("shape", @shape, other.shape)
  }
}

Shape is Comparable {
  fn pair_parts(self, other: Shape, edit pairs: Pairs) {
    match (self, other) {
      (:point, :point) => {}
      (:ball(left), :ball(right)) => pairs.part("radius", left, right)
      else => pairs.mismatch("{self}", "{other}")  // They're different cases.
    }
  }
}

test "records and variants" {
  earth = Body { name: "Earth", position: [1.0, 0.0, 0.0], shape: :ball(6371.0) }
  swollen = Body { ..earth, shape: :ball(6400.0) }
  worst = approx.compare([earth], [swollen], Tolerance { relative: 1e-3 })
  expect worst?.location() == "[0].shape.radius"
}
```

An exact part goes by `==`, so `nan_matches_nan` doesn't reach it. A part that your function leaves out isn't compared, and the sides can only be swapped if it treats them alike. Write `pub Body is Comparable` if other modules compare Bodies.

## The report
A `Discrepancy` prints as one line, with control characters as escapes such as `\u{a}`. `location()` says where it is as text, and `path()` as a list of `:part(name)` and `:item(index)` steps, with indexes from 0. A failed test prints its fields, beginning with those steps. Its `difference` is one of these, from the worst to the mildest:

1. `:sizes(left, right)` or `:mismatch(left, right)`: the shapes differ, or an exact part does. The items of sequences of different sizes aren't compared.
2. `:not_finite(left, right)`: an infinity or a NaN has no match.
3. `:too_far(left, right, gap)`: finite floats meet no limit, and `gap` has their distance by each measure. The worst of these is the one that would need the whole of its own tolerance multiplied by the most to pass. Ties go to the larger absolute difference, which also decides when every limit is zero. The multiple is rounded to an F64, and a difference or a multiple that overflows counts as infinite.

Any tie that's left goes to the first pair that was compared.

## Plans
Parts that have different units need different limits. A `Plan` is a default tolerance and any number of overrides, each a pattern with a tolerance. Build it once, and use it for any number of comparisons. Your own types need nothing more.

```stet
test "a tolerance for each part" {
  plan = approx.Plan(Tolerance { relative: 1e-9 }, [
    ("[*].position", Tolerance { absolute: 0.001 }),
    ("**.radius", Tolerance { absolute: 1.0 }),
  ])

  earth = Body { name: "Earth", position: [1.0, 0.0, 0.0], shape: :ball(6371.0) }
  moved = Body { ..earth, position: [1.0, 0.0004, 0.0] }
  approx.check_under([earth], [moved], plan)

  (worst, tally) = approx.tally_under([earth], [Body { ..moved, shape: :ball(6400.0) }], plan)
  expect worst?.pattern() == "**.radius"
  expect tally.map(count => (count.judged, count.failed)) == [(0, 0), (3, 0), (1, 1)]
}
```

`is_close_under`, `compare_under` and `check_under` are the three calls above, with a plan in place of the tolerance. `tally_under` returns the worst `Discrepancy` together with a tally.

**Patterns** are written as a location prints, such as `bodies[2].mass`. `[*]` stands for any index. A leading `**` stands for any number of steps, even none, as in `**.mass` or `**[0]`. Names match whole. A pattern covers each place that it matches, and everything inside it.

**Which tolerance applies** never depends on the order of the overrides:
1. Of the overrides that cover a pair of floats, the one that matches the deepest place wins. So `**.mass` beats `[0]` at `[0].mass`.
2. If several match that place, read them from the last step backward. At the first difference, an index beats `[*]`, and anything beats `**`, even the start of a pattern. So `[*][1]` beats `[0][*]`, and `mass` beats `**.mass`.
3. Where none covers the pair, the default applies.

The winner replaces the whole tolerance, including `nan_matches_nan`. No override excuses a difference in shape or in an exact part.

**The report** names the override that judged its pair, if one did. `pattern()` returns that pattern, and the printed line ends with it, as in `at [0].mass: 1 vs NaN under [*].mass`.

**The tally** is a list of `Count`s: the default's, and then each override's in the order given. Each has its `pattern` (none for the default), how many pairs of floats it `judged`, and how many of those `failed`. Equal pairs count. Floats in exact parts, or left unpaired by a difference in shape, don't. An override that judges nothing isn't an error, since a list may be empty, so look for a zero to catch a misspelt pattern.

**Building a plan fails** with a `PatternError` if a pattern is malformed, has no step or is given twice. It has the `pattern`, and a `problem` of `:malformed`, `:no_step` or `:repeated`. An index is written as it prints, so `[01]` is malformed.

## Scaling
`scaled(factor)` returns a looser copy of a tolerance or a plan, for a solver's coarse stage or a rougher method. It can be used wherever the original can, and scaled again.

```stet
test "a coarse stage, and a rougher method" {
  fine = Tolerance { absolute: 1e-9, ulps: 4 }
  coarse = fine.scaled(1000.0)
  expect coarse.ulps == 4000
  expect approx.is_close(1.0, 1.0000005, coarse) and not approx.is_close(1.0, 1.0000005, fine)

  plan = approx.Plan(Tolerance { absolute: 0.01 }, [("[1]", Tolerance { absolute: 1.0 })])
  approx.check_under([1.0, 100.0], [1.05, 105.0], plan.scaled(10.0))
  expect not approx.is_close_under([1.0, 100.0], [1.05, 105.0], plan)

  expect plan.scaled(0.5) fails approx.FactorError { .. }
}
```

Each of the three limits is multiplied by the factor, so one that's zero stays zero. The choice about NaN is kept. In a plan, the default and every override are scaled, and the patterns and their order are kept.

- **The factor** has to be finite and at least 1. Any other fails with a `FactorError`, which has the `factor`.
- **Scaling can stop `relative` from checking anything.** 0.001 scaled by 1000 is 1. A relative limit of 1 accepts any two finite floats of one sign, and one of 2 accepts any two finite floats at all. That isn't an error, so keep the product well under 1, for a plan's default and for each override.
- **`ulps`** goes to the whole number that's nearest to the exact product, and a half goes up. So 3 scaled by 1.5 is 5. But 5 scaled by 1.7 is 8, since that F64 is a little under 17/10.
- **Each scaling rounds.** Relative 0.3 scaled by 3 is 0.8999999999999999, and scaling twice can differ from scaling once by the product. For a series of stages, scale the original each time.
- **A limit that grows too large** isn't an error. `absolute` or `relative` becomes infinite, and `ulps` stops at the largest u64. Each of those accepts any two finite floats.

## Unusual names
This only matters if one of your parts has a name that's empty, or has a dot, a bracket or a star in it.

**A part's name may spell several steps.** One that's a well-formed pattern with no star counts as the steps that it spells, and an empty name counts as no step. So `position`, `**.x` and `position.x` each cover a part named `position.x`, and a part named `[1][2]` inside `m` is located at `m[1][2]`. A report's `path()` still has each name as it was given.

**Any other name, such as `x[*]`, `x[01]` or `x..b`, is one step that can't be written.** Cover it by a place that encloses it. A location that passes through one is refused as a pattern, or means something else. Any other `location()` that isn't empty is a pattern that covers the place that was reported.

## Limits
**Some uses don't compile.**
- You can't compare tuples or Maps. Put their contents in a type of your own.
- You can't compare a `List<F32>` against a `List<F64>`. Widen it first, with `list.map(x => F64(x))`.
- An `Int?` can't be an exact part. Compare it yourself, and call `mismatch` if the sides differ.
- A `Plan` can't be a `const`. Build it in a function.

**A literal list can panic against ranged floats.** A literal list that's compared with a list of ranged floats takes their type, so a value that's out of range panics in your code, before the comparison begins. With `type Mass = F64 where it > 0.0`, comparing a `List<Mass>` with `[x]` panics if x is -0.001. Convert the masses to F64s first.

**A report can name a slight miss ahead of a large one.** Under a plan, the slightest miss of a tolerance that asks for equality outranks a miss by any finite multiple. If the default is absolute 0.001 and `[0]` asks for equality, then [1, 1] against [1.0000000000000002, 1e9] is reported at `[0]`. The tally still counts both failures.

**Depth.** Comparison recurses, and panics if it runs out of stack. A linked list of this many simple nodes works, with or without a plan:

| Kind of build | Each holds the next in a `Box` | Each holds the next in a list |
|-|-:|-:|
| Optimized: a release, `stet build`, `stet test --optimized` | 300,000 | 75,000 |
| Development: `stet build --dev`, `stet run`, `stet test` | 100,000 | 25,000 |
| For a debugger: `stet build --debug` | 50,000 | 20,000 |
| JavaScript and Wasm: `stet test --js`, `stet test --wasm` | 500 | 250 |

Allow fewer if your `pair_parts` needs much stack, or if the comparison is called from deep in a recursion, from another language or in a browser, where the stack may be smaller.

**Shared values.** A `Frozen` is compared, and counted in a tally, once for each path that leads to it. So a tree that shares both children at every level takes time that doubles with its depth.

**Exact parts** are only printed if they're reported, so refusing many large ones takes no longer than passing them. But under a plan, your `pair_parts` goes on being called after a wrong shape is found, so keep the texts that it builds for `mismatch` short.

**Time** is otherwise in proportion to the structure's size. A large plan looks its patterns up, so you can give each of 100,000 measurements its own override. Each place then costs more only for long patterns, or for many that nearly match it with `[*]` in different steps.

## What's proved and what's tested
In short, the verdict on two floats is proved, apart from the accuracy of their ratio. With one tolerance, so are the verdict and the report for every built-in container. Under a plan, the proofs show that one pair at one place is judged by the right tolerance, but what a whole call returns is only tested. So is everything that reads or prints text. Nothing is proved of your own `pair_parts`.

`stet prove` checks the proofs, whose laws are in proved.stet and proofs/. `stet test --scripts` runs the tests, including the examples on this page. The slow model that's mentioned below is tests/trees/model.stet, which is written from the rules alone and is compared with the package on generated trees.

### Two floats
These are proved for all F64s and all F32s, and every tolerance:
- Swapping the sides never changes the verdict, and loosening a tolerance never turns a pass into a failure.
- Equal floats are close, including the two zeros. An infinity matches only itself, and NaN matches only NaN, exactly when that's requested.
- Unequal finite floats pass exactly when their rounded difference or their computed ratio is within its limit, or they're at most `ulps` steps apart, going from each float to the next.
- A report gives the two floats, each on its own side, and those same three distances. For F64s, none of those is within its limit.
- For F64s, a relative limit under 1 never by itself accepts opposite signs, or zero against another number. One of 1 or more accepts any two finite floats of one sign.

These are only tested:
- The computed ratio is the true one or an F64 next to it, so a pair that meets the relative limit always passes. All three measures are checked against exact arithmetic.
- The ratio of unequal floats is never zero, so `Tolerance {}` asks for equality, and a `relative` left at zero accepts nothing more.
- A relative limit of 2 accepts any two finite floats, and one of 1 accepts any two F32s of one sign.
- An F32 that's compared with an F64 is widened.

### Containers and your own types
These are proved with one tolerance. They hold for items of any type, and so for any nesting, unless the comparison panics or never ends:
- A list, a slice, an array or a deque passes exactly when the sizes match and every pair passes.
- If the sizes differ, the report gives both. Otherwise it's about the worst failing pair, and its path begins with that pair's index.
- An optional, a `Box` or a `Frozen` gets the report of what it holds. None matches only none.
- `is_close`, `compare` and `check` agree.

For lists of F64s, it's also proved that swapping the sides never changes the verdict, and that loosening never turns a pass into a failure. One sample variant, which uses `part`, `exact` and `mismatch`, is proved to pass exactly when its cases and parts match. Arrays are proved at a few sample sizes, but they run the same code as slices, which are proved at every size.

Which part of a record or a variant is reported, and under what name, is only tested, by examples and against the slow model.

### Ranking and reports
With one tolerance, it's proved that two discrepancies of any kinds rank in the order given above. For lists of F64s, it's also proved that no pair outranks the report in that order, and so:
- A finite gap is never reported while a finite float is paired with a NaN or an infinity.
- If `absolute` is the only limit, and the report is of a finite gap, raising the limit to that difference makes every pair pass.

It's only tested that a tie goes to the first pair, and that the multiple by which a gap is ranked is never NaN. The same goes for the text of a report and of a location, and for what a failed test shows.

### Comparing under a plan
These are proved for any patterns and names, once they've been read as steps:
- However large the plan, the override that's chosen at a place is the one that the rules above give. It depends only on the steps that lead there, and the same pattern is chosen in any order of the overrides.
- A pair of F64s there gets the verdict that the chosen tolerance alone would give it. It's counted once, for that tolerance and no other.

These are only tested:
- A call reaches every pair, its report has the right floats, location and pattern, and its tally gives the right counts. The location, pattern and tally are checked against the slow model, with the sides both ways round.
- Loosening any of a plan's tolerances never fails another pair, and a plan of equal tolerances agrees with that tolerance alone.
- Just the well-formed texts are accepted as patterns, and no two mean the same. Every text of up to six characters is tried, from one or two characters of each kind.
- A name counts as the steps that it spells, and a reported location covers its place.

### Scaling a tolerance or a plan
These are proved for every tolerance, plan and factor:
- A factor is refused exactly when it's under 1 or isn't finite, and the error gives it.
- `absolute` and `relative` are multiplied by it, and the choice about NaN is kept. No limit is lowered, a zero stays zero, and a factor of 1 changes nothing.
- The largest `ulps` accepts any two finite floats.
- A scaled plan is the same value as a plan that's built from the same patterns with each tolerance scaled, so no comparison can tell them apart. At every place, it chooses the same pattern as the original.

It's only tested, against exact arithmetic, that a scaled `ulps` is the whole number nearest to the product, or else the largest u64. Whole comparisons under a scaled plan are checked against the slow model.

### Time, depth and panics
It's proved of some structures that a comparison takes one pass, judging no more pairs than there are floats on one side. With one tolerance, those are a single float, a list, slice, array or deque of F64s, an F64 inside an optional, a `Box` and a `Frozen`, and the sample variant. Under a plan, it's proved for `tally_under` on a list of F64s. It's also proved that no index, sum or conversion in the package can fail, unless a tally counts past 2^63.

These are only tested:
- Nested containers take one pass too. Each kind is nested 200 deep.
- Each kind of build handles the depths in the table above, and approx.stet gives the same figures (test/depth.sh). A structure that's deep enough still overflows the stack.
- A plan stays quick on deep and wide structures, and with an override for each float (test/speed.sh).
- Only the reported exact part is printed, and a large shared one is refused quickly.

Two things are checked at run time. A limit is checked not to be negative or NaN, wherever your code builds a `Tolerance` from a number that the compiler can't show to be valid. A comparison under a plan checks that it keeps its plan, and leaves only the places that it entered.
