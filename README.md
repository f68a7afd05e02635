# approx
Approximate equality for floats, and for structures that contain them, in Stet. Use it to check results against references, or to decide when a solver should stop. A failed comparison reports the worst discrepancy and where it lies.

Add it to your project with `stet add PATH/TO/THIS/FOLDER local/approx`. Then:

```stet
import local/approx { Comparable, Pairs, Tolerance }

test "floats and sequences" {
  tolerance = Tolerance { relative: 1e-9, absolute: 1e-12 }
  expect approx.is_close(0.1 + 0.2, 0.3, tolerance)
  approx.check([1.0, 1e-15], [1.0, 0.0], tolerance)  // A discrepancy would fail the test.

  worst = approx.compare([1.0, 2.0, 3.0], [1.1, 4.0, 3.0], tolerance) else panic("they differ")
  expect "{worst}" == "at [1]: 2 vs 4 (absolute 2, relative 0.5, ulps 4503599627370496)"
}
```

| Call | What it does |
|-|-|
| `is_close(left, right, tolerance)` | Returns the verdict. |
| `compare(left, right, tolerance)` | Returns the worst `Discrepancy`, or none if the values are close. |
| `check(left, right, tolerance)` | Fails with the worst `Discrepancy`, if there is one. |

They take F64s and F32s, any nesting of lists, slices, arrays, deques, optionals, `Box` and `Frozen`, and your own types. Each makes one pass over the values. demo/main.stet is a whole program, with a solver and a simulation.

## Tolerances
Two finite floats are close if they meet **any one** of the limits. Each is zero unless you set it, so `Tolerance {}` asks for equality.

| Field | Met when |
|-|-|
| `absolute` | `\|left - right\|` is at most this |
| `relative` | `\|left - right\| / max(\|left\|, \|right\|)` is at most this |
| `ulps` | they're at most this many units in the last place apart, so 1 accepts neighbors. F32s are counted in F32s |

- The two zeros are equal. An infinity matches only itself, whatever the limits. NaN matches nothing, unless you set `nan_matches_nan: true`, and then it matches only NaN.
- **Closeness isn't transitive.** Within 1.0, 0 is close to 1 and 1 is close to 2, but 0 isn't close to 2. So don't sort, group or deduplicate by it. For the same reason, a solver whose steps are each close to the last can still be far from its answer.
- Any number but zero is at a relative distance of 1 from zero, so set `absolute` too if a result may be zero.
- The difference and the ratio are rounded to F64s before they meet their limits. The ratio is right even where the difference overflows.
- A limit can be infinite, but a negative or NaN one panics. For one that comes from input, `approx.Margin.of(x)` returns none instead.

## Your own types
Write a function that pairs up corresponding parts and names them.

```stet
type Shape = point | ball(radius: F64)
data Body { name: Text, position: [F64; 3], shape: Shape }

Body is Comparable {
  fn pair_parts(self, other: Body, edit pairs: Pairs) {
    pairs.exact("name", @name, other.name)  // This part has to be equal.
    pairs.part("position", @position, other.position)
    pairs.part("shape", @shape, other.shape)
  }
}

Shape is Comparable {
  fn pair_parts(self, other: Shape, edit pairs: Pairs) {
    match (self, other) {
      (:point, :point) => {}
      (:ball(left), :ball(right)) => pairs.part("radius", left, right)
      else => pairs.mismatch("{self}", "{other}")  // They're different cases.
    }
  }
}

test "records and variants" {
  earth = Body { name: "Earth", position: [1.0, 0.0, 0.0], shape: :ball(6371.0) }
  swollen = Body { ..earth, shape: :ball(6400.0) }
  worst = approx.compare([earth], [swollen], Tolerance { relative: 1e-3 })
  expect worst?.location() == "[0].shape.radius"
}
```

A part that your function leaves out isn't compared, and the sides can only be swapped if it treats them alike. Write `pub Body is Comparable` if other modules compare Bodies.

## The report
A `Discrepancy` prints as one line. `location()` says where it is as text, and `path()` as a list of `:part(name)` and `:item(index)` steps, with indexes from 0. Its `difference` is one of these, from the worst to the mildest:

1. `:sizes(left, right)` or `:mismatch(left, right)`: the shapes differ, or an exact part does. The items of sequences of different sizes aren't compared.
2. `:not_finite(left, right)`: an infinity or a NaN has no match.
3. `:too_far(left, right, gap)`: finite floats meet no limit, and `gap` has their distance by each measure. The worst of these is the one that would need the whole tolerance multiplied by the most to pass. Ties go to the larger absolute difference, which also decides when every limit is zero. A difference that overflows counts as infinite.

Any tie that's left goes to the first pair that was compared.

## What's proved
The laws are in proved.stet. For all F64s and all F32s, and every tolerance:
- Swapping the sides never changes the verdict, and loosening a tolerance never turns a pass into a failure.
- Equal floats are close, including the two zeros. An infinity matches only itself, and NaN matches only NaN, exactly when that's requested.
- Finite floats pass exactly when they'd pass under one of the three limits alone.

For F64s whose difference doesn't overflow, the absolute and relative limits mean what the table says.

For structures:
- A list of F64s, or a list of such lists, passes exactly when the sizes match and every pair passes. The same is proved of one sample variant that uses `part`, `exact` and `mismatch`.
- For lists of F64s, swapping and loosening are as safe as for single floats. If the sizes match, the report leads to the pair that it describes, and no other pair ranks above it.

No index, sum or conversion in the package can fail. A structure that's nested deeply enough can still overflow the stack.

## What's only tested
- Counting units in the last place, and the ratio where the difference overflows. All three measures of F64s are checked against big integers. F32s are checked by stepping from one to the next, and by examples.
- That the ranking is the one described above, and reports on nested structures. Both are checked against a slow model on generated trees, apart from ranking by `ulps`, which has examples.
- The other containers, the text of a report, and taking one pass.
