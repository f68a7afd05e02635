# Reviews

## 2027-01-06, at 8d7c3e7
**No bug found.**

Tried from a project that imports the package:
- 100,000 random comparisons against a separate model in exact fractions, each with one tolerance, under a scaled plan, and swapped. They mixed F64s, F32s, NaNs, infinities, subnormals, overflow, ties, wrong shapes, exact parts and up to eight overrides. Every verdict, location, pattern and tally agreed.
- An F32 against a literal or an F64, on either side; odd part names; a limit of -0.0; and README.md's four examples.
- Lists and deques of 5,000,000 failing items, a linked list of 300,000 nodes, and lists, deques, arrays, optionals and Frozens nested 20,000 to 100,000 deep. Each took under half a second, with or without a plan.

### For the owner to decide
Each of these follows README.md or NOTES.md, but could hurt a user. The first two can let a wrong result pass.
1. **A location that's copied from a report can be a pattern that matches nothing.** Take a part named `a.b` or `x[0]`, as a user's own matrix type might name its cells. In a list of one record, 1 against 1.5 is reported at `[0].x[0]`. A plan with a default of absolute 1 accepts that text as an override that asks for equality, and then passes the pair. Only a zero in the tally shows it.
2. **Scaling can turn a relative limit off.** Relative 1e-3 scaled by 1000 is 1, which accepts any two finite floats of the same sign, such as 1 and 1e300.
3. **Shared values take exponential time.** A tree that shares both Frozen children at each of 29 levels took 81 s, and 160 s under a plan.
4. **An override for each item takes quadratic time.** A list with an override for each index took 0.3 s at 10,000 items, 9 s at 40,000 and 87 s at 100,000.
5. **A deep structure panics, and sooner in a development build.** A linked list of 400,000 nodes overflows after `stet build`. One of 300,000, which README.md gives for a built program, overflows under `stet run`. After `stet build --dev`, 150,000 work and 200,000 don't.
6. **The report can name a slight miss ahead of a large one.** With a default of absolute 1e-3 and equality at `[0]`, [1, 1] against [1.0000000000000002, 1e9] reports `[0]`. A difference that overflows does the same: with a default of absolute 1 and absolute 1e308 at `[0]`, [1e308, 0] against [-1e308, 1e6] reports `[0]`, which misses by 2 times, and not `[1]`, which misses by a million.
7. **A decimal factor can scale to less than it reads.** 10 last places scaled by 1.15 are 11, though 11.5 would go up, while 5 scaled by 1.1 are 6. Relative 0.3 scaled by 3 refuses 1 against 10, which relative 0.9 accepts.

## 2027-01-06, at ab74fa1
**One bug, of speed.** No wrong verdict, report or tally was found.

### Bug: a shared exact part that differs takes minutes to refuse
**Input.** Two lists of 60,000 bodies, in a program built by `stet build`. On each side, all the bodies share one mesh of 100,000 Ints, and the two meshes differ in their first item.

```stet
data Body { mesh: Frozen<List<Int>>, x: F64 }

Body is Comparable {
  fn pair_parts(self, other: Body, edit pairs: Pairs) {
    pairs.exact("mesh", @mesh, other.mesh)
    pairs.part("x", @x, other.x)
  }
}

fn main() {
  mesh = List.filled_by(100_000, i => i)
  var other = copy mesh
  other[0] = 1
  left = List.filled(60_000, Body { mesh: Frozen.of(mesh), x: 0.0 })
  right = List.filled(60_000, Body { mesh: Frozen.of(other), x: 0.0 })
  Console.print("{approx.is_close(left, right, Tolerance {})}")
}
```

**The right answer** is false, within seconds. README.md says that a Frozen is compared once for each path to it, but that doesn't account for the time. With equal meshes, where every item has to be read on every path, the call takes 2.3 s. Here the first item settles each `==`.

**What it did.** It returned false after 126 s, so a test that passes in seconds seems to hang once it fails. With 1,000 bodies, `compare` and `tally_under` each took 2 s, and 9 s after `stet build --dev`.

### What else was tried
The project's own tests pass with `--js`, `--wasm` and `--optimized`, and `stet release` passes. The rest was tried from a project that imports the package:
- 5,000 random trees, up to nine deep, with one planted miss and an override for every leaf's location. Names had spaces, digits, control characters and lookalike Unicode. Each report and tally was the planted one, and scaling flipped the verdict at exactly the right factor.
- Generic, `unique` and borrowing types, ranged floats, and a comparison under one plan inside another's `pair_parts`.
- A tolerance read from JSON, factors at the edges of their range, and a failed `check` in `main`.
- A linked list of 300,000 nodes in tasks, in parallel loops, on other threads and in `tasks.isolated`. README.md's depths for tests and for nodes held in lists were met too.
- A boxed array of 6,000,000 floats, optional 1000 by 1000 arrays, a type with 2,000,000 named parts, a variant 200,000 deep, and an exact part of 5,000,000 Ints. Each comparison took under a second.

### For the owner to decide
These are in addition to the seven above.
1. **JavaScript and Wasm allow far less depth than is documented.** Under `stet test --js`, a linked list of 1,000 nodes works and one of 2,000 panics. Under `--wasm`, 1,000 panic under a plan. README.md only says that the limit depends on the build, and approx.stet warns of "over 50,000 levels".
2. **A list of ranged floats can panic against a literal list.** With `type Mass = F64 where it > 0.0`, comparing a `List<Mass>` with `[x]` panics in the caller if x is -0.001, on either side. The language reads the literal as Masses. A lone Mass against x gets its verdict.
3. **Some ordinary uses don't compile:** a `const` Plan, a `List<F32>` against a `List<F64>` of references, a tuple or a Map of floats, and an `Int?` as an exact part. README.md promises none of them, and doesn't warn of them.
