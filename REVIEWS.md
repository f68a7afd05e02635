# Reviews

## 2027-01-06, at 8d7c3e7
**No bug found.**

Tried from a project that imports the package:
- 100,000 random comparisons against a separate model in exact fractions, each with one tolerance, under a scaled plan, and swapped. They mixed F64s, F32s, NaNs, infinities, subnormals, overflow, ties, wrong shapes, exact parts and up to eight overrides. Every verdict, location, pattern and tally agreed.
- An F32 against a literal or an F64, on either side; odd part names; a limit of -0.0; and README.md's four examples.
- Lists and deques of 5,000,000 failing items, a linked list of 300,000 nodes, and lists, deques, arrays, optionals and Frozens nested 20,000 to 100,000 deep. Each took under half a second, with or without a plan.

### For the owner to decide
Each of these follows README.md or NOTES.md, but could hurt a user. The first two can let a wrong result pass.
1. **A location that's copied from a report can be a pattern that matches nothing.** Take a part named `a.b` or `x[0]`, as a user's own matrix type might name its cells. In a list of one record, 1 against 1.5 is reported at `[0].x[0]`. A plan with a default of absolute 1 accepts that text as an override that asks for equality, and then passes the pair. Only a zero in the tally shows it.
2. **Scaling can turn a relative limit off.** Relative 1e-3 scaled by 1000 is 1, which accepts any two finite floats of the same sign, such as 1 and 1e300.
3. **Shared values take exponential time.** A tree that shares both Frozen children at each of 29 levels took 81 s, and 160 s under a plan.
4. **An override for each item takes quadratic time.** A list with an override for each index took 0.3 s at 10,000 items, 9 s at 40,000 and 87 s at 100,000.
5. **A deep structure panics, and sooner in a development build.** A linked list of 400,000 nodes overflows after `stet build`. One of 300,000, which README.md gives for a built program, overflows under `stet run`. After `stet build --dev`, 150,000 work and 200,000 don't.
6. **The report can name a slight miss ahead of a large one.** With a default of absolute 1e-3 and equality at `[0]`, [1, 1] against [1.0000000000000002, 1e9] reports `[0]`. A difference that overflows does the same: with a default of absolute 1 and absolute 1e308 at `[0]`, [1e308, 0] against [-1e308, 1e6] reports `[0]`, which misses by 2 times, and not `[1]`, which misses by a million.
7. **A decimal factor can scale to less than it reads.** 10 last places scaled by 1.15 are 11, though 11.5 would go up, while 5 scaled by 1.1 are 6. Relative 0.3 scaled by 3 refuses 1 against 10, which relative 0.9 accepts.
