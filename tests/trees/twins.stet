// Describes two trees at once. Tests generate these, the model reads them, and tree.stet grows them
// for the package to compare.

// Two trees that are generated together, since two that were generated apart would seldom have the
// same shape.
pub type Twins =
  | leaves(Sample, Sample)
  | rows(List<Twins>)
  | forks(List<Twins>, Sample?, Sample?)
  | named(Name, Twins)
  | uneven_rows(List<Twins>)
  | different_cases

// A part's name, and the steps that it counts as, each as it prints. A space stands between two.
pub table Name | given: Str               | steps: Str               | can_be_written: Bool {
  plain        | "leaf"                   | ".leaf"                  | true
  empty        | ""                       | ""                       | true
  dotted       | "row.leaf"               | ".row .leaf"             | true
  indexed      | "row[0]"                 | ".row [0]"               | true
  indexes      | "[1][0]"                 | "[1] [0]"                | true
  index_first  | "[0].leaf"               | "[0] .leaf"              | true
  huge         | "[18446744073709551616]" | "[18446744073709551616]" | true
  huger        | "[18446744073709551617]" | "[18446744073709551617]" | true
  starred      | "row[*]"                 | ".row[*]"                | false
  anywhere     | "**.leaf"                | ".**.leaf"               | false
  malformed    | "[00].leaf"              | ".[00].leaf"             | false
}

// With few values, many pairs pass and many failures tie.
pub table Sample | number: F64 {
  zero           | 0.0
  negative_zero  | -0.0
  one            | 1.0
  just_over_one  | 1.0 + 3.0 * F64.epsilon()
  over_one       | 1.25
  negative       | -1.0
  hundred        | 100.0
  over_hundred   | 101.0
  infinite       | F64.infinity()
  undefined      | F64.nan()
}

// With the same shapes and finite floats, so that a finite gap is what's reported.
pub fn tamed(twins: [Twins]) -> List<Twins> {
  twins.map(one => match one {
    :leaves(left, right) if left.number.is_finite() and right.number.is_finite() =>
      Twins.leaves(left, right)
    :rows(inner) | :uneven_rows(inner) => :rows(tamed(inner))
    :forks(inner, _, _) => :forks(tamed(inner), :one, :over_one)
    :named(name, inner) => :named(name, tamed([copy inner])[0])
    else => :leaves(:hundred, :over_hundred)
  })
}
