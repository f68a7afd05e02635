// The program that test/large.sh builds and runs. It panics at a wrong answer.
import approx { Plan, Tolerance }
import ./chains { chain }

fn confirm(what: Str, holds: Bool) {
  if not holds { panic("wrong: {what}") }
}

fn main() {
  exact = Tolerance {}
  loose = Tolerance { absolute: 0.5 }

  depth = 300_000
  alone = approx.compare(chain(depth, 1.0), chain(depth, 0.0), exact)
  confirm("a deep list", alone?.path().size == depth)

  by_name = Plan(exact, [("**.mass", loose), ("**.next.mass", loose)])
  (worst, tally) = approx.tally_under(chain(depth, 1.0), chain(depth, 0.0), by_name)
  confirm("a deep report", worst?.path().size == depth and worst?.pattern() == "**.next.mass")
  confirm("a deep tally", tally.map(count => count.failed) == [0, 1, depth - 1])

  // Enough overrides to be sorted into branches, and all but their first steps are the same.
  deepest = worst?.location() else panic("the lists were close")
  long = Plan(exact, List.filled_by(20, at => ("[{at}].{deepest}", loose)))
  found = approx.compare_under([chain(depth, 1.0)], [chain(depth, 0.0)], long)
  confirm("a long pattern", found?.location() == "[0].{deepest.trim_prefix("next.")}")

  rising = List.filled_by(5_000_000, at => F64(at))
  zeros = List.filled(rising.size, 0.0)
  (_, wide) = approx.tally_under(rising, zeros, Plan(exact, [("[*]", loose), ("[0]", exact)]))
  confirm("a wide tally", wide.map(count => count.judged) == [0, rising.size - 1, 1])

  many = Plan(exact, List.filled_by(200_000, at => ("[{at}]", loose)))
  confirm("many overrides", approx.is_close_under([0.0, 0.0], [0.5, 0.5], many))

  (_, scaled) = approx.tally_under([0.0, 0.0], [1.0, 1.5], many.scaled(2.0))
  confirm(
    "many scaled overrides",
    scaled.size == 200_001 and scaled.sum(count => count.failed) == 1,
  )
}
