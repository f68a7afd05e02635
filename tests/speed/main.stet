// The program that test/speed.sh builds and runs, once for each case. It panics at a wrong answer.
import approx { Comparable, Count, Pairs, Plan, Step, Tolerance }

fn confirm(what: Str, holds: Bool) {
  if not holds { panic("wrong: {what}") }
}

fn scores(tally: [Count]) -> List<(Int, Int)> { tally.map(count => (count.judged, count.failed)) }

data Body { mesh: Frozen<List<Int>>, x: F64 = 0.0 }

Body is Comparable {
  fn pair_parts(self, other: Body, edit pairs: Pairs) {
    pairs.exact("mesh", @mesh, other.mesh)
    pairs.part("x", @x, other.x)
  }
}

fn shared_mesh() {
  mesh = List.filled_by(100_000, at => at)
  var spoiled = copy mesh
  spoiled[0] = 1
  left = List.filled(60_000, Body { mesh: Frozen.of(mesh) })
  right = List.filled(60_000, Body { mesh: Frozen.of(spoiled) })
  expected = "at [0].mesh: {mesh} vs {spoiled}"

  confirm("the verdict", not approx.is_close(left, right, Tolerance {}))
  confirm(
    "the report",
    approx.compare(left, right, Tolerance {}).map(found => "{found}") == expected,
  )

  plan = Plan(Tolerance {}, [("[*].x", Tolerance {})])
  (worst, tally) = approx.tally_under(left, right, plan)
  confirm("the verdict under a plan", not approx.is_close_under(left, right, plan))
  confirm("the report under a plan", worst.map(found => "{found}") == expected)
  confirm("the tally", scores(tally) == [(0, 0), (60_000, 0)])
}

fn main() {
  [name] = Env.args() else panic("name one case")
  match "{name}" {
    "shared_mesh" => shared_mesh()
    else => panic("there's no such case")
  }
}
