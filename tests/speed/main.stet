// The program that test/speed.sh builds and runs, once for each case. It panics at a wrong answer.
import approx { Comparable, Count, Pairs, Plan, Tolerance }
import /tests/support/chains { chain }

const exact = Tolerance {}
const half = Tolerance { absolute: 0.5 }

fn confirm(what: Str, holds: Bool) {
  if not holds { panic("wrong: {what}") }
}

fn scores(tally: [Count]) -> List<(Int, Int)> { tally.map(count => (count.judged, count.failed)) }

data Body { mesh: Frozen<List<Int>>, x: F64 = 0.0 }

Body is Comparable {
  fn pair_parts(self, other: Body, edit pairs: Pairs) {
    pairs.exact("mesh", @mesh, other.mesh)
    pairs.part("x", @x, other.x)
  }
}

fn shared_mesh() {
  mesh = List.filled_by(100_000, at => at)
  var spoiled = copy mesh
  spoiled[0] = 1
  left = List.filled(60_000, Body { mesh: Frozen.of(mesh) })
  right = List.filled(60_000, Body { mesh: Frozen.of(spoiled) })
  expected = "at [0].mesh: {mesh} vs {spoiled}"

  confirm("the verdict", not approx.is_close(left, right, exact))
  confirm("the report", approx.compare(left, right, exact).map(found => "{found}") == expected)

  plan = Plan(exact, [("[*].x", exact)])
  (worst, tally) = approx.tally_under(left, right, plan)
  confirm("the verdict under a plan", not approx.is_close_under(left, right, plan))
  confirm("the report under a plan", worst.map(found => "{found}") == expected)
  confirm("the tally", scores(tally) == [(0, 0), (60_000, 0)])
}

const size = 100_000
const miss = "0 vs 1 (absolute 1, relative 1, ulps 4607182418800017408)"

fn measurements() -> List<F64> {
  List.filled_by(size, at => if at == 7777 { 1.0 } else { 0.25 })
}

// The scores of an override for each of the measurements.
fn own_scores() -> List<(Int, Int)> { List.filled_by(size, at => (1, Int(at == 7777))) }

fn each_index() {
  plan = Plan(exact, List.filled_by(size, at => ("[{at}]", half)))
  (worst, tally) = approx.tally_under(List.filled(size, 0.0), measurements(), plan)

  confirm("the report", worst.map(found => "{found}") == "at [7777]: {miss} under [7777]")
  confirm("the tally", scores(tally) == [(0, 0)].list() + own_scores())
}

data Grain { mass: F64, position: [F64; 3] = [0.0; 3] }

Grain is Comparable {
  fn pair_parts(self, other: Grain, edit pairs: Pairs) {
    pairs.part("mass", @mass, other.mass)
    pairs.part("position", @position, other.position)
  }
}

fn each_record() {
  general = [(Text("**.mass"), exact), (Text("[*].position"), exact)]
  plan = Plan(exact, List.filled_by(size, at => ("[{at}].mass", half)) + general)
  grains = measurements().map(mass => Grain { mass })
  (worst, tally) = approx.tally_under(List.filled(size, Grain { mass: 0.0 }), grains, plan)

  confirm("the report", worst.map(found => "{found}") == "at [7777].mass: {miss} under [7777].mass")
  confirm("the tally", scores(tally) == [(0, 0)].list() + own_scores() + [(0, 0), (3 * size, 0)])
}

type Table = cell | rows(List<Table>) | fields(List<Table>)

Table is Comparable {
  fn pair_parts(self, _other: Table, edit pairs: Pairs) {
    match self {
      :cell => 0.0.pair_parts(0.25, edit pairs)
      :rows(rows) => rows.pair_parts(rows, edit pairs)
      :fields(fields) => for at, field in fields { pairs.part("f{at}", field, field) }
    }
  }
}

// Returns a table with that many entries at each level, and the steps to each of its cells.
// allow(may-not-terminate): each call has one level fewer, and a layout has at most eight.
fn table_of(widths: [Int], has_names: Bool) -> (Table, List<Text>) {
  width = widths.first() else return (:cell, [""])
  (inner, tails) = table_of(widths[1..], has_names)
  entries = List.filled(width, inner)
  heads = List.filled_by(width, at => if has_names { ".f{at}" } else { "[{at}]" })
  table = if has_names { Table.fields(entries) } else { Table.rows(entries) }
  (table, heads.flat_map(head => tails.map(tail => head + tail)))
}

// Wherever the patterns differ, and however they begin and end, each cell has to find its own.
fn every_layout(start: Str) {
  layouts: List<List<Int>> = [
    [65_536],
    [65_536, 1, 1],
    [1, 1, 65_536],
    [256, 256],
    List.filled(8, 4),
  ]
  for widths in layouts {
    for has_names in [false, true] {
      (table, cells) = table_of(widths, has_names)
      plan = Plan(exact, cells.map(cell => ("{start}{cell}", half)))
      (worst, tally) = approx.tally_under([table], [table], plan)
      confirm("{widths}", worst is none and tally[1..].all(count => count.judged == 1))
    }
  }
}

const depth = 300_000

fn deep_list() {
  alone = approx.compare(chain(depth, 1.0), chain(depth, 0.0), exact)
  confirm("a deep list", alone?.path().size == depth)

  by_name = Plan(exact, [("**.mass", half), ("**.next.mass", half)])
  (worst, tally) = approx.tally_under(chain(depth, 1.0), chain(depth, 0.0), by_name)
  confirm("a deep report", worst?.path().size == depth and worst?.pattern() == "**.next.mass")
  confirm("a deep tally", tally.map(count => count.failed) == [0, 1, depth - 1])
}

// Enough overrides to be sorted into branches, and all but their first steps are the same.
fn long_patterns() {
  worst = approx.compare_under(chain(depth, 1.0), chain(depth, 0.0), Plan(exact, []))
  deepest = worst?.location() else panic("the lists were close")
  long = Plan(exact, List.filled_by(20, at => ("[{at}].{deepest}", half)))
  found = approx.compare_under([chain(depth, 1.0)], [chain(depth, 0.0)], long)
  confirm("a long pattern", found?.location() == "[0].{deepest.trim_prefix("next.")}")
}

fn wide_list() {
  rising = List.filled_by(5_000_000, at => F64(at))
  zeros = List.filled(rising.size, 0.0)
  (_, wide) = approx.tally_under(rising, zeros, Plan(exact, [("[*]", half), ("[0]", exact)]))
  confirm("a wide tally", wide.map(count => count.judged) == [0, rising.size - 1, 1])
}

fn many_overrides() {
  many = Plan(exact, List.filled_by(200_000, at => ("[{at}]", half)))
  confirm("many overrides", approx.is_close_under([0.0, 0.0], [0.5, 0.5], many))

  (_, scaled) = approx.tally_under([0.0, 0.0], [1.0, 1.5], many.scaled(2.0))
  confirm(
    "many scaled overrides",
    scaled.size == 200_001 and scaled.sum(count => count.failed) == 1,
  )
}

fn main() {
  [name] = Env.args() else panic("name one case")
  match "{name}" {
    "shared_mesh" => shared_mesh()
    "each_index" => each_index()
    "each_record" => each_record()
    "by_index" => every_layout("[0]")
    "by_any_index" => every_layout("[*]")
    "from_anywhere" => every_layout("**")
    "deep_list" => deep_list()
    "long_patterns" => long_patterns()
    "wide_list" => wide_list()
    "many_overrides" => many_overrides()
    else => panic("there's no such case")
  }
}
