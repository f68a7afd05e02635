// Covers records and variants as a user of the package would.
import approx { Comparable, Discrepancy, Pairs, Step, Tolerance, compare }
import ./support/helpers { report }

const hundredth = Tolerance { absolute: 0.01 }

type Mass = F64 where it > 0.0
type Shape = point | ball(radius: F64) | box(sides: [F32; 3])
data Body { name: Text, mass: Mass, shape: Shape = :point, moons: List<Body> = [] }

Shape is Comparable {
  fn pair_parts(self, other: Shape, edit pairs: Pairs) {
    match (self, other) {
      (:point, :point) => {}
      (:ball(left), :ball(right)) => pairs.part("radius", left, right)
      (:box(left), :box(right)) => pairs.part("sides", left, right)
      else => pairs.mismatch("{self}", "{other}")
    }
  }
}

Body is Comparable {
  fn pair_parts(self, other: Body, edit pairs: Pairs) {
    pairs.part("mass", @mass, other.mass)
    pairs.part("shape", @shape, other.shape)
    pairs.part("moons", @moons, other.moons)
    pairs.exact("name", @name, other.name)
  }
}

fn mars() -> Body {
  phobos = Body { name: "Phobos", mass: 2.0, shape: :box([27.0, 22.0, 18.0]) }
  deimos = Body { name: "Deimos", mass: 1.0 }
  Body { name: "Mars", mass: 100.0, shape: :ball(3390.0), moons: [phobos, deimos] }
}

fn worst_against_mars(body: Body) -> Discrepancy {
  compare(body, mars(), hundredth) else panic("the bodies were close")
}

test "a record passes when all of its parts do" {
  expect compare(Body { ..mars(), mass: 100.005, shape: :ball(3390.005) }, mars(), hundredth)
    is none
}

test "the worst discrepancy is found at any depth, and its location names each part" {
  var body = Body { ..mars(), mass: 101.0 }
  expect worst_against_mars(body).location() == "mass"

  body.moons[0].shape = :box([27.0, 22.0, 20.0])
  worst = worst_against_mars(body)
  expect worst.location() == "moons[0].shape.sides[2]"
  path: List<Step> = [:part("moons"), :item(0), :part("shape"), :part("sides"), :item(2)]
  expect worst.path() == path
}

test "different cases of a variant don't match, which is worse than a NaN" {
  var body = Body { ..mars(), shape: :ball(F64.nan()) }
  body.moons[1].shape = :ball(6.0)
  expect "{worst_against_mars(body)}" == "at moons[1].shape: ball(6) vs point"
}

test "an exact part has to be equal" {
  body = Body { ..mars(), name: "Ares", mass: 1.0 }
  expect "{worst_against_mars(body)}" == "at name: Ares vs Mars"
}

fn nested(depth: Int, innermost_mass: Mass) -> Body {
  var body = Body { name: "moon", mass: innermost_mass }
  for _ in 0..depth { body = Body { name: "moon", mass: 1.0, moons: [body] } }
  body
}

// If any level looked at its parts twice, as by going back to locate a failure, this would take
// 2^500 steps.
test "a deep structure is compared in one pass" {
  expect compare(nested(500, 1.0), nested(500, 1.0), hundredth) is none
  worst = compare(nested(500, 1.0), nested(500, 2.0), hundredth)
  expect worst?.location() == some("moons[0].".repeat(500) + "mass")
}

// This hands its sequences straight on, so they meet a Pairs that may already hold a discrepancy.
data Series { label: Text, samples: List<F64>, backlog: Deque<F64>, peak: F64?, is_open: Bool }

Series is Comparable {
  fn pair_parts(self, other: Series, edit pairs: Pairs) {
    pairs.part("peak", @peak, other.peak)
    @samples.pair_parts(other.samples, edit pairs)
    @backlog.pair_parts(other.backlog, edit pairs)
    pairs.exact("label", @label, other.label)
    if @is_open != other.is_open { pairs.mismatch("open: {@is_open}", "{other.is_open}") }
  }
}

test "of several wrong shapes, the first that's compared is reported, whatever their kinds" {
  plain = Series { label: "a", samples: [], backlog: Deque(), peak: none, is_open: false }
  var series = Series {
    label: "b",
    samples: [1.0],
    backlog: Deque.of([1.0, 2.0]),
    peak: 1.0,
    is_open: true,
  }

  expect report(series, plain, hundredth) == "at peak: a value vs none"
  series.peak = none
  expect report(series, plain, hundredth) == "1 item vs 0"
  series.samples.clear()
  expect report(series, plain, hundredth) == "2 items vs 0"
  series.backlog.clear()
  expect report(series, plain, hundredth) == "at label: b vs a"
  series.label = "a"
  expect report(series, plain, hundredth) == "open: true vs false"
  series.is_open = false
  expect report(series, plain, hundredth) == "close"
}

test "a milder discrepancy in a later part doesn't replace a worse one" {
  plain = Series { label: "a", samples: [0.0], backlog: Deque.of([0.0]), peak: 0.0, is_open: false }
  series = Series { ..plain, peak: 3.0, samples: [2.0], backlog: Deque.of([1.0]) }
  expect compare(series, plain, hundredth)?.location() == "peak"
}
