// A program that uses the package twice: to stop an iterative solver, and to check a simulation's
// result against a reference.
import approx { Comparable, Pairs, Tolerance }

// Finds the steady temperatures along a rod whose ends are held at 0 and 100 degrees.
fn settle_rod() -> List<F64> {
  // A relative tolerance alone is no use near zero, so there's an absolute one beside it.
  settled = Tolerance { relative: 1e-9, absolute: 1e-12 }
  var rod: List<F64> = [0.0, 0.0, 0.0, 0.0, 100.0]
  loop {
    var next = copy rod
    for at in 1..rod.size - 1 { next[at] = (rod[at - 1] + rod[at + 1]) / 2.0 }
    if approx.is_close(next, rod, settled) { return next }
    rod = next
  }
}

data Ball { name: Text, position: [F64; 2], velocity: [F64; 2] }

Ball is Comparable {
  fn pair_parts(self, other: Ball, edit pairs: Pairs) {
    pairs.exact("name", @name, other.name)
    pairs.part("position", @position, other.position)
    pairs.part("velocity", @velocity, other.velocity)
  }
}

const gravity = 9.81

// Follows a ball for one second by Euler's method, whose error shrinks with its step.
fn simulate_throw(steps: Int) -> Ball {
  var ball = Ball { name: "red", position: [0.0, 0.0], velocity: [3.0, 10.0] }
  seconds = 1.0 / F64(steps)
  for _ in 0..steps {
    for axis in 0..2 { ball.position[axis] += ball.velocity[axis] * seconds }
    ball.velocity[1] -= gravity * seconds
  }

  ball
}

fn main() {
  temperatures = settle_rod().map(degrees => degrees.to_fixed(3))
  Console.print("The rod settles at {temperatures.join(", ")}")

  reference = Ball {
    name: "red",
    position: [3.0, 10.0 - gravity / 2.0],
    velocity: [3.0, 10.0 - gravity],
  }

  for steps in [10, 10_000] {
    match approx.compare(simulate_throw(steps), reference, Tolerance { relative: 1e-3 }) {
      none => Console.print("{steps} steps: close to the reference")
      some(worst) => Console.print("{steps} steps: differs {worst}")
    }
  }
}
