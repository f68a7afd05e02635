// Records such as a user would write, for the tests in more than one file.
import approx { Comparable, Pairs }

pub data Grain { name: Text = "dust", position: [F64; 3], mass: F64 }

pub Grain is Comparable {
  fn pair_parts(self, other: Grain, edit pairs: Pairs) {
    pairs.exact("name", @name, other.name)
    pairs.part("position", @position, other.position)
    pairs.part("mass", @mass, other.mass)
  }
}

pub fn grains(position: [F64; 3], mass: F64) -> List<Grain> { [Grain { position, mass }] }

// A record with one part, whose name comes from data, as it would for the entries of a map.
pub data Named<T> { name: Text, inner: T }

pub Named<T: Comparable> is Comparable {
  fn pair_parts(self, other: Named<T>, edit pairs: Pairs) { pairs.part(@name, @inner, other.inner) }
}

pub fn named<T>(name: Str, take inner: T) -> Named<T> { Named { name, inner } }
