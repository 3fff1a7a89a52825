// How much a relation matters.

// A required relation always holds. Of two preferences, the one with the higher level wins.
pub type Strength = required | preferred(Int)

pub fn Strength.is_stronger_than(self, other: Strength) -> Bool { @rank() > other.rank() }

// A key that sorts strengths from the weakest to the strongest.
pub fn Strength.rank(self) -> (Bool, Int) {
  match self {
    :preferred(level) => (false, level)
    :required => (true, 0)
  }
}
