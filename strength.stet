// How much a relation matters.

// A required relation always holds. Of two preferences, the one with the higher level wins.
pub type Strength = required | preferred(Int)

pub fn Strength.is_stronger_than(self, other: Strength) -> Bool {
  match (self, other) {
    (_, :required) => false
    (:required, :preferred(_)) => true
    (:preferred(level), :preferred(other_level)) => level > other_level
  }
}
