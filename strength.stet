// How much a relation matters.

// A required relation always holds. Of two preferences, the one with the higher level wins.
pub type Strength = required | preferred(Int)

// A strength as a number, for claims. None is less than any strength.
pub spec fn rank_of(strength: Strength?) -> Int {
  match strength {
    none => -(1 << 64)
    some(:preferred(level)) => level
    some(:required) => 1 << 64
  }
}

pub fn Strength.is_stronger_than(self, other: Strength) -> Bool {
  claim result == (rank_of(self) > rank_of(other))

  match (self, other) {
    (_, :required) => false
    (:required, :preferred(_)) => true
    (:preferred(level), :preferred(other_level)) => level > other_level
  }
}
