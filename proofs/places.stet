// Why the first place that isn't passed over has the cheapest output.

part of lineup

spec fn Lineup.output_at(self, at: Int) -> Variable? {
  if @places.entries().get(at) is some(place) { place.key.2 } else { none }
}

// Whether this is the cheapest contender, or is none because there isn't one.
spec fn Lineup.is_easiest(self, easiest: Variable?, current: Variable?) -> Bool {
  opaque
  (if easiest is some(output) { @is_contender(output, current) } else { true })
    and every other: Variable {
      if @is_contender(other, current) {
        easiest is some(output) and @beats(output, other, current)
      }
    }
}

proof fn is_in_order(lineup: Lineup, i: Int, j: Int) {
  spec all = lineup.places.entries()

  require 0 <= i <= j < all.size

  claim all[i].key.0 <= all[j].key.0
}

proof fn coming_first(lineup: Lineup, at: Int, current: Variable?) {
  spec all = lineup.places.entries()

  require 0 <= at <= all.size, every i in 0..at { lineup.output_at(i) == current }
  require at == all.size or lineup.output_at(at) != current

  claim lineup.is_easiest(lineup.output_at(at), current)

  prove every j in at..all.size { all[at].key.0 <= all[j].key.0 } by { is_in_order(lineup, at, j) }

  // Each contender has a place, which can't be among those that were passed over.
  prove every other: Variable {
    if lineup.is_contender(other, current) {
      at < all.size and lineup.beats(all[at].key.2, other, current)
    }
  }
}
