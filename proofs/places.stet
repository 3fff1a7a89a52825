// Why the first place that isn't passed over has the cheapest output.

part of ranking

spec fn Ranking.output_at(self, at: Int) -> Variable? {
  if @places.entries().get(at) is some(place) { place.key.2 } else { none }
}

// Whether this is the cheapest contender, or is none because there isn't one.
spec fn Ranking.is_easiest(self, easiest: Variable?, current: Variable?) -> Bool {
  opaque
  (if easiest is some(output) { @is_contender(output, current) } else { true })
    and every other: Variable {
      if @is_contender(other, current) {
        easiest is some(output) and @beats(output, other, current)
      }
    }
}

proof fn has_a_place(ranking: Ranking, output: Variable) {
  require ranking.is_contender(output, none)

  spec all = ranking.places.entries()
  claim any i in 0..all.size { all[i].key.2 == output }
}

proof fn is_in_order(ranking: Ranking, i: Int, j: Int) {
  spec all = ranking.places.entries()

  require 0 <= i <= j < all.size

  claim all[i].key.0 <= all[j].key.0
}

proof fn coming_first(ranking: Ranking, at: Int, current: Variable?) {
  spec all = ranking.places.entries()

  require 0 <= at <= all.size, every i in 0..at { ranking.output_at(i) == current }
  require at == all.size or ranking.output_at(at) != current

  claim ranking.is_easiest(ranking.output_at(at), current)

  prove every j in at..all.size { all[at].key.0 <= all[j].key.0 } by { is_in_order(ranking, at, j) }

  // Each contender has a place, which can't be among those that were passed over.
  prove every other: Variable {
    if ranking.is_contender(other, current) {
      at < all.size and ranking.beats(all[at].key.2, other, current)
    }
  } by {
    if ranking.is_contender(other, current) { has_a_place(ranking, other) }
  }
}
