// Why a preference that's outranked stays so when the others are rearranged. Each argument counts:
// relations that can compute only some set of variables, and are as many as those, leave none of
// them to spare.

part revival

import ../graph { Draft, Relation, Variable }
import ./soundness {
  Fence, are_held, costs_at_least, is_inside, is_lost, is_outranked, is_sound, is_won, price_of,
  sound_at, sound_for,
}
import ../strength { Strength, rank_of }

spec fn members(variables: [Variable]) -> [Variable] {
  claim result.all_distinct(variable => variable)
  claim every variable: Variable { result.has(variable) == variables.has(variable) }

  last = variables.last() else return []
  earlier = members(variables[..variables.size - 1])
  if earlier.has(last) { earlier } else { earlier + [last] }
}

// If each of some variables leads to a different one of them, each is led to.
pub proof fn none_to_spare(variables: [Variable], to: fn(Variable) -> Variable) {
  require every variable in variables { variables.has(to(variable)) }
  require every one in variables {
    every other in variables {
      if to(one) == to(other) { one == other }
    }
  }

  claim every variable in variables {
    any from in variables { to(from) == variable }
  }

  prove every variable in members(variables) { variables.has(variable) }

  pigeonhole(members(variables), variable => to(variable), members(variables))
}

// The variables whose walkabout strength is at least this.
pub spec fn priced_from(draft: Draft, rank: Int) -> [Variable] {
  opaque

  claim if rank > rank_of(none) {
    every variable: Variable { result.has(variable) == (price_of(draft, variable) >= rank) }
  }

  draft.variables().filter(variable => price_of(draft, variable) >= rank)
}

// Walkabout strengths mean what they say.
pub proof fn prices_hold(draft: Draft, rank: Int) {
  require is_sound(draft), rank > rank_of(none)
  claim are_held(draft, priced_from(draft, rank), rank)
}

pub proof fn outranked_by_price(draft: Draft, relation: Relation) {
  require is_sound(draft),
    draft.has(relation),
    costs_at_least(draft, relation, draft.rank(relation))
  claim is_outranked(draft, relation)

  prices_hold(draft, draft.rank(relation))
}

// What a variable's writer computes afterward. If that was given up, the winner stands in for it.
spec fn heir(before: Draft, after: Draft, winner: Relation, variable: Variable) -> Variable {
  writer = before.source_of(variable).writer else return variable
  after.output_of(writer) else after.output_of(winner) else variable
}

spec fn loses_a_writer(before: Draft, after: Draft, held: [Variable]) -> Bool {
  any variable in held {
    before.source_of(variable).writer is some(writer) and is_lost(before, after, writer)
  }
}

spec fn is_a_win(before: Draft, after: Draft, winner: Relation) -> Bool {
  is_sound(before)
    and is_sound(after)
    and after.has_constraints_of(before)
    and not before.enforces(winner)
    and after.enforces(winner)
    and is_won(before, after, winner)
}

proof fn still_held(before: Draft, after: Draft, winner: Relation, held: [Variable], rank: Int) {
  require is_a_win(before, after, winner), are_held(before, held, rank)
  require if loses_a_writer(before, after, held) { is_inside(before, winner, held, rank) }
  claim are_held(after, held, rank)
  claim if after.output_of(winner) is some(output) and held.has(output) {
    loses_a_writer(before, after, held)
  }

  prove every variable in held {
    before.source_of(variable).writer is some(writer)
      and before.output_of(writer) == variable
      and is_inside(before, writer, held, rank)
  }

  prove every relation: Relation {
    if after.output_of(relation) is some(output) {
      before.can_compute(relation, output) and after.source_of(output).writer == relation
    }
  }

  none_to_spare(held, variable => heir(before, after, winner, variable))

  // So each of them is an heir, and has a writer. That's the winner only if another was given up.
  prove every variable in held {
    after.source_of(variable).writer is some(writer)
      and is_inside(before, writer, held, rank)
      and (writer != winner or loses_a_writer(before, after, held))
  }
}

proof fn loser_is_outranked(before: Draft, after: Draft, winner: Relation, loser: Relation) {
  require is_a_win(before, after, winner), is_lost(before, after, loser)
  claim is_outranked(after, loser)

  rank = before.rank(loser)
  held = priced_from(before, rank)
  prices_hold(before, rank)
  still_held(before, after, winner, held, rank)
}

pub proof fn held_together(
  draft: Draft,
  one: [Variable],
  other: [Variable],
  rank: Int,
  other_rank: Int,
) {
  require are_held(draft, one, rank), are_held(draft, other, other_rank), other_rank >= rank
  claim are_held(draft, one + other, rank)
}

proof fn bystander_is_outranked(
  before: Draft,
  after: Draft,
  winner: Relation,
  bystander: Relation,
  held: [Variable],
) {
  require is_a_win(before, after, winner), before.has(bystander)
  require are_held(before, held, before.rank(bystander)),
    is_inside(before, bystander, held, before.rank(bystander))
  claim is_outranked(after, bystander)

  rank = before.rank(bystander)
  if not loses_a_writer(before, after, held) {
    still_held(before, after, winner, held, rank)
    return
  }

  // What was given up is as strong as the bystander, so all that the winner could have taken is
  // too.
  prove costs_at_least(before, winner, rank) and before.rank(winner) >= rank
  wider = held + priced_from(before, rank)
  prices_hold(before, rank)
  held_together(before, held, priced_from(before, rank), rank, rank)
  still_held(before, after, winner, wider, rank)
}

pub proof fn winning_is_fair(before: Draft, after: Draft, winner: Relation) {
  require is_a_win(before, after, winner)
  claim soundness.keeps_decisions(before, after)

  prove every loser: Relation {
    if is_lost(before, after, loser) { is_outranked(after, loser) }
  } by {
    if is_lost(before, after, loser) { loser_is_outranked(before, after, winner, loser) }
  }

  prove every bystander: Relation {
    every fence: Fence {
      if before.has(bystander) and fence.keeps_out(before, bystander) {
        is_outranked(after, bystander)
      }
    }
  } by {
    if before.has(bystander) and fence.keeps_out(before, bystander) {
      bystander_is_outranked(before, after, winner, bystander, fence.held)
    }
  }
}
