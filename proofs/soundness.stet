// What claims say of the planner's choices.

import ../graph { Draft, Move, Relation, Source, Variable, Walkabout }
import ../strength { rank_of }

// The strength that must be given up to take a variable over, as a number.
pub spec fn price_of(draft: Draft, variable: Variable) -> Int {
  draft.source_of(variable).walkabout.price()
}

// Each enforced relation computes a variable that it has a method for, and no two compute the same.
pub spec fn is_matched(draft: Draft) -> Bool {
  (every relation: Relation {
    if draft.output_of(relation) is some(output) { draft.can_compute(relation, output) }
  })
    and every one: Relation {
      every other: Relation {
        if draft.enforces(one) and draft.output_of(one) == draft.output_of(other) { one == other }
      }
    }
}

// A walkabout strength is the least of the writer's own and those of its other outputs.
pub spec fn is_walkabout(
  draft: Draft,
  writer: Relation,
  output: Variable,
  walkabout: Walkabout,
) -> Bool {
  walkabout.price() <= draft.rank(writer)
    and (every other: Variable {
      if other != output and draft.can_compute(writer, other) {
        walkabout.price() <= price_of(draft, other)
      }
    })
    and ((walkabout is :held(weakest, strength)
        and weakest == writer
        and draft.constraint_of(writer)?.strength == strength)
      or any other: Variable {
        other != output
          and draft.can_compute(writer, other)
          and walkabout.price() == price_of(draft, other)
      })
}

pub spec fn is_renewed(draft: Draft, writer: Relation, output: Variable) -> Bool {
  is_walkabout(draft, writer, output, draft.source_of(output).walkabout)
    and every variable: Variable {
      if draft.involves(writer, variable) { not draft.is_stale(variable) }
    }
}

// Whether the relation's outputs have walkabout strengths that can be trusted.
pub spec fn is_priced(draft: Draft, relation: Relation) -> Bool {
  every output: Variable {
    if draft.can_compute(relation, output) { not draft.is_stale(output) }
  }
}

// If the relation is enforced, its output's source names it. Unless that's stale, it has the right
// walkabout strength, and none of the relation's inputs is stale.
pub spec fn is_recorded(draft: Draft, relation: Relation) -> Bool {
  opaque
  if draft.output_of(relation) is some(output) {
    draft.source_of(output).writer == relation
      and (draft.is_stale(output) or is_renewed(draft, relation, output))
  } else {
    true
  }
}

// A variable's source names a relation that does compute it, or else says that it's free.
pub spec fn is_current(draft: Draft, variable: Variable) -> Bool {
  source = draft.source_of(variable)
  if source.writer is some(writer) {
    draft.output_of(writer) == variable
  } else {
    source == Source {}
  }
}

// The outputs and the sources agree. This holds all through the planner's work.
pub spec fn is_sound(draft: Draft) -> Bool {
  opaque
  is_matched(draft)
    and (every relation: Relation { is_recorded(draft, relation) })
    and every variable: Variable { is_current(draft, variable) }
}

// Whether a relation is of at least this rank, and can compute only these variables.
pub spec fn is_inside(draft: Draft, relation: Relation, held: [Variable], rank: Int) -> Bool {
  draft.rank(relation) >= rank and every output: Variable {
    if draft.can_compute(relation, output) { held.has(output) }
  }
}

// Whether each of these variables is computed by a relation of at least this rank, which could
// only move to another of them. To take one over, some such relation has to be given up.
pub spec fn are_held(draft: Draft, held: [Variable], rank: Int) -> Bool {
  opaque
  every variable in held {
    draft.source_of(variable).writer is some(writer) and is_inside(draft, writer, held, rank)
  }
}

pub spec data Fence { held: List<Variable> }

pub spec fn Fence.keeps_out(self, draft: Draft, relation: Relation) -> Bool {
  are_held(draft, @held, draft.rank(relation))
    and is_inside(draft, relation, @held, draft.rank(relation))
}

// Whether all that a relation could compute is held by others that are at least as strong.
pub spec fn is_outranked(draft: Draft, relation: Relation) -> Bool {
  opaque
  any fence: Fence { fence.keeps_out(draft, relation) }
}

// Whether a relation has a good reason not to be enforced.
pub spec fn may_wait(draft: Draft, relation: Relation) -> Bool {
  not draft.is_required(relation) and is_outranked(draft, relation)
}

pub spec fn is_decided(draft: Draft, relation: Relation) -> Bool {
  draft.enforces(relation) or may_wait(draft, relation)
}

pub spec fn keeps_decisions(before: Draft, after: Draft) -> Bool {
  every relation: Relation {
    if before.has(relation) and is_decided(before, relation) { is_decided(after, relation) }
  }
}

// Whether two drafts differ only in which walkabout strengths are stale.
pub spec fn is_same_plan(before: Draft, after: Draft) -> Bool {
  is_sound(after)
    and after.has_relations_of(before)
    and after.has_outputs_of(before)
    and keeps_decisions(before, after)
}

// Whether each relation is enforced, or may wait, or is one of these that are yet to be tried.
pub spec fn is_settled_but_for(draft: Draft, untried: [Relation]) -> Bool {
  opaque

  claim if result { is_sound(draft) }

  is_sound(draft) and every relation: Relation {
    if draft.has(relation) { untried.has(relation) or is_decided(draft, relation) }
  }
}

// This holds between any two calls of a System.
pub spec fn is_settled(draft: Draft) -> Bool { is_settled_but_for(draft, []) }

pub spec fn are_waiting(draft: Draft, relations: [Relation]) -> Bool {
  relations.all_distinct(relation => relation)
    and every relation in relations { draft.has(relation) and not draft.enforces(relation) }
}

// Whether no relation but these has come to be enforced.
pub spec fn enforces_no_others(before: Draft, after: Draft, relations: [Relation]) -> Bool {
  every relation: Relation {
    if after.enforces(relation) { before.enforces(relation) or relations.has(relation) }
  }
}

pub spec fn is_moved(moves: [Move], relation: Relation) -> Bool {
  any move in moves { move.relation == relation }
}

// Whether the relations would each still have a variable of their own after these moves.
pub spec fn are_possible(draft: Draft, moves: [Move]) -> Bool {
  opaque
  (every move in moves {
    if move.output is some(output) {
      draft.can_compute(move.relation, output)
        and if draft.source_of(output).writer is some(loser) {
          is_moved(moves, loser)
        } else {
          true
        }
    }
  })
    and every one in moves {
      every other in moves {
        if one.relation == other.relation {
          one.output == other.output
        } else {
          one.output is none or one.output != other.output
        }
      }
    }
}

// Whether `after` has the outputs of `before`, apart from these moves.
pub spec fn are_made(before: Draft, after: Draft, moves: [Move]) -> Bool {
  (every move in moves { after.output_of(move.relation) == move.output })
    and every relation: Relation {
      is_moved(moves, relation) or after.output_of(relation) == before.output_of(relation)
    }
}

// Whether the moves enforce this relation and no other, and give up at most one, of just this rank.
pub spec fn is_exchange(draft: Draft, moves: [Move], relation: Relation, price: Int) -> Bool {
  opaque
  is_moved(moves, relation)
    and (every move in moves {
      if move.relation == relation {
        move.output is not none
      } else {
        draft.enforces(move.relation)
      }
    })
    and (every move in moves {
      if move.output is none { draft.rank(move.relation) == price }
    })
    and every one in moves {
      every other in moves {
        if one.output is none and other.output is none { one == other }
      }
    }
}

// Whether the relation can't take a variable over without giving up something of this rank.
pub spec fn costs_at_least(draft: Draft, relation: Relation, rank: Int) -> Bool {
  every output: Variable {
    if draft.can_compute(relation, output) { price_of(draft, output) >= rank }
  }
}

pub spec fn is_lost(before: Draft, after: Draft, relation: Relation) -> Bool {
  before.enforces(relation) and not after.enforces(relation)
}

// Whether no relation but the winner came to be enforced, and at most one was given up for it. That
// one is a preference that's no stronger than the winner, and none that's weaker would have done.
pub spec fn is_won(before: Draft, after: Draft, winner: Relation) -> Bool {
  (every other: Relation {
    if after.enforces(other) { other == winner or before.enforces(other) }
  })
    and (every loser: Relation {
      if is_lost(before, after, loser) {
        not before.is_required(loser)
          and before.rank(loser) <= before.rank(winner)
          and costs_at_least(before, winner, before.rank(loser))
      }
    })
    and every one: Relation {
      every other: Relation {
        if is_lost(before, after, one) and is_lost(before, after, other) { one == other }
      }
    }
}

// Whether two drafts differ only in relations that neither enforces.
pub spec fn enforce_alike(before: Draft, after: Draft) -> Bool {
  after.has_outputs_of(before) and after.has_sources_of(before) and every relation: Relation {
    if before.enforces(relation) {
      after.constraint_of(relation) == before.constraint_of(relation)
    }
  }
}

pub proof fn stays_sound(before: Draft, after: Draft) {
  require is_sound(before), enforce_alike(before, after)
  claim is_sound(after)

  prove every relation: Relation { is_recorded(after, relation) } by {
    stays_recorded(before, after, relation)
  }
}

pub proof fn fencing(draft: Draft, relation: Relation, held: [Variable]) {
  require are_held(draft, held, draft.rank(relation)),
    is_inside(draft, relation, held, draft.rank(relation))
  claim is_outranked(draft, relation)
}

pub proof fn stays_outranked(before: Draft, after: Draft) {
  require is_sound(before), enforce_alike(before, after)
  claim every relation: Relation {
    if after.constraint_of(relation) == before.constraint_of(relation)
        and is_outranked(before, relation) {
      is_outranked(after, relation)
    }
  }

  prove every relation: Relation {
    every fence: Fence {
      if after.constraint_of(relation) == before.constraint_of(relation)
          and fence.keeps_out(before, relation) {
        fence.keeps_out(after, relation)
      }
    }
  }
}

// Whether a relation may wait doesn't depend on which walkabout strengths are stale.
pub proof fn stays_decided(before: Draft, after: Draft) {
  require is_sound(before),
    is_sound(after),
    after.has_constraints_of(before),
    after.has_outputs_of(before)
  claim keeps_decisions(before, after)

  prove every variable: Variable {
    after.source_of(variable).writer == before.source_of(variable).writer
  }

  prove every relation: Relation {
    every fence: Fence {
      if fence.keeps_out(before, relation) { fence.keeps_out(after, relation) }
    }
  }
}

// New relations disturb nothing until they're tried.
pub proof fn stays_settled(before: Draft, after: Draft, added: [Relation]) {
  require is_settled(before), enforce_alike(before, after)
  require every relation: Relation {
    if after.has(relation) {
      added.has(relation) or after.constraint_of(relation) == before.constraint_of(relation)
    }
  }

  claim is_settled_but_for(after, added)

  stays_sound(before, after)
  stays_outranked(before, after)
}

// Being settled is a matter of what a draft shows.
pub proof fn shown_settled(before: Draft, after: Draft) {
  require is_settled(before), after.shows_same_as(before)
  claim is_settled(after)

  stays_settled(before, after, [])
}

// A relation's record depends only on the sources of its own variables.
pub proof fn stays_recorded(before: Draft, after: Draft, relation: Relation) {
  require is_recorded(before, relation), after.output_of(relation) == before.output_of(relation)
  require if before.output_of(relation) is some(output) {
    before.can_compute(relation, output)
      and after.constraint_of(relation) == before.constraint_of(relation)
      and every variable: Variable {
        if before.involves(relation, variable) {
          after.source_of(variable) == before.source_of(variable)
        }
      }
  }

  claim is_recorded(after, relation)
}

// What `is_sound` says of one variable.
pub proof fn sound_at(draft: Draft, variable: Variable) {
  require is_sound(draft)
  claim if draft.source_of(variable).writer is some(writer) {
    draft.output_of(writer) == variable
      and draft.can_compute(writer, variable)
      and (draft.is_stale(variable) or is_renewed(draft, writer, variable))
  } else {
    price_of(draft, variable) == rank_of(none)
  }
}

// What `is_sound` says of one relation.
pub proof fn sound_for(draft: Draft, relation: Relation) {
  require is_sound(draft)
  claim if draft.output_of(relation) is some(output) {
    draft.can_compute(relation, output) and draft.source_of(output).writer == relation
  }
}
