// What claims say of the planner's choices. None of this is compiled.

import ./graph { Draft, Move, Relation, Source, Variable, Walkabout }
import ./strength { rank_of }

// The strength that must be given up to take a variable over, as a number.
pub spec fn price_of(draft: Draft, variable: Variable) -> Int {
  draft.source_of(variable).walkabout.price()
}

// Each enforced relation computes a variable that it has a method for, and no two compute the same.
pub spec fn is_matched(draft: Draft) -> Bool {
  (every relation: Relation {
    if draft.output_of(relation) is some(output) { draft.can_compute(relation, output) }
  })
    and every one: Relation {
      every other: Relation {
        if draft.enforces(one) and draft.output_of(one) == draft.output_of(other) { one == other }
      }
    }
}

// A walkabout strength is the least of the writer's own and those of its other outputs.
pub spec fn is_walkabout(
  draft: Draft,
  writer: Relation,
  output: Variable,
  walkabout: Walkabout,
) -> Bool {
  walkabout.price() <= draft.rank(writer)
    and (every other: Variable {
      if other != output and draft.can_compute(writer, other) {
        walkabout.price() <= price_of(draft, other)
      }
    })
    and ((walkabout is :held(weakest, strength)
        and weakest == writer
        and draft.constraint_of(writer)?.strength == strength)
      or any other: Variable {
        other != output
          and draft.can_compute(writer, other)
          and walkabout.price() == price_of(draft, other)
      })
}

// If the relation is enforced, its output's source names it, and has the right walkabout strength.
pub spec fn is_recorded(draft: Draft, relation: Relation) -> Bool {
  opaque
  if draft.output_of(relation) is some(output) {
    draft.source_of(output).writer == relation
      and is_walkabout(draft, relation, output, draft.source_of(output).walkabout)
  } else {
    true
  }
}

// A variable's source names a relation that does compute it, or else says that it's free.
pub spec fn is_current(draft: Draft, variable: Variable) -> Bool {
  source = draft.source_of(variable)
  if source.writer is some(writer) {
    draft.output_of(writer) == variable
  } else {
    source == Source {}
  }
}

// The outputs and the sources agree. This holds between any two of the planner's steps.
pub spec fn is_sound(draft: Draft) -> Bool {
  opaque
  is_matched(draft)
    and (every relation: Relation { is_recorded(draft, relation) })
    and every variable: Variable { is_current(draft, variable) }
}

pub spec fn is_moved(moves: [Move], relation: Relation) -> Bool {
  any move in moves { move.relation == relation }
}

// Whether the relations would each still have a variable of their own after these moves.
pub spec fn are_possible(draft: Draft, moves: [Move]) -> Bool {
  opaque
  (every move in moves {
    if move.output is some(output) {
      draft.can_compute(move.relation, output)
        and if draft.source_of(output).writer is some(loser) {
          is_moved(moves, loser)
        } else {
          true
        }
    }
  })
    and every one in moves {
      every other in moves {
        if one.relation == other.relation {
          one.output == other.output
        } else {
          one.output is none or one.output != other.output
        }
      }
    }
}

// Whether `after` has the outputs of `before`, apart from these moves.
pub spec fn are_made(before: Draft, after: Draft, moves: [Move]) -> Bool {
  (every move in moves { after.output_of(move.relation) == move.output })
    and every relation: Relation {
      is_moved(moves, relation) or after.output_of(relation) == before.output_of(relation)
    }
}

// Whether the moves enforce this relation and no other, and give up at most one, of just this rank.
pub spec fn is_exchange(draft: Draft, moves: [Move], relation: Relation, price: Int) -> Bool {
  opaque
  is_moved(moves, relation)
    and (every move in moves {
      if move.relation == relation {
        move.output is not none
      } else {
        draft.enforces(move.relation)
      }
    })
    and (every move in moves {
      if move.output is none { draft.rank(move.relation) == price }
    })
    and every one in moves {
      every other in moves {
        if one.output is none and other.output is none { one == other }
      }
    }
}

// Whether two drafts differ only in relations that neither enforces.
pub spec fn enforce_alike(before: Draft, after: Draft) -> Bool {
  after.has_outputs_of(before) and after.has_sources_of(before) and every relation: Relation {
    if before.enforces(relation) {
      after.constraint_of(relation) == before.constraint_of(relation)
    }
  }
}

pub proof fn stays_sound(before: Draft, after: Draft) {
  require is_sound(before), enforce_alike(before, after)
  claim is_sound(after)

  prove every relation: Relation { is_recorded(after, relation) } by {
    stays_recorded(before, after, relation)
  }
}

// A relation's record depends only on the sources of its own variables.
pub proof fn stays_recorded(before: Draft, after: Draft, relation: Relation) {
  require is_recorded(before, relation), after.output_of(relation) == before.output_of(relation)
  require if before.output_of(relation) is some(output) {
    before.can_compute(relation, output)
      and after.constraint_of(relation) == before.constraint_of(relation)
      and every variable: Variable {
        if before.involves(relation, variable) {
          after.source_of(variable) == before.source_of(variable)
        }
      }
  }

  claim is_recorded(after, relation)
}

// What `is_sound` says of one variable.
pub proof fn sound_at(draft: Draft, variable: Variable) {
  require is_sound(draft)
  claim if draft.source_of(variable).writer is some(writer) {
    draft.output_of(writer) == variable
      and draft.can_compute(writer, variable)
      and is_walkabout(draft, writer, variable, draft.source_of(variable).walkabout)
  } else {
    price_of(draft, variable) == rank_of(none)
  }

  if draft.source_of(variable).writer is some(writer) { prove is_recorded(draft, writer) }
}

// What `is_sound` says of one relation.
pub proof fn sound_for(draft: Draft, relation: Relation) {
  require is_sound(draft)
  claim if draft.output_of(relation) is some(output) {
    draft.can_compute(relation, output) and draft.source_of(output).writer == relation
  }

  prove is_recorded(draft, relation)
}
