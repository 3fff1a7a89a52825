// What it means to a user that a system is settled, with no word of walkabout strengths. None of
// this is compiled.

import ./graph { Draft, Relation, Variable }
import ./proofs/counting
import ./proofs/soundness { Fence, is_matched, is_settled }

// Any way to give some of the relations each a variable of its own to compute, even with cycles.
spec fn is_a_choice(draft: Draft, outputs: SpecMap<Relation, Variable>) -> Bool {
  (every relation, output in outputs { draft.can_compute(relation, output) })
    and every one, output in outputs {
      every other, other_output in outputs { one == other or output != other_output }
    }
}

pub proof fn required_relations_are_enforced(draft: Draft) {
  require is_settled(draft)
  claim every relation: Relation {
    if draft.is_required(relation) { draft.enforces(relation) }
  }

  // Each has a method for its output, and no two have the same one.
  claim is_matched(draft)
}

// A preference is never given up for weaker ones. Any choice that enforces one that's waiting
// leaves out one that's enforced now, and is at least as strong.
pub proof fn only_its_betters_keep_a_preference_waiting(
  draft: Draft,
  waiting: Relation,
  outputs: SpecMap<Relation, Variable>,
) {
  require is_settled(draft),
    not draft.enforces(waiting),
    is_a_choice(draft, outputs),
    outputs.has(waiting)
  claim any other: Relation {
    draft.enforces(other) and not outputs.has(other) and draft.rank(other) >= draft.rank(waiting)
  }

  prove soundness.is_outranked(draft, waiting)
  prove every fence: Fence {
    if fence.keeps_out(draft, waiting) {
      any other: Relation {
        draft.enforces(other)
          and not outputs.has(other)
          and draft.rank(other) >= draft.rank(waiting)
      }
    }
  } by {
    if fence.keeps_out(draft, waiting) { one_is_left_out(draft, waiting, outputs, fence.held) }
  }
}

spec fn chosen(draft: Draft, outputs: SpecMap<Relation, Variable>, variable: Variable) -> Variable {
  writer = draft.source_of(variable).writer else return variable
  outputs.get(writer) else variable
}

proof fn one_is_left_out(
  draft: Draft,
  waiting: Relation,
  outputs: SpecMap<Relation, Variable>,
  held: [Variable],
) {
  require soundness.is_sound(draft),
    not draft.enforces(waiting),
    is_a_choice(draft, outputs),
    outputs.has(waiting)
  require Fence { held }.keeps_out(draft, waiting)
  claim any other: Relation {
    draft.enforces(other) and not outputs.has(other) and draft.rank(other) >= draft.rank(waiting)
  }

  prove every variable in held {
    draft.source_of(variable).writer is some(writer)
      and draft.output_of(writer) == variable
      and soundness.is_inside(draft, writer, held, draft.rank(waiting))
  }

  if every variable in held {
    draft.source_of(variable).writer is some(writer) and outputs.has(writer)
  } {
    counting.none_to_spare(held, variable => chosen(draft, outputs, variable))
    prove held.has(outputs[waiting])
  }
}
