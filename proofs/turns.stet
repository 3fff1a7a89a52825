// Why a draft is settled once each new or waiting relation has had its turn.

part of planner

proof fn settling(
  before: Draft,
  after: Draft,
  blocked: [Relation],
  pending: [Relation],
  done: Int,
) {
  require 0 <= done < pending.size, is_sound(after), after.has_relations_of(before)
  require is_settled_but_for(before, blocked + pending[done..]),
    are_waiting(before, blocked + pending[done..])
  require if after.enforces(pending[done]) {
    is_won(before, after, pending[done])
  } else {
    after.shows_same_as(before)
  }

  require keeps_decisions(before, after), is_decided(after, pending[done])

  claim is_settled_but_for(after, blocked + pending[done + 1..])
    and are_waiting(after, blocked + pending[done + 1..])
}

spec fn is_strongest_first(draft: Draft, waiting: [Waiting]) -> Bool {
  opaque
  (every each in waiting {
    draft.has(each.relation) and draft.rank(each.relation) == rank_of(each.strength)
  })
    and every j in 0..waiting.size {
      every i in 0..j { rank_of(waiting[i].strength) >= rank_of(waiting[j].strength) }
    }
}

spec fn is_listed(waiting: [Waiting], from: Int, relation: Relation) -> Bool {
  any at in 0..waiting.size { at >= from and waiting[at].relation == relation }
}

// Whether only the relations from `next` on have yet to have their turn.
spec fn is_decided_up_to(draft: Draft, waiting: [Waiting], next: Int) -> Bool {
  opaque
  every relation: Relation {
    if draft.has(relation) {
      is_listed(waiting, next, relation) or is_decided(draft, relation)
    }
  }
}

// Whether no relation but this one has come to be enforced, and what was decided still is.
spec fn is_turn(before: Draft, after: Draft, relation: Relation) -> Bool {
  is_sound(after)
    and after.has_relations_of(before)
    and keeps_decisions(before, after)
    and enforces_no_others(before, after, [relation])
}

// The same, for several relations.
spec fn are_turns(before: Draft, after: Draft, waiting: [Waiting]) -> Bool {
  is_sound(after)
    and after.has_relations_of(before)
    and keeps_decisions(before, after)
    and every relation: Relation {
      if after.enforces(relation) { before.enforces(relation) or is_listed(waiting, 0, relation) }
    }
}
