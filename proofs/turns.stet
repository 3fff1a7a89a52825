// Why a draft is settled once each new or waiting relation has had its turn.

part of planner

proof fn next_in_line(draft: Draft, blocked: [Relation], pending: [Relation], done: Int) {
  require 0 <= done < pending.size, are_waiting(draft, blocked + pending[done..])
  claim draft.has(pending[done]) and not draft.enforces(pending[done])

  prove (blocked + pending[done..])[blocked.size] == pending[done]
}

proof fn putting_off(
  before: Draft,
  after: Draft,
  blocked: [Relation],
  pending: [Relation],
  done: Int,
) {
  require 0 <= done < pending.size, after.shows_same_as(before)
  require is_settled_but_for(before, blocked + pending[done..]),
    are_waiting(before, blocked + pending[done..])

  spec untried = blocked + [pending[done]] + pending[done + 1..]
  claim is_settled_but_for(after, untried) and are_waiting(after, untried)

  prove untried == blocked + pending[done..]
  soundness.stays_sound(before, after)
}

proof fn settling(
  before: Draft,
  after: Draft,
  blocked: [Relation],
  pending: [Relation],
  done: Int,
) {
  require 0 <= done < pending.size, is_sound(after), after.has_relations_of(before)
  require is_settled_but_for(before, blocked + pending[done..]),
    are_waiting(before, blocked + pending[done..])
  require if after.enforces(pending[done]) {
    is_won(before, after, pending[done])
  } else {
    after.shows_same_as(before) and not after.is_required(pending[done])
  }

  claim is_settled_but_for(after, blocked + pending[done + 1..])
    and are_waiting(after, blocked + pending[done + 1..])

  was = blocked + pending[done..]
  now = blocked + pending[done + 1..]
  prove was[blocked.size] == pending[done]
  prove every i in 0..now.size {
    now[i] == was[if i < blocked.size { i } else { i + 1 }]
  }

  prove every each in was { each == pending[done] or now.has(each) }
  prove are_waiting(after, now)
}

// Whether nothing has been given up, and only these relations have come to be enforced.
spec fn is_revival(before: Draft, after: Draft, revived: [Relation]) -> Bool {
  is_sound(after)
    and after.has_relations_of(before)
    and enforces_no_others(before, after, revived)
    and every relation: Relation {
      if before.enforces(relation) { after.enforces(relation) }
    }
}
