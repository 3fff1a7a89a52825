// Why the moves that untangle a cycle leave each relation a variable of its own.

part of untangle

spec fn have_same_members(a: Set<Relation>, b: Set<Relation>) -> Bool {
  every relation: Relation { a.has(relation) == b.has(relation) }
}

spec fn has_writer_in(draft: Draft, variable: Variable, relations: Set<Relation>) -> Bool {
  if draft.source_of(variable).writer is some(writer) { relations.has(writer) } else { true }
}

// Apart from the unvisited, no relation that's been found has a variable that any other computes.
spec fn is_upstream(
  draft: Draft,
  start: Relation,
  found: Set<Relation>,
  unvisited: [Relation],
) -> Bool {
  found.has(start)
    and (every relation in found {
      relation == start or any variable: Variable { draft.source_of(variable).writer == relation }
    })
    and every relation in found {
      unvisited.has(relation) or every variable: Variable {
        if draft.involves(relation, variable) { has_writer_in(draft, variable, found) }
      }
    }
}

spec fn ability(
  users: Map<Variable, Map<Relation, Bool>>,
  relation: Relation,
  variable: Variable,
) -> Bool? {
  if users.get(variable) is some(abilities) { abilities.get(relation) } else { none }
}

spec fn is_user(
  users: Map<Variable, Map<Relation, Bool>>,
  relation: Relation,
  variable: Variable,
) -> Bool {
  ability(users, relation, variable) is not none
}

spec fn are_users(
  draft: Draft,
  left: Set<Relation>,
  users: Map<Variable, Map<Relation, Bool>>,
) -> Bool {
  every relation: Relation {
    every variable: Variable {
      if ability(users, relation, variable) is some(is_able) {
        left.has(relation)
          and draft.involves(relation, variable)
          and (not is_able or draft.can_compute(relation, variable))
      }
    }
  }
}

spec fn Tangle.is_for(self, draft: Draft) -> Bool {
  are_users(draft, @left, @users) and every relation in @left {
    every variable: Variable {
      if draft.involves(relation, variable) { is_user(@users, relation, variable) }
    }
  }
}

// Whether the moves are for the relations that have left, and give each a variable that's no use to
// those that stay.
spec fn are_aside(draft: Draft, before: Set<Relation>, left: Set<Relation>, moves: [Move]) -> Bool {
  opaque
  (every relation: Relation {
    before.has(relation) == (left.has(relation) or is_moved(moves, relation))
  })
    and (every move in moves { not left.has(move.relation) })
    and (every move in moves {
      if move.output is some(output) {
        draft.can_compute(move.relation, output)
          and every relation in left { not draft.involves(relation, output) }
      }
    })
    and every one in moves {
      every other in moves {
        one == other or (one.relation != other.relation and one.output != other.output)
      }
    }
}

proof fn setting_aside(
  draft: Draft,
  whole: Set<Relation>,
  before: Set<Relation>,
  left: Set<Relation>,
  earlier: [Move],
  moves: [Move],
  relation: Relation,
  output: Variable,
) {
  require are_aside(draft, whole, before, earlier), moves == earlier + [Move { relation, output }]
  require before.has(relation), draft.can_compute(relation, output)
  require every each in before { each == relation or not draft.involves(each, output) }
  require every each: Relation { left.has(each) == (each != relation and before.has(each)) }
  claim are_aside(draft, whole, left, moves)
}

proof fn giving_up(
  draft: Draft,
  stuck: Set<Relation>,
  spared: Set<Relation>,
  left: Set<Relation>,
  victim: Relation,
  rest: [Move],
  more: [Move],
) {
  require are_aside(draft, spared, left, rest),
    more == [Move { relation: victim, output: none }] + rest,
    stuck.has(victim)
  require every each: Relation { spared.has(each) == (each != victim and stuck.has(each)) }
  require every move in rest { move.output is not none }
  claim are_aside(draft, stuck, left, more)
  claim every each: Relation { stuck.has(each) == (left.has(each) or is_moved(more, each)) }
  claim every move in more { move.output is not none or move.relation == victim }
}

proof fn joining(
  draft: Draft,
  whole: Set<Relation>,
  stuck: Set<Relation>,
  left: Set<Relation>,
  moves: [Move],
  more: [Move],
) {
  require are_aside(draft, whole, stuck, moves), are_aside(draft, stuck, left, more)
  require every move in moves { move.output is not none }
  claim are_aside(draft, whole, left, moves + more)
}

proof fn untangled(
  draft: Draft,
  all: Set<Relation>,
  whole: Set<Relation>,
  left: Set<Relation>,
  moves: [Move],
  relation: Relation,
  price: Int,
) {
  require is_sound(draft), is_upstream(draft, relation, all, []), have_same_members(whole, all)
  require are_aside(draft, whole, left, moves), left.is_empty()
  require every move in moves {
    move.output is not none or (draft.rank(move.relation) == price and move.relation != relation)
  }

  require draft.has(relation)
  claim are_possible(draft, moves) and is_exchange(draft, moves, relation, price)

  prove every each: Relation { all.has(each) == is_moved(moves, each) }

  prove every move in moves {
    all.has(move.relation) and (move.relation == relation or draft.enforces(move.relation))
  }
}

// A move that gives a relation the output that it has makes no difference.
proof fn leaving_out(
  draft: Draft,
  moves: [Move],
  changing: [Move],
  relation: Relation,
  price: Int,
) {
  require is_sound(draft), are_possible(draft, moves), is_exchange(draft, moves, relation, price)
  require not draft.enforces(relation),
    every move: Move {
      changing.has(move) == (moves.has(move) and move.output != draft.output_of(move.relation))
    }

  claim are_possible(draft, changing) and is_exchange(draft, changing, relation, price)
}
