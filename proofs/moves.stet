// Why making moves keeps a draft sound.

part of planner

// Whether each moved relation has the output of one of its moves, and the rest are as they were.
spec fn are_set(before: Draft, after: Draft, moves: [Move]) -> Bool {
  every relation: Relation {
    if before.has(relation) and is_moved(moves, relation) {
      any move in moves {
        move.relation == relation and move.output == after.output_of(relation)
      }
    } else {
      after.output_of(relation) == before.output_of(relation)
    }
  }
}

spec fn undoes(undo: [Move], moves: [Move], start: Draft) -> Bool {
  undo.size == moves.size and every i in 0..moves.size {
    undo[i].relation == moves[i].relation
      and (not start.has(moves[i].relation) or undo[i].output == start.output_of(moves[i].relation))
  }
}

proof fn undoing(start: Draft, moved: Draft, undone: Draft, moves: [Move], undo: [Move]) {
  require is_sound(start),
    undoes(undo, moves, start),
    are_set(start, moved, moves),
    are_set(moved, undone, undo)
  require moved.has_relations_of(start),
    undone.has_relations_of(start),
    undone.has_sources_of(start)
  claim undone.shows_same_as(start) and is_sound(undone)

  soundness.stays_sound(start, undone)
}

// Only the sources of these variables may be wrong.
spec fn is_sound_but_for(draft: Draft, touched: [Variable]) -> Bool {
  opaque
  is_matched(draft)
    and (every relation: Relation {
      touches(draft, relation, touched) or is_recorded(draft, relation)
    })
    and every variable: Variable { touched.has(variable) or is_current(draft, variable) }
}

proof fn moving(start: Draft, moved: Draft, moves: [Move], undo: [Move], touched: [Variable]) {
  require is_sound(start),
    are_possible(start, moves),
    undoes(undo, moves, start),
    are_set(start, moved, moves)
  require moved.has_relations_of(start), moved.has_sources_of(start)
  require every move in moves {
    if move.output is some(output) { touched.has(output) }
  }

  require every move in undo {
    if move.output is some(output) { touched.has(output) }
  }

  claim are_made(start, moved, moves) and is_sound_but_for(moved, touched)

  prove every relation: Relation {
    if start.output_of(relation) is some(output) {
      start.can_compute(relation, output) and start.source_of(output).writer == relation
    }
  }

  prove is_matched(moved)

  prove every relation: Relation {
    touches(moved, relation, touched) or is_recorded(moved, relation)
  } by {
    if not is_moved(moves, relation) { soundness.stays_recorded(start, moved, relation) }
  }
}

spec fn are_cleared(before: Draft, after: Draft, variables: [Variable]) -> Bool {
  every variable: Variable {
    after.source_of(variable)
      == if variables.has(variable) { Source {} } else { before.source_of(variable) }
  }
}

// Only the relations from `done` on in the order are yet to be recorded.
spec fn is_renewed(draft: Draft, order: [Relation], done: Int) -> Bool {
  opaque
  is_matched(draft)
    and (every relation: Relation {
      graph.has_from(order, done, relation) or is_recorded(draft, relation)
    })
    and every variable: Variable { is_current(draft, variable) }
}

proof fn clearing(start: Draft, cleared: Draft, touched: [Variable], order: [Relation]) {
  require is_sound_but_for(start, touched),
    is_complete(start, touched, order),
    are_cleared(start, cleared, touched)
  require cleared.has_relations_of(start), cleared.has_outputs_of(start)
  claim is_renewed(cleared, order, 0)

  prove is_matched(start)
  prove every relation: Relation {
    if not order.has(relation) { is_recorded(cleared, relation) }
  } by {
    if not order.has(relation) {
      prove not touches(start, relation, touched)
      soundness.stays_recorded(start, cleared, relation)
    }
  }
}

proof fn renewing(
  start: Draft,
  before: Draft,
  after: Draft,
  touched: [Variable],
  order: [Relation],
  done: Int,
  output: Variable,
) {
  require 0 <= done < order.size,
    is_complete(start, touched, order),
    is_in_order(start, order),
    is_renewed(before, order, done)
  require before.has_relations_of(start),
    before.has_outputs_of(start),
    after.has_relations_of(start),
    after.has_outputs_of(start)
  require start.output_of(order[done]) == output, after.source_of(output).writer == order[done]
  require is_walkabout(before, order[done], output, after.source_of(output).walkabout)
  require every other: Variable {
    other == output or after.source_of(other) == before.source_of(other)
  }

  claim is_renewed(after, order, done + 1)

  writer = order[done]
  prove is_matched(before)
  prove is_matched(after)
  prove is_recorded(after, writer)
  prove every relation: Relation {
    if relation != writer and not graph.has_from(order, done + 1, relation) {
      is_recorded(after, relation)
    }
  } by {
    if relation != writer and not graph.has_from(order, done + 1, relation) {
      soundness.stays_recorded(before, after, relation)
    }
  }
}
