// Why making moves keeps a draft sound.

part of takeover

// Whether each moved relation has the output of one of its moves, and the rest are as they were.
spec fn are_set(before: Draft, after: Draft, moves: [Move]) -> Bool {
  every relation: Relation {
    if before.has(relation) and is_moved(moves, relation) {
      any move in moves {
        move.relation == relation and move.output == after.output_of(relation)
      }
    } else {
      after.output_of(relation) == before.output_of(relation)
    }
  }
}

spec fn undoes(undo: [Move], moves: [Move], start: Draft) -> Bool {
  undo.size == moves.size and every i in 0..moves.size {
    undo[i].relation == moves[i].relation
      and (not start.has(moves[i].relation) or undo[i].output == start.output_of(moves[i].relation))
  }
}

proof fn undoing(start: Draft, moved: Draft, moves: [Move], undo: [Move]) {
  require is_sound(start), is_sound(moved), moved.has_relations_of(start)
  require are_made(start, moved, moves), undoes(undo, moves, start)
  require every move in moves { start.has(move.relation) }
  claim are_possible(moved, undo)
}

spec fn are_outputs_in(moves: [Move], variables: [Variable]) -> Bool {
  every variable: Variable {
    variables.has(variable) == any move in moves { move.output == variable }
  }
}

// Whether each move's output has it as its writer, and the rest of the vacated variables are free.
spec fn are_written(before: Draft, after: Draft, moves: [Move], vacated: [Variable]) -> Bool {
  every variable: Variable {
    if any move in moves { move.output == variable } {
      any move in moves {
        move.output == variable
          and after.source_of(variable) == Source { writer: move.relation, walkabout: :stale }
      }
    } else {
      after.source_of(variable)
        == if vacated.has(variable) { Source {} } else { before.source_of(variable) }
    }
  }
}

proof fn moving(
  start: Draft,
  marked: Draft,
  moved: Draft,
  moves: [Move],
  undo: [Move],
  vacated: [Variable],
  touched: [Variable],
) {
  require is_sound(start), are_possible(start, moves), undoes(undo, moves, start)
  require are_outputs_in(undo, vacated), every variable in vacated { touched.has(variable) }
  require every move in moves {
    if move.output is some(output) { touched.has(output) }
  }

  require every move in moves { start.has(move.relation) }
  require are_marked(start, marked, touched, []), moved.has_relations_of(start)
  require are_set(start, moved, moves), are_written(marked, moved, moves, vacated)
  claim are_made(start, moved, moves) and is_sound(moved)

  prove every relation: Relation {
    if start.output_of(relation) is some(output) {
      start.can_compute(relation, output) and start.source_of(output).writer == relation
    }
  }

  prove are_made(start, moved, moves)
  prove is_matched(moved)
  prove every variable: Variable {
    vacated.has(variable)
      == (start.source_of(variable).writer is some(writer) and is_moved(moves, writer))
  }

  prove every relation: Relation { is_recorded(moved, relation) } by {
    if not is_moved(moves, relation) and start.output_of(relation) is some(output) {
      if not marked.is_stale(output) { soundness.stays_recorded(start, moved, relation) }
    }
  }
}
