// Why making moves keeps a draft sound.

part of planner

// Whether each moved relation has the output of one of its moves, and the rest are as they were.
spec fn are_set(before: Draft, after: Draft, moves: [Move]) -> Bool {
  every relation: Relation {
    if before.has(relation) and is_moved(moves, relation) {
      any move in moves {
        move.relation == relation and move.output == after.output_of(relation)
      }
    } else {
      after.output_of(relation) == before.output_of(relation)
    }
  }
}

spec fn undoes(undo: [Move], moves: [Move], start: Draft) -> Bool {
  undo.size == moves.size and every i in 0..moves.size {
    undo[i].relation == moves[i].relation
      and (not start.has(moves[i].relation) or undo[i].output == start.output_of(moves[i].relation))
  }
}

proof fn undoing(start: Draft, moved: Draft, moves: [Move], undo: [Move]) {
  require is_sound(start), is_sound(moved), moved.has_relations_of(start)
  require are_made(start, moved, moves), undoes(undo, moves, start)
  require every move in moves { start.has(move.relation) }
  claim are_possible(moved, undo)
}

spec fn are_outputs_in(moves: [Move], variables: [Variable]) -> Bool {
  every variable: Variable {
    variables.has(variable) == any move in moves { move.output == variable }
  }
}

// Whether each move's output has it as its writer, and the rest of the vacated variables are free.
spec fn are_written(before: Draft, after: Draft, moves: [Move], vacated: [Variable]) -> Bool {
  every variable: Variable {
    if any move in moves { move.output == variable } {
      any move in moves {
        move.output == variable
          and after.source_of(variable) == Source { writer: move.relation, walkabout: :stale }
      }
    } else {
      after.source_of(variable)
        == if vacated.has(variable) { Source {} } else { before.source_of(variable) }
    }
  }
}

// Whether a relation has none of these variables, and none whose source has changed.
spec fn is_spared(before: Draft, after: Draft, relation: Relation, touched: [Variable]) -> Bool {
  every variable: Variable {
    if before.involves(relation, variable) {
      not touched.has(variable) and after.source_of(variable) == before.source_of(variable)
    }
  }
}

// Whether some outputs have been made stale, and each relation that isn't spared has one of those,
// or one that's yet to be visited.
spec fn are_marked(
  before: Draft,
  after: Draft,
  touched: [Variable],
  unvisited: [Variable],
) -> Bool {
  after.has_relations_of(before)
    and after.has_outputs_of(before)
    and (every variable in unvisited { before.source_of(variable).writer is not none })
    and (every variable: Variable {
      source = before.source_of(variable)
      after.source_of(variable) == source
        or (source.writer is not none
          and after.source_of(variable) == Source { ..source, walkabout: :stale })
    })
    and every relation: Relation {
      if before.output_of(relation) is some(output) {
        after.is_stale(output)
          or unvisited.has(output)
          or is_spared(before, after, relation, touched)
      }
    }
}

proof fn moving(
  start: Draft,
  marked: Draft,
  moved: Draft,
  moves: [Move],
  undo: [Move],
  vacated: [Variable],
  touched: [Variable],
) {
  require is_sound(start), are_possible(start, moves), undoes(undo, moves, start)
  require are_outputs_in(undo, vacated), every variable in vacated { touched.has(variable) }
  require every move in moves {
    if move.output is some(output) { touched.has(output) }
  }

  require every move in moves { start.has(move.relation) }
  require are_marked(start, marked, touched, []), moved.has_relations_of(start)
  require are_set(start, moved, moves), are_written(marked, moved, moves, vacated)
  claim are_made(start, moved, moves) and is_sound(moved)

  prove every relation: Relation {
    if start.output_of(relation) is some(output) {
      start.can_compute(relation, output) and start.source_of(output).writer == relation
    }
  }

  prove are_made(start, moved, moves)
  prove is_matched(moved)
  prove every variable: Variable {
    vacated.has(variable)
      == (start.source_of(variable).writer is some(writer) and is_moved(moves, writer))
  }

  prove every relation: Relation { is_recorded(moved, relation) } by {
    if not is_moved(moves, relation) and start.output_of(relation) is some(output) {
      if not marked.is_stale(output) { soundness.stays_recorded(start, moved, relation) }
    }
  }
}

// A walkabout strength that a relation's own strength went into has been made stale.
proof fn revising(
  start: Draft,
  marked: Draft,
  revised: Draft,
  relation: Relation,
  strength: Strength,
  touched: [Variable],
) {
  require is_sound(start), are_marked(start, marked, touched, [])
  require if start.output_of(relation) is some(output) { touched.has(output) }
  require revised.is_revision_of(marked, relation, strength)
  require revised.has_outputs_of(marked), revised.has_sources_of(marked)
  claim is_sound(revised)

  prove is_matched(start)
  prove is_matched(revised)
  prove every each: Relation { is_recorded(revised, each) } by {
    if start.output_of(each) is some(output) {
      if not marked.is_stale(output) { soundness.stays_recorded(start, revised, each) }
    }
  }
}

proof fn renewing(before: Draft, after: Draft, writer: Relation, output: Variable) {
  require is_sound(before), after.has_relations_of(before), after.has_outputs_of(before)
  require before.source_of(output) == Source { writer, walkabout: :stale }
  require after.source_of(output).writer == writer, not after.is_stale(output)
  require is_walkabout(before, writer, output, after.source_of(output).walkabout)
  require every other: Variable {
    other == output or after.source_of(other) == before.source_of(other)
  }

  require every other: Variable {
    if other != output and before.involves(writer, other) { not before.is_stale(other) }
  }

  claim is_sound(after)

  soundness.sound_at(before, output)
  prove is_matched(before)
  prove is_matched(after)
  prove is_recorded(after, writer)
  prove every relation: Relation { is_recorded(after, relation) } by {
    if relation != writer and before.output_of(relation) is some(other) {
      if not before.is_stale(other) { soundness.stays_recorded(before, after, relation) }
    }
  }
}
