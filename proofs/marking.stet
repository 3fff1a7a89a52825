// Why making walkabout strengths stale, and renewing them, keeps a draft sound.

part of walkabouts

// Whether a relation has none of these variables, and none whose source has changed.
spec fn is_spared(before: Draft, after: Draft, relation: Relation, touched: [Variable]) -> Bool {
  every variable: Variable {
    if before.involves(relation, variable) {
      not touched.has(variable) and after.source_of(variable) == before.source_of(variable)
    }
  }
}

// Whether some outputs have been made stale, and each relation that isn't spared has one of those,
// or one that's yet to be visited.
pub spec fn are_marked(
  before: Draft,
  after: Draft,
  touched: [Variable],
  unvisited: [Variable],
) -> Bool {
  after.has_relations_of(before)
    and after.has_outputs_of(before)
    and (every variable in unvisited { before.source_of(variable).writer is not none })
    and (every variable: Variable {
      source = before.source_of(variable)
      after.source_of(variable) == source
        or (source.writer is not none
          and after.source_of(variable) == Source { ..source, walkabout: :stale })
    })
    and every relation: Relation {
      if before.output_of(relation) is some(output) {
        after.is_stale(output)
          or unvisited.has(output)
          or is_spared(before, after, relation, touched)
      }
    }
}

// A walkabout strength that a relation's own strength went into has been made stale.
pub proof fn revising(
  start: Draft,
  marked: Draft,
  revised: Draft,
  relation: Relation,
  strength: Strength,
  touched: [Variable],
) {
  require is_sound(start), are_marked(start, marked, touched, [])
  require if start.output_of(relation) is some(output) { touched.has(output) }
  require revised.is_revision_of(marked, relation, strength)
  require revised.has_outputs_of(marked), revised.has_sources_of(marked)
  claim is_sound(revised)

  prove is_matched(start)
  prove is_matched(revised)
  prove every each: Relation { is_recorded(revised, each) } by {
    if start.output_of(each) is some(output) {
      if not marked.is_stale(output) { soundness.stays_recorded(start, revised, each) }
    }
  }
}

pub spec fn makes_none_stale(before: Draft, after: Draft) -> Bool {
  every variable: Variable {
    if after.is_stale(variable) { before.is_stale(variable) }
  }
}

proof fn renewing(before: Draft, after: Draft, writer: Relation, output: Variable) {
  require is_sound(before), after.has_relations_of(before), after.has_outputs_of(before)
  require before.source_of(output) == Source { writer, walkabout: :stale }
  require after.source_of(output).writer == writer, not after.is_stale(output)
  require is_walkabout(before, writer, output, after.source_of(output).walkabout)
  require every other: Variable {
    other == output or after.source_of(other) == before.source_of(other)
  }

  require every other: Variable {
    if other != output and before.involves(writer, other) { not before.is_stale(other) }
  }

  claim is_sound(after)

  soundness.sound_at(before, output)
  prove is_matched(before)
  prove is_matched(after)
  prove is_recorded(after, writer)
  prove every relation: Relation { is_recorded(after, relation) } by {
    if relation != writer and before.output_of(relation) is some(other) {
      if not before.is_stale(other) { soundness.stays_recorded(before, after, relation) }
    }
  }
}
