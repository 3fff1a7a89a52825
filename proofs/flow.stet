// What claims mean by "downstream".

import ../graph { Draft, Relation, Variable }

// Whether one enforced relation computes a variable that another uses.
pub spec fn feeds(draft: Draft, writer: Relation, reader: Relation) -> Bool {
  opaque
  reader != writer
    and draft.enforces(reader)
    and draft.output_of(writer) is some(output)
    and draft.involves(reader, output)
}

// Whether a relation is enforced, and has one of these variables.
pub spec fn touches(draft: Draft, relation: Relation, variables: [Variable]) -> Bool {
  opaque
  draft.enforces(relation) and any variable in variables { draft.involves(relation, variable) }
}

// Whether `order` has each relation that a change to these variables could break.
pub spec fn is_complete(draft: Draft, variables: [Variable], order: [Relation]) -> Bool {
  (every relation: Relation {
    if touches(draft, relation, variables) { order.has(relation) }
  })
    and every writer in order {
      every reader: Relation {
        if feeds(draft, writer, reader) { order.has(reader) }
      }
    }
}

// Whether each relation in `order` is there for a reason.
pub spec fn has_no_extras(draft: Draft, variables: [Variable], order: [Relation]) -> Bool {
  every relation in order {
    touches(draft, relation, variables) or any writer in order { feeds(draft, writer, relation) }
  }
}

// Whether each relation is enforced, comes once, and comes after those that compute its inputs.
pub spec fn is_in_order(draft: Draft, order: [Relation]) -> Bool {
  (every relation in order { draft.enforces(relation) }) and every later in 0..order.size {
    every earlier in 0..later {
      order[earlier] != order[later] and not feeds(draft, order[later], order[earlier])
    }
  }
}
