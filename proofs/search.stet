// Why the depth-first search finds all that's downstream, and puts it in order.

part of search

spec fn Visit.relation(self) -> Relation {
  match self {
    :enter(relation, _) | :leave(relation) => relation
  }
}

spec fn is_entry(draft: Draft, visit: Visit) -> Bool {
  visit is :enter(relation, output) and draft.output_of(relation) == output
}

// Whether the stack has a visit to this relation, at `from` or above.
spec fn is_on(visits: [Visit], from: Int, relation: Relation) -> Bool {
  any at in 0..visits.size { at >= from and visits[at].relation() == relation }
}

// The stack leaves each unfinished relation once.
spec fn is_stack(draft: Draft, visits: [Visit], is_finished: Map<Relation, Bool>) -> Bool {
  opaque
  (every visit in visits {
    is_entry(draft, visit)
      or (visit is :leave(relation)
        and draft.enforces(relation)
        and is_finished.get(relation) == false)
  })
    and (every relation: Relation {
      if is_finished.get(relation) == false { visits.has(:leave(relation)) }
    })
    and every j in 0..visits.size {
      every i in 0..j { visits[i] is :enter(_, _) or visits[i] != visits[j] }
    }
}

// What a relation feeds will be finished before it's left.
spec fn nothing_is_missed(
  draft: Draft,
  variables: [Variable],
  visits: [Visit],
  is_finished: Map<Relation, Bool>,
) -> Bool {
  opaque
  (every relation: Relation {
    if touches(draft, relation, variables) {
      is_finished.has(relation) or is_on(visits, 0, relation)
    }
  })
    and every at in 0..visits.size {
      every reader: Relation {
        if visits[at] is :leave(writer) and feeds(draft, writer, reader) {
          is_finished.get(reader) == true or is_on(visits, at + 1, reader)
        }
      }
    }
}

spec fn has_a_reason(
  draft: Draft,
  variables: [Variable],
  is_finished: Map<Relation, Bool>,
  relation: Relation,
) -> Bool {
  touches(draft, relation, variables)
    or any writer: Relation { is_finished.has(writer) and feeds(draft, writer, relation) }
}

spec fn each_has_a_reason(
  draft: Draft,
  variables: [Variable],
  visits: [Visit],
  is_finished: Map<Relation, Bool>,
) -> Bool {
  opaque
  (every visit in visits {
    has_a_reason(draft, variables, is_finished, visit.relation())
  })
    and every relation: Relation {
      if is_finished.has(relation) { has_a_reason(draft, variables, is_finished, relation) }
    }
}

// `order` has the finished relations, each after all those that it feeds.
spec fn is_postorder(draft: Draft, order: [Relation], is_finished: Map<Relation, Bool>) -> Bool {
  opaque
  (every relation: Relation { order.has(relation) == (is_finished.get(relation) == true) })
    and (every relation in order { draft.enforces(relation) })
    and (every writer in order {
      every reader: Relation {
        if feeds(draft, writer, reader) { order.has(reader) }
      }
    })
    and every j in 0..order.size {
      every i in 0..j {
        order[i] != order[j] and not feeds(draft, order[i], order[j])
      }
    }
}

spec fn is_marked(
  after: Map<Relation, Bool>,
  before: Map<Relation, Bool>,
  relation: Relation,
  mark: Bool,
) -> Bool {
  every each: Relation {
    after.get(each) == if each == relation { mark } else { before.get(each) }
  }
}

proof fn entering(
  draft: Draft,
  variables: [Variable],
  before: [Visit],
  marks: Map<Relation, Bool>,
  left: [Visit],
  visits: [Visit],
  is_finished: Map<Relation, Bool>,
  order: [Relation],
  relation: Relation,
  output: Variable,
) {
  require is_stack(draft, before, marks), nothing_is_missed(draft, variables, before, marks)
  require each_has_a_reason(draft, variables, before, marks), is_postorder(draft, order, marks)
  require before.last() == :enter(relation, output),
    not marks.has(relation),
    is_marked(is_finished, marks, relation, false)
  require left == before[..before.size - 1] + [:leave(relation)], left.is_prefix_of(visits)
  require every i in left.size..visits.size {
    is_entry(draft, visits[i])
      and visits[i].relation() != relation
      and draft.involves(visits[i].relation(), output)
  }

  require every reader: Relation {
    if reader != relation and draft.enforces(reader) and draft.involves(reader, output) {
      is_on(visits, left.size, reader)
    }
  }

  claim is_stack(draft, visits, is_finished)
  claim nothing_is_missed(draft, variables, visits, is_finished)
  claim each_has_a_reason(draft, variables, visits, is_finished)
  claim is_postorder(draft, order, is_finished)

  top = before.size - 1
  prove visits[top] == :leave(relation) and draft.output_of(relation) == output
  prove every i in 0..top { visits[i] == before[i] }
  prove every i in 0..before.size { visits[i].relation() == before[i].relation() }
  prove every i in left.size..visits.size { feeds(draft, relation, visits[i].relation()) }
}

proof fn skipping(
  draft: Draft,
  variables: [Variable],
  before: [Visit],
  is_finished: Map<Relation, Bool>,
  visits: [Visit],
  relation: Relation,
  output: Variable,
) {
  require is_stack(draft, before, is_finished),
    nothing_is_missed(draft, variables, before, is_finished)
  require each_has_a_reason(draft, variables, before, is_finished)
  require before == visits + [:enter(relation, output)], is_finished.get(relation) == true
  claim is_stack(draft, visits, is_finished)
  claim nothing_is_missed(draft, variables, visits, is_finished)
  claim each_has_a_reason(draft, variables, visits, is_finished)
}

proof fn leaving(
  draft: Draft,
  variables: [Variable],
  before: [Visit],
  marks: Map<Relation, Bool>,
  done: [Relation],
  visits: [Visit],
  is_finished: Map<Relation, Bool>,
  order: [Relation],
  relation: Relation,
) {
  require is_stack(draft, before, marks), nothing_is_missed(draft, variables, before, marks)
  require each_has_a_reason(draft, variables, before, marks), is_postorder(draft, done, marks)
  require before == visits + [:leave(relation)],
    order == done + [relation],
    is_marked(is_finished, marks, relation, true)
  claim is_stack(draft, visits, is_finished)
  claim nothing_is_missed(draft, variables, visits, is_finished)
  claim each_has_a_reason(draft, variables, visits, is_finished)
  claim is_postorder(draft, order, is_finished)

  prove marks.get(relation) == false and draft.enforces(relation)
}

proof fn finishing(
  draft: Draft,
  variables: [Variable],
  is_finished: Map<Relation, Bool>,
  backward: [Relation],
  order: [Relation],
) {
  require is_stack(draft, [], is_finished), nothing_is_missed(draft, variables, [], is_finished)
  require each_has_a_reason(draft, variables, [], is_finished),
    is_postorder(draft, backward, is_finished)
  require order == backward.reversed()
  claim is_complete(draft, variables, order)
  claim has_no_extras(draft, variables, order)
  claim is_in_order(draft, order)

  prove every relation: Relation { order.has(relation) == is_finished.has(relation) }
}
