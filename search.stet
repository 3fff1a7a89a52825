// Finds the relations that are downstream of some variables, for the planner and for plans.

part proofs/search

import ./graph { Draft, Relation, Variable }
import ./proofs/flow { feeds, has_no_extras, is_complete, is_in_order, touches }

// Returns the enforced relations that have one of these variables, and all those downstream of
// them. Each comes after the ones that compute its inputs.
pub fn downstream(draft: Draft, variables: [Variable]) -> List<Relation> {
  claim is_complete(draft, variables, result) and has_no_extras(draft, variables, result)
  claim is_in_order(draft, result)

  // This is a depth-first search with a stack of its own, since a chain may be of any length.
  var visits = first_visits(draft, variables), order = List<Relation>()
  var is_finished = Map<Relation, Bool>()
  while visits.last() is some(visit) {
    invariant is_stack(draft, visits, is_finished)
    invariant nothing_is_missed(draft, variables, visits, is_finished)
    invariant each_has_a_reason(draft, variables, visits, is_finished)
    invariant is_postorder(draft, order, is_finished)

    spec before = visits
    spec marks = is_finished
    spec done = order
    _ = visits.pop()
    match visit {
      :enter(relation, output) => match is_finished.get(relation) {
        none => {
          is_finished[relation] = false
          visits.push(:leave(relation))
          spec left = visits
          push_visits(edit visits, draft, output, relation)
          proof entering(
            draft, variables, before, marks, left, visits, is_finished, order, relation, output,
          )
        }
        some(false) => panic("moves that form a cycle are undone")
        some(true) => {
          proof skipping(draft, variables, before, marks, visits, relation, output)
        }
      }
      :leave(relation) => {
        is_finished[relation] = true
        order.push(relation)
        proof leaving(draft, variables, before, marks, done, visits, is_finished, order, relation)
      }
    }
  }

  spec backward = order
  order.reverse()
  proof finishing(draft, variables, is_finished, backward, order)
  order
}

// The relations that are waiting to be left are the path that the search has taken.
type Visit = enter(Relation, Variable) | leave(Relation)

fn first_visits(draft: Draft, variables: [Variable]) -> List<Visit> {
  claim every visit in result {
    is_entry(draft, visit) and touches(draft, visit.relation(), variables)
  }

  claim every relation: Relation {
    if touches(draft, relation, variables) { is_on(result, 0, relation) }
  }

  var visits = List<Visit>()
  for variable in variables { push_visits(edit visits, draft, variable, none) }

  visits
}

fn push_visits(edit visits: List<Visit>, draft: Draft, variable: Variable, writer: Relation?) {
  spec start = old visits.size
  claim (old visits).is_prefix_of(visits)
  claim every i in start..visits.size {
    is_entry(draft, visits[i])
      and visits[i].relation() != writer
      and draft.involves(visits[i].relation(), variable)
  }

  claim every relation: Relation {
    if relation != writer and draft.enforces(relation) and draft.involves(relation, variable) {
      is_on(visits, start, relation)
    }
  }

  draft.gather(variable, edit visits, relation => {
    if relation == writer { none } else { Visit.enter(relation, try draft.output(relation)) }
  })
}
