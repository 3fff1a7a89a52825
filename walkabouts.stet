// Keeps each variable's walkabout strength, and finds a relation's cheapest output by them.
//
// A move marks the walkabout strengths downstream of it as stale. A stale one is renewed when it's
// needed, or else at the end of the change. So if many relations are enforced together, what's
// downstream of them all isn't renewed for each.

part proofs/marking

import ./graph { Draft, Relation, Source, Variable, Walkabout }
import ./proofs/soundness {
  is_matched, is_priced, is_recorded, is_same_plan, is_sound, is_walkabout, price_of,
}
import ./strength { Strength }

pub data Cycle {}

// Makes stale the output of each relation that has one of these variables, and all that's
// downstream.
internal fn mark_downstream(edit draft: Draft, variables: [Variable]) {
  proved require is_sound(draft)
  claim are_marked(old draft, draft, variables, [])

  prove every relation: Relation {
    if draft.output_of(relation) is some(output) { draft.source_of(output).writer == relation }
  } by {
    soundness.sound_for(draft, relation)
  }

  var unvisited = List<Variable>()
  for done, variable in variables {
    invariant are_marked(old draft, draft, variables[..done], unvisited)

    draft.push_outputs(edit unvisited, variable)
  }

  while unvisited.pop() is some(variable) {
    invariant are_marked(old draft, draft, variables, unvisited)

    // What's downstream of a stale variable is stale already.
    source = draft.source(variable)
    if source.walkabout is :stale { continue }
    draft.set_source(variable, Source { ..source, walkabout: :stale })
    draft.push_outputs(edit unvisited, variable)
  }
}

// Renews the walkabout strengths that say whether a relation can be enforced.
internal fn price_outputs(edit draft: Draft, relation: Relation) {
  proved require is_sound(draft)
  claim is_same_plan(old draft, draft) and is_priced(draft, relation)

  outputs = draft.constraint(relation).outputs()
  stale = outputs.filter(output => draft.source(output).walkabout is :stale)
  if not stale.is_empty() { renew(edit draft, stale) }
}

internal fn renew(edit draft: Draft, take variables: List<Variable>) {
  proved require is_sound(draft)
  claim is_same_plan(old draft, draft)
  claim every variable in variables { not draft.is_stale(variable) }
  claim makes_none_stale(old draft, draft)

  renew_or_find_cycle(edit draft, variables) catch _ { panic("moves that form a cycle are undone") }
  proof soundness.stays_decided(old draft, draft)
}

// Works out the walkabout strengths of these variables, and first of those upstream, if they're
// stale.
internal fn renew_or_find_cycle(edit draft: Draft, take variables: List<Variable>) fails Cycle {
  proved require is_sound(draft)
  claim is_sound(draft) and draft.has_relations_of(old draft) and draft.has_outputs_of(old draft)
  claim makes_none_stale(old draft, draft)
  claim if succeeds {
    every variable in variables { not draft.is_stale(variable) }
  }

  var unvisited = variables, entered = Set<Variable>()
  unvisited.reverse()
  while unvisited.last() is some(variable) {
    // Each pass leaves the draft sound, so the search can stop at a cycle.
    invariant is_sound(draft) and makes_none_stale(old draft, draft)
    invariant every each in old variables { unvisited.has(each) or not draft.is_stale(each) }

    source = draft.source(variable)
    if source.walkabout is not :stale {
      _ = unvisited.pop()
      continue
    }

    writer = source.writer else panic("a free variable is never stale")
    inputs = draft.stale_inputs(writer, variable)
    if inputs.is_empty() {
      spec before = draft
      draft.set_source(variable, Source {
        writer,
        walkabout: walkabout_of(draft, writer, variable),
      })

      proof renewing(before, draft, writer, variable)
      _ = unvisited.pop()
    } else if entered.add(variable) {
      unvisited.append(inputs)
    } else {
      fail Cycle {}
    }
  }
}

// Whether `a` is the cheaper one to give up.
fn is_easier(a: Walkabout, b: Walkabout) -> Bool {
  claim if result { a.price() <= b.price() } else { a.price() >= b.price() }

  if a is :stale or b is :stale { panic("a walkabout strength is renewed before it's used") }
  a.effort() < b.effort()
}

// Returns the output that's cheapest for a relation to take over. A tie goes to the first method.
internal fn easiest_output(draft: Draft, relation: Relation) -> Variable {
  claim if draft.has(relation) { draft.can_compute(relation, result) }
  claim every other: Variable {
    if draft.can_compute(relation, other) { price_of(draft, result) <= price_of(draft, other) }
  }

  easiest_other_output(draft, relation, none) else panic("a relation has a method")
}

internal fn easiest_other_output(
  draft: Draft,
  relation: Relation,
  current: Variable?,
) -> Variable? {
  claim if draft.has(relation) and result is some(output) {
    output != current and draft.can_compute(relation, output)
  }

  claim every other: Variable {
    if other != current and draft.can_compute(relation, other) {
      result is some(output) and price_of(draft, output) <= price_of(draft, other)
    }
  }

  if draft.lineup(relation) is some(lineup) {
    easiest_of(draft, lineup.shortlist(current), current)
  } else {
    easiest_of(draft, draft.constraint(relation).outputs(), current)
  }
}

fn easiest_of(draft: Draft, outputs: [Variable], current: Variable?) -> Variable? {
  claim if result is some(output) { output != current and outputs.has(output) }
  claim every other in outputs {
    other == current
      or (result is some(output) and price_of(draft, output) <= price_of(draft, other))
  }

  var best: (Variable, Walkabout)? = none
  for done, variable in outputs {
    invariant if best is some((output, least)) {
      output != current and outputs.has(output) and least.price() == price_of(draft, output)
    }

    invariant every other in outputs[..done] {
      other == current or (best is some((_, least)) and least.price() <= price_of(draft, other))
    }

    if variable == current { continue }
    walkabout = draft.source(variable).walkabout
    if best is some((_, least)) and not is_easier(walkabout, least) { continue }
    best = (variable, walkabout)
  }

  (try best).0
}

// A relation can let go of its output by giving up, or by taking over another of its variables.
fn walkabout_of(draft: Draft, relation: Relation, output: Variable) -> Walkabout {
  claim if draft.has(relation) { is_walkabout(draft, relation, output, result) }
  claim result is not :stale

  giving_up = Walkabout.held(relation, draft.constraint(relation).strength)
  other = easiest_other_output(draft, relation, output) else return giving_up
  match draft.source(other).walkabout {
    :free(distance) => :free(distance + 1)
    upstream => if is_easier(upstream, giving_up) { upstream } else { giving_up }
  }
}
