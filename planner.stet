// The DeltaBlue planner, which decides which relations are enforced: whose turn it is, and who wins
// a tie.
//
// Each variable has a walkabout strength (walkabouts.stet), so whether a relation can be enforced
// is known from its own variables. Enforcing it turns one path upstream around (takeover.stet). The
// rest of the graph isn't visited.

part proofs/turns

import ./graph { Draft, Move, Relation, Variable }
import ./proofs/counting { is_region, is_revival }
import ./proofs/flow { feeds }
import ./proofs/soundness {
  are_waiting, costs_at_least, enforces_no_others, is_decided, is_lost, is_moved, is_priced,
  is_settled, is_settled_but_for, is_sound, is_won, keeps_decisions,
}
import ./search { downstream }
import ./strength { Strength, rank_of }
import ./takeover { Blocked, redirect, rivals, take_over }
import ./walkabouts { easiest_output, mark_downstream, price_outputs, renew }

// Why the planner can't make a change.
// - conflict: these are all required, and have too few variables to compute between them.
// - cycle: enforcing a relation leads to a cycle, however the others are turned.
pub type Obstacle = conflict(List<Relation>) | cycle(Blocked)

// Enforces a relation, unless it's a preference and that would cost one that's at least as strong.
// If it fails, the plan in the draft is as it was.
fn enforce(edit draft: Draft, relation: Relation) fails Obstacle {
  proved require is_sound(draft), draft.has(relation), not draft.enforces(relation)
  proved require is_priced(draft, relation)
  claim is_sound(draft) and draft.has_relations_of(old draft)
  claim if draft.enforces(relation) {
    succeeds and is_won(old draft, draft, relation)
  } else {
    draft.has_outputs_of(old draft)
  }

  claim every loser: Relation {
    if is_lost(old draft, draft, loser) { draft.rank(loser) < draft.rank(relation) }
  }

  claim keeps_decisions(old draft, draft)
  claim if succeeds { is_decided(draft, relation) }
  claim if succeeds and not draft.enforces(relation) {
    is_priced(draft, relation) and costs_at_least(draft, relation, draft.rank(relation))
  }

  strength = draft.constraint(relation).strength
  output = easiest_output(draft, relation)
  price = draft.source(output).walkabout.strength()
  if price is some(rival) and not strength.is_stronger_than(rival) {
    if strength is :required { fail :conflict(rivals(draft, relation)) }
    proof counting.outranked_by_price(draft, relation)
    return
  }

  take_over(edit draft, relation, output) catch blocked { fail :cycle(blocked) }
}

// Enforces new relations in order. One that leads to a cycle is put off, and tried again for as
// long as others succeed, since any of them may displace a weaker relation that's in its way.
internal fn enforce_all(edit draft: Draft, relations: [Relation]) fails Obstacle {
  proved require is_settled_but_for(draft, relations), are_waiting(draft, relations)
  claim draft.has_relations_of(old draft)
  claim if succeeds {
    is_settled(draft) and enforces_no_others(old draft, draft, relations)
  }

  var pending = copy relations
  loop {
    invariant draft.has_relations_of(old draft) and enforces_no_others(old draft, draft, relations)
    invariant is_settled_but_for(draft, pending) and are_waiting(draft, pending)
    invariant every relation in pending { relations.has(relation) }

    var blocked = List<Relation>(), first_cycle: Blocked? = none
    for done, relation in pending {
      invariant draft.has_relations_of(old draft)
        and enforces_no_others(old draft, draft, relations)
      invariant is_settled_but_for(draft, blocked + pending[done..])
        and are_waiting(draft, blocked + pending[done..])
      invariant blocked.is_empty() or first_cycle is not none

      price_outputs(edit draft, relation)
      spec before = draft
      enforce(edit draft, relation) catch Obstacle.cycle(cycle) {
        blocked.push(relation)
        if first_cycle is none { first_cycle = cycle }
        continue
      }

      proof settling(before, draft, blocked, pending, done)
    }

    cycle = first_cycle else break
    if blocked.size == pending.size { fail :cycle(cycle) }
    pending = blocked
  }

  renew(edit draft, draft.stale_variables())
}

// Removes relations, and enforces the strongest waiting preferences that now have room. Of equals,
// the favoured ones go first, and then the oldest. Returns those that it enforced.
internal fn remove(
  edit draft: Draft,
  relations: [Relation],
  favoured: Set<Relation> = Set(),
) -> List<Relation> fails Obstacle {
  proved require is_settled(draft)
  claim draft.is_without(old draft, relations)
  claim if succeeds {
    is_settled(draft) and enforces_no_others(old draft, draft, result)
  }

  vacated = take_out(edit draft, relations)
  region = variables_downstream(draft, vacated)
  candidates = waiting_on(draft, region)
  proof counting.removing(old draft, draft, region, candidates)
  waiting = in_turn(draft, candidates, favoured)

  spec var rank = rank_of(:required)
  var revived = List<Relation>(), next = 0
  while next < waiting.size {
    invariant is_revival(old draft, draft, revived, rank) and is_decided_up_to(draft, waiting, next)
    invariant next == waiting.size or rank_of(waiting[next].strength) <= rank

    strength = waiting[next].strength
    var end = next + 1
    while end < waiting.size and waiting[end].strength == strength { end += 1 }

    spec rank = rank_of(strength)
    revive(edit draft, waiting[next..end], edit revived, proof_only(old draft))
    next = end
  }

  renew(edit draft, draft.stale_variables())
  revived
}

// Gives a relation another strength. If it's waiting, it gets another try. If it's enforced, the
// preferences that it could be holding back do. Returns any relation that it enforced.
internal fn change_strength(
  edit draft: Draft,
  relation: Relation,
  strength: Strength,
) -> List<Relation> fails Obstacle {
  proved require is_settled(draft)
  claim draft.is_revision_of(old draft, relation, strength)
  claim if succeeds {
    is_settled(draft) and enforces_no_others(old draft, draft, result)
  }

  outputs = outputs_of(draft, [relation])
  mark_downstream(edit draft, outputs)
  spec marked = draft
  draft.set_strength(relation, strength)
  proof walkabouts.revising(old draft, marked, draft, relation, strength, outputs)
  region = variables_downstream(draft, outputs)
  candidates = if outputs.is_empty() { [relation] } else { waiting_on(draft, region) }
  spec reached = if outputs.is_empty() { outputs } else { region }
  proof counting.revising(old draft, draft, relation, strength, reached, candidates)
  give_turns(edit draft, in_turn(draft, candidates, Set()), relation)
  renew(edit draft, draft.stale_variables())
  candidates.filter(candidate => draft.output(candidate) is not none)
}

// Enforces each of these relations that wins its place, now that one's strength has `changed`.
//
// One that leads to a cycle can go on waiting only if an equal takes the place instead. A weaker
// one mustn't get there first, so its equals have their turns at once, and not in a later round as
// in `enforce_all`. It then has a whole turn again, unlike in `revive`, since it may now win a tie.
fn give_turns(edit draft: Draft, waiting: [Waiting], changed: Relation) fails Obstacle {
  proved require is_sound(draft), every each in waiting { draft.has(each.relation) }
  claim are_turns(old draft, draft, waiting)
  claim if succeeds {
    every each in waiting { is_decided(draft, each.relation) }
  }

  for done, Waiting { relation, strength } in waiting {
    // A later turn never undecides an earlier one.
    invariant are_turns(old draft, draft, waiting)
    invariant every each in waiting[..done] { is_decided(draft, each.relation) }

    challenge(edit draft, relation, changed) catch obstacle {
      equals = waiting[done + 1..].filter(later => later.strength == strength)
      if equals.is_empty() { fail obstacle }
      for equal in equals {
        invariant are_turns(old draft, draft, waiting)
        invariant every each in waiting[..done] { is_decided(draft, each.relation) }

        challenge(edit draft, equal.relation, changed) catch _ {}
      }

      challenge(edit draft, relation, changed)
    }
  }
}

fn challenge(edit draft: Draft, relation: Relation, changed: Relation) fails Obstacle {
  proved require is_sound(draft), draft.has(relation)
  claim is_turn(old draft, draft, relation)
  claim if succeeds { is_decided(draft, relation) }

  if draft.output(relation) is not none { return }
  price_outputs(edit draft, relation)
  enforce(edit draft, relation)
  if draft.output(relation) is none { break_tie(edit draft, relation, changed) }
}

// Has a waiting preference take the place of the newest equal that it competes with, if the change
// of strength has put their tie in question. If that makes a cycle, an older equal may give way
// instead, but none that's older than the changed one. Otherwise it just goes on waiting.
fn break_tie(edit draft: Draft, relation: Relation, changed: Relation) {
  proved require is_sound(draft), draft.has(relation), not draft.enforces(relation)
  proved require is_priced(draft, relation), not draft.is_required(relation)
  claim is_turn(old draft, draft, relation)

  strength = draft.constraint(relation).strength
  output = easiest_output(draft, relation)
  :held(newest, price) = draft.source(output).walkabout else return
  is_tie = price == strength and draft.constraint(changed).strength == strength
  if is_tie and wins_tie(draft, relation, newest, changed) {
    take_over(edit draft, relation, output, oldest_loser: changed) catch _ {}
  }
}

// Whether a waiting preference has a right to the place of `newest`, by the rules for ties in
// NOTES.md. All three are equally strong, and a lower handle is an older one.
fn wins_tie(draft: Draft, waiting: Relation, newest: Relation, changed: Relation) -> Bool {
  // The changed one is waiting, and goes on waiting if it's the newest itself.
  if waiting == changed { return waiting < newest }

  // The changed one was enforced, and gives a turn only to an older equal.
  if changed < waiting { return false }

  // It also has to be part of the tie, which it can't be if it's newer than the newest of them.
  changed == newest or (changed < newest and rivals(draft, waiting).has(changed))
}

data Waiting { relation: Relation, strength: Strength }

// Puts the strongest first. Of equals, the favoured ones go first, and then the oldest.
fn in_turn(draft: Draft, relations: [Relation], favoured: Set<Relation>) -> List<Waiting> {
  proved require every relation in relations { draft.has(relation) }
  claim is_strongest_first(draft, result)
  claim every relation in relations { is_listed(result, 0, relation) }
  claim every each in result { relations.has(each.relation) }

  var waiting = List<Waiting>()
  for done, relation in relations {
    invariant waiting.size == done and every i in 0..done {
      waiting[i].relation == relations[i]
        and rank_of(waiting[i].strength) == draft.rank(relations[i])
    }

    waiting.push(Waiting { relation, strength: draft.constraint(relation).strength })
  }

  waiting.sort_by(each => (not favoured.has(each.relation), each.relation))
  waiting.sort_with((a, b) => a.strength.is_stronger_than(b.strength))
  waiting
}

// Removes relations without filling their places, and returns the variables that they computed.
fn take_out(edit draft: Draft, relations: [Relation]) -> List<Variable> {
  require relations.all(relation => draft.contains(relation))
  proved require is_sound(draft)
  claim is_sound(draft) and draft.is_without(old draft, relations)
  claim counting.leaves_alone(old draft, draft, result)

  vacated = outputs_of(draft, relations)
  moves = relations.map(relation => Move { relation, output: none })
  prove every relation: Relation { is_moved(moves, relation) == relations.has(relation) }
  _ = redirect(edit draft, moves)
  spec moved = draft
  for relation in relations { draft.remove(relation) }

  proof soundness.stays_sound(moved, draft)
  vacated
}

fn outputs_of(draft: Draft, relations: [Relation]) -> List<Variable> {
  claim every relation in relations {
    if draft.output_of(relation) is some(output) { result.has(output) }
  }

  claim if every relation in relations { draft.has(relation) } {
    every output in result {
      any relation in relations { draft.output_of(relation) == output }
    }
  }

  var outputs = List<Variable>()
  for relation in relations {
    if draft.output(relation) is some(output) { outputs.push(output) }
  }

  outputs
}

// Enforces those of some equally strong preferences that have room, and adds them to `revived`.
// `start` is the draft before the removal.
//
// One that leads to a cycle isn't tried again, as it is in `enforce_all` and `give_turns`. Nothing
// is displaced here, and enforcing more relations never undoes a cycle. So it can go on waiting
// only if its equals have taken its room.
fn revive(
  edit draft: Draft,
  equals: [Waiting],
  edit revived: List<Relation>,
  start: ProofOnly<Draft>,
) fails Obstacle {
  spec rank = rank_of(equals.first()?.strength)
  proved require is_revival(start, draft, revived, rank)
  proved require every each in equals {
    draft.has(each.relation) and draft.rank(each.relation) == rank
  }

  claim draft.has_relations_of(old draft)
  claim is_revival(start, draft, revived, rank) and keeps_decisions(old draft, draft)
  claim if succeeds {
    every each in equals { is_decided(draft, each.relation) }
  }

  var blocked = List<(Relation, Obstacle)>()
  for Waiting { relation, .. } in equals {
    invariant is_revival(start, draft, revived, rank) and keeps_decisions(old draft, draft)
    invariant every pair in blocked { draft.has(pair.0) and draft.rank(pair.0) == rank }

    price_outputs(edit draft, relation)
    if draft.output(relation) is not none or not has_room(draft, relation) {
      proof counting.shut_out(start, draft, revived, relation)
      continue
    }

    enforce(edit draft, relation) catch obstacle {
      blocked.push((relation, obstacle))
      continue
    }

    revived.push(relation)
  }

  for done, (relation, obstacle) in blocked {
    invariant every each in equals {
      is_decided(draft, each.relation)
        or any i in done..blocked.size { blocked[i].0 == each.relation }
    }

    price_outputs(edit draft, relation)
    if has_room(draft, relation) { fail obstacle }
    proof counting.shut_out(start, draft, revived, relation)
  }
}

// Whether a relation could be enforced without giving up another.
fn has_room(draft: Draft, relation: Relation) -> Bool {
  proved require is_priced(draft, relation)
  claim if draft.has(relation) {
    result == not costs_at_least(draft, relation, rank_of(none) + 1)
  }

  draft.source(easiest_output(draft, relation)).walkabout is :free(_)
}

// Returns these variables and those downstream of them. After a removal, no other variable's
// walkabout strength has changed, so no relation that has none of them can have gained room.
fn variables_downstream(draft: Draft, variables: [Variable]) -> List<Variable> {
  claim is_region(draft, result) and every variable in variables { result.has(variable) }

  order = downstream(draft, variables)
  computed = outputs_of(draft, order)

  prove every writer in order {
    every relation: Relation {
      if draft.enforces(relation)
          and draft.output_of(writer) is some(output)
          and draft.involves(relation, output) {
        relation == writer or feeds(draft, writer, relation)
      }
    }
  }

  variables + computed
}

// Returns the relations that have one of these variables, and aren't enforced.
fn waiting_on(draft: Draft, variables: [Variable]) -> List<Relation> {
  claim every relation in result { draft.has(relation) }
  claim every variable in variables {
    every relation: Relation {
      if draft.involves(relation, variable) and not draft.enforces(relation) {
        result.has(relation)
      }
    }
  }

  var waiting = List<Relation>()
  for done, variable in variables {
    invariant every relation in waiting { draft.has(relation) }
    invariant every i in 0..done {
      every relation: Relation {
        if draft.involves(relation, variables[i]) and not draft.enforces(relation) {
          waiting.has(relation)
        }
      }
    }

    draft.gather(variable, edit waiting, relation => if draft.output(relation) is none {
      relation
    } else {
      none
    })
  }

  Set.of(waiting).into_list()
}
