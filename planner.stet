// The DeltaBlue planner, which chooses the variable that each relation computes.
//
// Each variable has a walkabout strength, so whether a relation can be enforced is known from its
// own variables. Enforcing it turns one path upstream around, and marks the walkabout strengths
// downstream as stale. The rest of the graph isn't visited.
//
// A stale one is renewed when it's needed, or else at the end of the change. So if many relations
// are enforced together, what's downstream of them all isn't renewed for each.

part proofs/moves, proofs/path, proofs/search, proofs/turns

import ./graph { Draft, Move, Relation, Source, Variable, Walkabout }
import ./proofs/counting { is_region, is_revival }
import ./proofs/flow { feeds, has_no_extras, is_complete, is_in_order, touches }
import ./proofs/soundness {
  are_made, are_possible, are_waiting, costs_at_least, enforces_no_others, is_current, is_decided,
  is_exchange, is_lost, is_matched, is_moved, is_priced, is_recorded, is_same_plan, is_settled,
  is_settled_but_for, is_sound, is_walkabout, is_won, keeps_decisions, price_of,
}
import ./strength { Strength, rank_of }
import ./untangle

// Why the planner can't make a change.
// - conflict: these are all required, and have too few variables to compute between them.
// - cycle: enforcing a relation leads to a cycle, however the others are turned.
pub type Obstacle = conflict(List<Relation>) | cycle(Blocked)

// A relation that leads to a cycle, and the one that would have given way to it, if any. Many are
// only put off, so the cycle's other relations aren't sought until a call is refused.
pub data Blocked { relation: Relation, loser: Relation? }

// Enforces a relation, unless it's a preference and that would cost one that's at least as strong.
// If it fails, the plan in the draft is as it was.
fn enforce(edit draft: Draft, relation: Relation) fails Obstacle {
  proved require is_sound(draft), draft.has(relation), not draft.enforces(relation)
  proved require is_priced(draft, relation)
  claim is_sound(draft) and draft.has_relations_of(old draft)
  claim if draft.enforces(relation) {
    succeeds and is_won(old draft, draft, relation)
  } else {
    draft.has_outputs_of(old draft)
  }

  claim every loser: Relation {
    if is_lost(old draft, draft, loser) { draft.rank(loser) < draft.rank(relation) }
  }

  claim keeps_decisions(old draft, draft)
  claim if succeeds { is_decided(draft, relation) }
  claim if succeeds and not draft.enforces(relation) {
    is_priced(draft, relation) and costs_at_least(draft, relation, draft.rank(relation))
  }

  strength = draft.constraint(relation).strength
  output = easiest_output(draft, relation)
  price = draft.source(output).walkabout.strength()
  if price is some(rival) and not strength.is_stronger_than(rival) {
    if strength is :required { fail :conflict(rivals(draft, relation)) }
    proof counting.outranked_by_price(draft, relation)
    return
  }

  take_over(edit draft, relation, output) catch blocked { fail :cycle(blocked) }
}

// Enforces a relation at the price of `output`, which is its cheapest. If the path from there ends
// in a cycle, it untangles what's upstream, and may then give up another relation of the same
// strength, though none that's older than `oldest_loser`. If it fails, the plan is as it was.
fn take_over(
  edit draft: Draft,
  relation: Relation,
  output: Variable,
  oldest_loser: Relation? = none,
) fails Blocked {
  spec cost = price_of(old draft, output)
  proved require is_sound(draft), draft.can_compute(relation, output), not draft.enforces(relation)
  proved require is_priced(draft, relation), is_affordable(draft, relation, output)
  claim is_sound(draft) and draft.has_relations_of(old draft) and keeps_decisions(old draft, draft)
  claim if succeeds {
    draft.enforces(relation) and is_won(old draft, draft, relation)
  } else {
    draft.has_outputs_of(old draft)
  }

  claim every loser: Relation {
    if is_lost(old draft, draft, loser) { draft.rank(loser) == cost }
  }

  price = draft.source(output).walkabout.strength()
  path = moves_to_take(draft, relation, output)
  make_moves(edit draft, path) catch _ {
    proof soundness.stays_decided(old draft, draft)
    losers = rivals(draft, relation).filter(rival => {
      is_too_old = oldest_loser is some(oldest) and rival < oldest
      rival != relation and not is_too_old
    })

    moves = untangle.find_moves(draft, relation, price, losers)
      else fail Blocked { relation, loser: path.last_where(move => move.output is none)?.relation }

    prove is_exchange(old draft, moves, relation, cost)
    make_moves(edit draft, moves) catch _ { panic("untangled moves form no cycle") }
    proof winning(old draft, draft, moves, relation, cost)
    return
  }

  // Whichever way the moves were found, what was outranked still is, and so is what was given up.
  proof winning(old draft, draft, path, relation, cost)
}

// Enforces new relations in order. One that leads to a cycle is put off, and tried again for as
// long as others succeed, since any of them may displace a weaker relation that's in its way.
internal fn enforce_all(edit draft: Draft, relations: [Relation]) fails Obstacle {
  proved require is_settled_but_for(draft, relations), are_waiting(draft, relations)
  claim draft.has_relations_of(old draft)
  claim if succeeds {
    is_settled(draft) and enforces_no_others(old draft, draft, relations)
  }

  var pending = copy relations
  loop {
    invariant draft.has_relations_of(old draft) and enforces_no_others(old draft, draft, relations)
    invariant is_settled_but_for(draft, pending) and are_waiting(draft, pending)
    invariant every relation in pending { relations.has(relation) }

    var blocked = List<Relation>(), first_cycle: Blocked? = none
    for done, relation in pending {
      invariant draft.has_relations_of(old draft)
        and enforces_no_others(old draft, draft, relations)
      invariant is_settled_but_for(draft, blocked + pending[done..])
        and are_waiting(draft, blocked + pending[done..])
      invariant blocked.is_empty() or first_cycle is not none

      price_outputs(edit draft, relation)
      spec before = draft
      enforce(edit draft, relation) catch Obstacle.cycle(cycle) {
        blocked.push(relation)
        if first_cycle is none { first_cycle = cycle }
        continue
      }

      proof settling(before, draft, blocked, pending, done)
    }

    cycle = first_cycle else break
    if blocked.size == pending.size { fail :cycle(cycle) }
    pending = blocked
  }

  renew(edit draft, draft.stale_variables())
}

// Removes relations, and enforces the strongest waiting preferences that now have room. Of equals,
// the favoured ones go first, and then the oldest. Returns those that it enforced.
internal fn remove(
  edit draft: Draft,
  relations: [Relation],
  favoured: Set<Relation>,
) -> List<Relation> fails Obstacle {
  proved require is_settled(draft)
  claim draft.is_without(old draft, relations)
  claim if succeeds {
    is_settled(draft) and enforces_no_others(old draft, draft, result)
  }

  vacated = take_out(edit draft, relations)
  region = variables_downstream(draft, vacated)
  candidates = waiting_on(draft, region)
  proof counting.removing(old draft, draft, region, candidates)
  waiting = in_turn(draft, candidates, favoured)

  spec var rank = rank_of(:required)
  var revived = List<Relation>(), next = 0
  while next < waiting.size {
    invariant is_revival(old draft, draft, revived, rank) and is_decided_up_to(draft, waiting, next)
    invariant next == waiting.size or rank_of(waiting[next].strength) <= rank

    strength = waiting[next].strength
    var end = next + 1
    while end < waiting.size and waiting[end].strength == strength { end += 1 }

    spec rank = rank_of(strength)
    revive(edit draft, waiting[next..end], edit revived, proof_only(old draft))
    next = end
  }

  renew(edit draft, draft.stale_variables())
  revived
}

// Gives a relation another strength. If it's waiting, it gets another try. If it's enforced, the
// preferences that it could be holding back do. Returns any relation that it enforced.
internal fn change_strength(
  edit draft: Draft,
  relation: Relation,
  strength: Strength,
) -> List<Relation> fails Obstacle {
  proved require is_settled(draft)
  claim draft.is_revision_of(old draft, relation, strength)
  claim if succeeds {
    is_settled(draft) and enforces_no_others(old draft, draft, result)
  }

  outputs = outputs_of(draft, [relation])
  mark_downstream(edit draft, outputs)
  spec marked = draft
  draft.set_strength(relation, strength)
  proof revising(old draft, marked, draft, relation, strength, outputs)
  region = variables_downstream(draft, outputs)
  candidates = if outputs.is_empty() { [relation] } else { waiting_on(draft, region) }
  spec reached = if outputs.is_empty() { outputs } else { region }
  proof counting.revising(old draft, draft, relation, strength, reached, candidates)
  give_turns(edit draft, in_turn(draft, candidates, Set()), relation)
  renew(edit draft, draft.stale_variables())
  candidates.filter(candidate => draft.output(candidate) is not none)
}

// Enforces each of these relations that wins its place, now that one's strength has `changed`.
//
// One that leads to a cycle can go on waiting only if an equal takes the place instead. A weaker
// one mustn't get there first, so its equals have their turns at once, and not in a later round as
// in `enforce_all`. It then has a whole turn again, unlike in `revive`, since it may now win a tie.
fn give_turns(edit draft: Draft, waiting: [Waiting], changed: Relation) fails Obstacle {
  proved require is_sound(draft), every each in waiting { draft.has(each.relation) }
  claim are_turns(old draft, draft, waiting)
  claim if succeeds {
    every each in waiting { is_decided(draft, each.relation) }
  }

  for done, Waiting { relation, strength } in waiting {
    // A later turn never undecides an earlier one.
    invariant are_turns(old draft, draft, waiting)
    invariant every each in waiting[..done] { is_decided(draft, each.relation) }

    challenge(edit draft, relation, changed) catch obstacle {
      equals = waiting[done + 1..].filter(later => later.strength == strength)
      if equals.is_empty() { fail obstacle }
      for equal in equals {
        invariant are_turns(old draft, draft, waiting)
        invariant every each in waiting[..done] { is_decided(draft, each.relation) }

        challenge(edit draft, equal.relation, changed) catch _ {}
      }

      challenge(edit draft, relation, changed)
    }
  }
}

fn challenge(edit draft: Draft, relation: Relation, changed: Relation) fails Obstacle {
  proved require is_sound(draft), draft.has(relation)
  claim is_turn(old draft, draft, relation)
  claim if succeeds { is_decided(draft, relation) }

  if draft.output(relation) is not none { return }
  price_outputs(edit draft, relation)
  enforce(edit draft, relation)
  if draft.output(relation) is none { break_tie(edit draft, relation, changed) }
}

// Has a waiting preference take the place of the newest equal that it competes with, if the change
// of strength has put their tie in question. If that makes a cycle, an older equal may give way
// instead, but none that's older than the changed one. Otherwise it just goes on waiting.
fn break_tie(edit draft: Draft, relation: Relation, changed: Relation) {
  proved require is_sound(draft), draft.has(relation), not draft.enforces(relation)
  proved require is_priced(draft, relation), not draft.is_required(relation)
  claim is_turn(old draft, draft, relation)

  strength = draft.constraint(relation).strength
  output = easiest_output(draft, relation)
  :held(newest, price) = draft.source(output).walkabout else return
  is_tie = price == strength and draft.constraint(changed).strength == strength
  if is_tie and wins_tie(draft, relation, newest, changed) {
    take_over(edit draft, relation, output, oldest_loser: changed) catch _ {}
  }
}

// Whether a waiting preference has a right to the place of `newest`, by the rules for ties in
// NOTES.md. All three are equally strong, and a lower handle is an older one.
fn wins_tie(draft: Draft, waiting: Relation, newest: Relation, changed: Relation) -> Bool {
  // The changed one is waiting, and goes on waiting if it's the newest itself.
  if waiting == changed { return waiting < newest }

  // The changed one was enforced, and gives a turn only to an older equal.
  if changed < waiting { return false }

  // It also has to be part of the tie, which it can't be if it's newer than the newest of them.
  changed == newest or (changed < newest and rivals(draft, waiting).has(changed))
}

data Waiting { relation: Relation, strength: Strength }

// Puts the strongest first. Of equals, the favoured ones go first, and then the oldest.
fn in_turn(draft: Draft, relations: [Relation], favoured: Set<Relation>) -> List<Waiting> {
  proved require every relation in relations { draft.has(relation) }
  claim is_strongest_first(draft, result)
  claim every relation in relations { is_listed(result, 0, relation) }
  claim every each in result { relations.has(each.relation) }

  var waiting = List<Waiting>()
  for done, relation in relations {
    invariant waiting.size == done and every i in 0..done {
      waiting[i].relation == relations[i]
        and rank_of(waiting[i].strength) == draft.rank(relations[i])
    }

    waiting.push(Waiting { relation, strength: draft.constraint(relation).strength })
  }

  waiting.sort_by(each => (not favoured.has(each.relation), each.relation))
  waiting.sort_with((a, b) => a.strength.is_stronger_than(b.strength))
  waiting
}

// Removes relations without filling their places, and returns the variables that they computed.
fn take_out(edit draft: Draft, relations: [Relation]) -> List<Variable> {
  require relations.all(relation => draft.contains(relation))
  proved require is_sound(draft)
  claim is_sound(draft) and draft.is_without(old draft, relations)
  claim counting.leaves_alone(old draft, draft, result)

  vacated = outputs_of(draft, relations)
  moves = relations.map(relation => Move { relation, output: none })
  prove every relation: Relation { is_moved(moves, relation) == relations.has(relation) }
  _ = redirect(edit draft, moves)
  spec moved = draft
  for relation in relations { draft.remove(relation) }

  proof soundness.stays_sound(moved, draft)
  vacated
}

fn outputs_of(draft: Draft, relations: [Relation]) -> List<Variable> {
  claim every relation in relations {
    if draft.output_of(relation) is some(output) { result.has(output) }
  }

  claim if every relation in relations { draft.has(relation) } {
    every output in result {
      any relation in relations { draft.output_of(relation) == output }
    }
  }

  var outputs = List<Variable>()
  for relation in relations {
    if draft.output(relation) is some(output) { outputs.push(output) }
  }

  outputs
}

// Enforces those of some equally strong preferences that have room, and adds them to `revived`.
// `start` is the draft before the removal.
//
// One that leads to a cycle isn't tried again, as it is in `enforce_all` and `give_turns`. Nothing
// is displaced here, and enforcing more relations never undoes a cycle. So it can go on waiting
// only if its equals have taken its room.
fn revive(
  edit draft: Draft,
  equals: [Waiting],
  edit revived: List<Relation>,
  start: ProofOnly<Draft>,
) fails Obstacle {
  spec rank = rank_of(equals.first()?.strength)
  proved require is_revival(start, draft, revived, rank)
  proved require every each in equals {
    draft.has(each.relation) and draft.rank(each.relation) == rank
  }

  claim draft.has_relations_of(old draft)
  claim is_revival(start, draft, revived, rank) and keeps_decisions(old draft, draft)
  claim if succeeds {
    every each in equals { is_decided(draft, each.relation) }
  }

  var blocked = List<(Relation, Obstacle)>()
  for Waiting { relation, .. } in equals {
    invariant is_revival(start, draft, revived, rank) and keeps_decisions(old draft, draft)
    invariant every pair in blocked { draft.has(pair.0) and draft.rank(pair.0) == rank }

    price_outputs(edit draft, relation)
    if draft.output(relation) is not none or not has_room(draft, relation) {
      proof counting.shut_out(start, draft, revived, relation)
      continue
    }

    enforce(edit draft, relation) catch obstacle {
      blocked.push((relation, obstacle))
      continue
    }

    revived.push(relation)
  }

  for done, (relation, obstacle) in blocked {
    invariant every each in equals {
      is_decided(draft, each.relation)
        or any i in done..blocked.size { blocked[i].0 == each.relation }
    }

    price_outputs(edit draft, relation)
    if has_room(draft, relation) { fail obstacle }
    proof counting.shut_out(start, draft, revived, relation)
  }
}

// Whether a relation could be enforced without giving up another.
fn has_room(draft: Draft, relation: Relation) -> Bool {
  proved require is_priced(draft, relation)
  claim if draft.has(relation) {
    result == not costs_at_least(draft, relation, rank_of(none) + 1)
  }

  draft.source(easiest_output(draft, relation)).walkabout is :free(_)
}

// Returns these variables and those downstream of them. After a removal, no other variable's
// walkabout strength has changed, so no relation that has none of them can have gained room.
fn variables_downstream(draft: Draft, variables: [Variable]) -> List<Variable> {
  claim is_region(draft, result) and every variable in variables { result.has(variable) }

  order = downstream(draft, variables)
  computed = outputs_of(draft, order)

  prove every writer in order {
    every relation: Relation {
      if draft.enforces(relation)
          and draft.output_of(writer) is some(output)
          and draft.involves(relation, output) {
        relation == writer or feeds(draft, writer, relation)
      }
    }
  }

  variables + computed
}

// Returns the relations that have one of these variables, and aren't enforced.
fn waiting_on(draft: Draft, variables: [Variable]) -> List<Relation> {
  claim every relation in result { draft.has(relation) }
  claim every variable in variables {
    every relation: Relation {
      if draft.involves(relation, variable) and not draft.enforces(relation) {
        result.has(relation)
      }
    }
  }

  var waiting = List<Relation>()
  for done, variable in variables {
    invariant every relation in waiting { draft.has(relation) }
    invariant every i in 0..done {
      every relation: Relation {
        if draft.involves(relation, variables[i]) and not draft.enforces(relation) {
          waiting.has(relation)
        }
      }
    }

    draft.gather(variable, edit waiting, relation => if draft.output(relation) is none {
      relation
    } else {
      none
    })
  }

  Set.of(waiting).into_list()
}

// Returns the enforced relations that have one of these variables, and all those downstream of
// them. Each comes after the ones that compute its inputs.
pub fn downstream(draft: Draft, variables: [Variable]) -> List<Relation> {
  claim is_complete(draft, variables, result) and has_no_extras(draft, variables, result)
  claim is_in_order(draft, result)

  // This is a depth-first search with a stack of its own, since a chain may be of any length.
  var visits = first_visits(draft, variables), order = List<Relation>()
  var is_finished = Map<Relation, Bool>()
  while visits.last() is some(visit) {
    invariant is_stack(draft, visits, is_finished)
    invariant nothing_is_missed(draft, variables, visits, is_finished)
    invariant each_has_a_reason(draft, variables, visits, is_finished)
    invariant is_postorder(draft, order, is_finished)

    spec before = visits
    spec marks = is_finished
    spec done = order
    _ = visits.pop()
    match visit {
      :enter(relation, output) => match is_finished.get(relation) {
        none => {
          is_finished[relation] = false
          visits.push(:leave(relation))
          spec left = visits
          push_visits(edit visits, draft, output, relation)
          proof entering(
            draft, variables, before, marks, left, visits, is_finished, order, relation, output,
          )
        }
        some(false) => panic("moves that form a cycle are undone")
        some(true) => {
          proof skipping(draft, variables, before, marks, visits, relation, output)
        }
      }
      :leave(relation) => {
        is_finished[relation] = true
        order.push(relation)
        proof leaving(draft, variables, before, marks, done, visits, is_finished, order, relation)
      }
    }
  }

  spec backward = order
  order.reverse()
  proof finishing(draft, variables, is_finished, backward, order)
  order
}

// The relations that are waiting to be left are the path that the search has taken.
type Visit = enter(Relation, Variable) | leave(Relation)

fn first_visits(draft: Draft, variables: [Variable]) -> List<Visit> {
  claim every visit in result {
    is_entry(draft, visit) and touches(draft, visit.relation(), variables)
  }

  claim every relation: Relation {
    if touches(draft, relation, variables) { is_on(result, 0, relation) }
  }

  var visits = List<Visit>()
  for variable in variables { push_visits(edit visits, draft, variable, none) }

  visits
}

fn push_visits(edit visits: List<Visit>, draft: Draft, variable: Variable, writer: Relation?) {
  spec start = old visits.size
  claim (old visits).is_prefix_of(visits)
  claim every i in start..visits.size {
    is_entry(draft, visits[i])
      and visits[i].relation() != writer
      and draft.involves(visits[i].relation(), variable)
  }

  claim every relation: Relation {
    if relation != writer and draft.enforces(relation) and draft.involves(relation, variable) {
      is_on(visits, start, relation)
    }
  }

  draft.gather(variable, edit visits, relation => {
    if relation == writer { none } else { Visit.enter(relation, try draft.output(relation)) }
  })
}

// Whether `a` is the cheaper one to give up.
fn is_easier(a: Walkabout, b: Walkabout) -> Bool {
  claim if result { a.price() <= b.price() } else { a.price() >= b.price() }

  if a is :stale or b is :stale { panic("a walkabout strength is renewed before it's used") }
  a.effort() < b.effort()
}

// Returns the output that's cheapest for a relation to take over. A tie goes to the first method.
fn easiest_output(draft: Draft, relation: Relation) -> Variable {
  claim if draft.has(relation) { draft.can_compute(relation, result) }
  claim every other: Variable {
    if draft.can_compute(relation, other) { price_of(draft, result) <= price_of(draft, other) }
  }

  easiest_other_output(draft, relation, none) else panic("a relation has a method")
}

fn easiest_other_output(draft: Draft, relation: Relation, current: Variable?) -> Variable? {
  claim if draft.has(relation) and result is some(output) {
    output != current and draft.can_compute(relation, output)
  }

  claim every other: Variable {
    if other != current and draft.can_compute(relation, other) {
      result is some(output) and price_of(draft, output) <= price_of(draft, other)
    }
  }

  if draft.lineup(relation) is some(lineup) {
    easiest_of(draft, lineup.shortlist(current), current)
  } else {
    easiest_of(draft, draft.constraint(relation).outputs(), current)
  }
}

fn easiest_of(draft: Draft, outputs: [Variable], current: Variable?) -> Variable? {
  claim if result is some(output) { output != current and outputs.has(output) }
  claim every other in outputs {
    other == current
      or (result is some(output) and price_of(draft, output) <= price_of(draft, other))
  }

  var best: (Variable, Walkabout)? = none
  for done, variable in outputs {
    invariant if best is some((output, least)) {
      output != current and outputs.has(output) and least.price() == price_of(draft, output)
    }

    invariant every other in outputs[..done] {
      other == current or (best is some((_, least)) and least.price() <= price_of(draft, other))
    }

    if variable == current { continue }
    walkabout = draft.source(variable).walkabout
    if best is some((_, least)) and not is_easier(walkabout, least) { continue }
    best = (variable, walkabout)
  }

  (try best).0
}

// A relation can let go of its output by giving up, or by taking over another of its variables.
fn walkabout_of(draft: Draft, relation: Relation, output: Variable) -> Walkabout {
  claim if draft.has(relation) { is_walkabout(draft, relation, output, result) }
  claim result is not :stale

  giving_up = Walkabout.held(relation, draft.constraint(relation).strength)
  other = easiest_other_output(draft, relation, output) else return giving_up
  match draft.source(other).walkabout {
    :free(distance) => :free(distance + 1)
    upstream => if is_easier(upstream, giving_up) { upstream } else { giving_up }
  }
}

// Follows the walkabout strengths upstream. Each relation on the way loses its output and takes the
// next one's, until one takes a free variable or is the one to give up.
fn moves_to_take(draft: Draft, relation: Relation, output: Variable) -> List<Move> {
  proved require is_sound(draft), draft.can_compute(relation, output), not draft.enforces(relation)
  proved require not draft.is_stale(output)
  claim are_possible(draft, result)
    and is_exchange(draft, result, relation, price_of(draft, output))

  var last = Move { relation, output }
  var moves: List<Move> = [last]
  while last.output is some(taken) and draft.source(taken).writer is some(loser) {
    invariant moves.first() == Move { relation, output } and moves.last() == last

    // Each move costs just what the first did.
    invariant is_path(draft, moves, price_of(draft, output))

    last = give_way(draft, loser, taken)
    moves.push(last)
  }

  proof arriving(draft, moves, price_of(draft, output))
  moves
}

// What a relation does when its output is taken.
fn give_way(draft: Draft, loser: Relation, taken: Variable) -> Move {
  claim result.relation == loser
  claim if is_sound(draft)
      and draft.source_of(taken).writer == loser
      and not draft.is_stale(taken) {
    costs(draft, result, price_of(draft, taken))
  }

  if draft.source(taken).walkabout == :held(loser, draft.constraint(loser).strength) {
    return Move { relation: loser, output: none }
  }

  other = easiest_other_output(draft, loser, taken) else panic("the walkabout came from upstream")
  Move { relation: loser, output: other }
}

data Cycle {}

// Makes the moves, or fails and makes none if they form a cycle.
fn make_moves(edit draft: Draft, moves: [Move]) fails Cycle {
  proved require is_sound(draft), are_possible(draft, moves)
  proved require every move in moves { draft.has(move.relation) }
  claim is_sound(draft) and draft.has_relations_of(old draft)
  claim if succeeds { are_made(old draft, draft, moves) } else { draft.has_outputs_of(old draft) }

  // A new cycle would pass through one of the new outputs, and all of it would be stale.
  undo = redirect(edit draft, moves)
  renew_or_find_cycle(edit draft, outputs_in(moves)) catch cycle {
    proof undoing(old draft, draft, moves, undo)
    _ = redirect(edit draft, undo)
    fail cycle
  }
}

// Makes the moves, leaves all that's downstream of them stale, and returns moves that undo them.
fn redirect(edit draft: Draft, moves: [Move]) -> List<Move> {
  proved require is_sound(draft), are_possible(draft, moves)
  proved require every move in moves { draft.has(move.relation) }
  claim is_sound(draft) and draft.has_relations_of(old draft)
  claim are_made(old draft, draft, moves) and undoes(result, moves, old draft)

  undo = moves.map(move => Move { ..move, output: draft.output(move.relation) })
  vacated = outputs_in(undo)

  // An output that isn't free is taken from another of the moves, and so is among the vacated.
  touched = vacated + outputs_in(moves).filter(output => draft.source(output).writer is none)
  mark_downstream(edit draft, touched)
  spec marked = draft
  set_outputs(edit draft, moves)
  set_writers(edit draft, moves, vacated)
  proof moving(old draft, marked, draft, moves, undo, vacated, touched)
  undo
}

fn outputs_in(moves: [Move]) -> List<Variable> {
  claim are_outputs_in(moves, result)

  moves.filter_map(move => move.output)
}

fn set_outputs(edit draft: Draft, moves: [Move]) {
  claim draft.has_relations_of(old draft) and draft.has_sources_of(old draft)
  claim are_set(old draft, draft, moves)

  for move in moves { draft.set_output(move.relation, move.output) }
}

// Records the writers of the moves' outputs, and frees the vacated variables that no move takes.
fn set_writers(edit draft: Draft, moves: [Move], vacated: [Variable]) {
  claim draft.has_relations_of(old draft) and draft.has_outputs_of(old draft)
  claim are_written(old draft, draft, moves, vacated)

  for variable in vacated { draft.set_source(variable, Source {}) }

  for move in moves {
    if move.output is some(output) {
      draft.set_source(output, Source { writer: move.relation, walkabout: :stale })
    }
  }
}

// Makes stale the output of each relation that has one of these variables, and all that's
// downstream.
fn mark_downstream(edit draft: Draft, variables: [Variable]) {
  proved require is_sound(draft)
  claim are_marked(old draft, draft, variables, [])

  prove every relation: Relation {
    if draft.output_of(relation) is some(output) { draft.source_of(output).writer == relation }
  } by {
    soundness.sound_for(draft, relation)
  }

  var unvisited = List<Variable>()
  for done, variable in variables {
    invariant are_marked(old draft, draft, variables[..done], unvisited)

    draft.push_outputs(edit unvisited, variable)
  }

  while unvisited.pop() is some(variable) {
    invariant are_marked(old draft, draft, variables, unvisited)

    // What's downstream of a stale variable is stale already.
    source = draft.source(variable)
    if source.walkabout is :stale { continue }
    draft.set_source(variable, Source { ..source, walkabout: :stale })
    draft.push_outputs(edit unvisited, variable)
  }
}

// Renews the walkabout strengths that say whether a relation can be enforced.
fn price_outputs(edit draft: Draft, relation: Relation) {
  proved require is_sound(draft)
  claim is_same_plan(old draft, draft) and is_priced(draft, relation)

  renew(edit draft, copy draft.constraint(relation).outputs())
}

fn renew(edit draft: Draft, take variables: List<Variable>) {
  proved require is_sound(draft)
  claim is_same_plan(old draft, draft)
  claim every variable in variables { not draft.is_stale(variable) }

  renew_or_find_cycle(edit draft, variables) catch _ { panic("moves that form a cycle are undone") }
  proof soundness.stays_decided(old draft, draft)
}

// Works out the walkabout strengths of these variables, and first of those upstream, if they're
// stale.
fn renew_or_find_cycle(edit draft: Draft, take variables: List<Variable>) fails Cycle {
  proved require is_sound(draft)
  claim is_sound(draft) and draft.has_relations_of(old draft) and draft.has_outputs_of(old draft)
  claim if succeeds {
    every variable in variables { not draft.is_stale(variable) }
  }

  var unvisited = variables, entered = Set<Variable>()
  unvisited.reverse()
  while unvisited.last() is some(variable) {
    // Each pass leaves the draft sound, so the search can stop at a cycle.
    invariant is_sound(draft)
    invariant every each in old variables { unvisited.has(each) or not draft.is_stale(each) }

    source = draft.source(variable)
    if source.walkabout is not :stale {
      _ = unvisited.pop()
      continue
    }

    writer = source.writer else panic("a free variable is never stale")
    inputs = draft.stale_inputs(writer, variable)
    if inputs.is_empty() {
      spec before = draft
      draft.set_source(variable, Source {
        writer,
        walkabout: walkabout_of(draft, writer, variable),
      })

      proof renewing(before, draft, writer, variable)
      _ = unvisited.pop()
    } else if entered.add(variable) {
      unvisited.append(inputs)
    } else {
      fail Cycle {}
    }
  }
}

// Returns a relation and all those that it could take a variable from, directly or by way of each
// other, oldest first. If none could compute a free variable, then without any one of them, the
// rest would each have a variable to compute.
fn rivals(draft: Draft, relation: Relation) -> List<Relation> {
  var found = Set.of([relation]), unvisited: List<Relation> = [relation]
  while unvisited.pop() is some(rival) {
    for variable in draft.constraint(rival).outputs() {
      if draft.source(variable).writer is some(writer) and found.add(writer) {
        unvisited.push(writer)
      }
    }
  }

  found.keys().sorted()
}
