// Has a relation take a variable over, by moving those upstream to other outputs.

part proofs/moves, proofs/path

import ./graph { Draft, Move, Relation, Source, Variable }
import ./proofs/counting
import ./proofs/soundness {
  are_made, are_possible, costs_at_least, is_exchange, is_lost, is_matched, is_moved, is_priced,
  is_recorded, is_sound, is_won, keeps_decisions, price_of,
}
import ./strength { rank_of }
import ./untangle
import ./walkabouts {
  Cycle, are_marked, easiest_other_output, mark_downstream, renew_or_find_cycle,
}

// A relation that leads to a cycle, and the one that would have given way to it, if any. Many are
// only put off, so the cycle's other relations aren't sought until a call is refused.
pub data Blocked { relation: Relation, loser: Relation? }

// Enforces a relation at the price of `output`, which is its cheapest. If the path from there ends
// in a cycle, it untangles what's upstream, and may then give up another relation of the same
// strength, though none that's older than `oldest_loser`. If it fails, the plan is as it was.
internal fn take_over(
  edit draft: Draft,
  relation: Relation,
  output: Variable,
  oldest_loser: Relation? = none,
) fails Blocked {
  spec cost = price_of(old draft, output)
  proved require is_sound(draft), draft.can_compute(relation, output), not draft.enforces(relation)
  proved require is_priced(draft, relation), is_affordable(draft, relation, output)
  claim is_sound(draft) and draft.has_relations_of(old draft) and keeps_decisions(old draft, draft)
  claim if succeeds {
    draft.enforces(relation) and is_won(old draft, draft, relation)
  } else {
    draft.has_outputs_of(old draft)
  }

  claim every loser: Relation {
    if is_lost(old draft, draft, loser) { draft.rank(loser) == cost }
  }

  price = draft.source(output).walkabout.strength()
  path = moves_to_take(draft, relation, output)
  make_moves(edit draft, path) catch _ {
    proof soundness.stays_decided(old draft, draft)
    losers = rivals(draft, relation).filter(rival => {
      is_too_old = oldest_loser is some(oldest) and rival < oldest
      rival != relation and not is_too_old
    })

    moves = untangle.find_moves(draft, relation, price, losers)
      else fail Blocked { relation, loser: path.last_where(move => move.output is none)?.relation }

    make_moves(edit draft, moves) catch _ { panic("untangled moves form no cycle") }
    proof winning(old draft, draft, moves, relation, cost)
    return
  }

  // Whichever way the moves were found, what was outranked still is, and so is what was given up.
  proof winning(old draft, draft, path, relation, cost)
}

// Follows the walkabout strengths upstream. Each relation on the way loses its output and takes the
// next one's, until one takes a free variable or is the one to give up.
fn moves_to_take(draft: Draft, relation: Relation, output: Variable) -> List<Move> {
  proved require is_sound(draft), draft.can_compute(relation, output), not draft.enforces(relation)
  proved require not draft.is_stale(output)
  claim are_possible(draft, result)
    and is_exchange(draft, result, relation, price_of(draft, output))

  var last = Move { relation, output }
  var moves: List<Move> = [last]
  while last.output is some(taken) and draft.source(taken).writer is some(loser) {
    invariant moves.first() == Move { relation, output } and moves.last() == last

    // Each move costs just what the first did.
    invariant is_path(draft, moves, price_of(draft, output))

    last = give_way(draft, loser, taken)
    moves.push(last)
  }

  proof arriving(draft, moves, price_of(draft, output))
  moves
}

// What a relation does when its output is taken.
fn give_way(draft: Draft, loser: Relation, taken: Variable) -> Move {
  claim result.relation == loser
  claim if is_sound(draft)
      and draft.source_of(taken).writer == loser
      and not draft.is_stale(taken) {
    costs(draft, result, price_of(draft, taken))
  }

  if draft.source(taken).walkabout == :held(loser, draft.constraint(loser).strength) {
    return Move { relation: loser, output: none }
  }

  other = easiest_other_output(draft, loser, taken) else panic("the walkabout came from upstream")
  Move { relation: loser, output: other }
}

// Makes the moves, or fails and makes none if they form a cycle.
fn make_moves(edit draft: Draft, moves: [Move]) fails Cycle {
  proved require is_sound(draft), are_possible(draft, moves)
  proved require every move in moves { draft.has(move.relation) }
  claim is_sound(draft) and draft.has_relations_of(old draft)
  claim if succeeds { are_made(old draft, draft, moves) } else { draft.has_outputs_of(old draft) }

  // A new cycle would pass through one of the new outputs, and all of it would be stale.
  undo = redirect(edit draft, moves)
  renew_or_find_cycle(edit draft, outputs_in(moves)) catch cycle {
    proof undoing(old draft, draft, moves, undo)
    _ = redirect(edit draft, undo)
    fail cycle
  }
}

// Makes the moves, leaves all that's downstream of them stale, and returns moves that undo them.
internal fn redirect(edit draft: Draft, moves: [Move]) -> List<Move> {
  proved require is_sound(draft), are_possible(draft, moves)
  proved require every move in moves { draft.has(move.relation) }
  claim is_sound(draft) and draft.has_relations_of(old draft)
  claim are_made(old draft, draft, moves) and undoes(result, moves, old draft)

  undo = moves.map(move => Move { ..move, output: draft.output(move.relation) })
  vacated = outputs_in(undo)

  // An output that isn't free is taken from another of the moves, and so is among the vacated.
  var touched = outputs_in(moves)
  touched.retain(output => draft.source(output).writer is none)
  touched.extend(vacated)
  mark_downstream(edit draft, touched)
  spec marked = draft
  set_outputs(edit draft, moves)
  set_writers(edit draft, moves, vacated)
  proof moving(old draft, marked, draft, moves, undo, vacated, touched)
  undo
}

fn outputs_in(moves: [Move]) -> List<Variable> {
  claim are_outputs_in(moves, result)

  moves.filter_map(move => move.output)
}

fn set_outputs(edit draft: Draft, moves: [Move]) {
  claim draft.has_relations_of(old draft) and draft.has_sources_of(old draft)
  claim are_set(old draft, draft, moves)

  for move in moves { draft.set_output(move.relation, move.output) }
}

// Records the writers of the moves' outputs, and frees the vacated variables that no move takes.
fn set_writers(edit draft: Draft, moves: [Move], vacated: [Variable]) {
  claim draft.has_relations_of(old draft) and draft.has_outputs_of(old draft)
  claim are_written(old draft, draft, moves, vacated)

  for variable in vacated { draft.set_source(variable, Source {}) }

  for move in moves {
    if move.output is some(output) {
      draft.set_source(output, Source { writer: move.relation, walkabout: :stale })
    }
  }
}

// Returns a relation and all those that it could take a variable from, directly or by way of each
// other, oldest first. If none could compute a free variable, then without any one of them, the
// rest would each have a variable to compute.
internal fn rivals(draft: Draft, relation: Relation) -> List<Relation> {
  var found = Set.of([relation]), unvisited: List<Relation> = [relation]
  while unvisited.pop() is some(rival) {
    for variable in draft.constraint(rival).outputs() {
      if draft.source(variable).writer is some(writer) and found.add(writer) {
        unvisited.push(writer)
      }
    }
  }

  found.keys().sorted()
}
