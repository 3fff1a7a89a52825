// Why the path that the walkabout strengths point out can be turned around.

part of takeover

// Whether a move takes a variable of just this price, or gives up a relation of just this rank.
spec fn costs(draft: Draft, move: Move, price: Int) -> Bool {
  if move.output is some(output) {
    draft.can_compute(move.relation, output)
      and not draft.is_stale(output)
      and price_of(draft, output) == price
  } else {
    draft.rank(move.relation) == price
  }
}

// To a proof, this is none if `give_way` panics.
fn answer_to(draft: Draft, move: Move) -> Move? {
  taken = try move.output
  give_way(draft, try draft.source(taken).writer, taken)
}

spec fn displaces(draft: Draft, move: Move, next: Move) -> Bool {
  move.output is some(taken)
    and draft.source_of(taken).writer == next.relation
    and answer_to(draft, Move { relation: next.relation, output: taken }) == next
}

spec fn is_path(draft: Draft, moves: [Move], price: Int) -> Bool {
  opaque
  (every move in moves { costs(draft, move, price) })
    and every i in 1..moves.size { displaces(draft, moves[i - 1], moves[i]) }
}

spec fn is_at_an_end(draft: Draft, moves: [Move]) -> Bool {
  moves.last() is some(last)
    and not (last.output is some(taken) and draft.source_of(taken).writer is not none)
}

// Each move decides the next, so a path that took a variable twice would never have ended.
proof fn never_returns(draft: Draft, moves: [Move], price: Int, i: Int, j: Int) {
  require is_path(draft, moves, price), is_at_an_end(draft, moves), 0 <= i < j < moves.size
  decreases moves.size - j
  claim moves[i].output != moves[j].output

  if j + 1 < moves.size { never_returns(draft, moves, price, i + 1, j + 1) }
}

proof fn moves_are_apart(draft: Draft, moves: [Move], price: Int, i: Int, j: Int) {
  require is_sound(draft),
    is_path(draft, moves, price),
    is_at_an_end(draft, moves),
    0 <= i < j < moves.size
  require not draft.enforces(moves[0].relation)
  claim moves[i].relation != moves[j].relation and moves[i].output != moves[j].output
  claim moves[i].output is not none and draft.enforces(moves[j].relation)

  never_returns(draft, moves, price, i, j)
  if moves[j - 1].output is some(taken) { soundness.sound_at(draft, taken) }
  if i > 0 { prove displaces(draft, moves[i - 1], moves[i]) }
}

proof fn arriving(draft: Draft, moves: [Move], price: Int) {
  require is_sound(draft), is_path(draft, moves, price), is_at_an_end(draft, moves)
  require not draft.enforces(moves[0].relation), moves[0].output is not none
  claim are_possible(draft, moves) and is_exchange(draft, moves, moves[0].relation, price)

  prove every j in 0..moves.size {
    every i in 0..j {
      moves[i].relation != moves[j].relation
        and moves[i].output != moves[j].output
        and moves[i].output is not none
        and draft.enforces(moves[j].relation)
    }
  } by {
    moves_are_apart(draft, moves, price, i, j)
  }
}

// Whether no output is cheaper than this one, which costs at most a preference as strong as the
// relation.
spec fn is_affordable(draft: Draft, relation: Relation, output: Variable) -> Bool {
  price = price_of(draft, output)
  costs_at_least(draft, relation, price)
    and price <= draft.rank(relation)
    and price < rank_of(:required)
}

proof fn winning(before: Draft, after: Draft, moves: [Move], winner: Relation, price: Int) {
  require are_made(before, after, moves), is_exchange(before, moves, winner, price)
  require price <= before.rank(winner),
    price < rank_of(:required),
    costs_at_least(before, winner, price)
  require is_sound(before),
    is_sound(after),
    after.has_relations_of(before),
    not before.enforces(winner)
  claim after.enforces(winner) and is_won(before, after, winner) and keeps_decisions(before, after)
  claim every loser: Relation {
    if is_lost(before, after, loser) { before.rank(loser) == price }
  }

  counting.winning_is_fair(before, after, winner)
}
