// A second try for a relation whose DeltaBlue path ends in a cycle.
//
// Where relations share several variables, as a box's width and center share its edges, two paths
// can have the same walkabout strength while only one of them is free of cycles. So before a change
// is refused, the relations upstream are planned afresh, by propagating degrees of freedom: a
// relation that has a variable to itself can compute it after all the others, and so can be set
// aside. There's a plan with no cycle exactly when that uses them all up. If it doesn't, the cause
// is among those that are left.

part proofs/tangle

import ./graph { Draft, Move, Relation, Variable }
import ./proofs/soundness { are_possible, is_exchange, is_moved, is_sound }
import ./strength { Strength, rank_of }

// Returns moves that enforce a relation with no cycle, if there are any. If `price` is a strength,
// they give up one relation of just that strength: the last of the `rivals` that will do. Giving up
// any other would leave no variable that the relation could reach.
internal fn find_moves(
  draft: Draft,
  relation: Relation,
  price: Strength?,
  rivals: [Relation],
) -> List<Move>? {
  proved require is_sound(draft), draft.has(relation), not draft.enforces(relation)
  proved require draft.rank(relation) > rank_of(price) or not rivals.has(relation)
  claim if result is some(moves) {
    are_possible(draft, moves) and is_exchange(draft, moves, relation, rank_of(price))
  }

  // Most of what's upstream comes out as it was. Moving it would only make its walkabout strengths
  // stale, and each would have to be worked out again.
  moves = try plan_afresh(draft, relation, price, rivals)
  changing = moves.filter(move => move.output != draft.output(move.relation))
  proof leaving_out(draft, moves, changing, relation, rank_of(price))
  changing
}

// The same, but with a move for every relation upstream.
fn plan_afresh(
  draft: Draft,
  relation: Relation,
  price: Strength?,
  rivals: [Relation],
) -> List<Move>? {
  proved require is_sound(draft), draft.has(relation)
  proved require draft.rank(relation) > rank_of(price) or not rivals.has(relation)
  claim if result is some(moves) {
    are_possible(draft, moves) and is_exchange(draft, moves, relation, rank_of(price))
  }

  // Nothing downstream feeds these, so it can stay as it is.
  all = upstream(draft, relation)
  var tangle = Tangle.of(draft, all)
  spec whole = tangle.left
  moves = tangle.set_aside_from(draft, tangle.users.keys())
  if tangle.left.is_empty() {
    proof untangled(draft, all, whole, tangle.left, moves, relation, rank_of(price))
    return moves
  }

  strength = try price
  candidates = of_strength(draft, rivals, tangle.left, strength)

  // If giving up one relation sets another aside and isn't enough, giving up that other isn't
  // either.
  spec stuck = tangle.left
  prove every each in stuck { draft.has(each) }
  var hopeless = Set<Relation>()
  for victim in reverse candidates {
    invariant tangle.is_for(draft) and have_same_members(tangle.left, stuck)

    if hopeless.has(victim) { continue }
    tangle.remove(draft, victim)
    spec spared = tangle.left
    freed = tangle.set_aside_from(draft, draft.constraint(victim).variables)
    spec rest = freed
    more = [Move { relation: victim, output: none }] + freed
    proof giving_up(draft, stuck, spared, tangle.left, victim, rest, more)
    if tangle.left.is_empty() {
      proof joining(draft, whole, stuck, tangle.left, moves, more)
      proof untangled(draft, all, whole, tangle.left, moves + more, relation, rank_of(price))
      return moves + more
    }

    tangle.put_back(draft, more)
    for move in more { hopeless.add(move.relation) }
  }

  none
}

// Returns those of the rivals that are left, and have this strength.
fn of_strength(
  draft: Draft,
  rivals: [Relation],
  left: Set<Relation>,
  strength: Strength,
) -> List<Relation> {
  claim every each in result {
    rivals.has(each)
      and left.has(each)
      and (not draft.has(each) or draft.rank(each) == rank_of(strength))
  }

  var found = List<Relation>()
  for rival in rivals {
    if left.has(rival) and draft.constraint(rival).strength == strength { found.push(rival) }
  }

  found
}

// Says why a relation can't be enforced in place of `loser`. Returns it and then some enforced
// ones, oldest first, which together have no plan without a cycle, but have one without any one of
// them.
pub fn find_cycle(draft: Draft, relation: Relation, loser: Relation?) -> List<Relation> {
  var suspects = upstream(draft, relation)
  if loser is some(gone) { suspects.swap_remove(gone) }
  cycle = narrow(draft, suspects, relation)
  [relation] + cycle[1..].sorted()
}

// Returns `first`, without which the suspects have no cycle, and then the others that one needs.
//
// A relation is in a cycle only while it shares each variable that it could compute. So of the
// others that have such a variable, each is dropped in turn, until one can't be spared.
fn narrow(draft: Draft, suspects: Set<Relation>, first: Relation) -> List<Relation> {
  require suspects.all(suspect => draft.contains(suspect))

  var tangle = Tangle.of(draft, suspects)
  _ = tangle.set_aside_from(draft, tangle.users.keys())
  var needed = Set.of([first]), shared = Set<Variable>(), next = 0
  while next < needed.size {
    invariant tangle.is_for(draft)

    relation = needed.key_at(next)
    next += 1
    for output in draft.constraint(relation).outputs() {
      invariant tangle.is_for(draft)

      if not shared.add(output) { continue }
      for other in tangle.users[output].keys() {
        invariant tangle.is_for(draft)

        if other == relation or not tangle.left.has(other) { continue }
        if needed.has(other) or not tangle.spare(draft, other, needed) {
          needed.add(other)
          break
        }
      }
    }
  }

  needed.into_list()
}

// Returns a relation, and all those that its variables are computed by or from.
fn upstream(draft: Draft, relation: Relation) -> Set<Relation> {
  claim is_upstream(draft, relation, result, [])

  var found = Set.of([relation]), unvisited: List<Relation> = [relation]
  while unvisited.pop() is some(next) {
    invariant is_upstream(draft, relation, found, unvisited)

    variables = draft.constraint(next).variables
    for done, variable in variables {
      invariant is_upstream(draft, relation, found, unvisited + [next])
      invariant every each in variables[..done] { has_writer_in(draft, each, found) }

      if draft.source(variable).writer is some(writer) and found.add(writer) {
        unvisited.push(writer)
      }
    }
  }

  found
}

// The relations that haven't been set aside. For each variable, `users` has those that it's in, and
// whether each can compute it.
type Tangle { left: Set<Relation> = Set(), users: Map<Variable, Map<Relation, Bool>> = Map() }

fn Tangle.of(draft: Draft, relations: Set<Relation>) -> Tangle {
  proved require every relation in relations { draft.has(relation) }
  claim result.is_for(draft) and have_same_members(result.left, relations)

  var tangle = Tangle {}
  for relation in relations { tangle.add(draft, relation) }

  tangle
}

fn Tangle.put_back(edit self, draft: Draft, moves: [Move]) {
  proved require every move in moves { draft.has(move.relation) }
  proved require @is_for(draft)
  claim @is_for(draft)
  claim every each: Relation {
    @left.has(each) == ((old @left).has(each) or is_moved(moves, each))
  }

  for move in moves { @add(draft, move.relation) }
}

fn Tangle.add(edit self, draft: Draft, relation: Relation) {
  proved require draft.has(relation)
  proved require @is_for(draft)
  claim @is_for(draft)
  claim every each: Relation {
    @left.has(each) == (each == relation or (old @left).has(each))
  }

  @left.add(relation)
  constraint = draft.constraint(relation)
  for index, variable in constraint.variables {
    invariant are_users(draft, @left, @users)
    invariant every each: Relation {
      every other: Variable {
        if is_user(old @users, each, other) { is_user(@users, each, other) }
      }
    }

    invariant every other in constraint.variables[..index] { is_user(@users, relation, other) }

    @users.get_or_insert(variable, Map()).put(relation, index < constraint.method_count)
  }
}

fn Tangle.remove(edit self, draft: Draft, relation: Relation) {
  proved require @is_for(draft)
  claim @is_for(draft)
  claim every each: Relation {
    @left.has(each) == (each != relation and (old @left).has(each))
  }

  @left.swap_remove(relation)
  variables = draft.constraint(relation).variables
  for done, variable in variables {
    invariant every each: Relation {
      every other: Variable {
        ability(@users, each, other)
          == if each == relation and variables[..done].has(other) {
            none
          } else {
            ability(old @users, each, other)
          }
      }
    }

    @users[variable].swap_remove(relation)
  }
}

// Sets aside each relation that has one of these variables to itself, and each that then has one.
fn Tangle.set_aside_from(edit self, draft: Draft, variables: [Variable]) -> List<Move> {
  proved require @is_for(draft)
  claim @is_for(draft) and are_aside(draft, old @left, @left, result)
  claim every move in result { move.output is not none }

  var moves = List<Move>(), unchecked = variables.reversed()
  while unchecked.pop() is some(output) {
    invariant @is_for(draft) and are_aside(draft, old @left, @left, moves)
    invariant every move in moves { move.output is not none }

    relation = @sole_user(output) else continue
    spec (before, earlier) = (@left, moves)
    moves.push(Move { relation, output })
    @remove(draft, relation)
    proof setting_aside(draft, old @left, before, @left, earlier, moves, relation, output)
    unchecked.extend(draft.constraint(relation).variables)
  }

  moves
}

// Removes a relation, and each that then has a variable to itself. If one of those is needed, it
// returns false and removes none. It looks at the nearest first, so as to find that out early.
fn Tangle.spare(edit self, draft: Draft, relation: Relation, needed: Set<Relation>) -> Bool {
  proved require @is_for(draft), draft.has(relation)
  claim @is_for(draft)

  var freed = Set.of([relation]), next = 0
  while next < freed.size {
    invariant @is_for(draft) and every each in freed { draft.has(each) }

    gone = freed.key_at(next)
    next += 1
    @remove(draft, gone)
    for variable in draft.constraint(gone).variables {
      user = @sole_user(variable) else continue
      if needed.has(user) {
        for at in 0..next { @add(draft, freed.key_at(at)) }
        return false
      }

      freed.add(user)
    }
  }

  true
}

// Returns the relation that has this variable to itself, if it can compute it.
fn Tangle.sole_user(self, variable: Variable) -> Relation? {
  claim if result is some(relation) {
    ability(@users, relation, variable) == true and every other: Relation {
      if is_user(@users, other, variable) { other == relation }
    }
  }

  users = @users[variable]
  if users.size == 1 and users.value_at(0) { users.key_at(0) } else { none }
}
