// A second try for a relation whose DeltaBlue path ends in a cycle.
//
// Where relations share several variables, as a box's width and center share its edges, two paths
// can have the same walkabout strength while only one of them is free of cycles. So before a change
// is refused, the relations upstream are planned afresh, by propagating degrees of freedom: a
// relation that has a variable to itself can compute it after all the others, and so can be set
// aside. There's a plan with no cycle exactly when that uses them all up.

import ./graph { Draft, Move, Relation, Variable }
import ./strength { Strength }

// Returns moves that enforce a relation with no cycle, if there are any. If `price` is a strength,
// they give up one relation of just that strength.
pub fn find_moves(draft: Draft, relation: Relation, price: Strength?) -> List<Move>? {
  // Nothing downstream feeds these, so it can stay as it is.
  var tangle = Tangle {}
  for each in upstream(draft, relation) { tangle.add(draft, each) }
  moves = tangle.set_aside_from(draft, tangle.users.keys())
  if tangle.left.is_empty() { return moves }

  strength = try price
  candidates =
    tangle.left.keys().filter(each => draft.constraint(each).strength == strength).sorted()

  // If giving up one relation sets another aside and isn't enough, giving up that other isn't
  // either.
  var hopeless = Set<Relation>()
  for victim in reverse candidates {
    if hopeless.has(victim) { continue }
    tangle.remove(draft, victim)
    more = [Move { relation: victim, output: none }]
      + tangle.set_aside_from(draft, draft.constraint(victim).variables)
    if tangle.left.is_empty() { return moves + more }
    for move in more {
      tangle.add(draft, move.relation)
      hopeless.add(move.relation)
    }
  }

  none
}

// Returns a relation, and all those that its variables are computed by or from.
fn upstream(draft: Draft, relation: Relation) -> Set<Relation> {
  var found = Set.of([relation]), unvisited: List<Relation> = [relation]
  while unvisited.pop() is some(next) {
    for variable in draft.constraint(next).variables {
      if draft.source(variable).writer is some(writer) and found.add(writer) {
        unvisited.push(writer)
      }
    }
  }

  found
}

// The relations that haven't been set aside. For each variable, `users` has those that it's in, and
// whether each can compute it.
type Tangle { left: Set<Relation> = Set(), users: Map<Variable, Map<Relation, Bool>> = Map() }

fn Tangle.add(edit self, draft: Draft, relation: Relation) {
  @left.add(relation)
  constraint = draft.constraint(relation)
  for index, variable in constraint.variables {
    @users.get_or_insert(variable, Map()).put(relation, index < constraint.method_count)
  }
}

fn Tangle.remove(edit self, draft: Draft, relation: Relation) {
  @left.swap_remove(relation)
  for variable in draft.constraint(relation).variables { @users[variable].swap_remove(relation) }
}

// Sets aside each relation that has one of these variables to itself, and each that then has one.
fn Tangle.set_aside_from(edit self, draft: Draft, variables: [Variable]) -> List<Move> {
  var moves = List<Move>(), unchecked = variables.reversed()
  while unchecked.pop() is some(output) {
    users = @users[output]
    if users.size != 1 or not users.value_at(0) { continue }
    relation = users.key_at(0)
    moves.push(Move { relation, output })
    @remove(draft, relation)
    unchecked.extend(draft.constraint(relation).variables)
  }

  moves
}
