import random
import ./graph { Constraint, Graph }
import ./strength { Strength }
import ./untangle

fn graph_of(count: Size) -> (Graph, List<Variable>) {
  var graph = Graph.new()
  variables = List.filled_by(count, i => graph.add_variable("v{i}"))
  (graph, variables)
}

// Adds a relation that can compute any of its variables, which with just one is a stay.
fn relate(edit draft: Draft, strength: Strength, variables: [Variable]) -> Relation {
  relation = draft.add(Constraint { name: "", strength, variables, method_count: variables.size })
  enforce_all(edit draft, [relation])
  relation
}

test "a stronger stay turns a chain around, and an equal one doesn't" {
  (graph, v) = graph_of(3)
  var draft = graph.draft()
  head = relate(edit draft, :preferred(1), [v[0]])
  first = relate(edit draft, :required, [v[0], v[1]])
  second = relate(edit draft, :required, [v[1], v[2]])
  equal = relate(edit draft, :preferred(1), [v[2]])
  expect draft.output(equal) is none and downstream(draft, [v[0]]) == [head, first, second]

  tail = relate(edit draft, :preferred(2), [v[2]])
  expect draft.output(head) is none and downstream(draft, [v[2]]) == [tail, second, first]
}

test "the weakest relation upstream gives way, and of equals the newest" {
  (graph, v) = graph_of(4)
  var draft = graph.draft()
  older = relate(edit draft, :preferred(1), [v[0]])
  newer = relate(edit draft, :preferred(1), [v[1]])
  stronger = relate(edit draft, :preferred(2), [v[2]])
  sum = relate(edit draft, :required, v)
  _ = relate(edit draft, :preferred(3), [v[3]])
  expect draft.output(sum) == v[1] and draft.output(newer) is none
  expect draft.output(older) == v[0] and draft.output(stronger) == v[2]
}

test "the nearest free variable is taken, and then the first that's listed" {
  (graph, v) = graph_of(4)
  var draft = graph.draft()
  first = relate(edit draft, :required, [v[0], v[1]])
  second = relate(edit draft, :required, [v[0], v[2], v[3]])
  expect draft.output(first) == v[0] and draft.output(second) == v[2]
}

test "a conflict names the required relations that compete, and no bystander" {
  (graph, v) = graph_of(3)
  var draft = graph.draft()
  pin = relate(edit draft, :required, [v[0]])
  link = relate(edit draft, :required, [v[0], v[1]])
  _ = relate(edit draft, :required, [v[1], v[2]])
  other =
    draft.add(Constraint { name: "", strength: :required, variables: [v[1]], method_count: 1 })
  expect enforce_all(edit draft, [other]) fails Obstacle.conflict([pin, link, other])
}

test "a cycle names its relations, and leaves the plan as it was" {
  (graph, v) = graph_of(3)
  var draft = graph.draft()
  link = relate(edit draft, :required, [v[0], v[1]])
  _ = relate(edit draft, :required, [v[2], v[1]])
  again =
    draft.add(Constraint { name: "", strength: :required, variables: v[..2], method_count: 2 })
  expect enforce_all(edit draft, [again]) fails Obstacle.cycle(Blocked {
    relation: again,
    loser: none,
  })

  expect untangle.find_cycle(draft, again, none) == [again, link]
  expect draft.output(link) == v[0] and draft.output(again) is none
}

test "untangling moves only the relations that get another output" {
  (graph, v) = graph_of(5)
  [base, left, width, right, edges] = v[..] else panic("there are five")
  var draft = graph.draft()
  _ = relate(edit draft, :required, [base])
  box = relate(edit draft, :required, [right, left, width, base])
  sum = relate(edit draft, :required, [edges, left, right])
  pin = draft.add(Constraint { name: "", strength: :required, variables: [edges], method_count: 1 })
  moves = untangle.find_moves(draft, pin, none, []) else panic("the width is free")
  expect moves.map(move => move.relation).sorted() == [box, sum, pin]
}

// Shapes that each have two variables of their own, and one that's most often an origin. Returns
// the first of each shape's own, the second of each, and the origins.
fn draw_shapes(edit rng: random.Rng, edit graph: Graph) -> List<List<Variable>> {
  columns = [200, 200, 2].map(count => List.filled_by(count, _ => graph.add_variable("")))
  for i in 0..200 {
    shared = if i > 0 and rng.below(16) == 0 { columns[0][rng.below(i)] } else { columns[2][i % 2] }
    var variables = [columns[0][i], columns[1][i], shared]
    method_count = if rng.below(16) == 0 { 2 } else { 3 }
    rng.shuffle(edit variables[..method_count])
    settle(edit graph, [Constraint { name: "", strength: :required, variables, method_count }])
  }

  columns
}

// Stays on most of the variables, in their order or another.
fn draw_stays(edit rng: random.Rng, variables: [Variable], level: Int) -> List<Constraint> {
  rarity = if rng.below(2) == 0 { 16 } else { 256 }
  var chosen = variables.filter(_ => rng.below(rarity) > 0)
  match rng.below(3) {
    0 => rng.shuffle(edit chosen)
    1 => chosen.reverse()
    else => {}
  }

  chosen.map(variable => {
    Constraint { name: "", strength: :preferred(level), variables: [variable], method_count: 1 }
  })
}

fn settle(edit graph: Graph, constraints: [Constraint]) {
  var draft = graph.draft()
  relations = constraints.map(constraint => draft.add(constraint))
  enforce_all(edit draft, relations)
  changes = draft.finish()
  graph.commit(changes)
}

// Sums of many parts, which have an origin in common and may each be a part of the next. Returns
// the parts twice, and then the totals and the origin.
fn draw_sums(edit rng: random.Rng, edit graph: Graph) -> List<List<Variable>> {
  var parts = List<Variable>(), others: List<Variable> = [graph.add_variable("origin")]
  for _ in 0..1 + rng.below(3) {
    own = List.filled_by(60 + rng.below(40), _ => graph.add_variable("part"))
    parts.extend(own)
    shared = others[if rng.below(4) == 0 { others.size - 1 } else { 0 }]
    others.push(graph.add_variable("total"))
    var variables = own + others.last_items(1)
    variables.insert(rng.below(variables.size + 1), shared)
    method_count = variables.size - rng.below(3)
    settle(edit graph, [Constraint { name: "", strength: :required, variables, method_count }])
  }

  settle(edit graph, draw_stays(edit rng, others[rng.below(2)..], 1 + rng.below(6)))
  [parts, parts, others]
}

// A draft that enforces just one relation is gone before it has made a shortcut.
test "relations that are enforced together are planned as they would be one at a time" (seed: u64) {
  var rng = random.new(seed)
  var together = Graph.new()
  columns = if seed % 2 == 0 {
    draw_shapes(edit rng, edit together)
  } else {
    draw_sums(edit rng, edit together)
  }

  v = columns.flat_map(column => column)
  var apart = copy together
  for level in 0..6 {
    stays = draw_stays(edit rng, columns[if rng.below(8) == 0 { 2 } else { level % 2 }], level)
    settle(edit together, stays)
    for stay in stays { settle(edit apart, [stay]) }
    expect v.map(each => together.draft().source(each)) == v.map(each => apart.draft().source(each))
  }
}
