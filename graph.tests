test "a draft shows its changes, and the graph gets them only when they're committed" {
  var graph = Graph.new()
  x = graph.add_variable("x")
  var draft = graph.draft()
  stay =
    draft.add(Constraint { name: "stay", strength: :required, variables: [x], method_count: 1 })
  expect draft.output(stay) is none
  draft.set_output(stay, x)
  draft.set_source(x, Source { writer: stay, walkabout: :held(stay, :required) })
  expect relations_of(draft, x) == [stay] and draft.output(stay) == x
  expect relations_of(graph.draft(), x) == [] and graph.draft().source(x) == Source {}

  changes = draft.finish()
  graph.commit(changes)
  after = graph.draft()
  expect relations_of(after, x) == [stay] and after.output(stay) == x
  expect after.source(x).writer == stay and after.constraint(stay).name == "stay"
}

fn relations_of(draft: Draft, variable: Variable) -> List<Relation> {
  var found = List<Relation>()
  draft.gather(variable, edit found, relation => relation)
  found
}

// The indexes of some variables to add relations on, and then of some relations to remove.
type Index = Int where 0 <= it < 8
data Round { added: List<(Index, Index)>, removed: List<Index> }

// Commits a round, and returns the patch that takes it back.
fn play(edit graph: Graph, round: Round) -> GraphPatch {
  var draft = graph.draft()
  for (one, other) in round.added {
    variables = Set.of([one, other].map(i => graph.nodes.key_at(i % graph.nodes.size))).keys()
    _ = draft.add(Constraint { name: "relation", strength: :required, variables, method_count: 1 })
  }

  for relation in Set.of(round.removed.filter_map(i => graph.edges.keys().get(i))) {
    draft.remove(relation)
  }

  changes = draft.finish()
  undo = graph.before_commit(changes)
  graph.commit(changes)
  undo
}

test "a patch puts each variable's relations back in their order" (
  earlier: List<Round>,
  later: List<Round>,
) {
  var graph = Graph.new(), undo = GraphPatch.new()
  variables = [graph.add_variable("x"), graph.add_variable("y")]
  for round in earlier { _ = play(edit graph, round) }
  before = copy graph
  for round in later { undo.absorb(play(edit graph, round)) }
  after = copy graph
  for expected in [before, after, before] {
    graph.exchange(edit undo, proof_only(expected))
    expect graph.nodes == expected.nodes and graph.edges == expected.edges
    for variable in variables {
      expect relations_of(graph.draft(), variable) == relations_of(expected.draft(), variable)
    }
  }
}

test "a patch takes back variables that came and went, but not their handles" {
  var graph = Graph.new()
  x = graph.add_variable("x")
  before = copy graph
  var undo = graph.before_removing(x)
  graph.remove_variable(x)
  y = graph.add_variable("y")
  undo.absorb(GraphPatch.without(y))
  undo.absorb(play(edit graph, Round { added: [(0, 0)], removed: [] }))
  after = copy graph

  graph.exchange(edit undo, proof_only(before))
  expect graph.name_of(x) == "x" and graph.name_of(y) is none and graph.edges.is_empty()
  graph.exchange(edit undo, proof_only(after))
  expect graph.name_of(x) is none and graph.relations_of(y).size == 1
  graph.exchange(edit undo, proof_only(before))
  expect graph.add_variable("z") != y
}

test "a strength changes in a draft, then in the graph, and a patch takes it back" {
  var graph = Graph.new()
  x = graph.add_variable("x")
  _ = play(edit graph, Round { added: [(0, 0), (0, 0)], removed: [] })
  relations = graph.relations_of(x)
  before = copy graph
  var draft = graph.draft()
  draft.set_strength(relations[0], :preferred(1))
  expect relations.map(each => draft.constraint(each).strength) == [:preferred(1), :required]
  expect graph == before

  changes = draft.finish()
  var undo = graph.before_commit(changes)
  graph.commit(changes)
  expect graph.constraint(relations[0])?.strength == :preferred(1)
  expect relations_of(graph.draft(), x) == relations
  graph.exchange(edit undo, proof_only(before))
  expect graph == before
}
