test "a draft shows its changes, and the graph gets them only when they're committed" {
  var graph = Graph.new()
  x = graph.add_variable("x")
  var draft = graph.draft()
  stay =
    draft.add(Constraint { name: "stay", strength: :required, variables: [x], method_count: 1 })
  expect draft.output(stay) is none
  draft.set_output(stay, x)
  draft.set_source(x, Source { writer: stay, walkabout: :held(stay, :required) })
  expect relations_of(draft, x) == [stay] and draft.output(stay) == x
  expect relations_of(graph.draft(), x) == [] and graph.draft().source(x) == Source {}

  changes = draft.finish()
  graph.commit(changes)
  after = graph.draft()
  expect relations_of(after, x) == [stay] and after.output(stay) == x
  expect after.source(x).writer == stay and after.constraint(stay).name == "stay"
}

fn relations_of(draft: Draft, variable: Variable) -> List<Relation> {
  var found = List<Relation>()
  draft.gather(variable, edit found, relation => relation)
  found
}
