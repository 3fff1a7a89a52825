import ./graph { Graph }

type Index = Int where 0 <= it < 6
type Distance = Int where 0 <= it < 3

fn easiest(
  outputs: [Variable],
  current: Variable,
  walkabouts: Map<Variable, Walkabout>,
) -> Variable? {
  outputs.filter(output => output != current).min_by(output => walkabouts[output].effort())
}

// The first five variables are outputs, listed newest first, and the last is only read. A distance
// of none makes a variable stale.
test "the shortlist leads to the output that a scan would choose, even in a tie" (
  untracked: Set<Index>,
  changes: List<(Index, Distance?)>,
  current: Index,
) {
  var graph = Graph.new()
  v = List.filled_by(6, _ => graph.add_variable("v")).reversed()
  var lineup = Lineup.new(v[..5]), walkabouts = Map.of(v, each => (each, Walkabout.free(0)))
  for i, variable in v {
    if untracked.any(each => each == i) {
      lineup.leave_untracked(variable)
    } else {
      lineup.set(variable, :free(0))
    }
  }

  for (i, distance) in changes {
    walkabouts[v[i]] = if distance is some(known) { :free(known) } else { :stale }
    if not untracked.has(i) { lineup.set(v[i], walkabouts[v[i]]) }
    expect easiest(lineup.shortlist(v[current]), v[current], walkabouts)
      == easiest(v[..5], v[current], walkabouts)
    expect v.all(each => lineup.suspects().has(each) or walkabouts[each] is not :stale)
  }
}
