// A change that enforces many relations may come back to one busy variable for each of them. Going
// through all of its relations every time would take their number squared, so once that has been
// done often enough, the draft keeps a shortcut. Shortcuts change no answer, and go with the draft.

part of graph

// A list that's no longer than this is always scanned.
const short_list = 32

// This many scans of a list cost more than making its shortcut, so other changes lose no time.
const scans_before_shortcut = 16

type Shortcuts {
  variable_scans: Map<Variable, Int> = Map(),
  // For a busy variable, those of its relations whose outputs may not be stale.
  watchers: Map<Variable, Set<Relation>> = Map(),
}

// Counts a scan of a list, and returns whether it's time for a shortcut.
fn is_overdue<K: Key + Plain>(edit scans: Map<K, Int>, key: K, list_size: Int) -> Bool {
  if list_size <= short_list { return false }
  scans.increment(key)
  scans[key] >= scans_before_shortcut
}

// Adds the output of each relation that has this variable, though it may leave out stale ones.
internal fn Draft.push_outputs(edit self, edit outputs: List<Variable>, variable: Variable) {
  proved require @names_true_writers()
  claim @is_over(old @graph) and @shows_same_as(old self)
  claim every output in old outputs { outputs.has(output) }
  claim every output in outputs {
    (old outputs).has(output) or any relation: Relation { @output_of(relation) == output }
  }

  claim every relation: Relation {
    if @involves(relation, variable) and @output_of(relation) is some(output) {
      outputs.has(output) or (@is_stale(output) or @source_of(output).writer != relation)
    }
  }

  relations = if @shortcuts.watchers.get(variable) is some(watchers) {
    watchers.keys()
  } else if is_overdue(
    edit @shortcuts.variable_scans,
    variable,
    @graph.nodes[variable].relations.size,
  ) {
    var all = List<Relation>()
    @gather(variable, edit all, relation => relation)
    all
  } else {
    @gather(variable, edit outputs, relation => @output(relation))
    return
  }

  var watchers = Set<Relation>()
  for relation in relations {
    if @output(relation) is some(output) and @source(output).walkabout is not :stale {
      outputs.push(output)
      watchers.add(relation)
    }
  }

  @shortcuts.watchers[variable] = watchers
}

// Has a relation watch each of its busy variables.
fn watch(edit watchers: Map<Variable, Set<Relation>>, relation: Relation, variables: [Variable]) {
  for variable in variables {
    if edit watchers.get(variable) is some(relations) { relations.add(relation) }
  }
}
