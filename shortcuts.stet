// A change that enforces many relations may come back to one busy variable or one wide relation for
// each of them. Going through its whole list every time would take their number squared, so once
// that has been done often enough, the draft keeps a shortcut. Shortcuts change no answer. They go
// with the draft, or when a relation comes, goes or changes its strength.

part of graph

// A list that's no longer than this is always scanned.
const short_list = 32

// This many scans cost about as much as making a shortcut and keeping it true, so a change that
// scans a list only a few times never pays for one.
const scans_before_shortcut = 64

type Shortcuts {
  variable_scans: Map<Variable, Int> = Map(),
  // For a busy variable, those of its relations whose outputs may not be stale, apart from the one
  // whose lineup tracks it.
  watchers: Map<Variable, Set<Relation>> = Map(),
  relation_scans: Map<Relation, Int> = Map(),
  lineups: Map<Relation, Lineup> = Map(),
  // Only one relation's lineup tracks a variable, or a change to a busy one would have many lineups
  // to mend.
  tracked_by: Map<Variable, Relation> = Map(),
}

// Counts a scan of a list, and returns whether it's time for a shortcut.
fn is_overdue<K: Key + Plain>(edit scans: Map<K, Int>, key: K, list_size: Int) -> Bool {
  if list_size <= short_list { return false }
  scans.increment(key)
  scans[key] >= scans_before_shortcut
}

// Adds the output of each relation that has this variable, though it may leave out stale ones.
internal fn Draft.push_outputs(edit self, edit outputs: List<Variable>, variable: Variable) {
  proved require @names_true_writers()
  claim @is_alike(old self) and @has_pushed(old outputs, outputs, variable)

  if @shortcuts.watchers.has(variable) {
    @push_watched_outputs(edit outputs, variable)
    return
  }

  @gather(variable, edit outputs, relation => @output(relation))
  count = @graph.nodes[variable].relations.size
  if is_overdue(edit @shortcuts.variable_scans, variable, count) {
    var all = List<Relation>()
    @gather(variable, edit all, relation => relation)
    @shortcuts.watchers[variable] = Set.of(all)
  }
}

// Also forgets the watchers whose outputs are stale.
fn Draft.push_watched_outputs(edit self, edit outputs: List<Variable>, variable: Variable) {
  proved require @names_true_writers()
  claim @is_alike(old self) and @has_pushed(old outputs, outputs, variable)

  var relations = @shortcuts.watchers[variable].keys(), fresh = Set<Relation>()
  if @shortcuts.tracked_by.get(variable) is some(tracker) { relations.push(tracker) }
  prove every relation in relations { @has(relation) }
  prove every output: Variable {
    if @source_of(output).writer is some(writer)
        and not @is_stale(output)
        and @involves(writer, variable) {
      relations.has(writer)
    }
  }

  for done, relation in relations {
    invariant every output in old outputs { outputs.has(output) }
    invariant every output in outputs {
      (old outputs).has(output) or any each: Relation { @output_of(each) == output }
    }

    invariant every each in fresh { @has(each) }
    invariant every each in relations[..done] {
      if @output_of(each) is some(output) and not @is_stale(output) {
        outputs.has(output) and fresh.has(each)
      }
    }

    if @output(relation) is some(output) and @source(output).walkabout is not :stale {
      outputs.push(output)
      fresh.add(relation)
    }
  }

  @shortcuts.watchers[variable] = fresh
  prove @is_alike(old self)
}

// Has a relation watch each of its busy variables.
fn Draft.watch(edit self, relation: Relation) {
  proved require @has(relation)
  claim identical(@graph, old @graph)
    and identical(@changes, old @changes)
    and @is_watching(relation)

  if @shortcuts.watchers.is_empty() { return }
  variables = if @lineup(relation) is some(lineup) {
    lineup.untracked.keys()
  } else {
    copy @constraint(relation).variables
  }

  add_watcher(edit @shortcuts.watchers, variables, relation)
}

fn add_watcher(
  edit watchers: Map<Variable, Set<Relation>>,
  variables: [Variable],
  relation: Relation,
) {
  claim every variable: Variable { watchers.has(variable) == (old watchers).has(variable) }
  claim every variable, relations in watchers {
    every each: Relation {
      relations.has(each)
        == ((old watchers)[variable].has(each) or (each == relation and variables.has(variable)))
    }
  }

  for variable in variables {
    if edit watchers.get(variable) is some(relations) { relations.add(relation) }
  }
}

// Returns those of a relation's variables that are stale, apart from its output.
internal fn Draft.stale_inputs(edit self, relation: Relation, output: Variable) -> List<Variable> {
  proved require @has(relation)
  claim @is_alike(old self)
  claim every input: Variable {
    if input != output and @involves(relation, input) and @is_stale(input) { result.has(input) }
  }

  if @lineup(relation) is some(lineup) { return @stale_among(lineup.suspects(), output) }
  variables = @constraint(relation).variables
  (inputs, width) = (@stale_among(variables, output), variables.size)
  if is_overdue(edit @shortcuts.relation_scans, relation, width) { @line_up(relation) }
  inputs
}

fn Draft.stale_among(self, variables: [Variable], output: Variable) -> List<Variable> {
  variables.filter(input => input != output and @source(input).walkabout is :stale)
}

// Returns none unless the relation is wide, and has been scanned often.
pub fn Draft.lineup(self, relation: Relation) -> read Lineup? {
  claim if result is some(lineup) { @is_lined_up_in(relation, lineup) }

  @shortcuts.lineups.get(relation)
}

fn Draft.line_up(edit self, relation: Relation) {
  proved require @has(relation), not @shortcuts.lineups.has(relation)
  claim @is_alike(old self)

  constraint = copy @constraint(relation)
  var lineup = Lineup.new(constraint.outputs())
  for done, variable in constraint.variables {
    invariant every each: Variable { lineup.methods.has(each) == @can_compute(relation, each) }
    invariant every each, walkabout in lineup.walkabouts {
      walkabout == @source_of(each).walkabout and not @shortcuts.tracked_by.has(each)
    }

    invariant every each in constraint.variables[..done] {
      lineup.untracked.has(each) or lineup.walkabouts.has(each)
    }

    if @shortcuts.tracked_by.has(variable) {
      lineup.leave_untracked(variable)
    } else {
      lineup.set(variable, @source(variable).walkabout)
    }
  }

  set_tracker(edit @shortcuts.tracked_by, lineup, relation)
  @shortcuts.lineups[relation] = lineup
  prove @is_alike(old self)
}

fn set_tracker(edit tracked_by: Map<Variable, Relation>, lineup: Lineup, relation: Relation) {
  claim every variable: Variable {
    tracked_by.get(variable)
      == if lineup.walkabouts.has(variable) { relation } else { (old tracked_by).get(variable) }
  }

  for variable, _ in lineup.walkabouts { tracked_by[variable] = relation }
}
