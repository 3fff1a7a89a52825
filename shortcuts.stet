// A change that enforces many relations may come back to one busy variable or one wide relation for
// each of them. Going through its whole list every time would take their number squared, so once
// that has been done often enough, the draft keeps a shortcut. Shortcuts change no answer, and go
// with the draft.

part of graph

// A list that's no longer than this is always scanned.
const short_list = 32

// This many scans cost about as much as making a shortcut and keeping it true, so a change that
// wouldn't gain by one never pays for it.
const scans_before_shortcut = 64

type Shortcuts {
  variable_scans: Map<Variable, Int> = Map(),
  // For a busy variable, those of its relations whose outputs may not be stale, apart from the one
  // that ranks it.
  watchers: Map<Variable, Set<Relation>> = Map(),
  relation_scans: Map<Relation, Int> = Map(),
  rankings: Map<Relation, Ranking> = Map(),
  // Only one relation ranks a variable, or a change to a busy one would have many rankings to mend.
  ranked_by: Map<Variable, Relation> = Map(),
}

// Counts a scan of a list, and returns whether it's time for a shortcut.
fn is_overdue<K: Key + Plain>(edit scans: Map<K, Int>, key: K, list_size: Int) -> Bool {
  if list_size <= short_list { return false }
  scans.increment(key)
  scans[key] >= scans_before_shortcut
}

// Adds the output of each relation that has this variable, though it may leave out stale ones.
internal fn Draft.push_outputs(edit self, edit outputs: List<Variable>, variable: Variable) {
  proved require @names_true_writers()
  claim @is_over(old @graph) and @shows_same_as(old self)
  claim every output in old outputs { outputs.has(output) }
  claim every output in outputs {
    (old outputs).has(output) or any relation: Relation { @output_of(relation) == output }
  }

  claim every relation: Relation {
    if @involves(relation, variable) and @output_of(relation) is some(output) {
      outputs.has(output) or (@is_stale(output) or @source_of(output).writer != relation)
    }
  }

  if @shortcuts.watchers.has(variable) {
    @push_watched_outputs(edit outputs, variable)
    return
  }

  count = @gather(variable, edit outputs, relation => @output(relation))
  if is_overdue(edit @shortcuts.variable_scans, variable, count) {
    var all = List<Relation>()
    @gather(variable, edit all, relation => relation)
    @shortcuts.watchers[variable] = Set.of(all)
  }
}

// Also forgets the watchers whose outputs are stale.
fn Draft.push_watched_outputs(edit self, edit outputs: List<Variable>, variable: Variable) {
  var relations = @shortcuts.watchers[variable].keys(), fresh = Set<Relation>()
  if @shortcuts.ranked_by.get(variable) is some(ranker) { relations.push(ranker) }
  for relation in relations {
    if @output(relation) is some(output) and @source(output).walkabout is not :stale {
      outputs.push(output)
      fresh.add(relation)
    }
  }

  @shortcuts.watchers[variable] = fresh
}

// Has a relation watch each of its busy variables.
fn Draft.watch(edit self, relation: Relation) {
  if @shortcuts.watchers.is_empty() { return }
  variables = if @ranking(relation) is some(ranking) {
    ranking.unranked.keys()
  } else {
    copy @constraint(relation).variables
  }

  for variable in variables {
    if edit @shortcuts.watchers.get(variable) is some(watchers) { watchers.add(relation) }
  }
}

// Returns those of a relation's variables that are stale, apart from its output.
pub fn Draft.stale_inputs(edit self, relation: Relation, output: Variable) -> List<Variable> {
  claim @is_over(old @graph) and @shows_same_as(old self)
  claim every input: Variable {
    if input != output and @involves(relation, input) and @is_stale(input) { result.has(input) }
  }

  if @ranking(relation) is some(ranking) { return @stale_among(ranking.suspects(), output) }
  variables = @constraint(relation).variables
  (inputs, width) = (@stale_among(variables, output), variables.size)
  if is_overdue(edit @shortcuts.relation_scans, relation, width) { @rank_variables(relation) }
  inputs
}

fn Draft.stale_among(self, variables: [Variable], output: Variable) -> List<Variable> {
  variables.filter(input => input != output and @source(input).walkabout is :stale)
}

// Returns none unless the relation is wide, and has been scanned often.
pub fn Draft.ranking(self, relation: Relation) -> read Ranking? {
  @shortcuts.rankings.get(relation)
}

fn Draft.rank_variables(edit self, relation: Relation) {
  constraint = copy @constraint(relation)
  var ranking = Ranking.new(constraint.outputs())
  for variable in constraint.variables {
    if @shortcuts.ranked_by.has(variable) {
      ranking.leave_unranked(variable)
    } else {
      ranking.set(variable, @source(variable).walkabout)
    }
  }

  for variable, _ in ranking.walkabouts { @shortcuts.ranked_by[variable] = relation }
  @shortcuts.rankings[relation] = ranking
}
