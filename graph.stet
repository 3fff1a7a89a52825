// The variables and relations, and which relation computes which variable. The planner needs no
// values or labels, so there are none here.
//
// A change is worked out on a Draft, which lies over the Graph and only reads it. So a change
// that's refused has nothing to roll back: its Draft is dropped.

part graph_patch, shortcuts, proofs/patching, proofs/shortcuts, proofs/view

import ./patch { Entry, MapPatch }
import ./lineup { Lineup }
import ./proofs/soundness
import ./strength { Strength, rank_of }

// Handles are numbered in the order they're made, and no number is used twice.
pub type Variable { number: Int }
pub type Relation { number: Int }

// A lower number means an older one.
Variable is Ordered
Relation is Ordered

// Higher for an older relation. `~` reverses the order of numbers as `-` does, but can't overflow.
fn Relation.seniority(self) -> Int { ~@number }

// A stay has one variable, and "computes" it by leaving it alone. An edit has a grip on each of its
// variables. To the planner that's the same as a stay, but the caller may supply a value.
pub type Kind = methods | stay | grip

// A relation, as the planner sees it.
pub data Constraint {
  name: Text,
  kind: Kind = :methods,
  strength: Strength,
  // The first `method_count` variables each have a method. The others are only read.
  variables: List<Variable>,
  method_count: Size,
} where 1 <= method_count <= variables.size

// The variables that the relation is able to compute.
pub fn Constraint.outputs(self) -> [Variable] { @variables[..@method_count] }

// DeltaBlue's walkabout strength: the least that must be given up to take a variable over.
// - free: nothing, once this many relations have switched to another method.
// - held: this relation, which is the weakest one upstream that could give way.
// - stale: something upstream has moved, and the planner has yet to work this out again.
pub type Walkabout = free(Int) | held(Relation, Strength) | stale

// The strength of what must be given up, or none if nothing must.
pub fn Walkabout.strength(self) -> Strength? {
  if self is :held(_, strength) { strength } else { none }
}

// What it takes to get a variable, as a key to sort by. The least is the cheapest. Efforts are
// compared by one field after another.
pub data Effort {
  // First a free variable, then one that a preference holds, and last one that's required.
  tier: Int,
  // The nearer of two free variables, or the lower of two preferences' levels.
  amount: Int = 0,
  // The newer of two equally strong relations.
  seniority: Int = 0,
}

Effort is Ordered

// A stale one is never compared for its cost, and only needs a place in a Lineup.
pub fn Walkabout.effort(self) -> Effort {
  match self {
    :stale => Effort { tier: 0 }
    :free(distance) => Effort { tier: 1, amount: distance }
    :held(relation, :preferred(level)) => Effort {
      tier: 2,
      amount: level,
      seniority: relation.seniority(),
    }
    :held(relation, :required) => Effort { tier: 3, seniority: relation.seniority() }
  }
}

// Where a variable's value comes from.
pub data Source { writer: Relation? = none, walkabout: Walkabout = :free(0) }

// Gives a relation another output, or with none, stops enforcing it.
pub data Move { relation: Relation, output: Variable? }

type Node { name: Text, relations: Set<Relation> = Set(), source: Source = Source {} }

// A relation is enforced if it has an output. No two have the same one, and they form no cycle.
type Edge { constraint: Constraint, output: Variable? = none }

pub type Graph {
  nodes: Map<Variable, Node> = Map(),
  edges: Map<Relation, Edge> = Map(),
  variables_made: Int = 0,
  relations_made: Int = 0,
}
  claim every variable, _ in @nodes { variable.number < @variables_made }
  claim every relation, _ in @edges { relation.number < @relations_made }
  claim are_linked(@nodes, @edges)

pub fn Graph.new() -> Graph { Graph {} }

// Whether the graph has given out this handle, and so never will again.
pub spec fn Graph.has_made(self, variable: Variable) -> Bool { variable.number < @variables_made }

pub spec fn Graph.has_numbered(self, relation: Relation) -> Bool {
  relation.number < @relations_made
}

pub fn Graph.add_variable(edit self, name: Str) -> Variable {
  claim @draft().shows_same_as((old self).draft())

  variable = Variable { number: @variables_made }
  @variables_made += 1
  @nodes[variable] = Node { name }
  variable
}

pub fn Graph.remove_variable(edit self, variable: Variable) {
  require @nodes.get(variable) is some(node) and node.relations.is_empty()
  claim @draft().has_constraints_of((old self).draft())
    and @draft().has_outputs_of((old self).draft())
  claim every each: Variable {
    @draft().source_of(each)
      == if each == variable { Source {} } else { (old self).draft().source_of(each) }
  }

  claim (old self).before_removing(variable).leads(self, old self)

  @nodes.swap_remove(variable)
}

// Returns the relations that have this variable, oldest first.
pub fn Graph.relations_of(self, variable: Variable) -> List<Relation> {
  @nodes[variable].relations.keys().sorted()
}

// Returns none if the graph has no such variable.
pub fn Graph.name_of(self, variable: Variable) -> Str? { (try @nodes.get(variable)).name }

// Returns none if the graph has no such relation.
pub fn Graph.constraint(self, relation: Relation) -> read Constraint? {
  (try @edges.get(relation)).constraint
}

pub fn Graph.enforces(self, relation: Relation) -> Bool {
  claim result == @draft().enforces(relation)

  @edges.get(relation)?.output is not none
}

pub fn Graph.draft(self) -> Draft { Draft { graph: self, changes: Changes {} } }

// Takes on the changes of a draft of this graph.
internal fn Graph.commit(edit self, take changes: Changes) {
  proved require changes.fit(self)
  claim @draft().shows_same_as((old self).under(changes))
  claim every variable: Variable { @nodes.has(variable) == (old @nodes).has(variable) }
  claim @has_committed(old self, changes)
  claim @follows(old self)
  claim every relation: Relation {
    if @draft().has(relation) and not (old self).draft().has(relation) {
      not (old self).has_numbered(relation)
    }
  }

  Changes { added, added_to, removed, revised, outputs, sources } = take changes
  @relations_made += added.size
  add_edges(edit @edges, added)
  list_relations(edit @nodes, added_to)
  revise_edge(edit @edges, revised)
  set_outputs(edit @edges, outputs)
  set_sources(edit @nodes, sources)
  remove_edges(edit @nodes, edit @edges, removed)
}

fn add_edges(edit edges: Map<Relation, Edge>, take added: Map<Relation, Constraint>) {
  claim every relation: Relation {
    edges.get(relation)
      == if added.get(relation) is some(constraint) {
        Edge { constraint }
      } else {
        (old edges).get(relation)
      }
  }

  spec given = added
  var entries = added.into_list()
  for done, (relation, constraint) in take entries {
    invariant every each: Relation {
      edges.get(each)
        == if given.position(each) is some(i) and i < done {
          Edge { constraint: given[each] }
        } else {
          (old edges).get(each)
        }
    }

    edges[relation] = Edge { constraint }
  }
}

fn list_relations(edit nodes: Map<Variable, Node>, added_to: Map<Variable, List<Relation>>) {
  claim have_same_heads(nodes, old nodes)
  claim every variable: Variable {
    every relation: Relation {
      lists(nodes, variable, relation)
        == (lists(old nodes, variable, relation) or is_added_to(added_to, variable, relation))
    }
  }

  for variable, relations in added_to {
    invariant every each: Variable {
      every relation: Relation {
        lists(nodes, each, relation)
          == (lists(old nodes, each, relation)
            or (not _rest.has(each) and is_added_to(added_to, each, relation)))
      }
    }

    nodes[variable].relations.extend(relations)
  }
}

fn revise_edge(edit edges: Map<Relation, Edge>, take revised: (Relation, Constraint)?) {
  claim every each: Relation {
    edges.get(each)
      == if revised is some((relation, constraint)) and each == relation {
        Edge { constraint, output: (old edges).get(each)?.output }
      } else {
        (old edges).get(each)
      }
  }

  if take revised is some((relation, constraint)) { edges[relation].constraint = constraint }
}

fn set_outputs(edit edges: Map<Relation, Edge>, outputs: Map<Relation, Variable?>) {
  claim every relation, _ in outputs { edges.has(relation) }
  claim every relation: Relation {
    edges.get(relation)?.constraint == (old edges).get(relation)?.constraint
  }

  claim every relation, edge in edges {
    if outputs.get(relation) is some(output) {
      edge.output == output
    } else {
      (old edges).get(relation) == edge
    }
  }

  for relation, output in outputs {
    invariant every each: Relation {
      edges.get(each)?.constraint == (old edges).get(each)?.constraint
    }

    invariant every each, edge in edges {
      edge.output
        == if outputs.has(each) and not _rest.has(each) {
          outputs[each]
        } else {
          (old edges)[each].output
        }
    }

    edges[relation].output = output
  }
}

fn set_sources(edit nodes: Map<Variable, Node>, sources: Map<Variable, Source>) {
  claim have_same_names(nodes, old nodes) and every variable, _ in sources { nodes.has(variable) }
  claim every variable: Variable {
    identical(nodes.get(variable)?.relations, (old nodes).get(variable)?.relations)
  }

  claim every variable: Variable {
    nodes.get(variable)?.source == (sources.get(variable) else (old nodes).get(variable)?.source)
  }

  for variable, source in sources { nodes[variable].source = source }
}

fn remove_edges(
  edit nodes: Map<Variable, Node>,
  edit edges: Map<Relation, Edge>,
  removed: Set<Relation>,
) {
  claim have_same_heads(nodes, old nodes)
  claim if are_linked(old nodes, old edges) { are_linked(nodes, edges) }
  claim every relation: Relation {
    edges.get(relation) == if removed.has(relation) { none } else { (old edges).get(relation) }
  }

  for relation in removed {
    edge = edges.swap_remove(relation) else panic("a draft removes only what its graph has")
    unlist(edit nodes, edge.constraint.variables, relation)
  }
}

fn unlist(edit nodes: Map<Variable, Node>, variables: [Variable], relation: Relation) {
  claim have_same_heads(nodes, old nodes)
  claim every variable: Variable {
    every each: Relation {
      lists(nodes, variable, each)
        == (lists(old nodes, variable, each) and not (each == relation and variables.has(variable)))
    }
  }

  for variable in variables { nodes[variable].relations.swap_remove(relation) }
}

// How a draft differs from its graph.
pub type Changes {
  added: Map<Relation, Constraint> = Map(),
  added_to: Map<Variable, List<Relation>> = Map(),
  removed: Set<Relation> = Set(),
  // One of the graph's relations, with another strength. A Map would slow every other change.
  revised: (Relation, Constraint)? = none,
  outputs: Map<Relation, Variable?> = Map(),
  sources: Map<Variable, Source> = Map(),
}

// The graph as it would be after some changes.
pub type Draft { graph: read Graph, changes: Changes, shortcuts: Shortcuts = Shortcuts {} }
  claim @changes.fit(@graph)
  claim @has_true_watchers() and @has_true_lineups()

pub fn Draft.finish(take self) -> Changes {
  spec planned = old self
  claim result.fit(planned.graph) and planned.graph.under(result).shows_same_as(planned)
  claim if soundness.is_settled(planned) { soundness.is_settled(planned.graph.under(result)) }

  proof if soundness.is_settled(planned) {
    soundness.shown_settled(planned, @graph.under(@changes))
  }

  take @changes
}

// Adds a relation, which isn't enforced yet.
pub fn Draft.add(edit self, take constraint: Constraint) -> Relation {
  claim @is_over(old @graph) and not @graph.has_numbered(result) and not (old self).has(result)
  claim @constraint_of(result) == constraint
  claim every other: Relation {
    other == result or @constraint_of(other) == (old self).constraint_of(other)
  }

  claim @has_outputs_of(old self) and @has_sources_of(old self)

  @shortcuts = Shortcuts {}
  relation = Relation { number: @graph.relations_made + @changes.added.size }
  list_added(edit @changes.added_to, constraint.variables, relation)
  @changes.added[relation] = constraint
  @changes.outputs[relation] = none
  relation
}

fn list_added(
  edit added_to: Map<Variable, List<Relation>>,
  variables: [Variable],
  relation: Relation,
) {
  claim every variable: Variable {
    every each: Relation {
      is_added_to(added_to, variable, each)
        == (is_added_to(old added_to, variable, each)
          or (each == relation and variables.has(variable)))
    }
  }

  for variable in variables { added_to.get_or_insert(variable, []).push(relation) }
}

// Removes a relation. The planner has to stop enforcing it first.
pub fn Draft.remove(edit self, relation: Relation) {
  require @contains(relation) and @output(relation) is none
  claim @is_without(old self, [relation])
  claim @has_outputs_of(old self) and @has_sources_of(old self)

  @shortcuts = Shortcuts {}
  @changes.removed.add(relation)
}

// Gives one of the graph's relations another strength. The planner has to see to what follows.
pub fn Draft.set_strength(edit self, relation: Relation, strength: Strength) {
  require @contains(relation) and @graph.edges.has(relation) and @changes.revised is none
  claim @is_revision_of(old self, relation, strength)
  claim @has_outputs_of(old self) and @has_sources_of(old self)

  @shortcuts = Shortcuts {}
  @changes.outputs[relation] = @output(relation)
  @changes.revised = (relation, Constraint { ..@constraint(relation), strength })
}

pub fn Draft.contains(self, relation: Relation) -> Bool {
  claim result == @has(relation)

  (@graph.edges.has(relation) or @changes.added.has(relation))
    and not @changes.removed.has(relation)
}

pub fn Draft.constraint(self, relation: Relation) -> read Constraint {
  claim if @constraint_of(relation) is some(constraint) { result == constraint }

  if @changes.revised is some((revised, constraint)) and revised == relation { return constraint }
  @changes.added.get(relation) else @graph.edges[relation].constraint
}

// Returns none if the relation isn't enforced.
pub fn Draft.output(self, relation: Relation) -> Variable? {
  claim if @has(relation) { result == @output_of(relation) }

  if @changes.outputs.get(relation) is some(output) { return output }
  @graph.edges[relation].output
}

pub fn Draft.set_output(edit self, relation: Relation, output: Variable?) {
  claim @has_relations_of(old self) and @has_sources_of(old self)
  claim every each: Relation {
    @output_of(each)
      == if each == relation and @has(each) { output } else { (old self).output_of(each) }
  }

  @changes.outputs[relation] = output
}

// Returns the relations that the graph enforces and the draft doesn't.
pub fn Draft.displaced(self) -> List<Relation> {
  claim every relation: Relation {
    if @displaces(relation) { result.has(relation) }
  }

  @changes.outputs.filter_map((relation, output) => {
    was_enforced = @graph.edges.get(relation) is some(edge) and edge.output is not none
    if was_enforced and output is none { relation } else { none }
  })
}

pub fn Draft.source(self, variable: Variable) -> Source {
  claim result == @source_of(variable)

  @changes.sources.get(variable) else @graph.nodes[variable].source
}

pub fn Draft.stale_variables(self) -> List<Variable> {
  @changes.sources.filter_map((variable, source) => if source.walkabout is :stale {
    variable
  } else {
    none
  })
}

// This is inline because it's hot, and nearly always finds no shortcut to mend.
internal inline fn Draft.set_source(edit self, variable: Variable, source: Source) {
  proved require if source.walkabout is not :stale and source.writer is some(writer) {
    @has(writer)
  }

  claim @has_relations_of(old self) and @has_outputs_of(old self)
  claim every each: Variable {
    @source_of(each) == if each == variable { source } else { (old self).source_of(each) }
  }

  if source.walkabout is not :stale and source.writer is some(writer) { @watch(writer) }
  spec watched = self
  if @shortcuts.tracked_by.get(variable) is some(tracker) {
    @shortcuts.lineups[tracker].set(variable, source.walkabout)
  }

  @changes.sources[variable] = source
  prove @has_constraints_of(watched)
  prove every each: Variable {
    @source_of(each) == if each == variable { source } else { watched.source_of(each) }
  }
}

// Calls `pick` on each relation that has this variable, whether or not it's enforced, and adds what
// it returns to `found`.
pub fn Draft.gather<T: Plain + Equal>(
  self,
  variable: Variable,
  edit found: List<T>,
  pick: fn(Relation) -> T?,
) {
  spec start = old found.size
  claim (old found).is_prefix_of(found)
  claim every at in start..found.size {
    any relation: Relation {
      @involves(relation, variable) and pick(relation) == found[at]
    }
  }

  claim every relation: Relation {
    if @involves(relation, variable) and pick(relation) is some(item) {
      has_from(found, start, item)
    }
  }

  kept = @graph.nodes[variable].relations
  for relation in kept {
    invariant (old found).is_prefix_of(found)
    invariant every each in kept {
      if not _rest.has(each) and not @changes.removed.has(each) and pick(each) is some(item) {
        has_from(found, start, item)
      }
    }

    if not @changes.removed.has(relation) and pick(relation) is some(item) { found.push(item) }
  }

  if @changes.added_to.get(variable) is some(added) {
    spec first = found
    for done, relation in added {
      invariant first.is_prefix_of(found)
      invariant every i in 0..done {
        if not @changes.removed.has(added[i]) and pick(added[i]) is some(item) {
          has_from(found, start, item)
        }
      }

      if not @changes.removed.has(relation) and pick(relation) is some(item) { found.push(item) }
    }
  }
}
