// The words in which claims describe a draft. Unlike its methods, they have an answer for any
// handle.

part of graph

// Returns none if the draft doesn't have the relation.
pub spec fn Draft.constraint_of(self, relation: Relation) -> Constraint? {
  opaque
  if @changes.removed.has(relation) { return none }
  if @changes.revised is some((revised, constraint)) and revised == relation { return constraint }
  if @changes.added.get(relation) is some(constraint) { return constraint }
  if @graph.edges.get(relation) is some(edge) { edge.constraint } else { none }
}

pub spec fn Draft.output_of(self, relation: Relation) -> Variable? {
  opaque

  claim result is none or @has(relation)

  if not @has(relation) { return none }
  if @changes.outputs.get(relation) is some(output) { return output }
  if @graph.edges.get(relation) is some(edge) { edge.output } else { none }
}

pub spec fn Draft.source_of(self, variable: Variable) -> Source {
  opaque
  if @changes.sources.get(variable) is some(source) { return source }
  if @graph.nodes.get(variable) is some(node) { node.source } else { Source {} }
}

pub spec fn Draft.is_stale(self, variable: Variable) -> Bool {
  @source_of(variable).walkabout is :stale
}

pub spec fn Draft.has(self, relation: Relation) -> Bool { @constraint_of(relation) is not none }

pub spec fn Draft.enforces(self, relation: Relation) -> Bool { @output_of(relation) is not none }

pub spec fn Draft.displaces(self, relation: Relation) -> Bool {
  @graph.draft().enforces(relation) and @has(relation) and not @enforces(relation)
}

pub spec fn Draft.involves(self, relation: Relation, variable: Variable) -> Bool {
  @constraint_of(relation) is some(constraint) and constraint.variables.has(variable)
}

pub spec fn Draft.can_compute(self, relation: Relation, variable: Variable) -> Bool {
  claim if result { @involves(relation, variable) }

  @constraint_of(relation) is some(constraint)
    and constraint.variables[..constraint.method_count].has(variable)
}

pub spec fn Draft.rank(self, relation: Relation) -> Int {
  rank_of(@constraint_of(relation)?.strength)
}

pub spec fn Draft.is_required(self, relation: Relation) -> Bool {
  @constraint_of(relation)?.strength == :required
}

pub spec fn Walkabout.price(self) -> Int {
  if self is :held(_, strength) { rank_of(strength) } else { rank_of(none) }
}

pub spec fn Draft.variables_of(self, relation: Relation) -> [Variable] {
  if @constraint_of(relation) is some(constraint) { constraint.variables } else { [] }
}

pub spec fn Draft.kind_of(self, relation: Relation) -> Kind? { @constraint_of(relation)?.kind }

// Lists each variable that isn't free, and maybe others.
pub spec fn Draft.variables(self) -> [Variable] {
  opaque

  claim every variable: Variable { result.has(variable) or @source_of(variable) == Source {} }

  @graph.nodes.entry_list().map(entry => entry.key)
    + @changes.sources.entry_list().map(entry => entry.key)
}

// Lists each of the draft's relations, and maybe others.
pub spec fn Draft.relations(self) -> [Relation] {
  opaque

  claim every relation: Relation {
    if @has(relation) { result.has(relation) }
  }

  @graph.edges.entry_list().map(entry => entry.key)
    + @changes.added.entry_list().map(entry => entry.key)
}

pub spec fn Draft.has_variable(self, variable: Variable) -> Bool { @graph.nodes.has(variable) }

// Whether each variable's source names only a relation that computes it.
pub spec fn Draft.names_true_writers(self) -> Bool {
  every variable: Variable {
    if @source_of(variable).writer is some(writer) { @output_of(writer) == variable } else { true }
  }
}

pub spec fn Draft.is_over(self, graph: Graph) -> Bool { identical(@graph, graph) }

// Whether two drafts differ at most in their outputs and sources.
pub spec fn Draft.has_relations_of(self, other: Draft) -> Bool {
  @is_over(other.graph) and @has_constraints_of(other)
}

pub spec fn Draft.has_constraints_of(self, other: Draft) -> Bool {
  every relation: Relation { @constraint_of(relation) == other.constraint_of(relation) }
}

pub spec fn Draft.has_outputs_of(self, other: Draft) -> Bool {
  every relation: Relation { @output_of(relation) == other.output_of(relation) }
}

pub spec fn Draft.has_sources_of(self, other: Draft) -> Bool {
  every variable: Variable { @source_of(variable) == other.source_of(variable) }
}

// Whether this draft has the other's relations, less these.
pub spec fn Draft.is_without(self, other: Draft, gone: [Relation]) -> Bool {
  @is_over(other.graph) and every relation: Relation {
    @constraint_of(relation)
      == if gone.has(relation) { none } else { other.constraint_of(relation) }
  }
}

// Whether this draft has the other's relations just as they are, but for the strength of one.
pub spec fn Draft.is_revision_of(
  self,
  other: Draft,
  revised: Relation,
  strength: Strength,
) -> Bool {
  other.constraint_of(revised) is some(constraint)
    and @constraint_of(revised) == Constraint { ..constraint, strength }
    and @is_over(other.graph)
    and every relation: Relation {
      relation == revised or @constraint_of(relation) == other.constraint_of(relation)
    }
}

// Whether two drafts say the same of every relation and variable, even over different graphs.
pub spec fn Draft.shows_same_as(self, other: Draft) -> Bool {
  @has_constraints_of(other) and @has_outputs_of(other) and @has_sources_of(other)
}

// Whether two drafts differ at most in their shortcuts.
pub spec fn Draft.is_alike(self, other: Draft) -> Bool {
  @is_over(other.graph) and @shows_same_as(other)
}

// Whether a list has gained only outputs, among them each that isn't stale and has this variable.
pub spec fn Draft.has_pushed(
  self,
  before: [Variable],
  after: [Variable],
  variable: Variable,
) -> Bool {
  (every output in before { after.has(output) })
    and (every output in after {
      before.has(output) or any relation: Relation { @output_of(relation) == output }
    })
    and every output: Variable {
      if @source_of(output).writer is some(writer) and @involves(writer, variable) {
        after.has(output) or @is_stale(output)
      }
    }
}

// Whether this graph has given out all the handles that an earlier one had.
pub spec fn Graph.follows(self, earlier: Graph) -> Bool {
  @variables_made >= earlier.variables_made and @relations_made >= earlier.relations_made
}

// The graph as these changes would leave it.
pub spec fn Graph.under(self, changes: Changes) -> Draft {
  require changes.fit(self)

  Draft { graph: self, changes }
}

// Whether these could be the changes of a draft of this graph.
pub spec fn Changes.fit(self, graph: Graph) -> Bool {
  (every relation, _ in @added {
    graph.relations_made <= relation.number < graph.relations_made + @added.size
      and @outputs.has(relation)
  })
    and (every relation in @removed { graph.edges.has(relation) or @added.has(relation) })
    and (if @revised is some((relation, constraint)) {
      graph.edges.get(relation) is some(edge)
        and edge.constraint.variables == constraint.variables
        and @outputs.has(relation)
    })
    and (every relation: Relation {
      every variable: Variable {
        (@added.get(relation) is some(constraint) and constraint.variables.has(variable))
          == is_added_to(@added_to, variable, relation)
      }
    })
}

spec fn has_variable(edges: Map<Relation, Edge>, relation: Relation, variable: Variable) -> Bool {
  edges.get(relation) is some(edge) and edge.constraint.variables.has(variable)
}

spec fn lists(nodes: Map<Variable, Node>, variable: Variable, relation: Relation) -> Bool {
  nodes.get(variable) is some(node) and node.relations.has(relation)
}

spec fn is_added_to(
  added_to: Map<Variable, List<Relation>>,
  variable: Variable,
  relation: Relation,
) -> Bool {
  added_to.get(variable) is some(relations) and relations.has(relation)
}

// Whether each variable lists just the relations that have it.
spec fn are_linked(nodes: Map<Variable, Node>, edges: Map<Relation, Edge>) -> Bool {
  every relation: Relation {
    every variable: Variable {
      has_variable(edges, relation, variable) == lists(nodes, variable, relation)
    }
  }
}

spec fn have_same_heads(a: Map<Variable, Node>, b: Map<Variable, Node>) -> Bool {
  have_same_names(a, b)
    and every variable: Variable { a.get(variable)?.source == b.get(variable)?.source }
}

spec fn have_same_names(a: Map<Variable, Node>, b: Map<Variable, Node>) -> Bool {
  every variable: Variable { a.get(variable)?.name == b.get(variable)?.name }
}

pub spec fn has_from<T: Exact>(items: [T], start: Int, item: T) -> Bool {
  any at in 0..items.size { at >= start and items[at] == item }
}
