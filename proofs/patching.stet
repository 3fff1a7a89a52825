// What claims say of a graph's patches. They leave out the order of each variable's relations.

part of graph

// Whether this graph is just as an earlier one was, though it may have given out more handles.
pub spec fn Graph.restores(self, then: Graph) -> Bool {
  opaque

  claim if result { @follows(then) and @draft().shows_same_as(then.draft()) }
  claim if result {
    every variable: Variable {
      @draft().has_variable(variable) == then.draft().has_variable(variable)
    }
  }

  @follows(then) and have_same_heads(@nodes, then.nodes) and patch.are_alike(@edges, then.edges)
}

// Whether the patch takes a graph back to an earlier one.
pub spec fn GraphPatch.leads(self, now: Graph, then: Graph) -> Bool {
  opaque
  now.follows(then)
    and heads_lead(@heads, now.nodes, then.nodes)
    and patch.leads(@edges, now.edges, then.edges)
    and positions_lead(@positions, now.nodes, then.nodes)
}

spec fn head_in(nodes: Map<Variable, Node>, variable: Variable) -> Head? {
  if nodes.get(variable) is some(node) {
    Head { name: node.name, source: node.source }
  } else {
    none
  }
}

spec fn heads_lead(
  heads: MapPatch<Variable, Head>,
  now: Map<Variable, Node>,
  then: Map<Variable, Node>,
) -> Bool {
  every variable: Variable {
    patch.is_right(heads.get(variable), head_in(now, variable), head_in(then, variable))
  }
}

spec fn positions_lead(
  positions: MapPatch<Listing, Int>,
  now: Map<Variable, Node>,
  then: Map<Variable, Node>,
) -> Bool {
  every variable: Variable {
    every relation: Relation {
      if positions.get((variable, relation)) is some(entry) {
        (entry.value is not none) == lists(then, variable, relation)
          and entry.is_present == lists(now, variable, relation)
      } else {
        lists(now, variable, relation) == lists(then, variable, relation)
      }
    }
  }
}

// Whether this graph is what a commit of these changes makes of an earlier one.
pub spec fn Graph.has_committed(self, earlier: Graph, changes: Changes) -> Bool {
  changes.fit(earlier)
    and (every relation, _ in changes.outputs {
      earlier.edges.has(relation) or changes.added.has(relation)
    })
    and (every variable, _ in changes.sources { earlier.nodes.has(variable) })
    and @follows(earlier)
    and @draft().shows_same_as(earlier.under(changes))
    and have_same_names(@nodes, earlier.nodes)
}

pub spec fn GraphPatch.joins(self, earlier: GraphPatch, later: GraphPatch) -> Bool {
  opaque
  patch.are_joined(@heads, earlier.heads, later.heads)
    and patch.are_joined(@edges, earlier.edges, later.edges)
    and patch.are_joined(@positions, earlier.positions, later.positions)
}

pub proof fn joining(
  joint: GraphPatch,
  earlier: GraphPatch,
  later: GraphPatch,
  now: Graph,
  between: Graph,
  then: Graph,
) {
  require joint.joins(earlier, later), later.leads(now, between), earlier.leads(between, then)
  claim joint.leads(now, then)
}

pub proof fn still_leads(undo: GraphPatch, now: Graph, between: Graph, then: Graph) {
  require now.restores(between), undo.leads(between, then)
  claim undo.leads(now, then)
}

pub proof fn leads_nowhere(undo: GraphPatch, now: Graph, then: Graph) {
  require undo.is_empty()
  claim undo.leads(now, then) == now.restores(then)
}

spec fn is_listed_by(
  positions: MapPatch<Listing, Int>,
  variable: Variable,
  relation: Relation,
) -> Bool {
  positions.get((variable, relation)) is some(entry) and entry.value is not none
}

spec fn is_unlisted_by(
  positions: MapPatch<Listing, Int>,
  variable: Variable,
  relation: Relation,
) -> Bool {
  positions.get((variable, relation)) is some(entry) and entry.value is none
}

// Whether each entry is right for a commit of these changes.
spec fn Graph.are_positions(self, positions: MapPatch<Listing, Int>, changes: Changes) -> Bool {
  every listing, entry in positions {
    (entry.value is not none) == lists(@nodes, listing.0, listing.1)
      and entry.is_present == not changes.removed.has(listing.1)
      and (entry.value is not none or is_added_to(changes.added_to, listing.0, listing.1))
  }
}

// What a commit does to a graph's own fields.
proof fn committing(earlier: Graph, changes: Changes, later: Graph) {
  require later.has_committed(earlier, changes)

  spec planned = earlier.under(changes)
  claim every variable: Variable {
    if earlier.nodes.get(variable) is some(node) {
      head_in(later.nodes, variable)
        == Head { name: node.name, source: changes.sources.get(variable) else node.source }
    } else {
      not later.nodes.has(variable)
    }
  } by {
    prove later.draft().source_of(variable) == planned.source_of(variable)
    prove later.nodes.get(variable)?.name == earlier.nodes.get(variable)?.name
  }

  claim every relation: Relation {
    if changes.removed.has(relation) {
      not later.edges.has(relation)
    } else if changes.outputs.has(relation) {
      later.edges.has(relation)
    } else {
      later.edges.get(relation) == earlier.edges.get(relation)
    }
  } by {
    prove later.draft().constraint_of(relation) == planned.constraint_of(relation)
    prove later.draft().output_of(relation) == planned.output_of(relation)
  }

  claim every variable: Variable {
    every relation: Relation {
      lists(later.nodes, variable, relation)
        == (not changes.removed.has(relation)
          and (lists(earlier.nodes, variable, relation)
            or is_added_to(changes.added_to, variable, relation)))
    }
  } by {
    prove later.draft().constraint_of(relation) == planned.constraint_of(relation)
    prove has_variable(later.edges, relation, variable) == lists(later.nodes, variable, relation)
    prove has_variable(earlier.edges, relation, variable)
      == lists(earlier.nodes, variable, relation)
  }
}
