// Takes a graph back to what it was before some changes, apart from its counts of handles.

part of graph

// A node without its relations, which may be many more than a change touches.
data Head { name: Text, source: Source }

// A relation in a variable's list.
type Listing = (Variable, Relation)

pub type GraphPatch {
  heads: MapPatch<Variable, Head> = Map(),
  edges: MapPatch<Relation, Edge> = Map(),
  // The order of a variable's relations decides that of a plan, so it has to come back too.
  positions: MapPatch<Listing, Int> = Map(),
}

pub fn GraphPatch.new() -> GraphPatch { GraphPatch {} }

// Returns the patch that takes back a new variable.
pub fn GraphPatch.without(variable: Variable) -> GraphPatch {
  var undo = GraphPatch {}
  undo.heads[variable] = Entry { value: none, is_present: true }
  undo
}

// Returns the patch that will take back a variable's removal.
pub fn Graph.before_removing(self, variable: Variable) -> GraphPatch {
  var undo = GraphPatch {}
  undo.heads[variable] = Entry { value: head_of(@nodes, variable), is_present: false }
  undo
}

// Returns the patch that will take back a commit of these changes.
pub fn Graph.before_commit(self, changes: Changes) -> GraphPatch {
  claim every later: Graph {
    if later.has_committed(self, changes) { result.leads(later, self) }
  }

  undo = GraphPatch {
    heads: @heads_before(changes),
    edges: @edges_before(changes),
    positions: @positions_before(changes),
  }

  prove every later: Graph {
    if later.has_committed(self, changes) { undo.leads(later, self) }
  } by {
    if later.has_committed(self, changes) { committing(self, changes, later) }
  }

  undo
}

fn Graph.heads_before(self, changes: Changes) -> MapPatch<Variable, Head> {
  claim every variable: Variable {
    result.get(variable)
      == if changes.sources.get(variable) is some(source)
          and source != @nodes.get(variable)?.source {
            Entry { value: head_in(@nodes, variable), is_present: true }
          } else {
            none
          }
  }

  var heads = MapPatch<Variable, Head>()
  for variable, source in changes.sources {
    if source != @nodes[variable].source {
      heads[variable] = Entry { value: head_of(@nodes, variable), is_present: true }
    }
  }

  heads
}

// Each relation that's added or revised is among the outputs.
fn Graph.edges_before(self, changes: Changes) -> MapPatch<Relation, Edge> {
  claim every relation: Relation {
    is_removed = changes.removed.has(relation)
    if (changes.outputs.has(relation) and not is_removed) or (is_removed and @edges.has(relation)) {
      result.get(relation) == Entry { value: @edges.get(relation), is_present: not is_removed }
    } else {
      not result.has(relation)
    }
  }

  var edges = patch.before_writing(@edges, changes.outputs.keys())
  patch.absorb(edit edges, patch.before_removing(@edges, changes.removed.keys()))
  edges
}

fn Graph.positions_before(self, changes: Changes) -> MapPatch<Listing, Int> {
  claim @are_positions(result, changes)
  claim every variable: Variable {
    every relation: Relation {
      if is_added_to(changes.added_to, variable, relation)
          or (changes.removed.has(relation) and has_variable(@edges, relation, variable)) {
        result.has((variable, relation))
      }
    }
  }

  var positions = MapPatch<Listing, Int>(), removals = Map<Variable, Int>()
  for variable, relations in changes.added_to {
    invariant @are_positions(positions, changes)
    invariant every each: Variable {
      every relation: Relation {
        if not _rest.has(each) and is_added_to(changes.added_to, each, relation) {
          positions.has((each, relation))
        }
      }
    }

    for relation in relations {
      @save_position(edit positions, changes, (variable, relation))
    }
  }

  spec of_added = positions
  for relation in changes.removed {
    invariant @are_positions(positions, changes)
    invariant every listing, _ in of_added { positions.has(listing) }
    invariant every variable: Variable {
      every each: Relation {
        if changes.removed.has(each)
            and not _rest.has(each)
            and has_variable(@edges, each, variable) {
          positions.has((variable, each))
        }
      }
    }

    edge = @edges.get(relation) else continue
    spec earlier = positions
    for done, variable in edge.constraint.variables {
      invariant @are_positions(positions, changes)
      invariant every listing: Listing {
        if earlier.has(listing) { positions.has(listing) }
      }

      invariant every each in edge.constraint.variables[..done] { positions.has((each, relation)) }

      @save_position(edit positions, changes, (variable, relation))

      // Each removal moves one from the end of the list into its gap.
      removals.increment(variable)
      relations = @nodes[variable].relations
      moved = relations.key_at(relations.size - removals[variable])
      @save_position(edit positions, changes, (variable, moved))
    }
  }

  positions
}

fn Graph.save_position(
  self,
  edit positions: MapPatch<Listing, Int>,
  changes: Changes,
  listing: Listing,
) {
  proved require lists(@nodes, listing.0, listing.1)
    or is_added_to(changes.added_to, listing.0, listing.1)
  claim if @are_positions(old positions, changes) { @are_positions(positions, changes) }
  claim every each: Listing {
    positions.has(each) == (each == listing or (old positions).has(each))
  }

  is_present = not changes.removed.has(listing.1)
  positions[listing] = Entry { value: position_of(@nodes, listing), is_present }
}

pub fn GraphPatch.absorb(edit self, take later: GraphPatch) {
  claim @joins(old self, later)

  GraphPatch { heads, edges, positions } = take later
  patch.absorb(edit @heads, heads)
  patch.absorb(edit @edges, edges)
  patch.absorb(edit @positions, positions)
}

// Drops the entries that would leave this graph as it is, and frees their room.
pub fn GraphPatch.trim(edit self, graph: Graph) {
  claim every then: Graph {
    if (old self).leads(graph, then) { @leads(graph, then) }
  }

  claim if (old self).is_empty() { @is_empty() }

  @heads.retain((variable, entry) => entry.value != head_of(graph.nodes, variable))
  @edges.retain((relation, entry) => entry.value != graph.edges.get(relation))
  @heads.shrink_to_fit()
  @edges.shrink_to_fit()
  @positions.shrink_to_fit()
}

pub fn GraphPatch.is_empty(self) -> Bool {
  @heads.is_empty() and @edges.is_empty() and @positions.is_empty()
}

// Whether the patch adds, removes, revises or redirects any relation.
pub fn GraphPatch.has_relations(self) -> Bool { not @edges.is_empty() }

// Applies a patch, and turns it into the one that takes that back.
internal fn Graph.exchange(edit self, edit undo: GraphPatch, then: ProofOnly<Graph>) {
  proved require undo.leads(self, then)
  claim @restores(then) and undo.leads(self, old self)
  claim @follows(old self)
  claim if (old undo).is_empty() { undo.is_empty() }
  claim if not (old undo).has_relations() {
    @draft().has_constraints_of((old self).draft()) and @draft().has_outputs_of((old self).draft())
  }

  positions = opposite_positions(undo.positions, @nodes)
  exchange_heads(edit undo.heads, edit @nodes)
  patch.exchange(edit undo.edges, edit @edges)

  // Once those that stay are in their places, those that go are last, and so disturb no others.
  list_all(edit @nodes, undo.positions)
  arrange(edit @nodes, undo.positions)
  unlist_all(edit @nodes, undo.positions)
  undo.positions = positions
}

fn opposite_positions(
  positions: MapPatch<Listing, Int>,
  nodes: Map<Variable, Node>,
) -> MapPatch<Listing, Int> {
  claim every listing: Listing {
    if positions.get(listing) is some(entry) {
      result.get(listing) is some(opposite)
        and (opposite.value is not none) == lists(nodes, listing.0, listing.1)
        and opposite.is_present == (entry.value is not none)
    } else {
      not result.has(listing)
    }
  }

  var opposite = MapPatch<Listing, Int>()
  for listing, entry in positions {
    opposite[listing] = Entry {
      value: position_of(nodes, listing),
      is_present: entry.value is not none,
    }
  }

  opposite
}

fn exchange_heads(edit heads: MapPatch<Variable, Head>, edit nodes: Map<Variable, Node>) {
  claim heads_lead(heads, nodes, old nodes)
  claim every variable: Variable {
    head_in(nodes, variable)
      == if (old heads).get(variable) is some(entry) {
        entry.value
      } else {
        head_in(old nodes, variable)
      }
  }

  claim every variable: Variable {
    every relation: Relation {
      lists(nodes, variable, relation)
        == (nodes.has(variable) and lists(old nodes, variable, relation))
    }
  }

  for variable, edit entry in heads {
    invariant every each: Variable {
      if (old heads).get(each) is some(given) and not _rest.has(each) {
        head_in(nodes, each) == given.value
          and patch.is_right(heads.get(each), head_in(nodes, each), head_in(old nodes, each))
      } else {
        head_in(nodes, each) == head_in(old nodes, each)
          and heads.get(each) == (old heads).get(each)
      }
    }

    invariant every each: Variable {
      every relation: Relation {
        lists(nodes, each, relation) == (nodes.has(each) and lists(old nodes, each, relation))
      }
    }

    opposite = Entry { value: head_of(nodes, variable), is_present: entry.value is not none }
    if entry.value is some(Head { name, source }) {
      edit node = nodes.get_or_insert(variable, Node { name: "" })
      node.name = name
      node.source = source
    } else {
      nodes.swap_remove(variable)
    }

    entry = opposite
  }
}

fn list_all(edit nodes: Map<Variable, Node>, positions: MapPatch<Listing, Int>) {
  claim have_same_heads(nodes, old nodes)
  claim every variable: Variable {
    every relation: Relation {
      lists(nodes, variable, relation)
        == (lists(old nodes, variable, relation) or is_listed_by(positions, variable, relation))
    }
  }

  for (variable, relation), entry in positions {
    invariant every each: Variable {
      every other: Relation {
        lists(nodes, each, other)
          == (lists(old nodes, each, other)
            or (not _rest.has((each, other)) and is_listed_by(positions, each, other)))
      }
    }

    if entry.value is not none { nodes[variable].relations.add(relation) }
  }
}

fn arrange(edit nodes: Map<Variable, Node>, positions: MapPatch<Listing, Int>) {
  proved require every listing, entry in positions {
    entry.value is none or lists(nodes, listing.0, listing.1)
  }

  claim have_same_heads(nodes, old nodes)
  claim every variable: Variable {
    every relation: Relation {
      lists(nodes, variable, relation) == lists(old nodes, variable, relation)
    }
  }

  for (variable, relation), entry in positions {
    if entry.value is some(position) { move_to(edit nodes[variable].relations, relation, position) }
  }
}

fn unlist_all(edit nodes: Map<Variable, Node>, positions: MapPatch<Listing, Int>) {
  claim have_same_heads(nodes, old nodes)
  claim every variable: Variable {
    every relation: Relation {
      lists(nodes, variable, relation)
        == (lists(old nodes, variable, relation)
          and not is_unlisted_by(positions, variable, relation))
    }
  }

  for (variable, relation), entry in positions {
    invariant every each: Variable {
      every other: Relation {
        lists(nodes, each, other)
          == (lists(old nodes, each, other)
            and (_rest.has((each, other)) or not is_unlisted_by(positions, each, other)))
      }
    }

    // The variable may have gone too.
    if entry.value is none and edit nodes.get(variable) is some(node) {
      node.relations.swap_remove(relation)
    }
  }
}

// Swaps a relation with the one at this position. A Set can only swap one with its last.
fn move_to(edit relations: Set<Relation>, relation: Relation, position: Int) {
  proved require relations.has(relation)
  claim every each: Relation { relations.has(each) == (old relations).has(each) }

  occupant = relations.key_at(position)
  last = relations.key_at(relations.size - 1)
  if relation == occupant { return }
  swap_with_last(edit relations, relation)
  if occupant == last { return }
  swap_with_last(edit relations, occupant)
  if relation != last { swap_with_last(edit relations, last) }
}

fn swap_with_last(edit relations: Set<Relation>, relation: Relation) {
  relations.swap_remove(relation)
  relations.add(relation)
}

fn head_of(nodes: Map<Variable, Node>, variable: Variable) -> Head? {
  node = try nodes.get(variable)
  Head { name: node.name, source: node.source }
}

fn position_of(nodes: Map<Variable, Node>, listing: Listing) -> Int? {
  (try nodes.get(listing.0)).relations.position(listing.1)
}
