// Takes a graph back to what it was before some changes, apart from its counts of handles.

part of graph

// A node without its relations, which may be many more than a change touches.
data Head { name: Text, source: Source }

// A relation in a variable's list.
type Listing = (Variable, Relation)

pub type GraphPatch {
  heads: MapPatch<Variable, Head> = Map(),
  edges: MapPatch<Relation, Edge> = Map(),
  // The order of a variable's relations decides that of a plan, so it has to come back too.
  positions: MapPatch<Listing, Int> = Map(),
}

pub fn GraphPatch.new() -> GraphPatch { GraphPatch {} }

// Returns the patch that takes back a new variable.
pub fn GraphPatch.without(variable: Variable) -> GraphPatch {
  var undo = GraphPatch {}
  undo.heads[variable] = Entry { value: none, is_present: true }
  undo
}

// Returns the patch that will take back a variable's removal.
pub fn Graph.before_removing(self, variable: Variable) -> GraphPatch {
  var undo = GraphPatch {}
  undo.heads[variable] = Entry { value: head_of(@nodes, variable), is_present: false }
  undo
}

// Returns the patch that will take back a commit of these changes.
pub fn Graph.before_commit(self, changes: Changes) -> GraphPatch {
  GraphPatch {
    heads: @heads_before(changes),
    edges: @edges_before(changes),
    positions: @positions_before(changes),
  }
}

fn Graph.heads_before(self, changes: Changes) -> MapPatch<Variable, Head> {
  var heads = MapPatch<Variable, Head>()
  for variable, source in changes.sources {
    if source != @nodes[variable].source {
      heads[variable] = Entry { value: head_of(@nodes, variable), is_present: true }
    }
  }

  heads
}

// Each relation that's added is among the outputs.
fn Graph.edges_before(self, changes: Changes) -> MapPatch<Relation, Edge> {
  var edges = patch.before_writing(@edges, changes.outputs.keys())
  patch.absorb(edit edges, patch.before_removing(@edges, changes.removed.keys()))
  edges
}

fn Graph.positions_before(self, changes: Changes) -> MapPatch<Listing, Int> {
  var listings = List<Listing>(), removals = Map<Variable, Int>()
  for variable, relations in changes.added_to {
    for relation in relations { listings.push((variable, relation)) }
  }

  for relation in changes.removed {
    edge = @edges.get(relation) else continue
    for variable in edge.constraint.variables {
      // Each removal moves one from the end of the list into its gap.
      removals.increment(variable)
      relations = @nodes[variable].relations
      listings.push((variable, relations.key_at(relations.size - removals[variable])))
      listings.push((variable, relation))
    }
  }

  var positions = MapPatch<Listing, Int>()
  for listing in listings {
    is_present = not changes.removed.has(listing.1)
    positions[listing] = Entry { value: position_of(@nodes, listing), is_present }
  }

  positions
}

pub fn GraphPatch.absorb(edit self, take later: GraphPatch) {
  GraphPatch { heads, edges, positions } = take later
  patch.absorb(edit @heads, heads)
  patch.absorb(edit @edges, edges)
  patch.absorb(edit @positions, positions)
}

pub fn GraphPatch.is_empty(self) -> Bool {
  @heads.is_empty() and @edges.is_empty() and @positions.is_empty()
}

// Whether the patch adds, removes or redirects any relation.
pub fn GraphPatch.has_relations(self) -> Bool { not @edges.is_empty() }

// Applies a patch, and turns it into the one that takes that back.
pub fn Graph.exchange(edit self, edit undo: GraphPatch) {
  positions = opposite_positions(undo.positions, @nodes)
  exchange_heads(edit undo.heads, edit @nodes)
  patch.exchange(edit undo.edges, edit @edges)

  // Once those that stay are in their places, those that go are last, and so disturb no others.
  list_all(edit @nodes, undo.positions)
  arrange(edit @nodes, undo.positions)
  unlist_all(edit @nodes, undo.positions)
  undo.positions = positions
}

fn opposite_positions(
  positions: MapPatch<Listing, Int>,
  nodes: Map<Variable, Node>,
) -> MapPatch<Listing, Int> {
  var opposite = MapPatch<Listing, Int>()
  for listing, entry in positions {
    opposite[listing] = Entry {
      value: position_of(nodes, listing),
      is_present: entry.value is not none,
    }
  }

  opposite
}

fn exchange_heads(edit heads: MapPatch<Variable, Head>, edit nodes: Map<Variable, Node>) {
  for variable, edit entry in heads {
    opposite = Entry { value: head_of(nodes, variable), is_present: entry.value is not none }
    if entry.value is some(Head { name, source }) {
      nodes.get_or_insert(variable, Node { name }).source = source
    } else {
      nodes.swap_remove(variable)
    }

    entry = opposite
  }
}

fn list_all(edit nodes: Map<Variable, Node>, positions: MapPatch<Listing, Int>) {
  for (variable, relation), entry in positions {
    if entry.value is not none { nodes[variable].relations.add(relation) }
  }
}

fn arrange(edit nodes: Map<Variable, Node>, positions: MapPatch<Listing, Int>) {
  for (variable, relation), entry in positions {
    if entry.value is some(position) { move_to(edit nodes[variable].relations, relation, position) }
  }
}

fn unlist_all(edit nodes: Map<Variable, Node>, positions: MapPatch<Listing, Int>) {
  for (variable, relation), entry in positions {
    // The variable may have gone too.
    if entry.value is none and edit nodes.get(variable) is some(node) {
      node.relations.swap_remove(relation)
    }
  }
}

// Swaps a relation with the one at this position. A Set can only swap one with its last.
fn move_to(edit relations: Set<Relation>, relation: Relation, position: Int) {
  occupant = relations.key_at(position)
  last = relations.key_at(relations.size - 1)
  if relation == occupant { return }
  swap_with_last(edit relations, relation)
  if occupant == last { return }
  swap_with_last(edit relations, occupant)
  if relation != last { swap_with_last(edit relations, last) }
}

fn swap_with_last(edit relations: Set<Relation>, relation: Relation) {
  relations.swap_remove(relation)
  relations.add(relation)
}

fn head_of(nodes: Map<Variable, Node>, variable: Variable) -> Head? {
  node = try nodes.get(variable)
  Head { name: node.name, source: node.source }
}

fn position_of(nodes: Map<Variable, Node>, listing: Listing) -> Int? {
  (try nodes.get(listing.0)).relations.position(listing.1)
}
