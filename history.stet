// The steps that are open. Each has a patch that takes it back, so that takes no planning and runs
// no method.

import ./deltablue { Edit, OpenEdit }
import ./graph { Graph, GraphPatch, Relation, Variable }
import ./patch { MapPatch }
import ./refusal { Refusal }

// Takes a system back to what it was before a call or a step. The counts of handles aren't in it,
// so that none is given twice. Nor are the plans, which can be made again.
pub data Patch<Value: Owned + Copy, Label: Owned + Copy> {
  graph: GraphPatch = GraphPatch.new(),
  values: MapPatch<Variable, Value> = Map(),
  labels: MapPatch<Relation, List<Label>> = Map(),
  edits: MapPatch<Edit, OpenEdit> = Map(),
}

fn Patch.absorb(edit self, take later: Patch<Value, Label>) {
  Patch { graph, values, labels, edits } = take later
  @graph.absorb(graph)
  patch.absorb(edit @values, values)
  patch.absorb(edit @labels, labels)
  patch.absorb(edit @edits, edits)
}

// Applies a patch, and turns it into the one that takes that back.
pub fn Patch.exchange(
  edit self,
  edit graph: Graph,
  edit values: Map<Variable, Value>,
  edit labels: Map<Relation, List<Label>>,
  edit edits: Map<Edit, OpenEdit>,
) {
  graph.exchange(edit @graph)
  patch.exchange(edit @values, edit values)
  patch.exchange(edit @labels, edit labels)
  patch.exchange(edit @edits, edit edits)
}

// Whether plans are still good once the patch is applied.
pub fn Patch.spares_plans(self) -> Bool {
  not @graph.has_relations()
    and @labels.is_empty()
    and @edits.is_empty()
    and @values.all((_, entry) => entry.value is not none)
}

// The variables that the system has, and that the patch would change or remove, oldest first.
pub fn Patch.variables(self) -> List<Variable> {
  var variables =
    @values.filter_map((variable, entry) => if entry.is_present { variable } else { none })
  variables.sort()
  variables
}

type Step<Value: Owned + Copy, Label: Owned + Copy> {
  name: Text,
  patch: Patch<Value, Label> = Patch {},
}

pub type History<Value: Owned + Copy, Label: Owned + Copy> {
  // The innermost is last.
  open: List<Step<Value, Label>> = [],
}

pub fn History.new() -> History<Value, Label> { History {} }

// Makes the patch for a call that's about to change the system, unless nothing would keep it.
pub fn History.prepare(self, make: fn() -> Patch<Value, Label>) -> Patch<Value, Label>? {
  if @open.is_empty() { none } else { make() }
}

// Records a call that has succeeded.
pub fn History.record(edit self, take undo: Patch<Value, Label>?) {
  if take undo is some(made) { @add(Step { name: "", patch: made }) }
}

pub fn History.begin(edit self, name: Str) { @open.push(Step { name }) }

// Closes the innermost step, and returns the variables to redraw.
pub fn History.keep(edit self) -> List<Variable> fails Refusal {
  step = @open.pop() else fail :no_open_step
  variables = step.patch.variables()
  @add(step)
  variables
}

// Closes the innermost step, and returns the patch that takes it back.
pub fn History.cancel(edit self) -> Patch<Value, Label> fails Refusal {
  step = @open.pop() else fail :no_open_step
  step.patch
}

fn History.add(edit self, take step: Step<Value, Label>) {
  if edit @open.last() is some(outer) { outer.patch.absorb(step.patch) }
}
