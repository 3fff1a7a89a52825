// The steps that are open, and those that can be undone and redone. Each has a patch, so taking it
// back or bringing it back needs no planning and runs no method.

import ./deltablue { Edit, OpenEdit }
import ./graph { Graph, GraphPatch, Relation, Variable }
import ./patch { MapPatch }
import ./plan { Plan }
import ./refusal { Refusal }

// Takes a system back to what it was before a call or a step. The counts of handles aren't in it,
// so that none is given twice. Nor are the plans, which can be made again.
pub data Patch<Value: Owned + Copy, Label: Owned + Copy> {
  graph: GraphPatch = GraphPatch.new(),
  values: MapPatch<Variable, Value> = Map(),
  labels: MapPatch<Relation, List<Label>> = Map(),
  edits: MapPatch<Edit, OpenEdit> = Map(),
}

fn Patch.absorb(edit self, take later: Patch<Value, Label>) {
  Patch { graph, values, labels, edits } = take later
  @graph.absorb(graph)
  patch.absorb(edit @values, values)
  patch.absorb(edit @labels, labels)
  patch.absorb(edit @edits, edits)
}

// Whether the call that this patch was made for added, removed and wrote nothing.
fn Patch.is_empty(self) -> Bool {
  @graph.is_empty() and @values.is_empty() and @labels.is_empty() and @edits.is_empty()
}

// Applies a patch, and turns it into the one that takes that back.
pub fn Patch.exchange(
  edit self,
  edit graph: Graph,
  edit values: Map<Variable, Value>,
  edit labels: Map<Relation, List<Label>>,
  edit edits: Map<Edit, OpenEdit>,
) {
  graph.exchange(edit @graph)
  patch.exchange(edit @values, edit values)
  patch.exchange(edit @labels, edit labels)
  patch.exchange(edit @edits, edit edits)
}

// Whether plans are still good once the patch is applied.
pub fn Patch.spares_plans(self) -> Bool {
  not @graph.has_relations()
    and @labels.is_empty()
    and @edits.is_empty()
    and @values.all((_, entry) => entry.value is not none)
}

// The variables that the system has, and that the patch would change or remove, oldest first.
pub fn Patch.variables(self) -> List<Variable> {
  var variables =
    @values.filter_map((variable, entry) => if entry.is_present { variable } else { none })
  variables.sort()
  variables
}

pub type Step<Value: Owned + Copy, Label: Owned + Copy> {
  name: Text,
  pub patch: Patch<Value, Label> = Patch {},
  // Whether it added, removed or wrote anything. Its patch has no trace of what came and went.
  has_acted: Bool = false,
}

pub type Jump = cancel | undo | redo

// In each list, the step to take next is last.
pub type History<Value: Owned + Copy, Label: Owned + Copy> {
  limit: Size = 0,
  open: List<Step<Value, Label>> = [],
  done: Deque<Step<Value, Label>> = Deque(),
  undone: List<Step<Value, Label>> = [],
}

pub fn History.new() -> History<Value, Label> { History {} }

pub fn History.set_limit(edit self, limit: Size) fails Refusal {
  if not @open.is_empty() { fail :step_is_open }
  self = History { limit }
}

pub fn History.name_to_undo(self) -> Str? { (try @done.last()).name }

pub fn History.name_to_redo(self) -> Str? { (try @undone.last()).name }

// Makes the patch for a call that's about to change the system, unless nothing would keep it.
pub fn History.prepare(self, make: fn() -> Patch<Value, Label>) -> Patch<Value, Label>? {
  if @open.is_empty() and @limit == 0 { none } else { make() }
}

// The same, for a call that only runs a plan. A drag's step has the first values after
// one update, and so the others have nothing to save.
pub fn History.prepare_run(
  self,
  values: Map<Variable, Value>,
  plan: Plan<Label>,
) -> Patch<Value, Label>? {
  if @open.last() is some(step) and plan.variables().all(each => step.patch.values.has(each)) {
    return none
  }

  @prepare(() => Patch { values: patch.before_writing(values, plan.variables()) })
}

// Records a call that has succeeded, as a step with no name.
pub fn History.record(edit self, take undo: Patch<Value, Label>?) {
  if take undo is some(made) {
    @add(Step { name: "", has_acted: not made.is_empty(), patch: made })
  }
}

pub fn History.begin(edit self, name: Str) { @open.push(Step { name }) }

// Closes the innermost step, and returns the variables to redraw.
pub fn History.keep(edit self) -> List<Variable> fails Refusal {
  step = @open.pop() else fail :no_open_step
  variables = step.patch.variables()
  @add(step)
  variables
}

fn History.add(edit self, take step: Step<Value, Label>) {
  if not step.has_acted { return }
  if edit @open.last() is some(outer) {
    outer.patch.absorb(step.patch)
    outer.has_acted = true
    return
  }

  @undone.clear()
  @done.push_back(step)
  if @done.size > @limit { @done.pop_front() }
}

// Takes out the step whose patch makes this jump.
pub fn History.start_jump(edit self, jump: Jump) -> Step<Value, Label> fails Refusal {
  match jump {
    :cancel => @open.pop() else fail :no_open_step
    _ if not @open.is_empty() => fail :step_is_open
    :undo => @done.pop_back() else fail :nothing_to_undo
    :redo => @undone.pop() else fail :nothing_to_redo
  }
}

// Puts a step away once its patch has been exchanged, and so leads the other way.
pub fn History.finish_jump(edit self, jump: Jump, take step: Step<Value, Label>) {
  match jump {
    :cancel => {}
    :undo => @undone.push(step)
    :redo => @done.push_back(step)
  }
}
