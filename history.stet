// The steps that are open, and those that can be undone and redone. Each has a patch, so taking it
// back or bringing it back needs no planning and runs no method.

part proofs/chains

import ./deltablue { Edit, OpenEdit }
import ./graph { Graph, GraphPatch, Relation, Variable }
import ./patch { MapPatch }
import ./plan { Plan }
import ./refusal { Refusal }
import ./timeline { Snapshot, Timeline, all_but_last }

// Takes a system back to what it was before a call or a step. The counts of handles aren't in it,
// so that none is given twice. Nor are the plans, which can be made again.
pub data Patch<Value: Owned + Copy, Label: Owned + Copy> {
  graph: GraphPatch = GraphPatch.new(),
  values: MapPatch<Variable, Value> = Map(),
  labels: MapPatch<Relation, List<Label>> = Map(),
  edits: MapPatch<Edit, OpenEdit> = Map(),
}

fn Patch.absorb(edit self, take later: Patch<Value, Label>) {
  claim @joins(old self, later)

  Patch { graph, values, labels, edits } = take later
  @graph.absorb(graph)
  patch.absorb(edit @values, values)
  patch.absorb(edit @labels, labels)
  patch.absorb(edit @edits, edits)
}

// Frees all that a patch kept for what came and went, or for what that turned around meanwhile. A
// map doesn't give up the room of a removed entry by itself.
fn Patch.trim(edit self, graph: Graph) {
  claim every now: Snapshot<Value, Label> {
    every then: Snapshot<Value, Label> {
      if identical(now.graph, graph) and (old self).leads(now, then) { @leads(now, then) }
    }
  }

  claim if (old self).is_empty() { @is_empty() }

  @graph.trim(graph)
  @values.shrink_to_fit()
  @labels.shrink_to_fit()
  @edits.shrink_to_fit()
}

// Whether the call that this patch was made for added, removed and wrote nothing.
fn Patch.is_empty(self) -> Bool {
  @graph.is_empty() and @values.is_empty() and @labels.is_empty() and @edits.is_empty()
}

// Applies a patch, and turns it into the one that takes that back.
internal fn Patch.exchange(
  edit self,
  edit graph: Graph,
  edit values: Map<Variable, Value>,
  edit labels: Map<Relation, List<Label>>,
  edit edits: Map<Edit, OpenEdit>,
  then: ProofOnly<Graph>,
) {
  proved require @graph.leads(graph, then)

  graph.exchange(edit @graph, then)
  patch.exchange(edit @values, edit values)
  patch.exchange(edit @labels, edit labels)
  patch.exchange(edit @edits, edit edits)
}

// Whether plans are still good once the patch is applied.
pub fn Patch.spares_plans(self) -> Bool {
  not @graph.has_relations()
    and @labels.is_empty()
    and @edits.is_empty()
    and @values.all((_, entry) => entry.value is not none)
}

// The variables that the system has, and that the patch would change or remove, oldest first.
pub fn Patch.variables(self) -> List<Variable> {
  var variables =
    @values.filter_map((variable, entry) => if entry.is_present { variable } else { none })
  variables.sort()
  variables
}

pub type Step<Value: Owned + Copy, Label: Owned + Copy> {
  name: Text,
  pub patch: Patch<Value, Label> = Patch {},
  // Whether it added, removed or wrote anything. Its patch has no trace of what came and went.
  has_acted: Bool = false,
}

pub type Jump = cancel | undo | redo

// In each list, the step to take next is last.
pub type History<Value: Owned + Copy, Label: Owned + Copy> {
  limit: Size = 0,
  open: List<Step<Value, Label>> = [],
  done: Deque<Step<Value, Label>> = Deque(),
  undone: List<Step<Value, Label>> = [],
  model: Model<Value, Label> = Model { timeline: proof_only(Timeline {}) },
}

// Only proofs can see this, so it has no say in whether two histories are equal.
type Model<Value: Owned + Copy, Label: Owned + Copy> { timeline: ProofOnly<Timeline<Value, Label>> }

Model<Value: Owned + Copy, Label: Owned + Copy> is Equal {
  fn equals(self, _other: Self) -> Bool { true }
}

pub spec fn History.timeline(self) -> Timeline<Value, Label> { @model.timeline }

pub fn History.new() -> History<Value, Label> {
  claim every now: Snapshot<Value, Label> { result.leads_from(now) }
  claim identical(result.timeline(), Timeline<Value, Label> {})

  History {}
}

pub fn History.set_limit(edit self, limit: Size) fails Refusal {
  claim if fails { identical(self, old self) }
  claim every now: Snapshot<Value, Label> {
    if (old self).leads_from(now) {
      @leads_from(now) and succeeds == (old self).timeline().open.is_empty()
    }
  }

  claim if succeeds { identical(@timeline(), Timeline<Value, Label> { limit }) }

  if not @open.is_empty() { fail :step_is_open }
  self = History { limit, model: Model { timeline: proof_only(Timeline { limit }) } }
}

pub fn History.name_to_undo(self) -> Str? { (try @done.last()).name }

pub fn History.name_to_redo(self) -> Str? { (try @undone.last()).name }

// Whether nothing would keep a call's patch.
pub fn History.is_off(self) -> Bool { @open.is_empty() and @limit == 0 }

// Makes the patch for a call that's about to change the system, if it's needed.
pub fn History.prepare(self, make: fn() -> Patch<Value, Label>) -> Patch<Value, Label>? {
  if @is_off() { none } else { make() }
}

// The same, for a call that only runs a plan. After one update a drag's step has the old values, so
// later updates have nothing to save.
pub fn History.prepare_run(
  self,
  values: Map<Variable, Value>,
  plan: Plan<Label>,
) -> Patch<Value, Label>? {
  claim every before: Snapshot<Value, Label> {
    every later: Map<Variable, Value> {
      if identical(before.values, values) and plan.has_written(values, later) {
        @accepts(result, Snapshot { ..before, values: later }, before)
      }
    }
  }

  if @open.last() is some(step) and plan.variables().all(each => step.patch.values.has(each)) {
    return none
  }

  @prepare(() => Patch { values: plan.before_run(values) })
}

// Records a call that has succeeded, as a step with no name.
internal fn History.record(
  edit self,
  take undo: Patch<Value, Label>?,
  before: ProofOnly<Snapshot<Value, Label>>,
) {
  proved require @leads_from(before), before.is_valid()
  claim every now: Snapshot<Value, Label> {
    if (old self).accepts(undo, now, before) { @has_recorded(old self, before, now) }
  }

  if take undo is some(made) {
    @add(Step { name: "", has_acted: not made.is_empty(), patch: made }, before)
  } else {
    proof passing_over(self, before)
  }
}

internal fn History.begin(edit self, name: Str, now: ProofOnly<Snapshot<Value, Label>>) {
  proved require @leads_from(now), now.is_valid()
  claim @leads_from(now) and identical(@timeline(), (old self).timeline().beginning(now))

  @open.push(Step { name })
  @model.timeline = proof_only(@timeline().beginning(now))
  proof opening(old self, self, now)
}

// Closes the innermost step, and returns the variables to redraw.
internal fn History.keep(
  edit self,
  graph: Graph,
  now: ProofOnly<Snapshot<Value, Label>>,
) -> List<Variable> fails Refusal {
  proved require @leads_from(now), identical(now.graph, graph)
  claim if (old self).timeline().open.last() is some(before) {
    succeeds
      and @leads_from(now)
      and @timeline().has_recorded((old self).timeline().closing(), before, now)
  } else {
    fails and identical(self, old self)
  }

  var step = @open.pop() else fail :no_open_step
  @model.timeline = proof_only(@timeline().closing())
  proof closing(old self, self, now)
  variables = step.patch.variables()
  if @open.is_empty() and @limit > 0 { step.patch.trim(graph) }
  @add(step, proof_only((old self).timeline().open.last() else now))
  variables
}

fn History.add(
  edit self,
  take step: Step<Value, Label>,
  before: ProofOnly<Snapshot<Value, Label>>,
) {
  proved require @leads_from(before)
  claim every now: Snapshot<Value, Label> {
    if step.leads(now, before) { @has_recorded(old self, before, now) }
  }

  spec given = step
  if not step.has_acted {
    proof idling(self, given, before)
  } else if edit @open.last() is some(outer) {
    outer.patch.absorb(step.patch)
    outer.has_acted = true
    proof merging(old self, self, given, before)
  } else {
    @undone.clear()
    @done.push_back(step)
    if @done.size > @limit { @done.pop_front() }
    @model.timeline = proof_only(@timeline().remembering(before))
    proof remembering(old self, self, given, before)
  }
}

// Takes out the step whose patch makes this jump.
internal fn History.start_jump(
  edit self,
  jump: Jump,
  now: ProofOnly<Snapshot<Value, Label>>,
) -> Step<Value, Label> fails Refusal {
  proved require @leads_from(now)
  claim if (old self).timeline().target(jump) is some(then) {
    succeeds
      and result.leads(now, then)
      and @is_midway(jump, now, then)
      and identical(@timeline(), (old self).timeline().jumping(jump, now))
  } else {
    fails and identical(self, old self)
  }

  step = match jump {
    :cancel => @open.pop() else fail :no_open_step
    _ if not @open.is_empty() => fail :step_is_open
    :undo => @done.pop_back() else fail :nothing_to_undo
    :redo => @undone.pop() else fail :nothing_to_redo
  }

  @model.timeline = proof_only(@timeline().jumping(jump, now))
  proof starting(old self, self, jump, step, now)
  step
}

// Puts a step away once its patch has been exchanged, and so leads the other way.
pub fn History.finish_jump(edit self, jump: Jump, take step: Step<Value, Label>) {
  claim @has_finished(old self, jump, step)

  match jump {
    :cancel => {}
    :undo => @undone.push(step)
    :redo => @done.push_back(step)
  }
}
