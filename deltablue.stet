// Keeps relations among variables true, whichever of them is edited.
//
// Each relation has a strength, and methods that each compute one of its variables from the rest.
// The DeltaBlue planner chooses which methods to use. A method is only a label, so each call that
// may change values takes an `evaluate` function, which is given a label and the method's inputs.
// If `evaluate` fails, the call fails in the same way. A call that fails changes nothing.

pub module

part proofs/system

import ./proofs/flow
import ./graph { Changes, Constraint, Draft, Graph, GraphPatch }
import ./history { History, Jump, Patch }
import ./patch { Write, before_removing, before_writing }
import ./plan as plans { Plan, is_running, labels_of }
import ./planner
import ./promises
import ./refusal
import ./proofs/soundness { are_waiting, enforces_no_others, is_settled, is_settled_but_for }
import ./strength
import ./timeline { Snapshot, Timeline }

// A handle belongs to the system that made it, and to later copies of that system. Handles can be
// compared, and can be the keys of a Map or a Set.
pub type Variable = graph.Variable
pub type Relation = graph.Relation
pub type Edit { number: Int }

Edit is Equal

pub type Strength = strength.Strength
pub type Refusal = refusal.Refusal
pub type Involved = refusal.Involved

// Three levels of preference are enough for most programs. Any other Int is a level too.
pub const strong: Strength = :preferred(300)
pub const medium: Strength = :preferred(200)
pub const weak: Strength = :preferred(100)

pub type System<Value: Owned + Copy, Label: Owned + Copy> {
  graph: Graph,
  values: Map<Variable, Value> = Map(),
  // The labels of each relation that has methods, in the order of its variables.
  labels: Map<Relation, List<Label>> = Map(),
  edits: Map<Edit, OpenEdit> = Map(),
  edits_made: Int = 0,
  // The edits' plans, which are all dropped by a change that could put one out of date. They're
  // kept here and not by the caller, so that one can't be run on another copy of the system.
  plans: Map<Edit, Plan<Label>> = Map(),
  history: History<Value, Label>,
}
  // A call that fails changes nothing.
  claim every pub method {
    if fails { identical(self, old self) }
  }

  // Every required relation is enforced, and no preference waits behind weaker ones. promises.stet
  // proves that this is what being settled means.
  claim is_settled(@graph.draft())

  // A value and a relation's labels are kept until they're removed, and no longer.
  claim every variable: Variable {
    @values.has(variable) == @graph.draft().has_variable(variable)
  }
  claim every relation: Relation {
    @labels.has(relation) == (@graph.draft().kind_of(relation) == :methods)
  }

  // An edit's handle and its grips never stand for anything else.
  claim every handle, open in @edits { is_numbered(handle, open, @edits_made, @graph) }

  // A plan that an update would reuse isn't out of date.
  claim every _, plan in @plans { plan.is_fresh(@graph.draft(), @values, @labels) }

  // A plan stays in use until a relation or an edit comes or goes, a strength changes, or a
  // variable goes.
  claim every pub method except [
    remove_variable,
    add_relation,
    add_stay,
    remove_relation,
    set_strength,
    begin_edit,
    end_edit,
    cancel_step,
    undo,
    redo,
  ] {
    every handle: Edit {
      if (old self).has_plan_for(handle) { @has_plan_for(handle) }
    }
  }

  // A relation stays just as it was given, until it's removed or given another strength.
  claim every pub method except [remove_relation, set_strength, end_edit, cancel_step, undo, redo] {
    @has_kept(old self, [])
  }

  // A variable, a relation or an edit that has been removed comes back only with its step.
  claim every pub method except [cancel_step, undo, redo] {
    every variable: Variable {
      if (old self).has_removed(variable) { @has_removed(variable) }
    }
  }
  claim every pub method except [cancel_step, undo, redo] {
    every relation: Relation {
      if (old self).has_removed_relation(relation) { @has_removed_relation(relation) }
    }
  }
  claim every pub method except [cancel_step, undo, redo] {
    every handle: Edit {
      if (old self).has_ended(handle) { @has_ended(handle) }
    }
  }

  // No handle is given twice: each new one is beyond these counts, which never go back.
  claim every pub method {
    @graph.follows(old @graph) and @edits_made >= old @edits_made
  }

  // The history's patches lead to the snapshots in the timeline.
  claim @history.leads_from(Snapshot {
    graph: @graph,
    values: @values,
    labels: @labels,
    edits: @edits,
    edits_made: @edits_made,
  })

  // A call counts as a step.
  claim every pub method except [
    begin_step,
    keep_step,
    cancel_step,
    set_history_limit,
    undo,
    redo,
  ] { @has_recorded(old self) }

internal spec fn System.snapshot(self) -> Snapshot<Value, Label> {
  claim result.is_valid()

  Snapshot {
    graph: @graph,
    values: @values,
    labels: @labels,
    edits: @edits,
    edits_made: @edits_made,
  }
}

internal spec fn System.timeline(self) -> Timeline<Value, Label> { @history.timeline() }

internal spec fn System.has_recorded(self, earlier: System<Value, Label>) -> Bool {
  identical(self, earlier)
    or @timeline().has_recorded(earlier.timeline(), earlier.snapshot(), @snapshot())
}

// Whether the system has gone to the snapshot that a jump leads to.
internal spec fn System.has_jumped(self, earlier: System<Value, Label>, jump: Jump) -> Bool {
  earlier.timeline().target(jump) is some(then)
    and @snapshot().restores(then)
    and identical(@timeline(), earlier.timeline().jumping(jump, earlier.snapshot()))
}

// Whether each enforced relation has a method that would give its output just the value that it
// has.
pub spec fn System.holds_by<Value: Owned + Copy, Label: Owned + Copy, E>(
  self,
  evaluate: fn(Label, [Value]) -> Value fails E,
) -> Bool {
  plans.all_hold(@graph.draft(), @values, @labels, evaluate)
}

// Whether that's also so wherever a cancel, an undo or a redo could lead.
pub spec fn System.always_holds_by<Value: Owned + Copy, Label: Owned + Copy, E>(
  self,
  evaluate: fn(Label, [Value]) -> Value fails E,
) -> Bool {
  @holds_by(evaluate) and @timeline().holds_by(evaluate)
}

// Whether each relation that an earlier system had, apart from these, is still as it was.
pub spec fn System.has_kept(self, earlier: System<Value, Label>, gone: [Relation]) -> Bool {
  every relation: Relation {
    if earlier.graph.draft().has(relation) and not gone.has(relation) {
      @graph.draft().constraint_of(relation) == earlier.graph.draft().constraint_of(relation)
        and identical(@labels.get(relation), earlier.labels.get(relation))
    }
  }
}

pub spec fn System.has_removed(self, variable: Variable) -> Bool {
  @graph.has_made(variable) and not @values.has(variable)
}

pub spec fn System.has_removed_relation(self, relation: Relation) -> Bool {
  @graph.has_numbered(relation) and not @graph.draft().has(relation)
}

pub spec fn System.has_plan_for(self, handle: Edit) -> Bool { @plans.has(handle) }

pub spec fn System.has_ended(self, handle: Edit) -> Bool {
  handle.number < @edits_made and not @edits.has(handle)
}

internal type OpenEdit {
  // One for each of its variables, in order.
  grips: List<Relation>,
  // These get their places back when the edit ends, so that it can end the way that it began.
  displaced: Set<Relation>,
}

pub fn System.new() -> System<Value, Label> {
  System { graph: Graph.new(), history: History.new() }
}

// The name is only for messages, and needn't be unique.
pub fn System.add_variable(edit self, name: Str, take value: Value) -> Variable {
  claim @is_undisturbed_since(old self)
  claim not (old @graph).has_made(result)

  variable = @graph.add_variable(name)
  proof soundness.shown_settled((old @graph).draft(), @graph.draft())
  undo = @history.prepare(() => Patch {
    graph: GraphPatch.without(variable),
    values: before_writing(@values, [variable]),
  })

  @values[variable] = value
  proof plans_stay_fresh(old self, @graph, @values)
  @history.record(undo, proof_only((old self).snapshot()))
  variable
}

// Removes a variable that no relation has, and returns its value.
pub fn System.remove_variable(edit self, variable: Variable) -> ignorable Value fails Refusal {
  claim @is_undisturbed_since(old self)
  claim if (old self).has_removed(variable) { fails }
  claim if succeeds { @has_removed(variable) }

  @check_variables([variable])
  users = @graph.relations_of(variable)
  if not users.is_empty() {
    fail :in_use(users.map(user => refusal.describe(user, @graph, @graph.draft())))
  }

  undo = @history.prepare(() => Patch {
    graph: @graph.before_removing(variable),
    values: before_removing(@values, [variable]),
  })

  @graph.remove_variable(variable)
  @plans = Map()  // Another variable's value moves into the gap.
  proof soundness.sound_at((old @graph).draft(), variable)
  proof soundness.shown_settled((old @graph).draft(), @graph.draft())
  value = @values.swap_remove(variable) else panic("each variable in the graph has a value")
  proof recording(old self, undo, @graph, @values, @labels, @edits, @edits_made)
  @history.record(undo, proof_only((old self).snapshot()))
  value
}

pub fn System.value(self, variable: Variable) -> read Value fails Refusal {
  claim if @values.has(variable) { succeeds and identical(result, @values[variable]) }
  claim if @has_removed(variable) { fails }

  @values.get(variable) else fail :unknown_variable
}

// Adds a relation, and makes it hold unless it's a preference that's outranked. Then it waits, and
// is enforced once it can be.
//
// Each method is the variable that it computes, and a label. `reads` has the variables that the
// relation uses and never changes. A method's inputs are the other methods' variables, in order,
// followed by `reads`.
pub fn System.add_relation<Value: Owned + Copy, Label: Owned + Copy, E>(
  edit self,
  name: Str,
  strength: Strength,
  methods: [(Variable, Label)],
  evaluate: fn(Label, [Value]) -> Value fails E,
  reads: [Variable] = [],
) -> ignorable Relation fails Refusal | E {
  claim if succeeds {
    @graph.draft().constraint_of(result) is some(added)
      and added.kind is :methods
      and added.strength == strength
      and added.variables == methods.map(method => method.0) + reads
      and added.method_count == methods.size
      and identical(@labels.get(result), some(methods.map(method => method.1)))
  }

  claim if (old self).holds_by(evaluate) { @holds_by(evaluate) }
  claim if succeeds { not (old @graph).has_numbered(result) }
  claim if methods.any(method => (old self).has_removed(method.0)) { fails }
  claim if reads.any(variable => (old self).has_removed(variable)) { fails }

  if methods.is_empty() { fail Refusal.no_methods }
  variables = methods.map(method => method.0) + reads
  @check_variables(variables)

  var draft = @graph.draft(), plan = Plan<Label>.new()
  added = draft.add(Constraint { name, strength, variables, method_count: methods.size })
  proof soundness.stays_settled(@graph.draft(), draft, [added])
  @enforce(edit draft, [added])

  labels = methods.map(method => method.1)

  // A relation that has only turned around still holds, unless one of its inputs changes.
  if draft.output(added) is some(output) {
    plan.add_downstream(draft, @values, @labels, [output], labels)
  }

  proof soundness.sound_for(draft, added)
  prove plan.leads(@graph.draft(), draft, @values, @labels, labels)
  change = Change { graph: draft.finish(), plan, labels: :put(added, labels) }
  results = change.plan.compute(@values, [], evaluate)
  proof will_hold(self, change, results, evaluate)
  @commit(change, results)
  added
}

// Adds a relation that says a variable should keep whatever value it has. It changes no values.
pub fn System.add_stay(edit self, variable: Variable, strength: Strength) -> ignorable Relation
    fails Refusal {
  claim if succeeds {
    @graph.draft().constraint_of(result) is some(added)
      and added.kind is :stay
      and added.strength == strength
      and added.variables == [variable]
  }

  claim @is_undisturbed_since(old self)
  claim if succeeds { not (old @graph).has_numbered(result) }
  claim if (old self).has_removed(variable) { fails }
  claim identical(@values, old @values)

  name = "stay on {@name_of(variable)}"
  var draft = @graph.draft()
  stay =
    draft.add(Constraint { name, kind: :stay, strength, variables: [variable], method_count: 1 })
  proof soundness.stays_settled(@graph.draft(), draft, [stay])
  @enforce(edit draft, [stay])
  @commit(Change { graph: draft.finish() })
  stay
}

// Removes a relation or a stay, and makes the strongest preference that it was holding back hold.
// It's refused if that would lead into a cycle.
pub fn System.remove_relation<Value: Owned + Copy, Label: Owned + Copy, E>(
  edit self,
  relation: Relation,
  evaluate: fn(Label, [Value]) -> Value fails E,
) fails Refusal | E {
  claim @has_kept(old self, [relation])
  claim if (old self).holds_by(evaluate) { @holds_by(evaluate) }
  claim if succeeds { @has_removed_relation(relation) }
  claim if (old self).has_removed_relation(relation) { fails }

  @check_relation(relation)
  var draft = @graph.draft()
  revived = planner.remove(edit draft, [relation]) catch obstacle {
    fail refusal.explain(obstacle, @graph, draft)
  }

  change = Change { ..@reviving(draft, revived), labels: :remove(relation) }
  results = change.plan.compute(@values, [], evaluate)
  proof will_hold(self, change, results, evaluate)
  @commit(change, results)
}

// Gives a relation or a stay another strength, and makes the preference that then wins hold. It's
// refused if that would make required relations conflict, or lead into a cycle.
pub fn System.set_strength<Value: Owned + Copy, Label: Owned + Copy, E>(
  edit self,
  relation: Relation,
  strength: Strength,
  evaluate: fn(Label, [Value]) -> Value fails E,
) fails Refusal | E {
  // Nothing about any relation changes, but for this one's strength.
  claim if succeeds {
    (old @graph).draft().constraint_of(relation) is some(given)
      and @graph.draft().constraint_of(relation) == Constraint { ..given, strength }
  }

  claim every other: Relation {
    other == relation
      or @graph.draft().constraint_of(other) == (old @graph).draft().constraint_of(other)
  }

  claim identical(@labels, old @labels) and identical(@edits, old @edits)
  claim if (old @graph).draft().constraint_of(relation)?.strength == strength {
    succeeds and identical(self, old self)
  }

  claim if (old self).holds_by(evaluate) { @holds_by(evaluate) }
  claim if (old self).has_removed_relation(relation) { fails }

  if @strength(relation) == strength { return }
  var draft = @graph.draft()
  revived = planner.change_strength(edit draft, relation, strength) catch obstacle {
    fail refusal.explain(obstacle, @graph, draft)
  }

  change = @reviving(draft, revived)
  results = change.plan.compute(@values, [], evaluate)
  proof will_hold(self, change, results, evaluate)
  @commit(change, results)
}

// Edits some variables once, at the given strength, and recomputes what's downstream of them.
//
// A variable that's outranked doesn't get its value, and the result is then false. With :required,
// that's refused as a conflict. The edit ends with the call, so a preference that it outranked
// holds again afterward. A stay then keeps the new value, but a relation such as "x is 5" computes
// the variable again, and the result is false for that too.
pub fn System.set<Value: Owned + Copy, Label: Owned + Copy, E>(
  edit self,
  assignments: [(Variable, Value)],
  strength: Strength,
  evaluate: fn(Label, [Value]) -> Value fails E,
) -> Bool fails Refusal | E {
  claim if succeeds and result {
    every assignment in assignments { identical(@values.get(assignment.0), some(assignment.1)) }
  }

  claim if (old self).holds_by(evaluate) { @holds_by(evaluate) }
  claim if assignments.any(assignment => (old self).has_removed(assignment.0)) { fails }
  claim identical(self, System { ..old self, values: @values, history: @history })

  variables = assignments.map(assignment => assignment.0)
  var draft = @graph.draft()
  grips = @add_grips(edit draft, variables, strength)
  var plan = @plan_edit(draft, grips)

  // The draft is never committed. Its edit has to end only if that gives methods to run.
  displaced = draft.displaced()
  if displaced.any(relation => draft.constraint(relation).kind is :methods) {
    revived = hand_back(edit draft, grips, displaced)
    @plan_revival(edit plan, draft, revived)
  }

  prove plan.is_fresh(@graph.draft(), @values, @labels)
  undo = @history.prepare_run(@values, plan)
  plan.run(edit @values, assignments.map(assignment => assignment.1), evaluate)
  proof plans.rerunning(plan, @graph.draft(), old @values, @values, @labels, evaluate)
  proof plans_stay_fresh(old self, @graph, @values)
  @history.record(undo, proof_only((old self).snapshot()))
  plan.stores_all(variables)
}

// Begins an edit that will get many values, such as a drag, and makes a plan for it. Until it ends,
// it holds its variables as a stay of this strength would.
pub fn System.begin_edit(edit self, variables: [Variable], strength: Strength) -> Edit
    fails Refusal {
  claim if succeeds {
    @edits.get(result) is some(open) and are_grips(@graph.draft(), open.grips, variables, strength)
  }

  claim if succeeds { @has_plan_for(result) }
  claim @is_undisturbed_since(old self)
  claim if succeeds { result.number >= old @edits_made }
  claim if variables.any(variable => (old self).has_removed(variable)) { fails }
  claim identical(@values, old @values)

  var draft = @graph.draft()
  grips = @add_grips(edit draft, variables, strength)
  plan = @plan_edit(draft, grips)
  displaced = Set.of(draft.displaced())
  handle = Edit { number: @edits_made }
  spec planned = draft
  @commit(Change { graph: draft.finish(), edits: :put(handle, OpenEdit { grips, displaced }) })
  proof plans.stays_fresh(plan, planned, @graph.draft(), @values, @values, @labels)
  @plans[handle] = plan
  handle
}

// Gives each of an edit's variables a value, and runs only the methods downstream of them. It
// reuses the edit's plan, or makes a new one if the system's relations have changed since.
//
// A variable that's outranked doesn't get its value, and the result is then false.
pub fn System.update<Value: Owned + Copy, Label: Owned + Copy, E>(
  edit self,
  handle: Edit,
  values: [Value],
  evaluate: fn(Label, [Value]) -> Value fails E,
) -> Bool fails Refusal | E {
  // It replans only if its plan is out of date, and then keeps the new one.
  claim if (old self).has_plan_for(handle) { System.plan_edit never called }
  claim if succeeds { @has_plan_for(handle) }

  claim if (old self).holds_by(evaluate) { @holds_by(evaluate) }
  claim if (old self).has_ended(handle) { fails }

  open = @edits.get(handle) else fail Refusal.unknown_edit
  if values.size != open.grips.size { fail Refusal.wrong_value_count }

  // A new plan is kept only if the update succeeds.
  kept: read Plan<Label>? = @plans.get(handle)
  new_plan = if kept is none { @plan_edit(@graph.draft(), open.grips) } else { none }
  plan = kept else new_plan else panic("one of the two is a plan")
  undo = @history.prepare_run(@values, plan)
  plan.run(edit @values, values, evaluate)

  // This is apart from `rerunning`, which says nothing if `evaluate` has effects.
  proof plans.stays_fresh(plan, @graph.draft(), @graph.draft(), old @values, @values, @labels)
  proof plans.rerunning(plan, @graph.draft(), old @values, @values, @labels, evaluate)
  proof plans_stay_fresh(old self, @graph, @values)
  @history.record(undo, proof_only((old self).snapshot()))
  is_taken = plan.taken_count() == values.size
  if take new_plan is some(made) { @plans[handle] = made }
  is_taken
}

// Returns the variables that an update would write, each after those that it's computed from.
pub fn System.affected_by(self, handle: Edit) -> List<Variable> fails Refusal {
  claim if @has_plan_for(handle) { System.plan_edit never called }
  claim if @has_ended(handle) { fails }

  open = @edits.get(handle) else fail :unknown_edit
  if @plans.get(handle) is some(plan) { return plan.variables() }
  @plan_edit(@graph.draft(), open.grips).variables()
}

// Ends an edit, and makes the preferences that it was holding back hold again.
pub fn System.end_edit<Value: Owned + Copy, Label: Owned + Copy, E>(
  edit self,
  handle: Edit,
  evaluate: fn(Label, [Value]) -> Value fails E,
) fails Refusal | E {
  claim if (old @edits).get(handle) is some(open) { @has_kept(old self, open.grips) }
  claim if (old self).holds_by(evaluate) { @holds_by(evaluate) }
  claim if succeeds { @has_ended(handle) }
  claim if (old self).has_ended(handle) { fails }

  open = @edits.get(handle) else fail Refusal.unknown_edit
  var draft = @graph.draft()
  revived = planner.remove(edit draft, open.grips, favoured: open.displaced) catch obstacle {
    fail refusal.explain(obstacle, @graph, draft)
  }

  change = Change { ..@reviving(draft, revived), edits: :remove(handle) }
  results = change.plan.compute(@values, [], evaluate)
  proof will_hold(self, change, results, evaluate)
  @commit(change, results)
}

// Returns the edits that are open, oldest first. A cancel, an undo or a redo can reopen one that
// had ended.
pub fn System.open_edits(self) -> List<Edit> {
  claim every handle: Edit { result.has(handle) == @edits.has(handle) }
  claim every i in 1..result.size { result[i - 1].number < result[i].number }

  @edits.keys().sorted_by(handle => handle.number)
}

pub fn System.strength(self, relation: Relation) -> Strength fails Refusal {
  claim if @graph.draft().constraint_of(relation) is some(constraint) {
    succeeds and result == constraint.strength
  }

  claim if @has_removed_relation(relation) { fails }

  @graph.constraint(relation)?.strength else fail :unknown_relation
}

// A required relation always is. A preference that isn't may hold all the same, by chance.
pub fn System.is_enforced(self, relation: Relation) -> Bool fails Refusal {
  claim if @graph.draft().has(relation) { succeeds and result == @graph.draft().enforces(relation) }
  claim if @has_removed_relation(relation) { fails }

  @check_relation(relation)
  @graph.enforces(relation)
}

// Returns the relation that now decides a variable's value, or none if the variable is free.
pub fn System.determined_by(self, variable: Variable) -> Involved? fails Refusal {
  claim if @has_removed(variable) { fails }

  if not @values.has(variable) { fail :unknown_variable }
  draft = @graph.draft()
  refusal.describe(try draft.source(variable).writer, @graph, draft)
}

// Opens a step, inside any that's open. The calls that follow act at once, and can be taken back
// together. The name is for a menu.
pub fn System.begin_step(edit self, name: Str) {
  claim identical(@snapshot(), (old self).snapshot())
  claim identical(@timeline(), (old self).timeline().beginning(@snapshot()))

  @history.begin(name, proof_only(@snapshot()))
}

// Closes the innermost step, which becomes part of the one around it, or else is remembered.
//
// Returns the variables to redraw: those that now exist, and that the step added, removed, stored a
// value in or computed. Each is there once, oldest first.
pub fn System.keep_step(edit self) -> ignorable List<Variable> fails Refusal {
  claim identical(@snapshot(), (old self).snapshot())
  claim if (old self).timeline().open.last() is some(before) {
    succeeds and @timeline().has_recorded((old self).timeline().closing(), before, @snapshot())
  } else {
    fails
  }

  @history.keep(@graph, proof_only(@snapshot()))
}

// Closes the innermost step and takes it back. Returns the variables to redraw.
pub fn System.cancel_step(edit self) -> ignorable List<Variable> fails Refusal {
  claim if (old self).timeline().target(:cancel) is none {
    fails
  } else {
    succeeds and @has_jumped(old self, :cancel)
  }

  @jump(:cancel)
}

// Sets how many steps are remembered, which is none at first, and empties the history. A call
// outside any step counts as a step with an empty name. One that added, removed and wrote nothing,
// and changed no strength, isn't remembered.
pub fn System.set_history_limit(edit self, limit: Size) fails Refusal {
  claim identical(@snapshot(), (old self).snapshot())
  claim if (old self).timeline().open.is_empty() {
    succeeds and identical(@timeline(), Timeline<Value, Label> { limit })
  } else {
    fails
  }

  @history.set_limit(limit)
}

// Takes back the latest step that's remembered. Returns the variables to redraw.
pub fn System.undo(edit self) -> ignorable List<Variable> fails Refusal {
  claim if (old self).timeline().target(:undo) is none {
    fails
  } else {
    succeeds and @has_jumped(old self, :undo)
  }

  @jump(:undo)
}

// Brings back the step that was last undone, unless a new one has been remembered since. Returns
// the variables to redraw.
pub fn System.redo(edit self) -> ignorable List<Variable> fails Refusal {
  claim if (old self).timeline().target(:redo) is none {
    fails
  } else {
    succeeds and @has_jumped(old self, :redo)
  }

  @jump(:redo)
}

// Returns the name of the step to undo, or none if there isn't one.
pub fn System.step_to_undo(self) -> Str? { @history.name_to_undo() }

// Returns the name of the step to redo, or none if there isn't one.
pub fn System.step_to_redo(self) -> Str? { @history.name_to_redo() }

fn System.jump(edit self, jump: Jump) -> List<Variable> fails Refusal {
  spec from = (old self).snapshot()
  spec to = (old self).timeline().target(jump) else from
  claim if (old self).timeline().target(jump) is none {
    fails and identical(self, old self)
  } else {
    succeeds and @has_jumped(old self, jump)
  }

  claim @graph.follows(old @graph) and @edits_made == old @edits_made

  var step = @history.start_jump(jump, proof_only(from))
  spec (midway, given) = (@history, step)
  if not step.patch.spares_plans() { @plans = Map() }
  step.patch.exchange(edit @graph, edit @values, edit @labels, edit @edits, proof_only(to.graph))
  spec now = Snapshot { ..from, graph: @graph, values: @values, labels: @labels, edits: @edits }
  proof restoring(now, to)
  proof if given.patch.spares_plans() { plans_stay_fresh(old self, @graph, @values) }
  variables = step.patch.variables()
  spec exchanged = step
  @history.finish_jump(jump, step)
  proof history.finishing(midway, @history, jump, exchanged, from, to, now)
  variables
}

fn System.name_of(self, variable: Variable) -> Str fails Refusal {
  @graph.name_of(variable) else fail :unknown_variable
}

fn System.check_variables(self, variables: [Variable]) fails Refusal {
  claim if succeeds {
    every variable in variables { @values.has(variable) }
  }

  var seen = Set<Variable>()
  for variable in variables {
    name = @name_of(variable)
    if not seen.add(variable) { fail :repeated_variable(name) }
  }
}

fn System.check_relation(self, relation: Relation) fails Refusal {
  if @graph.constraint(relation) is none { fail :unknown_relation }
}

fn System.enforce(self, edit draft: Draft, relations: [Relation]) fails Refusal {
  proved require is_settled_but_for(draft, relations), are_waiting(draft, relations)
  claim draft.has_relations_of(old draft)
  claim if succeeds {
    is_settled(draft) and enforces_no_others(old draft, draft, relations)
  }

  planner.enforce_all(edit draft, relations) catch obstacle {
    fail refusal.explain(obstacle, @graph, draft)
  }
}

// All that a call does if it adds, removes or changes relations, once the planner has accepted it.
data Change<Label: Owned + Copy> {
  graph: Changes,
  // The methods that have to run, for the relations that have come to be enforced.
  plan: Plan<Label> = Plan.new(),
  labels: Write<Relation, List<Label>> = :nothing,
  edits: Write<Edit, OpenEdit> = :nothing,
}

// The change for a draft that has no new relation, and enforces these waiting ones.
fn System.reviving(self, take draft: Draft, revived: [Relation]) -> Change<Label> {
  spec planned = old draft
  proved require draft.is_over(@graph), is_settled(draft), has_nothing_new(@graph.draft(), draft)
  proved require enforces_no_others(@graph.draft(), draft, revived)
  claim result.labels is :nothing and result.edits is :nothing and result.is_planned_for(self)
  claim result.graph.fit(@graph) and is_settled(@graph.under(result.graph))
  claim result.graph.fit(@graph) and @graph.under(result.graph).has_constraints_of(planned)

  var plan = Plan<Label>.new()
  @plan_revival(edit plan, draft, revived)
  prove plan.leads(@graph.draft(), draft, @values, @labels, [])
  Change { graph: draft.finish(), plan }
}

// Makes a change, and records it as a step. Its methods have been run, so nothing can fail now.
//
// Each call runs them for itself. A helper that did so would need a claim about `evaluate`, and
// that adds some 20 s for each call to the proofs of a user whose methods have effects.
fn System.commit(edit self, take change: Change<Label>, take results: List<Value> = []) {
  spec given = old change
  spec computed = old results
  proved require change.fits(self), results.size == change.plan.result_count()
  claim @has_made(given, old self) and given.plan.has_stored(old @values, computed, @values)
  claim if computed.is_empty() { identical(@values, old @values) }

  Change { graph, plan, labels, edits } = take change
  undo = @history.prepare(() => Patch {
    graph: @graph.before_commit(graph),
    values: plan.before_run(@values),
    labels: labels.before(@labels),
    edits: edits.before(@edits),
  })

  @graph.commit(graph)
  proof soundness.shown_settled((old @graph).under(given.graph), @graph.draft())
  plan.store(edit @values, results)
  labels.make(edit @labels)
  if edits is :put(_, _) { @edits_made += 1 }
  edits.make(edit @edits)
  @plans = Map()
  proof recording(old self, undo, @graph, @values, @labels, @edits, @edits_made)
  @history.record(undo, proof_only((old self).snapshot()))
}

fn System.add_grips(
  self,
  edit draft: Draft,
  variables: [Variable],
  strength: Strength,
) -> List<Relation> fails Refusal {
  proved require draft.is_over(@graph), is_settled(draft)
  claim if succeeds { are_grips(draft, result, variables, strength) }
  claim draft.is_over(@graph)
  claim if succeeds {
    is_settled(draft) and enforces_no_others(old draft, draft, result)
  }

  claim if succeeds {
    every variable in variables { @values.has(variable) }
  }

  claim if succeeds {
    every grip in result {
      draft.kind_of(grip) == :grip and not @graph.has_numbered(grip)
    }
  }

  claim if succeeds {
    every relation: Relation {
      result.has(relation) or draft.constraint_of(relation) == (old draft).constraint_of(relation)
    }
  }

  @check_variables(variables)
  grips = draft_grips(edit draft, @graph, variables, strength)
  proof soundness.stays_settled(old draft, draft, grips)
  @enforce(edit draft, grips)
  grips
}

fn draft_grips(
  edit draft: Draft,
  graph: Graph,
  variables: [Variable],
  strength: Strength,
) -> List<Relation> {
  proved require draft.is_over(graph)
  claim are_new_grips(old draft, draft, graph, result)
    and are_grips(draft, result, variables, strength)

  var grips = List<Relation>()
  for variable in variables {
    name = "edit of {graph.name_of(variable) else panic("the variables have been checked")}"
    grips.push(draft.add(Constraint {
      name,
      kind: :grip,
      strength,
      variables: [variable],
      method_count: 1,
    }))
  }

  grips
}

// Ends an edit in the draft that began it, and returns the relations that are enforced again. They
// were all enforced together before, so there's room for them, and a plan with no cycle.
fn hand_back(edit draft: Draft, grips: [Relation], displaced: [Relation]) -> List<Relation> {
  proved require is_settled(draft)
  claim draft.is_without(old draft, grips)
  claim is_settled(draft) and enforces_no_others(old draft, draft, result)
  claim every relation: Relation { not draft.displaces(relation) }

  revived = planner.remove(edit draft, grips, Set.of(displaced)) catch _ {
    panic("an edit can end the way that it began")
  }

  if not draft.displaced().is_empty() { panic("an edit hands back all that it displaced") }
  revived
}

fn System.plan_edit(self, draft: Draft, grips: [Relation]) -> Plan<Label> {
  claim result.is_fresh(draft, @values, @labels)

  Plan.for_edit(draft, @values, @labels, grips)
}

// Plans for relations that are enforced again. A stay holds as it is, so nothing runs for it.
fn System.plan_revival(self, edit plan: Plan<Label>, draft: Draft, revived: [Relation]) {
  proved require plan.is_for(@values), soundness.is_sound(draft)
  claim plan.is_for(@values)
  claim every relation: Relation {
    variables = draft.variables_of(relation)
    labels = labels_of(@labels, [], relation)
    if is_running(draft, relation) {
      plan.solves(@values, variables, labels)
        or (not revived.has(relation)
          and not (old plan).solves(@values, variables, labels)
          and plan.leaves(variables) == (old plan).leaves(variables))
    }
  }

  plan.add_downstream(draft, @values, @labels, computed_by(draft, revived))
}

fn computed_by(draft: Draft, relations: [Relation]) -> List<Variable> {
  proved require soundness.is_sound(draft)
  claim every relation in relations {
    if is_running(draft, relation) { flow.touches(draft, relation, result) }
  }

  var outputs = List<Variable>()
  for done, relation in relations {
    invariant every each in relations[..done] {
      if is_running(draft, each) and draft.output_of(each) is some(output) { outputs.has(output) }
    }

    if draft.constraint(relation).kind is :methods and draft.output(relation) is some(output) {
      outputs.push(output)
    }
  }

  outputs
}
