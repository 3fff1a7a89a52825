// Why the relations that held before a call hold after it.

part of plan

// Whether each relation that's enforced holds, apart from stays and edits, which have no methods.
pub spec fn all_hold<Label: Owned + Copy, Value: Owned + Copy, E>(
  draft: Draft,
  values: Map<Variable, Value>,
  labels: Map<Relation, List<Label>>,
  evaluate: fn(Label, [Value]) -> Value fails E,
) -> Bool {
  opaque
  every relation: Relation {
    if is_running(draft, relation) {
      holds(values, draft.variables_of(relation), labels_of(labels, [], relation), evaluate)
    }
  }
}

// A relation's strength has no say in whether it holds.
pub spec fn ran_before(before: Draft, after: Draft, relation: Relation) -> Bool {
  before.enforces(relation)
    and before.kind_of(relation) == after.kind_of(relation)
    and before.variables_of(relation) == after.variables_of(relation)
}

// Whether the plan solves each relation that's enforced afterward, unless that was enforced before
// and keeps its values.
pub spec fn Plan.leads<Label: Owned + Copy, Value: Owned + Copy>(
  self,
  before: Draft,
  after: Draft,
  values: Map<Variable, Value>,
  labels: Map<Relation, List<Label>>,
  new_labels: [Label],
) -> Bool {
  opaque

  claim if result { @is_for(values) }

  @is_for(values) and every relation: Relation {
    if is_running(after, relation) {
      @solves(values, after.variables_of(relation), labels_of(labels, new_labels, relation))
        or (@leaves(after.variables_of(relation)) and ran_before(before, after, relation))
    }
  }
}

// Whether the plan can be run on this graph as it is.
pub spec fn Plan.is_fresh<Label: Owned + Copy, Value: Owned + Copy>(
  self,
  draft: Draft,
  values: Map<Variable, Value>,
  labels: Map<Relation, List<Label>>,
) -> Bool {
  @leads(draft, draft, values, labels, [])
}

pub proof fn stays_fresh<Label: Owned + Copy, Value: Owned + Copy>(
  plan: Plan<Label>,
  before: Draft,
  after: Draft,
  old_values: Map<Variable, Value>,
  values: Map<Variable, Value>,
  labels: Map<Relation, List<Label>>,
) {
  require plan.is_fresh(before, old_values, labels),
    after.has_constraints_of(before),
    after.has_outputs_of(before),
    keeps_positions(old_values, values)
  claim plan.is_fresh(after, values, labels)

  prove plan.is_for(values)
  prove every relation: Relation {
    if plan.solves(old_values, before.variables_of(relation), labels_of(labels, [], relation)) {
      plan.solves(values, before.variables_of(relation), labels_of(labels, [], relation))
    }
  } by {
    if plan.solves(old_values, before.variables_of(relation), labels_of(labels, [], relation)) {
      still_solves(
        plan,
        plan,
        old_values,
        values,
        before.variables_of(relation),
        labels_of(labels, [], relation),
      )
    }
  }
}

pub proof fn still_holds<Label: Owned + Copy, Value: Owned + Copy, E>(
  before: Map<Variable, Value>,
  after: Map<Variable, Value>,
  variables: [Variable],
  labels: [Label],
  evaluate: fn(Label, [Value]) -> Value fails E,
) {
  require holds(before, variables, labels, evaluate)
  require every variable in variables { identical(after.get(variable), before.get(variable)) }
  claim holds(after, variables, labels, evaluate)

  prove every method in 0..min(labels.size, variables.size) {
    inputs = inputs_of(variables, variables[method])
    if agrees(before, labels[method], inputs, variables[method], evaluate) {
      agrees(after, labels[method], inputs, variables[method], evaluate)
    }
  } by {
    inputs = inputs_of(variables, variables[method])
    if agrees(before, labels[method], inputs, variables[method], evaluate) {
      prove every input in inputs { variables.has(input) }
      prove every arguments: List<Value> {
        if are_values_of(before, inputs, arguments) { are_values_of(after, inputs, arguments) }
      }
    }
  }
}

// Whether each relation that's enforced was so before, and has the values that it had.
pub spec fn are_undisturbed<Value: Owned + Copy>(
  before: Draft,
  after: Draft,
  old_values: Map<Variable, Value>,
  values: Map<Variable, Value>,
) -> Bool {
  every relation: Relation {
    if is_running(after, relation) {
      ran_before(before, after, relation) and every variable in after.variables_of(relation) {
        identical(values.get(variable), old_values.get(variable))
      }
    }
  }
}

pub proof fn resting<Label: Owned + Copy, Value: Owned + Copy, E>(
  before: Draft,
  after: Draft,
  old_values: Map<Variable, Value>,
  values: Map<Variable, Value>,
  labels: Map<Relation, List<Label>>,
  evaluate: fn(Label, [Value]) -> Value fails E,
) {
  require all_hold(before, old_values, labels, evaluate),
    are_undisturbed(before, after, old_values, values)
  claim all_hold(after, values, labels, evaluate)

  prove every relation: Relation {
    if is_running(after, relation) {
      holds(values, after.variables_of(relation), labels_of(labels, [], relation), evaluate)
    }
  } by {
    if is_running(after, relation) {
      still_holds(
        old_values,
        values,
        after.variables_of(relation),
        labels_of(labels, [], relation),
        evaluate,
      )
    }
  }
}

pub proof fn relabelling<Label: Owned + Copy, Value: Owned + Copy, E>(
  draft: Draft,
  values: Map<Variable, Value>,
  old_labels: Map<Relation, List<Label>>,
  labels: Map<Relation, List<Label>>,
  evaluate: fn(Label, [Value]) -> Value fails E,
) {
  require all_hold(draft, values, old_labels, evaluate), patch.are_alike(labels, old_labels)
  claim all_hold(draft, values, labels, evaluate)
}

pub proof fn changing<Label: Owned + Copy, Value: Owned + Copy, E>(
  plan: Plan<Label>,
  before: Draft,
  planned: Draft,
  after: Draft,
  old_values: Map<Variable, Value>,
  values: Map<Variable, Value>,
  old_labels: Map<Relation, List<Label>>,
  new_labels: [Label],
  labels: Map<Relation, List<Label>>,
  evaluate: fn(Label, [Value]) -> Value fails E,
) {
  require plan.leads(before, planned, old_values, old_labels, new_labels),
    plan.has_run(old_values, values, evaluate)
  require after.shows_same_as(planned), new_labels.size <= 1 << 48
  require every relation: Relation {
    if is_running(after, relation) {
      identical(labels_of(labels, [], relation), labels_of(old_labels, new_labels, relation))
        and (old_labels.has(relation) or not before.has(relation))
    }
  }

  claim if all_hold(before, old_values, old_labels, evaluate) {
    all_hold(after, values, labels, evaluate)
  }

  if not all_hold(before, old_values, old_labels, evaluate) { return }
  prove every relation: Relation {
    if is_running(after, relation) {
      holds(values, after.variables_of(relation), labels_of(labels, [], relation), evaluate)
    }
  } by {
    variables = planned.variables_of(relation)
    methods = labels_of(old_labels, new_labels, relation)

    // The prover misses these facts for some users' methods (slow/release_with_claim.sh).
    if is_running(after, relation) and not plan.solves(old_values, variables, methods) {
      prove plan.leaves(variables) and ran_before(before, planned, relation)
      prove is_running(before, relation) and identical(before.variables_of(relation), variables)
      prove identical(labels_of(old_labels, [], relation), methods)
      prove holds(old_values, variables, methods, evaluate)
      prove every variable in variables {
        identical(values.get(variable), old_values.get(variable))
      }

      still_holds(old_values, values, variables, methods, evaluate)
    }
  }
}

pub proof fn rerunning<Label: Owned + Copy, Value: Owned + Copy, E>(
  plan: Plan<Label>,
  draft: Draft,
  old_values: Map<Variable, Value>,
  values: Map<Variable, Value>,
  labels: Map<Relation, List<Label>>,
  evaluate: fn(Label, [Value]) -> Value fails E,
) {
  require plan.is_fresh(draft, old_values, labels), plan.has_run(old_values, values, evaluate)
  require every relation: Relation {
    if is_running(draft, relation) { labels.has(relation) }
  }

  claim if all_hold(draft, old_values, labels, evaluate) {
    all_hold(draft, values, labels, evaluate)
  }

  changing(plan, draft, draft, draft, old_values, values, labels, [], labels, evaluate)
}
