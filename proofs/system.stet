// The terms and lemmas that a System's own proofs use.

part of deltablue

// Whether each enforced relation with methods was so before, with the same variables and values.
pub spec fn System.is_undisturbed_since(self, earlier: System<Value, Label>) -> Bool {
  identical(@labels, earlier.labels)
    and plans.are_undisturbed(earlier.graph.draft(), @graph.draft(), earlier.values, @values)
}

internal proof fn still_holds_by<Value: Owned + Copy, Label: Owned + Copy, E>(
  earlier: System<Value, Label>,
  system: System<Value, Label>,
  evaluate: fn(Label, [Value]) -> Value fails E,
) {
  require earlier.holds_by(evaluate), system.is_undisturbed_since(earlier)
  claim system.holds_by(evaluate)

  plans.resting(
    earlier.graph.draft(),
    system.graph.draft(),
    earlier.values,
    system.values,
    system.labels,
    evaluate,
  )
}

internal proof fn holds_again<Value: Owned + Copy, Label: Owned + Copy, E>(
  earlier: System<Value, Label>,
  system: System<Value, Label>,
  jump: Jump,
  evaluate: fn(Label, [Value]) -> Value fails E,
) {
  require earlier.always_holds_by(evaluate), system.has_jumped(earlier, jump)
  claim system.always_holds_by(evaluate)

  then = earlier.timeline().target(jump) else return
  draft = system.graph.draft()
  prove plans.are_undisturbed(then.graph.draft(), draft, then.values, system.values)
  plans.resting(then.graph.draft(), draft, then.values, system.values, then.labels, evaluate)
  plans.relabelling(draft, system.values, then.labels, system.labels, evaluate)
}

proof fn plans_stay_fresh<Value: Owned + Copy, Label: Owned + Copy>(
  earlier: System<Value, Label>,
  graph: Graph,
  values: Map<Variable, Value>,
) {
  require graph.draft().has_constraints_of(earlier.graph.draft()),
    graph.draft().has_outputs_of(earlier.graph.draft()),
    plans.keeps_positions(earlier.values, values)
  claim every _, plan in earlier.plans { plan.is_fresh(graph.draft(), values, earlier.labels) }

  prove every _, plan in earlier.plans { plan.is_fresh(graph.draft(), values, earlier.labels) } by {
    plans.stays_fresh(
      plan,
      earlier.graph.draft(),
      graph.draft(),
      earlier.values,
      values,
      earlier.labels,
    )
  }
}

// Whether an edit's handle and its grips have been given out, and stand for nothing else.
internal spec fn is_numbered(handle: Edit, open: OpenEdit, edits_made: Int, graph: Graph) -> Bool {
  handle.number < edits_made and every grip in open.grips {
    graph.has_numbered(grip) and graph.draft().kind_of(grip) is (none | some(:grip))
  }
}

// Whether a change would leave all that a System claims of itself true.
spec fn Change.fits<Label: Owned + Copy, Value: Owned + Copy>(
  self,
  system: System<Value, Label>,
) -> Bool {
  if not @graph.fit(system.graph) { return false }
  (before, after) = (system.graph.draft(), system.graph.under(@graph))
  is_settled(after)
    and @plan.is_for(system.values)
    and (every relation: Relation {
      (@labels.value_after(system.labels, relation) is not none)
        == (after.kind_of(relation) == :methods)
    })
    and (every relation: Relation {
      if before.has(relation) and after.has(relation) {
        after.kind_of(relation) == before.kind_of(relation)
      }
    })
    and if @edits is :put(handle, open) {
      handle.number == system.edits_made
        and every grip in open.grips { after.kind_of(grip) == :grip }
    } else {
      true
    }
}

// Whether each of a draft's relations was there before, though maybe with another strength.
spec fn has_nothing_new(before: Draft, after: Draft) -> Bool {
  every relation: Relation {
    if after.has(relation) {
      after.kind_of(relation) == before.kind_of(relation)
        and after.variables_of(relation) == before.variables_of(relation)
    }
  }
}

spec fn Change.new_labels(self) -> [Label] {
  if @labels is :put(_, labels) { labels } else { [] }
}

// Whether a change's plan solves each relation that it could break. Only a new one gets labels.
spec fn Change.is_planned_for<Label: Owned + Copy, Value: Owned + Copy>(
  self,
  system: System<Value, Label>,
) -> Bool {
  if not @graph.fit(system.graph) { return false }
  (before, after) = (system.graph.draft(), system.graph.under(@graph))
  @plan.leads(before, after, system.values, system.labels, @new_labels())
    and if @labels is :put(added, _) { not before.has(added) } else { true }
}

// Whether this system is an earlier one after a change, whatever that did to the values.
spec fn System.has_made(self, change: Change<Label>, earlier: System<Value, Label>) -> Bool {
  change.graph.fit(earlier.graph)
    and @graph.draft().shows_same_as(earlier.graph.under(change.graph))
    and @graph.follows(earlier.graph)
    and (every relation: Relation {
      if earlier.has_removed_relation(relation) { @has_removed_relation(relation) }
    })
    and (every variable: Variable { @values.has(variable) == earlier.values.has(variable) })
    and change.labels.is_made(earlier.labels, @labels)
    and change.edits.is_made(earlier.edits, @edits)
    and @edits_made == earlier.edits_made + (if change.edits is :put(_, _) { 1 } else { 0 })
    and @has_recorded(earlier)
}

proof fn still_holds_after<Value: Owned + Copy, Label: Owned + Copy, E>(
  earlier: System<Value, Label>,
  change: Change<Label>,
  results: [Value],
  system: System<Value, Label>,
  evaluate: fn(Label, [Value]) -> Value fails E,
) {
  require change.is_planned_for(earlier), system.has_made(change, earlier)
  require change.plan.are_computed(earlier.values, results, evaluate)
  require change.plan.has_stored(earlier.values, results, system.values)
  claim if earlier.holds_by(evaluate) { system.holds_by(evaluate) }

  plans.running(change.plan, earlier.values, results, system.values, evaluate)
  plans.changing(
    change.plan,
    earlier.graph.draft(),
    earlier.graph.under(change.graph),
    system.graph.draft(),
    earlier.values,
    system.values,
    earlier.labels,
    change.new_labels(),
    system.labels,
    evaluate,
  )
}

// The relations that hold now will hold once a change is made with these results.
proof fn will_hold<Value: Owned + Copy, Label: Owned + Copy, E>(
  system: System<Value, Label>,
  change: Change<Label>,
  results: [Value],
  evaluate: fn(Label, [Value]) -> Value fails E,
) {
  require change.is_planned_for(system), change.plan.are_computed(system.values, results, evaluate)
  claim every later: System<Value, Label> {
    if system.holds_by(evaluate)
        and later.has_made(change, system)
        and change.plan.has_stored(system.values, results, later.values) {
      later.holds_by(evaluate)
    }
  } by {
    if later.has_made(change, system)
        and change.plan.has_stored(system.values, results, later.values) {
      still_holds_after(system, change, results, later, evaluate)
    }
  }
}

// A call's patch is right if it's right for each part of the system.
proof fn recording<Value: Owned + Copy, Label: Owned + Copy>(
  earlier: System<Value, Label>,
  undo: Patch<Value, Label>?,
  graph: Graph,
  values: Map<Variable, Value>,
  labels: Map<Relation, List<Label>>,
  edits: Map<Edit, OpenEdit>,
  edits_made: Int,
) {
  require edits_made >= earlier.edits_made, undo is not none or earlier.history.is_off()
  require if undo is some(made) { made.graph.leads(graph, earlier.graph) }
  require if undo is some(made) { patch.leads(made.values, values, earlier.values) }
  require if undo is some(made) { patch.leads(made.labels, labels, earlier.labels) }
  require if undo is some(made) { patch.leads(made.edits, edits, earlier.edits) }
  claim earlier.history.accepts(
    undo,
    Snapshot { graph, values, labels, edits, edits_made },
    earlier.snapshot(),
  )
}

proof fn restoring<Value: Owned + Copy, Label: Owned + Copy>(
  now: Snapshot<Value, Label>,
  then: Snapshot<Value, Label>,
) {
  require now.restores(then), then.is_valid()
  claim now.is_valid()

  soundness.shown_settled(then.graph.draft(), now.graph.draft())
}

// Whether these relations stand for an edit of these variables.
spec fn are_grips(
  draft: Draft,
  grips: [Relation],
  variables: [Variable],
  strength: Strength,
) -> Bool {
  grips.size == variables.size and every i in 0..grips.size {
    draft.constraint_of(grips[i]) is some(grip)
      and grip.strength == strength
      and grip.variables == [variables[i]]
  }
}

spec fn are_new_grips(before: Draft, after: Draft, graph: Graph, grips: [Relation]) -> Bool {
  after.is_over(graph)
    and after.has_outputs_of(before)
    and after.has_sources_of(before)
    and are_waiting(after, grips)
    and (every grip in grips {
      after.kind_of(grip) == :grip and not before.has(grip) and not graph.has_numbered(grip)
    })
    and every relation: Relation {
      grips.has(relation) or after.constraint_of(relation) == before.constraint_of(relation)
    }
}
