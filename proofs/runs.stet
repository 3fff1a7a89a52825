// What claims say of a plan and its runs.

part of plan

// The variables that a method reads, in the order that it gets them.
pub spec fn inputs_of(variables: [Variable], output: Variable) -> [Variable] {
  variables.filter(variable => variable != output)
}

// Whether each variable is where it was in the map of values.
pub spec fn keeps_positions<Value: Owned + Copy>(
  before: Map<Variable, Value>,
  after: Map<Variable, Value>,
) -> Bool {
  every variable: Variable {
    if before.has(variable) { after.position(variable) == before.position(variable) }
  }
}

pub spec fn Plan.result_count(self) -> Int { @taken.size + @instructions.size }

pub spec fn Plan.writes(self, variable: Variable) -> Bool { @latest.has(variable) }

// Whether two maps have the same variables, and differ only in those that the plan writes.
pub spec fn Plan.has_written<Label: Owned + Copy, Value: Owned + Copy>(
  self,
  before: Map<Variable, Value>,
  after: Map<Variable, Value>,
) -> Bool {
  opaque
  every variable: Variable {
    if @writes(variable) {
      before.has(variable) and after.has(variable)
    } else {
      identical(after.get(variable), before.get(variable))
    }
  }
}

// Whether `latest` says which result each variable ends up with.
pub spec fn Plan.is_for<Label: Owned + Copy, Value: Owned + Copy>(
  self,
  values: Map<Variable, Value>,
) -> Bool {
  opaque
  @targets.size == @taken.size + @instructions.size
    and @start_of(@instructions.size) == @operands.size
    and (every variable, index in @latest {
      0 <= index < @targets.size and values.position(variable) == @targets[index]
    })
    and every index in 0..@targets.size {
      any variable: Variable {
        @latest.get(variable) is some(last)
          and last >= index
          and values.position(variable) == @targets[index]
      }
    }
}

spec fn Plan.start_of(self, instruction: Int) -> Int {
  if 0 < instruction <= @instructions.size {
    @instructions[instruction - 1].operands_end
  } else {
    0
  }
}

// Whether an operand is the value that a variable has once the whole plan has run.
spec fn Plan.is_final<Label: Owned + Copy, Value: Owned + Copy>(
  self,
  values: Map<Variable, Value>,
  operand: Operand,
  variable: Variable,
) -> Bool {
  match operand {
    :fresh(index) => @latest.get(variable) == index
    :stored(at) => not @latest.has(variable) and values.position(variable) == at
  }
}

// Whether an instruction is the last to compute `output`, and comes after all that compute its
// inputs.
spec fn Plan.is_instruction<Label: Owned + Copy, Value: Owned + Copy>(
  self,
  values: Map<Variable, Value>,
  instruction: Int,
  label: Label,
  inputs: [Variable],
  output: Variable,
) -> Bool {
  opaque
  start = @start_of(instruction)
  0 <= instruction < @instructions.size
    and identical(@instructions[instruction].label, label)
    and @latest.get(output) == @taken.size + instruction
    and 0 <= start
    and start + inputs.size == @instructions[instruction].operands_end
    and start + inputs.size <= @operands.size
    and every i in 0..inputs.size {
      @is_final(values, @operands[start + i], inputs[i])
        and (@latest.get(inputs[i]) else -1) < @taken.size + instruction
    }
}

// Whether the plan runs one of a relation's methods, and changes none of its variables afterward.
pub spec fn Plan.solves<Label: Owned + Copy, Value: Owned + Copy>(
  self,
  values: Map<Variable, Value>,
  variables: [Variable],
  labels: [Label],
) -> Bool {
  opaque
  any method in 0..min(labels.size, variables.size) {
    any instruction in 0..@instructions.size {
      @is_instruction(
        values,
        instruction,
        labels[method],
        inputs_of(variables, variables[method]),
        variables[method],
      )
    }
  }
}

pub spec fn Plan.leaves(self, variables: [Variable]) -> Bool {
  every variable in variables { not @latest.has(variable) }
}

// Whether this plan is an earlier one with more instructions, which write none of these variables.
spec fn Plan.extends(self, earlier: Plan<Label>, spared: [Variable]) -> Bool {
  @taken == earlier.taken
    and earlier.operands.is_prefix_of(@operands)
    and earlier.instructions.size <= @instructions.size
    and (every instruction in 0..earlier.instructions.size {
      identical(@instructions[instruction], earlier.instructions[instruction])
    })
    and every variable in spared { @latest.get(variable) == earlier.latest.get(variable) }
}

proof fn still_solves<Label: Owned + Copy, Value: Owned + Copy>(
  earlier: Plan<Label>,
  plan: Plan<Label>,
  before: Map<Variable, Value>,
  after: Map<Variable, Value>,
  variables: [Variable],
  labels: [Label],
) {
  require earlier.solves(before, variables, labels),
    plan.extends(earlier, variables),
    keeps_positions(before, after)
  claim plan.solves(after, variables, labels)

  prove every method in 0..min(labels.size, variables.size) {
    every instruction in 0..earlier.instructions.size {
      inputs = inputs_of(variables, variables[method])
      if earlier.is_instruction(before, instruction, labels[method], inputs, variables[method]) {
        plan.is_instruction(after, instruction, labels[method], inputs, variables[method])
      }
    }
  }
}

// A relation that's being added has no entry in `labels` yet.
pub spec fn labels_of<Label: Owned + Copy>(
  labels: Map<Relation, List<Label>>,
  new_labels: [Label],
  relation: Relation,
) -> [Label] {
  if labels.get(relation) is some(known) { known } else { new_labels }
}

// Whether the relation is enforced, and has methods to run.
pub spec fn is_running(draft: Draft, relation: Relation) -> Bool {
  draft.enforces(relation) and draft.kind_of(relation) == :methods
}

// Whether each relation before `done` in the order is solved, and those that aren't in it at all
// have the variables that they had under the earlier plan.
spec fn Plan.has_added<Label: Owned + Copy, Value: Owned + Copy>(
  self,
  earlier: Plan<Label>,
  draft: Draft,
  values: Map<Variable, Value>,
  labels: Map<Relation, List<Label>>,
  new_labels: [Label],
  order: [Relation],
  done: Int,
) -> Bool {
  opaque
  every relation: Relation {
    if is_running(draft, relation) {
      if not order.has(relation) {
        @extends(earlier, draft.variables_of(relation))
      } else {
        graph.has_from(order, done, relation)
          or @solves(values, draft.variables_of(relation), labels_of(labels, new_labels, relation))
      }
    }
  }
}

proof fn adding<Label: Owned + Copy, Value: Owned + Copy>(
  earlier: Plan<Label>,
  before: Plan<Label>,
  after: Plan<Label>,
  draft: Draft,
  values: Map<Variable, Value>,
  labels: Map<Relation, List<Label>>,
  new_labels: [Label],
  roots: [Variable],
  order: [Relation],
  done: Int,
) {
  require 0 <= done < order.size,
    flow.is_complete(draft, roots, order),
    flow.is_in_order(draft, order)
  require before.has_added(earlier, draft, values, labels, new_labels, order, done),
    after.extends(before, [])
  require every variable: Variable {
    draft.output_of(order[done]) == variable
      or after.latest.get(variable) == before.latest.get(variable)
  }

  require if is_running(draft, order[done]) {
    after.solves(
      values,
      draft.variables_of(order[done]),
      labels_of(labels, new_labels, order[done]),
    )
  }

  claim after.has_added(earlier, draft, values, labels, new_labels, order, done + 1)

  prove every relation: Relation {
    if is_running(draft, relation)
        and order.has(relation)
        and not graph.has_from(order, done, relation) {
      after.solves(values, draft.variables_of(relation), labels_of(labels, new_labels, relation))
    }
  } by {
    if is_running(draft, relation)
        and order.has(relation)
        and not graph.has_from(order, done, relation) {
      still_solves(
        before,
        after,
        values,
        values,
        draft.variables_of(relation),
        labels_of(labels, new_labels, relation),
      )
    }
  }
}
