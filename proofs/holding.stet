// What claims mean by a relation that holds, and why a run of a plan makes it hold.

part of plan

spec fn gives<Label: Owned + Copy, Value: Owned + Copy, E>(
  evaluate: fn(Label, [Value]) -> Value fails E,
  label: Label,
  arguments: [Value],
  value: Value,
) -> Bool {
  opaque
  evaluate(label, arguments) returns computed and identical(computed, value)
}

// Whether this method, if it were run now, would give its output the value that it has.
//
// The arguments are a list that code could hold, and the lemmas hand on that very list. So they
// needn't look inside `evaluate`, which may be any function of a user's.
spec fn agrees<Label: Owned + Copy, Value: Owned + Copy, E>(
  values: Map<Variable, Value>,
  label: Label,
  inputs: [Variable],
  output: Variable,
  evaluate: fn(Label, [Value]) -> Value fails E,
) -> Bool {
  opaque
  values.has(output) and any arguments: List<Value> {
    are_values_of(values, inputs, arguments) and gives(evaluate, label, arguments, values[output])
  }
}

spec fn are_values_of<Value: Owned + Copy>(
  values: Map<Variable, Value>,
  inputs: [Variable],
  arguments: [Value],
) -> Bool {
  arguments.size == inputs.size and every i in 0..inputs.size {
    values.has(inputs[i]) and identical(values[inputs[i]], arguments[i])
  }
}

// A relation holds if one of its methods agrees with the values. That's all that a correct method
// promises, since the others may round differently.
pub spec fn holds<Label: Owned + Copy, Value: Owned + Copy, E>(
  values: Map<Variable, Value>,
  variables: [Variable],
  labels: [Label],
  evaluate: fn(Label, [Value]) -> Value fails E,
) -> Bool {
  opaque
  any method in 0..min(labels.size, variables.size) {
    agrees(
      values,
      labels[method],
      inputs_of(variables, variables[method]),
      variables[method],
      evaluate,
    )
  }
}

spec fn is_fetched<Value: Owned + Copy>(
  values: Map<Variable, Value>,
  results: [Value],
  operand: Operand,
  value: Value,
) -> Bool {
  match operand {
    :stored(at) => 0 <= at < values.size and identical(values.entry_list()[at].value, value)
    :fresh(index) => 0 <= index < results.size and identical(results[index], value)
  }
}

spec fn Plan.begins_with_given<Label: Owned + Copy, Value: Owned + Copy>(
  self,
  results: [Value],
  given: [Value],
) -> Bool {
  every i in 0..@taken.size { identical(results.get(i), given.get(@taken[i])) }
}

// Whether an instruction's result is what its method gave for its operands.
spec fn Plan.has_computed<Label: Owned + Copy, Value: Owned + Copy, E>(
  self,
  values: Map<Variable, Value>,
  results: [Value],
  instruction: Int,
  arguments: [Value],
  evaluate: fn(Label, [Value]) -> Value fails E,
) -> Bool {
  start = @start_of(instruction)
  0 <= instruction < @instructions.size
    and @taken.size + instruction < results.size
    and 0 <= start
    and start + arguments.size == @instructions[instruction].operands_end
    and start + arguments.size <= @operands.size
    and (every i in 0..arguments.size {
      is_fetched(values, results, @operands[start + i], arguments[i])
    })
    and gives(
      evaluate,
      @instructions[instruction].label,
      arguments,
      results[@taken.size + instruction],
    )
}

spec fn Plan.is_computed<Label: Owned + Copy, Value: Owned + Copy, E>(
  self,
  values: Map<Variable, Value>,
  results: [Value],
  instruction: Int,
  evaluate: fn(Label, [Value]) -> Value fails E,
) -> Bool {
  opaque
  any arguments: List<Value> {
    @has_computed(values, results, instruction, arguments, evaluate)
  }
}

pub spec fn Plan.are_computed<Label: Owned + Copy, Value: Owned + Copy, E>(
  self,
  values: Map<Variable, Value>,
  results: [Value],
  evaluate: fn(Label, [Value]) -> Value fails E,
) -> Bool {
  every instruction in 0..@instructions.size {
    @is_computed(values, results, instruction, evaluate)
  }
}

proof fn stays_computed<Label: Owned + Copy, Value: Owned + Copy, E>(
  plan: Plan<Label>,
  values: Map<Variable, Value>,
  earlier: [Value],
  results: [Value],
  instruction: Int,
  evaluate: fn(Label, [Value]) -> Value fails E,
) {
  require plan.is_computed(values, earlier, instruction, evaluate), earlier.size <= results.size
  require every i in 0..earlier.size { identical(results[i], earlier[i]) }
  claim plan.is_computed(values, results, instruction, evaluate)
}

// Whether each variable has its last result, or else the value that it had.
pub spec fn Plan.has_stored<Label: Owned + Copy, Value: Owned + Copy>(
  self,
  before: Map<Variable, Value>,
  results: [Value],
  after: Map<Variable, Value>,
) -> Bool {
  every variable: Variable {
    identical(
      after.get(variable),
      if @latest.get(variable) is some(index) { results.get(index) } else { before.get(variable) },
    )
  }
}

// Whether the relations that the plan solves now hold, and the variables that it doesn't write are
// as they were.
pub spec fn Plan.has_run<Label: Owned + Copy, Value: Owned + Copy, E>(
  self,
  before: Map<Variable, Value>,
  after: Map<Variable, Value>,
  evaluate: fn(Label, [Value]) -> Value fails E,
) -> Bool {
  opaque
  (every variable: Variable {
    @writes(variable) or identical(after.get(variable), before.get(variable))
  })
    and every variables: List<Variable> {
      every labels: List<Label> {
        if @solves(before, variables, labels) { holds(after, variables, labels, evaluate) }
      }
    }
}

proof fn instruction_agrees<Label: Owned + Copy, Value: Owned + Copy, E>(
  plan: Plan<Label>,
  before: Map<Variable, Value>,
  results: [Value],
  after: Map<Variable, Value>,
  instruction: Int,
  arguments: List<Value>,
  label: Label,
  inputs: [Variable],
  output: Variable,
  evaluate: fn(Label, [Value]) -> Value fails E,
) {
  require plan.is_instruction(before, instruction, label, inputs, output),
    plan.has_stored(before, results, after)
  require plan.has_computed(before, results, instruction, arguments, evaluate)
  claim agrees(after, label, inputs, output, evaluate)
}

proof fn solved_holds<Label: Owned + Copy, Value: Owned + Copy, E>(
  plan: Plan<Label>,
  before: Map<Variable, Value>,
  results: [Value],
  after: Map<Variable, Value>,
  variables: [Variable],
  labels: [Label],
  evaluate: fn(Label, [Value]) -> Value fails E,
) {
  require plan.solves(before, variables, labels), plan.has_stored(before, results, after)
  require plan.are_computed(before, results, evaluate)
  claim holds(after, variables, labels, evaluate)

  prove every method in 0..min(labels.size, variables.size) {
    every instruction in 0..plan.instructions.size {
      every arguments: List<Value> {
        if plan.is_instruction(
          before,
          instruction,
          labels[method],
          inputs_of(variables, variables[method]),
          variables[method],
        ) and plan.has_computed(before, results, instruction, arguments, evaluate) {
          holds(after, variables, labels, evaluate)
        }
      }
    }
  } by {
    inputs = inputs_of(variables, variables[method])
    if plan.is_instruction(before, instruction, labels[method], inputs, variables[method])
        and plan.has_computed(before, results, instruction, arguments, evaluate) {
      instruction_agrees(
        plan,
        before,
        results,
        after,
        instruction,
        arguments,
        labels[method],
        inputs,
        variables[method],
        evaluate,
      )
    }
  }
}

pub proof fn running<Label: Owned + Copy, Value: Owned + Copy, E>(
  plan: Plan<Label>,
  before: Map<Variable, Value>,
  results: [Value],
  after: Map<Variable, Value>,
  evaluate: fn(Label, [Value]) -> Value fails E,
) {
  require plan.has_stored(before, results, after)
  require plan.are_computed(before, results, evaluate)
  claim plan.has_run(before, after, evaluate)

  prove every variables: List<Variable> {
    every labels: List<Label> {
      if plan.solves(before, variables, labels) { holds(after, variables, labels, evaluate) }
    }
  } by {
    if plan.solves(before, variables, labels) {
      solved_holds(plan, before, results, after, variables, labels, evaluate)
    }
  }
}
