// A list of methods to run, with each input already located, so that running it needs no lookups.

part proofs/holding, proofs/keeping, proofs/runs

import ./proofs/flow
import ./graph { Draft, Relation, Variable }
import ./patch { MapPatch }
import ./search

// Where a method finds an input: at a position in the map of values, or among the results of this
// run.
type Operand = stored(Int) | fresh(Int)

// A method to run. Its operands begin where those of the instruction before it end.
type Instruction<Label: Owned + Copy> { label: Label, operands_end: Int }

// A plan is good for as long as the relations, their outputs and the values' positions stay the
// same.
pub type Plan<Label: Owned + Copy> {
  // The first results are the caller's values with these indexes, and the instructions give the
  // rest.
  taken: List<Int> = [],
  instructions: List<Instruction<Label>> = [],
  operands: List<Operand> = [],
  // For each result, the position of the value that it replaces.
  targets: List<Int> = [],
  // For each variable that gets a result, the index of its last one.
  latest: Map<Variable, Int> = Map(),
}

pub fn Plan.new() -> Plan<Label> { Plan {} }

// Plans for a run that's given a value for each of these grips, and takes those that are enforced.
pub fn Plan.for_edit<Label: Owned + Copy, Value: Owned + Copy>(
  draft: Draft,
  values: Map<Variable, Value>,
  labels: Map<Relation, List<Label>>,
  grips: [Relation],
) -> Plan<Label> {
  claim result.is_fresh(draft, values, labels)

  var plan = Plan<Label> {}
  for index, grip in grips {
    variable = draft.output(grip) else continue
    plan.add_given(values, index, variable)
  }

  given = plan.variables()
  prove every relation: Relation {
    if draft.enforces(relation) {
      flow.touches(draft, relation, given) or plan.leaves(draft.variables_of(relation))
    }
  }

  plan.add_downstream(draft, values, labels, given)
  plan
}

// How many of the caller's values a run takes.
pub fn Plan.taken_count(self) -> Size { @taken.size }

// Whether a run leaves each of these variables with the caller's value at the same index.
pub fn Plan.stores_all(self, variables: [Variable]) -> Bool {
  claim result == every i in 0..variables.size { @given_index(variables[i]) == i }

  for index, variable in variables {
    if @given_index(variable) != index { return false }
  }

  true
}

// Which of the caller's values a variable ends up with, if no instruction computes it afterward.
fn Plan.given_index(self, variable: Variable) -> Int? { @taken.get(try @latest.get(variable)) }

// The variables that a run writes, in the order that it first computes them.
pub fn Plan.variables(self) -> List<Variable> { @latest.keys() }

// Returns the patch that will take back a run.
pub fn Plan.before_run<Label: Owned + Copy, Value: Owned + Copy>(
  self,
  values: Map<Variable, Value>,
) -> MapPatch<Variable, Value> {
  claim every later: Map<Variable, Value> {
    if @has_written(values, later) { patch.leads(result, later, values) }
  }

  patch.before_writing(values, @variables())
}

// Adds the methods that compute these variables or are downstream of them. `new_labels` are those
// of the relation that's being added, if there is one.
internal fn Plan.add_downstream<Label: Owned + Copy, Value: Owned + Copy>(
  edit self,
  draft: Draft,
  values: Map<Variable, Value>,
  labels: Map<Relation, List<Label>>,
  variables: [Variable],
  new_labels: [Label] = [],
) {
  proved require @is_for(values)
  claim @is_for(values)

  // Each relation that this could break is solved, and the rest are no worse off.
  claim every relation: Relation {
    its = draft.variables_of(relation)
    methods = labels_of(labels, new_labels, relation)
    if is_running(draft, relation) {
      @solves(values, its, methods)
        or (not flow.touches(draft, relation, variables)
          and not (old self).solves(values, its, methods)
          and @leaves(its) == (old self).leaves(its))
    }
  }

  order = search.downstream(draft, variables)
  for done, relation in order {
    // No later instruction writes a variable of a relation that's been solved.
    invariant @has_added(old self, draft, values, labels, new_labels, order, done)

    spec before = self
    constraint = draft.constraint(relation)
    if constraint.kind is :methods {
      output = draft.output(relation) else panic("only enforced relations are downstream")
      method = constraint.outputs().find(output) else panic("an output has a method")
      if labels.get(relation) is some(known) {
        @add_instruction(values, constraint.variables, known, method)
      } else {
        @add_instruction(values, constraint.variables, new_labels, method)
      }
    }

    proof adding(old self, before, self, draft, values, labels, new_labels, variables, order, done)
  }

  prove every relation: Relation {
    if is_running(draft, relation)
        and (old self).solves(
          values,
          draft.variables_of(relation),
          labels_of(labels, new_labels, relation),
        ) {
      @solves(values, draft.variables_of(relation), labels_of(labels, new_labels, relation))
    }
  } by {
    if is_running(draft, relation)
        and not order.has(relation)
        and (old self).solves(
          values,
          draft.variables_of(relation),
          labels_of(labels, new_labels, relation),
        ) {
      still_solves(
        old self,
        self,
        values,
        values,
        draft.variables_of(relation),
        labels_of(labels, new_labels, relation),
      )
    }
  }
}

// Has a run take the caller's value with this index.
fn Plan.add_given<Label: Owned + Copy, Value: Owned + Copy>(
  edit self,
  values: Map<Variable, Value>,
  index: Int,
  variable: Variable,
) {
  proved require @is_for(values), @instructions.is_empty()
  claim @is_for(values) and @instructions.is_empty()

  @taken.push(index)
  @add_target(values, variable)
}

// Has a run compute one of a relation's variables from the others.
fn Plan.add_instruction<Label: Owned + Copy, Value: Owned + Copy>(
  edit self,
  values: Map<Variable, Value>,
  variables: [Variable],
  labels: [Label],
  method: Int,
) {
  proved require @is_for(values)
  claim @is_for(values) and @extends(old self, []) and @solves(values, variables, labels)
  claim 0 <= method < variables.size and every other: Variable {
    other == variables[method] or @latest.get(other) == (old @latest).get(other)
  }

  output = variables[method]
  for done, variable in variables {
    invariant identical(self, Plan { ..old self, operands: @operands })
      and (old @operands).is_prefix_of(@operands)
    invariant @operands.size == old @operands.size + inputs_of(variables[..done], output).size
    invariant every i, input in inputs_of(variables[..done], output) {
      (old self).is_final(values, @operands[old @operands.size + i], input)
    }

    if variable != output { @operands.push(@locate(values, variable)) }
  }

  @instructions.push(Instruction { label: labels[method], operands_end: @operands.size })
  @add_target(values, output)
  prove every input in inputs_of(variables, output) { input != output }
  prove @is_instruction(
    values,
    old @instructions.size,
    labels[method],
    inputs_of(variables, output),
    output,
  )
}

fn Plan.locate<Label: Owned + Copy, Value>(
  self,
  values: Map<Variable, Value>,
  variable: Variable,
) -> Operand {
  if @latest.get(variable) is some(index) {
    :fresh(index)
  } else {
    :stored(position(values, variable))
  }
}

fn Plan.add_target<Label: Owned + Copy, Value>(
  edit self,
  values: Map<Variable, Value>,
  variable: Variable,
) {
  @latest[variable] = @targets.size
  @targets.push(position(values, variable))
}

fn position<Value>(values: Map<Variable, Value>, variable: Variable) -> Int {
  values.position(variable) else panic("each variable in the graph has a value")
}

// Runs the methods. Nothing is stored until the last one has succeeded.
internal fn Plan.run<Label: Owned + Copy, Value: Owned + Copy, E>(
  self,
  edit values: Map<Variable, Value>,
  given: [Value],
  evaluate: fn(Label, [Value]) -> Value fails E,
) fails E {
  proved require @is_for(values)
  claim if fails { identical(values, old values) }
  claim every variable: Variable { values.position(variable) == (old values).position(variable) }
  claim if succeeds { @has_run(old values, values, evaluate) }
  claim if succeeds { @has_written(old values, values) }
  claim if succeeds {
    every variable: Variable {
      if @given_index(variable) is some(index) { identical(values.get(variable), given.get(index)) }
    }
  }

  results = @compute(values, given, evaluate)
  spec computed = results
  @store(edit values, results)
  proof running(self, old values, computed, values, evaluate)
}

// Returns the given values that the plan takes, and then the result of each instruction.
internal fn Plan.compute<Label: Owned + Copy, Value: Owned + Copy, E>(
  self,
  values: Map<Variable, Value>,
  given: [Value],
  evaluate: fn(Label, [Value]) -> Value fails E,
) -> List<Value> fails E {
  claim if succeeds { result.size == @result_count() }
  claim if succeeds { @begins_with_given(result, given) }
  claim if succeeds { @are_computed(values, result, evaluate) }

  var results = @taken.map(index => given[index]), arguments = List<Value>(), operands_start = 0
  for done, instruction in @instructions {
    invariant results.size == @taken.size + done and operands_start == @start_of(done)
    invariant every each in 0..done { @is_computed(values, results, each, evaluate) }

    arguments.clear()
    for fetched, operand in @operands[operands_start..instruction.operands_end] {
      invariant arguments.size == fetched
      invariant every i in 0..fetched {
        is_fetched(values, results, @operands[operands_start + i], arguments[i])
      }

      match operand {
        :stored(at) => arguments.push(values.value_at(at))
        :fresh(index) => arguments.push(results[index])
      }
    }

    spec earlier = results
    results.push(evaluate(instruction.label, arguments))
    prove every each in 0..done { @is_computed(values, results, each, evaluate) } by {
      stays_computed(self, values, earlier, results, each, evaluate)
    }

    operands_start = instruction.operands_end
  }

  results
}

// Gives each variable that the plan writes its last result.
internal fn Plan.store<Label: Owned + Copy, Value: Owned + Copy>(
  self,
  edit values: Map<Variable, Value>,
  take results: List<Value>,
) {
  proved require @is_for(values), results.size == @result_count()
  claim every variable: Variable { values.position(variable) == (old values).position(variable) }
  claim @has_stored(old values, results, values) and @has_written(old values, values)
  claim if results.is_empty() { identical(values, old values) }

  for index, value in take results {
    invariant every variable: Variable {
      values.position(variable) == (old values).position(variable)
    }

    invariant every variable: Variable {
      if @latest.get(variable) is some(last) {
        last >= index or identical(values.get(variable), (old results).get(last))
      } else {
        identical(values.get(variable), (old values).get(variable))
      }
    }

    values.value_at(@targets[index]) = value
  }
}
