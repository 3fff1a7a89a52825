// A list of methods to run, with each input already located, so that running it needs no lookups.

import ./graph { Draft, Relation, Variable }
import ./planner

// Where a method finds an input: at a position in the map of values, or among the results of this
// run.
type Operand = stored(Int) | fresh(Int)

// A step's operands begin where those of the step before it end.
type Step<Label: Owned + Copy> { label: Label, operands_end: Int }

// A plan is good for as long as the relations, their outputs and the values' positions stay the
// same.
pub type Plan<Label: Owned + Copy> {
  // The first results are the caller's values with these indexes, and the steps give the rest.
  taken: List<Int> = [],
  steps: List<Step<Label>> = [],
  operands: List<Operand> = [],
  // For each result, the position of the value that it replaces.
  targets: List<Int> = [],
  // For each variable that gets a result, the index of its last one.
  latest: Map<Variable, Int> = Map(),
}

pub fn Plan.new() -> Plan<Label> { Plan {} }

// Plans for a run that's given a value for each of these inputs, and takes those that are enforced.
pub fn Plan.for_inputs<Label: Owned + Copy, Value>(
  draft: Draft,
  values: Map<Variable, Value>,
  inputs: [Relation],
  label_of: fn(Relation, Int) -> Label,
) -> Plan<Label> {
  var plan = Plan<Label> {}
  for index, input in inputs {
    variable = draft.output(input) else continue
    plan.taken.push(index)
    plan.add_target(values, variable)
  }

  plan.add_downstream(draft, values, plan.variables(), label_of)
  plan
}

// How many of the caller's values a run takes.
pub fn Plan.taken_count(self) -> Size { @taken.size }

// The variables that a run writes, in the order that it first computes them.
pub fn Plan.variables(self) -> List<Variable> { @latest.keys() }

// Adds the methods that compute these variables or are downstream of them. `label_of` is given a
// relation and the index of one of its methods.
pub fn Plan.add_downstream<Label: Owned + Copy, Value>(
  edit self,
  draft: Draft,
  values: Map<Variable, Value>,
  variables: [Variable],
  label_of: fn(Relation, Int) -> Label,
) {
  for relation in planner.downstream(draft, variables) {
    constraint = draft.constraint(relation)
    if constraint.kind is not :methods { continue }
    output = draft.output(relation) else panic("only enforced relations are downstream")
    method = constraint.outputs().find(output) else panic("an output has a method")
    for variable in constraint.variables {
      if variable != output { @operands.push(@locate(values, variable)) }
    }

    @steps.push(Step { label: label_of(relation, method), operands_end: @operands.size })
    @add_target(values, output)
  }
}

fn Plan.locate<Label: Owned + Copy, Value>(
  self,
  values: Map<Variable, Value>,
  variable: Variable,
) -> Operand {
  if @latest.get(variable) is some(index) {
    :fresh(index)
  } else {
    :stored(position(values, variable))
  }
}

fn Plan.add_target<Label: Owned + Copy, Value>(
  edit self,
  values: Map<Variable, Value>,
  variable: Variable,
) {
  @latest[variable] = @targets.size
  @targets.push(position(values, variable))
}

fn position<Value>(values: Map<Variable, Value>, variable: Variable) -> Int {
  values.position(variable) else panic("each variable in the graph has a value")
}

// Runs the methods. Nothing is stored until the last one has succeeded.
pub fn Plan.run<Label: Owned + Copy, Value: Owned + Copy, E>(
  self,
  edit values: Map<Variable, Value>,
  given: [Value],
  evaluate: fn(Label, [Value]) -> Value fails E,
) fails E {
  claim if fails { identical(values, old values) }
  claim every variable: Variable { values.has(variable) == (old values).has(variable) }

  var results = @taken.map(index => given[index]), arguments = List<Value>(), operands_start = 0
  for step in @steps {
    arguments.clear()
    for operand in @operands[operands_start..step.operands_end] {
      match operand {
        :stored(at) => arguments.push(values.value_at(at))
        :fresh(index) => arguments.push(results[index])
      }
    }

    results.push(evaluate(step.label, arguments))
    operands_start = step.operands_end
  }

  for index, value in take results { values.value_at(@targets[index]) = value }
}
