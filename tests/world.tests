// A small system, beside the model's record of what it has been given. This only makes calls, and
// judge.tests says whether the answers are right.

import deltablue { Edit, Relation, Strength, System, Variable }
import ./model { Rule, modulus, required_level, without }

pub const variable_count = 6

// The method of a rule that computes its variable at this index, which is in this slot.
pub data Solve { name: Text, total: Int, index: Int, slot: Int }
pub data Broken {}

fn solve(method: Solve, inputs: [Int]) -> Int {
  var rest = 0
  for i, input in inputs {
    rest += input * if i < method.index { i + 1 } else { i + 2 }
  }

  for x in 0..modulus {
    if (rest + (method.index + 1) * x) % modulus == method.total { return x }
  }

  panic("the modulus is prime")
}

// Records which rules run, and fails on one of them if it's told to.
pub data Evaluator { fails_after: Int? = none, ran: List<Solve> = [] }

fn Evaluator.run(edit self, method: Solve, inputs: [Int]) -> Int {
  if @fails_after == @ran.size { fail Broken {} }
  @ran.push(method)
  solve(method, inputs)
}

// An edit is a rule for each of its variables, which is its grip on that one.
pub type Call =
  | add(Rule)
  | remove(Relation)
  | set_strength(Relation, Int)
  | set(List<Rule>, List<Int>)
  | begin(List<Rule>)
  | update(Edit, List<Int>)
  | end(Edit)
  | add_variable(Int, Int)
  | remove_variable(Int)

// A rule names its variables by their slots in `variables`. A removed variable stays in its slot
// until a new one takes that, so that calls go on trying to use it.
pub data World {
  system: System<Int, Solve>,
  variables: List<Variable>,
  relations: Map<Relation, Rule> = Map(),
  edits: Map<Edit, List<Rule>> = Map(),
  removed_variables: List<Variable> = [],
  removed_relations: List<Relation> = [],
  ended_edits: List<Edit> = [],
  // In the order that they began, even if they've ended.
  begun_edits: List<Edit> = [],
}

pub fn World.new() -> World {
  var system = System<Int, Solve>.new()
  variables = List.filled_by(variable_count, i => system.add_variable("{i}", i))
  World { system, variables }
}

pub fn World.is_vacant(self, slot: Int) -> Bool { @removed_variables.has(@variables[slot]) }

// The variables that haven't been removed.
pub fn World.present(self) -> List<Variable> {
  @variables.filter(variable => not @removed_variables.has(variable))
}

// The slots that an update would write, in order.
pub fn World.affected(self, handle: Edit) -> List<Int> {
  @system.affected_by(handle).filter_map(variable => @variables.find(variable))
}

pub fn World.values(self) -> List<Int> {
  List.filled_by(variable_count, i => if @is_vacant(i) { -1 } else { @system.value(@variables[i]) })
}

pub fn World.rules(self) -> List<Rule> {
  @relations.values() + @edits.values().flat_map(rules => rules)
}

// The rule that determines each variable. Of the edits of one variable, only the strongest can.
pub fn World.writers(self) -> List<Rule?> {
  @variables.map(variable => {
    if @removed_variables.has(variable) { return none }
    writer = try @system.determined_by(variable)
    if writer.relation is some(relation) { return @relations[relation] }
    @rules().filter(rule => rule.name == writer.name).max_by(rule => rule.level)
  })
}

pub fn World.enforced(self) -> List<Rule> { @writers().filter_map(writer => writer) }

pub fn World.waiting(self) -> List<Rule> { without(@rules(), @enforced()) }

pub fn strength_of(level: Int) -> Strength {
  if level == required_level { :required } else { :preferred(level) }
}

// The same system, whose rules the model takes to have the levels that a call asks for.
pub fn World.as_asked_by(self, call: Call) -> World {
  var world = copy self
  if call is :set_strength(relation, level) { world.relations[relation].level = level }
  world
}

// What a call returned, apart from a new handle, which the world keeps.
pub type Answer = nothing | is_taken(Bool) | value(Int)

// The world takes note of the call only if it succeeds.
pub fn World.make(edit self, call: Call, edit evaluator: Evaluator) -> Answer {
  match call {
    :add(rule) => {
      relation = @add(rule, edit evaluator)
      @relations[relation] = rule
    }
    :remove(relation) => {
      @system.remove_relation(relation, (m, xs) => evaluator.run(m, xs))
      @relations.swap_remove(relation)
      @removed_relations.push(relation)
    }
    :set_strength(relation, level) => {
      @system.set_strength(relation, strength_of(level), (m, xs) => evaluator.run(m, xs))
      @relations[relation].level = level
    }
    :set(grips, values) => {
      assignments = List.filled_by(grips.size, i => (@variables[grips[i].variables[0]], values[i]))
      strength = strength_of(grips[0].level)
      return :is_taken(@system.set(assignments, strength, (m, xs) => evaluator.run(m, xs)))
    }
    :begin(grips) => {
      variables = grips.map(grip => @variables[grip.variables[0]])
      handle = @system.begin_edit(variables, strength_of(grips[0].level))
      @edits[handle] = grips
      @begun_edits.push(handle)
    }
    :update(handle, values) => {
      return :is_taken(@system.update(handle, values, (m, xs) => evaluator.run(m, xs)))
    }
    :end(handle) => {
      @system.end_edit(handle, (m, xs) => evaluator.run(m, xs))
      @edits.swap_remove(handle)
      @ended_edits.push(handle)
    }
    :add_variable(slot, value) => @variables[slot] = @system.add_variable("{slot}", value)
    :remove_variable(slot) => {
      value = @system.remove_variable(@variables[slot])
      @removed_variables.push(@variables[slot])
      return :value(value)
    }
  }

  :nothing
}

fn World.add(edit self, rule: Rule, edit evaluator: Evaluator) -> Relation {
  variables = rule.variables.map(slot => @variables[slot])
  strength = strength_of(rule.level)
  total = rule.total else return @system.add_stay(variables[0], strength)
  methods = List.filled_by(rule.method_count, index => {
    (variables[index], Solve { name: rule.name, total, index, slot: rule.variables[index] })
  })

  reads = variables[rule.method_count..]
  @system.add_relation(rule.name, strength, methods, (m, xs) => evaluator.run(m, xs), reads)
}
