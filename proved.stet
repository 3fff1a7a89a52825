// A generic function is proved for the types and closures that it's given, so this file makes each
// call with methods that could be anything, and can fail. The package's users can't import it.

import ./deltablue { Edit, Relation, Strength, System, Variable }

// A method's answer for each list of inputs. It fails on any that's left out.
pub type Table = Map<List<Int>, Int>
pub data Broken {}

pub type Call =
  | add_variable(Int)
  | remove_variable(Variable)
  | add(Strength, List<(Variable, Table)>, List<Variable>)
  | add_stay(Variable, Strength)
  | remove(Relation)
  | set(List<(Variable, Int)>, Strength)
  | begin(List<Variable>, Strength)
  | update(Edit, List<Int>)
  | end(Edit)

fn look_up(answers: Table, inputs: [Int]) -> Int { answers.get(inputs) else fail Broken {} }

pub fn start() -> System<Int, Table> {
  claim result.holds_by(look_up)

  System.new()
}

pub fn make(edit system: System<Int, Table>, call: Call) {
  claim if fails { identical(system, old system) }

  // So from the start, after any calls, each relation that's enforced holds.
  claim if (old system).holds_by(look_up) { system.holds_by(look_up) }

  match call {
    :add_variable(value) => _ = system.add_variable("variable", value)
    :remove_variable(variable) => system.remove_variable(variable)
    :add(strength, methods, reads) =>
      system.add_relation("relation", strength, methods, look_up, reads)
    :add_stay(variable, strength) => system.add_stay(variable, strength)
    :remove(relation) => system.remove_relation(relation, look_up)
    :set(assignments, strength) => _ = system.set(assignments, strength, look_up)
    :begin(variables, strength) => _ = system.begin_edit(variables, strength)
    :update(handle, values) => _ = system.update(handle, values, look_up)
    :end(handle) => system.end_edit(handle, look_up)
  }

  proof if (old system).holds_by(look_up) and system.is_undisturbed_since(old system) {
    deltablue.still_holds_by(old system, system, look_up)
  }
}
