// A generic function is proved for the types and closures that it's given, so this file makes each
// call that evaluates methods, with a function that can fail. The package's users can't import it.

import ./deltablue { Edit, Relation, Strength, System, Variable }

pub type Op = constant(Int) | first_input | broken
pub data Broken {}

pub type Call =
  | add(Strength, List<(Variable, Op)>, List<Variable>)
  | remove(Relation)
  | set(List<(Variable, Int)>, Strength)
  | update(Edit, List<Int>)
  | end(Edit)

fn evaluate(op: Op, inputs: [Int]) -> Int {
  match op {
    :constant(n) => n
    :first_input => inputs.first() else fail Broken {}
    :broken => fail Broken {}
  }
}

pub fn make(edit system: System<Int, Op>, call: Call) {
  claim if fails { identical(system, old system) }

  match call {
    :add(strength, methods, reads) =>
      system.add_relation("relation", strength, methods, evaluate, reads)
    :remove(relation) => system.remove_relation(relation, evaluate)
    :set(assignments, strength) => _ = system.set(assignments, strength, evaluate)
    :update(handle, values) => _ = system.update(handle, values, evaluate)
    :end(handle) => system.end_edit(handle, evaluate)
  }
}
