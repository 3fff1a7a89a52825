// The kind of system that the scripts build.

import deltablue { System, Variable }

pub type Op = plus(Int) | total | rest
pub type Sheet = System<Int, Op>

pub fn evaluate(op: Op, inputs: [Int]) -> Int {
  match op {
    :plus(n) => inputs[0] + n
    :total => inputs.sum()
    :rest => inputs[0] - inputs[1..].sum()
  }
}

// Returns a new variable that's the sum of the parts and of what it reads.
pub fn add_sum(edit sheet: Sheet, parts: [Variable], reads: [Variable] = []) -> Variable {
  total = sheet.add_variable("total", 0)
  methods = [(total, Op.total)] + parts.map(part => (part, Op.rest))
  sheet.add_relation("sum", :required, methods, evaluate, reads)
  total
}
