// Relations among whole numbers, for the tests to share.

import deltablue { Involved, Refusal, Relation, Strength, System, Variable }

pub type Op = plus(Int) | add | subtract | divide | constant(Int)
pub type Sheet = System<Int, Op>
pub data DivisionByZero {}

pub fn evaluate(op: Op, inputs: [Int]) -> Int {
  match op {
    :plus(n) => inputs[0] + n
    :add => inputs[0] + inputs[1]
    :subtract => inputs[0] - inputs[1]
    :divide => if inputs[1] == 0 { fail DivisionByZero {} } else { inputs[0] / inputs[1] }
    :constant(n) => n
  }
}

// Returns a system whose variables are named a, b, c and so on.
pub fn sheet_of(values: [Int]) -> (Sheet, List<Variable>) {
  var sheet = Sheet.new(), variables = List<Variable>()
  for i, value in values {
    variables.push(sheet.add_variable("{Char(u8(97 + i))}", value))
  }

  (sheet, variables)
}

// to = from + n
pub fn offset(
  edit sheet: Sheet,
  name: Str,
  to: Variable,
  from: Variable,
  n: Int,
  strength: Strength = :required,
) -> ignorable Relation {
  sheet.add_relation(name, strength, [(to, :plus(n)), (from, :plus(-n))], evaluate)
}

// total = a + b
pub fn sum(
  edit sheet: Sheet,
  name: Str,
  total: Variable,
  a: Variable,
  b: Variable,
  strength: Strength = :required,
) -> ignorable Relation {
  sheet.add_relation(name, strength, [(total, :add), (a, :subtract), (b, :subtract)], evaluate)
}

pub fn values_of(sheet: Sheet, variables: [Variable]) -> List<Int> {
  variables.map(variable => sheet.value(variable))
}

pub fn named(name: Str, relation: Relation? = none) -> Involved { Involved { name, relation } }
