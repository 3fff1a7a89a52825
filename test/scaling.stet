// Checks that one call does work in proportion to what it reaches. Each case needs well under a
// tenth of the limit, and would need many times the limit if its work grew with its size squared.

import deltablue { System, Variable, strong, weak }
import tasks

const size = 20_000
const limits = tasks.Limits { cpu: :total(5s) }

type Op = total | rest
type Sheet = System<Int, Op>

fn evaluate(op: Op, inputs: [Int]) -> Int {
  match op {
    :total => inputs.sum()
    :rest => inputs[0] - inputs[1..].sum()
  }
}

// Returns a new variable that's the sum of these.
fn add_sum(edit sheet: Sheet, parts: [Variable]) -> Variable {
  total = sheet.add_variable("total", 0)
  sheet.add_relation(
    "sum",
    :required,
    [(total, Op.total)] + parts.map(part => (part, Op.rest)),
    evaluate,
  )
  total
}

fn fill_in_a_column() -> Bool {
  var sheet = Sheet.new()
  parts = List.filled_by(size, _ => sheet.add_variable("part", 0))
  for part in parts { sheet.add_stay(part, weak) }
  var total = parts[0]
  for part in parts[1..] { total = add_sum(edit sheet, [total, part]) }
  sheet.set(parts.map(part => (part, 1)), strong, evaluate) and sheet.value(total) == size
}

data Failed { case: Text, reason: Text }

fn check<E: Copy>(case: Str, run: concurrent fn() -> Bool fails E) {
  is_right = tasks.isolated(limits, f: run) catch tasks.StopReport(report) {
    fail Failed { case, reason: "{report}" }
  }

  if not is_right { fail Failed { case, reason: "the answer is wrong" } }
}

fn main() {
  check("fill in a column that has a running total", fill_in_a_column)
}
