import deltablue { Refusal, medium, strong, weak }
import ./arithmetic { DivisionByZero, Op, evaluate, named, offset, sheet_of, sum, values_of }
import ./setups { sheet_with_ratio }

test "any variable can be set, and the weakest stay gives way" {
  var (sheet, v) = sheet_of([7, 3, 4])
  sum(edit sheet, "total", v[0], v[1], v[2])
  sheet.add_stay(v[1], medium)
  sheet.add_stay(v[2], weak)
  expect sheet.set([(v[1], 5)], strong, evaluate) and values_of(sheet, v) == [9, 5, 4]
  expect sheet.set([(v[0], 20)], strong, evaluate) and values_of(sheet, v) == [20, 5, 15]
  expect sheet.set([(v[0], 3), (v[2], 1)], strong, evaluate) and values_of(sheet, v) == [3, 2, 1]
}

test "a variable that's outranked keeps its value, and the others are set" {
  var (sheet, v) = sheet_of([1, 2])
  sheet.add_stay(v[0], strong)
  expect not sheet.set([(v[0], 10), (v[1], 20)], strong, evaluate)
  expect values_of(sheet, v) == [1, 20]
}

test "of two edits that compete, the first wins, and if they're required they conflict" {
  var (sheet, v) = sheet_of([0, 0])
  next = offset(edit sheet, "next", v[1], v[0], 1)
  expect not sheet.set([(v[1], 5), (v[0], 9)], strong, evaluate) and values_of(sheet, v) == [4, 5]
  expect sheet.set([(v[0], 1), (v[1], 9)], :required, evaluate) fails Refusal.conflict([
    named("next", next),
    named("edit of a"),
    named("edit of b"),
  ])
  expect values_of(sheet, v) == [4, 5]
}

test "a preference that a set outranked holds again afterward, and the set says so" {
  var (sheet, v) = sheet_of([0, 0])
  offset(edit sheet, "next", v[1], v[0], 1)
  sheet.add_relation("five", weak, [(v[0], :constant(5))], evaluate)
  expect not sheet.set([(v[1], 100)], strong, evaluate) and values_of(sheet, v) == [5, 6]
}

test "a preference that takes one variable back leaves the others as they were set" {
  var (sheet, v) = sheet_of([0, 0, 0])
  sheet.add_relation("five", weak, [(v[1], :constant(5))], evaluate)
  sum(edit sheet, "total", v[0], v[1], v[2])
  expect not sheet.set([(v[0], 100), (v[1], 10)], strong, evaluate)
  expect values_of(sheet, v) == [100, 5, 95]
}

test "a stay that gave way keeps its new value when a preference takes a variable back" {
  var (sheet, v) = sheet_of([0, 0, 0])
  sheet.add_relation("five", weak, [(v[1], :constant(5))], evaluate)
  sheet.add_stay(v[2], medium)
  sum(edit sheet, "total", v[0], v[1], v[2])
  expect not sheet.set([(v[0], 100), (v[1], 10)], strong, evaluate)
  expect values_of(sheet, v) == [95, 5, 90]
}

test "a value that was set isn't recomputed through a method that rounds" {
  var (sheet, v) = sheet_of([0, 0])
  sheet.add_relation("half", :required, [(v[0], :divide), (v[1], :add)], halve_or_double)
  sheet.add_stay(v[0], weak)
  expect sheet.set([(v[1], 7)], strong, halve_or_double) and values_of(sheet, v) == [3, 7]
}

fn halve_or_double(op: Op, inputs: [Int]) -> Int {
  if op is :divide { inputs[0] / 2 } else { inputs[0] * 2 }
}

test "a set that fails changes nothing" {
  var (sheet, v, _) = sheet_with_ratio()
  before = copy sheet
  expect sheet.set([(v[1], 8), (v[2], 0)], strong, evaluate) fails DivisionByZero {}
  expect sheet.set([(v[1], 8), (v[1], 9)], strong, evaluate) fails Refusal.repeated_variable("b")
  expect sheet.set([], strong, evaluate) and sheet == before
}
