import deltablue { Refusal, medium, strong, weak }
import ./arithmetic { DivisionByZero, Op, Sheet, evaluate, named, offset, sheet_of, sum, values_of }
import ./setups { sheet_with_ratio }

test "an update runs only the methods downstream, each once" {
  var (sheet, v) = sheet_of([0, 0, 0, 0, 0, 0])
  sheet.add_stay(v[0], medium)
  offset(edit sheet, "upstream", v[1], v[0], 1)
  sum(edit sheet, "join", v[3], v[1], v[2])
  offset(edit sheet, "branch", v[4], v[2], 2)
  sum(edit sheet, "rejoin", v[5], v[3], v[4])

  drag = sheet.begin_edit([v[2]], strong)
  for n in 1..=3 {
    var ran = List<Op>()
    expect sheet.update(drag, [n], (op, inputs) => {
      ran.push(op)
      evaluate(op, inputs)
    })

    expect values_of(sheet, v) == [0, 1, n, n + 1, n + 2, 2 * n + 3]
    expect ran == [:add, :plus(2), :add]
  }

  expect sheet.affected_by(drag) == v[2..]
}

test "a plan follows the relations that come and go during an edit" {
  var (sheet, v) = sheet_of([0, 0])
  drag = sheet.begin_edit([v[0]], medium)
  next = offset(edit sheet, "next", v[1], v[0], 1)
  expect sheet.affected_by(drag) == v
  expect sheet.update(drag, [5], evaluate) and values_of(sheet, v) == [5, 6]

  pin = sheet.add_stay(v[1], strong)
  expect not sheet.update(drag, [7], evaluate) and values_of(sheet, v) == [5, 6]
  expect sheet.affected_by(drag) == []

  sheet.remove_relation(next, evaluate)
  expect sheet.update(drag, [9], evaluate) and values_of(sheet, v) == [9, 6]
  expect sheet.is_enforced(pin)
}

test "a plan survives the removal of another variable" {
  var (sheet, v) = sheet_of([0, 0, 0])
  offset(edit sheet, "next", v[2], v[1], 1)
  drag = sheet.begin_edit([v[1]], strong)
  sheet.remove_variable(v[0])
  later = sheet.add_variable("later", 99)
  expect sheet.update(drag, [5], evaluate) and values_of(sheet, [v[1], v[2], later]) == [5, 6, 99]
}

test "copies of a system each keep a plan of their own" {
  var (sheet, v) = sheet_of([0, 0])
  drag = sheet.begin_edit([v[0]], strong)
  var other = copy sheet
  offset(edit sheet, "next", v[1], v[0], 1)
  offset(edit other, "tenth", v[1], v[0], 10)
  expect sheet.update(drag, [5], evaluate) and other.update(drag, [5], evaluate)
  expect values_of(sheet, v) == [5, 6] and values_of(other, v) == [5, 15]
}

test "an edit holds its variable until it ends" {
  var (sheet, v) = sheet_of([0])
  sheet.add_relation("five", weak, [(v[0], :constant(5))], evaluate)
  drag = sheet.begin_edit(v, strong)
  expect sheet.update(drag, [8], evaluate) and not sheet.set([(v[0], 1)], strong, evaluate)
  expect sheet.value(v[0]) == 8 and sheet.determined_by(v[0]) == named("edit of a")

  sheet.end_edit(drag, evaluate)
  expect sheet.value(v[0]) == 5
  _ = sheet.begin_edit(v, strong)
  expect sheet.update(drag, [1], evaluate) fails Refusal.unknown_edit
  expect sheet.affected_by(drag) fails Refusal.unknown_edit
  expect sheet.end_edit(drag, evaluate) fails Refusal.unknown_edit
}

test "an edit that was outranked comes back with its variable's value, and not its own" {
  var (sheet, v) = sheet_of([1])
  drag = sheet.begin_edit(v, medium)
  pin = sheet.add_stay(v[0], strong)
  expect not sheet.update(drag, [8], evaluate)
  sheet.remove_relation(pin, evaluate)
  expect sheet.value(v[0]) == 1 and sheet.determined_by(v[0]) == named("edit of a")
  expect sheet.update(drag, [9], evaluate) and sheet.value(v[0]) == 9
}

test "an edit that's refused or fails changes nothing, and an open one can go on" {
  var (sheet, v, ratio) = sheet_with_ratio()
  drag = sheet.begin_edit([v[2]], strong)
  before = copy sheet
  expect sheet.begin_edit([v[1], v[0]], :required) fails Refusal.conflict([
    named("ratio", ratio),
    named("edit of a"),
  ])
  expect sheet.update(drag, [0], evaluate) fails DivisionByZero {}
  expect sheet.update(drag, [1, 2], evaluate) fails Refusal.wrong_value_count
  expect sheet == before
  expect sheet.update(drag, [2], evaluate) and values_of(sheet, v) == [6, 12, 2]
}

test "of two drags of one variable, the second waits until the first ends" {
  var sheet = Sheet.new()
  x = sheet.add_variable("x", 0)
  first = sheet.begin_edit([x], strong)
  second = sheet.begin_edit([x], strong)
  stay = sheet.add_stay(x, weak)
  expect not sheet.update(second, [2], evaluate) and sheet.update(first, [1], evaluate)
  expect sheet.remove_variable(x) fails Refusal.in_use([
    named("edit of x"),
    named("edit of x"),
    named("stay on x", stay),
  ])

  sheet.end_edit(first, evaluate)
  expect sheet.update(second, [2], evaluate) and sheet.value(x) == 2
  expect sheet.open_edits() == [second]
}
