import deltablue { Refusal, medium, strong, weak }
import ./arithmetic { DivisionByZero, evaluate, named, offset, sheet_of, sum, values_of }
import ./setups { add_ratio, sheet_with_ratio }

test "a new relation changes the variable that's held most weakly" {
  var (sheet, v) = sheet_of([10, 3, 4])
  sheet.add_stay(v[0], strong)
  sheet.add_stay(v[1], medium)
  loser = sheet.add_stay(v[2], weak)
  total = sum(edit sheet, "total", v[0], v[1], v[2])
  expect values_of(sheet, v) == [10, 3, 7] and not sheet.is_enforced(loser)
  expect sheet.determined_by(v[2]) == named("total", total)
}

test "one strong preference outweighs any number of weak ones" {
  var (sheet, v) = sheet_of([0, 0])
  offset(edit sheet, "next", v[1], v[0], 1)
  for _ in 0..5 { sheet.add_stay(v[0], weak) }
  sheet.add_relation("nine", strong, [(v[1], :constant(9))], evaluate)
  outranked = sheet.add_relation("two", medium, [(v[0], :constant(2))], evaluate)
  expect values_of(sheet, v) == [8, 9] and not sheet.is_enforced(outranked)
}

test "a relation never changes a variable that it only reads" {
  var (sheet, v) = sheet_of([0, 12, 4])
  sheet.add_stay(v[0], strong)
  add_ratio(edit sheet, v)
  expect values_of(sheet, v) == [3, 12, 4] and sheet.determined_by(v[1]) is none
}

test "a conflict is refused by name" {
  var (sheet, v) = sheet_of([1, 5])
  first = sheet.add_stay(v[0], :required)
  second = sheet.add_stay(v[1], :required)
  before = copy sheet
  expect offset(edit sheet, "next", v[1], v[0], 1) fails Refusal.conflict([
    named("stay on a", first),
    named("stay on b", second),
    named("next"),
  ])
  expect sheet == before
}

test "a cycle is refused by name" {
  var (sheet, v) = sheet_of([0, 0, 0])
  ab = offset(edit sheet, "ab", v[1], v[0], 1)
  bc = offset(edit sheet, "bc", v[2], v[1], 1)
  before = copy sheet
  expect offset(edit sheet, "ca", v[0], v[2], 1) fails Refusal.cycle([
    named("ca"),
    named("ab", ab),
    named("bc", bc),
  ])
  expect sheet == before
}

test "a method that fails downstream undoes the whole change" {
  var (sheet, v, _) = sheet_with_ratio()
  before = copy sheet
  expect sheet.add_relation("zero", weak, [(v[2], :constant(0))], evaluate) fails DivisionByZero {}
  expect sheet == before
}

test "a malformed relation is refused" {
  var (sheet, v) = sheet_of([0])
  expect sheet.add_relation("none", weak, [], evaluate, reads: v) fails Refusal.no_methods
  expect offset(edit sheet, "self", v[0], v[0], 1) fails Refusal.repeated_variable("a")
  expect sheet.add_relation(
    "self",
    weak,
    [(v[0], :plus(1))],
    evaluate,
    reads: v,
  ) fails Refusal.repeated_variable("a")
}

test "a refusal's message has the names" {
  involved = [named("top"), named("stay on y")]
  expect "{Refusal.conflict(involved)}" == "these required relations conflict: 'top', 'stay on y'"
  expect "{Refusal.cycle(involved)}" == "these relations would form a cycle: 'top', 'stay on y'"
  expect "{Refusal.in_use(involved)}"
    == "the variable is used by these relations: 'top', 'stay on y'"
  expect "{Refusal.repeated_variable("y")}" == "the variable 'y' is listed twice"
}

test "a refusal's message says which kind of handle is unknown" {
  expect "{Refusal.unknown_variable}" == "there is no such variable"
  expect "{Refusal.unknown_relation}" == "there is no such relation"
  expect "{Refusal.unknown_edit}" == "there is no such edit"
}

test "a refusal's message says what a call lacks" {
  expect "{Refusal.no_methods}" == "a relation needs at least one method"
  expect "{Refusal.wrong_value_count}"
    == "an update needs one value for each variable that's being edited"
}

test "a refusal's message says what's wrong with the steps" {
  expect "{Refusal.no_open_step}" == "no step is open"
  expect "{Refusal.step_is_open}" == "a step is still open"
  expect "{Refusal.nothing_to_undo}" == "there is nothing to undo"
  expect "{Refusal.nothing_to_redo}" == "there is nothing to redo"
}

test "the named strengths are the levels that README.md gives" {
  expect strong == :preferred(300) and medium == :preferred(200) and weak == :preferred(100)
}

test "the least and the greatest levels rank like any others" {
  var (sheet, v) = sheet_of([0])
  sheet.add_relation("least", :preferred(Int.min_value()), [(v[0], :constant(1))], evaluate)
  expect sheet.value(v[0]) == 1
  sheet.add_relation("greatest", :preferred(Int.max_value()), [(v[0], :constant(2))], evaluate)
  expect sheet.value(v[0]) == 2
  sheet.add_relation("required", :required, [(v[0], :constant(3))], evaluate)
  expect sheet.value(v[0]) == 3
}
