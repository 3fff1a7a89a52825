import deltablue { Refusal, medium, strong, weak }
import ./arithmetic { DivisionByZero, evaluate, named, offset, sheet_of, values_of }
import ./setups { sheet_with_ratio }

test "a removal brings back the strongest waiting preference, and of equals the oldest" {
  var (sheet, v) = sheet_of([0, 0])
  offset(edit sheet, "next", v[1], v[0], 1)
  pin = sheet.add_stay(v[0], strong)
  sheet.add_relation("weak", weak, [(v[0], :constant(10))], evaluate)
  older = sheet.add_relation("older", medium, [(v[1], :constant(20))], evaluate)
  sheet.add_relation("newer", medium, [(v[0], :constant(30))], evaluate)
  expect values_of(sheet, v) == [0, 1]

  sheet.remove_relation(pin, evaluate)
  expect values_of(sheet, v) == [19, 20]
  sheet.remove_relation(older, evaluate)
  expect values_of(sheet, v) == [30, 31]
}

test "a removal that leads into a cycle is refused until the cycle is removed" {
  var (sheet, v) = sheet_of([0, 0])
  next = offset(edit sheet, "next", v[1], v[0], 1)
  pin = sheet.add_stay(v[0], strong)
  loop_back = offset(edit sheet, "back", v[0], v[1], 1, weak)
  before = copy sheet
  expect sheet.remove_relation(pin, evaluate) fails Refusal.cycle([
    named("back", loop_back),
    named("next", next),
  ])
  expect sheet == before

  sheet.remove_relation(loop_back, evaluate)
  expect sheet.remove_relation(pin, evaluate) succeeds
}

test "a removal is undone if the preference that comes back makes a method fail" {
  var (sheet, v, _) = sheet_with_ratio()
  pin = sheet.add_stay(v[2], strong)
  sheet.add_relation("zero", weak, [(v[2], :constant(0))], evaluate)
  before = copy sheet
  expect sheet.remove_relation(pin, evaluate) fails DivisionByZero {}
  expect sheet == before
}

test "a variable can be removed once its relations are" {
  var (sheet, v) = sheet_of([7, 0, 9])
  next = offset(edit sheet, "next", v[1], v[0], 1)
  expect sheet.remove_variable(v[0]) fails Refusal.in_use([named("next", next)])
  sheet.remove_relation(next, evaluate)
  expect sheet.remove_variable(v[0]) == 7 and values_of(sheet, v[1..]) == [8, 9]
}

test "a variable's users are named oldest first" {
  var (sheet, v) = sheet_of([0])
  first = sheet.add_stay(v[0], weak)
  second = sheet.add_stay(v[0], weak)
  third = sheet.add_stay(v[0], weak)
  sheet.remove_relation(first, evaluate)
  expect sheet.remove_variable(v[0]) fails Refusal.in_use([
    named("stay on a", second),
    named("stay on a", third),
  ])
}

test "a removed handle doesn't reach what's added later" {
  var (sheet, v) = sheet_of([1])
  stay = sheet.add_stay(v[0], weak)
  sheet.remove_relation(stay, evaluate)
  sheet.remove_variable(v[0])
  later = sheet.add_variable("later", 2)
  sheet.add_stay(later, weak)

  expect sheet.value(v[0]) fails Refusal.unknown_variable
  expect sheet.determined_by(v[0]) fails Refusal.unknown_variable
  expect sheet.add_stay(v[0], weak) fails Refusal.unknown_variable
  expect sheet.remove_variable(v[0]) fails Refusal.unknown_variable
  expect offset(edit sheet, "next", later, v[0], 1) fails Refusal.unknown_variable
  expect sheet.is_enforced(stay) fails Refusal.unknown_relation
  expect sheet.remove_relation(stay, evaluate) fails Refusal.unknown_relation
}
