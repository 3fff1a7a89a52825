import deltablue { Refusal, strong }
import ./arithmetic { DivisionByZero, evaluate, offset, sheet_of, values_of }
import ./setups { sheet_with_box, sheet_with_ratio }

test "a cancel takes back a step whose last call was refused" {
  var (sheet, box) = sheet_with_box()
  sheet.begin_step("Add a label")
  label = sheet.add_variable("label", 0)
  offset(edit sheet, "label = right + 2", label, box.right, 2)
  expect sheet.value(label) == 42
  expect sheet.set([(box.right, 100)], strong, evaluate)
  expect box.values(sheet) == [70, 30, 100] and sheet.value(label) == 102
  for variable in [box.left, box.width] { sheet.add_stay(variable, :required) }
  expect sheet.set([(label, 0)], :required, evaluate) fails Refusal.conflict(_)

  expect sheet.cancel_step() == [box.left, box.right] and box.values(sheet) == [10, 30, 40]
  expect sheet.value(label) fails Refusal.unknown_variable
  expect sheet.add_variable("later", 0) != label
  expect sheet.value(label) fails Refusal.unknown_variable
  expect sheet.undo() fails Refusal.nothing_to_undo
}

test "a kept step becomes part of the one around it" {
  var (sheet, v) = sheet_of([1, 2, 3])
  sheet.begin_step("outer")
  expect sheet.set([(v[2], 30)], strong, evaluate)
  sheet.begin_step("inner")
  expect sheet.set([(v[2], 300), (v[0], 100)], strong, evaluate)
  expect sheet.keep_step() == [v[0], v[2]] and values_of(sheet, v) == [100, 2, 300]
  expect sheet.cancel_step() == [v[0], v[2]] and values_of(sheet, v) == [1, 2, 3]
}

test "with no step open, keeping and cancelling are refused" {
  var (sheet, _) = sheet_of([1])
  before = copy sheet
  expect sheet.keep_step() fails Refusal.no_open_step
  expect sheet.cancel_step() fails Refusal.no_open_step
  expect sheet == before
}

test "a failed call and a cancelled inner step leave nothing to redraw" {
  var (sheet, v, _) = sheet_with_ratio()
  sheet.begin_step("outer")
  expect sheet.set([(v[2], 0)], strong, evaluate) fails DivisionByZero {}
  sheet.begin_step("inner")
  expect sheet.set([(v[2], 6)], strong, evaluate)
  expect sheet.cancel_step() == [v[0], v[2]] and sheet.keep_step() == []
}

test "a cancel brings back the order in which an update writes" {
  var (sheet, v) = sheet_of([0, 0, 0, 0, 0])
  spokes = v[1..].map(spoke => offset(edit sheet, "spoke", spoke, v[0], 1))
  drag = sheet.begin_edit([v[0]], strong)
  order = sheet.affected_by(drag)
  sheet.begin_step("Delete")
  for spoke in spokes[..2] { sheet.remove_relation(spoke, evaluate) }
  sheet.cancel_step()
  expect sheet.affected_by(drag) == order
}

test "a cancel ends an edit that the step began, and reopens one that it ended" {
  var (sheet, box) = sheet_with_box()
  first = sheet.begin_edit([box.right], strong)
  sheet.begin_step("Change hands")
  sheet.end_edit(first, evaluate)
  second = sheet.begin_edit([box.width], strong)
  sheet.cancel_step()
  expect sheet.begin_edit([], strong) != second
  expect sheet.update(second, [0], evaluate) fails Refusal.unknown_edit
  expect sheet.update(first, [50], evaluate) and box.values(sheet) == [20, 30, 50]
}
