import deltablue { Refusal, strong, weak }
import ./arithmetic { DivisionByZero, evaluate, sheet_of, sum, values_of }
import ./setups { sheet_with_box, sheet_with_ratio }

test "a drag is one step" {
  var (sheet, box) = sheet_with_box(history_limit: 10)
  sheet.begin_step("Move")
  drag = sheet.begin_edit([box.right], strong)
  for x in [50, 60] { expect sheet.update(drag, [x], evaluate) }
  sheet.end_edit(drag, evaluate)
  expect sheet.keep_step() == [box.left, box.right] and sheet.step_to_undo() == "Move"
  expect sheet.undo() == [box.left, box.right] and box.values(sheet) == [10, 30, 40]
  expect sheet.step_to_undo() is none and sheet.step_to_redo() == "Move"
  expect sheet.redo() == [box.left, box.right] and box.values(sheet) == [30, 30, 60]
}

test "a shape that was deleted comes back with its handles" {
  var (sheet, box) = sheet_with_box(history_limit: 10)
  variables = [box.left, box.width, box.right]
  sheet.begin_step("Delete")
  for relation in reverse box.relations() { sheet.remove_relation(relation, evaluate) }
  for variable in variables { sheet.remove_variable(variable) }
  expect sheet.keep_step() == []

  expect sheet.undo() == variables and box.values(sheet) == [10, 30, 40]
  expect box.relations().all(relation => sheet.is_enforced(relation))
  expect sheet.redo() == []
  for variable in variables { expect sheet.value(variable) fails Refusal.unknown_variable }
  for relation in box.relations() {
    expect sheet.is_enforced(relation) fails Refusal.unknown_relation
  }

  sheet.undo()
  expect sheet.set([(box.right, 50)], strong, evaluate) and box.values(sheet) == [20, 30, 50]
}

test "a stay that comes back is as old as it was" {
  var (sheet, v) = sheet_of([1, 2, 0])
  older = sheet.add_stay(v[0], weak)
  sheet.add_stay(v[1], weak)
  sum(edit sheet, "total", v[2], v[0], v[1])
  sheet.set_history_limit(10)
  sheet.remove_relation(older, evaluate)
  sheet.undo()
  expect sheet.set([(v[2], 10)], strong, evaluate) and values_of(sheet, v) == [1, 9, 10]
}

test "steps nest, and only the outermost is remembered" {
  var (sheet, box) = sheet_with_box(history_limit: 10)
  sheet.begin_step("outer")
  expect sheet.set([(box.width, 50)], strong, evaluate)
  sheet.begin_step("inner")
  expect sheet.set([(box.left, 0)], strong, evaluate) and box.values(sheet) == [0, 50, 50]
  expect sheet.cancel_step() == [box.left, box.right] and box.values(sheet) == [10, 50, 60]
  expect sheet.undo() fails Refusal.step_is_open
  expect sheet.keep_step() == [box.width, box.right]
  expect sheet.keep_step() fails Refusal.no_open_step
  sheet.undo()
  expect box.values(sheet) == [10, 30, 40]
}

test "the oldest step is forgotten, and only a step that's remembered forgets what can be redone" {
  var (sheet, box) = sheet_with_box(history_limit: 2)
  for x in [11, 12, 13] { expect sheet.set([(box.left, x)], strong, evaluate) }
  for x in [12, 11] {
    sheet.undo()
    expect sheet.value(box.left) == x
  }

  expect sheet.undo() fails Refusal.nothing_to_undo
  expect sheet.remove_variable(box.left) fails Refusal.in_use(_)
  expect not sheet.set([(box.width, 0)], weak, evaluate)
  sheet.begin_step("cancelled")
  expect sheet.set([(box.left, 99)], strong, evaluate)
  sheet.cancel_step()
  sheet.redo()
  expect sheet.value(box.left) == 12
  expect sheet.set([(box.left, 20)], strong, evaluate)
  expect sheet.redo() fails Refusal.nothing_to_redo
}

test "an edit stays open through undos, and comes back after it has ended" {
  var (sheet, box) = sheet_with_box(history_limit: 10)
  drag = sheet.begin_edit([box.right], strong)
  sheet.add_stay(box.left, :required)
  expect sheet.update(drag, [60], evaluate) and box.values(sheet) == [10, 50, 60]
  for _ in 0..2 { sheet.undo() }
  expect box.values(sheet) == [10, 30, 40] and sheet.step_to_undo() == ""
  sheet.add_stay(box.width, :required)
  expect sheet.update(drag, [70], evaluate) and box.values(sheet) == [40, 30, 70]
  sheet.end_edit(drag, evaluate)
  sheet.undo()
  expect sheet.update(drag, [80], evaluate) and box.values(sheet) == [50, 30, 80]
}

test "a step is remembered if it acted, even if it left all as it was" {
  var (sheet, box) = sheet_with_box(history_limit: 10)
  sheet.begin_step("idle")
  sheet.keep_step()
  expect sheet.step_to_undo() is none

  sheet.begin_step("came and went")
  sheet.remove_variable(sheet.add_variable("scratch", 0))
  expect sheet.keep_step() == [] and sheet.step_to_undo() == "came and went"
  expect sheet.set([(box.left, 10)], strong, evaluate)
  expect sheet.undo() == [box.left, box.right] and sheet.undo() == []
}

test "setting the limit empties the history, and has to wait for an open step" {
  var (sheet, box) = sheet_with_box(history_limit: 10)
  for x in [11, 12] { expect sheet.set([(box.left, x)], strong, evaluate) }
  sheet.undo()
  sheet.begin_step("open")
  before = copy sheet
  expect sheet.set_history_limit(10) fails Refusal.step_is_open
  expect sheet.redo() fails Refusal.step_is_open
  expect sheet == before and sheet.step_to_undo() == "" and sheet.step_to_redo() == ""

  sheet.cancel_step()
  sheet.set_history_limit(10)
  expect sheet.step_to_undo() is none and sheet.step_to_redo() is none
  expect box.values(sheet) == [11, 30, 41]
}

test "a copy has its own history and open steps" {
  var (sheet, box) = sheet_with_box(history_limit: 10)
  expect sheet.set([(box.left, 11)], strong, evaluate)
  sheet.begin_step("open")
  expect sheet.set([(box.left, 12)], strong, evaluate)
  var other = copy sheet
  other.cancel_step()
  other.undo()
  sheet.keep_step()
  expect other.value(box.left) == 10 and other.step_to_undo() is none
  expect sheet.value(box.left) == 12 and sheet.step_to_undo() == "open"
}

test "an update doesn't run the plan that it had before an undo" {
  var (sheet, box) = sheet_with_box(history_limit: 10)
  drag = sheet.begin_edit([box.right], strong)
  sheet.add_stay(box.left, :required)
  expect sheet.update(drag, [60], evaluate)
  for _ in 0..2 { sheet.undo() }
  expect sheet.update(drag, [70], evaluate) and box.values(sheet) == [40, 30, 70]
}

test "a drag that an undo reopens is listed, and so can be ended" {
  var (sheet, v) = sheet_of([0])
  sheet.set_history_limit(2)
  drag = sheet.begin_edit(v, strong)
  for x in 1..=3 { expect sheet.update(drag, [x], evaluate) }
  sheet.end_edit(drag, evaluate)
  expect sheet.open_edits() == []

  for x in [3, 2] {
    sheet.undo()
    expect sheet.value(v[0]) == x and sheet.open_edits() == [drag]
  }

  expect sheet.undo() fails Refusal.nothing_to_undo
  expect not sheet.set([(v[0], 9)], strong, evaluate)
  sheet.end_edit(sheet.open_edits()[0], evaluate)
  expect sheet.open_edits() == [] and sheet.set([(v[0], 9)], strong, evaluate)
}

test "open edits are listed oldest first, whichever came back last" {
  var (sheet, v) = sheet_of([0, 0])
  sheet.set_history_limit(10)
  first = sheet.begin_edit([v[0]], strong)
  second = sheet.begin_edit([v[1]], strong)
  sheet.end_edit(first, evaluate)
  expect sheet.open_edits() == [second]
  sheet.undo()
  expect sheet.open_edits() == [first, second]
  sheet.redo()
  expect sheet.open_edits() == [second]

  sheet.begin_step("Move")
  third = sheet.begin_edit([v[0]], strong)
  expect sheet.open_edits() == [second, third]
  sheet.cancel_step()
  expect sheet.open_edits() == [second]
}

test "a method that fails as a drag ends leaves the drag open, and the history as it was" {
  var (sheet, v, _) = sheet_with_ratio()
  drag = sheet.begin_edit([v[2]], strong)
  zero = sheet.add_relation("zero", weak, [(v[2], :constant(0))], evaluate)
  sheet.set_history_limit(10)
  expect sheet.update(drag, [2], evaluate)
  sheet.undo()
  expect sheet.end_edit(drag, evaluate) fails DivisionByZero {}
  expect sheet.open_edits() == [drag] and values_of(sheet, v) == [3, 12, 4]
  expect sheet.undo() fails Refusal.nothing_to_undo

  sheet.redo()
  expect values_of(sheet, v) == [6, 12, 2]
  sheet.remove_relation(zero, evaluate)
  sheet.end_edit(drag, evaluate)
  expect sheet.open_edits() == [] and values_of(sheet, v) == [6, 12, 2]
}

test "beginning an edit of no variables is a step, and updating it isn't" {
  var (sheet, _) = sheet_of([])
  sheet.set_history_limit(10)
  sheet.begin_step("Pick")
  pick = sheet.begin_edit([], strong)
  expect sheet.keep_step() == []
  expect sheet.update(pick, [], evaluate)
  expect sheet.update(pick, [1], evaluate) fails Refusal.wrong_value_count
  expect sheet.open_edits() == [pick] and sheet.step_to_undo() == "Pick"

  sheet.undo()
  expect sheet.open_edits() == []
  expect sheet.update(pick, [], evaluate) fails Refusal.unknown_edit
  expect sheet.undo() fails Refusal.nothing_to_undo
}
