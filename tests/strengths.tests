import deltablue { Refusal, Relation, Strength, Variable, medium, strong, weak }
import ./arithmetic { DivisionByZero, Sheet, evaluate, named, offset, sheet_of, sum, values_of }
import ./setups { leave_older_stay_waiting, sheet_with_box, sheet_with_edge_sums, sheet_with_ratio }

const firm: Strength = :preferred(250)

test "a strength reads as it was given, until its relation is removed" {
  var (sheet, box) = sheet_with_box()
  expect box.relations().map(relation => sheet.strength(relation)) == [medium, weak, :required]
  sheet.remove_relation(box.width_stay, evaluate)
  expect sheet.strength(box.width_stay) fails Refusal.unknown_relation
}

test "a box stretches in place of moving" {
  var (sheet, box) = sheet_with_box()
  stay = box.left_stay
  sheet.set_strength(stay, firm, evaluate)
  expect sheet.strength(stay) == firm and box.values(sheet) == [10, 30, 40]
  expect sheet.set([(box.right, 100)], strong, evaluate) and box.values(sheet) == [10, 90, 100]
}

test "a padlock holds a field until it's opened" {
  var (sheet, box) = sheet_with_box()
  stay = box.width_stay
  sheet.set_strength(stay, :required, evaluate)
  expect not sheet.set([(box.width, 50)], strong, evaluate) and box.values(sheet) == [10, 30, 40]
  expect sheet.set([(box.width, 50)], :required, evaluate) fails Refusal.conflict([
    named("stay on width", stay),
    named("edit of width"),
  ])

  sheet.set_strength(stay, medium, evaluate)
  expect sheet.set([(box.width, 50)], strong, evaluate) and box.values(sheet) == [10, 50, 60]
}

// Starts from total = a + b with a weak stay on a and then on b, changes those stays by their
// indexes, and sets the total to 10.
fn parts_after(changes: [(Int, Strength)]) -> List<Int> {
  var (sheet, v) = sheet_of([1, 2, 0])
  stays = [sheet.add_stay(v[0], weak), sheet.add_stay(v[1], weak)]
  sum(edit sheet, "total", v[2], v[0], v[1])
  for (index, strength) in changes { sheet.set_strength(stays[index], strength, evaluate) }
  expect sheet.set([(v[2], 10)], strong, evaluate)
  values_of(sheet, v[..2])
}

test "a stay keeps its age in ties" {
  expect parts_after([(0, :required), (0, weak)]) == [1, 9]
  expect parts_after([(1, medium)]) == [8, 2]
  expect parts_after([(1, medium), (0, medium)]) == [1, 9]
}

test "a change of strength that makes a tie leaves the older relation enforced" {
  var (sheet, v) = sheet_of([0])
  older = sheet.add_relation("five", medium, [(v[0], :constant(5))], evaluate)
  newer = sheet.add_relation("seven", medium, [(v[0], :constant(7))], evaluate)
  (changed, strength, meanwhile) =
    each((older, weak, 7), (older, strong, 5), (newer, weak, 5), (newer, strong, 7))
  sheet.set_strength(changed, strength, evaluate)
  expect sheet.value(v[0]) == meanwhile
  sheet.set_strength(changed, medium, evaluate)
  expect sheet.value(v[0]) == 5 and not sheet.is_enforced(newer)
}

test "an open edit is as old as its beginning" {
  var (sheet, v) = sheet_of([0])
  older = sheet.add_stay(v[0], weak)
  drag = sheet.begin_edit(v, strong)
  newer = sheet.add_stay(v[0], :required)
  sheet.set_strength(newer, strong, evaluate)
  expect sheet.update(drag, [1], evaluate)
  sheet.set_strength(older, strong, evaluate)
  expect not sheet.update(drag, [2], evaluate) and sheet.value(v[0]) == 1
}

test "the older of two equals goes on waiting if it would make a cycle" {
  var (sheet, v) = sheet_of([0, 0])
  pin = sheet.add_stay(v[0], strong)
  offset(edit sheet, "next", v[1], v[0], 1)
  back = offset(edit sheet, "back", v[0], v[1], 1, weak)
  stay = sheet.add_stay(v[0], medium)
  sheet.remove_relation(pin, evaluate)
  (changed, strength) = each((back, medium), (stay, weak))
  sheet.set_strength(changed, strength, evaluate)
  expect sheet.is_enforced(stay) and not sheet.is_enforced(back)
}

test "a tie passes over the newest if that would make a cycle, but spares an older one" {
  var (sheet, v) = sheet_with_edge_sums()

  // Only the stay on the width could give way to the one on the edges. The left's is the newest.
  pins = v[..2].map(variable => sheet.add_stay(variable, :required))
  is_width_older = each(true, false)
  (first, second) = if is_width_older { (v[1], v[3]) } else { (v[3], v[1]) }
  stays = [first, second, v[0]].map(variable => sheet.add_stay(variable, medium))
  (width, edges) = if is_width_older { (stays[0], stays[1]) } else { (stays[1], stays[0]) }
  (changed, strength) = each((edges, weak), (width, strong))
  sheet.set_strength(changed, strength, evaluate)
  for pin in pins { sheet.remove_relation(pin, evaluate) }

  sheet.set_strength(changed, medium, evaluate)
  expect [width, edges, stays[2]].map(stay => sheet.is_enforced(stay))
    == [is_width_older, not is_width_older, true]
}

test "a change of strength leaves a tie between two others as it is" {
  var (sheet, v) = sheet_of([0, 0, 0, 0])
  sum(edit sheet, "total", v[0], v[1], v[2])
  older = sheet.add_stay(v[1], weak)
  upstream = sheet.add_stay(v[3], medium)
  newer = sheet.add_stay(v[2], weak)
  leave_older_stay_waiting(edit sheet, v)

  sheet.set_strength(upstream, weak, evaluate)
  expect [older, upstream, newer].map(stay => sheet.is_enforced(stay)) == [false, true, true]
}

test "a relation that's lowered into a tie doesn't give way if a newer one can" {
  var (sheet, v) = sheet_of([0, 0, 0, 0])
  sum(edit sheet, "total", v[0], v[1], v[2])
  oldest = sheet.add_stay(v[1], weak)
  middle = sheet.add_stay(v[3], medium)
  newest = sheet.add_stay(v[2], weak)
  leave_older_stay_waiting(edit sheet, v, can_compute_d: true)
  expect not sheet.is_enforced(oldest)

  sheet.set_strength(middle, weak, evaluate)
  expect [oldest, middle, newest].map(stay => sheet.is_enforced(stay)) == [true, true, false]
}

// Leaves a medium preference weak and still enforced, by lowering it during a drag of its variable.
// What a drag displaced comes back before its equals, even older ones.
fn weaken_during_a_drag(edit sheet: Sheet, relation: Relation, variable: Variable) {
  drag = sheet.begin_edit([variable], strong)
  sheet.set_strength(relation, weak, evaluate)
  sheet.end_edit(drag, evaluate)
}

test "locking and unlocking can settle a tie the other way" {
  var (sheet, v) = sheet_of([0])
  sheet.add_relation("five", weak, [(v[0], :constant(5))], evaluate)
  seven = sheet.add_relation("seven", medium, [(v[0], :constant(7))], evaluate)
  weaken_during_a_drag(edit sheet, seven, v[0])
  expect sheet.value(v[0]) == 7

  for strength in [Strength.required, weak] { sheet.set_strength(seven, strength, evaluate) }
  expect sheet.value(v[0]) == 5
}

test "a raised relation takes the newest one's place, and an older equal goes on waiting" {
  var (sheet, v) = sheet_of([0])
  five = sheet.add_relation("five", weak, [(v[0], :constant(5))], evaluate)
  six = sheet.add_relation("six", :preferred(50), [(v[0], :constant(6))], evaluate)
  seven = sheet.add_relation("seven", medium, [(v[0], :constant(7))], evaluate)
  weaken_during_a_drag(edit sheet, seven, v[0])
  expect sheet.value(v[0]) == 7

  sheet.set_strength(six, weak, evaluate)
  expect sheet.value(v[0]) == 6 and not sheet.is_enforced(five) and not sheet.is_enforced(seven)
  sheet.remove_relation(six, evaluate)
  expect sheet.value(v[0]) == 5
}

test "a relation that's been weakened gives way to a drag, and holds again after it" {
  var (sheet, box) = sheet_with_box()
  sheet.set_strength(box.link, :preferred(50), evaluate)
  expect box.values(sheet) == [10, 30, 40]
  drag = sheet.begin_edit([box.right], strong)
  expect sheet.update(drag, [100], evaluate) and box.values(sheet) == [10, 30, 100]
  sheet.end_edit(drag, evaluate)
  expect box.values(sheet) == [10, 30, 40]
}

test "a change of strength is undone and redone" {
  var (sheet, box) = sheet_with_box(history_limit: 10)
  stay = box.left_stay
  sheet.begin_step("Stretch")
  sheet.set_strength(stay, firm, evaluate)
  expect sheet.keep_step() == [] and sheet.step_to_undo() == "Stretch"
  expect sheet.undo() == [] and sheet.strength(stay) == weak
  expect sheet.redo() == [] and sheet.strength(stay) == firm
  expect sheet.set([(box.right, 100)], strong, evaluate) and box.values(sheet) == [10, 90, 100]
}

test "changes of strength are cancelled" {
  var (sheet, box) = sheet_with_box()
  stay = box.left_stay
  sheet.begin_step("Lock")
  for strength in [firm, :required] { sheet.set_strength(stay, strength, evaluate) }
  expect sheet.cancel_step() == [] and sheet.strength(stay) == weak
  expect sheet.set([(box.right, 100)], strong, evaluate) and box.values(sheet) == [70, 30, 100]
}

test "the strength that a relation already has isn't remembered" {
  var (sheet, box) = sheet_with_box(history_limit: 10)
  stay = box.left_stay
  expect sheet.set([(box.right, 100)], strong, evaluate)
  sheet.undo()
  sheet.set_strength(stay, weak, evaluate)
  expect sheet.undo() fails Refusal.nothing_to_undo
  sheet.redo()
  expect box.values(sheet) == [70, 30, 100]
}

test "a removed relation has no strength until an undo brings it back" {
  var (sheet, box) = sheet_with_box(history_limit: 10)
  stay = box.left_stay
  sheet.set_strength(stay, firm, evaluate)
  sheet.remove_relation(stay, evaluate)
  expect sheet.strength(stay) fails Refusal.unknown_relation
  expect sheet.set_strength(stay, each(firm, weak), evaluate) fails Refusal.unknown_relation
  sheet.undo()
  expect sheet.strength(stay) == firm
  sheet.undo()
  expect sheet.strength(stay) == weak
}

test "a relation takes over when it's raised, and hands back when it's lowered" {
  var (sheet, v) = sheet_of([0, 0])
  offset(edit sheet, "next", v[1], v[0], 1)
  sheet.add_relation("ten", medium, [(v[0], :constant(10))], evaluate)
  twenty = sheet.add_relation("twenty", weak, [(v[1], :constant(20))], evaluate)
  sheet.set_history_limit(10)
  sheet.set_strength(twenty, each(strong, :required), evaluate)
  expect values_of(sheet, v) == [19, 20]
  sheet.set_strength(twenty, weak, evaluate)
  expect values_of(sheet, v) == [10, 11] and not sheet.is_enforced(twenty)
  expect sheet.undo() == v and values_of(sheet, v) == [19, 20]
}

test "a lock stops a drag that's open, and unlocking lets it go on" {
  var (sheet, box) = sheet_with_box()
  drag = sheet.begin_edit([box.width], strong)
  sheet.set_strength(box.width_stay, :required, evaluate)
  expect not sheet.update(drag, [50], evaluate) and box.values(sheet) == [10, 30, 40]
  sheet.set_strength(box.width_stay, medium, evaluate)
  expect sheet.update(drag, [50], evaluate) and box.values(sheet) == [10, 50, 60]
}

test "a lock that conflicts is refused, and named with its handle" {
  var (sheet, v) = sheet_of([0, 0])
  stay = sheet.add_stay(v[0], weak)
  next = offset(edit sheet, "next", v[1], v[0], 1)
  pin = sheet.add_stay(v[1], :required)
  before = copy sheet
  expect sheet.set_strength(stay, :required, evaluate) fails Refusal.conflict([
    named("stay on a", stay),
    named("next", next),
    named("stay on b", pin),
  ])
  expect sheet == before
}

test "a change that lets a preference close a cycle is refused, unless an equal takes its place" {
  var (sheet, v) = sheet_of([0, 0])
  next = offset(edit sheet, "next", v[1], v[0], 1)
  pin = sheet.add_stay(v[0], firm)
  back = sheet.add_relation("back", medium, [(v[0], :plus(1))], evaluate, reads: [v[1]])
  stay = sheet.add_stay(v[1], :preferred(150))
  before = copy sheet
  cycle = [named("back", back), named("next", next)]
  expect sheet.set_strength(back, strong, evaluate) fails Refusal.cycle(cycle)
  expect sheet.set_strength(pin, weak, evaluate) fails Refusal.cycle(cycle)
  expect sheet == before

  sheet.set_strength(stay, medium, evaluate)
  sheet.set_strength(pin, weak, evaluate)
  expect [pin, back, stay].map(relation => sheet.is_enforced(relation)) == [false, false, true]
}

test "a change of strength is undone if it makes a method fail" {
  var (sheet, v, _) = sheet_with_ratio()
  pin = sheet.add_stay(v[2], strong)
  zero = sheet.add_relation("zero", medium, [(v[2], :constant(0))], evaluate)
  before = copy sheet
  expect sheet.set_strength(pin, weak, evaluate) fails DivisionByZero {}
  expect sheet.set_strength(zero, :required, evaluate) fails DivisionByZero {}
  expect sheet == before
}
