import deltablue { Refusal, Strength, medium, strong, weak }
import ./arithmetic { Sheet, evaluate, named, offset, sheet_of, sum, values_of }
import ./setups { add_edge_sums, leave_older_stay_waiting, sheet_with_edge_sums }

test "a free variable is found though the nearest one leads to a cycle" {
  var (sheet, v) = sheet_with_edge_sums()
  expect sheet.set([(v[3], 20)], strong, evaluate) and values_of(sheet, v) == [6, 8, 14, 20]
}

test "of two equal stays, the one that avoids a cycle gives way" {
  var (sheet, v) = sheet_with_edge_sums()
  sheet.add_stay(v[1], weak)
  sheet.add_stay(v[0], weak)
  expect sheet.set([(v[3], 30)], strong, evaluate) and values_of(sheet, v) == [10, 10, 20, 30]
}

test "of the equal stays that avoid a cycle, the newest gives way" {
  var (sheet, v) = sheet_with_edge_sums()
  parts = [sheet.add_variable("content", 3), sheet.add_variable("margin", 1)]
  sum(edit sheet, "width", v[1], parts[0], parts[1])
  for variable in [parts[0], parts[1], v[0]] { sheet.add_stay(variable, weak) }
  expect sheet.set([(v[3], 30)], strong, evaluate) and values_of(sheet, v) == [10, 10, 20, 30]
  expect values_of(sheet, parts) == [3, 7]
}

test "a stronger stay isn't given up to avoid a cycle" {
  var (sheet, v) = sheet_with_edge_sums()
  sheet.add_stay(v[1], medium)
  sheet.add_stay(v[0], weak)
  expect sheet.set([(v[3], 30)], strong, evaluate) fails Refusal.cycle(_)
  expect values_of(sheet, v) == [10, 4, 14, 24]
}

test "a removal passes over a preference that leads to a cycle, if an equal one takes its place" {
  var (sheet, v) = sheet_of([0, 0])
  offset(edit sheet, "next", v[1], v[0], 1)
  pin = sheet.add_stay(v[0], strong)
  offset(edit sheet, "back", v[0], v[1], 1, weak)
  stay = sheet.add_stay(v[1], weak)
  sheet.remove_relation(pin, evaluate)
  expect sheet.is_enforced(stay)
}

test "a refused removal first names the preference that leads into the cycle" {
  var (sheet, v) = sheet_with_edge_sums()
  sheet.add_stay(v[1], strong)
  pin = sheet.add_stay(v[0], strong)
  waiting = sheet.add_stay(v[3], weak)
  sheet.remove_relation(pin, evaluate) catch Refusal.cycle(involved) {
    expect involved[0] == named("stay on d", waiting)
    expect involved[1..].map(each => each.name).sorted() == ["box", "edges", "stay on b"]
    sheet.remove_relation(waiting, evaluate)
  }

  expect sheet.remove_relation(pin, evaluate) succeeds
}

test "a cycle doesn't name the relations that only feed it" {
  var (sheet, v) = sheet_of([0, 0, 0, 0, 0])
  drag = sheet.begin_edit([v[0], v[2]], strong)
  next = offset(edit sheet, "next", v[1], v[0], 1)
  offset(edit sheet, "far", v[3], v[2], 1)
  offset(edit sheet, "near", v[4], v[3], 1)
  back = sheet.add_relation("back", weak, [(v[0], :add)], evaluate, reads: [v[1], v[4]])
  expect sheet.end_edit(drag, evaluate) fails Refusal.cycle([
    named("back", back),
    named("next", next),
  ])
}

test "variables that are edited together can be listed in either order" {
  var (sheet, v) = sheet_with_edge_sums()
  sheet.add_stay(v[1], medium)
  sheet.add_stay(v[0], weak)
  assignments = each([(v[3], 30), (v[2], 18)], [(v[2], 18), (v[3], 30)])
  expect sheet.set(assignments, strong, evaluate) and values_of(sheet, v) == [12, 6, 18, 30]
}

test "an edit hands back to the stay that it displaced, and not to an older equal" {
  var (sheet, v) = sheet_of([0, 0, 0, 0])
  sum(edit sheet, "total", v[0], v[1], v[2])
  older = sheet.add_stay(v[1], weak)
  newer = sheet.add_stay(v[2], weak)
  leave_older_stay_waiting(edit sheet, v)
  expect sheet.is_enforced(newer) and not sheet.is_enforced(older)

  sheet.end_edit(sheet.begin_edit([v[2]], strong), evaluate)
  expect sheet.is_enforced(newer) and not sheet.is_enforced(older)
}

test "a sum that's given twice is a cycle with itself, and with nothing else" {
  var (sheet, v) = sheet_of([10, 30, 0, 0])
  sheet.add_stay(v[3], weak)
  (first, _) = add_edge_sums(edit sheet, v, each(Strength.required, strong))
  before = copy sheet
  expect sum(edit sheet, "again", v[2], v[1], v[0]) fails Refusal.cycle([
    named("again"),
    named("box", first),
  ])
  expect sheet == before

  sheet.remove_relation(first, evaluate)
  expect sum(edit sheet, "again", v[2], v[1], v[0]) succeeds
}

test "a cycle names the stay that it depends on, and not the one that would give way" {
  var (sheet, v) = sheet_of([10, 30, 0, 0])
  stay = sheet.add_stay(v[1], medium)
  sheet.add_stay(v[0], weak)
  (first, second) = add_edge_sums(edit sheet, v)
  expect sheet.set([(v[3], 100)], strong, evaluate) fails Refusal.cycle([
    named("edit of d"),
    named("stay on b", stay),
    named("box", first),
    named("edges", second),
  ])

  sheet.remove_relation(stay, evaluate)
  expect sheet.set([(v[3], 100)], strong, evaluate) and values_of(sheet, v) == [10, 80, 90, 100]
}

test "a cycle names an open drag that it depends on" {
  var sheet = Sheet.new()
  v = [("left", 10), ("width", 30), ("right", 0), ("edges", 0)].map(((name, value)) => {
    sheet.add_variable(name, value)
  })

  sheet.add_stay(v[0], weak)
  (box, edges) = add_edge_sums(edit sheet, v)
  drag = sheet.begin_edit([v[1]], strong)
  expect sheet.set([(v[3], 100)], strong, evaluate) fails Refusal.cycle([
    named("edit of edges"),
    named("box", box),
    named("edges", edges),
    named("edit of width"),
  ])

  sheet.end_edit(drag, evaluate)
  expect sheet.set([(v[3], 100)], strong, evaluate) and values_of(sheet, v) == [10, 80, 90, 100]
}
