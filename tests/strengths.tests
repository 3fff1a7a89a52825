import deltablue { Refusal, medium, weak }
import ./arithmetic { Sheet, add_box, evaluate }

test "a strength reads as it was given, until its relation is removed" {
  var sheet = Sheet.new()
  box = add_box(edit sheet)
  expect box.relations.map(relation => sheet.strength(relation)) == [medium, weak, :required]
  sheet.remove_relation(box.relations[0], evaluate)
  expect sheet.strength(box.relations[0]) fails Refusal.unknown_relation
}
