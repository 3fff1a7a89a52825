// The systems that several examples start from.

import deltablue { Relation, Strength, Variable, medium, weak }
import ./arithmetic { Op, Sheet, evaluate, offset, sheet_of, sum, values_of }

// A box that would rather move than stretch. It reads 10, 30, 40.
pub data Shape {
  left: Variable,
  width: Variable,
  right: Variable,
  width_stay: Relation,
  left_stay: Relation,
  link: Relation,
}

pub fn sheet_with_box(history_limit: Size = 0) -> (Sheet, Shape) {
  var sheet = Sheet.new()
  left = sheet.add_variable("left", 10)
  width = sheet.add_variable("width", 30)
  right = sheet.add_variable("right", 0)
  width_stay = sheet.add_stay(width, medium)
  left_stay = sheet.add_stay(left, weak)
  link = sum(edit sheet, "right = left + width", right, left, width)
  sheet.set_history_limit(history_limit)
  (sheet, Shape { left, width, right, width_stay, left_stay, link })
}

pub fn Shape.values(self, sheet: Sheet) -> List<Int> { values_of(sheet, [@left, @width, @right]) }

pub fn Shape.relations(self) -> List<Relation> { [@width_stay, @left_stay, @link] }

// The variables are a box's left, width and right, and the sum of its edges. Both sums have the
// left and the right, so an edit of the edges leads to a cycle unless the width can change.
pub fn add_edge_sums(
  edit sheet: Sheet,
  v: [Variable],
  box_strength: Strength = :required,
) -> ignorable (Relation, Relation) {
  box = sum(edit sheet, "box", v[2], v[0], v[1], box_strength)
  (box, sum(edit sheet, "edges", v[3], v[0], v[2]))
}

// Those sums with no stays. The variables read 10, 4, 14, 24.
pub fn sheet_with_edge_sums() -> (Sheet, List<Variable>) {
  var (sheet, v) = sheet_of([10, 4, 0, 0])
  add_edge_sums(edit sheet, v)
  (sheet, v)
}

// a = b / c, whose one method fails if c is 0.
pub fn add_ratio(edit sheet: Sheet, v: [Variable]) -> ignorable Relation {
  sheet.add_relation("ratio", :required, [(v[0], :divide)], evaluate, reads: v[1..])
}

// That ratio with no stays. The variables read 3, 12, 4.
pub fn sheet_with_ratio() -> (Sheet, List<Variable>, Relation) {
  var (sheet, v) = sheet_of([0, 12, 4])
  ratio = add_ratio(edit sheet, v)
  (sheet, v, ratio)
}

// Given a = b + c, a stay on b and a newer equal one on c, this leaves the older waiting. It
// computes a from d, and d from c, so that giving up the newer would make a cycle, and then parts d
// from c. If `can_compute_d`, a stay on d goes on competing with the other two.
pub fn leave_older_stay_waiting(edit sheet: Sheet, v: [Variable], can_compute_d: Bool = false) {
  link = sheet.add_relation("link", :required, [(v[3], Op.plus(0))], evaluate, reads: [v[2]])
  if can_compute_d {
    offset(edit sheet, "back", v[0], v[3], 0)
  } else {
    sheet.add_relation("back", :required, [(v[0], Op.plus(0))], evaluate, reads: [v[3]])
  }

  sheet.remove_relation(link, evaluate)
}
