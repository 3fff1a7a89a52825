// Builds large systems of several shapes, checks their answers, and prints how long each part took.
// An argument sets the size.

import deltablue { Refusal, Strength, Variable, medium, strong, weak }
import ./common/columns { Column }
import ./common/sheets { Op, Sheet, evaluate }
import ./common/timing { timed }

fn sheet_of(size: Size) -> (Sheet, List<Variable>) {
  var sheet = Sheet.new()
  variables = List.filled_by(size, i => sheet.add_variable("v{i}", 0))
  (sheet, variables)
}

fn next(to: Variable, from: Variable) -> List<(Variable, Op)> {
  [(to, :plus(1)), (from, :plus(-1))]
}

// Each variable is one more than the one before it.
fn chain(size: Size) {
  var (sheet, v) = sheet_of(size + 1)
  timed("chain: build", () => {
    sheet.add_stay(v[0], weak)
    for i in 0..size {
      sheet.add_relation("link", :required, next(v[i + 1], v[i]), evaluate)
    }

    sheet.value(v[size]) == size
  })

  timed(
    "chain: set the far end",
    () => sheet.set([(v[size], 0)], strong, evaluate) and sheet.value(v[0]) == -size,
  )
  timed("chain: refuse a ring", () => {
    sheet.add_relation("ring", :required, next(v[0], v[size]), evaluate) catch Refusal.cycle(ring) {
      return ring.size == size + 1
    }

    false
  })

  drag = sheet.begin_edit([v[size]], strong)
  timed("chain: 100 updates", () => {
    for n in 1..=100 { _ = sheet.update(drag, [n], evaluate) }
    sheet.value(v[0]) == 100 - size
  })

  timed("chain: end the edit", () => {
    sheet.end_edit(drag, evaluate)
    sheet.value(v[size]) == 100
  })
}

// One variable is read by all the relations.
fn star(size: Size) {
  var (sheet, v) = sheet_of(size + 1)
  sheet.add_stay(v[0], medium)
  var spokes = List<deltablue.Relation>()
  timed("star: build", () => {
    for i in 1..=size {
      spokes.push(sheet.add_relation("spoke", :required, next(v[i], v[0]), evaluate))
    }

    sheet.value(v[size]) == 1
  })

  timed(
    "star: set a spoke",
    () => sheet.set([(v[1], 8)], strong, evaluate) and sheet.value(v[size]) == 8,
  )
  timed("star: remove everything", () => {
    for spoke in spokes { sheet.remove_relation(spoke, evaluate) }
    v[1..].all(variable => sheet.remove_variable(variable) == 8)
  })
}

// One relation has all the variables.
fn wide_sum(size: Size) {
  var (sheet, v) = sheet_of(size + 1)
  timed("wide sum: build, and set the total", () => {
    for variable in v[1..] { sheet.add_stay(variable, weak) }
    methods = List.filled_by(size + 1, i => (v[i], if i == 0 { Op.total } else { Op.rest }))
    sheet.add_relation("sum", :required, methods, evaluate)
    sheet.set([(v[0], 5)], strong, evaluate) and sheet.value(v[size]) == 5
  })
}

// Nothing is related, so no call should take longer for the system's size.
fn islands(size: Size) {
  var (sheet, v) = sheet_of(size)
  timed(
    "islands: set each one",
    () => v.all(variable => sheet.set([(variable, 1)], strong, evaluate)),
  )
  timed("islands: edit them all at once", () => {
    drag = sheet.begin_edit(v, strong)
    is_taken = sheet.update(drag, v.map(_ => 2), evaluate)
    sheet.end_edit(drag, evaluate)
    is_taken and sheet.value(v[0]) == 2
  })
}

// A running total, with a stay on each part, feeds a cycle that giving up none of them would break.
fn running_total(size: Size) {
  var (sheet, cells) = Column { size: size + 1, adding: :running }.build()
  timed("running total: refuse a cycle", () => columns.refuses_a_cycle_at(edit sheet, cells.total))
}

// A stay at the head of a chain holds back a preference at each link. It's changed to another level
// and back, first by removing it and adding it again.
fn padlock(size: Size) {
  var (sheet, v) = sheet_of(size + 1)
  var stay = sheet.add_stay(v[0], strong)
  for i in 0..size {
    sheet.add_relation("link", :required, next(v[i + 1], v[i]), evaluate)
    sheet.add_stay(v[i + 1], medium)
  }

  for (change, strength) in [("lock", Strength.required), ("yield", weak)] {
    timed("padlock: {change} by replacing", () => {
      for level in [strength, strong] {
        sheet.remove_relation(stay, evaluate)
        stay = sheet.add_stay(v[0], level)
      }

      sheet.is_enforced(stay)
    })

    timed("padlock: {change} by set_strength", () => {
      sheet.set_strength(stay, strength, evaluate)
      has_yielded = not sheet.is_enforced(stay)
      sheet.set_strength(stay, strong, evaluate)
      has_yielded == (strength == weak) and sheet.is_enforced(stay)
    })
  }
}

fn main() {
  size = if Env.args().first() is some(arg) {
    Size(arg.to_int() else panic("the size is a number"))
  } else {
    100_000
  }

  chain(size)
  star(size)
  wide_sum(size)
  islands(size)
  running_total(size)
  padlock(size)
}
