// Checks that one call does work in proportion to what it reaches. Each case needs under a tenth
// of the limit, and would go over it if its work grew with its size squared.

import deltablue { Refusal, Strength, System, Variable, strong, weak }
import random
import tasks

const size = 20_000
const limits = tasks.Limits { cpu: :total(20s) }

type Op = total | rest
type Sheet = System<Int, Op>

fn evaluate(op: Op, inputs: [Int]) -> Int {
  match op {
    :total => inputs.sum()
    :rest => inputs[0] - inputs[1..].sum()
  }
}

// Returns a new variable that's the sum of the parts and of what it reads.
fn add_sum(edit sheet: Sheet, parts: [Variable], reads: [Variable] = []) -> Variable {
  total = sheet.add_variable("total", 0)
  sheet.add_relation(
    "sum",
    :required,
    [(total, Op.total)] + parts.map(part => (part, Op.rest)),
    evaluate,
    reads,
  )
  total
}

// Adds up the parts one at a time, and returns the last total.
fn add_running_total(edit sheet: Sheet, parts: [Variable]) -> Variable {
  var total = parts[0]
  for part in parts[1..] { total = add_sum(edit sheet, [total, part]) }
  total
}

fn fill_in_a_column() -> Bool {
  var sheet = Sheet.new()
  parts = List.filled_by(size, _ => sheet.add_variable("part", 0))
  for part in parts { sheet.add_stay(part, weak) }
  total = add_running_total(edit sheet, parts)
  sheet.set(parts.map(part => (part, 1)), strong, evaluate) and sheet.value(total) == size
}

// Says a second time what the total's copy is, and returns whether that's refused as a cycle.
fn refuses_a_cycle(edit sheet: Sheet, total: Variable) -> Bool {
  tip = add_sum(edit sheet, [total])
  sheet.add_relation(
    "again",
    :required,
    [(total, :total), (tip, :total)],
    evaluate,
  ) catch Refusal.cycle(ring) {
    return ring.size == 2
  }

  false
}

// Each total only reads the one before it, and the first parts have the newest stays.
fn refuse_a_cycle_below_a_column() -> Bool {
  var sheet = Sheet.new()
  parts = List.filled_by(size, _ => sheet.add_variable("part", 0))
  for part in reverse parts { sheet.add_stay(part, weak) }
  var total = parts[0]
  for part in parts[1..] { total = add_sum(edit sheet, [part], reads: [total]) }
  refuses_a_cycle(edit sheet, total)
}

type Order = forward | backward | shuffled
type Field = left | right | edges

// A row of boxes, whose right edges are all added up.
data Scene {
  // Otherwise one relation has them all.
  has_running_total: Bool,
  // Otherwise the stays are all of one level.
  has_level_per_box: Bool,
  stay_order: Order,
  edit_order: Order,
  // What's edited in each box. Editing `edges` takes the second try for a cycle.
  fields: List<Field>,
}

fn Scene.draw(edit rng: random.Rng) -> Scene {
  choices: List<List<Field>> = [[:left], [:right], [:edges], [:left, :right]]
  Scene {
    has_running_total: rng.below(2) == 0,
    has_level_per_box: rng.below(2) == 0,
    stay_order: Order.all[rng.below(3)],
    edit_order: Order.all[rng.below(3)],
    fields: choices[rng.below(choices.size)],
  }
}

fn Order.indexes(self) -> List<Int> {
  var indexes = List.filled_by(size, i => Int(i)), rng = random.new(1)
  match self {
    :forward => {}
    :backward => indexes.reverse()
    :shuffled => rng.shuffle(edit indexes)
  }

  indexes
}

// Sets a field or two of every box at once, and then drags them all.
fn Scene.edit_every_box(self) -> Bool {
  var sheet = Sheet.new()
  lefts = List.filled_by(size, _ => sheet.add_variable("left", 0))
  widths = List.filled_by(size, _ => sheet.add_variable("width", 0))
  for rank, i in @stay_order.indexes() {
    strength = if @has_level_per_box { Strength.preferred(-rank) } else { weak }
    for variable in [widths[i], lefts[i]] { sheet.add_stay(variable, strength) }
  }

  rights = List.filled_by(size, i => add_sum(edit sheet, [lefts[i], widths[i]]))
  edges = List.filled_by(size, i => add_sum(edit sheet, [lefts[i], rights[i]]))
  total = if @has_running_total {
    add_running_total(edit sheet, rights)
  } else {
    add_sum(edit sheet, rights)
  }

  edited = @edit_order.indexes().flat_map(i => @fields.map(field => match field {
    :left => lefts[i]
    :right => rights[i]
    :edges => edges[i]
  }))

  is_set = sheet.set(edited.map(variable => (variable, 1)), strong, evaluate)
  drag = sheet.begin_edit(edited, strong)
  is_updated = sheet.update(drag, edited.map(_ => 2), evaluate)
  sheet.end_edit(drag, evaluate)
  is_set and is_updated and sheet.value(total) == 2 * size
}

data Failed { case: Text, reason: Text }

fn check<E: Copy>(case: Str, run: concurrent fn() -> Bool fails E) {
  is_right = tasks.isolated(limits, f: run) catch tasks.StopReport(report) {
    fail Failed { case, reason: "{report}" }
  }

  if not is_right { fail Failed { case, reason: "the answer is wrong" } }
}

fn main() {
  var rng = random.new(0)
  for _ in 0..16 {
    scene = Scene.draw(edit rng)
    check("edit every box of {scene}", () => scene.edit_every_box())
  }

  check("fill in a column that has a running total", fill_in_a_column)
  check("refuse a cycle below a column", refuse_a_cycle_below_a_column)
}
