// Checks that one call does work in proportion to what it reaches. Each case needs under a tenth
// of the limit, and would go over it if its work grew with its size squared.

import deltablue { Refusal, Strength, Variable, medium, strong, weak }
import random
import tasks
import ./common/sheets { Op, Sheet, add_sum, evaluate }
import ./common/timing { isolated }

const size = 20_000

// - at_once: one relation has all the parts.
// - running: each total adds a part to the one before, and can change either.
// - one_way: the same, but it only reads the one before.
type Adding = at_once | running | one_way

// Returns the total of all the parts.
fn add_up(edit sheet: Sheet, parts: [Variable], adding: Adding) -> Variable {
  if adding is :at_once { return add_sum(edit sheet, parts) }
  var total = parts[0]
  for part in parts[1..] {
    total = if adding is :running {
      add_sum(edit sheet, [total, part])
    } else {
      add_sum(edit sheet, [part], reads: [total])
    }
  }

  total
}

// Returns some parts, each with a stay, and their total.
fn add_column(edit sheet: Sheet, adding: Adding, stay_order: Order) -> (List<Variable>, Variable) {
  parts = List.filled_by(size, _ => sheet.add_variable("part", 0))
  for i in stay_order.indexes() { sheet.add_stay(parts[i], weak) }
  total = add_up(edit sheet, parts, adding)
  (parts, total)
}

fn fill_in_a_column(adding: Adding, stay_order: Order) -> Bool {
  var sheet = Sheet.new()
  (parts, total) = add_column(edit sheet, adding, stay_order)
  sheet.set(parts.map(part => (part, 1)), strong, evaluate) and sheet.value(total) == size
}

// The total's stay comes back first, and then each part's takes its variable from the sum in turn.
fn drag_a_column_with_a_fixed_total() -> Bool {
  var sheet = Sheet.new()
  parts = List.filled_by(5 * size, _ => sheet.add_variable("part", 1))
  total = sheet.add_variable("total", parts.size)
  stays = parts.map(part => sheet.add_stay(part, weak))
  lock = sheet.add_stay(total, medium)
  methods = [(total, Op.total)] + parts.map(part => (part, Op.rest))
  sheet.add_relation("sum", :required, methods, evaluate)

  drag = sheet.begin_edit(parts, strong)
  is_updated = sheet.update(drag, parts.map(_ => 2), evaluate)
  sheet.end_edit(drag, evaluate)
  is_updated
    and parts.all(part => sheet.value(part) == 2)
    and sheet.value(total) == 2 * parts.size
    and sheet.is_enforced(lock)
    and stays.filter(stay => not sheet.is_enforced(stay)) == stays.last_items(1)
}

// Says twice that a variable equals the total. Giving up no stay would break that cycle.
fn refuse_a_cycle_below_a_column(adding: Adding, stay_order: Order) -> Bool {
  var sheet = Sheet.new()
  (_, total) = add_column(edit sheet, adding, stay_order)
  tip = add_sum(edit sheet, [total])
  methods = [(total, Op.total), (tip, Op.total)]
  sheet.add_relation("again", :required, methods, evaluate) catch Refusal.cycle(ring) {
    return ring.size == 2
  }

  false
}

// How each variable of a ring follows from the one before it.
// - equal: either can be computed from the other.
// - copied: only the later one can.
// - spaced: there's a gap between them, which a required stay holds.
// - forked: there are two ways from one to the other, and a cycle needs only one.
type Link = equal | copied | spaced | forked

// Returns the next variable, and how many of the link's relations a cycle needs.
fn add_link(edit sheet: Sheet, from: Variable, link: Link) -> (Variable, Int) {
  match link {
    :equal => (add_sum(edit sheet, [from]), 1)
    :copied => (add_sum(edit sheet, [], reads: [from]), 1)
    :spaced => {
      gap = sheet.add_variable("gap", 0)
      sheet.add_stay(gap, :required)
      (add_sum(edit sheet, [from, gap]), 2)
    }
    :forked => {
      ways = List.filled_by(2, _ => add_sum(edit sheet, [], reads: [from]))
      (add_sum(edit sheet, [], reads: ways), 2)
    }
  }
}

fn refuse_a_ring(link: Link) -> Bool {
  var sheet = Sheet.new()
  first = sheet.add_variable("first", 0)
  var last = first, count = 1
  for _ in 1..5 * size {
    (next, needed) = add_link(edit sheet, last, link)
    last = next
    count += needed
  }

  methods = [(first, Op.total), (last, Op.total)]
  sheet.add_relation("ring", :required, methods, evaluate) catch Refusal.cycle(ring) {
    return ring.size == count
  }

  false
}

// A stay on the total displaces one on a part, which comes back when it's lowered.
fn lower_a_stay_on_a_column(adding: Adding, stay_order: Order, strength: Strength) -> Bool {
  var sheet = Sheet.new()
  (parts, total) = add_column(edit sheet, adding, stay_order)
  for part in parts { sheet.add_stay(part, :preferred(50)) }
  stay = sheet.add_stay(total, strong)
  sheet.set_strength(stay, strength, evaluate)
  not sheet.is_enforced(stay)
}

// Each spoke's stay is changed in turn, and reaches none of the others.
fn lock_each_spoke() -> Bool {
  var sheet = Sheet.new()
  hub = sheet.add_variable("hub", 0)
  tips = List.filled_by(5 * size, _ => sheet.add_variable("tip", 0))
  stays = tips.map(tip => sheet.add_stay(tip, weak))
  for tip in tips { _ = add_sum(edit sheet, [tip], reads: [hub]) }
  sheet.set_history_limit(stays.size)
  for stay in stays { sheet.set_strength(stay, :required, evaluate) }
  is_locked = stays.all(stay => sheet.strength(stay) == :required)
  for _ in stays { sheet.undo() }
  is_locked and stays.all(stay => sheet.strength(stay) == weak)
}

type Order = forward | backward | shuffled
type Field = left | right | edges

// A row of boxes, whose right edges are all added up.
data Scene {
  adding: Adding,
  // Otherwise the stays are all of one level.
  has_level_per_box: Bool,
  stay_order: Order,
  edit_order: Order,
  // What's edited in each box. Editing `edges` takes the second try for a cycle.
  fields: List<Field>,
}

fn Scene.draw(edit rng: random.Rng) -> Scene {
  choices: List<List<Field>> = [[:left], [:right], [:edges], [:left, :right]]
  Scene {
    adding: Adding.all[rng.below(3)],
    has_level_per_box: rng.below(2) == 0,
    stay_order: Order.all[rng.below(3)],
    edit_order: Order.all[rng.below(3)],
    fields: choices[rng.below(choices.size)],
  }
}

fn Order.indexes(self, count: Size = size) -> List<Int> {
  var indexes = List.filled_by(count, i => Int(i)), rng = random.new(1)
  match self {
    :forward => {}
    :backward => indexes.reverse()
    :shuffled => rng.shuffle(edit indexes)
  }

  indexes
}

// Sets a field or two of every box at once, and then drags them all.
fn Scene.edit_every_box(self) -> Bool {
  var sheet = Sheet.new()
  lefts = List.filled_by(size, _ => sheet.add_variable("left", 0))
  widths = List.filled_by(size, _ => sheet.add_variable("width", 0))
  for rank, i in @stay_order.indexes() {
    strength = if @has_level_per_box { Strength.preferred(-rank) } else { weak }
    for variable in [widths[i], lefts[i]] { sheet.add_stay(variable, strength) }
  }

  rights = List.filled_by(size, i => add_sum(edit sheet, [lefts[i], widths[i]]))
  edges = List.filled_by(size, i => add_sum(edit sheet, [lefts[i], rights[i]]))
  total = add_up(edit sheet, rights, @adding)
  edited = @edit_order.indexes().flat_map(i => @fields.map(field => match field {
    :left => lefts[i]
    :right => rights[i]
    :edges => edges[i]
  }))

  is_set = sheet.set(edited.map(variable => (variable, 1)), strong, evaluate)
  drag = sheet.begin_edit(edited, strong)
  is_updated = sheet.update(drag, edited.map(_ => 2), evaluate)
  sheet.end_edit(drag, evaluate)
  is_set and is_updated and sheet.value(total) == 2 * size
}

// Each x is the origin plus an offset, and only the origin has no stay.
fn move_a_group(order: Order) -> Bool {
  var sheet = Sheet.new()
  origin = sheet.add_variable("origin", 0)
  offsets = List.filled_by(5 * size, i => sheet.add_variable("offset", i))
  for offset in offsets { sheet.add_stay(offset, weak) }
  xs = offsets.map(offset => add_sum(edit sheet, [origin, offset]))
  sheet.set(order.indexes(xs.size).map(i => (xs[i], i + 5)), strong, evaluate)
    and sheet.value(origin) == 5
    and offsets.map(offset => sheet.value(offset)) == Order.forward.indexes(xs.size)
}

// What a group's shapes have in common.
// - origin_and_margin: they can compute the origin, and only read the margin.
// - nested_origin: their origin is itself a sum.
// - either_origin: every other shape has one, and the rest have another.
type Sharing = one_origin | origin_and_margin | nested_origin | either_origin

// Shapes that each have an offset with a stay, and can all compute an origin.
data Group {
  sharing: Sharing,
  has_stays_on_origins: Bool,
  has_level_per_shape: Bool,
  edit_order: Order,
}

// Sets every shape at once, and then drags them all.
fn Group.move(self) -> Bool {
  var sheet = Sheet.new()
  origins = List.filled_by(2, _ => sheet.add_variable("origin", 0))
  if @has_stays_on_origins {
    for origin in origins { sheet.add_stay(origin, :preferred(-2 * size)) }
  }

  nested = add_sum(edit sheet, origins)
  offsets = List.filled_by(2 * size, _ => sheet.add_variable("offset", 0))
  for rank, offset in offsets {
    sheet.add_stay(offset, if @has_level_per_shape { :preferred(-rank) } else { weak })
  }

  xs = List.filled_by(offsets.size, i => match @sharing {
    :one_origin => add_sum(edit sheet, [origins[0], offsets[i]])
    :origin_and_margin => add_sum(edit sheet, [origins[0], offsets[i]], reads: [origins[1]])
    :nested_origin => add_sum(edit sheet, [nested, offsets[i]])
    :either_origin => add_sum(edit sheet, [origins[i % 2], offsets[i]])
  })

  edited = @edit_order.indexes(xs.size).map(i => xs[i])
  is_set = sheet.set(edited.map(x => (x, 1)), strong, evaluate)
  drag = sheet.begin_edit(edited, strong)
  is_updated = sheet.update(drag, edited.map(_ => 2), evaluate)
  sheet.end_edit(drag, evaluate)
  is_set and is_updated and offsets.all(offset => sheet.value(offset) == 0)
}

// What holds a column's total, so that its sum has to compute one part after another.
// - edit_too: it's edited too, and is listed first.
type Holder = stay | lock | edit_too

data Column {
  holder: Holder,
  // Each part may be a copy of a field, which then has the stay and is edited.
  has_fields: Bool,
  has_level_per_part: Bool,
  stay_order: Order?,
  edit_order: Order,
}

// Sets all the parts but the last at once, and then drags them.
fn Column.fill_in(self) -> Bool {
  var sheet = Sheet.new()
  fields = List.filled_by(2 * size, _ => sheet.add_variable("field", 0))
  if @stay_order is some(order) {
    for rank, i in order.indexes(fields.size) {
      sheet.add_stay(fields[i], if @has_level_per_part { :preferred(-rank) } else { weak })
    }
  }

  parts = fields.map(field => if @has_fields { add_sum(edit sheet, [field]) } else { field })
  total = add_sum(edit sheet, parts)
  var edited = @edit_order.indexes(fields.size).map(i => fields[i])
  last = edited.pop() else panic("a column has parts")
  match @holder {
    :stay => _ = sheet.add_stay(total, medium)
    :lock => _ = sheet.add_stay(total, :required)
    :edit_too => edited.insert(0, total)
  }

  is_set = sheet.set(edited.map(variable => (variable, 1)), strong, evaluate)
  drag = sheet.begin_edit(edited, strong)
  is_updated = sheet.update(drag, edited.map(_ => 2), evaluate)
  sheet.end_edit(drag, evaluate)
  is_set and is_updated and sheet.value(last) == sheet.value(total) - 2 * (fields.size - 1)
}

fn check<E: Copy>(case: Str, run: concurrent fn() -> Bool fails E) {
  isolated(case, tasks.Limits { cpu: :total(20s) }, run)
}

fn main() {
  for adding in Adding.all {
    for order in Order.all {
      column = "a column that's added {adding}, with its stays {order}"
      check("fill in {column}", () => fill_in_a_column(adding, order))
      check("refuse a cycle below {column}", () => refuse_a_cycle_below_a_column(adding, order))
      for strength in [weak, :preferred(0)] {
        check("lower a stay on {column}", () => lower_a_stay_on_a_column(adding, order, strength))
      }
    }
  }

  for link in Link.all {
    check("refuse a ring of {link} links", () => refuse_a_ring(link))
  }

  for order in Order.all {
    check("move a group that's listed {order}", () => move_a_group(order))
  }

  check("drag a column with a fixed total", drag_a_column_with_a_fixed_total)
  check("lock each spoke of a star", lock_each_spoke)

  var rng = random.new(0)
  for _ in 0..16 {
    scene = Scene.draw(edit rng)
    check("edit every box of {scene}", () => scene.edit_every_box())
  }

  for sharing in Sharing.all {
    for edit_order in Order.all {
      group = Group {
        sharing,
        has_stays_on_origins: rng.below(2) == 0,
        has_level_per_shape: rng.below(2) == 0,
        edit_order,
      }

      check("move {group}", () => group.move())
    }
  }

  for stay_order in [none, some(Order.forward), some(Order.backward)] {
    for edit_order in Order.all {
      column = Column {
        holder: Holder.all[rng.below(3)],
        has_fields: rng.below(2) == 0,
        has_level_per_part: rng.below(2) == 0,
        stay_order,
        edit_order,
      }

      check("fill in {column}", () => column.fill_in())
    }
  }
}
