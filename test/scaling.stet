// Checks that one call does work in proportion to what it reaches. Each case needs under a tenth
// of the limit, and would go over it if its work grew with its size squared.

import deltablue { Refusal, Strength, Variable, medium, strong, weak }
import random
import tasks
import ./common/columns { Adding, Column, Order, add_up }
import ./common/sheets { Op, Sheet, add_sum, evaluate }
import ./common/timing { isolated }

const size = 20_000

type Gesture = set | drag

// Adds 1 to all the variables at once, by each gesture in turn. Returns whether they all took it.
fn nudge(edit sheet: Sheet, variables: [Variable], gestures: [Gesture] = [:set, :drag]) -> Bool {
  for gesture in gestures {
    nudged = variables.map(variable => (variable, sheet.value(variable) + 1))
    is_taken = match gesture {
      :set => sheet.set(nudged, strong, evaluate)
      :drag => {
        drag = sheet.begin_edit(variables, strong)
        is_updated = sheet.update(drag, nudged.map(pair => pair.1), evaluate)
        sheet.end_edit(drag, evaluate)
        is_updated
      }
    }

    if not is_taken { return false }
  }

  true
}

fn fill_in(column: Column) -> Bool {
  var (sheet, cells) = column.build()
  nudge(edit sheet, cells.fields, [:set]) and sheet.value(cells.total) == column.size
}

// What holds a column's total, so that its sum has to compute one part after another.
// - edit_too: it's edited too, and is listed first.
type Holder = stay | lock | edit_too

// Edits all the fields but the last, which has to make up the difference.
fn fill_in_with_a_held_total(column: Column, holder: Holder, edit_order: Order) -> Bool {
  var (sheet, cells) = column.build()
  var edited = edit_order.indexes(column.size).map(i => cells.fields[i])
  last = edited.pop() else panic("a column has parts")
  match holder {
    :stay => _ = sheet.add_stay(cells.total, medium)
    :lock => _ = sheet.add_stay(cells.total, :required)
    :edit_too => edited.insert(0, cells.total)
  }

  nudge(edit sheet, edited)
    and sheet.value(last) == sheet.value(cells.total) - 2 * (column.size - 1)
}

// The total's stay comes back first, and then each part's takes its variable from the sum in turn.
fn drag_with_a_stay_on_the_total(column: Column) -> Bool {
  var (sheet, cells) = column.build()
  total_stay = sheet.add_stay(cells.total, medium)
  nudge(edit sheet, cells.fields, [:drag])
    and cells.fields.all(field => sheet.value(field) == 1)
    and sheet.value(cells.total) == column.size
    and sheet.is_enforced(total_stay)
    and cells.stays.filter(stay => not sheet.is_enforced(stay)) == cells.stays.last_items(1)
}

fn refuse_a_cycle_below(column: Column) -> Bool {
  var (sheet, cells) = column.build()
  columns.refuses_a_cycle_at(edit sheet, cells.total)
}

// A stay on the total displaces one on a part, which comes back when it's lowered.
fn lower_a_stay_on(column: Column, strength: Strength) -> Bool {
  var (sheet, cells) = column.build()
  for field in cells.fields { sheet.add_stay(field, :preferred(50)) }
  stay = sheet.add_stay(cells.total, strong)
  sheet.set_strength(stay, strength, evaluate)
  not sheet.is_enforced(stay)
}

// How each variable of a ring follows from the one before it.
// - equal: either can be computed from the other.
// - copied: only the later one can.
// - spaced: there's a gap between them, which a required stay holds.
// - forked: there are two ways from one to the other, and a cycle needs only one.
type Link = equal | copied | spaced | forked

// Returns the next variable, and how many of the link's relations a cycle needs.
fn add_link(edit sheet: Sheet, from: Variable, link: Link) -> (Variable, Int) {
  match link {
    :equal => (add_sum(edit sheet, [from]), 1)
    :copied => (add_sum(edit sheet, [], reads: [from]), 1)
    :spaced => {
      gap = sheet.add_variable("gap", 0)
      sheet.add_stay(gap, :required)
      (add_sum(edit sheet, [from, gap]), 2)
    }
    :forked => {
      ways = List.filled_by(2, _ => add_sum(edit sheet, [], reads: [from]))
      (add_sum(edit sheet, [], reads: ways), 2)
    }
  }
}

fn refuse_a_ring(link: Link) -> Bool {
  var sheet = Sheet.new()
  first = sheet.add_variable("first", 0)
  var last = first, count = 1
  for _ in 1..5 * size {
    (next, needed) = add_link(edit sheet, last, link)
    last = next
    count += needed
  }

  methods = [(first, Op.total), (last, Op.total)]
  sheet.add_relation("ring", :required, methods, evaluate) catch Refusal.cycle(ring) {
    return ring.size == count
  }

  false
}

// Each spoke's stay is changed in turn, and reaches none of the others.
fn lock_each_spoke() -> Bool {
  var sheet = Sheet.new()
  hub = sheet.add_variable("hub", 0)
  tips = List.filled_by(5 * size, _ => sheet.add_variable("tip", 0))
  stays = tips.map(tip => sheet.add_stay(tip, weak))
  for tip in tips { _ = add_sum(edit sheet, [tip], reads: [hub]) }
  sheet.set_history_limit(stays.size)
  for stay in stays { sheet.set_strength(stay, :required, evaluate) }
  is_locked = stays.all(stay => sheet.strength(stay) == :required)
  for _ in stays { sheet.undo() }
  is_locked and stays.all(stay => sheet.strength(stay) == weak)
}

type Field = left | right | edges

// A row of boxes, whose right edges are all added up.
data Scene {
  adding: Adding,
  // Otherwise the stays are all of one level.
  has_level_per_box: Bool,
  stay_order: Order,
  edit_order: Order,
  // What's edited in each box. Editing `edges` takes the second try for a cycle.
  fields: List<Field>,
}

fn Scene.draw(edit rng: random.Rng) -> Scene {
  choices: List<List<Field>> = [[:left], [:right], [:edges], [:left, :right]]
  Scene {
    adding: Adding.all[rng.below(3)],
    has_level_per_box: rng.below(2) == 0,
    stay_order: Order.all[rng.below(3)],
    edit_order: Order.all[rng.below(3)],
    fields: choices[rng.below(choices.size)],
  }
}

// Sets a field or two of every box at once, and then drags them all.
fn Scene.edit_every_box(self) -> Bool {
  var sheet = Sheet.new()
  lefts = List.filled_by(size, _ => sheet.add_variable("left", 0))
  widths = List.filled_by(size, _ => sheet.add_variable("width", 0))
  for place, i in @stay_order.indexes(size) {
    strength = if @has_level_per_box { Strength.preferred(-place) } else { weak }
    for variable in [widths[i], lefts[i]] { sheet.add_stay(variable, strength) }
  }

  rights = List.filled_by(size, i => add_sum(edit sheet, [lefts[i], widths[i]]))
  edges = List.filled_by(size, i => add_sum(edit sheet, [lefts[i], rights[i]]))
  total = add_up(edit sheet, rights, @adding)
  edited = @edit_order.indexes(size).flat_map(i => @fields.map(field => match field {
    :left => lefts[i]
    :right => rights[i]
    :edges => edges[i]
  }))

  nudge(edit sheet, edited) and sheet.value(total) == 2 * size
}

// What a group's shapes have in common.
// - origin_and_margin: they can compute the origin, and only read the margin.
// - nested_origin: their origin is itself a sum.
// - either_origin: every other shape has one, and the rest have another.
type Sharing = one_origin | origin_and_margin | nested_origin | either_origin

// Shapes that each have an offset with a stay, and can all compute an origin.
data Group {
  size: Size,
  sharing: Sharing = :one_origin,
  has_stays_on_origins: Bool = false,
  has_level_per_shape: Bool = false,
  edit_order: Order,
}

// Edits every shape at once, which has to move the origins and leave the offsets alone.
fn Group.move(self, gestures: [Gesture]) -> Bool {
  var sheet = Sheet.new()
  origins = List.filled_by(2, _ => sheet.add_variable("origin", 0))
  if @has_stays_on_origins {
    for origin in origins { sheet.add_stay(origin, :preferred(-@size)) }
  }

  nested = add_sum(edit sheet, origins)
  offsets = List.filled_by(@size, i => sheet.add_variable("offset", i))
  for i, offset in offsets {
    sheet.add_stay(offset, if @has_level_per_shape { :preferred(-i) } else { weak })
  }

  anchors = List.filled_by(@size, i => match @sharing {
    :one_origin | :origin_and_margin => origins[0]
    :nested_origin => nested
    :either_origin => origins[i % 2]
  })

  margins = origins.last_items(if @sharing is :origin_and_margin { 1 } else { 0 })
  xs = List.filled_by(@size, i => add_sum(edit sheet, [anchors[i], offsets[i]], reads: margins))
  nudge(edit sheet, @edit_order.indexes(@size).map(i => xs[i]), gestures)
    and anchors.all(anchor => sheet.value(anchor) == gestures.size)
    and offsets.map(offset => sheet.value(offset)) == Order.forward.indexes(@size)
}

fn check<E: Copy>(case: Str, run: concurrent fn() -> Bool fails E) {
  isolated(case, tasks.Limits { cpu: :total(20s) }, run)
}

fn check_columns() {
  for adding in Adding.all {
    for stay_order in Order.all {
      column = Column { size, adding, stay_order }
      check("fill in {column}", () => fill_in(column))
      check("refuse a cycle below {column}", () => refuse_a_cycle_below(column))
      for strength in [weak, :preferred(0)] {
        check("lower a stay to {strength} on {column}", () => lower_a_stay_on(column, strength))
      }
    }
  }

  long = Column { size: 5 * size }
  check("drag {long} with a stay on its total", () => drag_with_a_stay_on_the_total(long))
}

fn check_groups(edit rng: random.Rng) {
  for edit_order in Order.all {
    group = Group { size: 5 * size, edit_order }
    check("set {group}", () => group.move([:set]))
  }

  for sharing in Sharing.all {
    for edit_order in Order.all {
      group = Group {
        size: 2 * size,
        sharing,
        has_stays_on_origins: rng.below(2) == 0,
        has_level_per_shape: rng.below(2) == 0,
        edit_order,
      }

      check("set and drag {group}", () => group.move([:set, :drag]))
    }
  }
}

fn check_held_totals(edit rng: random.Rng) {
  for stay_order in [none, some(Order.forward), some(Order.backward)] {
    for edit_order in Order.all {
      holder = Holder.all[rng.below(3)]
      column = Column {
        size: 2 * size,
        has_copies: rng.below(2) == 0,
        has_level_per_field: rng.below(2) == 0,
        stay_order,
      }

      case = "fill in {column} {edit_order}, with its total held by {holder}"
      check(case, () => fill_in_with_a_held_total(column, holder, edit_order))
    }
  }
}

fn main() {
  check_columns()
  for link in Link.all {
    check("refuse a ring of {link} links", () => refuse_a_ring(link))
  }

  check("lock each spoke of a star", lock_each_spoke)

  var rng = random.new(0)
  for _ in 0..16 {
    scene = Scene.draw(edit rng)
    check("edit every box of {scene}", () => scene.edit_every_box())
  }

  check_groups(edit rng)
  check_held_totals(edit rng)
}
