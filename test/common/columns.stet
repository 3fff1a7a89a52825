// Columns of numbers with a total.

import deltablue { Refusal, Relation, Strength, Variable, weak }
import random
import ./sheets { Op, Sheet, add_sum, evaluate }

pub type Order = forward | backward | shuffled

pub fn Order.indexes(self, count: Size) -> List<Int> {
  var indexes = List.filled_by(count, i => Int(i)), rng = random.new(1)
  match self {
    :forward => {}
    :backward => indexes.reverse()
    :shuffled => rng.shuffle(edit indexes)
  }

  indexes
}

// - at_once: one relation has all the parts.
// - running: each total adds a part to the one before, and can change either.
// - one_way: the same, but it only reads the one before.
pub type Adding = at_once | running | one_way

// Returns the total of all the parts.
pub fn add_up(edit sheet: Sheet, parts: [Variable], adding: Adding) -> Variable {
  if adding is :at_once { return add_sum(edit sheet, parts) }
  var total = parts[0]
  for part in parts[1..] {
    total = if adding is :running {
      add_sum(edit sheet, [total, part])
    } else {
      add_sum(edit sheet, [part], reads: [total])
    }
  }

  total
}

pub data Column {
  size: Size,
  adding: Adding = :at_once,
  // Whether what's added up is a copy of each field, and not the field itself.
  has_copies: Bool = false,
  // The order in which the fields get their stays, if they have any.
  stay_order: Order? = :forward,
  // Otherwise the stays are all weak.
  has_level_per_field: Bool = false,
}

// The stays are in the order that they were added.
pub data Cells { fields: List<Variable>, stays: List<Relation>, total: Variable }

// Every cell reads 0.
pub fn Column.build(self) -> (Sheet, Cells) {
  var sheet = Sheet.new(), stays = List<Relation>()
  fields = List.filled_by(@size, _ => sheet.add_variable("field", 0))
  if @stay_order is some(order) {
    for place, i in order.indexes(@size) {
      strength = if @has_level_per_field { Strength.preferred(-place) } else { weak }
      stays.push(sheet.add_stay(fields[i], strength))
    }
  }

  parts = fields.map(field => if @has_copies { add_sum(edit sheet, [field]) } else { field })
  total = add_up(edit sheet, parts, @adding)
  (sheet, Cells { fields, stays, total })
}

// Says twice that a variable equals a total. Giving up no stay above it would break that cycle.
pub fn refuses_a_cycle_at(edit sheet: Sheet, total: Variable) -> Bool {
  tip = add_sum(edit sheet, [total])
  methods = [(total, Op.total), (tip, Op.total)]
  sheet.add_relation("again", :required, methods, evaluate) catch Refusal.cycle(ring) {
    return ring.size == 2
  }

  false
}
