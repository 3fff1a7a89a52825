// Draws random calls for a world.

import random
import ./model { Rule, modulus, required_level }
import ./world { Call, World, variable_count }

// Each kind of call is drawn in proportion to its weight.
table Kind        | weight: Size {
  remove          | 3
  set             | 1
  begin           | 1
  update          | 2
  end             | 1
  add_stay        | 2
  add_relation    | 2
  remove_variable | 1
  remove_again    | 1
  use_ended_edit  | 1
  set_strength    | 3
}

const kinds: List<Kind> = Kind.all.flat_map(kind => List.filled(kind.weight, kind))
const most_open_edits = 2

// If the world has nothing for the kind that's drawn to act on, the call adds a relation with this
// name.
pub fn call(edit rng: random.Rng, world: World, name: Str) -> Call {
  var shuffled = List.filled_by(variable_count, i => i)
  rng.shuffle(edit shuffled)
  slots = shuffled[..1 + rng.below(3)]
  level = Int(rng.below(required_level + 1))
  values = List.filled_by(variable_count, _ => Int(rng.below(modulus)))
  grips = slots.map(slot => hold("edit of", slot, level))
  open = rng.choice(world.edits.keys())
  vacant = shuffled.first_where(slot => world.is_vacant(slot))
  unused = shuffled.first_where(slot => not world.rules().any(rule => rule.variables.has(slot)))
  maybe_removed = world.relations.keys() + world.removed_relations.last_items(1)
  match kinds[rng.below(kinds.size)] {
    :remove if rng.choice(world.relations.keys()) is some(relation) => :remove(relation)
    :set => :set(grips, values[..grips.size])
    :begin if world.edits.size < most_open_edits => :begin(grips)
    :update if open is some(handle) => :update(handle, values[..world.edits[handle].size])
    :end if open is some(handle) => :end(handle)
    :add_stay => :add(hold("stay on", slots[0], level))

    // A slot is refilled twice as often as one is emptied, or most calls would be refused.
    :remove_variable | :remove_again if vacant is some(slot) => :add_variable(slot, values[0])
    :remove_variable => :remove_variable(unused else slots[0])
    :remove_again if rng.choice(world.removed_relations) is some(relation) => :remove(relation)
    :use_ended_edit if rng.choice(world.ended_edits) is some(handle) => {
      if rng.below(2) == 0 { :update(handle, values[..grips.size]) } else { :end(handle) }
    }
    :set_strength if rng.choice(maybe_removed) is some(relation) => :set_strength(relation, level)
    else => {
      method_count = if rng.below(3) == 0 { 1 + rng.below(slots.size) } else { slots.size }
      :add(Rule { name, level, variables: slots, method_count, total: values[0] })
    }
  }
}

// Returns how many of a call's methods run before one fails, or most often none.
pub fn failure(edit rng: random.Rng) -> Int? {
  if rng.below(8) == 0 { Int(rng.below(3)) } else { none }
}

fn hold(prefix: Str, slot: Int, level: Int) -> Rule {
  Rule { name: "{prefix} {slot}", level, variables: [slot], method_count: 1, total: none }
}
