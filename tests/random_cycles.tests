// Judges cycles in systems that are too large for the model, by adding the relations that they name
// to fresh variables.

import deltablue { Refusal, Strength, System, Variable }
import random

// The first `method_count` of its variables each have a method.
data Sketch { slots: List<Int>, method_count: Int }

fn Sketch.draw(edit rng: random.Rng, variable_count: Size) -> Sketch {
  var slots = List.filled_by(variable_count, i => i)
  rng.shuffle(edit slots)
  size = 1 + rng.below(4)
  Sketch {
    slots: slots[..size],
    method_count: if rng.below(3) == 0 { 1 + rng.below(size) } else { size },
  }
}

// A relation is named for its place in `sketches`.
data Board { system: System<Int, Int>, variables: List<Variable>, sketches: List<Sketch> = [] }

fn Board.new(variable_count: Size) -> Board {
  var system = System<Int, Int>.new()
  variables = List.filled_by(variable_count, _ => system.add_variable("variable", 0))
  Board { system, variables }
}

fn Board.add(edit self, sketch: Sketch, strength: Strength) {
  name = "{@sketches.size}"
  @sketches.push(sketch)
  variables = sketch.slots.map(slot => @variables[slot])
  methods = variables[..sketch.method_count].map(variable => (variable, 0))
  @system.add_relation(name, strength, methods, (_, _) => 0, variables[sketch.method_count..])
}

fn require_all(sketches: [Sketch], variable_count: Size) {
  var board = Board.new(variable_count)
  for sketch in sketches { board.add(sketch, :required) }
}

test "a cycle's relations are refused by themselves, and accepted without any one" (seed: u64) {
  var rng = random.new(seed)
  variable_count = Size(4 + rng.below(30))
  var board = Board.new(variable_count)
  for n in 0..2 * variable_count {
    strength = if rng.below(2) == 0 { Strength.required } else { :preferred(rng.below(3)) }
    board.add(Sketch.draw(edit rng, variable_count), strength) catch refusal {
      :cycle(involved) = refusal else continue
      expect involved[0].name == "{n}" and involved[0].relation is none
      named = involved.map(each => board.sketches[each.name.to_int() else panic("it's a number")])
      expect require_all(named, variable_count) fails Refusal.cycle(_)
      for i in 0..named.size {
        expect require_all(named[..i] + named[i + 1..], variable_count) succeeds
      }
    }
  }
}
