// A generic function is proved for the types and closures that it's given, so this file makes each
// call with methods that could be anything, and can fail. The package's users can't import it.

import ./deltablue { Edit, Refusal, Relation, Strength, System, Variable }
import ./history { Jump }

// A method's answer for each list of inputs. It fails on any that's left out.
pub type Table = Map<List<Int>, Int>
pub data Broken {}

pub type Call =
  | add_variable(Int)
  | remove_variable(Variable)
  | add(Strength, List<(Variable, Table)>, List<Variable>)
  | add_stay(Variable, Strength)
  | remove(Relation)
  | set_strength(Relation, Strength)
  | set(List<(Variable, Int)>, Strength)
  | begin(List<Variable>, Strength)
  | update(Edit, List<Int>)
  | end(Edit)

pub type Command = call(Call) | begin_step | keep_step | set_history_limit(Size) | jump(Jump)

fn look_up(answers: Table, inputs: [Int]) -> Int { answers.get(inputs) else fail Broken {} }

pub fn start() -> System<Int, Table> {
  claim result.always_holds_by(look_up)

  System.new()
}

fn make<E>(edit system: System<Int, Table>, call: Call, evaluate: fn(Table, [Int]) -> Int fails E)
    fails Refusal | E {
  claim if fails { identical(system, old system) }
  claim if (old system).holds_by(evaluate) { system.holds_by(evaluate) }
  claim system.has_recorded(old system)

  match call {
    :add_variable(value) => _ = system.add_variable("variable", value)
    :remove_variable(variable) => system.remove_variable(variable)
    :add(strength, methods, reads) =>
      system.add_relation("relation", strength, methods, evaluate, reads)
    :add_stay(variable, strength) => system.add_stay(variable, strength)
    :remove(relation) => system.remove_relation(relation, evaluate)
    :set_strength(relation, strength) => system.set_strength(relation, strength, evaluate)
    :set(assignments, strength) => _ = system.set(assignments, strength, evaluate)
    :begin(variables, strength) => _ = system.begin_edit(variables, strength)
    :update(handle, values) => _ = system.update(handle, values, evaluate)
    :end(handle) => system.end_edit(handle, evaluate)
  }

  proof if (old system).holds_by(evaluate) and system.is_undisturbed_since(old system) {
    deltablue.still_holds_by(old system, system, evaluate)
  }
}

pub fn obey(edit system: System<Int, Table>, command: Command) {
  claim if fails { identical(system, old system) }

  // So from the start, after any calls and steps, each relation that's enforced holds.
  claim if (old system).always_holds_by(look_up) { system.always_holds_by(look_up) }

  match command {
    :call(call) => make(edit system, call, look_up)
    :begin_step => system.begin_step("step")
    :keep_step => system.keep_step()
    :set_history_limit(limit) => system.set_history_limit(limit)
    :jump(jump) => {
      match jump {
        :cancel => system.cancel_step()
        :undo => system.undo()
        :redo => system.redo()
      }

      proof if (old system).always_holds_by(look_up) {
        deltablue.holds_again(old system, system, jump, look_up)
      }
    }
  }
}

// Opens a step and makes any calls in it, whether or not they fail.
fn work(edit system: System<Int, Table>, calls: [Call]) {
  claim identical(system.timeline(), (old system).timeline().beginning((old system).snapshot()))

  system.begin_step("step")
  for call in calls {
    make(edit system, call, look_up) catch _ {}
  }
}

// A cancel takes back the whole step, and leaves the history as it was.
pub fn cancel(edit system: System<Int, Table>, calls: [Call]) {
  claim succeeds and system.snapshot().restores((old system).snapshot())
  claim identical(system.timeline(), (old system).timeline())

  work(edit system, calls)
  system.cancel_step()
}

// If a step changed anything, an undo takes it all back, and a redo brings it all back.
pub fn undo_and_redo(edit system: System<Int, Table>, calls: [Call]) -> ProofOnly<Bool> {
  proved require system.timeline().open.is_empty(), system.timeline().limit > 0
  claim succeeds and result

  spec before = system.snapshot()
  work(edit system, calls)
  spec after = system.snapshot()
  system.keep_step()
  _ = system.undo() catch _ { return proof_only(after.restores(before)) }
  spec undone = system.snapshot()
  system.redo()
  proof_only(
    after.restores(before) or (undone.restores(before) and system.snapshot().restores(after))
  )
}

// A user who has claims proves ours again, for their own methods, so these two have `make` proved
// for other kinds. Unlike a table, a method may panic.
fn add_two(_answers: Table, inputs: [Int]) -> Int { inputs[0] + inputs[1] }

pub fn make_with_panics(edit system: System<Int, Table>, call: Call) {
  make(edit system, call, add_two)
}

// Or it may have effects. No claim can call such a method, so the other proofs can't rest on one
// that does.
pub fn make_with_effects(edit system: System<Int, Table>, call: Call, edit runs: Int) {
  make(edit system, call, (answers, inputs) => {
    runs += 1
    look_up(answers, inputs)
  })
}
