// Mixes steps, undos and redos with random calls. The model is a second system that has no history,
// and goes back to whole copies of itself. Both have to give the same answers to every call.

import deltablue { Refusal, Variable }
import random
import ./draw
import ./judge { Outcome }
import ./world { Call, World, strength_of }

// The real system and the plain one. Their tables are in the same order, but their handles differ.
data Pair { real: World, plain: World }

// `other` is the pair as it was at the step's other end.
data Step { name: Text, other: Pair, touched: Set<Variable> = Set(), has_acted: Bool = false }

type Timeline {
  now: Pair,
  limit: Size = 0,
  open: List<Step> = [],
  done: List<Step> = [],
  undone: List<Step> = [],
}

fn Pair.check_alike(self) {
  (real, plain) = (@real, @plain)
  expect real.values() == plain.values() and real.writers() == plain.writers()
  expect real.relations.map((relation, _) => real.system.is_enforced(relation))
    == plain.relations.map((relation, _) => plain.system.is_enforced(relation))
  expect real.edits.map((handle, _) => real.affected(handle))
    == plain.edits.map((handle, _) => plain.affected(handle))
}

// The same call, with the plain system's handles.
fn Pair.translate(self, call: Call) -> Call? {
  match call {
    :remove(relation) => :remove(@plain.relations.key_at(try @real.relations.position(relation)))
    :set_strength(relation, level) =>
      :set_strength(@plain.relations.key_at(try @real.relations.position(relation)), level)
    :update(handle, values) =>
      :update(@plain.edits.key_at(try @real.edits.position(handle)), values)
    :end(handle) => :end(@plain.edits.key_at(try @real.edits.position(handle)))
    else => call
  }
}

// The slots that a call which succeeded added, removed, stored a value in or computed.
fn touched_by(before: World, call: Call, outcome: Outcome) -> List<Int> {
  outcome.ran.map(method => method.slot) + match call {
    :add_variable(slot, _) | :remove_variable(slot) => [slot]
    :update(handle, _) => before.affected(handle)
    :set(grips, _) => {
      var editing = copy before
      variables = grips.map(grip => before.variables[grip.variables[0]])
      handle = editing.system.begin_edit(variables, strength_of(grips[0].level))
      editing.affected(handle)
    }
    :add(_) | :remove(_) | :set_strength(_, _) | :begin(_) | :end(_) => List<Int>()
  }
}

fn Timeline.call(edit self, call: Call, fails_after: Int?) {
  before = copy @now
  outcome = judge.make_and_check(edit @now.real, call, fails_after)
  plain_call = before.translate(call) else return
  expect judge.make_and_check(edit @now.plain, plain_call, fails_after) == outcome
  if outcome.failure is not none { return }

  touched = Set.of(touched_by(before.real, call, outcome).map(slot => @now.real.variables[slot]))
  has_acted = match call {
    :set(_, _) | :update(_, _) => not touched.is_empty()
    :set_strength(relation, level) => before.real.relations[relation].level != level
    else => true
  }

  @add(Step { name: "", other: before, touched, has_acted })
}

fn Timeline.add(edit self, step: Step) {
  if not step.has_acted { return }
  if edit @open.last() is some(outer) {
    outer.touched.add_all(step.touched)
    outer.has_acted = true
  } else {
    @done = (@done + [step]).last_items(@limit)
    @undone = []
  }
}

fn Timeline.to_redraw(self, step: Step) -> List<Variable> {
  @now.real.present().filter(variable => step.touched.has(variable)).sorted()
}

// Has the model go to a step's other end, where the real system should now be, and returns the
// step that leads back. Each handle that's been given and isn't there has to be refused.
fn Timeline.jump(edit self, step: Step, redrawn: [Variable]) -> ignorable Step {
  (left, reached) = (copy @now, step.other.real)
  variables = left.real.removed_variables + left.real.present()
  relations = left.real.removed_relations + left.real.relations.keys()
  edits = left.real.ended_edits + left.real.edits.keys()
  @now = Pair {
    plain: step.other.plain,
    real: World {
      ..reached,
      system: left.real.system,
      removed_variables: variables.filter(variable => not reached.present().has(variable)),
      removed_relations: relations.filter(relation => not reached.relations.has(relation)),
      ended_edits: edits.filter(handle => not reached.edits.has(handle)),
    },
  }

  expect redrawn == @to_redraw(step)
  judge.check_state(@now.real)
  Step { ..step, other: left }
}

type Command = begin | keep | cancel | undo | redo | set_limit

fn Timeline.refusal_of(self, command: Command) -> Refusal? {
  match command {
    :keep | :cancel if @open.is_empty() => :no_open_step
    :undo | :redo | :set_limit if not @open.is_empty() => :step_is_open
    :undo if @done.is_empty() => :nothing_to_undo
    :redo if @undone.is_empty() => :nothing_to_redo
    else => none
  }
}

fn Timeline.obey(edit self, command: Command, name: Str, limit: Size) {
  before = copy @now.real.system
  edit system = @now.real.system
  redrawn = {
    match command {
      :begin => {
        system.begin_step(name)
        List<Variable>()
      }
      :set_limit => {
        system.set_history_limit(limit)
        List<Variable>()
      }
      :keep => system.keep_step()
      :cancel => system.cancel_step()
      :undo => system.undo()
      :redo => system.redo()
    }
  } catch refusal {
    expect @refusal_of(command) == refusal and @now.real.system == before
    return
  }

  expect @refusal_of(command) is none
  match command {
    :begin => @open.push(Step { name, other: @now })
    :set_limit => self = Timeline { now: @now, limit }
    :keep => {
      step = pop(edit @open)
      expect redrawn == @to_redraw(step)
      @add(step)
    }
    :cancel => @jump(pop(edit @open), redrawn)
    :undo => @undone.push(@jump(pop(edit @done), redrawn))
    :redo => @done.push(@jump(pop(edit @undone), redrawn))
  }
}

fn pop(edit steps: List<Step>) -> Step { steps.pop() else panic("the model refused nothing") }

test "random steps answer as going back to a copy would" (seed: u64) {
  var rng = random.new(seed)
  var timeline = Timeline { now: Pair { real: World.new(), plain: World.new() } }
  for n in 0..240 {
    (name, limit) = ("step {n}", Size(rng.below(6)))
    if n == 5 or rng.below(100) == 0 {
      timeline.obey(:set_limit, name, limit)
    } else if rng.below(3) > 0 {
      call = draw.call(edit rng, timeline.now.real, "rule {n}")
      timeline.call(call, draw.failure(edit rng))
    } else {
      // Undos and redos come in runs, or few would get past the latest step.
      command = Command.all[rng.below(5)]
      times = if command is :undo | :redo { 1 + rng.below(3) } else { 1 }
      for _ in 0..times { timeline.obey(command, name, limit) }
    }

    timeline.now.check_alike()
    system = timeline.now.real.system
    expect system.step_to_undo() == timeline.done.last()?.name
    expect system.step_to_redo() == timeline.undone.last()?.name
  }
}
