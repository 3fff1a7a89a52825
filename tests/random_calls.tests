// Makes random calls on a small system, and has the model judge it after each one.

import deltablue { Edit, Involved, Refusal, Relation, Strength, System, Variable }
import random
import ./draw
import ./model { Rule, modulus, required_level }

pub const variable_count = 6

// The method of a rule that computes its variable at this index, which is in this slot.
pub data Solve { name: Text, total: Int, index: Int, slot: Int }
data Broken {}

fn solve(method: Solve, inputs: [Int]) -> Int {
  var rest = 0
  for i, input in inputs {
    rest += input * if i < method.index { i + 1 } else { i + 2 }
  }

  for x in 0..modulus {
    if (rest + (method.index + 1) * x) % modulus == method.total { return x }
  }

  panic("the modulus is prime")
}

// Records which rules run, and fails on one of them if it's told to.
type Evaluator { fails_after: Int?, ran: List<Solve> = [] }

fn Evaluator.run(edit self, method: Solve, inputs: [Int]) -> Int {
  if @fails_after == @ran.size { fail Broken {} }
  @ran.push(method)
  solve(method, inputs)
}

pub type Call =
  | add(Rule)
  | remove(Relation)
  | set_strength(Relation, Int)
  | set(List<Rule>, List<Int>)
  | begin(List<Rule>)
  | update(Edit, List<Int>)
  | end(Edit)
  | add_variable(Int, Int)
  | remove_variable(Int)

// A rule names its variables by their slots in `variables`. A removed variable stays in its slot
// until a new one takes that, so that calls go on trying to use it.
pub data World {
  system: System<Int, Solve>,
  variables: List<Variable>,
  relations: Map<Relation, Rule> = Map(),
  edits: Map<Edit, List<Rule>> = Map(),
  removed_variables: List<Variable> = [],
  removed_relations: List<Relation> = [],
  ended_edits: List<Edit> = [],
  // In the order that they began, even if they've ended.
  begun_edits: List<Edit> = [],
  // What the last `set` or `update` returned.
  is_taken: Bool = false,
}

pub fn World.new() -> World {
  var system = System<Int, Solve>.new()
  variables = List.filled_by(variable_count, i => system.add_variable("{i}", i))
  World { system, variables }
}

pub fn World.is_vacant(self, slot: Int) -> Bool { @removed_variables.has(@variables[slot]) }

pub fn World.values(self) -> List<Int> {
  List.filled_by(variable_count, i => if @is_vacant(i) { -1 } else { @system.value(@variables[i]) })
}

pub fn World.rules(self) -> List<Rule> {
  @relations.values() + @edits.values().flat_map(rules => rules)
}

// The rule that determines each variable. Of the edits of one variable, only the strongest can.
pub fn World.writers(self) -> List<Rule?> {
  @variables.map(variable => {
    if @removed_variables.has(variable) { return none }
    writer = try @system.determined_by(variable)
    if writer.relation is some(relation) { return @relations[relation] }
    @rules().filter(rule => rule.name == writer.name).max_by(rule => rule.level)
  })
}

fn World.enforced(self) -> List<Rule> { @writers().filter_map(writer => writer) }

fn without(rules: [Rule], gone: [Rule]) -> List<Rule> {
  var left = copy rules
  for rule in gone {
    if left.find(rule) is some(at) { _ = left.remove(at) }
  }

  left
}

pub fn strength_of(level: Int) -> Strength {
  if level == required_level { :required } else { :preferred(level) }
}

// The rules that a call would add, if only while it lasts.
fn Call.new_rules(self) -> List<Rule> {
  match self {
    :add(rule) => [rule]
    :set(inputs, _) | :begin(inputs) => inputs
    :remove(_) | :set_strength(_, _) | :update(_, _) | :end(_) => []
    :add_variable(_, _) | :remove_variable(_) => []
  }
}

// The refusal that a call has to get if it uses a handle to something that's gone.
pub fn World.stale_handle_in(self, call: Call) -> Refusal? {
  match call {
    :remove(relation) | :set_strength(relation, _) if not @relations.has(relation) =>
      :unknown_relation
    :update(handle, _) | :end(handle) if not @edits.has(handle) => :unknown_edit
    :remove_variable(slot) if @is_vacant(slot) => :unknown_variable
    else => {
      slots = call.new_rules().flat_map(rule => rule.variables)
      if slots.any(slot => @is_vacant(slot)) { :unknown_variable } else { none }
    }
  }
}

fn World.make(edit self, call: Call, edit evaluator: Evaluator) {
  match call {
    :add(rule) => {
      variables = rule.variables.map(i => @variables[i])
      relation = if rule.total is some(total) {
        methods = List.filled_by(
          rule.method_count,
          index => (
            variables[index],
            Solve { name: rule.name, total, index, slot: rule.variables[index] },
          ),
        )
        @system.add_relation(
          rule.name,
          strength_of(rule.level),
          methods,
          (m, xs) => evaluator.run(m, xs),
          variables[rule.method_count..],
        )
      } else {
        @system.add_stay(variables[0], strength_of(rule.level))
      }

      @relations[relation] = rule
    }
    :remove(relation) => {
      @system.remove_relation(relation, (m, xs) => evaluator.run(m, xs))
      @relations.swap_remove(relation)
      @removed_relations.push(relation)
    }
    :set_strength(relation, level) => {
      @system.set_strength(relation, strength_of(level), (m, xs) => evaluator.run(m, xs))
      @relations[relation].level = level
    }
    :set(inputs, values) => {
      assignments =
        List.filled_by(inputs.size, i => (@variables[inputs[i].variables[0]], values[i]))
      @is_taken =
        @system.set(assignments, strength_of(inputs[0].level), (m, xs) => evaluator.run(m, xs))
      if @is_taken {
        expect inputs.map(input => @values()[input.variables[0]]) == values
      }
    }
    :begin(inputs) => {
      variables = inputs.map(input => @variables[input.variables[0]])
      handle = @system.begin_edit(variables, strength_of(inputs[0].level))
      @edits[handle] = inputs
      @begun_edits.push(handle)
    }
    :update(handle, values) => {
      @is_taken = @system.update(handle, values, (m, xs) => evaluator.run(m, xs))
      inputs = @edits[handle]
      if @is_taken {
        expect inputs.map(input => @values()[input.variables[0]]) == values
      }

      // Another edit of a variable at the same strength would look just like this one.
      if without(@rules(), inputs).all(rule => not inputs.has(rule)) {
        expect @is_taken == without(inputs, @enforced()).is_empty()
      }
    }
    :end(handle) => {
      @system.end_edit(handle, (m, xs) => evaluator.run(m, xs))
      @edits.swap_remove(handle)
      @ended_edits.push(handle)
    }
    :add_variable(slot, value) => {
      @variables[slot] = @system.add_variable("{slot}", value)
      expect @values()[slot] == value
    }
    :remove_variable(slot) => {
      value = @values()[slot]
      removed = @system.remove_variable(@variables[slot])
      expect removed == value and not @rules().any(rule => rule.variables.has(slot))
      @removed_variables.push(@variables[slot])
    }
  }
}

pub fn World.check_state(self) {
  enforced = @enforced()
  left_out = without(@rules(), enforced)
  var outputs = List<Int>()
  for variable, writer in @writers() {
    rule = writer else continue
    expect rule.variables[..rule.method_count].has(variable)
    outputs.push(variable)
  }

  expect enforced.size + left_out.size == @rules().size and model.is_acyclic(enforced, outputs)
  expect enforced.all(rule => model.holds(rule, @values()))
  expect left_out.all(rule => rule.level < required_level)
  expect model.favours_the_stronger(enforced, left_out)
  expect @system.open_edits() == @begun_edits.filter(handle => @edits.has(handle))
  present = @variables.filter(variable => not @removed_variables.has(variable))
  for relation, rule in @relations {
    expect @system.strength(relation) == strength_of(rule.level)
    expect @system.is_enforced(relation)
      == present.any(variable => @system.determined_by(variable)?.relation == relation)
  }
}

// No handle to something that's gone reaches anything, whatever has been added since.
pub fn World.check_stale_handles(self) {
  for variable in @removed_variables {
    expect @system.value(variable) fails Refusal.unknown_variable
    expect @system.determined_by(variable) fails Refusal.unknown_variable
  }

  for relation in @removed_relations {
    expect @system.is_enforced(relation) fails Refusal.unknown_relation
    expect @system.strength(relation) fails Refusal.unknown_relation
  }

  for handle in @ended_edits {
    expect @system.affected_by(handle) fails Refusal.unknown_edit
  }
}

// A variable comes or goes without disturbing the others.
fn World.check_other_slots(self, before: World, slot: Int) {
  var expected = before.values()
  expected[slot] = @values()[slot]
  expect @values() == expected and @writers() == before.writers()
}

// A variable that a stay holds keeps its value, unless a stronger `set` came by.
fn World.check_stays(self, before: World, call: Call) {
  for variable, writer in @writers() {
    rule = writer else continue
    is_outranked = call is :set(inputs, _) and inputs[0].level > rule.level
    if rule.name.starts_with("stay") and not is_outranked {
      expect @values()[variable] == before.values()[variable]
    }
  }
}

// A new rule displaces only weaker ones. Of equals, the newest gives way and the oldest comes back,
// unless no plan without a cycle would allow that.
fn World.check_ties(self, before: World, call: Call) {
  for relation, rule in before.relations {
    if not @relations.has(relation) { continue }
    was_enforced = before.system.is_enforced(relation)
    if @system.is_enforced(relation) == was_enforced { continue }
    if call is :set_strength(changed, level) {
      // The one that gives way is weaker, or equal and newer.
      if relation == changed { continue }
      is_beaten = (level, relation) > (rule.level, changed)
      expect was_enforced == is_beaten
      expect level == rule.level or @system.is_enforced(changed) == is_beaten
    } else if was_enforced {
      expect call.new_rules().any(added => added.level > rule.level)
    }

    if call is not (:add(_) | :remove(_) | :set_strength(_, _)) { continue }
    for other, equal in before.relations {
      if @relations.get(other) != equal or equal.level != rule.level { continue }
      if before.system.is_enforced(other) != was_enforced { continue }
      if was_enforced and other > relation {
        expect not model.can_all_compute_without_cycle(without(@enforced(), [equal]) + [rule])
      } else if not was_enforced and other < relation {
        expect not model.can_all_compute_without_cycle(without(@enforced(), [rule]) + [equal])
      }
    }
  }
}

// After a change of strength, as many rules are enforced as before. If they're the same ones,
// nothing else has changed. The rule keeps its place from an older equal, or waits for a newer
// one, only to avoid a cycle.
fn World.check_change(self, before: World, relation: Relation, ran: [Solve]) {
  rule = @relations[relation]
  if rule == before.relations[relation] {
    expect @system == before.system and ran.is_empty()
    return
  }

  earlier = before.with_level(relation, rule.level)
  (lost, won) = (without(earlier.enforced(), @enforced()), without(@enforced(), earlier.enforced()))
  (was_enforced, is_enforced) = (before.system.is_enforced(relation), @system.is_enforced(relation))
  expect lost.size == won.size
  if is_enforced == was_enforced and lost.is_empty() {
    expect @writers() == earlier.writers() and @values() == before.values() and ran.is_empty()
  }

  for other, equal in @relations {
    if equal.level != rule.level or @system.is_enforced(other) == is_enforced { continue }
    if was_enforced and is_enforced and other < relation {
      expect not model.can_all_compute_without_cycle(without(@enforced(), [rule]) + [equal])
    } else if not is_enforced and other > relation {
      expect not model.can_all_compute_without_cycle(without(@enforced(), [equal]) + [rule])
    }
  }
}

// The same system, with a rule that the model takes to have another level.
fn World.with_level(self, relation: Relation, level: Int) -> World {
  var world = copy self
  world.relations[relation].level = level
  world
}

// An update runs each rule that reads a variable it writes, once, and touches nothing else.
fn World.check_update(self, before: World, handle: Edit, ran: [Text]) {
  affected = @system.affected_by(handle).filter_map(variable => @variables.find(variable))
  var expected = List<Text>()
  for variable, writer in @writers() {
    if writer is some(rule)
        and rule.variables.any(other => other != variable and affected.has(other)) {
      expect affected.has(variable)
      expected.push(rule.name)
    } else if affected.has(variable) {
      expect writer is some(rule) and @edits[handle].has(rule)
    } else {
      expect @values()[variable] == before.values()[variable]
    }
  }

  expect ran.sorted() == expected.sorted()
}

// An edit that's ended with no change in between is never refused, and hands everything back.
fn World.check_edit_can_end(self, before: World) {
  var after = copy self, evaluator = Evaluator { fails_after: none }
  after.make(:end(@edits.key_at(@edits.size - 1)), edit evaluator)
  after.check_state()
  expect without(before.enforced(), after.enforced()) == []
}

// A `set` gives the values that an edit would, if it were begun, updated once and ended.
fn World.check_set(self, before: World, inputs: [Rule], values: [Int]) {
  var editing = copy before, evaluator = Evaluator { fails_after: none }
  editing.make(:begin(inputs), edit evaluator)
  handle = editing.edits.key_at(editing.edits.size - 1)
  editing.make(:update(handle, values), edit evaluator)

  // Only a relation with methods can take a variable back.
  if without(before.enforced(), editing.enforced()).all(rule => rule.total is none) {
    expect @is_taken == editing.is_taken
  }

  editing.make(:end(handle), edit evaluator)
  expect @values() == editing.values() and @writers() == before.writers()
}

fn World.check_refusal(self, call: Call, refusal: Refusal) {
  if @stale_handle_in(call) is some(expected) {
    expect refusal == expected
    return
  }

  // A change of strength is judged by the level that was asked for.
  if call is :set_strength(relation, level) and @relations[relation].level != level {
    @with_level(relation, level).check_refusal(call, refusal)
    return
  }

  match refusal {
    :in_use(involved) => {
      :remove_variable(slot) = call else panic("only a variable can be in use")
      users = @rules().filter(rule => rule.variables.has(slot)).map(rule => rule.name)
      named = @rules_named(involved, call).map(rule => rule.name)
      expect not users.is_empty() and named.sorted() == users.sorted()
    }
    :conflict(involved) => expect model.is_minimal_conflict(@rules_named(involved, call))
    :cycle(involved) => {
      rules = @rules_named(involved, call)
      expect model.is_minimal_cycle(rules)
      expect (call.new_rules() + without(@rules(), @enforced())).has(rules[0])
      @check_cycle_is_unavoidable(call)
    }
    else => panic("these calls are well formed, but: {refusal}")
  }
}

// When one rule comes, goes or changes its strength, at most one other need go or come. No such
// choice may both favour the stronger and be free of cycles.
fn World.check_cycle_is_unavoidable(self, call: Call) {
  if call is :set_strength(relation, _) {
    (rule, enforced) = (@relations[relation], @enforced())
    swaps = if @system.is_enforced(relation) {
      without(@rules(), enforced).map(other => without(enforced, [rule]) + [other])
    } else {
      enforced.map(other => without(enforced, [other]) + [rule])
    }

    check_none_will_do(@rules(), [enforced] + swaps)
    return
  }

  gone = match call {
    :remove(relation) => [@relations[relation]]
    :end(handle) => @edits[handle]
    else => List<Rule>()
  }

  if gone.size + call.new_rules().size != 1 { return }
  rules = without(@rules(), gone) + call.new_rules()
  kept = without(@enforced(), gone) + call.new_rules()
  choices = [kept]
    + if gone.is_empty() {
      kept.map(rule => without(kept, [rule]))
    } else {
      without(rules, kept).map(rule => kept + [rule])
    }

  check_none_will_do(rules, choices)
}

fn check_none_will_do(rules: [Rule], choices: [List<Rule>]) {
  for choice in choices {
    left_out = without(rules, choice)
    is_best = left_out.all(rule => rule.level < required_level)
      and model.favours_the_stronger(choice, left_out)
    expect not (is_best and model.can_all_compute_without_cycle(choice))
  }
}

fn World.rules_named(self, involved: [Involved], call: Call) -> List<Rule> {
  involved.map(each => {
    if each.relation is some(relation) {
      expect @relations[relation].name == each.name
      return @relations[relation]
    }

    unnumbered = call.new_rules() + @edits.values().flat_map(rules => rules)
    unnumbered.filter(rule => rule.name == each.name).max_by(rule => rule.level)
      else panic("no rule is named {each.name}")
  })
}

// How a call failed, if it did, and the methods that it ran.
pub data Outcome { failure: Text?, ran: List<Solve> }

pub fn World.step(edit self, call: Call, fails_after: Int?) -> ignorable Outcome {
  before = copy self
  var evaluator = Evaluator { fails_after }
  @make(call, edit evaluator) catch failure {
    expect @system == before.system
    match failure {
      Refusal(refusal) => @check_refusal(call, refusal)
      Broken(_) => expect fails_after == evaluator.ran.size
    }

    return Outcome { failure: "{failure}", ran: evaluator.ran }
  }

  expect before.stale_handle_in(call) is none
  @check_state()
  @check_stale_handles()
  @check_stays(before, call)
  @check_ties(before, call)
  if call is :add_variable(slot, _) | :remove_variable(slot) { @check_other_slots(before, slot) }
  if call is :set(inputs, values) { @check_set(before, inputs, values) }
  if call is :set_strength(relation, _) { @check_change(before, relation, evaluator.ran) }
  if call is :begin(_) { @check_edit_can_end(before) }
  if call is :update(handle, _) {
    @check_update(before, handle, evaluator.ran.map(method => method.name))
  }

  Outcome { failure: none, ran: evaluator.ran }
}

test "random calls keep every rule" (seed: u64) {
  var rng = random.new(seed), world = World.new()
  for n in 0..240 {
    call = draw.call(edit rng, world, "rule {n}")
    world.step(call, draw.failure(edit rng))
  }
}
