// Makes a call on a world, and has the model judge it. Each check is for one rule, and
// `Trial.check` says which apply to which call. refusals.tests judges the calls that are refused.

import deltablue { Edit, Refusal, Relation }
import ./model { Rule, required_level, without }
import ./refusals
import ./world { Answer, Broken, Call, Evaluator, Solve, World, strength_of }

// What a call returned or how it failed, and the methods that it ran.
pub data Outcome { answer: Answer = :nothing, failure: Text? = none, ran: List<Solve> }

pub fn make_and_check(edit world: World, call: Call, fails_after: Int?) -> ignorable Outcome {
  before = copy world
  var evaluator = Evaluator { fails_after }
  answer = world.make(call, edit evaluator) catch failure {
    // A call that fails changes nothing.
    expect world.system == before.system
    match failure {
      Refusal(refusal) => refusals.check(before, call, refusal)
      Broken(_) => expect fails_after == evaluator.ran.size
    }

    return Outcome { failure: "{failure}", ran: evaluator.ran }
  }

  Trial { before, call, answer, ran: evaluator.ran, after: world }.check()
  Outcome { answer, ran: evaluator.ran }
}

// A call that succeeded.
data Trial { before: World, call: Call, answer: Answer, ran: List<Solve>, after: World }

// Makes a call that has to succeed, on a copy of a world.
fn Trial.of(before: World, call: Call) -> Trial {
  var after = copy before, evaluator = Evaluator {}
  answer = after.make(call, edit evaluator)
  Trial { before, call, answer, ran: evaluator.ran, after }
}

fn Trial.check(self) {
  expect refusals.for_stale_handle(@before, @call) is none
  check_state(@after)
  @check_stays_keep_their_values()
  match @call {
    :add(rule) => {
      @check_only_weaker_ones_give_way([rule])
      @check_ties_go_by_age()
    }
    :remove(_) => {
      @check_none_gives_way()
      @check_ties_go_by_age()
    }
    :set_strength(relation, _) => {
      @check_change_swaps_or_does_nothing(relation)
      @check_change_has_the_right_winner(relation)
      @check_changed_one_goes_by_age(relation)
      @check_ties_go_by_age()
    }
    :set(grips, values) => {
      @check_values_are_stored(grips, values)
      @check_set_is_a_whole_edit(grips, values)
      @check_none_gives_way()
    }
    :begin(grips) => {
      @check_only_weaker_ones_give_way(grips)
      @check_edit_can_end()
    }
    :update(handle, values) => {
      @check_update_answers_rightly(handle, values)
      @check_update_runs_just_downstream(handle)
      @check_none_gives_way()
    }
    :end(_) => @check_none_gives_way()
    :add_variable(slot, value) => {
      expect @after.values()[slot] == value
      @check_other_slots_are_undisturbed(slot)
    }
    :remove_variable(slot) => {
      expect @answer == :value(@before.values()[slot])
      expect not @before.rules().any(rule => rule.variables.has(slot))
      @check_other_slots_are_undisturbed(slot)
    }
  }
}

// What has to be so between any two calls.
pub fn check_state(world: World) {
  check_plan_is_possible(world)
  check_relations_hold(world)
  check_the_stronger_are_favoured(world)
  check_queries(world)
  check_stale_handles(world)
}

// Each enforced rule computes one variable that it has a method for, with no cycle.
fn check_plan_is_possible(world: World) {
  var outputs = List<Int>()
  for variable, writer in world.writers() {
    rule = writer else continue
    expect rule.variables[..rule.method_count].has(variable)
    outputs.push(variable)
  }

  expect outputs.size + world.waiting().size == world.rules().size
  expect model.is_acyclic(world.enforced(), outputs)
}

fn check_relations_hold(world: World) {
  expect world.enforced().all(rule => model.holds(rule, world.values()))
}

fn check_the_stronger_are_favoured(world: World) {
  waiting = world.waiting()
  expect waiting.all(rule => rule.level < required_level)
  expect model.favours_the_stronger(world.enforced(), waiting)
}

fn check_queries(world: World) {
  (system, present) = (world.system, world.present())
  expect system.open_edits() == world.begun_edits.filter(handle => world.edits.has(handle))
  for relation, rule in world.relations {
    expect system.strength(relation) == strength_of(rule.level)
    expect system.is_enforced(relation)
      == present.any(variable => system.determined_by(variable)?.relation == relation)
  }
}

// No handle to something that's gone reaches anything, whatever has been added since.
fn check_stale_handles(world: World) {
  for variable in world.removed_variables {
    expect world.system.value(variable) fails Refusal.unknown_variable
    expect world.system.determined_by(variable) fails Refusal.unknown_variable
  }

  for relation in world.removed_relations {
    expect world.system.is_enforced(relation) fails Refusal.unknown_relation
    expect world.system.strength(relation) fails Refusal.unknown_relation
  }

  for handle in world.ended_edits {
    expect world.system.affected_by(handle) fails Refusal.unknown_edit
  }
}

// A variable that a stay holds keeps its value, unless a stronger `set` came by.
fn Trial.check_stays_keep_their_values(self) {
  for variable, writer in @after.writers() {
    rule = writer else continue
    is_outranked = @call is :set(grips, _) and grips[0].level > rule.level
    if rule.name.starts_with("stay") and not is_outranked {
      expect @after.values()[variable] == @before.values()[variable]
    }
  }
}

// The relations that are there before and after the call, with the same strength.
fn Trial.bystanders(self) -> List<(Relation, Rule)> {
  @before.relations.filter_map((relation, rule) => {
    if @after.relations.get(relation) == rule { (relation, rule) } else { none }
  })
}

fn Trial.gave_way(self, relation: Relation) -> Bool {
  @before.system.is_enforced(relation) and not @after.system.is_enforced(relation)
}

fn Trial.came_back(self, relation: Relation) -> Bool {
  not @before.system.is_enforced(relation) and @after.system.is_enforced(relation)
}

// Whether a waiting rule could be enforced in place of another, with no cycle.
fn Trial.could_replace(self, waiting: Rule, enforced: Rule) -> Bool {
  model.can_all_compute_without_cycle(without(@after.enforced(), [enforced]) + [waiting])
}

fn Trial.check_only_weaker_ones_give_way(self, added: [Rule]) {
  for (relation, rule) in @bystanders() {
    if @gave_way(relation) { expect added.any(each => each.level > rule.level) }
  }
}

fn Trial.check_none_gives_way(self) { @check_only_weaker_ones_give_way([]) }

// Of equals, the newest gives way and the oldest comes back, unless no plan without a cycle would
// allow that.
fn Trial.check_ties_go_by_age(self) {
  bystanders = @bystanders()
  for (relation, rule) in bystanders {
    (gave_way, came_back) = (@gave_way(relation), @came_back(relation))
    for (other, equal) in bystanders {
      if equal.level != rule.level { continue }
      if gave_way and other > relation and @before.system.is_enforced(other) {
        expect not @could_replace(waiting: rule, enforced: equal)
      }

      if came_back and other < relation and not @before.system.is_enforced(other) {
        expect not @could_replace(waiting: equal, enforced: rule)
      }
    }
  }
}

// After a change of strength, as many rules are enforced as before. If they're the same ones,
// nothing else has changed.
fn Trial.check_change_swaps_or_does_nothing(self, changed: Relation) {
  if @after.relations[changed] == @before.relations[changed] {
    expect @after.system == @before.system and @ran.is_empty()
    return
  }

  asked = @before.as_asked_by(@call)
  lost = without(asked.enforced(), @after.enforced())
  expect lost.size == without(@after.enforced(), asked.enforced()).size
  if lost.is_empty() and not @gave_way(changed) and not @came_back(changed) {
    expect @after.writers() == asked.writers() and @after.values() == @before.values()
    expect @ran.is_empty()
  }
}

// A rule gives way only if the changed one is stronger, or equal and older, and comes back only if
// it isn't. Unless they're equals, it swaps with the changed one.
fn Trial.check_change_has_the_right_winner(self, changed: Relation) {
  level = @after.relations[changed].level
  for (relation, rule) in @bystanders() {
    if not @gave_way(relation) and not @came_back(relation) { continue }
    is_beaten = (level, relation) > (rule.level, changed)
    expect @gave_way(relation) == is_beaten
    expect level == rule.level or @after.system.is_enforced(changed) == is_beaten
  }
}

// A rule whose strength has changed keeps its place from an older equal, or waits for a newer one,
// only to avoid a cycle.
fn Trial.check_changed_one_goes_by_age(self, changed: Relation) {
  rule = @after.relations[changed]
  if rule == @before.relations[changed] { return }
  is_enforced = @after.system.is_enforced(changed)
  for (other, equal) in @bystanders() {
    if equal.level != rule.level or @after.system.is_enforced(other) == is_enforced { continue }
    if is_enforced and not @came_back(changed) and other < changed {
      expect not @could_replace(waiting: equal, enforced: rule)
    } else if not is_enforced and other > changed {
      expect not @could_replace(waiting: rule, enforced: equal)
    }
  }
}

// If `set` or `update` returns true, each variable has the value that it was given.
fn Trial.check_values_are_stored(self, grips: [Rule], values: [Int]) {
  if @answer == :is_taken(true) {
    expect grips.map(grip => @after.values()[grip.variables[0]]) == values
  }
}

// A `set` gives the values that an edit would, if it were begun, updated once and ended.
fn Trial.check_set_is_a_whole_edit(self, grips: [Rule], values: [Int]) {
  begun = Trial.of(@before, :begin(grips)).after
  handle = newest_edit(begun)
  update = Trial.of(begun, :update(handle, values))
  update.check_update_answers_rightly(handle, values)

  // Only a relation with methods can take a variable back.
  if without(@before.enforced(), update.after.enforced()).all(rule => rule.total is none) {
    expect @answer == update.answer
  }

  ended = Trial.of(update.after, :end(handle)).after
  expect @after.values() == ended.values() and @after.writers() == @before.writers()
}

// An edit that's ended with no change in between is never refused, and hands everything back.
fn Trial.check_edit_can_end(self) {
  ended = Trial.of(@after, :end(newest_edit(@after))).after
  check_state(ended)
  expect without(@before.enforced(), ended.enforced()) == []
}

fn newest_edit(world: World) -> Edit { world.edits.key_at(world.edits.size - 1) }

// An update stores its values and returns true, unless one of its variables is outranked.
fn Trial.check_update_answers_rightly(self, handle: Edit, values: [Int]) {
  grips = @after.edits[handle]
  @check_values_are_stored(grips, values)

  // Another edit of a variable at the same strength would look just like this one.
  if without(@after.rules(), grips).all(rule => not grips.has(rule)) {
    expect @answer == :is_taken(without(grips, @after.enforced()).is_empty())
  }
}

// An update runs each rule that reads a variable it writes, once, and touches nothing else.
fn Trial.check_update_runs_just_downstream(self, handle: Edit) {
  affected = @after.affected(handle)
  var expected = List<Text>()
  for variable, writer in @after.writers() {
    if writer is some(rule)
        and rule.variables.any(other => other != variable and affected.has(other)) {
      expect affected.has(variable)
      expected.push(rule.name)
    } else if affected.has(variable) {
      expect writer is some(rule) and @after.edits[handle].has(rule)
    } else {
      expect @after.values()[variable] == @before.values()[variable]
    }
  }

  expect @ran.map(method => method.name).sorted() == expected.sorted()
}

// A variable comes or goes without disturbing the others.
fn Trial.check_other_slots_are_undisturbed(self, slot: Int) {
  var expected = @before.values()
  expected[slot] = @after.values()[slot]
  expect @after.values() == expected and @after.writers() == @before.writers()
  @check_none_gives_way()
}
