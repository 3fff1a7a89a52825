// Has the model judge whether a call was refused for a real reason, and names the right relations.

import deltablue { Involved, Refusal }
import ./model { Rule, required_level, without }
import ./world { Call, World }

pub fn check(before: World, call: Call, refusal: Refusal) {
  if for_stale_handle(before, call) is some(expected) {
    expect refusal == expected
    return
  }

  world = before.as_asked_by(call)
  match refusal {
    :in_use(involved) => check_users_are_named(world, call, rules_named(world, call, involved))
    :conflict(involved) => expect model.is_minimal_conflict(rules_named(world, call, involved))
    :cycle(involved) => {
      rules = rules_named(world, call, involved)
      expect model.is_minimal_cycle(rules)

      // The first is the one that the planner was trying to enforce.
      expect (added_by(call) + world.waiting()).has(rules[0])
      check_cycle_is_unavoidable(world, added_by(call), removed_by(world, call))
    }
    else => panic("these calls are well formed, but: {refusal}")
  }
}

// The refusal that a call has to get if it uses a handle to something that's gone.
pub fn for_stale_handle(world: World, call: Call) -> Refusal? {
  match call {
    :remove(relation) | :set_strength(relation, _) if not world.relations.has(relation) =>
      :unknown_relation
    :update(handle, _) | :end(handle) if not world.edits.has(handle) => :unknown_edit
    :remove_variable(slot) if world.is_vacant(slot) => :unknown_variable
    else => {
      slots = added_by(call).flat_map(rule => rule.variables)
      if slots.any(slot => world.is_vacant(slot)) { :unknown_variable } else { none }
    }
  }
}

fn check_users_are_named(world: World, call: Call, named: [Rule]) {
  :remove_variable(slot) = call else panic("only a variable can be in use")
  users = world.rules().filter(rule => rule.variables.has(slot)).map(rule => rule.name)
  expect not users.is_empty() and named.map(rule => rule.name).sorted() == users.sorted()
}

// When one rule comes, goes or changes its strength, at most one need give way and at most one be
// enforced. No such choice may both favour the stronger and be free of cycles.
fn check_cycle_is_unavoidable(world: World, added: [Rule], removed: [Rule]) {
  if added.size + removed.size > 1 { return }
  rules = without(world.rules(), removed) + added
  enforced = without(world.enforced(), removed)
  for loser in none_or_one_of(enforced) {
    for winner in none_or_one_of(without(rules, enforced)) {
      choice = without(enforced, loser) + winner
      left_out = without(rules, choice)
      is_best = left_out.all(rule => rule.level < required_level)
        and model.favours_the_stronger(choice, left_out)
      expect not (is_best and model.can_all_compute_without_cycle(choice))
    }
  }
}

fn none_or_one_of(rules: [Rule]) -> List<List<Rule>> {
  var choices: List<List<Rule>> = [[]]
  for rule in rules { choices.push([rule]) }
  choices
}

// The rules that a call would add, if only while it lasts.
fn added_by(call: Call) -> List<Rule> {
  match call {
    :add(rule) => [rule]
    :set(grips, _) | :begin(grips) => grips
    :remove(_) | :set_strength(_, _) | :update(_, _) | :end(_) => []
    :add_variable(_, _) | :remove_variable(_) => []
  }
}

fn removed_by(world: World, call: Call) -> List<Rule> {
  match call {
    :remove(relation) => [world.relations[relation]]
    :end(handle) => world.edits[handle]
    else => []
  }
}

fn rules_named(world: World, call: Call, involved: [Involved]) -> List<Rule> {
  involved.map(each => {
    if each.relation is some(relation) {
      expect world.relations[relation].name == each.name
      return world.relations[relation]
    }

    unnumbered = added_by(call) + world.edits.values().flat_map(rules => rules)
    unnumbered.filter(rule => rule.name == each.name).max_by(rule => rule.level)
      else panic("no rule is named {each.name}")
  })
}
