// A slow model that judges a system by the spec's words. It tries every way to give the relations
// their outputs, and knows nothing of walkabout strengths.

// Variables are numbered from 0, and a higher level is stronger.
pub data Rule { name: Text, level: Int, variables: List<Int>, method_count: Int, total: Int? }

pub const required_level = 4
pub const modulus = 101

// A rule with a total says that 1 * first + 2 * second + … is that total, in modular arithmetic.
// The weights make the order of the inputs matter. One with no total is a stay or an edit.
pub fn holds(rule: Rule, values: [Int]) -> Bool {
  total = rule.total else return true
  var sum = 0
  for i, variable in rule.variables { sum += (i + 1) * values[variable] }
  sum % modulus == total
}

// Takes out one copy of each that's gone, since two stays or edits can look just alike.
pub fn without(rules: [Rule], gone: [Rule]) -> List<Rule> {
  var left = copy rules
  for rule in gone {
    if left.find(rule) is some(at) { _ = left.remove(at) }
  }

  left
}

// Whether each rule can compute a variable of its own, even if that makes a cycle.
pub fn can_all_compute(rules: [Rule]) -> Bool { can_extend(rules, [], false) }

pub fn can_all_compute_without_cycle(rules: [Rule]) -> Bool { can_extend(rules, [], true) }

fn can_extend(rules: [Rule], outputs: [Int], must_be_acyclic: Bool) -> Bool {
  if outputs.size == rules.size { return not must_be_acyclic or is_acyclic(rules, outputs) }
  rule = rules[outputs.size]
  rule.variables[..rule.method_count].any(output => {
    not outputs.has(output) and can_extend(rules, outputs + [output], must_be_acyclic)
  })
}

// Whether the rules can run in some order, each after those that compute its other variables.
pub fn is_acyclic(rules: [Rule], outputs: [Int]) -> Bool {
  var unknown = Set.of(outputs)
  for _ in rules {
    for i, rule in rules {
      if rule.variables.all(variable => variable == outputs[i] or not unknown.has(variable)) {
        unknown.swap_remove(outputs[i])
      }
    }
  }

  unknown.is_empty()
}

// Whether each rule that's left out has no room even if all the weaker ones are given up.
pub fn favours_the_stronger(enforced: [Rule], left_out: [Rule]) -> Bool {
  left_out.all(
    rule => not can_all_compute(enforced.filter(other => other.level >= rule.level) + [rule])
  )
}

// Whether these rules are required and can't all be enforced, but could without any one of them.
pub fn is_minimal_conflict(rules: [Rule]) -> Bool {
  for i in 0..rules.size {
    if rules[i].level != required_level or not can_all_compute(rules[..i] + rules[i + 1..]) {
      return false
    }
  }

  not can_all_compute(rules)
}

// Whether these rules can all be enforced only with a cycle, and need none without any one of them.
pub fn is_minimal_cycle(rules: [Rule]) -> Bool {
  for i in 0..rules.size {
    if not can_all_compute_without_cycle(rules[..i] + rules[i + 1..]) { return false }
  }

  can_all_compute(rules) and not can_all_compute_without_cycle(rules)
}
