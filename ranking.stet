// A relation's variables, kept in order as their walkabout strengths change.

import sorted { SortedMap }
import ./graph { Effort, Variable, Walkabout }

// A tie in effort goes to the first method.
type Place = (Effort, Int, Variable)

pub type Ranking {
  // The index of each output's method.
  pub readonly methods: Map<Variable, Int>,
  pub readonly walkabouts: Map<Variable, Walkabout> = Map(),
  // The ranking isn't told when these change, so its user has to look at them each time.
  pub readonly unranked: Set<Variable> = Set(),
  places: SortedMap<Place, ()> = SortedMap.new(),
  stale: Set<Variable> = Set(),
}

pub fn Ranking.new(outputs: [Variable]) -> Ranking {
  var methods = Map<Variable, Int>()
  for index, output in outputs { methods[output] = index }
  Ranking { methods }
}

pub fn Ranking.leave_unranked(edit self, variable: Variable) { @unranked.add(variable) }

pub fn Ranking.set(edit self, variable: Variable, walkabout: Walkabout) {
  earlier = @walkabouts.put(variable, walkabout)
  if @methods.get(variable) is some(method) {
    if earlier is some(outdated) { _ = @places.remove((outdated.effort(), method, variable)) }
    _ = @places.put((walkabout.effort(), method, variable), ())
  }

  if walkabout is :stale { @stale.add(variable) } else { @stale.swap_remove(variable) }
}

// Returns the outputs that may be the cheapest apart from `current`, in the order of their methods.
pub fn Ranking.shortlist(self, current: Variable?) -> List<Variable> {
  var outputs = @unranked.keys().filter(variable => @methods.has(variable))
  if @easiest_other_output(current) is some(easiest) { outputs.push(easiest) }
  outputs.sort_by(output => @methods[output])
  outputs
}

fn Ranking.easiest_other_output(self, current: Variable?) -> Variable? {
  for place in @places.iter() {
    if place.key.2 != current { return place.key.2 }
  }

  none
}

// Returns the variables that may be stale.
pub fn Ranking.suspects(self) -> List<Variable> { @stale.keys() + @unranked.keys() }
