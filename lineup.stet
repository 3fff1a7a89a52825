// A wide relation's variables, kept in order of effort as their walkabout strengths change.

part proofs/places

import sorted { SortedMap }
import ./graph { Effort, Variable, Walkabout }

// A tie in effort goes to the first method.
type Place = (Effort, Int, Variable)

pub type Lineup {
  // The index of each output's method.
  pub readonly methods: Map<Variable, Int>,
  pub readonly walkabouts: Map<Variable, Walkabout> = Map(),
  // The lineup isn't told when these change, so its user has to look at them each time.
  pub readonly untracked: Set<Variable> = Set(),
  places: SortedMap<Place, ()> = SortedMap.new(),
  stale: Set<Variable> = Set(),
}
  claim @places.is_valid()
  claim every variable, walkabout in @walkabouts {
    (walkabout is not :stale or @stale.has(variable))
      and if @methods.get(variable) is some(method) {
        @places.has((walkabout.effort(), method, variable))
      } else {
        true
      }
  }
  claim every place in @places.entries() {
    @methods.get(place.key.2) == place.key.1
      and @walkabouts.get(place.key.2) is some(walkabout)
      and walkabout.effort() == place.key.0
  }

pub fn Lineup.new(outputs: [Variable]) -> Lineup {
  claim every variable: Variable { result.methods.has(variable) == outputs.has(variable) }
  claim result.walkabouts.is_empty()

  var methods = Map<Variable, Int>()
  for index, output in outputs { methods[output] = index }
  Lineup { methods }
}

pub fn Lineup.leave_untracked(edit self, variable: Variable) { @untracked.add(variable) }

pub fn Lineup.set(edit self, variable: Variable, walkabout: Walkabout) {
  claim identical(@methods, old @methods) and identical(@untracked, old @untracked)
  claim every each: Variable {
    @walkabouts.get(each) == if each == variable { walkabout } else { (old @walkabouts).get(each) }
  }

  earlier = @walkabouts.put(variable, walkabout)
  if @methods.get(variable) is some(method) {
    if earlier is some(outdated) { _ = @places.remove((outdated.effort(), method, variable)) }
    _ = @places.put((walkabout.effort(), method, variable), ())
  }

  if walkabout is :stale { @stale.add(variable) } else { @stale.swap_remove(variable) }
}

// Returns the outputs that may be the cheapest apart from `current`, in the order of their methods.
pub fn Lineup.shortlist(self, current: Variable?) -> List<Variable> {
  claim every output in result { @methods.has(output) }
  claim every output in @untracked { result.has(output) or not @methods.has(output) }
  claim every other: Variable {
    if @is_contender(other, current) {
      any output in result { @beats(output, other, current) }
    }
  }

  var outputs = @untracked.keys().filter(variable => @methods.has(variable))
  if @easiest_other_output(current) is some(easiest) { outputs.push(easiest) }
  outputs.sort_by(output => @methods[output])
  outputs
}

fn Lineup.easiest_other_output(self, current: Variable?) -> Variable? {
  claim @is_easiest(result, current)

  // These hints keep the proof short, for users with claims, who have to repeat it.
  spec var done = 0
  for place in @places.iter() {
    invariant identical(_rest.remaining(), @places.entries()[done..])

    // Only the current output is passed over.
    invariant every i in 0..done { @output_at(i) == current }

    // So this is the first place of any other.
    prove @output_at(done) == place.key.2
    if place.key.2 != current {
      proof coming_first(self, done, current)  // The later places cost no less.
      return place.key.2
    }

    spec done += 1
  }

  proof coming_first(self, done, current)
  none
}

// Returns the variables that may be stale.
pub fn Lineup.suspects(self) -> List<Variable> {
  claim every variable: Variable {
    if @untracked.has(variable) or @walkabouts.get(variable) == :stale { result.has(variable) }
  }

  @stale.keys() + @untracked.keys()
}

pub spec fn Lineup.is_contender(self, output: Variable, current: Variable?) -> Bool {
  output != current and @methods.has(output) and @walkabouts.has(output)
}

// Whether an output is a contender, and costs no more than another.
pub spec fn Lineup.beats(self, output: Variable, other: Variable, current: Variable?) -> Bool {
  @is_contender(output, current)
    and @walkabouts.get(output) is some(least)
    and @walkabouts.get(other) is some(walkabout)
    and least.price() <= walkabout.price()
}
