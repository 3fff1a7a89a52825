// Why a history's patches lead to the snapshots in its timeline.

part of history

// Whether the patch takes a system back to an earlier one.
pub spec fn Patch.leads(self, now: Snapshot<Value, Label>, then: Snapshot<Value, Label>) -> Bool {
  opaque
  @graph.leads(now.graph, then.graph)
    and patch.leads(@values, now.values, then.values)
    and patch.leads(@labels, now.labels, then.labels)
    and patch.leads(@edits, now.edits, then.edits)
    and now.edits_made >= then.edits_made
}

spec fn Patch.joins(self, earlier: Patch<Value, Label>, later: Patch<Value, Label>) -> Bool {
  opaque
  @graph.joins(earlier.graph, later.graph)
    and patch.are_joined(@values, earlier.values, later.values)
    and patch.are_joined(@labels, earlier.labels, later.labels)
    and patch.are_joined(@edits, earlier.edits, later.edits)
}

// Whether a system has changed only in values that the patch would put back anyway.
pub spec fn Patch.covers(
  self,
  now: Snapshot<Value, Label>,
  before: Snapshot<Value, Label>,
) -> Bool {
  identical(now, Snapshot { ..before, values: now.values }) and every variable: Variable {
    now.values.has(variable) == before.values.has(variable)
      and (@values.has(variable)
        or identical(now.values.get(variable), before.values.get(variable)))
  }
}

pub spec fn Step.leads(self, now: Snapshot<Value, Label>, then: Snapshot<Value, Label>) -> Bool {
  @patch.leads(now, then) and then.is_valid() and (@has_acted or @patch.is_empty())
}

// Whether the last step leads from `now` to the last snapshot, the one before it from there to the
// one before that, and so on.
spec fn is_chain<Value: Owned + Copy, Label: Owned + Copy>(
  steps: [Step<Value, Label>],
  now: Snapshot<Value, Label>,
  thens: [Snapshot<Value, Label>],
) -> Bool {
  opaque

  claim if result { steps.size == thens.size }

  steps.size == thens.size
    and every i in 0..steps.size { steps[i].leads(thens.get(i + 1) else now, thens[i]) }
}

// Whether the patches take a system to each of the timeline's snapshots.
pub spec fn History.leads_from(self, now: Snapshot<Value, Label>) -> Bool {
  opaque
  model = @timeline()
  kept = model.open.first() else now
  model.limit == @limit
    and @done.size + @undone.size <= @limit
    and is_chain(@open, now, model.open)
    and is_chain(@done.into_list(), kept, model.done)
    and is_chain(@undone, kept, model.undone)
}

// Whether this is all that the history needs of a call that led from `before` to `now`.
pub spec fn History.accepts(
  self,
  undo: Patch<Value, Label>?,
  now: Snapshot<Value, Label>,
  before: Snapshot<Value, Label>,
) -> Bool {
  if undo is some(made) { return made.leads(now, before) }
  if @open.last() is some(step) { step.patch.covers(now, before) } else { @limit == 0 }
}

pub spec fn History.has_recorded(
  self,
  earlier: History<Value, Label>,
  before: Snapshot<Value, Label>,
  now: Snapshot<Value, Label>,
) -> Bool {
  @leads_from(now) and @timeline().has_recorded(earlier.timeline(), before, now)
}

// Whether a step has been taken out for a jump, and the timeline has its place in the other list.
pub spec fn History.is_midway(
  self,
  jump: Jump,
  from: Snapshot<Value, Label>,
  to: Snapshot<Value, Label>,
) -> Bool {
  opaque
  if jump is :cancel { return @leads_from(to) }
  model = @timeline()
  done = @done.into_list()
  model.limit == @limit
    and @done.size + @undone.size < @limit
    and @open.is_empty()
    and model.open.is_empty()
    and if jump is :undo {
      is_chain(done, to, model.done)
        and is_chain(@undone, from, all_but_last(model.undone))
        and identical(model.undone.last(), some(from))
    } else {
      is_chain(@undone, to, model.undone)
        and is_chain(done, from, all_but_last(model.done))
        and identical(model.done.last(), some(from))
    }
}

pub spec fn History.has_finished(
  self,
  earlier: History<Value, Label>,
  jump: Jump,
  step: Step<Value, Label>,
) -> Bool {
  match jump {
    :cancel => identical(self, earlier)
    :undo => identical(self, History { ..earlier, undone: @undone })
      and identical(@undone, earlier.undone + [step])
    :redo => identical(self, History { ..earlier, done: @done })
      and identical(@done.into_list(), earlier.done.into_list() + [step])
  }
}

proof fn still_leads<Value: Owned + Copy, Label: Owned + Copy>(
  undo: Patch<Value, Label>,
  now: Snapshot<Value, Label>,
  between: Snapshot<Value, Label>,
  then: Snapshot<Value, Label>,
) {
  require now.restores(between), undo.leads(between, then)
  claim undo.leads(now, then)

  graph.still_leads(undo.graph, now.graph, between.graph, then.graph)
}

proof fn joining<Value: Owned + Copy, Label: Owned + Copy>(
  joint: Patch<Value, Label>,
  earlier: Patch<Value, Label>,
  later: Patch<Value, Label>,
  now: Snapshot<Value, Label>,
  between: Snapshot<Value, Label>,
  then: Snapshot<Value, Label>,
) {
  require joint.joins(earlier, later), later.leads(now, between), earlier.leads(between, then)
  claim joint.leads(now, then)

  graph.joining(joint.graph, earlier.graph, later.graph, now.graph, between.graph, then.graph)
}

proof fn leads_nowhere<Value: Owned + Copy, Label: Owned + Copy>(
  undo: Patch<Value, Label>,
  now: Snapshot<Value, Label>,
  then: Snapshot<Value, Label>,
) {
  require undo.is_empty()
  claim undo.leads(now, then) == now.restores(then)

  graph.leads_nowhere(undo.graph, now.graph, then.graph)
}

// A chain is its last step, and a chain from where that leads.
proof fn linking<Value: Owned + Copy, Label: Owned + Copy>(
  steps: [Step<Value, Label>],
  now: Snapshot<Value, Label>,
  thens: [Snapshot<Value, Label>],
  other_steps: [Step<Value, Label>],
  other_thens: [Snapshot<Value, Label>],
) {
  require not steps.is_empty(), steps.size == thens.size
  require identical(other_steps, all_but_last(steps)), identical(other_thens, all_but_last(thens))

  spec then = thens[thens.size - 1]
  claim is_chain(steps, now, thens)
    == (steps[steps.size - 1].leads(now, then) and is_chain(other_steps, then, other_thens))
}

proof fn still_chain<Value: Owned + Copy, Label: Owned + Copy>(
  steps: [Step<Value, Label>],
  now: Snapshot<Value, Label>,
  between: Snapshot<Value, Label>,
  thens: [Snapshot<Value, Label>],
) {
  require now.restores(between), is_chain(steps, between, thens)
  claim is_chain(steps, now, thens)

  if steps.last() is some(step) { still_leads(step.patch, now, between, thens[thens.size - 1]) }
}

proof fn resting<Value: Owned + Copy, Label: Owned + Copy>(
  history: History<Value, Label>,
  now: Snapshot<Value, Label>,
  before: Snapshot<Value, Label>,
) {
  require now.restores(before), history.leads_from(before)
  claim history.leads_from(now)

  model = history.timeline()
  still_chain(history.open, now, before, model.open)
}

// Whether two histories differ only in their innermost step.
spec fn History.is_around(self, other: History<Value, Label>) -> Bool {
  identical(self, History { ..other, open: @open })
    and not @open.is_empty()
    and @open.size == other.open.size
    and every i in 0..@open.size - 1 { identical(@open[i], other.open[i]) }
}

proof fn going_on<Value: Owned + Copy, Label: Owned + Copy>(
  earlier: History<Value, Label>,
  history: History<Value, Label>,
  now: Snapshot<Value, Label>,
  before: Snapshot<Value, Label>,
) {
  spec last = earlier.open.size - 1

  require earlier.leads_from(before), history.is_around(earlier)
  require every then: Snapshot<Value, Label> {
    if earlier.open[last].leads(before, then) { history.open[last].leads(now, then) }
  }

  claim history.has_recorded(earlier, before, now)
}

proof fn passing_over<Value: Owned + Copy, Label: Owned + Copy>(
  history: History<Value, Label>,
  before: Snapshot<Value, Label>,
) {
  require history.leads_from(before)
  claim every now: Snapshot<Value, Label> {
    if history.accepts(none, now, before) { history.has_recorded(history, before, now) }
  } by {
    if history.accepts(none, now, before) and not history.open.is_empty() {
      going_on(history, history, now, before)
    }
  }
}

proof fn idling<Value: Owned + Copy, Label: Owned + Copy>(
  history: History<Value, Label>,
  step: Step<Value, Label>,
  before: Snapshot<Value, Label>,
) {
  require history.leads_from(before), not step.has_acted
  claim every now: Snapshot<Value, Label> {
    if step.leads(now, before) { history.has_recorded(history, before, now) }
  } by {
    if step.leads(now, before) {
      leads_nowhere(step.patch, now, before)
      resting(history, now, before)
    }
  }
}

proof fn merging<Value: Owned + Copy, Label: Owned + Copy>(
  earlier: History<Value, Label>,
  history: History<Value, Label>,
  step: Step<Value, Label>,
  before: Snapshot<Value, Label>,
) {
  spec last = earlier.open.size - 1

  require earlier.leads_from(before), history.is_around(earlier)
  require history.open[last].has_acted,
    history.open[last].patch.joins(earlier.open[last].patch, step.patch)

  claim every now: Snapshot<Value, Label> {
    if step.leads(now, before) { history.has_recorded(earlier, before, now) }
  } by {
    if step.leads(now, before) {
      prove every then: Snapshot<Value, Label> {
        if earlier.open[last].leads(before, then) { history.open[last].leads(now, then) }
      } by {
        if earlier.open[last].leads(before, then) {
          joining(history.open[last].patch, earlier.open[last].patch, step.patch, now, before, then)
        }
      }
    }
  }
}

proof fn remembering<Value: Owned + Copy, Label: Owned + Copy>(
  earlier: History<Value, Label>,
  history: History<Value, Label>,
  step: Step<Value, Label>,
  before: Snapshot<Value, Label>,
) {
  spec all = earlier.done.into_list() + [step]

  require earlier.leads_from(before),
    earlier.open.is_empty(),
    history.open.is_empty(),
    history.undone.is_empty()
  require history.limit == earlier.limit,
    identical(history.timeline(), earlier.timeline().remembering(before))
  require identical(history.done.into_list(), if all.size > earlier.limit { all[1..] } else { all })

  claim every now: Snapshot<Value, Label> {
    if step.leads(now, before) { history.has_recorded(earlier, before, now) }
  }
}

proof fn opening<Value: Owned + Copy, Label: Owned + Copy>(
  earlier: History<Value, Label>,
  history: History<Value, Label>,
  now: Snapshot<Value, Label>,
) {
  require earlier.leads_from(now), now.is_valid()
  require identical(history, History { ..earlier, open: history.open, model: history.model })
  require identical(history.timeline(), earlier.timeline().beginning(now))
  require history.open.last() is some(step)
    and step.patch.is_empty()
    and identical(history.open, earlier.open + [step])
  claim history.leads_from(now)
}

proof fn closing<Value: Owned + Copy, Label: Owned + Copy>(
  earlier: History<Value, Label>,
  history: History<Value, Label>,
  now: Snapshot<Value, Label>,
) {
  require earlier.leads_from(now), not earlier.open.is_empty()
  require identical(history, History { ..earlier, open: history.open, model: history.model })
  require identical(history.timeline(), earlier.timeline().closing()),
    identical(history.open, all_but_last(earlier.open))
  claim earlier.timeline().open.last() is some(then)
    and history.leads_from(then)
    and earlier.open[history.open.size].leads(now, then)
}

proof fn starting<Value: Owned + Copy, Label: Owned + Copy>(
  earlier: History<Value, Label>,
  history: History<Value, Label>,
  jump: Jump,
  step: Step<Value, Label>,
  now: Snapshot<Value, Label>,
) {
  require earlier.leads_from(now),
    identical(history.timeline(), earlier.timeline().jumping(jump, now))
  require match jump {
    :cancel => identical(history, History { ..earlier, open: history.open, model: history.model })
      and identical(earlier.open, history.open + [step])
    :undo => identical(history, History { ..earlier, done: history.done, model: history.model })
      and identical(earlier.done.into_list(), history.done.into_list() + [step])
      and earlier.open.is_empty()
    :redo => identical(history, History { ..earlier, undone: history.undone, model: history.model })
      and identical(earlier.undone, history.undone + [step])
      and earlier.open.is_empty()
  }

  claim earlier.timeline().target(jump) is some(then)
    and step.leads(now, then)
    and history.is_midway(jump, now, then)

  (model, next) = (earlier.timeline(), history.timeline())
  match jump {
    :cancel => closing(earlier, history, now)
    :undo => linking(earlier.done.into_list(), now, model.done, history.done.into_list(), next.done)
    :redo => linking(earlier.undone, now, model.undone, history.undone, next.undone)
  }
}

pub proof fn finishing<Value: Owned + Copy, Label: Owned + Copy>(
  earlier: History<Value, Label>,
  history: History<Value, Label>,
  jump: Jump,
  step: Step<Value, Label>,
  from: Snapshot<Value, Label>,
  to: Snapshot<Value, Label>,
  now: Snapshot<Value, Label>,
) {
  require earlier.is_midway(jump, from, to), history.has_finished(earlier, jump, step)
  require now.restores(to), step.leads(now, from)
  claim history.leads_from(now) and identical(history.timeline(), earlier.timeline())

  model = earlier.timeline()

  // The steps that are left led from `to`, so they lead from a system that's just like it.
  match jump {
    :cancel => resting(history, now, to)
    :undo => still_chain(history.done.into_list(), now, to, model.done)
    :redo => still_chain(history.undone, now, to, model.undone)
  }
}
