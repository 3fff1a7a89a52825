// What steps mean to a user: the system keeps whole copies of itself, and goes back to them.
// history.stet is proved to do the same with patches. None of this is compiled.

import ./deltablue { Edit, OpenEdit }
import ./graph { Graph, Relation, Variable }
import ./history { Jump }
import ./patch { are_alike }
import ./plan
import ./proofs/soundness { is_settled }

// A system at one moment, without its plans and its history.
pub spec data Snapshot<Value: Owned + Copy, Label: Owned + Copy> {
  graph: Graph,
  values: Map<Variable, Value>,
  labels: Map<Relation, List<Label>>,
  edits: Map<Edit, OpenEdit>,
  edits_made: Int,
}

// What a System claims of itself, which has to be so of each snapshot that it can go back to.
pub spec fn Snapshot.is_valid(self) -> Bool {
  opaque
  is_settled(@graph.draft())
    and (every variable: Variable {
      @values.has(variable) == @graph.draft().has_variable(variable)
    })
    and (every relation: Relation {
      @labels.has(relation) == (@graph.draft().kind_of(relation) == :methods)
    })
    and every handle, open in @edits { deltablue.is_numbered(handle, open, @edits_made, @graph) }
}

// Whether a system is just as it was earlier, though it may have given out more handles.
pub spec fn Snapshot.restores(self, then: Snapshot<Value, Label>) -> Bool {
  opaque
  @graph.restores(then.graph)
    and are_alike(@values, then.values)
    and are_alike(@labels, then.labels)
    and are_alike(@edits, then.edits)
    and @edits_made >= then.edits_made
}

pub spec fn Snapshot.holds_by<Value: Owned + Copy, Label: Owned + Copy, E>(
  self,
  evaluate: fn(Label, [Value]) -> Value fails E,
) -> Bool {
  plan.all_hold(@graph.draft(), @values, @labels, evaluate)
}

// The system as it was before each open step and each that can be undone, and after each that can
// be redone. In each list, the one to go to next is last.
pub spec data Timeline<Value: Owned + Copy, Label: Owned + Copy> {
  limit: Int = 0,
  open: List<Snapshot<Value, Label>> = [],
  done: List<Snapshot<Value, Label>> = [],
  undone: List<Snapshot<Value, Label>> = [],
}

pub spec fn Timeline.holds_by<Value: Owned + Copy, Label: Owned + Copy, E>(
  self,
  evaluate: fn(Label, [Value]) -> Value fails E,
) -> Bool {
  (every each in @open { each.holds_by(evaluate) })
    and (every each in @done { each.holds_by(evaluate) })
    and every each in @undone { each.holds_by(evaluate) }
}

pub spec fn Timeline.beginning(self, now: Snapshot<Value, Label>) -> Timeline<Value, Label> {
  Timeline { ..self, open: @open + [now] }
}

pub spec fn Timeline.closing(self) -> Timeline<Value, Label> {
  Timeline { ..self, open: all_but_last(@open) }
}

pub spec fn Timeline.remembering(self, before: Snapshot<Value, Label>) -> Timeline<Value, Label> {
  if not @open.is_empty() or @limit == 0 { return self }
  all = @done + [before]
  Timeline { ..self, done: if all.size > @limit { all[1..] } else { all }, undone: [] }
}

// Whether this is an earlier timeline after a call or a kept step, which led from `before` to
// `now`. It's only passed over if it changed nothing.
pub spec fn Timeline.has_recorded(
  self,
  earlier: Timeline<Value, Label>,
  before: Snapshot<Value, Label>,
  now: Snapshot<Value, Label>,
) -> Bool {
  opaque
  identical(self, earlier.remembering(before))
    or (identical(self, earlier) and now.restores(before))
}

// Where a jump leads, or none if it's refused.
pub spec fn Timeline.target(self, jump: Jump) -> Snapshot<Value, Label>? {
  match jump {
    :cancel => @open.last()
    :undo => if @open.is_empty() { @done.last() } else { none }
    :redo => if @open.is_empty() { @undone.last() } else { none }
  }
}

pub spec fn Timeline.jumping(
  self,
  jump: Jump,
  from: Snapshot<Value, Label>,
) -> Timeline<Value, Label> {
  match jump {
    :cancel => @closing()
    :undo => Timeline { ..self, done: all_but_last(@done), undone: @undone + [from] }
    :redo => Timeline { ..self, done: @done + [from], undone: all_but_last(@undone) }
  }
}

pub spec fn all_but_last<T: Exact>(items: [T]) -> [T] { items[..max(items.size - 1, 0)] }
