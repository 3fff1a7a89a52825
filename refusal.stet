// Why a call was refused.

import ./graph { Draft, Graph, Relation }
import ./planner { Obstacle }
import ./untangle

// A relation that has a part in something. It has no handle if it's the one that was refused, or if
// it stands for an edit.
pub data Involved { name: Text, relation: Relation? }

// - conflict: these required relations can't all be enforced, but could without any one of them.
// - cycle: these relations would be computed from each other, but needn't be without any one of
//   them. The first is the one that couldn't be enforced.
// - in_use: the variable can't be removed while these relations have it.
// - no_methods: the relation has no way to be enforced.
// - repeated_variable: the variable with this name was listed twice.
// - wrong_value_count: an update needs one value for each of the edit's variables.
// - unknown_…: the handle is for something that the system doesn't have, or no longer has.
// - no_open_step: there's no step to keep or cancel.
// - step_is_open: undoing, redoing and setting the history's limit have to wait until it's closed.
// - nothing_to_…: the history has no such step.
pub type Refusal =
  | conflict(List<Involved>)
  | cycle(List<Involved>)
  | in_use(List<Involved>)
  | no_methods
  | repeated_variable(Text)
  | wrong_value_count
  | unknown_variable
  | unknown_relation
  | unknown_edit
  | no_open_step
  | step_is_open
  | nothing_to_undo
  | nothing_to_redo

Refusal is Shown {
  fn text(self) -> Text {
    match self {
      :conflict(involved) => "these required relations conflict: {names(involved)}"
      :cycle(involved) => "these relations would form a cycle: {names(involved)}"
      :in_use(involved) => "the variable is used by these relations: {names(involved)}"
      :no_methods => "a relation needs at least one method"
      :repeated_variable(name) => "the variable '{name}' is listed twice"
      :wrong_value_count => "an update needs one value for each variable that's being edited"
      :unknown_variable => "there is no such variable"
      :unknown_relation => "there is no such relation"
      :unknown_edit => "there is no such edit"
      :no_open_step => "no step is open"
      :step_is_open => "a step is still open"
      :nothing_to_undo => "there is nothing to undo"
      :nothing_to_redo => "there is nothing to redo"
    }
  }
}

fn names(involved: [Involved]) -> Text { involved.map(each => "'{each.name}'").join(", ") }

// Puts the planner's reason in the caller's terms.
pub fn explain(obstacle: Obstacle, graph: Graph, draft: Draft) -> Refusal {
  match obstacle {
    :conflict(relations) => :conflict(relations.map(relation => describe(relation, graph, draft)))
    :cycle(blocked) => {
      relations = untangle.find_cycle(draft, blocked.relation, blocked.loser)
      :cycle(relations.map(relation => describe(relation, graph, draft)))
    }
  }
}

pub fn describe(relation: Relation, graph: Graph, draft: Draft) -> Involved {
  // The number of a relation that's only in the draft will go to the next one that's accepted.
  has_handle = graph.constraint(relation) is some(constraint) and constraint.kind is not :grip
  Involved {
    name: draft.constraint(relation).name,
    relation: if has_handle { relation } else { none },
  }
}
