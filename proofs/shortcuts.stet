// What it means for a draft's shortcuts to be true.

part of graph

// Whether a relation is among a busy variable's watchers, or needn't be.
spec fn Shortcuts.is_told(self, relation: Relation, variable: Variable) -> Bool {
  watchers = @watchers.get(variable) else return true
  watchers.has(relation) or @tracked_by.get(variable) == relation
}

// Whether a relation would hear of a change to any of its variables.
spec fn Draft.is_watching(self, relation: Relation) -> Bool {
  every variable: Variable {
    if @involves(relation, variable) { @shortcuts.is_told(relation, variable) }
  }
}

spec fn Draft.has_true_watchers(self) -> Bool {
  opaque
  (every _, watchers in @shortcuts.watchers {
    every relation in watchers { @has(relation) }
  })
    and every output: Variable {
      if @source_of(output).writer is some(writer) and not @is_stale(output) {
        @is_watching(writer)
      }
    }
}

// Whether a lineup has just a relation's outputs, and is right about each variable that it tracks.
pub spec fn Draft.is_lined_up_in(self, relation: Relation, lineup: Lineup) -> Bool {
  @has(relation) and every variable: Variable {
    lineup.methods.has(variable) == @can_compute(relation, variable)
      and if lineup.walkabouts.get(variable) is some(walkabout) {
        walkabout == @source_of(variable).walkabout
      } else {
        lineup.untracked.has(variable) or not @involves(relation, variable)
      }
  }
}

spec fn Draft.has_true_lineups(self) -> Bool {
  opaque
  (every relation, lineup in @shortcuts.lineups { @is_lined_up_in(relation, lineup) })
    and every relation: Relation {
      every variable: Variable {
        (@shortcuts.tracked_by.get(variable) == relation)
          == (@shortcuts.lineups.get(relation) is some(lineup) and lineup.walkabouts.has(variable))
      }
    }
}
