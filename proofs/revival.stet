// Why a removal or a change of strength leaves no preference waiting behind weaker ones.

part of counting

// Whether some relations have been removed, and since then none has been given up, and only those
// in `revived` have been enforced, which are of at least this rank.
pub spec fn is_revival(start: Draft, now: Draft, revived: [Relation], rank: Int) -> Bool {
  opaque

  claim if result { is_sound(now) }

  soundness.is_settled(start) and is_sound(now) and every relation: Relation {
    if now.has(relation) {
      now.constraint_of(relation) == start.constraint_of(relation)
        and if start.enforces(relation) {
          now.enforces(relation)
        } else {
          not now.enforces(relation) or (revived.has(relation) and now.rank(relation) >= rank)
        }
    }
  }
}

// Whether no relation that has one of these variables computes any other.
pub spec fn is_region(draft: Draft, region: [Variable]) -> Bool {
  every relation: Relation {
    every variable in region {
      if draft.output_of(relation) is some(output) and draft.involves(relation, variable) {
        region.has(output)
      }
    }
  }
}

// Whether the relations that computed variables outside the region are as they were.
spec fn spares_the_rest(start: Draft, now: Draft, region: [Variable]) -> Bool {
  every relation: Relation {
    if start.output_of(relation) is some(output) and not region.has(output) {
      now.constraint_of(relation) == start.constraint_of(relation)
        and now.output_of(relation) == output
    }
  }
}

// A preference that has no variable downstream of a change is outranked as it was.
proof fn far_is_outranked(
  start: Draft,
  now: Draft,
  region: [Variable],
  relation: Relation,
  held: [Variable],
) {
  require is_sound(start),
    is_sound(now),
    is_region(now, region),
    spares_the_rest(start, now, region)
  require now.constraint_of(relation) == start.constraint_of(relation)
  require now.has(relation), every variable in region { not now.involves(relation, variable) }
  require are_held(start, held, start.rank(relation)),
    is_inside(start, relation, held, start.rank(relation))
  claim is_outranked(now, relation)

  rank = start.rank(relation)
  far = held.filter(variable => not region.has(variable))
  prove every variable: Variable {
    far.has(variable) == (held.has(variable) and not region.has(variable))
  }

  prove every variable in far {
    now.source_of(variable).writer is some(writer) and is_inside(now, writer, far, rank)
  } by {
    if start.source_of(variable).writer is some(writer) {
      prove is_inside(start, writer, held, rank) and now.output_of(writer) == variable
      sound_for(now, writer)
    }
  }

  soundness.fencing(now, relation, far)
}

// Whether the relations that remain are as they were, and those that don't computed only these.
pub spec fn leaves_alone(start: Draft, now: Draft, vacated: [Variable]) -> Bool {
  every relation: Relation {
    if now.has(relation) {
      now.constraint_of(relation) == start.constraint_of(relation)
        and now.output_of(relation) == start.output_of(relation)
    } else {
      if start.output_of(relation) is some(output) { vacated.has(output) } else { true }
    }
  }
}

pub proof fn removing(start: Draft, now: Draft, region: [Variable], waiting: [Relation]) {
  require soundness.is_settled(start),
    is_sound(now),
    is_region(now, region),
    leaves_alone(start, now, region)
  require every relation: Relation {
    every variable in region {
      if now.involves(relation, variable) and not now.enforces(relation) { waiting.has(relation) }
    }
  }

  claim soundness.is_settled_but_for(now, waiting)
    and is_revival(start, now, [], rank_of(:required))

  prove every relation: Relation {
    every fence: Fence {
      if now.has(relation)
          and not now.enforces(relation)
          and not waiting.has(relation)
          and fence.keeps_out(start, relation) {
        is_outranked(now, relation)
      }
    }
  } by {
    if now.has(relation)
        and not now.enforces(relation)
        and not waiting.has(relation)
        and fence.keeps_out(start, relation) {
      far_is_outranked(start, now, region, relation, fence.held)
    }
  }

  prove every relation: Relation {
    if now.has(relation) and not now.enforces(relation) { soundness.may_wait(start, relation) }
  }
}

pub proof fn revising(
  start: Draft,
  now: Draft,
  revised: Relation,
  strength: Strength,
  region: [Variable],
  waiting: [Relation],
) {
  require soundness.is_settled(start), is_sound(now), is_region(now, region)
  require now.is_revision_of(start, revised, strength), now.has_outputs_of(start)
  require if start.output_of(revised) is some(output) {
    region.has(output)
  } else {
    waiting.has(revised)
  }

  require every relation: Relation {
    every variable in region {
      if now.involves(relation, variable) and not now.enforces(relation) { waiting.has(relation) }
    }
  }

  claim soundness.is_settled_but_for(now, waiting)

  prove every relation: Relation {
    every fence: Fence {
      if now.has(relation)
          and not now.enforces(relation)
          and not waiting.has(relation)
          and fence.keeps_out(start, relation) {
        is_outranked(now, relation)
      }
    }
  } by {
    if now.has(relation)
        and not now.enforces(relation)
        and not waiting.has(relation)
        and fence.keeps_out(start, relation) {
      far_is_outranked(start, now, region, relation, fence.held)
    }
  }

  prove every relation: Relation {
    if now.has(relation) and not now.enforces(relation) { soundness.may_wait(start, relation) }
  }
}

// Whether these variables keep out each of the relations that's waiting and of at least this rank.
spec fn keep_all_out(draft: Draft, held: [Variable], relations: [Relation], rank: Int) -> Bool {
  opaque
  are_held(draft, held, rank) and every relation in relations {
    if draft.has(relation) and not draft.enforces(relation) and draft.rank(relation) >= rank {
      is_inside(draft, relation, held, rank)
    }
  }
}

spec fn can_keep_all_out(draft: Draft, relations: [Relation], rank: Int) -> Bool {
  opaque
  any fence: Fence { keep_all_out(draft, fence.held, relations, rank) }
}

proof fn keeping_out(draft: Draft, fence: Fence, relations: [Relation], rank: Int) {
  require keep_all_out(draft, fence.held, relations, rank)
  claim can_keep_all_out(draft, relations, rank)
}

proof fn widening(draft: Draft, held: [Variable], relations: [Relation], rank: Int, fence: Fence) {
  require relations.size > 0, keep_all_out(draft, held, relations[1..], rank)
  require fence.keeps_out(draft, relations[0]), draft.rank(relations[0]) >= rank
  claim can_keep_all_out(draft, relations, rank)

  keeping_out(draft, Fence { held: held + fence.held }, relations, rank)
}

proof fn one_fence_will_do(draft: Draft, relations: [Relation], rank: Int) {
  require soundness.is_settled(draft)
  claim can_keep_all_out(draft, relations, rank)

  if relations.is_empty() { return }

  one_fence_will_do(draft, relations[1..], rank)
  first = relations[0]
  if draft.has(first) and not draft.enforces(first) and draft.rank(first) >= rank {
    prove is_outranked(draft, first)
    prove every rest: Fence {
      every fence: Fence {
        if keep_all_out(draft, rest.held, relations[1..], rank) and fence.keeps_out(draft, first) {
          can_keep_all_out(draft, relations, rank)
        }
      }
    } by {
      if keep_all_out(draft, rest.held, relations[1..], rank) and fence.keeps_out(draft, first) {
        widening(draft, rest.held, relations, rank, fence)
      }
    }
  }
}

// What the variable's writer computed at the start.
spec fn origin(start: Draft, now: Draft, variable: Variable) -> Variable {
  writer = now.source_of(variable).writer else return variable
  start.output_of(writer) else variable
}

spec fn has_outside_writer(now: Draft, variable: Variable, held: [Variable], rank: Int) -> Bool {
  now.source_of(variable).writer is some(writer) and not is_inside(now, writer, held, rank)
}

// A weaker relation may have moved inside the old fence, but only by leaving room outside it.
proof fn shut_out_by(
  start: Draft,
  now: Draft,
  revived: [Relation],
  relation: Relation,
  held: [Variable],
) {
  spec rank = now.rank(relation)

  require is_revival(start, now, revived, rank), keep_all_out(start, held, start.relations(), rank)
  require now.has(relation),
    not now.enforces(relation),
    costs_at_least(now, relation, rank_of(none) + 1)

  claim is_outranked(now, relation)

  taken = priced_from(now, rank_of(none) + 1)
  prices_hold(now, rank_of(none) + 1)
  prove is_sound(start) and are_held(start, held, rank)
  prove every each: Relation {
    if now.has(each) and not start.enforces(each) and now.rank(each) >= rank {
      is_inside(now, each, held, rank)
    }
  }

  outside = taken.filter(variable => has_outside_writer(now, variable, held, rank))
  prove every variable: Variable {
    outside.has(variable) == (taken.has(variable) and has_outside_writer(now, variable, held, rank))
  }

  prove every variable in outside {
    from = origin(start, now, variable)
    outside.has(from)
      and not held.has(from)
      and start.source_of(from).writer == now.source_of(variable).writer
      and now.source_of(variable).writer is some(writer)
      and now.output_of(writer) == variable
  } by {
    sound_at(now, variable)
    if now.source_of(variable).writer is some(writer) {
      prove start.enforces(writer) and now.constraint_of(writer) == start.constraint_of(writer)
      sound_for(start, writer)
      prove taken.has(origin(start, now, variable)) and not held.has(origin(start, now, variable))
      sound_at(now, origin(start, now, variable))
    }
  }

  none_to_spare(outside, variable => origin(start, now, variable))
  prove every variable in outside { not held.has(variable) }

  both = taken.filter(variable => held.has(variable))
  prove every variable: Variable {
    both.has(variable) == (taken.has(variable) and held.has(variable))
  }

  prove are_held(now, both, rank)
}

// A preference that has no room, when none that's weaker has been brought back, is outranked.
pub proof fn shut_out(start: Draft, now: Draft, revived: [Relation], relation: Relation) {
  require is_revival(start, now, revived, now.rank(relation)), now.has(relation)
  require now.enforces(relation) or costs_at_least(now, relation, rank_of(none) + 1)
  claim soundness.is_decided(now, relation)

  if now.enforces(relation) { return }
  rank = now.rank(relation)
  one_fence_will_do(start, start.relations(), rank)
  prove every fence: Fence {
    if keep_all_out(start, fence.held, start.relations(), rank) { is_outranked(now, relation) }
  } by {
    if keep_all_out(start, fence.held, start.relations(), rank) {
      shut_out_by(start, now, revived, relation, fence.held)
    }
  }
}
