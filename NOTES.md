# Notes

## Rules that must always hold
These hold inside steps too, and after each cancel, undo and redo.
1. After a call succeeds, all my required relations hold, and so does each preference that's reported as enforced, provided that my methods are correct.
2. A preference is never given up for weaker ones, however many there are.
3. A call that fails changes nothing, whether it was refused or one of my methods failed.
4. A refusal is real, and names the relations that cause it: required ones that can't all be enforced, or ones that would be computed from each other. The relations that a cycle names are a cycle by themselves, and each one of them is needed for it, even a stay or an edit.
5. An edit runs only the methods downstream of it, each once, and never by a plan that's out of date. But if a preference comes back at the end of a `set`, that runs the methods downstream of it, so some may run again. While the system's relations and variables stay the same, it isn't planned again.
6. A handle never reaches anything but the one thing that it was made for, whatever I remove, cancel, undo or redo. Only cancel, undo and redo bring back what was removed.
7. If `set` or `update` returns true, each of my variables has the value that I gave it.
8. After a cancel or an undo, the system is just as it was before the step, and after a redo, just as it was after it. Later calls answer as they would have then, apart from the history and which new handles they give. Those three run no method, and are never refused for a conflict or a cycle.
9. A relation's strength is the one that I last gave it, unless I've cancelled or undone that. Changing it never changes any relation's handle, name, variables, methods or age in ties, or any other relation's strength.
10. The list of open edits has each edit that's open and no other.
11. README.md's example, the demo and my own ordinary programs can be proved and released as they're written, whatever their values are, and even if their methods fail or have effects. If my program has nothing of its own to prove, I wait for none of the package's proofs.

## Other rules

### Ties
A relation is as old as the call that added it, and an open edit is as old as its `begin_edit`.
- **When relations come and go,** a new preference or edit never displaces one of the same strength. Of equally strong preferences, the newest gives way first and the oldest comes back first, unless that would make a cycle. But when an edit ends, those that it displaced come back before their equals, so an older one can be left waiting behind a newer.
- **When a change of strength makes a tie,** the newest gives way, unless that would make a cycle. That's never a reason to refuse the change. Which relations take part depends on the one that changed:
  - If it's waiting, it alone gets a turn. It takes the place of the newest enforced equal that it competes with, if that one is newer than itself. Other equals go on waiting, even older ones. So if a weak "x is 5" waits behind a weak "x is 7", raising an "x is 6" whose age is between theirs to weak makes x 6.
  - If it's enforced, the waiting equals that are older than it, and compete with it, get a turn, oldest first. So a stay that's lowered to the strength of an earlier drag lets the drag go on.
  - A tie that it has no part in stays as it is. Changing a strength and changing it back needn't leave the same one enforced.
- **Of variables that are edited together and compete,** the one that's listed first wins, unless it would make a cycle.
- **If nothing need give way,** a new relation changes the free variable that's nearest, and of those, the one whose method is listed first. If that would make a cycle, it may change any other.

### Conflicts and cycles
- A relation has at least one method, and lists each variable once, so it has at most one method for each.
- Required relations conflict by which variables they could compute, even if their values agree. Two required stays on one variable conflict, and `a = b` given twice is a cycle.
- A preference that's outranked is accepted and waits. Any other has to be enforced, as a required relation does, and the call is refused if that would close a cycle. That goes for one that's new or raised, and for one that a removal, the end of an edit or a lower strength brings back. So a weak stay that's added during a drag can keep the drag from ending, until I remove one of the named relations.
- `set` is never refused for ending its edit, and nor is `end_edit` refused if no relation or other edit has come or gone, and no strength has changed, since `begin_edit`.
- When one relation comes, goes or changes its strength, a cycle is reported only if it can't be avoided by other methods, or by another choice of the one equally strong preference that gives way or comes back. No other preference is given up to avoid it. With `right = left + width`, `edges = left + right` and only a weak stay on `width`, even a required edit of `edges` is refused.
- An edit of several variables is planned a variable at a time, so it can be refused though a plan exists. In that box, with `mark = left + edges`, a weak stay on `left` and a medium one on `width`, an edit of both `edges` and `mark` is refused as a cycle.
- A refusal lists its relations oldest first, except that a cycle's list begins with the one that the planner was trying to enforce. If a removal or a lower strength was refused, that's a waiting preference, which can always be removed, or a waiting edit. Each is named with its handle, apart from an edit and a new relation that's refused. A stay is named "stay on x", and an edit "edit of x".

### Values
- A change of strength acts at once. A waiting relation that's no longer outranked is enforced, and an enforced one gives way to the best waiting preference that it no longer outranks. If no relation gives way or comes back, no method runs, and the same relation decides each variable.
- `set` gives the values that `begin_edit`, one `update` and `end_edit` would, so a preference that it outranked holds again. A stay keeps the new value, but a relation such as "x is 5" computes the variable again, and `set` then returns false, even if it's `:required` or the value comes out the same. A stay that gave way meanwhile keeps the result. With `total = x + y`, a weak "x is 5" and a stay on `y`, setting `total` to 100 and `x` to 10 gives 95 = 5 + 90.
- An edit that's outranked doesn't remember the values that it was given. Once it's enforced again, it holds what its variable has until the next update.
- A relation that only changes direction isn't run again, so a method that rounds doesn't disturb a value that was just set.

### Steps
- Keeping or cancelling with no step open is refused with `:no_open_step`, and undoing, redoing or setting the limit in a step with `:step_is_open`. With no such step, an undo or a redo is refused with `:nothing_to_undo` or `:nothing_to_redo`.
- A step holds one old copy of each thing that it changed, however often, and nothing of what it both added and removed.
- A step is remembered if it added, removed or wrote anything, even if that left the system as it was. Beginning an edit adds something, ending one removes something, and storing the value that a variable already has is a write. So is changing a strength.
- An inner step's name is dropped when it's kept.
- While a step is open, the steps to undo and redo are still named, and undo and redo are refused for the open step even if there's nothing to undo or redo.
- The limit counts the steps that can be undone and those that can be redone, together. It doesn't count open steps, and setting it isn't a step.
