# Notes

## Rules that must always hold
1. After a call succeeds, all my required relations hold, and so does each preference that's reported as enforced, provided that my methods are correct.
2. A preference is never given up for weaker ones, however many there are.
3. A call that fails changes nothing, whether it was refused or one of my methods failed.
4. A refusal is real, and names the relations that cause it: required ones that can't all be enforced, or ones that would be computed from each other. The relations that a cycle names are a cycle by themselves, and each one of them is needed for it, even a stay or an edit.
5. An edit runs only the methods downstream of it, each once, and never by a plan that's out of date. But if a preference comes back at the end of a `set`, that runs the methods downstream of it, so some may run again. While the system's relations and variables stay the same, it isn't planned again.
6. A handle never reaches anything but the one thing that it was made for, whatever I remove, cancel, undo or redo. Only cancel, undo and redo bring back what was removed.
7. If `set` or `update` returns true, each of my variables has the value that I gave it.
8. After a cancel or an undo, the system is just as it was before the step, and after a redo, just as it was after it. Later calls answer as they would have then, apart from the history and which new handles they give.
9. All of these hold inside steps, and after each cancel, undo and redo. Those three run no method, and are never refused for a conflict or a cycle.
10. README.md's example, the demo and my own ordinary programs can be proved and released as they're written, whatever their values are, and even if their methods fail or have effects. If my program has nothing of its own to prove, I wait for none of the package's proofs.
11. A relation's strength is the one that I last gave it, unless I've cancelled or undone that.
12. Changing a strength never changes any relation's handle, name, variables, methods or age in ties, or any other relation's strength.
13. The list of open edits has each edit that's open and no other, whatever I cancel, undo or redo.

## Other rules
- A new preference or edit never displaces one of the same strength.
- Of equally strong preferences, the newest gives way first and the oldest comes back first, unless that would make a cycle. When an edit ends, those that it displaced come back before their equals.
- A change of strength acts at once. A waiting relation that's no longer outranked is enforced, and an enforced one gives way to the best waiting preference that it no longer outranks. If no relation gives way or comes back, no method runs, and the same relation decides each variable.
- If a change of strength makes a relation tie with others that it competes with, the newest of them gives way, whichever was enforced before, unless that would make a cycle. A tie that it has no part in stays as it is. An open edit is as old as its `begin_edit`, so a stay that's raised to the strength of a later drag stops the drag. Changing a strength and changing it back needn't leave the same one enforced.
- A change of strength is refused as a conflict if it makes a relation required that can't be enforced. It's refused as a cycle if that relation, or a stronger preference that it was holding back, has to be enforced and would close one. A tie is never a reason to refuse it.
- If nothing need give way, a new relation changes the free variable that's nearest, and of those, the one whose method is listed first. If that would make a cycle, it may change any other.
- Of variables that are edited together and compete, the one that's listed first wins, unless it would make a cycle.
- A preference that's outranked is accepted and waits. One that isn't outranked and would close a cycle is refused, as a required relation would be.
- When one relation comes, goes or changes its strength, a cycle is reported only if it can't be avoided by other methods, or by another choice of the one equally strong preference that gives way or comes back. No other preference is given up to avoid it.
- A cycle's list begins with the relation that the planner was trying to enforce. If a removal or a lower strength was refused, that's a waiting preference, which can always be removed, or a waiting edit.
- A new relation that's refused and an edit are named without a handle. A relation whose change of strength is refused is named with its own. A stay is named "stay on x", and an edit "edit of x".
- A conflict, and a refusal to remove a variable that's in use, list their relations oldest first. So does a cycle, after its first.
- `set` gives the values that `begin_edit`, one `update` and `end_edit` would, so a preference that it outranked holds again. A stay keeps the new value, but a relation such as "x is 5" computes the variable again, and `set` then returns false, even if it's `:required` or the value comes out the same.
- `set` is never refused for ending its edit, and nor is `end_edit` refused if no relation or other edit has come or gone, and no strength has changed, since `begin_edit`.
- An edit that's outranked doesn't remember the values that it was given. Once it's enforced again, it holds what its variable has until the next update.
- A relation that only changes direction isn't run again, so a method that rounds doesn't disturb a value that was just set.
- A relation has at least one method, and lists each variable once, so it has at most one method for each.
- A removal, or the end of an edit, is refused if it brings back a preference that closes a cycle. I can remove one of the named relations first. So a weak stay that's added during a drag can keep the drag from ending.
- Required relations conflict by which variables they could compute, even if their values agree. Two required stays on one variable conflict, and `a = b` given twice is a cycle.
- A stay that nothing outranks doesn't give way to avoid a cycle. With `right = left + width`, `edges = left + right` and only a weak stay on `width`, even a required edit of `edges` is refused.
- An edit of several variables is planned a variable at a time, so it can be refused though a plan exists. In that box, with `mark = left + edges`, a weak stay on `left` and a medium one on `width`, an edit of both `edges` and `mark` is refused as a cycle.
- `set` gives a variable its value even if a relation will take it back, and a stay that gives way meanwhile keeps the result. With `total = x + y`, a weak "x is 5" and a stay on `y`, setting `total` to 100 and `x` to 10 gives 95 = 5 + 90, and returns false.
- A handle from another system isn't detected, and may reach anything. That includes one that a copy made after the two parted.
- A step is remembered if it added, removed or wrote anything, even if that left the system as it was. Beginning an edit adds something, ending one removes something, and storing the value that a variable already has is a write. So is changing a strength, but giving a relation the one that it already has does nothing.
- An inner step's name is dropped when it's kept.
- While a step is open, the steps to undo and redo are still named, and undo and redo are refused for the open step even if there's nothing to undo or redo.
- The limit counts the steps that can be undone and those that can be redone, together. It doesn't count open steps, and setting it isn't a step.
