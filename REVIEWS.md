# Reviews

## 2027-01-07, at 3553a4c
I found three slow calls, and no wrong answer, lost data or panic.

### What I tried
- 5 million random calls from a separate project, on 4 to 40 variables, judged by a model of my own: which relations are enforced, ties, values, refusals, `set` against a drag, and changing a strength back or undoing it.
- The project's random calls and steps, widened to eight variables, four to a relation and three open edits.
- Empty edits, the lowest and highest levels, odd names, and the gaps that README.md and NOTES.md name.
- Releasing a program with a claim of its own, whose values hold floats, lists and text. It passed in 106 s.
- Large columns, running totals and boxes, changing one stay or the order of an edit to compare times.

### Bugs
Each of these is one call whose time grows with its size squared. README.md says that a call takes about 1 µs for each relation that it reaches, that a relation costs in proportion to its variables, and that only two things take squared time. These are neither of the two. Times are from `stet build`. A "sum" is a required relation with a method for its total and then one for each part.

1. **Ending a drag of a column takes minutes if its total has a stay.** Add n parts and a total, a weak stay on each part in order, a medium stay on the total, and the sum. Begin a strong edit of all the parts, update it once, and call `end_edit`. It only has to bring the stays back, so it should take about as long as `begin_edit` did, as it does without the total's stay.

   | n | `begin_edit` | `end_edit` | `end_edit` with no stay on the total |
   |-|-|-|-|
   | 4,000 | 9 ms | 0.6 s | 6 ms |
   | 20,000 | 58 ms | 17 s | 38 ms |
   | 100,000 | 0.2 s | 453 s | 0.2 s |

2. **Setting many boxes that read one shared total takes over a minute.** Add n parts, each with a required stay, and their sum, `base`. Add n boxes, each with a weak stay on `width` and then on `left`, the sum `right = left + width + base` with `base` in `reads`, and the sum `edges = left + right`. Give every box's `edges` a value in one strong `set`. No two boxes lead into the same cycle, and the call reaches some 5n relations, so it should take well under a second. It took 4 s for n = 2,000, 18 s for 4,000 and 71 s for 8,000. If the boxes don't read `base`, 8,000 take 84 ms.

3. **Solving a sum for its last part is slow if the total is listed first.** Add n parts and their sum, with no stays. In one strong `set`, give values to the total and then to every part but the last. It took 0.9 s for n = 4,000 and 25 s for 20,000. It should take as long as with the total listed last, which gives the same last part in 6 ms and 37 ms.

### For the owner to decide
NOTES.md or README.md allows each of these, but they could hurt a user. I saw each one. "The box" has a medium stay on `width`, a weak one on `left`, and the required `right = left + width` and `edges = left + right`.
- **A padlock can refuse to open.** In the box, make `left`'s stay required, and add a stay on `edges` at level 150, which is accepted. Making `left`'s stay weak again is refused as a cycle.
- **A drag can refuse to end.** In the box, drag `left`, remove its stay, and add a weak stay on `edges`. `end_edit` is refused as a cycle, and the drag stays open.
- **An edit can be refused as a cycle though a plan exists.** In the box, a required `set` of `edges` is refused, though giving up the stay on `width` would do. With `mark = left + edges` too, so is a strong `set` of both `edges` and `mark`, in either order, which outranks both stays.
- **Locking and unlocking can change who wins a tie.** Add a weak "x is 5" and then a medium "x is 7". Making the second weak gives x = 5, but if that's done during a drag of x, the drag's end gives 7. Making it required and then weak again now gives 5. The random calls found the same with no drag, after a cycle had left an older equal waiting. NOTES.md's open question says that changing a strength and changing it back leaves the same one enforced, which isn't so in these cases.
- **A `set` that returns false can leave a value that nobody gave.** NOTES.md's example, which sets `total` to 100 and `x` to 10, leaves `total` at 95.
- **A handle from another system silently edits the wrong variable.** With one variable in each of two systems, setting the first's handle in the second returns true, and overwrites the second's variable.

## 2027-01-07, a second review, at e88a6a9
I found a refusal that blames the wrong relation, steps that keep memory, and two more slow calls. I found no wrong value, lost data or panic. The code is as it was for the review above, whose bugs I didn't try again.

### What I tried
- 300,000 random sets of three to five required sums. For each cycle, I added the named relations by themselves, and then tried again without them.
- The memory of a long history, large values, and undoing a drag that wasn't in a step.
- Chains, stars, trees and ladders, with stays and edits in three orders and the history on. I timed `set`, drags, changes of strength, removals, keep, cancel, undo and redo at two sizes. Only bug 3 stood out.
- Values that are optionals, `Frozen` maps, ranged numbers and records with a `where`, and labels that are text, Bools, optionals and stored functions. All gave the right answers through steps and undo, and were released with a claim of their own (41 to 86 s) and without. One was under `must only panic explicitly`.
- Using the package from a web page, and from a package that was released for Python and JavaScript. All worked.

### Bugs
Times and memory are from `stet build`. A "sum" is a required relation with a method for each variable, in the order written.

1. **A cycle can name an innocent relation, and leave out the one that causes it.** Add `left`, `width`, `right` and `edges`, a weak stay on `edges`, and the sums "box" (`right = left + width`) and "edges" (`edges = left + right`). Then add the box a second time, as the sum "again" (`right = width + left`). The refusal should name "again" and "box", since SPEC.md has it name the relations involved, and rule 4 of NOTES.md those that cause it. It says "these relations would form a cycle: 'again', 'edges'". Those two are accepted together if there's no "box". A user who removes "edges", as the message suggests, is refused again, and only then hears of "box". In 3,749 of the 64,760 random cycles, the named relations were accepted by themselves, and leaving out all but the new one didn't help.

2. **A remembered step keeps memory for all that it both added and removed.** Add `x`, and set the history's limit to 1,000. Make 1,000 steps. In each, add n variables with a weak stay on each, as an editor might for a drag's snap guides, set `x`, remove the stays and the variables, and keep the step. README.md says that a step holds "nothing of what it both added and removed", so each should hold only the old `x`, whatever n is. The program's peak was 13 MB for n = 0, 357 MB for 1,000 and 2.8 GB for 5,000. With a limit of 1, it was 13 MB for each n.

3. **Moving a group of shapes takes minutes if they're listed newest first.** Add `origin`, n offsets with a weak stay on each in order, and for each the sum `x = origin + offset`. In one strong `set`, give every `x` its value plus 5. There's no cycle and no relation has over three variables, and README.md says that an edit of many variables doesn't pay again for what's downstream of them all. So the order shouldn't matter. Both orders move `origin` to 5 and leave the offsets alone. `begin_edit` is as slow.

   | n | oldest first | newest first |
   |-|-|-|
   | 4,000 | 7 ms | 0.6 s |
   | 20,000 | 51 ms | 25 s |
   | 50,000 | 0.14 s | 202 s |

4. **An update pays for the whole size of each input, for every method that reads it.** Take values that are `number(Int) | column(List<Text>)`. Add `scroll`, a column of names, and 10,000 cells. Each cell has a required relation with one method, which has `scroll` and the column in `reads`, and returns the length of one name. Begin a strong edit of `scroll`, and update it once. README.md says that an update takes about 7 ns for each method, plus the method's own time, so the column's size shouldn't matter. One update, which is one frame of a drag, took 0.7 ms with one name, 66 ms with 1,000, 0.7 s with 10,000 and 7.8 s with 100,000. With the column in a `Frozen` the last took 1.3 ms, but nothing tells a user to do that.

### For the owner to decide
- **An undo can leave a variable held by a drag that the user has finished.** README.md allows it, since an undo brings back open edits. Set the history's limit to 2. Outside any step, begin a strong edit of `x`, update it three times and end it. One undo opens the drag again, with nothing to redraw, and a strong `set` of `x` then returns false. Undoing all that's left doesn't close it, since its beginning has been forgotten, and `remove_variable` is refused for "edit of x". No call lists the open edits or gives their handles. So a program that dropped the handle at `end_edit` can only redo, and loses that too with its next change.
