# Reviews

## 2027-01-07, at 3553a4c
I found three slow calls, and no wrong answer, lost data or panic.

### What I tried
- 5 million random calls from a separate project, on 4 to 40 variables, judged by a model of my own: which relations are enforced, ties, values, refusals, `set` against a drag, and changing a strength back or undoing it.
- The project's random calls and steps, widened to eight variables, four to a relation and three open edits.
- Empty edits, the lowest and highest levels, odd names, and the gaps that README.md and NOTES.md name.
- Releasing a program with a claim of its own, whose values hold floats, lists and text. It passed in 106 s.
- Large columns, running totals and boxes, changing one stay or the order of an edit to compare times.

### Bugs
Each of these is one call whose time grows with its size squared. README.md says that a call takes about 1 µs for each relation that it reaches, that a relation costs in proportion to its variables, and that only two things take squared time. These are neither of the two. Times are from `stet build`. A "sum" is a required relation with a method for its total and then one for each part.

1. **Ending a drag of a column takes minutes if its total has a stay.** Add n parts and a total, a weak stay on each part in order, a medium stay on the total, and the sum. Begin a strong edit of all the parts, update it once, and call `end_edit`. It only has to bring the stays back, so it should take about as long as `begin_edit` did, as it does without the total's stay.

   | n | `begin_edit` | `end_edit` | `end_edit` with no stay on the total |
   |-|-|-|-|
   | 4,000 | 9 ms | 0.6 s | 6 ms |
   | 20,000 | 58 ms | 17 s | 38 ms |
   | 100,000 | 0.2 s | 453 s | 0.2 s |

2. **Setting many boxes that read one shared total takes over a minute.** Add n parts, each with a required stay, and their sum, `base`. Add n boxes, each with a weak stay on `width` and then on `left`, the sum `right = left + width + base` with `base` in `reads`, and the sum `edges = left + right`. Give every box's `edges` a value in one strong `set`. No two boxes lead into the same cycle, and the call reaches some 5n relations, so it should take well under a second. It took 4 s for n = 2,000, 18 s for 4,000 and 71 s for 8,000. If the boxes don't read `base`, 8,000 take 84 ms.

3. **Solving a sum for its last part is slow if the total is listed first.** Add n parts and their sum, with no stays. In one strong `set`, give values to the total and then to every part but the last. It took 0.9 s for n = 4,000 and 25 s for 20,000. It should take as long as with the total listed last, which gives the same last part in 6 ms and 37 ms.

### For the owner to decide
NOTES.md or README.md allows each of these, but they could hurt a user. I saw each one. "The box" has a medium stay on `width`, a weak one on `left`, and the required `right = left + width` and `edges = left + right`.
- **A padlock can refuse to open.** In the box, make `left`'s stay required, and add a stay on `edges` at level 150, which is accepted. Making `left`'s stay weak again is refused as a cycle.
- **A drag can refuse to end.** In the box, drag `left`, remove its stay, and add a weak stay on `edges`. `end_edit` is refused as a cycle, and the drag stays open.
- **An edit can be refused as a cycle though a plan exists.** In the box, a required `set` of `edges` is refused, though giving up the stay on `width` would do. With `mark = left + edges` too, so is a strong `set` of both `edges` and `mark`, in either order, which outranks both stays.
- **Locking and unlocking can change who wins a tie.** Add a weak "x is 5" and then a medium "x is 7". Making the second weak gives x = 5, but if that's done during a drag of x, the drag's end gives 7. Making it required and then weak again now gives 5. The random calls found the same with no drag, after a cycle had left an older equal waiting. NOTES.md's open question says that changing a strength and changing it back leaves the same one enforced, which isn't so in these cases.
- **A `set` that returns false can leave a value that nobody gave.** NOTES.md's example, which sets `total` to 100 and `x` to 10, leaves `total` at 95.
- **A handle from another system silently edits the wrong variable.** With one variable in each of two systems, setting the first's handle in the second returns true, and overwrites the second's variable.
