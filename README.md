# deltablue
A Stet package that keeps relations among variables true, whichever of them is edited. You give each relation a strength, and methods that each compute one variable from the rest. The DeltaBlue planner chooses which to use, and replans only what a change reaches.

Add it with `stet add DIR local/deltablue`, where DIR is this folder.

```stet
import local/deltablue { System, medium, strong, weak }

type Op = add | subtract

// A method's inputs are the relation's other variables, in the order that they were listed.
fn evaluate(op: Op, inputs: [Int]) -> Int {
  match op {
    :add => inputs[0] + inputs[1]
    :subtract => inputs[0] - inputs[1]
  }
}

fn main() {
  var box = System<Int, Op>.new()
  left = box.add_variable("left", 10)
  width = box.add_variable("width", 30)
  right = box.add_variable("right", 0)

  // Stays say what should keep its value. This box would rather move than stretch.
  box.add_stay(width, medium)
  box.add_stay(left, weak)
  methods = [(right, Op.add), (left, Op.subtract), (width, Op.subtract)]
  box.add_relation("right = left + width", :required, methods, evaluate)
  Console.print("right is {box.value(right)}")  // right is 40

  // A step makes several calls one change, which can be cancelled, or kept and later undone.
  box.set_history_limit(100)
  box.begin_step("Move")

  // A drag plans once, and each update reuses the plan.
  drag = box.begin_edit([right], strong)
  for x in [50, 60] {
    if not box.update(drag, [x], evaluate) { Console.print("something stronger holds it") }
  }

  box.end_edit(drag, evaluate)
  box.keep_step()
  Console.print("left is {box.value(left)}")  // left is 30

  if box.step_to_undo() is some(name) {
    Console.print("Undo {name}")  // Undo Move
  }

  to_redraw = box.undo()
  Console.print("{to_redraw.map(variable => box.value(variable))}")  // [10, 40]
}
```

demo/main.stet has a loan calculator whose values are a variant, and a drawing with a refused edit.

## Releasing your program
Adding the package and making a small program's first release take about 10 seconds in all, on four cores, and later releases a second or two. A release proves none of the package's claims, so your values may be numbers, variants or anything else, and your methods may fail or have effects.

Some programs take longer, or are refused:
- **If you have something of your own to prove,** Stet proves some of the package's claims again, for your types and methods. Any `claim`, `invariant` or `proved require` does that, even one that isn't about the package, and a `must` line can. It takes about a minute the first time, or several on a slow machine, and nearly as long again for each further pair of value and label types. Commit the proofs/found/ that it writes. Those proofs have held for numbers and variants, and for methods that fail, panic or have effects, but can't be tried for every program. If one fails for yours, please report it. Meanwhile make your claims `tested claim`s, and leave out those other lines.
- **Code under `must not panic` or `must terminate` can't call the package,** which isn't proved never to panic or to run for ever. Write `must only panic explicitly` in place of the first, and leave out the second.

## Calls
A `System<Value, Label>` holds any two types that can be copied. A strength is `:required` or `:preferred(level)`, where the higher level wins. `strong`, `medium` and `weak` are the levels 300, 200 and 100.

| Call | What it does |
|-|-|
| `add_variable(name, value)` | Returns a `Variable`. Names are only for messages. |
| `value(variable)` | Reads it. |
| `remove_variable(variable)` | Removes one that no relation or edit has, and returns its value. |
| `add_relation(name, strength, methods, evaluate, reads: [])` | Returns a `Relation`. Each method is an output and a label. The variables in `reads` are never changed by it, and come last among the inputs. |
| `add_stay(variable, strength)` | Adds a relation that says the variable should keep its value. |
| `remove_relation(relation, evaluate)` | Removes a relation or a stay. |
| `strength(relation)` | Reads the strength of a relation or a stay. |
| `set_strength(relation, strength, evaluate)` | Changes it, and enforces whichever preference then wins. The relation keeps its handle, and its age in ties. It's refused if that leads to a conflict or a cycle. Giving it the strength that it has does nothing. |
| `set([(variable, value), …], strength, evaluate)` | Edits once. Returns false if any of the variables was outranked, or was taken back by a preference such as "x is 5" once the edit was over. |
| `begin_edit(variables, strength)` | Returns an `Edit`, which holds the variables until `end_edit(edit, evaluate)`. |
| `update(edit, values, evaluate)` | Runs the edit's plan, and returns false if any of the variables is outranked. It replans by itself if relations have changed. |
| `affected_by(edit)` | Lists the variables that an update writes, such as those to redraw. |
| `open_edits()` | Lists the edits that are open, oldest first. It changes nothing, and isn't a step. |
| `is_enforced(relation)` | Says whether a preference is being kept, or is waiting behind others. |
| `determined_by(variable)` | Names the relation that decides it, or returns none if it's free. |
| `begin_step(name)` | Opens a step, inside any that's open. Calls in it act at once, and one that fails leaves it open. |
| `keep_step()` | Closes the innermost step. It becomes part of the one around it, or else is remembered. |
| `cancel_step()` | Closes the innermost step, and takes it back. That needs no history. |
| `set_history_limit(count)` | Sets how many steps are remembered, at first none, and empties the history. |
| `undo()`, `redo()` | Takes back the latest step, or brings back the one that was last undone. |
| `step_to_undo()`, `step_to_redo()` | Returns that step's name, or none if there's no such step. |

A call fails with a `Refusal`, or with whatever `evaluate` failed with, and then nothing has changed. A `:conflict` lists required relations that can't all be enforced, and a `:cycle` lists relations that would be computed from each other, with any stay or edit that forces them to be. Either list is a problem by itself, and wouldn't be without any one of its relations. Both give names and handles. Simultaneous equations aren't solved, so they're refused as cycles.

A `Variable`, a `Relation` and an `Edit` are handles, which can be compared and used as the keys of a Map or a Set.

A handle is for the system that made it and for later copies of that system. Its use with any other isn't detected, and may reach anything, even if that's a copy that parted before the handle was made. NOTES.md has the rules for ties.

## Steps and undo
A cancel, an undo or a redo brings back everything: values, variables, relations, stays, strengths, open edits, which relation decides each variable, and who counts as older in ties. It runs no method, and is never refused for a conflict or a cycle. What comes back has its old handle. The handle of something that was taken back is refused as unknown until a redo restores it, and is never given to anything else.

Those three and `keep_step` return the variables to redraw: the ones that now exist, and that the step added, removed, stored a value in or computed. Each is listed once, oldest first.

A call outside any step counts as a step with an empty name. Remembering a step forgets all that could be redone, and the oldest step if there are too many. One that added, removed and wrote nothing, and changed no strength, isn't remembered. A copy of a system has its own history and open steps.

So an undo can reopen a drag that you've ended, which then holds its variables until you end it again. Putting the whole drag in a step, as the example does, avoids that. Otherwise `open_edits` gives you its handle.

Keeping or cancelling is refused with `:no_open_step`. Undoing, redoing or setting the limit is refused with `:step_is_open`, and the first two also with `:nothing_to_undo` and `:nothing_to_redo`.

## Speed
An update takes about 7 ns for each method that it runs, plus the method's own time. Each method's inputs are copied, so put a large value in a `Frozen`. Other calls take about 1 µs for each relation that they reach, which are those downstream of the change and one path upstream, or all of those upstream if that path ends in a cycle. A relation with many variables costs in proportion to them. An edit of many variables doesn't pay again for what's downstream of them all. Nor does it, or its end, pay again for a variable or a wide relation that they share, such as a group's origin or a column's sum, in whatever order they're listed. Naming a cycle's relations takes about as long again as finding that there is one. A change of strength takes about as long as removing the relation and adding it again, or less. test/large.stet prints these times, and has been run with a million relations.

A step's time and memory go by what it touched, and so do those of cancelling, undoing or redoing it. It holds one old copy of each thing that it changed, however often, and nothing of what it both added and removed, even if that changed for a while which relations decide other variables. Among 50,000 boxes, a step that moves one takes under 10 µs with its undo and redo. In a step, a drag's later updates take about 15 ns a method. An update that's a step by itself takes about 30. If a cancel, an undo or a redo changes relations or edits, or takes a variable away, each open edit replans at its next update. test/steps.stet prints such times.

These take time in their number squared, which can be 10 s or more for 8,000:
- **Many calls that each reach everything.** So add stays before the relations that use their variables, build a long chain from its source, and take it apart from its far end.
- **Many variables or waiting preferences that all lead into the same cycle,** in one edit, one removal or one change of strength. Each is tried in turn.
- **Many variables in one edit that each reach far upstream,** because each turns the same long path around, or has to avoid a cycle below a large total that they all read.

## What's proved, and what's tested
These are proved, after any series of calls on a system of any size, inside steps and after each cancel, undo and redo too:
- **Required relations hold, if your methods are correct.** Each is enforced, and no two relations compute the same variable. In each enforced relation with methods, required or not, at least one method agrees with the values: running it would change nothing.
- **A preference is never given up for weaker ones.** If one is waiting, enforcing it would mean giving up a relation that's at least as strong. Enforcing a relation displaces at most one other. That one is weaker, or may be an equal preference when you change a strength.
- **A plan runs each method after those that compute its inputs.** That an update runs only the methods downstream of it, each once, is only tested.
- **A plan is reused.** An update replans only if a relation, a stay or an edit has come or gone, a strength has changed, a variable has gone, or there's been a cancel, an undo or a redo. It then keeps the new plan. It never runs one that would leave an enforced relation broken.
- **If `set` returns true, each variable has the value that it was given.** For `update`, that's only tested.
- **A call that fails changes nothing.**
- **Adding a stay or beginning an edit changes no value,** and `set` changes nothing but values and the history.
- **A handle reaches only what it was made for,** in its own system. None is given twice. Once a variable, a relation or an edit has been removed or taken back, any call with its handle fails, until a cancel, an undo or a redo brings it back. While a relation is there, only its strength can change.
- **`open_edits` lists each edit that's open and no other,** once each and oldest first.
- **A strength is the one that you last gave,** unless you've cancelled or undone that. `set_strength` changes no relation's handle, name, variables or methods, and no other relation's strength. If the strength is the same, it succeeds and changes nothing. That a relation keeps its age in ties is only tested.
- **A cancel or an undo gives the system that there was before the step, and a redo the one after it.** It has the same values, variables, relations, strengths, labels and open edits under the same handles, and the same relation decides each variable. These calls fail only if there's no such step, or if an undo or a redo finds a step open.
- **No change is left out of the history,** if its limit is above 0. Each outermost step that you keep, and each call outside a step, is remembered if it changed anything. That forgets what could be redone, and the oldest step if there are too many. A cancel leaves the history as it was.

promises.stet states the planner's two promises, timeline.stet says what steps mean, and deltablue.stet and proved.stet state the rest. The lemmas are in proofs/, and `stet prove` takes 7 to 12 minutes from nothing, on four cores.

Where the proofs stop:
- For a stay or an edit, the first two rules prove only whether it's enforced, and not what happens to its variable's value. So it's only tested that an enforced stay, even a required one, keeps that value, and that `set` and `update` never overwrite a variable that something stronger holds.
- The proofs of which relations are enforced don't depend on your types. The rest are for the types in this package, among them Int values with any methods, even ones that fail (proved.stet). Releasing a program that has no claims doesn't prove them for its types.
- That relations hold is proved for an `evaluate` that has no effects, and gives the same answer for the same label and inputs in every call.
- The proofs are about calls that return or fail. That no call panics or runs for ever is only tested, and indexes and counters are checked at run time.
- Two things are checked on each call that needs them, and not proved: that a plan has no cycle, and that `set` brings back every preference that it displaced. If either were false, the call would panic.
- The proofs don't say that a call succeeds when it should, or that `set` ever returns true.

These are only tested, by examples and by random calls on six variables, which a model judges by trying every possible plan:
- A call is refused only for a real reason, and a conflict or a cycle names just the relations that it needs. Cycles in larger systems are checked too, by adding their relations to fresh variables. No cycle is ever accepted. But an edit of several variables may be refused for a cycle that another plan would avoid (NOTES.md).
- `set` gives the values that an edit with one update would, and returns false only for the reasons above. `update` stores the values that it's given, and says whether it did.
- An update changes no variable but those that `affected_by` lists, and `determined_by` answers rightly.
- A change of strength that leaves the same relations enforced runs no method, and leaves each variable to the same relation.
- The rules for ties, which are in NOTES.md. Some of those have only examples. The shortcuts that a large edit takes (shortcuts.stet) are covered by the proofs, apart from ties, so larger random systems check that it's planned as it would be one variable at a time.

These are only tested too, by examples and by random steps, which are compared with a second system that goes back to whole copies:
- After a cancel or an undo, later calls answer as they would have before the step. That includes the order in which an update runs its methods, and in which `affected_by` lists its variables.
- The variables to redraw, the steps' names and which refusal is given are right, and a step that did nothing isn't remembered.
- By examples alone: a copy has its own history, and taking back a step that changed only values leaves plans in use.

The random calls also check the proved rules, and use removed handles. test/importer.sh adds the package to a separate project, where it runs the example above and tries what an importer can and can't do with a handle. test/release.sh proves, releases and runs the example, the demo and four other programs, each in its own project, and slow/release_with_claim.sh releases them with a claim added. test/large.stet checks answers at 100,000 relations, test/scaling.stet limits the time of single calls on large systems, and test/steps.stet limits the time and memory of steps.
