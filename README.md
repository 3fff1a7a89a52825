# deltablue
This Stet package keeps relations among variables true, whichever of them you edit. A drawing editor can use it to keep shapes attached, and a loan calculator to solve for whichever field is left free.

You give each relation a strength, and methods that each compute one of its variables from the rest. A method is only a label, so you pass in a function that evaluates it. The DeltaBlue planner chooses which methods to run, and favours the stronger relations when they can't all hold. It doesn't solve simultaneous equations, and refuses them as cycles.

## An example
Add the package with `stet add DIR local/deltablue`, where DIR is this folder. This program then prints what its comments say.

```stet
import local/deltablue { System, medium, strong, weak }

type Op = add | subtract

// A method's inputs are the relation's other variables, in the order that they were listed.
fn evaluate(op: Op, inputs: [Int]) -> Int {
  match op {
    :add => inputs[0] + inputs[1]
    :subtract => inputs[0] - inputs[1]
  }
}

fn main() {
  var box = System<Int, Op>.new()
  left = box.add_variable("left", 10)
  width = box.add_variable("width", 30)
  right = box.add_variable("right", 0)

  // Stays say what should keep its value. This box would rather move than stretch.
  box.add_stay(width, medium)
  box.add_stay(left, weak)
  methods = [(right, Op.add), (left, Op.subtract), (width, Op.subtract)]
  box.add_relation("right = left + width", :required, methods, evaluate)
  Console.print("right is {box.value(right)}")  // right is 40

  // A step makes several calls one change, which can be cancelled, or kept and later undone.
  box.set_history_limit(100)
  box.begin_step("Move")

  // A drag plans once, and each update reuses the plan.
  drag = box.begin_edit([right], strong)
  for x in [50, 60] {
    if not box.update(drag, [x], evaluate) { Console.print("something stronger holds it") }
  }

  box.end_edit(drag, evaluate)
  box.keep_step()
  Console.print("left is {box.value(left)}")  // left is 30

  if box.step_to_undo() is some(name) {
    Console.print("Undo {name}")  // Undo Move
  }

  to_redraw = box.undo()
  Console.print("{to_redraw.map(variable => box.value(variable))}")  // [10, 40]
}
```

demo/main.stet has a loan calculator whose values are a variant, and a drawing with a refused edit.

## Calls
A `System<Value, Label>` holds any two types that can be copied. A strength is `:required` or `:preferred(level)`, where the higher level wins. `strong`, `medium` and `weak` are the levels 300, 200 and 100. A preference that's outranked waits until it can be enforced, and NOTES.md has the rules for ties.

| Call | What it does |
|-|-|
| `add_variable(name, value)` | Returns a `Variable`. Its name is only for messages. |
| `value(variable)` | Reads its value. |
| `remove_variable(variable)` | Removes one that no relation or edit has, and returns its value. |
| `add_relation(name, strength, methods, evaluate, reads: [])` | Returns a `Relation`. Each method is an output and a label. The variables in `reads` are never changed by it, and come last among the inputs. |
| `add_stay(variable, strength)` | Adds a relation that says the variable should keep its value. |
| `remove_relation(relation, evaluate)` | Removes a relation or a stay. |
| `strength(relation)`, `set_strength(relation, strength, evaluate)` | Reads or changes its strength. Giving it the one that it has does nothing. |
| `set([(variable, value), …], strength, evaluate)` | Edits once. Returns false if a variable was outranked, or a preference such as "x is 5" then took it back. |
| `begin_edit(variables, strength)` | Returns an `Edit`, such as a drag, which holds the variables until `end_edit(edit, evaluate)`. |
| `update(edit, values, evaluate)` | Gives them values, and returns false if one is outranked. |
| `affected_by(edit)` | Lists the variables that an update writes. |
| `open_edits()` | Lists the open edits, oldest first. |
| `is_enforced(relation)` | Says whether a preference is being kept, or is waiting. |
| `determined_by(variable)` | Names the relation that decides it, or returns none if it's free. |

A call fails with a `Refusal`, or with whatever `evaluate` failed with, and then nothing has changed. A `:conflict` names required relations that can't all be enforced. A `:cycle` names relations that would be computed from each other, with any stay or edit that forces them to be. Neither would be a problem without any one of its relations.

A `Variable`, a `Relation` and an `Edit` are handles, which you can compare and use as keys. A handle is for the system that made it and for later copies of that system. Its use with any other isn't detected, and may reach anything.

## Steps and undo
A step makes several calls one change. A call outside any step counts as a step with an empty name.

| Call | What it does |
|-|-|
| `begin_step(name)` | Opens a step, inside any that's open. Calls in it act at once, and one that fails leaves it open. |
| `keep_step()` | Closes the innermost step, which joins the one around it or else is remembered. |
| `cancel_step()` | Closes the innermost step and takes it back, even with no history. |
| `set_history_limit(count)` | Sets how many steps are remembered, at first none, and empties the history. |
| `undo()`, `redo()` | Takes back the latest step, or brings back the one that was last undone. |
| `step_to_undo()`, `step_to_redo()` | Returns that step's name, or none. |

A cancel, an undo or a redo brings back everything, under its old handles, and runs no method. Those three and `keep_step` return the variables to redraw, oldest first. These are the ones that now exist, and that the step added, removed, stored a value in or computed.

Remembering a step forgets all that could be redone, and the oldest step if there are too many. A step that did nothing isn't remembered. You can't undo, redo or set the limit while a step is open. A copy of a system has its own history and open steps.

An undo can reopen a drag that you've ended. To avoid that, put the whole drag in a step, as the example does. Otherwise `open_edits` gives you its handle, so that you can end it again.

## Limits
An update takes about 7 ns for each method that it runs, plus the method's own time, and two to four times that if it can be undone. Other calls take about 1 µs for each relation that they reach, and a relation with many variables costs in proportion to them. A call reaches what's downstream of it and one path upstream, or all that's upstream if it meets a cycle. A step's time and memory go by what it changed.

**Each method's inputs are copied** every time it runs, so put a large value in a `Frozen`.

**Some work takes time in its size squared,** which can be 10 s or more for 8,000 variables:
- Many calls each reach everything. To avoid that, add stays before the relations that use their variables, build a long chain from its source, and take it apart from its far end.
- Many variables or waiting preferences all lead into the same cycle, in one edit, removal or change of strength.
- Many variables in one edit each turn the same long path around, or each avoid a cycle below a large total that they all read.

**A program with claims of its own waits for some of the package's proofs.** An ordinary program's first release takes about 10 seconds. If yours has any `claim`, `invariant` or `proved require`, and sometimes if it has a `must` line, Stet proves the package again for your types and methods. That takes a minute or two the first time, and nearly as long again for each further pair of value and label types. Commit the proofs/found/ that it writes. Those proofs can't be tried for every program, so if one fails, please report it, and meanwhile use only `tested claim`s.

**Code under `must not panic` or `must terminate` can't call the package.** Write `must only panic explicitly` in place of the first, and leave out the second.

## What's proved
These hold after any series of calls on a system of any size, inside steps and after each cancel, undo and redo too.
- **Required relations hold, if your methods are correct.** Each is enforced, and no two relations compute the same variable. In each enforced relation with methods, at least one method agrees with the values. This assumes that `evaluate` has no effects, and always gives the same answer for the same label and inputs.
- **A preference is never given up for weaker ones.** If one is waiting, enforcing it would mean giving up a relation that's at least as strong.
- **A plan runs each method after those that compute its inputs.** An update reuses its plan until a relation or an edit comes or goes, a strength changes, a variable goes, or there's a cancel, an undo or a redo. It never runs one that would leave an enforced relation broken.
- **If `set` returns true, each variable has the value that it was given.**
- **A call that fails changes nothing.** Adding a stay or beginning an edit changes no value, and `set` changes only values and the history.
- **A handle reaches only what it was made for,** in its own system. None is given twice, and any call with one that's been removed or taken back fails, until a cancel, an undo or a redo brings it back.
- **A relation stays as you gave it,** apart from its strength, which is the one that you last gave unless you've cancelled or undone that.
- **`open_edits` lists just the open edits,** once each and oldest first.
- **A cancel or an undo gives the system that there was before the step, and a redo the one after it.** It has the same values, relations, strengths and open edits, and the same relation decides each variable.
- **No change is left out of the history,** if its limit is above 0, and a cancel leaves the history as it was.

The proofs that involve values are for the types in this package, among them Int values with any methods, even ones that fail. Releasing a program that has no claims doesn't prove them for its types. Two things are checked on each call that needs them, and would panic if they were false: that a plan has no cycle, and that `set` brings back every preference that it displaced.

## What's only tested
These are tested by examples, and most of them also by random calls, which are judged by a slow model that tries every plan, or by a second system that goes back to whole copies of itself.
- No call panics or runs for ever. Calls and steps on large systems stay within limits of time and memory.
- A call is refused only for a real reason, and a conflict or a cycle names just the relations that it needs. No cycle is ever accepted. An edit of several variables may still be refused for a cycle that another plan would avoid.
- An enforced stay keeps its variable's value, even a required one, and an edit never overwrites a variable that something stronger holds.
- `set` gives the values that an edit with one update would, and returns false only for the reasons above.
- `update` stores its values and says whether it did. It runs only the methods downstream, each once, and changes only what `affected_by` lists.
- `determined_by` answers rightly, and ties are settled as NOTES.md says.
- A change of strength that leaves the same relations enforced runs no method.
- After a cancel or an undo, later calls answer as they would have before the step. The variables to redraw and the steps' names are right, and a step that did nothing isn't remembered.

## Working on the package
deltablue.stet has the calls, and most of the claims. promises.stet, timeline.stet and proved.stet state the rest, and the lemmas are in proofs/. `stet prove` takes about six minutes from nothing, on four cores.

| Tests | What they are | What runs them |
|-|-|-|
| `*.tests` beside a module | They test that module's insides. | `stet test` |
| tests/ | They are the examples and the random calls, which use only the public calls. | `stet test` |
| test/ | They are whole programs and shell scripts, which time large systems and release programs that import the package. | `stet test --scripts` |
| slow/ | It releases those programs with a claim added. | You do, by hand. |
