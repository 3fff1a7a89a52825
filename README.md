# deltablue
A Stet package that keeps relations among variables true, whichever of them is edited. You give each relation a strength, and methods that each compute one variable from the rest. The DeltaBlue planner chooses which to use, and replans only what a change reaches.

Add it with `stet add DIR local/deltablue`, where DIR is this folder.

```stet
import local/deltablue { System, medium, strong, weak }

type Op = add | subtract

// A method's inputs are the relation's other variables, in the order that they were listed.
fn evaluate(op: Op, inputs: [Int]) -> Int {
  match op {
    :add => inputs[0] + inputs[1]
    :subtract => inputs[0] - inputs[1]
  }
}

fn main() {
  var box = System<Int, Op>.new()
  left = box.add_variable("left", 10)
  width = box.add_variable("width", 30)
  right = box.add_variable("right", 0)

  // Stays say what should keep its value. This box would rather move than stretch.
  box.add_stay(width, medium)
  box.add_stay(left, weak)
  methods = [(right, Op.add), (left, Op.subtract), (width, Op.subtract)]
  box.add_relation("right = left + width", :required, methods, evaluate)
  Console.print("right is {box.value(right)}")  // right is 40

  // A drag plans once, and each update reuses the plan.
  drag = box.begin_edit([right], strong)
  for x in [50, 60] {
    if not box.update(drag, [x], evaluate) { Console.print("something stronger holds it") }
  }

  box.end_edit(drag, evaluate)
  Console.print("left is {box.value(left)}")  // left is 30
}
```

demo/main.stet has a loan calculator whose values are a variant, and a drawing with a refused edit.

## Calls
A `System<Value, Label>` holds any two types that can be copied. A strength is `:required` or `:preferred(level)`, where the higher level wins. `strong`, `medium` and `weak` are the levels 300, 200 and 100.

| Call | What it does |
|-|-|
| `add_variable(name, value)` | Returns a `Variable`. Names are only for messages. |
| `value(variable)` | Reads it. |
| `remove_variable(variable)` | Removes one that no relation or edit has, and returns its value. |
| `add_relation(name, strength, methods, evaluate, reads: [])` | Returns a `Relation`. Each method is an output and a label. The variables in `reads` are never changed by it, and come last among the inputs. |
| `add_stay(variable, strength)` | Adds a relation that says the variable should keep its value. |
| `remove_relation(relation, evaluate)` | Removes a relation or a stay. |
| `set([(variable, value), …], strength, evaluate)` | Edits once. Returns false if any of the variables was outranked and didn't get its value. |
| `begin_edit(variables, strength)` | Returns an `Edit`, which holds the variables until `end_edit(edit, evaluate)`. |
| `update(edit, values, evaluate)` | Runs the edit's plan, and returns what `set` would. It replans by itself if relations have changed. |
| `affected_by(edit)` | Lists the variables that an update writes, such as those to redraw. |
| `is_enforced(relation)` | Says whether a preference is being kept, or is waiting behind others. |
| `determined_by(variable)` | Names the relation that decides it, or returns none if it's free. |

A call fails with a `Refusal`, or with whatever `evaluate` failed with, and then nothing has changed. A `:conflict` lists required relations that can't all be enforced, and a `:cycle` lists relations that would be computed from each other. Both give names and handles. Simultaneous equations aren't solved, so they're refused as cycles.

To undo a change that succeeded, keep a `copy` of the system. A handle is for the system that made it and for later copies of that system, and its use with any other isn't detected. NOTES.md has the rules for ties.

## Speed
An update takes about 7 ns for each method that it runs, plus the method's own time. Other calls take about 1 µs for each relation that they reach, which are those downstream of the change and one path upstream, or all of those upstream if that path ends in a cycle. So build a long chain from its source and take it apart from its far end, since the other way round each call visits all of it. test/large.stet prints these times, and has been run with a million relations.

## What's proved, and what's tested
Proved, for Int values and the evaluating functions in this package, of which one can fail:
- A call that fails leaves the whole system exactly as it was.
- Once a variable is removed, reading it fails, whatever calls are made later.
- Adding a stay or beginning an edit changes no value, and `set` changes nothing but values.

The planner's choices and the values that it computes are only tested. After each of many random calls, a model that tries every possible plan checks that:
- Every required relation and every enforced preference holds.
- No preference is given up for weaker ones.
- A conflict or a cycle is real, and the right relations are named.
- An update runs only the methods downstream, each once.

Examples test that the handles of removed relations and ended edits are refused. Indexes and counters are checked at run time.
