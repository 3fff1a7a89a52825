// Checks that steps take time and memory by what they touch, and prints how long each case took.
// Each needs under a tenth of its limit, and would go over it if steps went by the system's size or
// by the number of calls.

import deltablue { Relation, Variable, medium, strong, weak }
import tasks
import ./common/sheets { Op, Sheet, add_sum, evaluate }
import ./common/timing { isolated, timed }

data Shape { left: Variable, width: Variable, right: Variable }

fn add_box(edit sheet: Sheet) -> Shape {
  left = sheet.add_variable("left", 10)
  width = sheet.add_variable("width", 30)
  sheet.add_stay(width, medium)
  sheet.add_stay(left, weak)
  Shape { left, width, right: add_sum(edit sheet, [left, width]) }
}

fn all_read(sheet: Sheet, boxes: [Shape], values: [Int]) -> Bool {
  boxes.all(box => [box.left, box.width, box.right].map(each => sheet.value(each)) == values)
}

fn large_drawing() {
  var sheet = Sheet.new()
  boxes = List.filled_by(50_000, _ => add_box(edit sheet))
  (moved, rest) = (boxes[..1000], boxes[1000..])
  sheet.set_history_limit(1000)
  timed("50,000 boxes: 1,000 steps, undone and redone", limit: 1s, run: () => {
    for box in moved {
      sheet.begin_step("Move")
      _ = sheet.set([(box.right, 100)], strong, evaluate)
      sheet.keep_step()
    }

    for _ in moved { sheet.undo() }
    is_undone = all_read(sheet, boxes, [10, 30, 40])
    for _ in moved { sheet.redo() }
    is_undone and all_read(sheet, moved, [70, 30, 100]) and all_read(sheet, rest, [10, 30, 40])
  })

  timed("50,000 boxes: add as many in one step", limit: 20s, run: () => {
    sheet.begin_step("Paste")
    pasted = List.filled_by(50_000, _ => add_box(edit sheet))
    sheet.keep_step().size == 150_000
      and sheet.undo().is_empty()
      and sheet.redo().size == 150_000
      and all_read(sheet, pasted, [10, 30, 40])
  })
}

fn add_spoke(edit sheet: Sheet, hub: Variable) -> Relation {
  tip = sheet.add_variable("tip", 0)
  sheet.add_relation("spoke", :required, [(tip, Op.total)], evaluate, reads: [hub])
}

// A step touches the variable that all the relations have, but only one of those relations.
fn star() {
  var sheet = Sheet.new()
  hub = sheet.add_variable("hub", 0)
  spokes = List.filled_by(100_000, _ => add_spoke(edit sheet, hub))
  drag = sheet.begin_edit([hub], strong)
  order = sheet.affected_by(drag)
  sheet.set_history_limit(20_000)
  timed("star: 20,000 removals, undone", limit: 2s, run: () => {
    for spoke in spokes[..20_000] { sheet.remove_relation(spoke, evaluate) }
    for _ in 0..20_000 { sheet.undo() }
    sheet.affected_by(drag) == order
  })

  timed("star: 100 updates in a step", limit: 20s, run: () => {
    sheet.begin_step("Move")
    for x in 1..=100 { _ = sheet.update(drag, [x], evaluate) }
    sheet.cancel_step().size == order.size and order.all(each => sheet.value(each) == 0)
  })

  sheet.set_history_limit(2)
  timed("star: 100 updates that are each a step", limit: 20s, run: () => {
    for x in 1..=100 { _ = sheet.update(drag, [x], evaluate) }
    sheet.undo().size == order.size and order.all(each => sheet.value(each) == 99)
  })
}

// Each frame updates, sets, snaps to a guide and lets go again, in a step of its own.
fn long_drag() -> Bool {
  var sheet = Sheet.new()
  box = add_box(edit sheet)
  sheet.begin_step("Move")
  for x in 0..200_000 {
    sheet.begin_step("frame")
    drag = sheet.begin_edit([box.right], strong)
    _ = sheet.update(drag, [x], evaluate)
    sheet.end_edit(drag, evaluate)
    guide = sheet.add_variable("guide", x)
    snap = sheet.add_relation("snap", medium, [(box.left, Op.total)], evaluate, reads: [guide])
    _ = sheet.set([(guide, x + 1)], strong, evaluate)
    sheet.remove_relation(snap, evaluate)
    sheet.remove_variable(guide)
    sheet.keep_step()
  }

  sheet.cancel_step() == [box.left, box.right] and all_read(sheet, [box], [10, 30, 40])
}

// What a step holds has to go when it's forgotten, whether it could be undone or redone.
fn long_session() -> Bool {
  var sheet = Sheet.new()
  box = add_box(edit sheet)
  sheet.set_history_limit(3)
  for x in 1..=200_000 {
    _ = sheet.set([(box.left, x)], strong, evaluate)
    if x % 3 == 0 { sheet.undo() }
  }

  all_read(sheet, [box], [200_000, 30, 200_030])
}

// Each step leaves only x changed.
fn temporary_guides(step_count: Size, count: Size) -> Bool {
  var sheet = Sheet.new()
  x = sheet.add_variable("x", 0)
  sheet.set_history_limit(step_count)
  for n in 1..=step_count {
    sheet.begin_step("Move")
    guides = List.filled_by(count, _ => sheet.add_variable("guide", 0))
    stays = guides.map(guide => sheet.add_stay(guide, weak))
    _ = sheet.set([(x, n)], strong, evaluate)
    for stay in stays { sheet.remove_relation(stay, evaluate) }
    for guide in guides { sheet.remove_variable(guide) }
    sheet.keep_step()
  }

  for _ in 0..step_count { sheet.undo() }
  is_undone = sheet.value(x) == 0
  for _ in 0..step_count { sheet.redo() }
  is_undone and sheet.value(x) == step_count
}

// Something that a step adds for a box, and removes again.
// - pin: a stay that takes the place of the box's own, and turns its relation around.
type Passing = variable | relation | pin | drag

// Adds something for each box, calls `meanwhile`, and removes them all.
fn pass<E>(edit sheet: Sheet, boxes: [Shape], passing: Passing, meanwhile: fn(edit Sheet) fails E) {
  match passing {
    :variable => {
      guides = boxes.map(_ => sheet.add_variable("guide", 0))
      meanwhile(edit sheet)
      for guide in guides { sheet.remove_variable(guide) }
    }
    :relation | :pin => {
      relations = boxes.map(box => if passing is :pin {
        sheet.add_stay(box.right, strong)
      } else {
        sheet.add_relation("snap", weak, [(box.width, Op.total)], evaluate, reads: [box.left])
      })

      meanwhile(edit sheet)
      for relation in relations { sheet.remove_relation(relation, evaluate) }
    }
    :drag => {
      drags = boxes.map(box => sheet.begin_edit([box.right], strong))
      meanwhile(edit sheet)
      for drag in drags { sheet.end_edit(drag, evaluate) }
    }
  }
}

// Each step leaves only x changed, so the history has to be as small as if that were all it did.
fn pass_in_each_step(passing: Passing, depth: Size) -> Bool {
  var sheet = Sheet.new()
  x = sheet.add_variable("x", 0)
  boxes = List.filled_by(500, _ => add_box(edit sheet))
  sheet.set_history_limit(200)
  for n in 1..=200 {
    for _ in 0..depth { sheet.begin_step("Move") }
    pass(edit sheet, boxes, passing, (edit inner) => { _ = inner.set([(x, n)], strong, evaluate) })
    for _ in 0..depth { sheet.keep_step() }
  }

  for _ in 0..200 { sheet.undo() }
  sheet.value(x) == 0 and all_read(sheet, boxes, [10, 30, 40]) and sheet.open_edits().is_empty()
}

fn in_little_memory<E: Copy>(case: Str, megabytes: Int, run: concurrent fn() -> Bool fails E) {
  isolated("{case}, in {megabytes} MB", tasks.Limits { memory: megabytes << 20 }, run, 60s)
}

fn main() {
  large_drawing()
  star()
  in_little_memory("a drag of 200,000 frames", 2, long_drag)
  in_little_memory("200,000 steps with a limit of 3", 2, long_session)
  for passing in Passing.all {
    for depth in 1..=2 {
      in_little_memory(
        "each {passing} passes, {depth} deep",
        4,
        () => pass_in_each_step(passing, depth),
      )
    }
  }

  in_little_memory("1,000 steps with 1,000 guides each", 8, () => temporary_guides(1000, 1000))
  in_little_memory("200 steps with 5,000 guides each", 16, () => temporary_guides(200, 5000))
}
