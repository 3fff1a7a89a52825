// Tests of what a System keeps, which no answer of it shows.

// A label is what its method adds to its input.
fn add_label(label: Int, inputs: [Int]) -> Int { inputs[0] + label }

// A drag of x, where y = x + 1.
data Scene { system: System<Int, Int>, x: Variable, y: Variable, link: Relation, drag: Edit }

fn Scene.new() -> Scene {
  var system = System<Int, Int>.new()
  x = system.add_variable("x", 0)
  y = system.add_variable("y", 0)
  link = system.add_relation("link", :required, [(y, 1)], add_label, reads: [x])
  drag = system.begin_edit([x], strong)
  Scene { system, x, y, link, drag }
}

// Changes the link's label behind the system's back, and updates. A plan has its own copy of each
// label, so only a new plan sees the change.
fn Scene.update_replans(edit self) -> Bool {
  @system.labels[@link][0] += 1
  expect @system.update(@drag, [0], add_label)
  @system.value(@y) == @system.labels[@link][0]
}

test "updates reuse the plan that begin_edit made" {
  var scene = Scene.new()
  expect not scene.update_replans() and not scene.update_replans()
}

test "a plan is remade once after a change, and then reused" {
  var scene = Scene.new()
  stay = scene.system.add_stay(scene.y, weak)
  expect scene.update_replans() and not scene.update_replans()
  scene.system.remove_relation(stay, add_label)
  expect scene.update_replans() and not scene.update_replans()
}

test "a new variable, a set and a refused call leave a plan in use" {
  var scene = Scene.new()
  z = scene.system.add_variable("z", 0)
  expect scene.system.set([(z, 1)], strong, add_label)
  expect scene.system.add_stay(scene.y, :required) fails Refusal.conflict(_)
  expect not scene.update_replans()
}

test "a plan is remade after a change of strength, but not if the strength is the same" {
  var scene = Scene.new()
  scene.system.set_strength(scene.link, :required, add_label)
  expect not scene.update_replans()
  scene.system.set_strength(scene.link, weak, add_label)
  expect scene.update_replans() and not scene.update_replans()
}

test "nothing is kept of what's removed" {
  var scene = Scene.new()
  scene.system.end_edit(scene.drag, add_label)
  scene.system.remove_relation(scene.link, add_label)
  for variable in [scene.x, scene.y] { scene.system.remove_variable(variable) }
  system = scene.system
  expect system.values.is_empty() and system.labels.is_empty() and system.edits.is_empty()
}

test "an open edit keeps no label of a relation that's removed" {
  var scene = Scene.new()
  scene.system.remove_relation(scene.link, add_label)
  expect scene.system.labels.is_empty() and scene.system.plans.is_empty()
}

test "a drag reuses its plan in a step, and after a step that changed only values is cancelled" {
  var scene = Scene.new()
  scene.system.begin_step("drag")
  expect not scene.update_replans() and not scene.update_replans()
  scene.system.cancel_step()
  expect not scene.update_replans()
}
