#!/bin/sh
# Adds the package to a separate project, as a user would. The other tests are inside the package,
# where they may compare and hash what an importer can't.
set -eu

package=$PWD
project=$(mktemp -d)
trap 'rm -rf "$project"' EXIT
cd "$project"
stet new . tool empty > /dev/null
stet add "$package" local/deltablue > /dev/null

# README.md's example prints what its comments say.
sed -n '/^```stet$/,/^```$/p' "$package/README.md" | grep -v '^```' > src/main.stet
sed -n 's|.*Console.print(.*)  // ||p' src/main.stet > expected
stet run src/main.stet > printed
test -s expected
diff expected printed

cat > src/main.tests <<'STET'
import local/deltablue { Edit, Involved, Refusal, Relation, Strength, Variable }

type Shape = edge | caption

test "an editor can tell which shapes to redraw" {
  var scene = System<Int, Op>.new()
  left = scene.add_variable("x", 1)
  right = scene.add_variable("x", 1)
  label = scene.add_variable("x", 1)
  scene.add_relation("copy", :required, [(right, Op.add)], (_, xs) => xs[0], reads: [left])
  shapes = Map<Variable, Shape>.of_pairs([(left, :edge), (right, :edge), (label, :caption)])

  drag = scene.begin_edit([left], strong)
  affected = scene.affected_by(drag)
  expect left == affected[0] and left != right
  expect affected.has(right) and not Set.of(affected).has(label)
  expect affected.map(variable => shapes[variable]) == [:edge, :edge]
}

test "edits, relations and strengths can be compared, and be keys" {
  var scene = System<Int, Op>.new()
  x = scene.add_variable("x", 0)
  (first, second) = (scene.begin_edit([x], strong), scene.begin_edit([x], strong))
  fingers = Map<Edit, Int>.of_pairs([(first, 1), (second, 2)])
  expect first != second and fingers[second] == 2 and scene.open_edits() == [first, second]

  (one, other) = (scene.add_stay(x, weak), scene.add_stay(x, weak))
  strengths = Map<Relation, Strength>.of_pairs([(one, weak), (other, :preferred(7))])
  expect one != other and strengths[one] == :preferred(100)
  expect Set.of([strong, medium, strong]).size == 2
}

test "a refusal can be read, shown and acted on" {
  var scene = System<Int, Op>.new()
  x = scene.add_variable("x", 0)
  pin = scene.add_stay(x, :required)
  expect scene.determined_by(x) == Involved { name: "stay on x", relation: pin }
  _ = scene.set([(x, 1)], :required, evaluate) catch Refusal(refusal) {
    expect "{refusal}" == "these required relations conflict: 'stay on x', 'edit of x'"
    :conflict(involved) = refusal else panic("it's a conflict")
    for relation in involved.filter_map(each => each.relation) {
      scene.remove_relation(relation, evaluate)
    }

    false
  }

  expect scene.is_enforced(pin) fails Refusal.unknown_relation
}

test "an editor can take back a step, and tell why an undo is refused" {
  var scene = System<Int, Op>.new()
  x = scene.add_variable("x", 0)
  scene.begin_step("Add")
  y = scene.add_variable("y", 0)
  expect scene.set([(x, 1)], strong, evaluate)
  expect scene.undo() fails Refusal.step_is_open
  expect scene.cancel_step() == [x] and scene.add_variable("z", 0) != y
  expect scene.undo() fails Refusal.nothing_to_undo
}

test "a copy of a system takes the same handles" {
  var scene = System<Int, Op>.new()
  x = scene.add_variable("x", 0)
  saved = copy scene
  expect scene.set([(x, 1)], strong, evaluate) and scene.remove_variable(x) == 1
  scene = saved
  expect scene.value(x) == 0
}
STET
stet test

# An importer can't make up a handle, which could be a removed one or one that's yet to be made.
rm src/main.tests
for handle in Variable Relation Edit; do
  cat > src/main.stet <<STET
import local/deltablue { $handle }

fn main() { _ = $handle { number: 0 } }
STET
  if stet check > report 2>&1; then echo "an importer made up a $handle"; exit 1; fi
  grep -q private report || { cat report; exit 1; }
done
