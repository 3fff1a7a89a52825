// Makes random calls on a small system, and has the model judge it after each one. draw.tests draws
// the calls, world.tests makes them, and judge.tests has the check for each rule.

import random
import ./draw
import ./judge
import ./world { World }

test "random calls keep every rule" (seed: u64) {
  var rng = random.new(seed), world = World.new()
  for n in 0..240 {
    call = draw.call(edit rng, world, "rule {n}")
    judge.make_and_check(edit world, call, draw.failure(edit rng))
  }
}
