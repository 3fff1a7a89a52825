test "required outranks every preference" (level: Int) {
  expect Strength.required.is_stronger_than(:preferred(level))
  expect not Strength.preferred(level).is_stronger_than(:required)
  expect not Strength.required.is_stronger_than(:required)
}

test "preferences are ordered by level" (a: Int, b: Int) {
  expect Strength.preferred(a).is_stronger_than(:preferred(b)) == (a > b)
}
