import ./samples { canal, creek, dam, fields, gorge, lower, mouth, spring, valley }

test "a route may run down one branch and up another" {
  atlas = Atlas(valley().allot().planned)
  expect atlas.passage(dam, mouth).route.channels == [gorge, lower]
  expect atlas.passage(spring, dam).route.channels == [creek, gorge]
  expect atlas.passage(dam, dam).route.channels.is_empty()
}

test "seepage costs water on the way down, and is saved on the way up" {
  atlas = Atlas(valley().allot().planned)
  expect atlas.passage(dam, fields).release_ratio.times(10_000) == 13_889
  expect atlas.passage(fields, dam).release_ratio.times(10_000) == 7200
  expect atlas.passage(dam, fields).leakiest == canal
  expect atlas.passage(spring, mouth).leakiest is none
}
