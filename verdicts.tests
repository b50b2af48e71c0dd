import ./samples { built }

test "a package is pending until enough owners agree" {
  builds = [built("ann", "x"), built("bo", "x")]
  expect judge([], 1, Set()) == :pending(owners: [])
  expect judge(builds, 3, Set()) == :pending(owners: ["ann", "bo"])
  expect judge(builds, 2, Set()) == :confirmed(fingerprint: ['x'], owners: ["ann", "bo"])
}

test "an owner counts once, however many builders they run" {
  builds = [built("ann-1", "x"), built("ann-2", "x"), built("ann-1", "x")]
  expect judge(builds, 2, Set()) == :pending(owners: ["ann"])
}

test "a distrusted owner confirms nothing, but can still differ" {
  builds = [built("ann", "x"), built("bo", "x")]
  distrusted = Set<Name>.of(["ann"])
  expect judge(builds, 2, distrusted) == :pending(owners: ["bo"])
  expect judge(builds, 1, distrusted) == :confirmed(fingerprint: ['x'], owners: ["bo"])
  expect judge([built("ann", "y"), built("bo", "x")], 1, distrusted) is :mismatch(_)
}

test "one differing build outweighs any majority, wherever it comes" {
  var builds = List.filled_by(20, number => built("owner{number}", "x"))
  builds.insert(each(0..=20), built("zed", "y"))
  expect judge(builds, 2, Set()) is :mismatch(_)
}
