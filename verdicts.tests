import ./samples { built }

test "a package is pending until enough owners agree" {
  builds = [built("ann", "x"), built("bo", "x")]
  expect judge([], 1) == :pending(owners: [])
  expect judge(builds, 3) == :pending(owners: ["ann", "bo"])
  expect judge(builds, 2) == :confirmed(fingerprint: ['x'], owners: ["ann", "bo"])
}

test "an owner counts once, however many builders they run" {
  builds = [built("ann-1", "x"), built("ann-2", "x"), built("ann-1", "x")]
  expect judge(builds, 2) == :pending(owners: ["ann"])
}

test "one differing build outweighs any majority, wherever it comes" {
  var builds = List.filled_by(20, number => built("owner{number}", "x"))
  builds.insert(each(0..=20), built("zed", "y"))
  expect judge(builds, 2) is :mismatch(_)
}
