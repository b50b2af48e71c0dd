// ## Results

test "a repeated report counts once, and doesn't free the builder from its next assignment" {
  var dispatcher = with_zlib(1, [attic])
  for name in ["curl", "sed"] { dispatcher.add_package(name, 1) }
  _ = dispatcher.dispatch()
  dispatcher.finish("attic", 0, ['x'])
  expect dispatcher.orders() == ["1 curl attic"]
  dispatcher.finish("attic", 0, ['x'])
  expect dispatcher.orders() == [] and dispatcher.report("zlib").builds.size == 1
}

test "a second fingerprint for one assignment is a mismatch" {
  var dispatcher = with_zlib(1, [attic])
  _ = dispatcher.dispatch()
  dispatcher.finish("attic", 0, ['x'])
  dispatcher.finish("attic", 0, ['y'])
  expect dispatcher.report("zlib").verdict is :mismatch(_)
}

test "an assignment keeps its first two fingerprints, and a third is refused" {
  var dispatcher = with_zlib_running()
  dispatcher.finish("attic", 0, ['A'])
  dispatcher.finish("attic", 0, ['B'])
  before = dispatcher.report("zlib")
  expect dispatcher.finish("attic", 0, ['C']) fails :too_many_fingerprints("attic", 0)
  dispatcher.finish("attic", 0, ['A'])
  dispatcher.finish("attic", 0, ['B'])
  expect dispatcher.report("zlib") == before
  expect before.builds.size == 2 and before.verdict is :mismatch(:unrepeatable(_))

  dispatcher.finish("laptop", 1, ['C'])
  expect dispatcher.report("zlib").builds.size == 3
}

test "a late result that differs overturns a confirmation" {
  var dispatcher = with_zlib(2, [attic, laptop, desk])
  _ = dispatcher.dispatch()
  dispatcher.withdraw_builder("attic")
  expect dispatcher.orders() == ["2 zlib desk"]
  dispatcher.finish("laptop", 1, ['x'])
  dispatcher.finish("desk", 2, ['x'])
  expect dispatcher.report("zlib").verdict is :confirmed(_, _)
  dispatcher.finish("attic", 0, ['y'])
  expect dispatcher.report("zlib").verdict is :mismatch(_)
}

test "an owner who finishes a canceled assignment and its replacement counts once" {
  var dispatcher = with_zlib(2, [attic])
  _ = dispatcher.dispatch()
  dispatcher.cancel("attic", 0)
  expect dispatcher.orders() == ["1 zlib attic"]
  for id in 0..2 { dispatcher.finish("attic", id, ['x']) }
  expect dispatcher.report("zlib").verdict == :pending(["ann"])
}

// ## Failures

test "a failure that's reported after the result doesn't count" {
  var dispatcher = with_zlib_running()
  dispatcher.finish("attic", 0, ['A'])
  dispatcher.finish("laptop", 1, ['B'])
  dispatcher.fail_build("attic", 0)
  dispatcher.fail_build("laptop", 1)
  expect dispatcher.failures() == [] and dispatcher.orders() == ["2 zlib attic repeat /a C mon"]
}

test "a result takes back a failure that was reported before it" {
  var dispatcher = with_zlib_running()
  dispatcher.fail_build("attic", 0)
  dispatcher.fail_build("laptop", 1)
  dispatcher.finish("attic", 0, ['A'])
  dispatcher.finish("laptop", 1, ['B'])
  expect dispatcher.failures() == [] and dispatcher.orders() == ["2 zlib attic repeat /a C mon"]
}

test "a failure that's reported again doesn't undo a retry, but a new failure counts" {
  var dispatcher = with_zlib_running()
  dispatcher.finish("attic", 0, ['A'])
  dispatcher.fail_build("laptop", 1)
  dispatcher.retry("zlib")
  dispatcher.fail_build("laptop", 1)
  expect dispatcher.failures() == [] and dispatcher.orders() == ["2 zlib laptop"]

  dispatcher.fail_build("laptop", 2)
  expect dispatcher.failures() == [2] and dispatcher.orders() == []
}

test "a result takes back only its own failure, and a canceled assignment can fail" {
  var dispatcher = with_zlib_running()
  dispatcher.finish("attic", 0, ['A'])
  dispatcher.withdraw_builder("attic")
  dispatcher.cancel("laptop", 1)
  expect dispatcher.orders() == ["2 zlib laptop"]
  for id in 1..=2 { dispatcher.fail_build("laptop", id) }
  expect dispatcher.failures() == [1, 2]

  dispatcher.finish("laptop", 1, ['B'])
  expect dispatcher.failures() == [2] and dispatcher.orders() == []
  dispatcher.finish("laptop", 2, ['B'])
  expect dispatcher.failures() == [] and dispatcher.orders() == ["3 zlib laptop baseline /a C mon"]
}

// ## Bars

test "a builder that fails isn't asked again until a retry or a change of system" {
  var dispatcher = with_zlib(1, [attic, shed])
  _ = dispatcher.dispatch()
  dispatcher.fail_build("attic", 0)
  expect dispatcher.orders() == ["1 zlib shed"]
  dispatcher.fail_build("shed", 1)
  dispatcher.offer_builder(attic.but(date: "tue"))
  expect dispatcher.orders() == []
  expect dispatcher.report("zlib").failed.map(given => given.id) == [0, 1]

  dispatcher.offer_builder(shed.but(system: "upgraded"))
  expect dispatcher.orders() == ["2 zlib shed"]
  dispatcher.fail_build("shed", 2)
  dispatcher.retry("zlib")
  expect dispatcher.orders() == ["3 zlib attic"]
}

test "changing what's fixed doesn't lift a bar" {
  var dispatcher = with_fixed_mismatch()
  dispatcher.withdraw_builder("laptop")
  expect dispatcher.orders() == ["2 zlib attic repeat /a C mon"]
  dispatcher.fail_build("attic", 2)
  dispatcher.offer_fixed_builder(attic, each(Fixed {}, Fixed { path: true }))
  expect dispatcher.orders() == [] and dispatcher.failures() == [2]
}

test "a machine with a new system for each build keeps taking a broken package" {
  var dispatcher = with_zlib(1, [])
  for id in 0..=12 {
    dispatcher.offer_builder(attic.but(system: "system {id}"))
    expect dispatcher.orders() == ["{id} zlib attic"]
    dispatcher.fail_build("attic", id)
  }

  dispatcher.expect_verdict(:pending([]), is_settled: false)
  expect dispatcher.failures().size == 13 and not dispatcher.report("zlib").is_shelved
  dispatcher.offer_builder(attic.but(system: "system 0"))
  expect dispatcher.orders() == []
}

test "a failure bars its owner's new builders on that system, until a retry" {
  var dispatcher = with_zlib(1, [attic])
  expect dispatcher.orders() == ["0 zlib attic"]
  dispatcher.offer_builder(shed)
  dispatcher.fail_build("attic", 0)
  dispatcher.offer_builder(loft)
  expect dispatcher.orders() == ["1 zlib shed"]
  dispatcher.fail_build("shed", 1)
  expect dispatcher.orders() == []

  dispatcher.offer_builder(barn.but(system: "bsd"))
  expect dispatcher.orders() == ["2 zlib barn"]
  dispatcher.fail_build("barn", 2)
  for id in ["attic", "shed", "barn"] { dispatcher.withdraw_builder(id) }
  dispatcher.retry("zlib")
  expect dispatcher.orders() == ["3 zlib loft"]
}

test "a new builder shares a bar whenever it has that system, and another owner's doesn't" {
  var dispatcher = with_zlib(1, [attic])
  _ = dispatcher.dispatch()
  dispatcher.fail_build("attic", 0)
  dispatcher.offer_builder(loft.but(system: "bsd"))
  dispatcher.offer_builder(loft)
  dispatcher.fail_build("attic", 0)  // Only the first report says who's new.
  expect dispatcher.orders() == []
  dispatcher.offer_builder(laptop)
  expect dispatcher.orders() == ["1 zlib laptop"]
}

test "a builder that's older than a failure doesn't share its bar, even if it was away" {
  var dispatcher = with_zlib(1, [attic, shed])
  expect dispatcher.orders() == ["0 zlib attic"]
  dispatcher.withdraw_builder("shed")
  dispatcher.fail_build("attic", 0)
  dispatcher.offer_builder(loft)
  expect dispatcher.orders() == []
  dispatcher.offer_builder(shed)
  expect dispatcher.orders() == ["1 zlib shed"]
}

test "a result ends only the bar of its own failure" {
  var dispatcher = with_zlib(2, [attic, laptop.but(path: "/b", date: "tue")])
  _ = dispatcher.dispatch()
  dispatcher.finish("laptop", 1, ['B'])
  dispatcher.withdraw_builder("laptop")
  dispatcher.offer_builder(shed)
  dispatcher.fail_build("attic", 0)
  dispatcher.offer_builder(loft)
  expect dispatcher.orders() == ["2 zlib shed"]
  dispatcher.fail_build("shed", 2)
  dispatcher.offer_builder(barn)
  expect dispatcher.orders() == []

  // barn is new since both failures, and loft only since attic's.
  dispatcher.withdraw_builder("attic")
  dispatcher.finish("attic", 0, ['A'])
  expect dispatcher.orders() == ["3 zlib loft baseline /b C tue"]
  dispatcher.withdraw_builder("loft")
  expect dispatcher.orders() == []
  dispatcher.withdraw_builder("shed")
  dispatcher.finish("shed", 2, ['A'])
  expect dispatcher.orders() == ["4 zlib barn baseline /b C tue"]
}
