// Returns a dispatcher in which zlib has had two independent builds and nine baselines, whose ids
// end at 10.
fn with_nine_baselines() -> Dispatcher {
  var dispatcher = with_zlib(2, [])
  for who in [attic, laptop.but(path: "/b")] {
    dispatcher.offer_fixed_builder(who, Fixed { path: true })
  }

  for given in dispatcher.dispatch() { dispatcher.finish_and_move(given) }
  for _ in 0..9 { dispatcher.finish_and_move(dispatcher.next_baseline()) }
  dispatcher
}

fn Dispatcher.next_baseline(edit self) -> Assignment {
  [given] = @dispatch() else panic("there should be one assignment")
  expect given.purpose == :baseline
  given
}

// Finishes a build that leaks its path, and offers its builder with a new path, which is fixed.
fn Dispatcher.finish_and_move(edit self, given: Assignment) {
  @finish(given.builder.id, given.id, copy by_path(given).bytes)
  @offer_fixed_builder(given.builder.but(path: "/tmp/{given.id}"), Fixed { path: true })
}

// ## Systems

test "a package goes only to its systems, and waits while too few owners have one" {
  var dispatcher = Dispatcher()
  for who in [attic, laptop, desk.but(system: "bsd")] { dispatcher.offer_builder(who) }
  dispatcher.add_package_for("boot", 2, ["bsd"])
  dispatcher.add_package_for("zlib", 2, ["linux", "hurd"])
  expect dispatcher.orders() == ["0 boot desk", "1 zlib attic", "2 zlib laptop"]
  for id, who in [desk, attic, laptop] { dispatcher.finish(who.id, id, ['A']) }

  zlib = dispatcher.report("zlib")
  expect zlib.verdict is :confirmed(_, _) and zlib.systems == ["linux", "hurd"]
  boot = dispatcher.report("boot")
  expect boot.verdict == :pending(["cy"]) and boot.failed == [] and not boot.is_settled
  expect dispatcher.orders() == []

  dispatcher.offer_builder(laptop.but(system: "bsd"))
  expect dispatcher.orders() == ["3 boot laptop"]
}

test "follow-ups go only to a package's systems, which are compared exactly" {
  var dispatcher = Dispatcher()
  for who in [attic, laptop.but(path: "/b", date: "tue")] { dispatcher.offer_builder(who) }
  dispatcher.add_package_for("zlib", 2, ["linux"])
  _ = dispatcher.dispatch()
  dispatcher.finish("attic", 0, ['A'])
  dispatcher.finish("laptop", 1, ['B'])
  expect dispatcher.orders() == ["2 zlib attic repeat /a C mon"]

  other = each("bsd", "LINUX", "linux ", "lin", "")
  for who in [attic, laptop] { dispatcher.offer_builder(who.but(system: other)) }
  dispatcher.finish("attic", 2, ['A'])
  expect dispatcher.orders() == [] and not dispatcher.report("zlib").is_settled
  dispatcher.offer_builder(desk.but(path: "/c", date: "wed"))
  expect dispatcher.orders() == ["3 zlib desk baseline /a C mon"]
}

// ## Shelving

test "a shelved package keeps its mismatch, and gets no builds until a retry" {
  var dispatcher = with_mismatch()
  dispatcher.shelve("zlib")
  report = dispatcher.report("zlib")
  expect report.verdict is :mismatch(_) and report.is_shelved and report.is_settled
  expect dispatcher.orders() == []
  dispatcher.retry("zlib")
  expect dispatcher.orders() == ["2 zlib attic repeat /a C mon"]
}

test "a mismatch that comes while its package is shelved is investigated after a retry" {
  var dispatcher = with_zlib(2, [attic, laptop])
  expect dispatcher.orders() == ["0 zlib attic", "1 zlib laptop"]
  dispatcher.shelve("zlib")
  dispatcher.finish("attic", 0, ['A'])
  dispatcher.finish("laptop", 1, ['B'])
  dispatcher.expect_end(["machine"], gaps: [], is_settled: true)
  expect dispatcher.report("zlib").is_shelved

  dispatcher.retry("zlib")
  expect not dispatcher.report("zlib").is_settled
  dispatcher.play([("2 zlib attic repeat /a C mon", 'A')])
  dispatcher.expect_end(["machine"], gaps: [], is_settled: true)
  expect dispatcher.report("zlib").builds.size == 3
}

test "a package is shelved when its tenth baseline has a result, until a retry" {
  var dispatcher = with_nine_baselines()
  ninth = dispatcher.report("zlib").builds[10]
  dispatcher.finish(ninth.builder.id, ninth.assignment, ninth.fingerprint)
  expect not dispatcher.report("zlib").is_shelved

  dispatcher.finish_and_move(dispatcher.next_baseline())
  expect dispatcher.report("zlib").is_shelved and dispatcher.report("zlib").builds.size == 12
  dispatcher.offer_builder(desk.but(path: "/c"))
  dispatcher.expect_end(["path"], gaps: [], is_settled: true)

  dispatcher.retry("zlib")
  expect dispatcher.run(by_path) == [
    "12 zlib desk baseline /a C mon",
    "13 zlib desk repeat /a C mon",
    "14 zlib desk vary_path /b C mon",
  ]
  expect dispatcher.report("zlib").is_settled and not dispatcher.report("zlib").is_shelved
}

test "a baseline counts once, when its first result comes, however late" {
  var dispatcher = with_nine_baselines()
  tenth = dispatcher.next_baseline()
  dispatcher.fail_build(tenth.builder.id, tenth.id)
  ninth = dispatcher.report("zlib").builds[10]
  dispatcher.finish(ninth.builder.id, ninth.assignment, ['?'])
  expect not dispatcher.report("zlib").is_shelved
  dispatcher.finish_and_move(tenth)
  expect dispatcher.report("zlib").is_shelved
}

test "a retry starts the count of baselines again, and one that's running counts afterward" {
  var dispatcher = with_nine_baselines()
  running = dispatcher.next_baseline()
  dispatcher.retry("zlib")
  dispatcher.finish_and_move(running)
  for _ in 0..9 { dispatcher.finish_and_move(dispatcher.next_baseline()) }
  expect dispatcher.orders() == [] and dispatcher.report("zlib").is_shelved
}

test "a distrusted owner's baseline counts toward shelving" {
  var dispatcher = with_nine_baselines()
  tenth = dispatcher.next_baseline()
  expect dispatcher.distrust_owner(tenth.builder.owner) == []
  expect not dispatcher.report("zlib").is_shelved
  dispatcher.finish(tenth.builder.id, tenth.id, copy by_path(tenth).bytes)
  report = dispatcher.report("zlib")
  expect report.builds.size == 12 and report.is_shelved and report.is_settled
}
