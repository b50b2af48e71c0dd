// Returns a dispatcher in which laptop has reported zlib first, and then attic.
fn with_cheat() -> Dispatcher {
  var dispatcher = with_zlib_running()
  dispatcher.finish("laptop", 1, ['/', 'b'])
  dispatcher.finish("attic", 0, ['/', 'a'])
  dispatcher
}

// ## Builders

test "all of a distrusted owner's builders are withdrawn, and their work goes to others" {
  var dispatcher = with_zlib(1, [laptop, tablet, phone])
  dispatcher.add_package("curl", 1)
  expect dispatcher.orders() == ["0 zlib laptop", "1 curl tablet"]
  expect dispatcher.distrust_owner("bo") == []
  for name in ["zlib", "curl"] {
    report = dispatcher.report(name)
    expect report.running == [] and report.failed == []
  }

  expect dispatcher.orders() == []
  for who in [attic, desk] { dispatcher.offer_builder(who) }
  expect dispatcher.orders() == ["2 zlib attic", "3 curl desk"]
}

test "no builder can be offered with a distrusted owner, nor theirs with another" {
  var dispatcher = with_zlib(1, [attic, laptop])
  expect dispatcher.distrust_owner("bo") == []
  theirs = Builder { ..each(laptop, tablet, attic), owner: "bo" }
  expect dispatcher.offer_builder(theirs) fails :distrusted_owner("bo")
  expect dispatcher.offer_fixed_builder(theirs, fixed_date) fails :distrusted_owner("bo")

  renamed = Builder { ..laptop, owner: "cy" }
  expect dispatcher.offer_builder(renamed) fails :owner_changed("laptop", "bo")
  expect dispatcher.distrust_owner("cy") fails :unknown_owner("cy")
  expect dispatcher.orders() == ["0 zlib attic"]
}

test "an owner can be distrusted once a builder of theirs was offered, even if it has left" {
  var dispatcher = with_zlib(2, [attic])
  expect dispatcher.distrust_owner("cy") fails :unknown_owner("cy")
  dispatcher.offer_builder(desk)
  _ = dispatcher.run(_ => "A")
  dispatcher.expect_verdict(:confirmed(['A'], ["ann", "cy"]), is_settled: true)
  dispatcher.withdraw_builder("desk")
  expect dispatcher.distrust_owner("cy") == ["zlib"]
}

// ## Confirmations

test "a package that a distrusted owner helped to confirm is built again by another" {
  var dispatcher = with_zlib_running()
  for id, who in [attic, laptop] { dispatcher.finish(who.id, id, ['A']) }
  expect dispatcher.orders() == []
  expect dispatcher.distrust_owner("bo") == ["zlib"]
  dispatcher.expect_verdict(:pending(["ann"]), is_settled: false)
  expect dispatcher.orders() == []

  dispatcher.offer_builder(desk)
  expect dispatcher.orders() == ["2 zlib desk"]
  dispatcher.answer('A')
  dispatcher.expect_verdict(:confirmed(['A'], ["ann", "cy"]), is_settled: true)
}

test "a package stays confirmed while it has enough trusted owners" {
  var dispatcher = with_zlib_running()
  dispatcher.withdraw_builder("laptop")
  dispatcher.offer_builder(desk)
  expect dispatcher.orders() == ["2 zlib desk"]
  for (who, id) in [("attic", 0), ("desk", 2), ("laptop", 1)] { dispatcher.finish(who, id, ['A']) }
  dispatcher.expect_verdict(:confirmed(['A'], ["ann", "cy", "bo"]), is_settled: true)

  expect dispatcher.distrust_owner("cy") == []
  dispatcher.expect_verdict(:confirmed(['A'], ["ann", "bo"]), is_settled: true)
  expect dispatcher.distrust_owner("bo") == ["zlib"]
}

test "a distrusted owner's late result is accepted, and confirms nothing" {
  var dispatcher = with_zlib_running()
  dispatcher.finish("attic", 0, ['A'])
  dispatcher.offer_builder(desk)
  expect dispatcher.orders() == []
  expect dispatcher.distrust_owner("bo") == []
  expect dispatcher.report("zlib").running == [] and dispatcher.failures() == []
  expect dispatcher.orders() == ["2 zlib desk"]

  dispatcher.finish("laptop", 1, ['A'])
  dispatcher.expect_verdict(:pending(["ann"]), is_settled: false)
  dispatcher.answer('A')
  dispatcher.expect_verdict(:confirmed(['A'], ["ann", "cy"]), is_settled: true)
}

test "the packages that are pending again keep their places in line, and their shelves" {
  var dispatcher = with_zlib(2, [])
  for name in ["curl", "xz"] { dispatcher.add_package(name, 2) }
  for who in [attic, laptop] { dispatcher.offer_builder(who) }
  _ = dispatcher.run(_ => "A")
  dispatcher.shelve("curl")
  dispatcher.withdraw_builder("attic")
  dispatcher.add_package("sed", 2)
  expect dispatcher.distrust_owner("bo") == ["zlib", "curl", "xz"]

  dispatcher.offer_builder(desk)
  for at, name in ["zlib", "xz", "sed"] {
    expect dispatcher.orders() == ["{6 + at} {name} desk"]
    dispatcher.finish("desk", 6 + at, ['A'])
  }

  curl = dispatcher.report("curl")
  expect dispatcher.orders() == [] and curl.verdict == :pending(["ann"]) and curl.is_shelved
  dispatcher.retry("curl")
  expect dispatcher.orders() == ["9 curl desk"]
}

test "a package can be left with no owners, and distrusting one again changes nothing" {
  var dispatcher = with_zlib(1, [laptop])
  _ = dispatcher.run(_ => "A")
  expect dispatcher.distrust_owner("bo") == ["zlib"]
  dispatcher.expect_verdict(:pending([]), is_settled: false)
  expect dispatcher.distrust_owner("bo") == []

  expect dispatcher.offer_builder(laptop) fails :distrusted_owner("bo")
  expect dispatcher.offer_fixed_builder(laptop, fixed_date) fails :distrusted_owner("bo")
  expect dispatcher.offer_builder(tablet) fails :distrusted_owner("bo")
  expect dispatcher.orders() == []

  dispatcher.offer_builder(attic)
  expect dispatcher.orders() == ["1 zlib attic"]
  dispatcher.answer('A')
  dispatcher.expect_verdict(:confirmed(['A'], ["ann"]), is_settled: true)
}

test "a distrusted owner's late result that differs still overturns a confirmation" {
  var dispatcher = with_zlib(1, [laptop, attic])
  expect dispatcher.orders() == ["0 zlib laptop"]
  expect dispatcher.distrust_owner("bo") == []
  expect dispatcher.run(_ => "A") == ["1 zlib attic"]
  dispatcher.finish("laptop", 0, ['B'])
  expect dispatcher.report("zlib").verdict is :mismatch(_)
}

// ## Investigations

test "a mismatch outlasts a distrust, and another builder takes over its investigation" {
  var dispatcher = with_mismatch()
  expect dispatcher.orders() == ["2 zlib attic repeat /a C mon"]
  verdict = dispatcher.report("zlib").verdict
  for owner in ["ann", "bo"] { expect dispatcher.distrust_owner(owner) == [] }
  dispatcher.expect_verdict(verdict, is_settled: false)
  expect dispatcher.run(by_locale) == [
    "3 zlib desk baseline /a C mon",
    "4 zlib desk repeat /a C mon",
    "5 zlib desk vary_path /b C mon",
    "6 zlib desk vary_locale /b sv_SE mon",
    "7 zlib desk vary_date /b sv_SE tue",
  ]
  expect dispatcher.suspects() == ["locale"]
}

test "a distrusted owner's series no longer ends an investigation" {
  var dispatcher = with_cheat()
  expect dispatcher.run(_ => "/b")
    == ["2 zlib laptop repeat /b C mon", "3 zlib laptop vary_path /a C mon"]
  dispatcher.expect_end(["machine"], gaps: [], is_settled: true)

  expect dispatcher.distrust_owner("bo") == []
  report = dispatcher.report("zlib")
  expect dispatcher.suspects() == ["machine"] and report.builds.size == 4 and not report.is_settled
  expect dispatcher.run(by_path)
    == ["4 zlib attic baseline /b C mon", "5 zlib attic repeat /b C mon"]
  dispatcher.expect_end(["machine", "path"], gaps: [], is_settled: true)
}

test "a series that a distrusted owner finishes late ends nothing, and a shelved package stays so" {
  var dispatcher = with_cheat()
  expect dispatcher.orders() == ["2 zlib laptop repeat /b C mon"]
  dispatcher.finish("laptop", 2, ['/', 'b'])
  expect dispatcher.orders() == ["3 zlib laptop vary_path /a C mon"]
  dispatcher.shelve("zlib")
  expect dispatcher.distrust_owner("bo") == []
  dispatcher.finish("laptop", 3, ['/', 'b'])
  expect dispatcher.orders() == [] and dispatcher.report("zlib").is_shelved
  dispatcher.retry("zlib")
  expect dispatcher.run(by_path)
    == ["4 zlib attic baseline /b C mon", "5 zlib attic repeat /b C mon"]
}

test "a distrusted owner's series no longer leaves a gap, or keeps a builder out" {
  var dispatcher = with_zlib(3, [])
  for who in [laptop, attic, desk.but(path: "/c", date: "tue")] {
    dispatcher.offer_fixed_builder(who, fixed_date)
  }

  for given in dispatcher.dispatch() {
    dispatcher.finish(given.builder.id, given.id, copy by_path(given).bytes)
  }

  dispatcher.withdraw_builder("attic")
  expect dispatcher.run(_ => "/a")
    == ["3 zlib laptop repeat /a C mon", "4 zlib laptop vary_path /c C mon"]
  expect dispatcher.report("zlib").verdict is :mismatch(:unexplained(_))
  dispatcher.offer_fixed_builder(attic, fixed_date)
  dispatcher.expect_end([], gaps: [:date], is_settled: false)

  expect dispatcher.distrust_owner("bo") == [] and dispatcher.report("zlib").gaps == []
  expect dispatcher.run(by_path)
    == ["5 zlib attic repeat /a C mon", "6 zlib attic vary_path /c C mon"]
  dispatcher.expect_end(["machine", "path"], gaps: [], is_settled: true)
}

test "a distrusted owner's builds still show that a package is unrepeatable" {
  var dispatcher = with_cheat()
  expect dispatcher.run(_ => "other") == ["2 zlib laptop repeat /b C mon"]
  expect dispatcher.distrust_owner("bo") == []
  expect dispatcher.report("zlib").verdict is :mismatch(:unrepeatable(_))
  dispatcher.expect_end([], gaps: [], is_settled: true)
}
