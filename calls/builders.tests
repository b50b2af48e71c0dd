// Returns a dispatcher in which attic, laptop and desk have built zlib as A, B and C. All their
// dates are fixed, and desk's is the same as attic's.
fn with_two_mismatches() -> Dispatcher {
  var dispatcher = with_zlib(3, [])
  volunteers = [attic, laptop.but(path: "/b", date: "tue"), desk.but(path: "/c")]
  for who in volunteers { dispatcher.offer_fixed_builder(who, fixed_date) }
  _ = dispatcher.dispatch()
  for id, who in volunteers { dispatcher.finish(who.id, id, ["ABC"[id]]) }
  dispatcher
}

// ## Coming and going

test "offering a busy builder again changes only its later assignments" {
  var dispatcher = with_zlib(1, [attic])
  dispatcher.add_package("curl", 1)
  expect dispatcher.orders() == ["0 zlib attic"]
  moved = attic.but(path: "/b")
  dispatcher.offer_builder(moved)
  expect dispatcher.orders() == []

  dispatcher.finish("attic", 0, ['x'])
  expect dispatcher.report("zlib").builds[0].builder == attic
  expect dispatcher.dispatch()[0].builder == moved
}

test "a withdrawn builder's work goes to another, and it gets no more until it's back" {
  var dispatcher = with_zlib(1, [attic, laptop])
  expect dispatcher.orders() == ["0 zlib attic"]
  dispatcher.withdraw_builder("attic")
  dispatcher.add_package("curl", 1)
  expect dispatcher.orders() == ["1 zlib laptop"]
  dispatcher.offer_builder(attic)
  expect dispatcher.orders() == ["2 curl attic"]
}

test "a builder can't come back with another owner" {
  var dispatcher = with_zlib(2, [attic])
  dispatcher.withdraw_builder("attic")
  expect dispatcher.offer_builder(Builder { ..attic, owner: "cy" }) fails :owner_changed(
    "attic",
    "ann",
  )
}

// ## Fixed values and gaps

test "a series with a gap ends the investigation if it gives both fingerprints" {
  var dispatcher = with_fixed_mismatch()
  expect dispatcher.report("zlib").gaps == []
  dispatcher.play([("2 zlib attic repeat /a C mon", 'A'), ("3 zlib attic vary_path /b C mon", 'B')])
  dispatcher.expect_end(["path"], gaps: [], is_settled: true)
}

test "if a series with a gap shows nothing, another builder has to try, even after a retry" {
  var dispatcher = with_fixed_mismatch()
  dispatcher.play([("2 zlib attic repeat /a C mon", 'A'), ("3 zlib attic vary_path /b C mon", 'A')])
  expect dispatcher.orders() == []
  dispatcher.retry("zlib")
  dispatcher.expect_end([], gaps: [:date], is_settled: false)
  expect dispatcher.report("zlib").verdict is :mismatch(:unexplained(_))

  dispatcher.offer_builder(desk.but(path: "/c", date: "wed"))
  dispatcher.play([
    ("4 zlib desk baseline /a C mon", 'A'),
    ("5 zlib desk repeat /a C mon", 'A'),
    ("6 zlib desk vary_path /b C mon", 'A'),
    ("7 zlib desk vary_date /b C tue", 'B'),
  ])
  dispatcher.expect_end(["date"], gaps: [], is_settled: true)
}

test "a builder with another gap may be given an investigation that waits" {
  var dispatcher = with_fixed_mismatch(on_laptop: Fixed { path: true })
  dispatcher.play([
    ("2 zlib attic repeat /a C mon", 'A'),
    ("3 zlib attic vary_path /b C mon", 'A'),
    ("4 zlib laptop baseline /b C mon", 'A'),
    ("5 zlib laptop repeat /b C mon", 'A'),
  ])
  dispatcher.expect_end(["date"], gaps: [], is_settled: true)
}

test "a gap remains only if every finished series had it" {
  var dispatcher = with_fixed_mismatch(on_laptop: Fixed { path: true, date: true })
  dispatcher.withdraw_builder("attic")
  dispatcher.play([("2 zlib laptop repeat /b C tue", 'B')])
  dispatcher.expect_end([], gaps: [:path, :date], is_settled: false)

  dispatcher.offer_fixed_builder(attic, fixed_date)
  expect dispatcher.run(_ => "A")
    == ["3 zlib attic repeat /a C mon", "4 zlib attic vary_path /b C mon"]
  dispatcher.expect_end([], gaps: [:date], is_settled: false)

  dispatcher.offer_fixed_builder(desk.but(path: "/c", date: "wed"), Fixed { path: true })
  expect dispatcher.run(_ => "A") == [
    "5 zlib desk baseline /c C mon",
    "6 zlib desk repeat /c C mon",
    "7 zlib desk vary_date /c C tue",
  ]
  dispatcher.expect_end([], gaps: [], is_settled: false)
}

test "three gaps come in order, and a builder with only some of them can end the investigation" {
  var dispatcher = with_zlib(2, [])
  for who in [attic, laptop.but(path: "/b", locale: "sv", date: "tue")] {
    dispatcher.offer_fixed_builder(who, Fixed { path: true, locale: true, date: true })
  }

  expect dispatcher.run(given => given.builder.environment.locale)
    == ["0 zlib attic", "1 zlib laptop", "2 zlib attic repeat /a C mon"]
  expect dispatcher.report("zlib").verdict is :mismatch(:unexplained(_))
  dispatcher.expect_end([], gaps: [:path, :locale, :date], is_settled: false)

  dispatcher.offer_fixed_builder(desk, Fixed { path: true, date: true })
  expect dispatcher.run(given => given.builder.environment.locale) == [
    "3 zlib desk baseline /a C mon",
    "4 zlib desk repeat /a C mon",
    "5 zlib desk vary_locale /a sv mon",
  ]
  dispatcher.expect_end(["locale"], gaps: [], is_settled: true)
}

test "a build that doesn't repeat leaves no gaps" {
  var dispatcher = with_fixed_mismatch(on_laptop: Fixed { path: true, date: true })
  dispatcher.withdraw_builder("attic")
  expect dispatcher.run(_ => "C") == ["2 zlib laptop repeat /b C tue"]
  expect dispatcher.report("zlib").verdict is :mismatch(:unrepeatable(_))
  dispatcher.expect_end([], gaps: [], is_settled: true)
}

test "a fixed value that both builds had is no gap" {
  var dispatcher = with_fixed_mismatch()
  dispatcher.offer_fixed_builder(attic, Fixed { locale: true })
  dispatcher.offer_builder(desk.but(path: "/c", date: "wed"))
  expect dispatcher.run(_ => "A") == [
    "2 zlib attic repeat /a C mon",
    "3 zlib attic vary_path /b C mon",
    "4 zlib attic vary_date /b C tue",
  ]
  expect dispatcher.suspects() == ["machine"] and dispatcher.report("zlib").is_settled
}

test "the builder with the fewest gaps goes first, and a fixed date stays through a series" {
  var dispatcher = with_fixed_mismatch()
  dispatcher.offer_builder(desk.but(path: "/c", date: "wed"))
  expect dispatcher.orders() == ["2 zlib desk baseline /a C mon"]
  for id in ["desk", "attic"] { dispatcher.withdraw_builder(id) }
  dispatcher.play([
    ("3 zlib laptop baseline /a C tue", 'A'),
    ("4 zlib laptop repeat /a C tue", 'A'),
  ])
  dispatcher.expect_end(["path"], gaps: [], is_settled: true)
}

test "a builder goes on to the next investigation when it has done all it can for one" {
  var dispatcher = with_two_mismatches()
  dispatcher.play([
    ("3 zlib attic repeat /a C mon", 'A'),
    ("4 zlib attic vary_path /b C mon", 'A'),
    ("5 zlib attic vary_path /c C mon", 'C'),
  ])
  dispatcher.expect_end(["path"], gaps: [:date], is_settled: false)
}

test "a builder whose fixed date is the right one closes a gap, behind a package that it can't" {
  var dispatcher = with_fixed_mismatch()
  expect dispatcher.run(_ => "A")
    == ["2 zlib attic repeat /a C mon", "3 zlib attic vary_path /b C mon"]
  dispatcher.withdraw_builder("laptop")
  dispatcher.offer_fixed_builder(desk.but(path: "/c"), fixed_date)
  dispatcher.add_package("curl", 2)
  expect dispatcher.orders() == ["4 curl desk", "5 curl attic"]
  dispatcher.finish("attic", 5, ['A'])
  dispatcher.finish("desk", 4, ['B'])

  for id in ["attic", "desk"] { dispatcher.withdraw_builder(id) }
  dispatcher.offer_fixed_builder(laptop.but(path: "/b", date: "tue"), fixed_date)
  expect dispatcher.run(_ => "C") == [
    "6 curl laptop baseline /a C tue",
    "7 curl laptop repeat /a C tue",
    "8 curl laptop vary_path /c C tue",
  ]
  expect dispatcher.report("curl").gaps == [:date]

  dispatcher.offer_fixed_builder(attic, fixed_date)
  expect dispatcher.orders() == ["9 curl attic repeat /a C mon"]
}
