test "a series starts again when a fixed value changes, but what's running keeps the old one" {
  var dispatcher = with_fixed_mismatch()
  expect dispatcher.orders() == ["2 zlib attic repeat /a C mon"]
  dispatcher.offer_fixed_builder(attic.but(date: "wed"), fixed_date)
  dispatcher.answer('A')
  expect dispatcher.report("zlib").builds[2].builder == attic
  dispatcher.play([
    ("3 zlib attic baseline /a C wed", 'C'),
    ("4 zlib attic repeat /a C wed", 'C'),
    ("5 zlib attic vary_path /b C wed", 'C'),
  ])
  dispatcher.expect_end(["date"], gaps: [:date], is_settled: false)
}

test "fixing a circumstance finishes a series whose other steps are built" {
  var dispatcher = with_fixed_mismatch()
  dispatcher.offer_builder(attic)
  dispatcher.play([("2 zlib attic repeat /a C mon", 'A')])
  expect dispatcher.orders() == ["3 zlib attic vary_path /b C mon"]

  fingerprint: u8 = each('A', 'B')
  is_offered_first = each(true, false)
  if is_offered_first { dispatcher.offer_fixed_builder(attic, fixed_date) }
  dispatcher.answer(fingerprint)
  if not is_offered_first { dispatcher.offer_fixed_builder(attic, fixed_date) }

  if fingerprint == 'A' {
    dispatcher.expect_end([], gaps: [:date], is_settled: false)
  } else {
    dispatcher.expect_end(["path"], gaps: [], is_settled: true)
  }
}

test "a builder that no longer has anything fixed makes every step" {
  var dispatcher = with_fixed_mismatch()
  dispatcher.play([("2 zlib attic repeat /a C mon", 'A')])
  dispatcher.offer_builder(attic)
  dispatcher.play([("3 zlib attic vary_path /b C mon", 'B')])
  dispatcher.finish("attic", 2, ['A'])  // This was assigned with a fixed date, and is a repeat.
  dispatcher.play([("4 zlib attic vary_date /b C tue", 'B')])
  dispatcher.expect_end(["path"], gaps: [], is_settled: true)
}

test "a series that's finished, or on its last build, counts whatever its builder does next" {
  var dispatcher = with_fixed_mismatch()
  dispatcher.play([("2 zlib attic repeat /a C mon", 'A')])
  expect dispatcher.orders() == ["3 zlib attic vary_path /b C mon"]
  if each(true, false) { dispatcher.answer('A') }
  if each(true, false) {
    dispatcher.offer_fixed_builder(attic.but(date: "wed"), fixed_date)
  } else {
    dispatcher.withdraw_builder("attic")
  }

  dispatcher.finish("attic", 3, ['A'])
  dispatcher.expect_end([], gaps: [:date], is_settled: false)
}
