import ../samples { usual }

test "a cause that takes two changes together is still found" {
  var dispatcher = with_mismatch()
  _ = dispatcher.run(given => {
    environment = given.builder.environment
    if environment.path != usual.path and environment.date != usual.date { "y" } else { "x" }
  })

  expect dispatcher.suspects() == ["date"]
}

test "if no change brings the mismatch back, the machine is the suspect" {
  var dispatcher = with_mismatch()
  _ = dispatcher.run(_ => "x")
  expect dispatcher.suspects() == ["machine"]
}

test "a package isn't settled while its last build is running, even if it's shelved" {
  var dispatcher = with_zlib(1, [attic])
  _ = dispatcher.dispatch()
  if each(true, false) { dispatcher.shelve("zlib") }
  expect not dispatcher.report("zlib").is_settled
  dispatcher.finish("attic", 0, ['x'])
  expect dispatcher.report("zlib").is_settled
}

test "a package that has failed everywhere is neither shelved nor settled" {
  var dispatcher = with_zlib(1, [attic])
  _ = dispatcher.dispatch()
  dispatcher.fail_build("attic", 0)
  report = dispatcher.report("zlib")
  expect dispatcher.orders() == [] and not report.is_shelved and not report.is_settled
}
