import ../samples { elsewhere }

// Adds a package, has it confirmed, and says whose builders it went to.
fn Dispatcher.confirm(edit self, name: Name, required_owners: Quorum) -> List<Name> {
  @add_package(name, required_owners)
  _ = @run(_ => "A")
  :confirmed(_, owners) = @report(name).verdict else panic("{name} should be confirmed")
  owners
}

// ## Independent builds

test "a package goes to as many distinct owners as it needs, and their agreement confirms it" {
  var dispatcher = with_zlib(2, [attic, shed, laptop, desk])
  expect dispatcher.orders() == ["0 zlib attic", "1 zlib laptop"]
  dispatcher.finish("laptop", 1, ['x'])
  expect dispatcher.orders() == []
  expect dispatcher.report("zlib").verdict == :pending(["bo"])

  dispatcher.finish("attic", 0, ['x'])
  report = dispatcher.report("zlib")
  expect report.verdict == :confirmed(['x'], ["bo", "ann"]) and report.is_settled
}

test "a package waits for another owner, without holding up the next" {
  var dispatcher = with_zlib(2, [attic, shed])
  dispatcher.add_package("curl", 2)
  expect dispatcher.orders() == ["0 zlib attic", "1 curl shed"]
  dispatcher.finish("attic", 0, ['x'])
  expect dispatcher.orders() == [] and not dispatcher.report("zlib").is_settled

  dispatcher.offer_builder(laptop)
  expect dispatcher.orders() == ["2 zlib laptop"]
}

test "an owner who has reported and is still building doesn't take another owner's place" {
  var dispatcher = with_zlib(2, [attic])
  _ = dispatcher.dispatch()
  dispatcher.cancel("attic", 0)
  expect dispatcher.orders() == ["1 zlib attic"]
  dispatcher.finish("attic", 0, ['x'])
  dispatcher.offer_builder(laptop)
  expect dispatcher.orders() == ["2 zlib laptop"]
}

// ## Turns

test "on a quiet network, the owners take turns" {
  var dispatcher = Dispatcher()
  for who in [attic, laptop, desk] { dispatcher.offer_builder(who) }
  expect dispatcher.confirm("zlib", 2) == ["ann", "bo"]
  expect dispatcher.confirm("curl", 2) == ["cy", "ann"]
  expect dispatcher.confirm("sed", 2) == ["bo", "cy"]
}

test "owners who've had no turn go in the order they came, whichever builders they have now" {
  var dispatcher = Dispatcher()
  for who in [attic, laptop, shed] { dispatcher.offer_builder(who) }
  dispatcher.withdraw_builder("attic")
  expect dispatcher.confirm("zlib", 1) == ["ann"]
  for who in [loft, desk] { dispatcher.offer_builder(who) }
  expect dispatcher.confirm("curl", 3) == ["bo", "cy", "ann"]
}

test "a follow-up is a turn too, as is each assignment in the same dispatch" {
  var dispatcher = with_zlib_running()
  dispatcher.finish("attic", 0, ['A'])
  dispatcher.finish("laptop", 1, ['B'])
  for who in [shed, tablet] { dispatcher.offer_builder(who) }
  for name in ["curl", "sed", "xz"] { dispatcher.add_package(name, 1) }
  expect dispatcher.orders()
    == ["2 zlib attic repeat /a C mon", "3 curl laptop", "4 sed shed", "5 xz tablet"]
}

test "a canceled or failed assignment is a turn" {
  var dispatcher = with_zlib(1, [attic, laptop, desk])
  expect dispatcher.orders() == ["0 zlib attic"]
  dispatcher.cancel("attic", 0)
  expect dispatcher.orders() == ["1 zlib laptop"]
  dispatcher.fail_build("laptop", 1)
  expect dispatcher.orders() == ["2 zlib desk"]
  dispatcher.answer('A')
  dispatcher.add_package("curl", 2)
  expect dispatcher.orders() == ["3 curl attic", "4 curl laptop"]
}

// ## Follow-ups

test "a mismatch is followed up on the builder that needs the fewest builds" {
  var dispatcher = with_mismatch()
  expect dispatcher.suspects() == [] and not dispatcher.report("zlib").is_settled
  expect dispatcher.run(by_locale) == [
    "2 zlib attic repeat /a C mon",
    "3 zlib attic vary_path /b C mon",
    "4 zlib attic vary_locale /b sv_SE mon",
    "5 zlib attic vary_date /b sv_SE tue",
  ]
  expect dispatcher.suspects() == ["locale"] and dispatcher.report("zlib").is_settled
}

test "a build that doesn't repeat ends the investigation" {
  var dispatcher = with_mismatch()
  expect dispatcher.run(_ => "z") == ["2 zlib attic repeat /a C mon"]
  report = dispatcher.report("zlib")
  expect report.verdict is :mismatch(:unrepeatable(_)) and report.is_settled
}

test "another builder takes over an investigation from one that leaves or fails" {
  var dispatcher = with_mismatch()
  expect dispatcher.orders() == ["2 zlib attic repeat /a C mon"]
  expect dispatcher.orders() == []
  if each(true, false) {
    dispatcher.withdraw_builder("attic")
  } else {
    dispatcher.fail_build("attic", 2)
  }

  expect dispatcher.run(by_locale) == [
    "3 zlib desk baseline /a C mon",
    "4 zlib desk repeat /a C mon",
    "5 zlib desk vary_path /b C mon",
    "6 zlib desk vary_locale /b sv_SE mon",
    "7 zlib desk vary_date /b sv_SE tue",
  ]
  expect dispatcher.suspects() == ["locale"]
}

test "a new mismatch doesn't take away the builder that's investigating another" {
  var dispatcher = with_zlib(2, [attic, laptop])
  dispatcher.offer_builder(Builder { ..laptop, environment: elsewhere })
  dispatcher.add_package("curl", 2)
  expect dispatcher.orders() == ["0 zlib attic", "1 zlib laptop"]
  dispatcher.finish("attic", 0, ['x'])
  dispatcher.offer_builder(Builder { ..desk, environment: elsewhere })
  expect dispatcher.orders() == ["2 curl desk", "3 curl attic"]
  dispatcher.finish("attic", 3, ['x'])
  dispatcher.finish("desk", 2, ['y'])
  expect dispatcher.orders() == ["4 curl attic repeat /a C mon"]

  // Both of these come in before the next dispatch.
  dispatcher.finish("attic", 4, ['x'])
  dispatcher.finish("laptop", 1, ['y'])
  _ = dispatcher.dispatch()
  expect dispatcher.report("curl").running.map(describe) == ["5 curl attic vary_path /b C mon"]
  expect dispatcher.report("zlib").running.size == 1
}

test "a slow third owner doesn't hold up the follow-ups, but does keep the package unsettled" {
  var dispatcher = with_zlib(3, [attic, laptop, desk])
  dispatcher.offer_builder(Builder { ..laptop, environment: elsewhere })
  expect dispatcher.orders() == ["0 zlib attic", "1 zlib laptop", "2 zlib desk"]
  dispatcher.finish("attic", 0, ['x'])
  dispatcher.finish("laptop", 1, ['y'])
  expect dispatcher.run(by_locale) == [
    "3 zlib attic repeat /a C mon",
    "4 zlib attic vary_path /b C mon",
    "5 zlib attic vary_locale /b sv_SE mon",
    "6 zlib attic vary_date /b sv_SE tue",
  ]
  expect dispatcher.suspects() == ["locale"] and not dispatcher.report("zlib").is_settled

  dispatcher.finish("desk", 2, ['x'])
  expect dispatcher.report("zlib").is_settled
}

test "a follow-up goes ahead of an older package" {
  var dispatcher = with_zlib(3, [attic, laptop])
  dispatcher.add_package("curl", 2)
  for round in 0..2 {
    _ = dispatcher.dispatch()
    dispatcher.finish("attic", 2 * round, ['x'])
    dispatcher.finish("laptop", 2 * round + 1, if round == 0 { ['x'] } else { ['y'] })
  }

  for id in ["attic", "laptop"] { dispatcher.withdraw_builder(id) }
  dispatcher.offer_builder(desk)
  expect dispatcher.orders() == ["4 curl desk baseline /a C mon"]
}
