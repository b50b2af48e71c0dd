import ./builds { Environment }
import ./samples { builder, usual }

// Returns a dispatcher with these builders, and one package, "zlib".
fn with_zlib(required_owners: Quorum, ids: [Str]) -> Dispatcher {
  var dispatcher = Dispatcher()
  dispatcher.add_package("zlib", required_owners)
  for id in ids { dispatcher.offer_builder(builder(id)) }
  dispatcher
}

// Dispatches, and says who got what.
fn Dispatcher.orders(edit self) -> List<Text> {
  @dispatch().map(given => "{given.id} {given.package} {given.builder.id}")
}

test "a package goes to as many distinct owners as it needs, and their agreement confirms it" {
  var dispatcher = with_zlib(2, ["ann-1", "ann-2", "bo", "cy"])
  expect dispatcher.orders() == ["0 zlib ann-1", "1 zlib bo"]
  dispatcher.finish("bo", 1, ['x'])
  expect dispatcher.orders() == []
  expect dispatcher.report("zlib").verdict == :pending(["bo"])

  dispatcher.finish("ann-1", 0, ['x'])
  report = dispatcher.report("zlib")
  expect report.verdict == :confirmed(['x'], ["bo", "ann"]) and report.is_settled
}

test "a package waits for another owner, without holding up the next" {
  var dispatcher = with_zlib(2, ["ann-1", "ann-2"])
  dispatcher.add_package("curl", 2)
  expect dispatcher.orders() == ["0 zlib ann-1", "1 curl ann-2"]
  dispatcher.finish("ann-1", 0, ['x'])
  expect dispatcher.orders() == [] and not dispatcher.report("zlib").is_settled

  dispatcher.offer_builder(builder("bo"))
  expect dispatcher.orders() == ["2 zlib bo"]
}

test "offering a busy builder again changes only its later assignments" {
  var dispatcher = with_zlib(1, ["ann"])
  dispatcher.add_package("curl", 1)
  expect dispatcher.orders() == ["0 zlib ann"]
  moved = Environment { ..usual, path: "/srv" }
  dispatcher.offer_builder(builder("ann", moved))
  expect dispatcher.orders() == []

  dispatcher.finish("ann", 0, ['x'])
  expect dispatcher.report("zlib").builds[0].builder.environment == usual
  expect dispatcher.dispatch()[0].builder.environment == moved
}

test "a repeated report counts once, and doesn't free the builder from its next assignment" {
  var dispatcher = with_zlib(1, ["ann"])
  for name in ["curl", "sed"] { dispatcher.add_package(name, 1) }
  _ = dispatcher.dispatch()
  dispatcher.finish("ann", 0, ['x'])
  expect dispatcher.orders() == ["1 curl ann"]
  dispatcher.finish("ann", 0, ['x'])
  expect dispatcher.orders() == [] and dispatcher.report("zlib").builds.size == 1
}

test "a second fingerprint for one assignment is a mismatch" {
  var dispatcher = with_zlib(1, ["ann"])
  _ = dispatcher.dispatch()
  dispatcher.finish("ann", 0, ['x'])
  dispatcher.finish("ann", 0, ['y'])
  expect dispatcher.report("zlib").verdict is :mismatch(_)
}

test "refused calls change nothing" {
  var dispatcher = with_zlib(2, ["ann", "bo"])
  _ = dispatcher.dispatch()
  before = dispatcher.report("zlib")
  expect dispatcher.add_package("zlib", 1) fails :package_exists("zlib")
  expect dispatcher.report("curl") fails :unknown_package("curl")
  expect dispatcher.finish("ann", 1, ['x']) fails :not_assigned("ann", 1)
  expect dispatcher.finish("ann", 2, ['x']) fails :not_assigned("ann", 2)
  expect dispatcher.offer_builder(Builder { ..builder("ann"), owner: "cy" }) fails :owner_changed(
    "ann",
    "ann",
  )
  expect dispatcher.report("zlib") == before
}
