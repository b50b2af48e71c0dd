import ./builds { Environment }
import ./samples { elsewhere, usual }
import ./verdicts { Verdict }

// All the builders have the usual environment, unless a test says otherwise.
const attic = Builder { id: "attic", owner: "ann", environment: usual }
const shed = Builder { ..attic, id: "shed" }
const loft = Builder { ..attic, id: "loft" }
const barn = Builder { ..attic, id: "barn" }
const laptop = Builder { id: "laptop", owner: "bo", environment: usual }
const tablet = Builder { ..laptop, id: "tablet" }
const phone = Builder { ..laptop, id: "phone" }
const desk = Builder { id: "desk", owner: "cy", environment: usual }

const fixed_date = Fixed { date: true }

// The same builder, with these values in its environment.
fn Builder.but(
  self,
  system: Text? = none,
  path: Text? = none,
  locale: Text? = none,
  date: Text? = none,
) -> Builder {
  environment = Environment {
    system: system else @environment.system,
    path: path else @environment.path,
    locale: locale else @environment.locale,
    date: date else @environment.date,
  }

  Builder { ..self, environment }
}

// Returns a dispatcher with these builders, and one package, "zlib".
fn with_zlib(required_owners: Quorum, builders: [Builder]) -> Dispatcher {
  var dispatcher = Dispatcher()
  dispatcher.add_package("zlib", required_owners)
  for who in builders { dispatcher.offer_builder(who) }
  dispatcher
}

// An assignment's id, package and builder, as in "0 zlib attic". A follow-up also has its purpose,
// path, locale and date, as in "2 zlib attic repeat /a C mon".
fn describe(given: Assignment) -> Text {
  order = "{given.id} {given.package} {given.builder.id}"
  Environment { path, locale, date, .. } = given.builder.environment
  if given.purpose == :independent { return order }
  "{order} {given.purpose.name} {path} {locale} {date}"
}

// Dispatches, and describes the new assignments.
fn Dispatcher.orders(edit self) -> List<Text> { @dispatch().map(describe) }

// Returns a dispatcher that has given zlib to attic at /a, and to laptop at /b.
fn with_zlib_running() -> Dispatcher {
  var dispatcher = with_zlib(2, [attic, laptop.but(path: "/b")])
  expect dispatcher.orders() == ["0 zlib attic", "1 zlib laptop"]
  dispatcher
}

fn Dispatcher.failures(self) -> List<Size> { @report("zlib").failed.map(given => given.id) }

// Returns a dispatcher in which attic and laptop have built zlib differently, and desk is idle.
fn with_mismatch() -> Dispatcher {
  var dispatcher = with_zlib(2, [desk, laptop, attic])
  dispatcher.withdraw_builder("desk")
  dispatcher.offer_builder(Builder { ..laptop, environment: elsewhere })
  expect dispatcher.orders() == ["0 zlib laptop", "1 zlib attic"]
  dispatcher.finish("attic", 1, ['x'])
  dispatcher.finish("laptop", 0, ['y'])
  dispatcher.offer_builder(desk)
  dispatcher
}

// Finishes every assignment with the fingerprint from `build`, and describes them all.
fn Dispatcher.run(edit self, build: fn(Assignment) -> Str) -> List<Text> {
  var log = List<Text>()
  loop {
    assignments = @dispatch()
    if assignments.is_empty() { return log }
    for given in assignments {
      log.push(describe(given))
      @finish(given.builder.id, given.id, copy build(given).bytes)
    }
  }
}

fn Dispatcher.suspects(self) -> List<Text> {
  :mismatch(:suspects(suspects)) = @report("zlib").verdict else return []
  suspects.map(suspect => suspect.circumstance.name)
}

fn by_locale(given: Assignment) -> Str {
  if given.builder.environment.locale == usual.locale { "x" } else { "y" }
}

// Returns a dispatcher in which attic has built zlib as A, and laptop as B, at /b on Tuesday.
// attic's date is fixed.
fn with_fixed_mismatch(on_laptop: Fixed = fixed_date) -> Dispatcher {
  var dispatcher = with_zlib(2, [])
  dispatcher.offer_fixed_builder(attic, fixed_date)
  dispatcher.offer_fixed_builder(laptop.but(path: "/b", date: "tue"), on_laptop)
  expect dispatcher.orders() == ["0 zlib attic", "1 zlib laptop"]
  dispatcher.finish("attic", 0, ['A'])
  dispatcher.finish("laptop", 1, ['B'])
  dispatcher
}

// Finishes the one assignment that zlib has running.
fn Dispatcher.answer(edit self, fingerprint: u8) {
  [given] = @report("zlib").running else panic("one assignment should be running")
  @finish(given.builder.id, given.id, [fingerprint])
}

// Expects each of these steps from a dispatch of its own, and answers it.
fn Dispatcher.play(edit self, steps: [(Str, u8)]) {
  for (step, fingerprint) in steps {
    expect @orders() == ["{step}"]
    @answer(fingerprint)
  }
}

// Checks that nothing more is assigned, and what zlib's report then says.
fn Dispatcher.expect_end(edit self, suspects: [Text], gaps: [Circumstance], is_settled: Bool) {
  expect @orders() == [] and @suspects() == suspects
  expect @report("zlib").gaps == gaps and @report("zlib").is_settled == is_settled
}

fn by_path(given: Assignment) -> Str { given.builder.environment.path }

test "all of a distrusted owner's builders are withdrawn, and their work goes to others" {
  var dispatcher = with_zlib(1, [laptop, tablet, phone])
  dispatcher.add_package("curl", 1)
  expect dispatcher.orders() == ["0 zlib laptop", "1 curl tablet"]
  expect dispatcher.distrust_owner("bo") == []
  for name in ["zlib", "curl"] {
    report = dispatcher.report(name)
    expect report.running == [] and report.failed == []
  }

  expect dispatcher.orders() == []
  for who in [attic, desk] { dispatcher.offer_builder(who) }
  expect dispatcher.orders() == ["2 zlib attic", "3 curl desk"]
}

test "no builder can be offered with a distrusted owner, nor theirs with another" {
  var dispatcher = with_zlib(1, [attic, laptop])
  expect dispatcher.distrust_owner("bo") == []
  theirs = Builder { ..each(laptop, tablet, attic), owner: "bo" }
  expect dispatcher.offer_builder(theirs) fails :distrusted_owner("bo")
  expect dispatcher.offer_fixed_builder(theirs, fixed_date) fails :distrusted_owner("bo")

  renamed = Builder { ..laptop, owner: "cy" }
  expect dispatcher.offer_builder(renamed) fails :owner_changed("laptop", "bo")
  expect dispatcher.distrust_owner("cy") fails :unknown_owner("cy")
  expect dispatcher.orders() == ["0 zlib attic"]
}

// Checks zlib's verdict, and whether it's settled.
fn Dispatcher.expect_verdict(self, verdict: Verdict, is_settled: Bool) {
  expect @report("zlib").verdict == verdict and @report("zlib").is_settled == is_settled
}

test "a package that a distrusted owner helped to confirm is built again by another" {
  var dispatcher = with_zlib_running()
  for id, who in [attic, laptop] { dispatcher.finish(who.id, id, ['A']) }
  expect dispatcher.orders() == []
  expect dispatcher.distrust_owner("bo") == ["zlib"]
  dispatcher.expect_verdict(:pending(["ann"]), is_settled: false)
  expect dispatcher.orders() == []

  dispatcher.offer_builder(desk)
  expect dispatcher.orders() == ["2 zlib desk"]
  dispatcher.answer('A')
  dispatcher.expect_verdict(:confirmed(['A'], ["ann", "cy"]), is_settled: true)
}

test "a package stays confirmed while it has enough trusted owners" {
  var dispatcher = with_zlib_running()
  dispatcher.withdraw_builder("laptop")
  dispatcher.offer_builder(desk)
  expect dispatcher.orders() == ["2 zlib desk"]
  for (who, id) in [("attic", 0), ("desk", 2), ("laptop", 1)] { dispatcher.finish(who, id, ['A']) }
  dispatcher.expect_verdict(:confirmed(['A'], ["ann", "cy", "bo"]), is_settled: true)

  expect dispatcher.distrust_owner("cy") == []
  dispatcher.expect_verdict(:confirmed(['A'], ["ann", "bo"]), is_settled: true)
  expect dispatcher.distrust_owner("bo") == ["zlib"]
}

test "a distrusted owner's late result is accepted, and confirms nothing" {
  var dispatcher = with_zlib_running()
  dispatcher.finish("attic", 0, ['A'])
  dispatcher.offer_builder(desk)
  expect dispatcher.orders() == []
  expect dispatcher.distrust_owner("bo") == []
  expect dispatcher.report("zlib").running == [] and dispatcher.failures() == []
  expect dispatcher.orders() == ["2 zlib desk"]

  dispatcher.finish("laptop", 1, ['A'])
  dispatcher.expect_verdict(:pending(["ann"]), is_settled: false)
  dispatcher.answer('A')
  dispatcher.expect_verdict(:confirmed(['A'], ["ann", "cy"]), is_settled: true)
}

test "the packages that are pending again keep their places in line, and their shelves" {
  var dispatcher = with_zlib(2, [])
  for name in ["curl", "xz"] { dispatcher.add_package(name, 2) }
  for who in [attic, laptop] { dispatcher.offer_builder(who) }
  _ = dispatcher.run(_ => "A")
  dispatcher.shelve("curl")
  dispatcher.withdraw_builder("attic")
  dispatcher.add_package("sed", 2)
  expect dispatcher.distrust_owner("bo") == ["zlib", "curl", "xz"]

  dispatcher.offer_builder(desk)
  for at, name in ["zlib", "xz", "sed"] {
    expect dispatcher.orders() == ["{6 + at} {name} desk"]
    dispatcher.finish("desk", 6 + at, ['A'])
  }

  curl = dispatcher.report("curl")
  expect dispatcher.orders() == [] and curl.verdict == :pending(["ann"]) and curl.is_shelved
  dispatcher.retry("curl")
  expect dispatcher.orders() == ["9 curl desk"]
}

test "a package can be left with no owners, and distrusting one again changes nothing" {
  var dispatcher = with_zlib(1, [laptop])
  _ = dispatcher.run(_ => "A")
  expect dispatcher.distrust_owner("bo") == ["zlib"]
  dispatcher.expect_verdict(:pending([]), is_settled: false)
  expect dispatcher.distrust_owner("bo") == []

  expect dispatcher.offer_builder(laptop) fails :distrusted_owner("bo")
  expect dispatcher.offer_fixed_builder(laptop, fixed_date) fails :distrusted_owner("bo")
  expect dispatcher.offer_builder(tablet) fails :distrusted_owner("bo")
  expect dispatcher.orders() == []

  dispatcher.offer_builder(attic)
  expect dispatcher.orders() == ["1 zlib attic"]
  dispatcher.answer('A')
  dispatcher.expect_verdict(:confirmed(['A'], ["ann"]), is_settled: true)
}

test "an owner can be distrusted once a builder of theirs was offered, even if it has left" {
  var dispatcher = with_zlib(2, [attic])
  expect dispatcher.distrust_owner("cy") fails :unknown_owner("cy")
  dispatcher.offer_builder(desk)
  _ = dispatcher.run(_ => "A")
  dispatcher.expect_verdict(:confirmed(['A'], ["ann", "cy"]), is_settled: true)
  dispatcher.withdraw_builder("desk")
  expect dispatcher.distrust_owner("cy") == ["zlib"]
}

test "a mismatch outlasts a distrust, and another builder takes over its investigation" {
  var dispatcher = with_mismatch()
  expect dispatcher.orders() == ["2 zlib attic repeat /a C mon"]
  verdict = dispatcher.report("zlib").verdict
  for owner in ["ann", "bo"] { expect dispatcher.distrust_owner(owner) == [] }
  dispatcher.expect_verdict(verdict, is_settled: false)
  expect dispatcher.run(by_locale) == [
    "3 zlib desk baseline /a C mon",
    "4 zlib desk repeat /a C mon",
    "5 zlib desk vary_path /b C mon",
    "6 zlib desk vary_locale /b sv_SE mon",
    "7 zlib desk vary_date /b sv_SE tue",
  ]
  expect dispatcher.suspects() == ["locale"]
}

test "a distrusted owner's late result that differs still overturns a confirmation" {
  var dispatcher = with_zlib(1, [laptop, attic])
  expect dispatcher.orders() == ["0 zlib laptop"]
  expect dispatcher.distrust_owner("bo") == []
  expect dispatcher.run(_ => "A") == ["1 zlib attic"]
  dispatcher.finish("laptop", 0, ['B'])
  expect dispatcher.report("zlib").verdict is :mismatch(_)
}

// Returns a dispatcher in which laptop has reported zlib first, and then attic.
fn with_cheat() -> Dispatcher {
  var dispatcher = with_zlib_running()
  dispatcher.finish("laptop", 1, ['/', 'b'])
  dispatcher.finish("attic", 0, ['/', 'a'])
  dispatcher
}

test "a distrusted owner's series no longer ends an investigation" {
  var dispatcher = with_cheat()
  expect dispatcher.run(_ => "/b")
    == ["2 zlib laptop repeat /b C mon", "3 zlib laptop vary_path /a C mon"]
  dispatcher.expect_end(["machine"], gaps: [], is_settled: true)

  expect dispatcher.distrust_owner("bo") == []
  report = dispatcher.report("zlib")
  expect dispatcher.suspects() == ["machine"] and report.builds.size == 4 and not report.is_settled
  expect dispatcher.run(by_path)
    == ["4 zlib attic baseline /b C mon", "5 zlib attic repeat /b C mon"]
  dispatcher.expect_end(["machine", "path"], gaps: [], is_settled: true)
}

test "nor does one that a late result finishes, and a shelved package stays shelved" {
  var dispatcher = with_cheat()
  expect dispatcher.orders() == ["2 zlib laptop repeat /b C mon"]
  dispatcher.finish("laptop", 2, ['/', 'b'])
  expect dispatcher.orders() == ["3 zlib laptop vary_path /a C mon"]
  dispatcher.shelve("zlib")
  expect dispatcher.distrust_owner("bo") == []
  dispatcher.finish("laptop", 3, ['/', 'b'])
  expect dispatcher.orders() == [] and dispatcher.report("zlib").is_shelved
  dispatcher.retry("zlib")
  expect dispatcher.run(by_path)
    == ["4 zlib attic baseline /b C mon", "5 zlib attic repeat /b C mon"]
}

test "a distrusted owner's series no longer leaves a gap, or keeps a builder out" {
  var dispatcher = with_zlib(3, [])
  for who in [laptop, attic, desk.but(path: "/c", date: "tue")] {
    dispatcher.offer_fixed_builder(who, fixed_date)
  }

  for given in dispatcher.dispatch() {
    dispatcher.finish(given.builder.id, given.id, copy by_path(given).bytes)
  }

  dispatcher.withdraw_builder("attic")
  expect dispatcher.run(_ => "/a")
    == ["3 zlib laptop repeat /a C mon", "4 zlib laptop vary_path /c C mon"]
  expect dispatcher.report("zlib").verdict is :mismatch(:unexplained(_))
  dispatcher.offer_fixed_builder(attic, fixed_date)
  dispatcher.expect_end([], gaps: [:date], is_settled: false)

  expect dispatcher.distrust_owner("bo") == [] and dispatcher.report("zlib").gaps == []
  expect dispatcher.run(by_path)
    == ["5 zlib attic repeat /a C mon", "6 zlib attic vary_path /c C mon"]
  dispatcher.expect_end(["machine", "path"], gaps: [], is_settled: true)
}

test "a distrusted owner's builds still show that a package is unrepeatable" {
  var dispatcher = with_cheat()
  expect dispatcher.run(_ => "other") == ["2 zlib laptop repeat /b C mon"]
  expect dispatcher.distrust_owner("bo") == []
  expect dispatcher.report("zlib").verdict is :mismatch(:unrepeatable(_))
  dispatcher.expect_end([], gaps: [], is_settled: true)
}

test "refused calls change nothing" {
  var dispatcher = with_zlib(2, [attic, laptop])
  _ = dispatcher.dispatch()
  before = dispatcher.report("zlib")
  expect dispatcher.add_package("zlib", 1) fails :package_exists("zlib")
  expect dispatcher.add_package_for("zlib", 1, ["bsd"]) fails :package_exists("zlib")
  expect dispatcher.report("curl") fails :unknown_package("curl")
  expect dispatcher.shelve("curl") fails :unknown_package("curl")
  expect dispatcher.retry("curl") fails :unknown_package("curl")
  expect dispatcher.withdraw_builder("desk") fails :unknown_builder("desk")
  for owner in ["cy", "Ann", ""] {
    expect dispatcher.distrust_owner(owner) fails :unknown_owner(owner)
  }

  expect dispatcher.cancel("attic", 1) fails :not_assigned("attic", 1)
  expect dispatcher.fail_build("attic", 1) fails :not_assigned("attic", 1)
  expect dispatcher.finish("attic", 1, ['x']) fails :not_assigned("attic", 1)
  expect dispatcher.finish("attic", 2, ['x']) fails :not_assigned("attic", 2)
  expect dispatcher.offer_builder(Builder { ..attic, owner: "cy" }) fails :owner_changed(
    "attic",
    "ann",
  )
  expect dispatcher.report("zlib") == before
}
