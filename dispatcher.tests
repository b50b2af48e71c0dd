// What the tests in calls/ share. Each file there tests the calls of the same name, and has the
// helpers that only it needs at its top.

import ./builds { Environment }
import ./samples { elsewhere, usual }
import ./verdicts { Verdict }

// ## Builders

// All the builders have the usual environment, unless a test says otherwise.
const attic = Builder { id: "attic", owner: "ann", environment: usual }
const shed = Builder { ..attic, id: "shed" }
const loft = Builder { ..attic, id: "loft" }
const barn = Builder { ..attic, id: "barn" }
const laptop = Builder { id: "laptop", owner: "bo", environment: usual }
const tablet = Builder { ..laptop, id: "tablet" }
const phone = Builder { ..laptop, id: "phone" }
const desk = Builder { id: "desk", owner: "cy", environment: usual }

const fixed_date = Fixed { date: true }

// The same builder, with these values in its environment.
fn Builder.but(
  self,
  system: Text? = none,
  path: Text? = none,
  locale: Text? = none,
  date: Text? = none,
) -> Builder {
  environment = Environment {
    system: system else @environment.system,
    path: path else @environment.path,
    locale: locale else @environment.locale,
    date: date else @environment.date,
  }

  Builder { ..self, environment }
}

// ## Dispatchers to start from

// Returns a dispatcher with these builders, and one package, "zlib".
fn with_zlib(required_owners: Quorum, builders: [Builder]) -> Dispatcher {
  var dispatcher = Dispatcher()
  dispatcher.add_package("zlib", required_owners)
  for who in builders { dispatcher.offer_builder(who) }
  dispatcher
}

// Returns a dispatcher that has given zlib to attic at /a, and to laptop at /b.
fn with_zlib_running() -> Dispatcher {
  var dispatcher = with_zlib(2, [attic, laptop.but(path: "/b")])
  expect dispatcher.orders() == ["0 zlib attic", "1 zlib laptop"]
  dispatcher
}

// Returns a dispatcher in which attic and laptop have built zlib differently, and desk is idle.
fn with_mismatch() -> Dispatcher {
  var dispatcher = with_zlib(2, [desk, laptop, attic])
  dispatcher.withdraw_builder("desk")
  dispatcher.offer_builder(Builder { ..laptop, environment: elsewhere })
  expect dispatcher.orders() == ["0 zlib laptop", "1 zlib attic"]
  dispatcher.finish("attic", 1, ['x'])
  dispatcher.finish("laptop", 0, ['y'])
  dispatcher.offer_builder(desk)
  dispatcher
}

// Returns a dispatcher in which attic has built zlib as A, and laptop as B, at /b on Tuesday.
// attic's date is fixed.
fn with_fixed_mismatch(on_laptop: Fixed = fixed_date) -> Dispatcher {
  var dispatcher = with_zlib(2, [])
  dispatcher.offer_fixed_builder(attic, fixed_date)
  dispatcher.offer_fixed_builder(laptop.but(path: "/b", date: "tue"), on_laptop)
  expect dispatcher.orders() == ["0 zlib attic", "1 zlib laptop"]
  dispatcher.finish("attic", 0, ['A'])
  dispatcher.finish("laptop", 1, ['B'])
  dispatcher
}

// ## Playing the coordinator

// Dispatches, and describes the new assignments.
fn Dispatcher.orders(edit self) -> List<Text> { @dispatch().map(describe) }

// Finishes every assignment with the fingerprint from `build`, and describes them all.
fn Dispatcher.run(edit self, build: fn(Assignment) -> Str) -> List<Text> {
  var log = List<Text>()
  loop {
    assignments = @dispatch()
    if assignments.is_empty() { return log }
    for given in assignments {
      log.push(describe(given))
      @finish(given.builder.id, given.id, copy build(given).bytes)
    }
  }
}

// Expects each of these steps from a dispatch of its own, and answers it.
fn Dispatcher.play(edit self, steps: [(Str, u8)]) {
  for (step, fingerprint) in steps {
    expect @orders() == ["{step}"]
    @answer(fingerprint)
  }
}

// Finishes the one assignment that zlib has running.
fn Dispatcher.answer(edit self, fingerprint: u8) {
  [given] = @report("zlib").running else panic("one assignment should be running")
  @finish(given.builder.id, given.id, [fingerprint])
}

// An assignment's id, package and builder, as in "0 zlib attic". A follow-up also has its purpose,
// path, locale and date, as in "2 zlib attic repeat /a C mon".
fn describe(given: Assignment) -> Text {
  order = "{given.id} {given.package} {given.builder.id}"
  Environment { path, locale, date, .. } = given.builder.environment
  if given.purpose == :independent { return order }
  "{order} {given.purpose.name} {path} {locale} {date}"
}

fn by_path(given: Assignment) -> Str { given.builder.environment.path }

fn by_locale(given: Assignment) -> Str {
  if given.builder.environment.locale == usual.locale { "x" } else { "y" }
}

// ## Reading zlib's report

fn Dispatcher.failures(self) -> List<Size> { @report("zlib").failed.map(given => given.id) }

fn Dispatcher.suspects(self) -> List<Text> {
  :mismatch(:suspects(suspects)) = @report("zlib").verdict else return []
  suspects.map(suspect => suspect.circumstance.name)
}

// Checks zlib's verdict, and whether it's settled.
fn Dispatcher.expect_verdict(self, verdict: Verdict, is_settled: Bool) {
  expect @report("zlib").verdict == verdict and @report("zlib").is_settled == is_settled
}

// Checks that nothing more is assigned, and what zlib's report then says.
fn Dispatcher.expect_end(edit self, suspects: [Text], gaps: [Circumstance], is_settled: Bool) {
  expect @orders() == [] and @suspects() == suspects
  expect @report("zlib").gaps == gaps and @report("zlib").is_settled == is_settled
}

// ## Every call

test "refused calls change nothing" {
  var dispatcher = with_zlib(2, [attic, laptop])
  _ = dispatcher.dispatch()
  before = dispatcher.report("zlib")
  expect dispatcher.add_package("zlib", 1) fails :package_exists("zlib")
  expect dispatcher.add_package_for("zlib", 1, ["bsd"]) fails :package_exists("zlib")
  expect dispatcher.report("curl") fails :unknown_package("curl")
  expect dispatcher.shelve("curl") fails :unknown_package("curl")
  expect dispatcher.retry("curl") fails :unknown_package("curl")
  expect dispatcher.withdraw_builder("desk") fails :unknown_builder("desk")
  for owner in ["cy", "Ann", ""] {
    expect dispatcher.distrust_owner(owner) fails :unknown_owner(owner)
  }

  expect dispatcher.cancel("attic", 1) fails :not_assigned("attic", 1)
  expect dispatcher.fail_build("attic", 1) fails :not_assigned("attic", 1)
  expect dispatcher.finish("attic", 1, ['x']) fails :not_assigned("attic", 1)
  expect dispatcher.finish("attic", 2, ['x']) fails :not_assigned("attic", 2)
  expect dispatcher.offer_builder(Builder { ..attic, owner: "cy" }) fails :owner_changed(
    "attic",
    "ann",
  )
  expect dispatcher.report("zlib") == before
}
