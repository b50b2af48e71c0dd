// Plays a coordinator whose volunteers come, go, fail and answer late or twice. It keeps its own
// plain records, and checks each of the dispatcher's answers against those.

import random
import ./builds { Assignment, Build, Builder, Environment }
import ./dispatcher { Dispatcher }
import ./samples { builder }

// What a package's output depends on.
type Flaw = path | locale | date | path_with_date | system | builder | chance

type Model {
  name: Text,
  required: Int,
  flaws: List<Flaw>,
  builds: List<Build> = [],
  failed: List<Builder> = [],
  is_shelved: Bool = false,
}

type World {
  dispatcher: Dispatcher,
  rng: random.Rng,
  packages: Map<Text, Model> = Map(),
  available: Map<Text, Builder> = Map(),
  given: List<Assignment> = [],
  running: List<Assignment> = [],
}

const ids: List<Text> = ["ann-1", "ann-2", "bo-1", "bo-2", "cy", "di"]

fn World.pick(edit self, choices: [Text]) -> Text { choices[@rng.below(choices.size)] }

fn World.offer(edit self, id: Str) {
  environment = Environment {
    system: @pick(["linux", "linux", "bsd"]),
    path: @pick(["/a", "/b", "/c"]),
    locale: @pick(["C", "sv_SE"]),
    date: @pick(["monday", "friday"]),
  }

  @available[id] = builder(id, environment)
  @dispatcher.offer_builder(@available[id])
}

fn World.add_package(edit self) {
  name = "p{@packages.size}"
  required = 1 + @rng.below(4)
  var flaws = List<Flaw>()
  for _ in 0..@rng.below(3) { flaws.push(Flaw.all[@rng.below(Flaw.all.size)]) }
  @packages[name] = Model { name, required, flaws }
  @dispatcher.add_package(name, required)
}

fn leak(flaw: Flaw, given: Assignment) -> Text {
  environment = given.builder.environment
  match flaw {
    :path => environment.path
    :locale => environment.locale
    :date => environment.date
    :path_with_date => "{environment.path == "/a" and environment.date == "monday"}"
    :system => environment.system
    :builder => "{given.builder.id == "cy"}"
    :chance => "{given.id}"
  }
}

fn World.finish(edit self, given: Assignment) {
  edit package = @packages[given.package]
  fingerprint = concat(["out ", package.flaws.map(flaw => leak(flaw, given)).join(" ")])
  package.builds.push_unique(Build {
    assignment: given.id,
    purpose: given.purpose,
    builder: given.builder,
    fingerprint,
  })

  @running.retain(other => other.id != given.id)
  @dispatcher.finish(given.builder.id, given.id, fingerprint)
}

fn World.give_up(edit self, given: Assignment, has_failed: Bool) {
  @running.retain(other => other.id != given.id)
  if has_failed {
    @packages[given.package].failed.push(given.builder)
    @dispatcher.fail_build(given.builder.id, given.id)
  } else {
    @dispatcher.cancel(given.builder.id, given.id)
  }
}

fn World.withdraw(edit self, id: Str) {
  if @available.swap_remove(id) is none { return }
  @running.retain(given => given.builder.id != id)
  @dispatcher.withdraw_builder(id)
}

fn World.retry(edit self, name: Str) {
  @packages[name].is_shelved = false
  @packages[name].failed.clear()
  @dispatcher.retry(name)
}

fn World.act(edit self) {
  id = @pick(ids)
  name = @pick(@packages.keys())
  current = copy @rng.choice(@running)
  past = copy @rng.choice(@given)
  match @rng.below(30) {
    0..=3 => @offer(id)
    4 => @withdraw(id)
    5 => @add_package()
    6 => @retry(name)
    7 => {
      @packages[name].is_shelved = true
      @dispatcher.shelve(name)
    }
    8 => if past is some(given) { @give_up(given, @rng.below(2) == 0) }
    9 | 10 => if current is some(given) { @give_up(given, @rng.below(2) == 0) }
    11 | 12 => if past is some(given) { @finish(given) }
    13..=21 => if current is some(given) { @finish(given) }
    else => @dispatch()
  }
}

fn machine(who: Builder) -> (Text, Text) { (who.id, who.environment.system) }

fn Model.has_mismatch(self) -> Bool { Set.of(@builds.map(build => build.fingerprint)).size > 1 }

// Whether the builder should be given the package, if `running` is all that's under way.
fn World.may_take(self, package: Model, who: Builder) -> Bool {
  if package.is_shelved or @running.any(given => given.builder.id == who.id) { return false }
  if package.failed.any(other => machine(other) == machine(who)) { return false }

  running = @running.filter(given => given.package == package.name)
  if package.has_mismatch() { return running.all(given => given.purpose == :independent) }

  owners = Set.of(
    package.builds.map(build => build.builder.owner) + running.map(given => given.builder.owner)
  )
  owners.size < package.required and not owners.has(who.owner)
}

fn changes(a: Builder, b: Builder) -> List<Text> {
  var names = List<Text>()
  if machine(a) != machine(b) { names.push("machine") }
  if a.environment.path != b.environment.path { names.push("path") }
  if a.environment.locale != b.environment.locale { names.push("locale") }
  if a.environment.date != b.environment.date { names.push("date") }
  names
}

fn World.check_assignment(self, given: Assignment) {
  package = @packages[given.package]
  offered = @available[given.builder.id]
  expect given.id == @given.size and @may_take(package, offered)
  expect given.builder.owner == offered.owner and machine(given.builder) == machine(offered)
  expect (given.purpose != :independent) == package.has_mismatch()

  changed: List<Text> = match given.purpose {
    :independent => {
      expect given.builder == offered
      return
    }
    :baseline => ["machine"]
    :repeat => []
    :vary_path => ["path"]
    :vary_locale => ["locale"]
    :vary_date => ["date"]
  }

  expect package.builds.any(build => changes(build.builder, given.builder) == changed)
}

fn World.dispatch(edit self) {
  for given in @dispatcher.dispatch() {
    @check_assignment(given)
    @given.push(given)
    @running.push(given)
  }

  // No work is left that an idle builder could do. A mismatch has none once its investigation is
  // over, though it isn't settled while earlier builds are still running.
  for name, package in @packages {
    report = @dispatcher.report(name)
    if package.has_mismatch() and (report.is_settled or not report.running.is_empty()) { continue }
    expect @available.all((_, who) => not @may_take(package, who))
  }
}

fn World.check_reports(self) {
  for name, package in @packages {
    report = @dispatcher.report(name)
    expect report.builds == package.builds
    expect report.running == @running.filter(given => given.package == name)

    owners = Set.of(package.builds.map(build => build.builder.owner))
    expect (report.verdict is :mismatch(_)) == package.has_mismatch()
    expect (report.verdict is :confirmed(_, _))
      == (not package.has_mismatch() and owners.size >= package.required)
  }
}

// The circumstances that it's fair to blame for a flaw.
fn causes(flaw: Flaw) -> List<Text> {
  match flaw {
    :path | :locale | :date => [flaw.name]
    :path_with_date => ["path", "date"]
    :system | :builder => ["machine"]
    :chance => []
  }
}

fn World.check_conclusion(self, package: Model) {
  report = @dispatcher.report(package.name)
  expect report.is_settled
  match report.verdict {
    :confirmed(_, _) => {}
    :mismatch(:unrepeatable(_)) => expect package.flaws.has(:chance)
    :mismatch(:suspects(suspects)) => {
      expect not package.flaws.has(:chance)
      for suspect in suspects {
        expect changes(suspect.evidence.first.builder, suspect.evidence.second.builder)
          == [suspect.circumstance.name]
        expect package.flaws.flat_map(causes).has(suspect.circumstance.name)
      }
    }
    :pending(_) | :mismatch(:unexplained(_)) => panic("{package.name} came to no conclusion")
  }
}

test "every answer is right, and every package comes to a true conclusion" (seed: u64) {
  var world = World { dispatcher: Dispatcher(), rng: random.new(seed) }
  world.add_package()
  for _ in 0..150 {
    world.act()
    world.check_reports()
  }

  // Then everyone turns up, and does as they're asked.
  for id in ids { world.offer(id) }
  for name in world.packages.keys() { world.retry(name) }
  loop {
    world.dispatch()
    given = world.running.first() else break
    world.finish(given)
  }

  world.check_reports()
  for _, package in world.packages { world.check_conclusion(package) }
}
