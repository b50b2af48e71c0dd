// Plays a coordinator whose volunteers come, go, fail and answer late or twice. It keeps its own
// plain records, and checks each of the dispatcher's answers against those.

import random
import ./builds { Assignment, Build, Builder, Environment, Purpose, Systems }
import ./dispatcher { Dispatcher }
import ./samples { builder }

// What a package's output depends on.
type Flaw = path | locale | date | path_with_date | system | builder | chance

type Model {
  name: Text,
  required: Int,
  systems: Systems?,
  flaws: List<Flaw>,
  builds: List<Build> = [],
  // Every report of a failure, and how many of those came before the last retry.
  failure_reports: List<Assignment> = [],
  reports_before_retry: Size = 0,
  is_shelved: Bool = false,
}

type World {
  dispatcher: Dispatcher,
  rng: random.Rng,
  // Whether packages may have lists of systems.
  is_mixed: Bool = false,
  packages: Map<Text, Model> = Map(),
  available: Map<Text, Builder> = Map(),
  given: List<Assignment> = [],
  running: List<Assignment> = [],
  // What was running at the last dispatch, and has been finished since.
  just_finished: List<Assignment> = [],
}

const ids: List<Text> = ["ann-1", "ann-2", "bo-1", "bo-2", "cy", "di"]
const system_lists: List<Systems?> = [none, none, ["linux"], ["bsd", "hurd"], ["bsd", "linux"]]

fn World.pick(edit self, choices: [Text]) -> Text { choices[@rng.below(choices.size)] }

fn World.offer(edit self, id: Str) { @offer_on(id, @pick(["linux", "linux", "bsd"])) }

fn World.offer_on(edit self, id: Str, system: Text) {
  environment = Environment {
    system,
    path: @pick(["/a", "/b", "/c"]),
    locale: @pick(["C", "sv_SE"]),
    date: @pick(["monday", "friday"]),
  }

  @available[id] = builder(id, environment)
  @dispatcher.offer_builder(@available[id])
}

fn World.add_package(edit self) {
  name = "p{@packages.size}"
  required = 1 + @rng.below(4)
  var flaws = List<Flaw>()
  for _ in 0..@rng.below(3) { flaws.push(Flaw.all[@rng.below(Flaw.all.size)]) }
  systems = if @is_mixed { system_lists[@rng.below(system_lists.size)] } else { none }
  @packages[name] = Model { name, required, systems, flaws }
  match systems {
    none => @dispatcher.add_package(name, required)
    some(listed) => @dispatcher.add_package_for(name, required, listed)
  }
}

fn leak(flaw: Flaw, given: Assignment) -> Text {
  environment = given.builder.environment
  match flaw {
    :path => environment.path
    :locale => environment.locale
    :date => environment.date
    :path_with_date => "{environment.path == "/a" and environment.date == "monday"}"
    :system => environment.system
    :builder => "{given.builder.id == "cy"}"
    :chance => "{given.id}"
  }
}

fn World.finish(edit self, given: Assignment) {
  edit package = @packages[given.package]
  fingerprint = concat(["out ", package.flaws.map(flaw => leak(flaw, given)).join(" ")])
  package.builds.push_unique(Build {
    assignment: given.id,
    purpose: given.purpose,
    builder: given.builder,
    fingerprint,
  })

  if @running.has(given) { @just_finished.push(given) }
  @running.retain(other => other.id != given.id)
  @dispatcher.finish(given.builder.id, given.id, fingerprint)
}

fn World.give_up(edit self, given: Assignment, has_failed: Bool) {
  @running.retain(other => other.id != given.id)
  if has_failed {
    @packages[given.package].failure_reports.push(given)
    @dispatcher.fail_build(given.builder.id, given.id)
  } else {
    @dispatcher.cancel(given.builder.id, given.id)
  }
}

fn World.withdraw(edit self, id: Str) {
  if @available.swap_remove(id) is none { return }
  @running.retain(given => given.builder.id != id)
  @dispatcher.withdraw_builder(id)
}

fn World.retry(edit self, name: Str) {
  @packages[name].is_shelved = false
  @packages[name].reports_before_retry = @packages[name].failure_reports.size
  @dispatcher.retry(name)
}

fn World.act(edit self) {
  id = @pick(ids)
  name = @pick(@packages.keys())
  current = copy @rng.choice(@running)
  past = copy @rng.choice(@given)
  match @rng.below(30) {
    0..=3 => @offer(id)
    4 => @withdraw(id)
    5 => @add_package()
    6 => @retry(name)
    7 => {
      @packages[name].is_shelved = true
      @dispatcher.shelve(name)
    }
    8 => if past is some(given) { @give_up(given, @rng.below(2) == 0) }
    9 | 10 => if current is some(given) { @give_up(given, @rng.below(2) == 0) }
    11 | 12 => if past is some(given) { @finish(given) }
    13..=21 => if current is some(given) { @finish(given) }
    else => @dispatch()
  }
}

fn machine(who: Builder) -> (Text, Text) { (who.id, who.environment.system) }

fn Model.has_mismatch(self) -> Bool { Set.of(@builds.map(build => build.fingerprint)).size > 1 }

// Whether an assignment has no result, and its failure was first reported since the last retry.
fn Model.is_failure(self, given: Assignment) -> Bool {
  first_report = @failure_reports.find(given) else return false
  first_report >= @reports_before_retry and @builds.all(build => build.assignment != given.id)
}

fn Model.is_unrepeatable(self) -> Bool {
  @builds.any(a => @builds.any(b => a.builder == b.builder and a.fingerprint != b.fingerprint))
}

// The builds that a builder has yet to make, in order, to get from the first build to `goal`.
fn Model.steps_left(self, who: Builder, goal: Environment) -> List<(Purpose, Builder)> {
  start = @builds[0].builder.environment
  chain: List<(Purpose, Text, Text, Text)> = [
    (:baseline, start.path, start.locale, start.date),
    (:repeat, start.path, start.locale, start.date),
    (:vary_path, goal.path, start.locale, start.date),
    (:vary_locale, goal.path, goal.locale, start.date),
    (:vary_date, goal.path, goal.locale, goal.date),
  ]

  var left = List<(Purpose, Builder)>()
  for (purpose, path, locale, date) in chain {
    step = Builder { ..who, environment: Environment { ..who.environment, path, locale, date } }
    wanted = if purpose == :repeat { 2 } else { 1 }
    if @builds.count(build => build.builder == step) < wanted { left.push((purpose, step)) }
  }

  left
}

// Where the investigation is heading, or none if it's over. Each fingerprint that an independent
// build gave is a goal, until some machine has made every step to it.
fn Model.goal(self) -> Environment? {
  if not @has_mismatch() or @is_unrepeatable() { return none }

  independent = @builds.filter(build => build.purpose == :independent)
  for fingerprint, builds in independent.group_by(build => build.fingerprint) {
    goal = builds[0].builder.environment
    is_reached = @builds.any(build => @steps_left(build.builder, goal).is_empty())
    if fingerprint != @builds[0].fingerprint and not is_reached { return goal }
  }

  none
}

fn World.running_for(self, package: Model) -> List<Assignment> {
  @running.filter(given => given.package == package.name)
}

// The owners who have built a package, or are building it.
fn World.owners_of(self, package: Model) -> Set<Text> {
  Set.of(
    package.builds.map(build => build.builder.owner)
      + @running_for(package).map(given => given.builder.owner)
  )
}

fn World.has_work(self, package: Model) -> Bool {
  if package.is_shelved { return false }
  if not package.has_mismatch() { return @owners_of(package).size < package.required }
  package.goal() is not none and @running_for(package).all(given => given.purpose == :independent)
}

// Whether the package has work that this builder could do, if it were idle.
fn World.wants(self, package: Model, who: Builder) -> Bool {
  @has_work(package)
    and (package.systems.map(listed => listed.has(who.environment.system)) else true)
    and not package.failure_reports.any(
      given => package.is_failure(given) and machine(given.builder) == machine(who)
    )
    and (package.has_mismatch() or not @owners_of(package).has(who.owner))
}

// Whether the builder should be given the package, if `running` is all that's under way.
fn World.may_take(self, package: Model, who: Builder) -> Bool {
  @running.all(given => given.builder.id != who.id) and @wants(package, who)
}

fn changes(a: Builder, b: Builder) -> List<Text> {
  var names = List<Text>()
  if machine(a) != machine(b) { names.push("machine") }
  if a.environment.path != b.environment.path { names.push("path") }
  if a.environment.locale != b.environment.locale { names.push("locale") }
  if a.environment.date != b.environment.date { names.push("date") }
  names
}

// Whether this machine has just done one of the package's follow-ups.
fn World.is_investigating(self, name: Str, who: Builder) -> Bool {
  @just_finished.any(
    done => done.package == name
      and done.purpose != :independent
      and machine(done.builder) == machine(who)
  )
}

fn World.check_assignment(self, given: Assignment) {
  package = @packages[given.package]
  offered = @available[given.builder.id]
  expect given.id == @given.size and @may_take(package, offered)
  expect given.builder.owner == offered.owner and machine(given.builder) == machine(offered)
  expect (given.purpose != :independent) == package.has_mismatch()

  changed: List<Text> = match given.purpose {
    :independent => {
      expect given.builder == offered
      return
    }
    :baseline => ["machine"]
    :repeat => []
    :vary_path => ["path"]
    :vary_locale => ["locale"]
    :vary_date => ["date"]
  }

  expect package.builds.any(build => changes(build.builder, given.builder) == changed)

  // It's that builder's next step, and no idle builder is further along, unless it's going on.
  goal = package.goal() else panic("{package.name} has nothing to follow up")
  expect (given.purpose, given.builder) == package.steps_left(offered, goal)[0]
  if @is_investigating(package.name, offered) { return }
  for _, who in @available {
    if @may_take(package, who) {
      expect Int(package.steps_left(who, goal)[0].0) <= Int(given.purpose)
    }
  }
}

// For any other builder, follow-ups go first, and then packages in the order that they were added.
fn World.rank(self, name: Str) -> (Bool, Int) {
  (not @packages[name].has_mismatch(), @packages.position(name) else panic("it was added"))
}

fn World.dispatch(edit self) {
  assignments = @dispatcher.dispatch()

  // A builder that has just done a follow-up goes on with that package, if it can.
  for name, package in @packages {
    for _, who in @available {
      if @is_investigating(name, who) and @may_take(package, who) {
        expect assignments.any(given => given.package == name and given.builder.id == who.id)
      }
    }
  }

  for given in assignments {
    @check_assignment(given)
    @given.push(given)
    @running.push(given)
  }

  // No work is left that an idle builder could do, or that a builder passed over for later work.
  for name, package in @packages {
    expect @available.all((_, who) => not @may_take(package, who))
    for given in assignments {
      if @is_investigating(given.package, given.builder) { continue }
      if @rank(name) < @rank(given.package) { expect not @wants(package, given.builder) }
    }
  }

  @just_finished.clear()
}

fn World.finish_all(edit self) {
  loop {
    @dispatch()
    given = @running.first() else return
    @finish(given)
  }
}

fn World.check_reports(self) {
  for name, package in @packages {
    report = @dispatcher.report(name)
    expect report.builds == package.builds
    expect report.running == @running_for(package)
    expect report.failed == @given.filter(given => package.is_failure(given))
    expect report.is_shelved == package.is_shelved and report.systems == package.systems
    expect report.is_settled == (@running_for(package).is_empty() and not @has_work(package))

    owners = Set.of(package.builds.map(build => build.builder.owner))
    expect (report.verdict is :mismatch(_)) == package.has_mismatch()
    expect (report.verdict is :confirmed(_, _))
      == (not package.has_mismatch() and owners.size >= package.required)
  }
}

// The circumstances that it's fair to blame for a flaw.
fn causes(flaw: Flaw) -> List<Text> {
  match flaw {
    :path | :locale | :date => [flaw.name]
    :path_with_date => ["path", "date"]
    :system | :builder => ["machine"]
    :chance => []
  }
}

fn World.check_conclusion(self, package: Model) {
  report = @dispatcher.report(package.name)
  expect report.is_settled
  match report.verdict {
    :confirmed(_, _) => {}
    :mismatch(:unrepeatable(_)) => expect package.flaws.has(:chance)
    :mismatch(:suspects(suspects)) => {
      expect not package.flaws.has(:chance)
      for suspect in suspects {
        expect changes(suspect.evidence.first.builder, suspect.evidence.second.builder)
          == [suspect.circumstance.name]
        expect package.flaws.flat_map(causes).has(suspect.circumstance.name)
      }
    }
    :pending(_) | :mismatch(:unexplained(_)) => panic("{package.name} came to no conclusion")
  }
}

test "every answer is right, and every package comes to a true conclusion" (seed: u64) {
  var world = World { dispatcher: Dispatcher(), rng: random.new(seed), is_mixed: each(false, true) }
  world.add_package()
  for _ in 0..150 {
    world.act()
    world.check_reports()
  }

  // Then everyone turns up, and does as they're asked.
  for id in ids { world.offer(id) }
  for name in world.packages.keys() { world.retry(name) }
  world.finish_all()
  if world.is_mixed {
    for system in ["linux", "bsd"] {
      for id in ids { world.offer_on(id, system) }
      world.finish_all()
    }
  }

  world.check_reports()
  for _, package in world.packages { world.check_conclusion(package) }
}

test "reliable volunteers make at most five follow-ups for each differing fingerprint" (seed: u64) {
  var world = World { dispatcher: Dispatcher(), rng: random.new(seed) }
  for id in ids { world.offer(id) }
  for _ in 0..20 { world.add_package() }

  // The results come in any order, and any number of them come between two dispatches.
  loop {
    world.dispatch()
    if world.running.is_empty() { break }
    for _ in 0..=world.rng.below(world.running.size) {
      at = world.rng.below(world.running.size)
      world.finish(world.running[at])
    }
  }

  for _, package in world.packages {
    world.check_conclusion(package)
    independent = package.builds.filter(build => build.purpose == :independent)
    differing = Set.of(independent.map(build => build.fingerprint)).size - 1
    expect package.builds.size - independent.size <= 5 * differing
  }
}
