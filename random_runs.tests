// Plays a coordinator whose volunteers come, go, fail and answer late or twice. It keeps its own
// plain records, and checks each of the dispatcher's answers against those.

import random
import ./builds { Assignment, Build, Builder, Environment, Fixed, Purpose, Systems }
import ./dispatcher { Dispatcher }
import ./samples { builder }

// What a package's output depends on.
type Flaw = path | locale | date | path_with_date | system | builder | chance

data Offer { builder: Builder, fixed: Fixed }

type Model {
  name: Text,
  required: Int,
  systems: Systems?,
  flaws: List<Flaw>,
  builds: List<Build> = [],
  // Every report of a failure, and how many of those came before the last retry.
  failure_reports: List<Assignment> = [],
  reports_before_retry: Size = 0,
  // The ids of the builders that had been offered when each assignment's failure was first
  // reported.
  earlier_builders: Map<Size, List<Text>> = Map(),
  builds_before_retry: Size = 0,
  is_shelved: Bool = false,
  // The builds as they stood each time that a series with something fixed may have been finished.
  moments: List<(Offer, List<Build>)> = [],
  // The owners whose series don't count.
  distrusted: Set<Text> = Set(),
}

// A finished series, and whether it ends its investigation.
data Series { gaps: List<Text>, is_conclusive: Bool }

type World {
  dispatcher: Dispatcher,
  rng: random.Rng,
  // Whether packages may have lists of systems, and builders may have circumstances fixed.
  is_mixed: Bool = false,
  // The builders that may be offered. Some may be replaced along the way.
  ids: List<Text> = ["ann-1", "ann-2", "bo-1", "bo-2", "cy", "di"],
  packages: Map<Text, Model> = Map(),
  available: Map<Text, Offer> = Map(),
  last_offers: Map<Text, Offer> = Map(),
  distrusted: Set<Text> = Set(),
  given: List<Assignment> = [],
  running: List<Assignment> = [],
  // What was running at the last dispatch, and has been finished since.
  just_finished: List<Assignment> = [],
}

const system_lists: List<Systems?> = [none, none, ["linux"], ["bsd", "hurd"], ["bsd", "linux"]]

fn World.pick(edit self, choices: [Text]) -> Text { choices[@rng.below(choices.size)] }

fn World.pick_fixed(edit self) -> Fixed {
  if not @is_mixed { return Fixed {} }
  Fixed { path: @rng.below(3) == 0, locale: @rng.below(3) == 0, date: @rng.below(3) > 0 }
}

fn World.offer(edit self, id: Str) {
  system = @pick(["linux", "linux", "bsd"])
  fixed = @pick_fixed()
  @offer_on(id, system, fixed)
}

fn World.offer_on(edit self, id: Str, system: Text, fixed: Fixed) {
  environment = Environment {
    system,
    path: @pick(["/a", "/b", "/c"]),
    locale: @pick(["C", "sv_SE"]),
    date: @pick(["monday", "friday"]),
  }

  @make_offer(Offer { builder: builder(id, environment), fixed })
}

// Offers a builder again as it is, but for what's fixed.
fn World.change_fixed(edit self, id: Str) {
  fixed = @pick_fixed()
  @make_offer(Offer { builder: @last_offers[id].builder, fixed })
}

// Withdraws a builder for good, and offers one like it with a new id.
fn World.replace(edit self, id: Str) {
  Offer { builder: was, fixed } = @last_offers[id]
  successor = Builder { ..was, id: "{was.owner}-{@last_offers.size + 3}" }
  at = @ids.find(was.id) else panic("a builder is replaced only once")
  @ids[at] = successor.id
  @withdraw(id)
  @make_offer(Offer { builder: successor, fixed })
}

// Changes a builder in some way that makes it start a series again.
fn World.renew(edit self, id: Str) {
  var offer = copy @last_offers[id]
  unused = "new {@given.size}"
  match @rng.below(5) {
    0 => return @replace(id)
    1 => offer.builder.environment.system = unused
    2 => {
      offer.fixed.path = true
      offer.builder.environment.path = unused
    }
    3 => {
      offer.fixed.locale = true
      offer.builder.environment.locale = unused
    }
    else => {
      offer.fixed.date = true
      offer.builder.environment.date = unused
    }
  }

  @make_offer(offer)
}

fn World.make_offer(edit self, offer: Offer) {
  if @distrusted.has(offer.builder.owner) {
    expect @dispatcher.offer_fixed_builder(offer.builder, offer.fixed) fails :distrusted_owner(_)
    return
  }

  @available[offer.builder.id] = offer
  @last_offers[offer.builder.id] = offer
  for _, edit package in @packages { package.note_moment(offer) }
  if offer.fixed == Fixed {} {
    @dispatcher.offer_builder(offer.builder)
  } else {
    @dispatcher.offer_fixed_builder(offer.builder, offer.fixed)
  }
}

fn Model.note_moment(edit self, offer: Offer) {
  own = @builds.filter(build => build.builder.id == offer.builder.id)
  if offer.fixed != Fixed {} and own.size >= 2 { @moments.push_unique((offer, own)) }
}

fn World.add_package(edit self) {
  name = "p{@packages.size}"
  required = 1 + @rng.below(4)
  var flaws = List<Flaw>()
  for _ in 0..@rng.below(3) { flaws.push(Flaw.all[@rng.below(Flaw.all.size)]) }
  systems = if @is_mixed { system_lists[@rng.below(system_lists.size)] } else { none }
  @packages[name] = Model { name, required, systems, flaws, distrusted: @distrusted }
  match systems {
    none => @dispatcher.add_package(name, required)
    some(listed) => @dispatcher.add_package_for(name, required, listed)
  }
}

fn leak(flaw: Flaw, given: Assignment) -> Text {
  environment = given.builder.environment
  match flaw {
    :path => environment.path
    :locale => environment.locale
    :date => environment.date
    :path_with_date => "{environment.path == "/a" and environment.date == "monday"}"
    :system => environment.system
    :builder => "{given.builder.id == "cy"}"
    :chance => "{given.id}"
  }
}

fn World.finish(edit self, given: Assignment) {
  edit package = @packages[given.package]
  fingerprint = concat(["out ", package.flaws.map(flaw => leak(flaw, given)).join(" ")])
  build = Build {
    assignment: given.id,
    purpose: given.purpose,
    builder: given.builder,
    fingerprint,
  }

  if not package.builds.has(build) {
    package.builds.push(build)
    package.note_moment(Offer { builder: given.builder, fixed: given.fixed })
    package.note_moment(@last_offers[given.builder.id])
    if package.baselines_since_retry() >= 10 { package.is_shelved = true }
  }

  if @running.has(given) { @just_finished.push(given) }
  @running.retain(other => other.id != given.id)
  @dispatcher.finish(given.builder.id, given.id, fingerprint)
}

fn World.give_up(edit self, given: Assignment, has_failed: Bool) {
  @running.retain(other => other.id != given.id)
  if has_failed {
    edit package = @packages[given.package]
    package.failure_reports.push(given)
    _ = package.earlier_builders.get_or_insert(given.id, @last_offers.keys())
    @dispatcher.fail_build(given.builder.id, given.id)
  } else {
    @dispatcher.cancel(given.builder.id, given.id)
  }
}

fn World.withdraw(edit self, id: Str) {
  if @available.swap_remove(id) is none { return }
  @running.retain(given => given.builder.id != id)
  @dispatcher.withdraw_builder(id)
}

fn World.distrust(edit self, owner: Text) {
  if @last_offers.all((_, offer) => offer.builder.owner != owner) {
    expect @dispatcher.distrust_owner(owner) fails :unknown_owner(_)
    return
  }

  confirmed = @packages.keys().filter(name => @is_confirmed(@packages[name]))
  @distrusted.add(owner)
  for _, edit package in @packages { package.distrusted.add(owner) }
  @available.retain((_, offer) => offer.builder.owner != owner)
  @running.retain(given => given.builder.owner != owner)
  reopened = confirmed.filter(name => not @is_confirmed(@packages[name]))
  expect @dispatcher.distrust_owner(owner) == reopened
}

fn World.retry(edit self, name: Str) {
  @packages[name].is_shelved = false
  @packages[name].reports_before_retry = @packages[name].failure_reports.size
  @packages[name].builds_before_retry = @packages[name].builds.size
  @dispatcher.retry(name)
}

fn World.act(edit self) {
  id = @pick(@ids)
  name = @pick(@packages.keys())
  current = copy @rng.choice(@running)
  past = copy @rng.choice(@given)
  match @rng.below(if @is_mixed { 32 } else { 30 }) {
    0..=3 => @offer(id)
    4 => @withdraw(id)
    5 => @add_package()
    6 => @retry(name)
    7 => {
      @packages[name].is_shelved = true
      @dispatcher.shelve(name)
    }
    8 => if past is some(given) { @give_up(given, @rng.below(2) == 0) }
    9 | 10 => if current is some(given) { @give_up(given, @rng.below(2) == 0) }
    11 | 12 => if past is some(given) { @finish(given) }
    13..=21 => if current is some(given) { @finish(given) }
    30 | 31 => if current is some(given) { @change_fixed(given.builder.id) }
    else => @dispatch()
  }
}

fn machine(who: Builder) -> (Text, Text) { (who.id, who.environment.system) }

fn Model.has_mismatch(self) -> Bool { Set.of(@builds.map(build => build.fingerprint)).size > 1 }

// Whether an assignment has no result, and its failure was first reported since the last retry.
fn Model.is_failure(self, given: Assignment) -> Bool {
  first_report = @failure_reports.find(given) else return false
  first_report >= @reports_before_retry and @builds.all(build => build.assignment != given.id)
}

// Whether this machine has a failure, or is new since one of its owner's on the same system.
fn Model.bars(self, who: Builder) -> Bool {
  @failure_reports.any(given => {
    @is_failure(given)
      and given.builder.owner == who.owner
      and given.builder.environment.system == who.environment.system
      and (given.builder.id == who.id or not @earlier_builders[given.id].has(who.id))
  })
}

// How many of its baselines have results, and had none at the last retry.
fn Model.baselines_since_retry(self) -> Int {
  baselines_in(@builds) - baselines_in(@builds[..@builds_before_retry])
}

fn baselines_in(builds: [Build]) -> Int {
  Set.of(builds.filter(build => build.purpose == :baseline).map(build => build.assignment)).size
}

fn Model.is_unrepeatable(self) -> Bool {
  @builds.any(a => @builds.any(b => a.builder == b.builder and a.fingerprint != b.fingerprint))
}

// The builds of a builder's series, from the first build toward `goal`.
fn Model.chain(self, offer: Offer, goal: Build) -> List<(Purpose, Builder)> {
  Offer { builder: who, fixed } = offer
  (from, to) = (@builds[0].builder.environment, goal.builder.environment)
  var at = who
  if not fixed.path { at.environment.path = from.path }
  if not fixed.locale { at.environment.locale = from.locale }
  if not fixed.date { at.environment.date = from.date }

  var chain: List<(Purpose, Builder)> = [(:baseline, at), (:repeat, at)]
  if not fixed.path {
    at.environment.path = to.path
    chain.push((:vary_path, at))
  }

  if not fixed.locale {
    at.environment.locale = to.locale
    chain.push((:vary_locale, at))
  }

  if not fixed.date {
    at.environment.date = to.date
    chain.push((:vary_date, at))
  }

  chain
}

// Those that aren't among `done`, in order.
fn Model.steps_left(self, offer: Offer, goal: Build, done: [Build]) -> List<(Purpose, Builder)> {
  @chain(offer, goal).filter(((purpose, step)) => {
    done.count(build => build.builder == step) < if purpose == :repeat { 2 } else { 1 }
  })
}

fn Model.gaps(self, offer: Offer, goal: Build) -> List<Text> {
  differing = changes(offer.builder, @builds[0].builder) + changes(offer.builder, goal.builder)
  var fixed = List<Text>()
  if offer.fixed.path { fixed.push("path") }
  if offer.fixed.locale { fixed.push("locale") }
  if offer.fixed.date { fixed.push("date") }
  fixed.filter(name => differing.has(name))
}

// The series that trusted owners finished with something fixed.
fn Model.finished(self, goal: Build) -> List<Series> {
  var finished = List<Series>()
  for (offer, done) in @moments {
    if @distrusted.has(offer.builder.owner) { continue }
    if not @steps_left(offer, goal, done).is_empty() { continue }
    chain = @chain(offer, goal)
    gaps = @gaps(offer, goal)
    is_conclusive = gaps.is_empty()
      or gave(done, chain[0].1, @builds[0]) and gave(done, chain[chain.size - 1].1, goal)
    finished.push(Series { gaps, is_conclusive })
  }

  finished
}

fn gave(done: [Build], step: Builder, original: Build) -> Bool {
  done.any(build => build.builder == step and build.fingerprint == original.fingerprint)
}

// The differing builds whose investigations are open. Each fingerprint that an independent build
// gave is a goal, until a trusted machine has made every step to it, or a series is conclusive.
fn Model.open_goals(self) -> List<Build> {
  if not @has_mismatch() or @is_unrepeatable() { return [] }

  var open = List<Build>()
  trusted = @builds.filter(build => not @distrusted.has(build.builder.owner))
  independent = @builds.filter(build => build.purpose == :independent)
  for fingerprint, builds in independent.group_by(build => build.fingerprint) {
    goal = builds[0]
    if fingerprint == @builds[0].fingerprint { continue }
    is_reached = trusted.any(
      build => @steps_left(Offer { builder: build.builder, fixed: Fixed {} }, goal, @builds)
        .is_empty()
    )
    if not is_reached and not @finished(goal).any(series => series.is_conclusive) {
      open.push(goal)
    }
  }

  open
}

// Whether the builder lacks some gap of each finished series.
fn Model.admits(self, offer: Offer, goal: Build) -> Bool {
  own = @gaps(offer, goal)
  @finished(goal).all(series => series.gaps.any(gap => not own.has(gap)))
}

fn Model.remaining_gaps(self) -> List<Text> {
  begun = @open_goals().map(goal => @finished(goal)).filter(finished => not finished.is_empty())
  names: List<Text> = ["path", "locale", "date"]
  names.filter(name => begun.any(finished => finished.all(series => series.gaps.has(name))))
}

fn World.running_for(self, package: Model) -> List<Assignment> {
  @running.filter(given => given.package == package.name)
}

// The trusted owners who have built a package, in the order that they first reported.
fn World.witnesses(self, package: Model) -> List<Text> {
  owners = Set<Text>.of(package.builds.map(build => build.builder.owner))
  owners.keys().filter(owner => not @distrusted.has(owner))
}

fn World.is_confirmed(self, package: Model) -> Bool {
  not package.has_mismatch() and @witnesses(package).size >= package.required
}

// The trusted owners who have built a package, or are building it.
fn World.owners_of(self, package: Model) -> Set<Text> {
  Set.of(@witnesses(package) + @running_for(package).map(given => given.builder.owner))
}

fn World.has_work(self, package: Model) -> Bool {
  if package.is_shelved { return false }
  if not package.has_mismatch() { return @owners_of(package).size < package.required }
  not package.open_goals().is_empty()
    and @running_for(package).all(given => given.purpose == :independent)
}

// Whether the package has work that this builder could do, if it were idle.
fn World.wants(self, package: Model, offer: Offer) -> Bool {
  who = offer.builder
  @has_work(package)
    and (package.systems.map(listed => listed.has(who.environment.system)) else true)
    and not package.bars(who)
    and if package.has_mismatch() {
      package.open_goals().any(goal => package.admits(offer, goal))
    } else {
      not @owners_of(package).has(who.owner)
    }
}

// Whether the builder should be given the package, if `running` is all that's under way.
fn World.may_take(self, package: Model, offer: Offer) -> Bool {
  @running.all(given => given.builder.id != offer.builder.id) and @wants(package, offer)
}

fn changes(a: Builder, b: Builder) -> List<Text> {
  var names = List<Text>()
  if machine(a) != machine(b) { names.push("machine") }
  if a.environment.path != b.environment.path { names.push("path") }
  if a.environment.locale != b.environment.locale { names.push("locale") }
  if a.environment.date != b.environment.date { names.push("date") }
  names
}

// Whether this machine has just done one of the package's follow-ups.
fn World.is_investigating(self, name: Str, who: Builder) -> Bool {
  @just_finished.any(
    done => done.package == name
      and done.purpose != :independent
      and machine(done.builder) == machine(who)
  )
}

// Of the owners with an idle builder that may be given the package, the one who has waited longest.
fn World.next_in_turn(self, package: Model) -> Text? {
  var line = Set<Text>.of(@last_offers.map((_, offer) => offer.builder.owner)).keys()
  for given in @given {
    line.retain(owner => owner != given.builder.owner)
    line.push(given.builder.owner)
  }

  line.first_where(owner => {
    @available.any((_, offer) => offer.builder.owner == owner and @may_take(package, offer))
  })
}

fn World.check_assignment(self, given: Assignment) {
  package = @packages[given.package]
  offer = @available[given.builder.id]
  Offer { builder: offered, fixed } = offer
  expect given.id == @given.size and @may_take(package, offer) and given.fixed == fixed
  expect given.builder.owner == offered.owner and machine(given.builder) == machine(offered)
  expect (given.purpose != :independent) == package.has_mismatch()

  // It's never asked for a value that it can't set.
  asked = changes(offered, given.builder)
  expect not (fixed.path and asked.has("path"))
  expect not (fixed.locale and asked.has("locale"))
  expect not (fixed.date and asked.has("date"))

  changed: List<Text> = match given.purpose {
    :independent => {
      expect given.builder == offered and offered.owner == @next_in_turn(package)
      return
    }
    :baseline => ["machine"]
    :repeat => []
    :vary_path => ["path"]
    :vary_locale => ["locale"]
    :vary_date => ["date"]
  }

  if given.purpose != :baseline or fixed == Fixed {} {
    expect package.builds.any(build => changes(build.builder, given.builder) == changed)
  }

  // It's that builder's next step, in the earliest investigation that a candidate may be given.
  // One that's going on with the package is the only candidate.
  candidates = if @is_investigating(package.name, offered) {
    [offer]
  } else {
    @available.values().filter(other => @may_take(package, other))
  }

  goal =
    package.open_goals().filter(goal => candidates.any(other => package.admits(other, goal)))[0]
  expect package.admits(offer, goal)
  expect (given.purpose, given.builder) == package.steps_left(offer, goal, package.builds)[0]

  // No candidate has fewer gaps, or has as many and is further along.
  gap_count = package.gaps(offer, goal).size
  for other in candidates {
    if not package.admits(other, goal) or package.gaps(other, goal).size > gap_count { continue }
    expect package.gaps(other, goal).size == gap_count
    expect Int(package.steps_left(other, goal, package.builds)[0].0) <= Int(given.purpose)
  }
}

// For any other builder, follow-ups go first, and then packages in the order that they were added.
fn World.rank(self, name: Str) -> (Bool, Int) {
  (not @packages[name].has_mismatch(), @packages.position(name) else panic("it was added"))
}

fn World.dispatch(edit self) {
  assignments = @dispatcher.dispatch()

  // A builder that has just done a follow-up goes on with that package, if it can.
  for name, package in @packages {
    for _, offer in @available {
      who = offer.builder
      if @is_investigating(name, who) and @may_take(package, offer) {
        expect assignments.any(given => given.package == name and given.builder.id == who.id)
      }
    }
  }

  for given in assignments {
    @check_assignment(given)
    @given.push(given)
    @running.push(given)
  }

  // No work is left that an idle builder could do, or that a builder passed over for later work.
  for name, package in @packages {
    expect @available.all((_, offer) => not @may_take(package, offer))
    for given in assignments {
      if @is_investigating(given.package, given.builder) { continue }
      if @rank(name) < @rank(given.package) {
        expect not @wants(package, @available[given.builder.id])
      }
    }
  }

  @just_finished.clear()
}

fn World.finish_all(edit self) {
  loop {
    @dispatch()
    given = @running.first() else return
    @finish(given)
  }
}

fn World.check_reports(self) {
  for name, package in @packages {
    report = @dispatcher.report(name)
    expect report.builds == package.builds
    expect report.running == @running_for(package)
    expect report.failed == @given.filter(given => package.is_failure(given))
    expect report.is_shelved == package.is_shelved and report.systems == package.systems
    expect report.gaps.map(gap => "{gap.name}") == package.remaining_gaps()
    expect report.is_settled == (@running_for(package).is_empty() and not @has_work(package))

    expect (report.verdict is :mismatch(_)) == package.has_mismatch()
    expect (report.verdict is :confirmed(_, _)) == @is_confirmed(package)
    if report.verdict is :pending(owners) | :confirmed(_, owners) {
      expect owners == @witnesses(package)
    }
  }
}

// The circumstances that it's fair to blame for a flaw.
fn causes(flaw: Flaw) -> List<Text> {
  match flaw {
    :path | :locale | :date => [flaw.name]
    :path_with_date => ["path", "date"]
    :system | :builder => ["machine"]
    :chance => []
  }
}

fn World.check_conclusion(self, package: Model) {
  report = @dispatcher.report(package.name)
  expect report.is_settled
  match report.verdict {
    :confirmed(_, _) => {}
    :mismatch(:unrepeatable(_)) => expect package.flaws.has(:chance)
    :mismatch(:suspects(suspects)) => {
      expect not package.flaws.has(:chance)
      for suspect in suspects {
        expect changes(suspect.evidence.first.builder, suspect.evidence.second.builder)
          == [suspect.circumstance.name]
        expect package.flaws.flat_map(causes).has(suspect.circumstance.name)
      }
    }
    :pending(_) | :mismatch(:unexplained(_)) => panic("{package.name} came to no conclusion")
  }
}

test "every answer is right, and every package comes to a true conclusion" (seed: u64) {
  var world = World { dispatcher: Dispatcher(), rng: random.new(seed), is_mixed: each(false, true) }
  world.add_package()
  for _ in 0..150 {
    world.act()
    world.check_reports()
  }

  // Then everyone turns up, and does as they're asked.
  for id in copy world.ids { world.offer(id) }
  for name in world.packages.keys() { world.retry(name) }
  world.finish_all()
  if world.is_mixed {
    world.check_reports()
    for system in ["linux", "bsd"] {
      for id in copy world.ids { world.offer_on(id, system, Fixed {}) }
      world.finish_all()
    }
  }

  world.check_reports()
  for _, package in world.packages { world.check_conclusion(package) }
}

test "distrusted owners count for nothing, and others make up for them" (seed: u64) {
  var world = World { dispatcher: Dispatcher(), rng: random.new(seed), is_mixed: each(false, true) }
  for _ in 0..4 { world.add_package() }
  for _ in 0..4 {
    for _ in 0..world.rng.below(80) { world.act() }

    // Some of these come while builds are running, and some once all is quiet.
    if world.rng.below(2) == 0 { world.finish_all() }
    owner = world.pick(["ann", "bo", "cy", "di"])
    world.distrust(owner)
    world.check_reports()
  }

  // Then enough new owners turn up.
  for name in world.packages.keys() { world.retry(name) }
  for system in ["linux", "bsd"] {
    for id in ["ed", "fay", "gus", "hal"] { world.offer_on(id, system, Fixed {}) }
    world.finish_all()
  }

  world.check_reports()
  for _, package in world.packages { world.check_conclusion(package) }
}

test "volunteers who keep changing what's fixed are given the right series" (seed: u64) {
  var world = World { dispatcher: Dispatcher(), rng: random.new(seed), is_mixed: true }
  for id in copy world.ids { world.offer(id) }
  for _ in 0..8 { world.add_package() }
  for _ in 0..100 {
    world.dispatch()
    id = world.pick(world.ids)
    if world.rng.below(4) == 0 { world.change_fixed(id) }
    current = copy world.rng.choice(world.running)
    if current is some(given) { world.finish(given) } else { world.offer(id) }
    world.check_reports()
  }
}

test "reliable volunteers make at most five follow-ups for each differing fingerprint" (seed: u64) {
  var world = World { dispatcher: Dispatcher(), rng: random.new(seed) }
  for id in copy world.ids { world.offer(id) }
  for _ in 0..20 { world.add_package() }

  // The results come in any order, and any number of them come between two dispatches.
  loop {
    world.dispatch()
    if world.running.is_empty() { break }
    for _ in 0..=world.rng.below(world.running.size) {
      at = world.rng.below(world.running.size)
      world.finish(world.running[at])
    }
  }

  for _, package in world.packages {
    world.check_conclusion(package)
    independent = package.builds.filter(build => build.purpose == :independent)
    differing = Set.of(independent.map(build => build.fingerprint)).size - 1
    expect package.builds.size - independent.size <= 5 * differing
  }
}

test "the work comes to an end, however the builders change after their results" (seed: u64) {
  var world = World { dispatcher: Dispatcher(), rng: random.new(seed) }
  for id in copy world.ids { world.offer(id) }
  for _ in 0..2 { world.add_package() }

  for _ in 0..2 {
    // A package takes four owners and ten series at most, and may finish one that it had begun.
    limit = world.given.size + world.packages.size * (4 + 11 * 5)
    loop {
      world.dispatch()
      expect world.given.size <= limit
      given = copy world.rng.choice(world.running) else break
      world.finish(given)
      if world.rng.below(8) > 0 { world.renew(given.builder.id) }
    }

    world.check_reports()
    for name in world.packages.keys() { world.retry(name) }
  }
}

test "new builders don't keep trying what their owners have failed at" (seed: u64) {
  var world = World { dispatcher: Dispatcher(), rng: random.new(seed), is_mixed: each(false, true) }
  for id in copy world.ids { world.offer(id) }
  for _ in 0..4 { world.add_package() }
  for _ in 0..100 {
    world.act()
    id = world.pick(world.ids)
    current = copy world.rng.choice(world.running)
    match world.rng.below(4) {
      0 => world.replace(id)
      1 => if current is some(given) { world.give_up(given, has_failed: true) }
      else => world.dispatch()
    }
  }

  // From here on everything fails. Each builder, with all that replace it, tries a package once.
  world.check_reports()
  limit = world.given.size + world.packages.size * world.ids.size
  loop {
    world.dispatch()
    expect world.given.size <= limit
    given = copy world.rng.choice(world.running) else break
    world.give_up(given, has_failed: true)
    world.replace(given.builder.id)
  }
}

test "on a quiet network, nobody builds more by coming early or having more builders" (seed: u64) {
  var world = World { dispatcher: Dispatcher(), rng: random.new(seed) }
  world.rng.shuffle(edit world.ids)
  for id in copy world.ids { world.offer(id) }
  for number in 0..12 {
    name = "p{number}"
    required = 1 + world.rng.below(3)
    world.packages[name] = Model { name, required, systems: none, flaws: [] }
    world.dispatcher.add_package(name, required)
    world.finish_all()
    id = world.pick(world.ids)
    world.replace(id)

    counts = ["ann", "bo", "cy", "di"].map(
      owner => world.given.count(given => given.builder.owner == owner)
    )
    expect counts.all(a => counts.all(b => a <= b + 1))
  }
}
