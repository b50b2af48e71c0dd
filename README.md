# Independent Rebuild Dispatcher

This library helps volunteers check that a package comes out identical, whoever builds it. It
decides who builds what, and says whether they agree. When they don't, it orders more builds to find
out why. Your Rust program, the *coordinator*, keeps the connections, the files and the clock.

A volunteer is an *owner*, and runs one or more *builders*. Each builder has an *environment*, which
is the path, locale and date that a build sees, and a *system*, such as its processor and toolchain.
The library gives a builder an *assignment*, which is an order to build one package once. Its result
is a *fingerprint*, such as a hash of the output.

## Running it

These commands build the library as a crate, and run the small coordinator in hosts/rust:

```sh
stet build --lib rust dispatcher.stet -o dist/rust
cargo run --manifest-path hosts/rust/Cargo.toml
```
```text
zlib: confirmed by ann, bo, cy
embeds-path: mismatch, suspects: Path (builds 3 and 11)
sorts-and-stamps: mismatch, suspects: Locale (builds 16 and 19), Date (builds 19 and 20)
racy: mismatch, unrepeatable (builds 14 and 17)
```

To ship, use `stet release` in place of `stet build`. Add `stet_dispatcher = { path = "dist/rust" }`
to your own program's dependencies. This is a whole coordinator, for two pretend volunteers:

```rust
use stet_dispatcher::{Builder, Circumstance, Dispatcher, Environment, Finding, Verdict};

fn main() -> Result<(), Box<dyn std::error::Error>> {
    let mut dispatcher = Dispatcher::new()?;
    for (id, owner, path) in [("attic", "ann", "/build"), ("laptop", "bo", "/home/bo")] {
        let environment = Environment {
            system: "linux-amd64 gcc-15".into(),
            path: path.into(),
            locale: "C".into(),
            date: "2027-01-07".into(),
        };
        dispatcher.offer_builder(&Builder { id: id.into(), owner: owner.into(), environment })?;
    }
    dispatcher.add_package("zlib-1.3.1-amd64", 2)?; // Two owners have to agree.

    loop {
        let assignments = dispatcher.dispatch()?;
        if assignments.is_empty() {
            break; // A real coordinator would wait for its next event.
        }
        for given in assignments {
            // The volunteer builds in exactly given.builder.environment. This build leaks its path.
            let fingerprint = given.builder.environment.path.as_bytes();
            dispatcher.finish(&given.builder.id, given.id, fingerprint)?;
        }
    }

    let verdict = dispatcher.report("zlib-1.3.1-amd64")?.verdict;
    let Verdict::Mismatch(Finding::Suspects(suspects)) = verdict else { panic!("{verdict:?}") };
    assert_eq!(suspects[0].circumstance, Circumstance::Path);
    Ok(())
}
```

## Verdicts

A package's report has its *verdict*, and every result as evidence.

| Verdict | What it means |
|-|-|
| `Pending` | No results differ, but too few owners have reported. It lists those who have. |
| `Confirmed` | The required number of distinct owners have reported, and all results are the same. |
| `Mismatch` | Two results differ. This is final, and no majority erases it. |

A mismatch has a *finding*, which compares the builds' four *circumstances*. Those are the path, the
locale, the date and the *machine*, which is a builder together with its system.

| Finding | What it means |
|-|-|
| `Suspects` | Each circumstance that's named has two differing builds that had the other three in common. |
| `Unrepeatable` | Two differing builds had all four in common, so no suspect is named. |
| `Unexplained` | Two builds differ, and nothing has narrowed down why. |

A suspect is a lead and not a proof, since a flaky build may repeat by luck, and a volunteer may
lie.

A report `is_settled` when nothing is running and nothing is left to assign. Until then a finding is
provisional, and it may stay so if the package is *shelved*, which means that it gets no more work.
A late result can unsettle a package again, and can turn a confirmed one into a mismatch.

## What the coordinator does

| Call | When to make it |
|-|-|
| `add_package`, `add_package_for` | A package should be rebuilt. Each name can be added only once. |
| `offer_builder`, `offer_fixed_builder` | A builder arrives, or its environment changes. |
| `withdraw_builder` | A builder leaves. Its assignment is canceled, and its results stay. |
| `dispatch` | Anything else has changed. It returns the new assignments. |
| `finish` | A build gave a fingerprint. |
| `fail_build` | A builder couldn't do its assignment, or took too long. |
| `cancel` | A build was interrupted. The same builder may be given it again. |
| `shelve`, `retry` | A package should be set aside, or be put back and tried afresh. |
| `distrust_owner` | An owner's key was stolen, or they cheated. |
| `report` | You want a package's verdict. |

The library can't check these duties, so the coordinator has to:
- give each owner one spelling, and check that the owners are unrelated,
- see that a build runs in its assignment's environment, or else call `fail_build`,
- pass `finish` the builder that the connection belongs to,
- report a failure before it offers the new id that the machine comes back with,
- stop passing on results that come with a stolen key,
- save its calls if it has to survive a restart. The state is in memory, and making the same calls
  again, including `dispatch`, restores it in the same version of the library.

## Who builds what

A package begins with *independent builds*, each by a different owner and in the environment that
its builder was last offered with. Packages are taken in the order that they were added, and the
owners take turns. Such a build goes to whoever has gone longest without an assignment, among those
with an idle builder that may be given it, and new owners come first.

After a mismatch, a package gets only *follow-ups*, which go ahead of other work. Each differing
fingerprint that an independent build gave has an *investigation*, which compares that build with
the package's first. One machine makes a *series* of at most five builds for it. It builds with the
first build's path, locale and date, which is its *baseline*, and repeats that. It then takes on the
other build's values one at a time, keeping each change, so a cause that needs two changes is found
too. An investigation is over when a series is finished, or the package proves unrepeatable.

**An investigation needs a machine that lasts for a whole series.** Another may have to start again
if that one leaves, fails or changes its system, or if you cancel or shelve the work. So that this
can't go on forever, a package is shelved when the tenth of its baselines gets its first result,
counting from when it was added or last retried. Call `retry` when a lasting machine is on offer.

## Failures and late results

An assignment becomes a *failure* when you first report it with `fail_build`, unless it has a
result. It stays one until it has a result or you `retry` the package, and the report lists it until
then. So a timeout may cross with its result, in either order. Reporting a failure again changes
nothing, even after a `retry`. Failures never make a mismatch, and never shelve a package.

A failure *bars* its builder from that package, while the builder has the system that failed. It
also bars any builder of that owner's on that system that's first offered afterward, since that may
be the same machine with a new id.

A result counts even if its assignment was canceled or failed, or its package was shelved, and the
same one twice counts once. A second fingerprint for one assignment makes the package unrepeatable,
and a third is refused with `TooManyFingerprints`.

## Builders that can't do everything

`add_package_for` gives a package a list of systems, which its report shows. All its work then goes
only to builders whose present system is listed, spelled exactly so, and it waits if there's none.

`offer_fixed_builder` says that a builder can't set its path, locale or date. It's then always
assigned its own value for what's *fixed*, and its series skips that step. Each offer replaces the
last, so after `offer_builder` nothing is fixed.

A fixed circumstance is a *gap* in a series, unless both of the compared builds had the builder's
value. A series with gaps ends its investigation only if its baseline gave the first build's
fingerprint, and its last point gave the differing one. Otherwise the investigation waits for a
builder that doesn't have all those gaps, even after a `retry`. A report's `gaps` say what such a
builder has to be able to set. They're what was a gap in every finished series of some open
investigation, so if two series had different gaps, the list may be empty while it still waits.

**A builder has to finish its series before a fixed value changes,** or the series starts again. So
one with a fixed date that's too slow to finish in a day never will, and its tenth baseline shelves
the package.

## Distrusting an owner

`distrust_owner` is for good. It withdraws all that owner's builders, and any later offer with that
owner is refused with `DistrustedOwner`. An owner for whom no builder was ever offered is refused
with `UnknownOwner`, and distrusting one again changes nothing.

Their builds no longer count toward the owners that a package requires, whenever they came in, and
no verdict lists them as an owner. The call returns the packages that were confirmed and no longer
are, in the order that they were added. Their series no longer end an investigation, keep a builder
out or count toward `gaps`. All the work that this reopens is assigned again with no `retry`, unless
its package is shelved, and each package keeps its place in the order.

**A distrusted owner's builds are still evidence.** They stay in the report, and can still name a
suspect or make a package unrepeatable. `finish` still accepts their results, and one that differs
makes the package a mismatch for good.

[examples.rs](hosts/rust/tests/examples.rs) has an example of a distrust, and one of builders that
can't do everything.

## What's proved

These hold for every call that returns, if the coordinator does its duties.

- **Verdicts.** Each verdict and finding is given exactly when its table says, and `Suspects` leaves
  out no circumstance that has such a pair of builds. Distrusted owners don't count toward a
  confirmation. No call removes or changes a result, or changes a package's systems or how many
  owners it requires.
- **Results.** `finish` accepts a result exactly when that builder was given that assignment, and it
  isn't a third fingerprint. It's recorded with the owner and environment that were assigned. A
  refused result changes nothing, and no other call adds one.
- **Builders.** A builder keeps the owner that it was first offered with, so it never counts as two.
  It has one assignment at a time, and gets none while it's withdrawn. It's freed exactly when that
  assignment is finished, failed or canceled, or when it's withdrawn.
- **Assignments.** None is for a shelved package, a system that isn't listed, a barred builder or a
  value that its builder can't set. Before a mismatch, each is an independent build, for an owner
  who, before that `dispatch`, hadn't built the package and wasn't building it. After one, each is a
  baseline, repeats one of that machine's builds, or differs from one in just what it names.
- **Failures and shelving.** An assignment is a failure, and a builder is barred, exactly when
  "Failures and late results" says. Only `shelve` and a tenth baseline shelve a package, both always
  do, and only `retry` undoes it.
- **Distrust.** Only `distrust_owner` distrusts an owner, and nothing undoes it. It withdraws their
  builders and no others, and returns just the packages that lost their confirmation. They're never
  given work, and no offer of theirs is accepted again. A distrust is refused exactly when no
  builder of theirs was ever accepted, and one that's refused or repeated changes nothing.

The next three depend on which series have been finished. For a series with gaps that's only tested,
so they're proved of the series that the library has counted as finished.

- **Waiting.** After `dispatch`, no package has work that an idle builder may be given. A running
  follow-up holds back its package's next one. A slow independent build doesn't, nor does another
  investigation that's waiting, and a distrusted owner's series keeps no builder out.
- **Investigations.** One is over exactly when the package is unrepeatable, or a trusted owner has
  finished a series that had no gaps or gave both fingerprints. A report's `gaps` are just as
  described above.
- **Settling.** A report `is_settled` exactly when nothing is running, and the package is shelved,
  is confirmed, or has all its investigations over. So a pending or unexplained package is settled
  only if it's shelved.

A panic would lose the dispatcher and its results, and no lookup or sum in this library's own code
can cause one. Three things are checked at run time instead: that a package still exists, that a
builder or an owner does, and that an id or a count fits. Stet's own libraries and running out of
memory aren't covered.

The claims share some short functions with the code, so a mistake in one could pass the proofs.
Those are `is_same_machine`, `owner_of`, `involves`, `suits`, `is_for`, `nearest`, and the ones that
work out and compare gaps.

## What's only tested

random_runs.tests plays a coordinator whose volunteers leave, fail, answer late, are replaced and
are distrusted, and checks each answer against its own records. Only tests check:
- the order of the work, including the owners' turns and which builder gets a follow-up,
- that each follow-up is the next step of its builder's series, and that none is ordered once the
  investigations are over,
- that a series with gaps counts as finished at the right moment, stays so, and keeps out the
  builders that have all its gaps,
- the order of a report's `gaps` and of the names from `distrust_owner`, and that none is listed
  twice,
- which reason is given for refusing an offer or a distrust,
- that no more is ordered than is needed: one follow-up of a package at a time and five for each
  differing fingerprint if nothing is fixed, only as many independent builds as it lacks owners, and
  no two for one owner in the same `dispatch`,
- that an investigation does come to an end, and blames what really caused the mismatch,
- that every call returns, and the speed, on the networks in hosts/rust/tests.

Empty names, fingerprints and lists of systems, and a requirement of no owners, are rejected at run
time, on every call.

`stet prove --thorough` checks the proofs, and `stet test --thorough --scripts` runs the tests in
both Stet and Rust. To read the code, begin at the top of dispatcher.stet.

## Speed and limits

With 60,000 packages that need three owners, 1,000 builders and a dispatch after each result, making
all the calls takes about this long, as it does again after a restart:

| The network | Assignments | Time | Memory |
|-|-:|-:|-:|
| 100 equal owners | 180,000 | 1 s | 190 MB |
| One owner runs 900 of the builders | 180,000 | 2 s | 190 MB |
| 60 packages fail everywhere | 239,820 | 4 s | 280 MB |
| Both of those | 239,820 | 7 s | 280 MB |
| The follow-ups of 60 packages fail everywhere | 240,000 | 13 s | 280 MB |
| A fifth of the builders and half the packages are for arm64 | 179,820 | 3 s | 190 MB |
| Every date is fixed, and a tenth of the packages leak it | 189,420 | 2 s | 210 MB |
| Each package is added after the last is confirmed | 180,000 | 3 s | 190 MB |
| Each builder is replaced by a new id after each result | 180,000 | 1.5 s | 250 MB |
| That, and 60 packages fail everywhere | 188,045 | 2 s | 270 MB |
| New ids, and a tenth of the packages leak the path and are shelved | 240,000 | 3 s | 310 MB |

A `dispatch` looks only at the packages that have changed, and those that a newly free builder could
take. It also takes time for each idle builder, most of all when an investigation needs a new one,
and that's what sets those runs apart. A builder that has left takes about 330 bytes, and no time in
a `dispatch`. One that was first offered between two of its owner's failures may take a moment for
each package that the owner has failed at.

`distrust_owner` looks at every package's results. On the first two networks, it takes about 20 ms
to reopen 1,800 packages, and 70 ms to reopen all 60,000.

A call about one package takes time in proportion to that package's results, which is a few
milliseconds for 3,000. While investigations wait on gaps, it also grows with how many of them the
package has, times the builders that have tried them or are idle.

The library has four known limits:
- **A machine whose system is new for each build can keep taking a broken package,** until the
  coordinator shelves it. That's because a bar is for the system that failed, so leave such things
  as a build number out of a system.
- **Thousands of owners for one package are slow.** A call's time grows with the square of the
  owners who agree. With 3,000, a `report` takes 15 ms, and confirming the package takes 14 s.
- **Years of fixed dates that change daily are slow.** An offer that changes a builder with
  something fixed looks at each package that the builder has built more than once, so a run's time
  grows with the square of the days. With 20 such builders and 120,000 packages, of which a tenth
  leak the date, two years take 80 s, against 4 s if the dates stay.
- **Lists of hundreds of systems are slow.** A list is searched from its start, and each package
  keeps its own. If each of the 60,000 lists 200 systems, a run takes 25 s and 870 MB. The table
  above is for short lists.
