# Independent Rebuild Dispatcher

A library for a coordinator in Rust. It assigns package rebuilds to unrelated volunteers and, when
their results differ, orders follow-up builds that vary one circumstance at a time. The coordinator
keeps the connections, the files and the clock.

## Using it

Build the crate, and run the small coordinator in hosts/rust:

```sh
stet build --lib rust dispatcher.stet -o dist/rust
cargo run --manifest-path hosts/rust/Cargo.toml
```
```text
zlib: confirmed by ann, bo, cy
embeds-path: mismatch, suspects: Path (builds 3 and 11)
sorts-and-stamps: mismatch, suspects: Locale (builds 16 and 19), Date (builds 19 and 20)
racy: mismatch, unrepeatable (builds 14 and 17)
```

To ship, build with `stet release` in place of `stet build`. In your own program, add
`stet_dispatcher = { path = "dist/rust" }` to the dependencies:

```rust
use stet_dispatcher::{Builder, Circumstance, Dispatcher, Environment, Finding, Verdict};

fn main() -> Result<(), Box<dyn std::error::Error>> {
    let mut dispatcher = Dispatcher::new()?;
    for (id, owner, path) in [("attic", "ann", "/build"), ("laptop", "bo", "/home/bo")] {
        let environment = Environment {
            system: "linux-amd64 gcc-15".into(),
            path: path.into(),
            locale: "C".into(),
            date: "2027-01-07".into(),
        };
        dispatcher.offer_builder(&Builder { id: id.into(), owner: owner.into(), environment })?;
    }
    dispatcher.add_package("zlib-1.3.1-amd64", 2)?; // Two owners have to agree.

    loop {
        let assignments = dispatcher.dispatch()?;
        if assignments.is_empty() {
            break; // A real coordinator would wait for its next event.
        }
        for given in assignments {
            // The volunteer builds in exactly given.builder.environment. This build leaks its path.
            let fingerprint = given.builder.environment.path.as_bytes();
            dispatcher.finish(&given.builder.id, given.id, fingerprint)?;
        }
    }

    let verdict = dispatcher.report("zlib-1.3.1-amd64")?.verdict;
    let Verdict::Mismatch(Finding::Suspects(suspects)) = verdict else { panic!("{verdict:?}") };
    assert_eq!(suspects[0].circumstance, Circumstance::Path);
    Ok(())
}
```

| Call | When |
|-|-|
| `add_package`, `shelve`, `retry` | A package should be rebuilt, set aside, or tried again |
| `add_package_for` | A package should be rebuilt only on certain systems |
| `offer_builder`, `withdraw_builder` | A builder arrives or changes its environment, or leaves |
| `offer_fixed_builder` | It arrives or changes, and can't set its path, locale or date |
| `distrust_owner` | An owner's key was stolen, or they cheated. It returns what's no longer confirmed |
| `dispatch` | After any other change. It returns the new assignments |
| `finish`, `fail_build` | A build gave a fingerprint, or that builder couldn't do it or took too long |
| `cancel` | A build was interrupted. The same builder may be given it again |
| `report` | At any time. It returns the verdict, with every result as evidence |

Owners take turns. An independent build goes to whoever has gone longest without an assignment of
any kind, among those with an idle builder that may be given it. New owners come first.

A timeout may cross with its result. An assignment that has a result isn't a failure, whichever you
report first, and a failure that you report twice counts once, even after a `retry`. An assignment
keeps two different fingerprints at most, and `finish` refuses a third with `TooManyFingerprints`.

A failure bars that builder from the package while it has that system, until a `retry` or a result
for that assignment. It also bars any builder of that owner's on that system that's first offered
afterward. So report a failure before you offer the new id that its machine comes back with.

A verdict is `Pending`, `Confirmed` or `Mismatch`. A mismatch's finding is provisional until the
report `is_settled`, and may stay so if the package was shelved.

| Finding | Its evidence |
|-|-|
| `Suspects` | For each of the machine, path, locale and date that's named, two differing builds that had the other three in common |
| `Unrepeatable` | Two differing builds that had all four in common. No suspect is named then |
| `Unexplained` | Two differing builds. The follow-ups haven't narrowed it down yet |

To investigate, one machine repeats the first of two differing builds. It then takes on the other's
path, locale and date one at a time, keeping each change, so a cause that needs two changes is found
too. That takes at most five builds for each differing fingerprint. Another machine may have to
start again if that one leaves, fails, changes its system or has a gap (below), or if you cancel or
shelve the work. A suspect is a lead and not a proof: a flaky build may repeat by luck, and a
volunteer may lie.

**An investigation needs a machine that lasts for a whole series** of those builds, with the same
id, system and fixed values. Each machine that starts again makes a *baseline*, and when the tenth
of a package's baselines gets its first result, the package is shelved, just as if you had called
`shelve`. That counts from when it was added or last retried, so `retry` it when such a machine is
on offer.

The coordinator has to:
- give each owner one spelling, and check that they're unrelated,
- see that a build runs in its assignment's environment, or else call `fail_build`,
- pass `finish` the builder that the connection belongs to,
- save its calls if it has to survive a restart. The state is in memory, and making the same calls
  again, including `dispatch`, restores it in the same version of the library.

## Builders that can't do everything

A package can have a list of systems. All its work then goes only to builders whose present system
is listed, spelled exactly so, and it waits if there's none. A builder can have any of its path,
locale and date fixed, and is then always assigned the values that it was last offered with.

[examples.rs](hosts/rust/tests/examples.rs) has an example.

What one machine builds for an investigation is its *series*. It keeps its own value for a fixed
circumstance throughout, and skips that step. That's a *gap*, unless both of the compared builds had
the same value. A series with gaps ends the investigation only if its baseline gave the first
build's fingerprint, and its last point gave the differing one. Otherwise the investigation waits
for a builder that doesn't have all those gaps, even after a `retry`, and the package isn't settled.

A report's `gaps` are what was a gap in every finished series of some open investigation. If two
series had different gaps, that list may be empty while the investigation still waits.

**A builder with a fixed date has to finish its series before that date changes.** When you offer it
with a new date, its series starts again, so one that's too slow to finish in a day never will, and
its tenth baseline shelves the package. Each offer replaces the last, so after `offer_builder`
nothing is fixed.

## Distrusting an owner

`distrust_owner` is for good. It withdraws all that owner's builders, and any later offer with that
owner is refused with `DistrustedOwner`. Their builds no longer count toward the owners that a
package requires, whenever they came in. It returns the packages that were confirmed and no longer
are, in the order that they were added. Those go back to their old places in line, unless shelved.

[examples.rs](hosts/rust/tests/examples.rs) has an example.

An owner for whom no builder was ever offered is refused with `UnknownOwner`. Distrusting one again
changes nothing, and returns no names.

A distrusted owner's series no longer ends an investigation, keeps a builder out or counts toward a
report's `gaps`, whenever it was finished. Someone else then investigates, with no `retry`, unless
the package is shelved. Such a package is a mismatch, so the call doesn't return its name.

**A distrusted owner's builds are still evidence.** They stay in the report, a mismatch that they're
part of stays, and they can still name a suspect or make a package unrepeatable, which ends its
investigations. `finish` still accepts their reports, and one that differs makes the package a
mismatch for good. So stop passing on what comes with a stolen key.

## What's proved

These hold for every call that returns, if the coordinator does its part, as listed above.

**Verdicts**
- A package is confirmed exactly when the required number of distinct owners have reported, and all
  its results have one fingerprint. Distrusted owners don't count toward that number. A pending or
  confirmed verdict lists just the owners who have reported and aren't distrusted.
- If any two results differ, it's a mismatch, even if one is a distrusted owner's. No call removes
  or changes a result, or the number of owners required, so a mismatch is final.
- Each suspect comes with two of the package's builds that differ, and had all their other
  circumstances in common. Every circumstance with such a pair is named, unless the package is
  unrepeatable.

**Results and owners**
- `finish` accepts a result exactly when that builder was given that assignment, and hasn't already
  reported two other fingerprints for it. The result is recorded with the owner and environment that
  were assigned. A refused result changes nothing, and no other call adds one.
- A builder keeps the owner that it was first offered with, and all its assignments and results
  carry that owner. So one builder never counts as two owners.
- Only `distrust_owner` distrusts an owner, and nothing undoes it. It withdraws their builders and
  no others, and returns just the packages that were confirmed and no longer are. No offer with that
  owner is accepted again, and they're given no work.
- A distrust is refused exactly when no builder of that owner's was ever accepted. One that's
  refused or repeated changes nothing.

**Assignments**
- A builder has one assignment at a time, and gets none while it's withdrawn. It's freed exactly
  when that assignment is finished, failed or canceled, or the builder is withdrawn.
- A package keeps the systems that it was added with, and its report shows them. If it has a list,
  its work goes only to builders whose present system is on it.
- Whatever a builder has fixed, it's assigned the value that it was last offered with.
- Before a mismatch, each assignment is in the environment that its builder was last offered with.
  It's for an owner who, before that `dispatch`, hadn't built the package and wasn't building it.
- After a mismatch, each assignment is a follow-up. A baseline has the first build's path, locale
  and date wherever its builder can set them. A repeat is the same as one of that machine's finished
  builds of the package. Any other follow-up differs from such a build in just the path, locale or
  date that it names.
- A builder is barred from a package exactly when there's a failure there on its present system that
  is its own, or is its owner's and was first reported before the builder was first offered. It
  isn't given that package while it's barred.
- An assignment becomes a failure when it's first reported as failed, if it has no result. It stays
  one until it has a result or the package is retried. A report lists just the package's failures.
- A package is shelved by `shelve`, or when ten of its baselines have got their first results since
  it was added or last retried, and by nothing else. It gets no assignments from then until `retry`.

**Waiting and settling**

These rules depend on which series have been finished. For a series with gaps, that's only tested,
so they're proved of the series that the library has counted as finished.
- After `dispatch`, no package has work that an idle builder may be given. A running follow-up holds
  back the package's next one. A slow independent build doesn't, and nor does another investigation
  that's waiting for a volunteer.
- An investigation is over exactly when the package is unrepeatable, or an owner who isn't
  distrusted has finished a series that had no gaps or gave both fingerprints. So unless a settled
  package is shelved or unrepeatable, such an owner has made a whole series for each differing
  fingerprint that an independent build gave.
- A distrusted owner's series keeps no builder out of an investigation.
- A report's `gaps` list a circumstance exactly when an open investigation has finished series from
  owners who aren't distrusted, and it was a gap in all of those.
- A report `is_settled` exactly when nothing is running, and the package is shelved, is confirmed,
  or is a mismatch whose investigations are all over. So a pending or unexplained package is settled
  only if it's shelved. A late result or a distrust can unsettle a package again.

**Panics**

A panic would lose the dispatcher and its results, and no lookup or sum in this library's own code
can cause one. Three things are checked at run time instead: that a package still exists, that a
builder or an owner does, and that an id or a count fits. Stet's own libraries and running out of
memory aren't covered.

The claims are in dispatcher.stet, packages.stet, investigation.stet and roster.stet. They share
some short functions with the code, so a mistake in one could pass the proofs: `is_same_machine`,
`owner_of`, `involves`, `suits`, `is_for`, `nearest`, `gaps`, `has_all` and `is_among`.

## What's only tested

random_runs.tests plays a coordinator whose volunteers leave, fail, answer late, are replaced and
are distrusted, and checks each answer against its own records. Only tests check:
- the order of the work: an investigation keeps its builder, other follow-ups are for the earliest
  investigation that can go on and go to the builder with the fewest gaps and then the furthest
  along, the oldest package comes next, and the owners take turns,
- that each follow-up is the next step of its builder's series, and that none is ordered once the
  investigations are over,
- that a series with gaps counts as finished at the right moment, and stays so whatever is offered
  or retried later,
- that no builder is given an investigation if it has all the gaps of a finished series,
- the order of a report's `gaps` and of the names from `distrust_owner`, and that none is listed
  twice,
- which reason is given for refusing an offer or a distrust,
- that no more is ordered than is needed: one follow-up of a package at a time and five for each
  differing fingerprint if nothing is fixed, only as many independent builds as it lacks owners, and
  no two for one owner in the same `dispatch`,
- that an investigation does come to an end, and blames what really caused the mismatch,
- that every call returns, and the speed, on the networks in hosts/rust/tests.

Empty names, fingerprints and lists of systems, and a requirement of no owners, are rejected at run
time, on every call.

test/hosts.sh runs the Rust tests.

## Speed

With 60,000 packages that need three owners, 1,000 builders and a dispatch after each result, making
all the calls takes about this long, as it does again after a restart:

| The network | Assignments | Time | Memory |
|-|-:|-:|-:|
| 100 equal owners | 180,000 | 1 s | 190 MB |
| One owner runs 900 of the builders | 180,000 | 2 s | 190 MB |
| 60 packages fail everywhere | 239,820 | 4 s | 280 MB |
| Both of those | 239,820 | 7 s | 280 MB |
| The follow-ups of 60 packages fail everywhere | 240,000 | 13 s | 280 MB |
| A fifth of the builders and half the packages are for arm64 | 179,820 | 3 s | 190 MB |
| Every date is fixed, and a tenth of the packages leak it | 189,420 | 2 s | 210 MB |
| Each package is added after the last is confirmed | 180,000 | 3 s | 190 MB |
| Each builder is replaced by a new id after each result | 180,000 | 1.5 s | 250 MB |
| That, and 60 packages fail everywhere | 188,045 | 2 s | 270 MB |
| New ids, and a tenth of the packages leak the path and are shelved | 240,000 | 3 s | 310 MB |

A `dispatch` looks only at the packages that have changed since the last one, and those that a newly
free builder could take. It skips the rest 64 at a time. It also takes time for each idle builder,
most of all when an investigation needs a new one, and that's what sets those runs apart. A builder
that has left takes about 330 bytes, and no time in a `dispatch`. One that was first offered between
two of its owner's failures may take a moment for each package that the owner has failed at.

`distrust_owner` looks at every package's results. On the first two networks, it takes about 20 ms
to reopen 1,800 packages, and 70 ms to reopen all 60,000.

A call about one package takes time in proportion to that package's results, which is a few
milliseconds for 3,000. While investigations wait on gaps, it also grows with how many of them the
package has, times the builders that have tried them or are idle.

### Limits

A bar is for the system that failed. So a machine whose system is new for each build, as when it
includes a build number, can keep taking a broken package until the coordinator shelves it.

Three cases are slow:
- **Thousands of owners for one package.** A call's time grows with the square of the owners who
  agree. With 3,000, a `report` takes 15 ms, and confirming the package takes 14 s.
- **Years of fixed dates that change daily.** An offer that changes a builder with something fixed
  looks at each package that the builder has built more than once, so a run's time grows with the
  square of the days. With 20 such builders and 120,000 packages, of which a tenth leak the date,
  two years take 80 s, against 4 s if the dates stay.
- **Lists of hundreds of systems.** A list is searched from its start, and each package keeps its
  own. If each of the 60,000 lists 200 systems, a run takes 25 s and 870 MB. The table above, and
  NOTES.md's limit of ten even runs, are for short lists.
