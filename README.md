# Independent Rebuild Dispatcher

A library for a coordinator in Rust. It assigns package rebuilds to unrelated volunteers and, when
their results differ, orders follow-up builds that vary one circumstance at a time. The coordinator
keeps the connections, the files and the clock.

## Using it

Build the crate, and run the small coordinator in hosts/rust:

```sh
stet build --lib rust dispatcher.stet -o dist/rust
cargo run --manifest-path hosts/rust/Cargo.toml
```
```text
zlib: confirmed by ann, bo, cy
embeds-path: mismatch, suspects: Path (builds 3 and 11)
sorts-and-stamps: mismatch, suspects: Locale (builds 16 and 19), Date (builds 19 and 20)
racy: mismatch, unrepeatable (builds 14 and 17)
```

To ship, build with `stet release` in place of `stet build`. In your own program, add
`stet_dispatcher = { path = "dist/rust" }` to the dependencies:

```rust
use stet_dispatcher::{Builder, Circumstance, Dispatcher, Environment, Finding, Verdict};

fn main() -> Result<(), Box<dyn std::error::Error>> {
    let mut dispatcher = Dispatcher::new()?;
    for (id, owner, path) in [("attic", "ann", "/build"), ("laptop", "bo", "/home/bo")] {
        let environment = Environment {
            system: "linux-amd64 gcc-15".into(),
            path: path.into(),
            locale: "C".into(),
            date: "2027-01-07".into(),
        };
        dispatcher.offer_builder(&Builder { id: id.into(), owner: owner.into(), environment })?;
    }
    dispatcher.add_package("zlib-1.3.1-amd64", 2)?; // Two owners have to agree.

    loop {
        let assignments = dispatcher.dispatch()?;
        if assignments.is_empty() {
            break; // A real coordinator would wait for its next event.
        }
        for given in assignments {
            // The volunteer builds in exactly given.builder.environment. This build leaks its path.
            let fingerprint = given.builder.environment.path.as_bytes();
            dispatcher.finish(&given.builder.id, given.id, fingerprint)?;
        }
    }

    let verdict = dispatcher.report("zlib-1.3.1-amd64")?.verdict;
    let Verdict::Mismatch(Finding::Suspects(suspects)) = verdict else { panic!("{verdict:?}") };
    assert_eq!(suspects[0].circumstance, Circumstance::Path);
    Ok(())
}
```

| Call | When |
|-|-|
| `add_package`, `shelve`, `retry` | A package should be rebuilt, set aside, or tried again |
| `offer_builder`, `withdraw_builder` | A builder arrives or changes its environment, or leaves |
| `dispatch` | After any other change. It returns the new assignments |
| `finish`, `fail_build`, `cancel` | A build gave a fingerprint, couldn't be done, or took too long |
| `report` | At any time. It returns the verdict, with every result as evidence |

A verdict is `Pending`, `Confirmed` or `Mismatch`. A mismatch's finding is provisional until the
report `is_settled`, and may stay so if the package was shelved.

| Finding | Its evidence |
|-|-|
| `Suspects` | For each of the machine, path, locale and date that's named, two differing builds that had the other three in common |
| `Unrepeatable` | Two differing builds that had all four in common. No suspect is named then |
| `Unexplained` | Two differing builds. The follow-ups haven't narrowed it down yet |

To investigate, one machine repeats the first of two differing builds. It then takes on the other's
path, locale and date one at a time, keeping each change, so a cause that needs two changes is found
too. That takes at most five builds for each differing fingerprint, unless another machine has to
take over. A suspect is a lead and not a proof: a flaky build may repeat by luck, and a volunteer
may lie.

The coordinator has to:
- give each owner one spelling, and check that they're unrelated,
- see that a build runs in its assignment's environment, or else call `fail_build`,
- pass `finish` the builder that the connection belongs to,
- save its calls if it has to survive a restart. The state is in memory, and making the same calls
  again, including `dispatch`, restores it in the same version of the library.

## What's proved

These hold for every call that returns.
- A package is reported as confirmed exactly when the required number of distinct owners have
  reported, and all its results have one fingerprint. If any two differ, it's a mismatch.
- No call removes or changes a result, or the number of owners required, so a mismatch is final.
- `finish` accepts a result exactly when that builder was given that assignment, and records it with
  the owner and environment that were assigned. No other call adds a result.
- Each suspect comes with two of the package's builds that differ, and had all their other
  circumstances in common. Every circumstance with such a pair is named, unless the package is
  unrepeatable.
- The next step of an investigation differs from a finished build on the same machine in just the
  path, locale or date that it names, or in nothing if it's a repeat. A baseline keeps a finished
  build's path, locale and date. Turning those steps into assignments is only tested.

## What's only tested

Who gets which work is only tested: that a builder has one assignment at a time and keeps its owner,
that nothing waits for a builder that's idle, and that an investigation ends with a true finding.
random_runs.tests checks those with volunteers who leave, fail and answer late. Empty names, empty
fingerprints and a requirement of no owners are rejected on every call.

test/hosts.sh runs the Rust tests. The largest has 60,000 packages and 1,000 builders, and
dispatches after each result, in about 2 s and 200 MB. A `dispatch` takes longer the more packages
are waiting that no idle builder can take, so shelve those that fail everywhere.
