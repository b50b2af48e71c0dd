//! Runs networks whose builders come back changed after each result, as cloud machines do.
mod common;

use common::{is_confirmed, is_pending, Network, Run, Turnover, Volunteer, EVEN};
use coordinator::{builder, Result};
use std::collections::BTreeMap;
use std::time::{Duration, Instant};
use stet_dispatcher::{stet, Dispatcher, Fixed, Purpose, Refusal, Verdict};

/// The builders have 100 owners. Those that get new paths have their paths fixed.
fn network(builders: usize, packages: usize, turnover: Turnover, build: Volunteer) -> Network {
    let fixed_of = match turnover {
        Turnover::NewPath => |_| Fixed { path: true, ..Fixed::with_defaults() },
        Turnover::None | Turnover::NewId => EVEN.fixed_of,
    };

    // It's as if every builder tried every package.
    let max_assignments = packages * builders;
    Network { builders, packages, turnover, build, fixed_of, max_assignments, ..EVEN }
}

/// Fails if it takes five times as long as with builders that stay.
fn run_within_five_steady_runs(network: Network) -> Result<Run> {
    network.run_within(5 * Network { turnover: Turnover::None, ..network }.run()?.time)
}

#[test]
fn investigations_that_cannot_finish_are_shelved() -> Result<()> {
    for turnover in [Turnover::NewPath, Turnover::NewId] {
        let network = network(100, 3000, turnover, |package, given| {
            Some(if package % 10 == 0 { &given.builder.environment.path } else { "same" })
        });

        let run = network.run()?;
        assert!(run.assignments <= 12_000, "{turnover:?}: {} assignments", run.assignments);
        for (number, report) in run.reports.iter().enumerate() {
            if number % 10 == 0 {
                let baselines = report.builds.iter().filter(|b| b.purpose == Purpose::Baseline);
                assert!(matches!(report.verdict, Verdict::Mismatch(_)) && report.is_shelved);
                assert_eq!(baselines.count(), 10);
            } else {
                assert!(is_confirmed(report));
            }
        }
    }
    Ok(())
}

#[test]
fn a_broken_package_is_tried_once_by_each_owner() -> Result<()> {
    let network =
        network(100, 3000, Turnover::NewId, |package, _| (package % 50 != 0).then_some("same"));

    let run = network.run()?;
    assert_eq!(run.assignments, 14_820);
    for (number, report) in run.reports.iter().enumerate() {
        if number % 50 == 0 {
            assert!(is_pending(report) && !report.is_shelved);
            assert_eq!(report.failed.len(), 100);
        } else {
            assert!(is_confirmed(report));
        }
    }
    Ok(())
}

#[test]
fn builders_that_have_left_cost_little_and_still_count() -> Result<()> {
    for packages in [60_000, 120_000] {
        let network = network(1000, packages, Turnover::NewId, |_, _| Some("same"));
        let Run { mut dispatcher, reports, .. } = run_within_five_steady_runs(network)?;
        assert!(reports.iter().all(is_confirmed));

        let result = dispatcher.offer_builder(&builder("builder-0", "owner-1", "/", "C", "monday"));
        assert!(matches!(result, Err(stet::Error::Failed(Refusal::OwnerChanged { .. }))));
        dispatcher.finish("builder-0", 0, b"other")?;
        assert!(matches!(dispatcher.report("0")?.verdict, Verdict::Mismatch(_)));
    }
    Ok(())
}

/// What the builders did before they left, and how many packages that takes for 60,000 of them.
const HISTORIES: [(&str, Volunteer, usize); 3] = [
    ("built", |_, _| Some("same"), 20_000),
    ("failed", |_, _| None, 600),
    ("investigated", |_, given| Some(&given.builder.environment.path), 4600),
];

/// Takes a new builder through a new package, and returns each kind of call's best time, so that a
/// busy machine doesn't matter.
fn time_each_call(dispatcher: &mut Dispatcher) -> Result<BTreeMap<&'static str, Duration>> {
    let mut best = BTreeMap::new();
    macro_rules! timed {
        ($call:ident($($argument:expr),*)) => {{
            let start = Instant::now();
            let result = dispatcher.$call($($argument),*)?;
            let time = start.elapsed();
            let entry = best.entry(stringify!($call)).or_insert(time);
            *entry = time.min(*entry);
            result
        }};
    }

    for round in 0..100 {
        let name = format!("probe-{round}");
        let mut probe = builder(&name, "owner-0", "/", "C", "monday");
        probe.environment.system = "riscv".into();
        timed!(offer_builder(&probe));
        timed!(add_package_for(&name, 1, &["riscv".into()]));
        let first = timed!(dispatch()).remove(0);
        timed!(fail_build(&name, first.id));
        timed!(shelve(&name));
        timed!(retry(&name));
        let second = timed!(dispatch()).remove(0);
        timed!(cancel(&name, second.id));
        timed!(finish(&name, second.id, b"same"));
        timed!(report(&name));
        timed!(withdraw_builder(&name));
    }
    Ok(best)
}

#[test]
fn no_call_is_slowed_by_builders_that_have_left_whatever_they_did() -> Result<()> {
    let mut too_slow = Vec::new();
    for (history, build, packages) in HISTORIES {
        let times = |turnover| -> Result<_> {
            let mut dispatcher = network(100, packages, turnover, build).run()?.dispatcher;

            // Otherwise the probe would be given those that are still waiting.
            for number in 0..packages {
                dispatcher.shelve(&number.to_string())?;
            }
            time_each_call(&mut dispatcher)
        };

        let steady = times(Turnover::None)?;
        for (call, time) in times(Turnover::NewId)? {
            if time > 5 * steady[call] {
                too_slow
                    .push(format!("{call} after they {history}: {time:?} to {:?}", steady[call]));
            }
        }
    }
    assert!(too_slow.is_empty(), "{too_slow:#?}");
    Ok(())
}
