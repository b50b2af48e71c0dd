//! Runs networks whose builders come back changed after each result, as cloud machines do.
use coordinator::{builder, Result};
use std::collections::{BTreeMap, VecDeque};
use std::time::{Duration, Instant};
use stet_dispatcher::{stet, Assignment, Dispatcher, Fixed, Purpose, Refusal, Report, Verdict};

/// What becomes of a builder after each result or failure.
#[derive(Clone, Copy, Debug, PartialEq)]
enum Turnover {
    /// It stays as it is.
    None,
    /// Its path is fixed, and it's offered with a new one.
    NewPath,
    /// It's withdrawn, and its owner offers one with a new id.
    NewId,
}

/// Gives the fingerprint for a package's number, or none for a failure.
type Volunteer = fn(usize, &Assignment) -> Option<&str>;

#[derive(Clone, Copy)]
struct Network {
    builders: usize,
    packages: usize,
    turnover: Turnover,
    build: Volunteer,
}

struct Run {
    dispatcher: Dispatcher,
    time: Duration,
    assignments: usize,
    reports: Vec<Report>,
}

impl Network {
    /// Ends the assignments oldest first, with a dispatch after each. There are 100 owners. It
    /// gives up at the limit.
    fn run(&self, limit: Duration) -> Result<Run> {
        let start = Instant::now();
        let mut dispatcher = Dispatcher::new()?;
        let fixed = Fixed { path: self.turnover == Turnover::NewPath, ..Fixed::with_defaults() };
        for number in 0..self.builders {
            let (id, owner) = (format!("builder-{number}"), format!("owner-{}", number % 100));
            dispatcher.offer_fixed_builder(&builder(&id, &owner, &id, "C", "monday"), &fixed)?;
        }
        for number in 0..self.packages {
            dispatcher.add_package(&number.to_string(), 3)?;
        }

        let mut running = VecDeque::from(dispatcher.dispatch()?);
        let mut assignments = 0;
        let most = self.packages * self.builders; // It's as if every builder tried every package.
        while let Some(given) = running.pop_front() {
            let (id, owner) = (&given.builder.id, &given.builder.owner);
            match (self.build)(given.package.parse()?, &given) {
                Some(output) => dispatcher.finish(id, given.id, output.as_bytes())?,
                None => dispatcher.fail_build(id, given.id)?,
            }

            let new = format!("new-{}", given.id);
            match self.turnover {
                Turnover::None => {}
                Turnover::NewPath => dispatcher
                    .offer_fixed_builder(&builder(id, owner, &new, "C", "monday"), &fixed)?,
                Turnover::NewId => {
                    dispatcher.withdraw_builder(id)?;
                    dispatcher.offer_builder(&builder(&new, owner, &new, "C", "monday"))?;
                }
            }

            running.extend(dispatcher.dispatch()?);
            assignments += 1;
            assert!(assignments <= most, "no end after {assignments} assignments");
            if start.elapsed() > limit {
                return Err(format!("only {assignments} assignments in {limit:.1?}").into());
            }
        }

        let time = start.elapsed();
        let reports = (0..self.packages).map(|number| Ok(dispatcher.report(&number.to_string())?));
        let reports = reports.collect::<Result<_>>()?;
        Ok(Run { dispatcher, time, assignments, reports })
    }

    /// Fails if it takes five times as long as with builders that stay.
    fn run_within_five_steady_runs(&self) -> Result<Run> {
        let steady = Network { turnover: Turnover::None, ..*self }.run(Duration::MAX)?.time;
        self.run(5 * steady)
    }
}

fn is_confirmed(report: &Report) -> bool {
    matches!(report.verdict, Verdict::Confirmed { .. })
}

#[test]
fn investigations_that_cannot_finish_are_shelved() -> Result<()> {
    for turnover in [Turnover::NewPath, Turnover::NewId] {
        let network = Network {
            builders: 100,
            packages: 3000,
            turnover,
            build: |package, given| {
                Some(if package % 10 == 0 { &given.builder.environment.path } else { "same" })
            },
        };

        let run = network.run(Duration::MAX)?;
        assert!(run.assignments <= 12_000, "{turnover:?}: {} assignments", run.assignments);
        for (number, report) in run.reports.iter().enumerate() {
            if number % 10 == 0 {
                let baselines = report.builds.iter().filter(|b| b.purpose == Purpose::Baseline);
                assert!(matches!(report.verdict, Verdict::Mismatch(_)) && report.is_shelved);
                assert_eq!(baselines.count(), 10);
            } else {
                assert!(is_confirmed(report));
            }
        }
    }
    Ok(())
}

#[test]
fn a_broken_package_is_tried_once_by_each_owner() -> Result<()> {
    let network = Network {
        builders: 100,
        packages: 3000,
        turnover: Turnover::NewId,
        build: |package, _| (package % 50 != 0).then_some("same"),
    };

    let run = network.run(Duration::MAX)?;
    assert_eq!(run.assignments, 14_820);
    for (number, report) in run.reports.iter().enumerate() {
        if number % 50 == 0 {
            assert!(matches!(report.verdict, Verdict::Pending { .. }) && !report.is_shelved);
            assert_eq!(report.failed.len(), 100);
        } else {
            assert!(is_confirmed(report));
        }
    }
    Ok(())
}

#[test]
fn builders_that_have_left_cost_little_and_still_count() -> Result<()> {
    for packages in [60_000, 120_000] {
        let network = Network {
            builders: 1000,
            packages,
            turnover: Turnover::NewId,
            build: |_, _| Some("same"),
        };
        let Run { mut dispatcher, reports, .. } = network.run_within_five_steady_runs()?;
        assert!(reports.iter().all(is_confirmed));

        let result = dispatcher.offer_builder(&builder("builder-0", "owner-1", "/", "C", "monday"));
        assert!(matches!(result, Err(stet::Error::Failed(Refusal::OwnerChanged { .. }))));
        dispatcher.finish("builder-0", 0, b"other")?;
        assert!(matches!(dispatcher.report("0")?.verdict, Verdict::Mismatch(_)));
    }
    Ok(())
}

/// What the builders did before they left, and how many packages that takes for 60,000 of them.
const HISTORIES: [(&str, Volunteer, usize); 3] = [
    ("built", |_, _| Some("same"), 20_000),
    ("failed", |_, _| None, 600),
    ("investigated", |_, given| Some(&given.builder.environment.path), 4600),
];

/// Takes a new builder through a new package, and returns each kind of call's best time, so that a
/// busy machine doesn't matter.
fn time_each_call(dispatcher: &mut Dispatcher) -> Result<BTreeMap<&'static str, Duration>> {
    let mut best = BTreeMap::new();
    macro_rules! timed {
        ($call:ident($($argument:expr),*)) => {{
            let start = Instant::now();
            let result = dispatcher.$call($($argument),*)?;
            let time = start.elapsed();
            let entry = best.entry(stringify!($call)).or_insert(time);
            *entry = time.min(*entry);
            result
        }};
    }

    for round in 0..100 {
        let name = format!("probe-{round}");
        let mut probe = builder(&name, "owner-0", "/", "C", "monday");
        probe.environment.system = "riscv".into();
        timed!(offer_builder(&probe));
        timed!(add_package_for(&name, 1, &["riscv".into()]));
        let first = timed!(dispatch()).remove(0);
        timed!(fail_build(&name, first.id));
        timed!(shelve(&name));
        timed!(retry(&name));
        let second = timed!(dispatch()).remove(0);
        timed!(cancel(&name, second.id));
        timed!(finish(&name, second.id, b"same"));
        timed!(report(&name));
        timed!(withdraw_builder(&name));
    }
    Ok(best)
}

#[test]
fn no_call_is_slowed_by_builders_that_have_left_whatever_they_did() -> Result<()> {
    let mut too_slow = Vec::new();
    for (history, build, packages) in HISTORIES {
        let times = |turnover| -> Result<_> {
            let network = Network { builders: 100, packages, turnover, build };
            let mut dispatcher = network.run(Duration::MAX)?.dispatcher;

            // Otherwise the probe would be given those that are still waiting.
            for number in 0..packages {
                dispatcher.shelve(&number.to_string())?;
            }
            time_each_call(&mut dispatcher)
        };

        let steady = times(Turnover::None)?;
        for (call, time) in times(Turnover::NewId)? {
            if time > 5 * steady[call] {
                too_slow
                    .push(format!("{call} after they {history}: {time:?} to {:?}", steady[call]));
            }
        }
    }
    assert!(too_slow.is_empty(), "{too_slow:#?}");
    Ok(())
}
