//! Runs networks whose builders come back changed after each result, as cloud machines do.
use coordinator::{builder, Result};
use std::collections::VecDeque;
use std::time::{Duration, Instant};
use stet_dispatcher::{stet, Assignment, Dispatcher, Fixed, Purpose, Refusal, Report, Verdict};

/// What becomes of a builder after each result or failure.
#[derive(Clone, Copy, Debug, PartialEq)]
enum Turnover {
    /// It stays as it is.
    None,
    /// Its path is fixed, and it's offered with a new one.
    NewPath,
    /// It's withdrawn, and its owner offers one with a new id.
    NewId,
}

#[derive(Clone, Copy)]
struct Network {
    builders: usize,
    packages: usize,
    turnover: Turnover,
    /// Gives the fingerprint for a package's number, or none for a failure.
    build: fn(usize, &Assignment) -> Option<&str>,
}

struct Run {
    dispatcher: Dispatcher,
    time: Duration,
    assignments: usize,
    reports: Vec<Report>,
}

impl Network {
    /// Ends the assignments oldest first, with a dispatch after each. There are 100 owners. It
    /// gives up at the limit.
    fn run(&self, limit: Duration) -> Result<Run> {
        let start = Instant::now();
        let mut dispatcher = Dispatcher::new()?;
        let fixed = Fixed { path: self.turnover == Turnover::NewPath, ..Fixed::with_defaults() };
        for number in 0..self.builders {
            let (id, owner) = (format!("builder-{number}"), format!("owner-{}", number % 100));
            dispatcher.offer_fixed_builder(&builder(&id, &owner, &id, "C", "monday"), &fixed)?;
        }
        for number in 0..self.packages {
            dispatcher.add_package(&number.to_string(), 3)?;
        }

        let mut running = VecDeque::from(dispatcher.dispatch()?);
        let mut assignments = 0;
        while let Some(given) = running.pop_front() {
            let (id, owner) = (&given.builder.id, &given.builder.owner);
            match (self.build)(given.package.parse()?, &given) {
                Some(output) => dispatcher.finish(id, given.id, output.as_bytes())?,
                None => dispatcher.fail_build(id, given.id)?,
            }

            let new = format!("new-{}", given.id);
            match self.turnover {
                Turnover::None => {}
                Turnover::NewPath => dispatcher
                    .offer_fixed_builder(&builder(id, owner, &new, "C", "monday"), &fixed)?,
                Turnover::NewId => {
                    dispatcher.withdraw_builder(id)?;
                    dispatcher.offer_builder(&builder(&new, owner, &new, "C", "monday"))?;
                }
            }

            running.extend(dispatcher.dispatch()?);
            assignments += 1;
            assert!(assignments < 10 * self.packages, "no end after {assignments} assignments");
            if start.elapsed() > limit {
                return Err(format!("only {assignments} assignments in {limit:.1?}").into());
            }
        }

        let time = start.elapsed();
        let reports = (0..self.packages).map(|number| Ok(dispatcher.report(&number.to_string())?));
        let reports = reports.collect::<Result<_>>()?;
        Ok(Run { dispatcher, time, assignments, reports })
    }

    /// Fails if it takes five times as long as with builders that stay.
    fn run_within_five_steady_runs(&self) -> Result<Run> {
        let steady = Network { turnover: Turnover::None, ..*self }.run(Duration::MAX)?.time;
        self.run(5 * steady)
    }
}

fn is_confirmed(report: &Report) -> bool {
    matches!(report.verdict, Verdict::Confirmed { .. })
}

#[test]
fn investigations_that_cannot_finish_are_shelved() -> Result<()> {
    for turnover in [Turnover::NewPath, Turnover::NewId] {
        let network = Network {
            builders: 100,
            packages: 3000,
            turnover,
            build: |package, given| {
                Some(if package % 10 == 0 { &given.builder.environment.path } else { "same" })
            },
        };

        let run = network.run(Duration::MAX)?;
        assert!(run.assignments <= 12_000, "{turnover:?}: {} assignments", run.assignments);
        for (number, report) in run.reports.iter().enumerate() {
            if number % 10 == 0 {
                let baselines = report.builds.iter().filter(|b| b.purpose == Purpose::Baseline);
                assert!(matches!(report.verdict, Verdict::Mismatch(_)) && report.is_shelved);
                assert_eq!(baselines.count(), 10);
            } else {
                assert!(is_confirmed(report));
            }
        }
    }
    Ok(())
}

#[test]
fn a_broken_package_is_tried_once_by_each_owner() -> Result<()> {
    let network = Network {
        builders: 100,
        packages: 3000,
        turnover: Turnover::NewId,
        build: |package, _| (package % 50 != 0).then_some("same"),
    };

    let run = network.run(Duration::MAX)?;
    assert_eq!(run.assignments, 14_820);
    for (number, report) in run.reports.iter().enumerate() {
        if number % 50 == 0 {
            assert!(matches!(report.verdict, Verdict::Pending { .. }) && !report.is_shelved);
            assert_eq!(report.failed.len(), 100);
        } else {
            assert!(is_confirmed(report));
        }
    }
    Ok(())
}

#[test]
fn builders_that_have_left_cost_little_and_still_count() -> Result<()> {
    for packages in [60_000, 120_000] {
        let network = Network {
            builders: 1000,
            packages,
            turnover: Turnover::NewId,
            build: |_, _| Some("same"),
        };
        let Run { mut dispatcher, reports, .. } = network.run_within_five_steady_runs()?;
        assert!(reports.iter().all(is_confirmed));

        let result = dispatcher.offer_builder(&builder("builder-0", "owner-1", "/", "C", "monday"));
        assert!(matches!(result, Err(stet::Error::Failed(Refusal::OwnerChanged { .. }))));
        dispatcher.finish("builder-0", 0, b"other")?;
        assert!(matches!(dispatcher.report("0")?.verdict, Verdict::Mismatch(_)));
    }
    Ok(())
}
