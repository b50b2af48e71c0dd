//! Checks that making all the calls again takes about as long on any network as on an even one.
use coordinator::{builder, Result};
use std::collections::VecDeque;
use std::time::{Duration, Instant};
use stet_dispatcher::{Assignment, Dispatcher, Fixed, Purpose, Report, Verdict};

/// Gives the number of a builder's owner.
type Owners = fn(usize) -> usize;

/// Gives the fingerprint for a package's number, or none for a failure.
type Volunteer = fn(usize, &Assignment) -> Option<&str>;

#[derive(Clone, Copy)]
struct Network {
    builders: usize,
    packages: usize,
    required_owners: fn(usize) -> i64,
    owner_of: Owners,
    /// These give a builder's system, its date and what it has fixed.
    system_of: fn(usize) -> &'static str,
    date_of: fn(usize) -> &'static str,
    fixed_of: fn(usize) -> Fixed,
    /// Gives the only system that a package is for, or none if any will do.
    target_of: fn(usize) -> Option<&'static str>,
    build: Volunteer,
    /// Whether a failure comes back ahead of all that's running, so a broken builder races on.
    fails_at_once: bool,
}

struct Run {
    time: Duration,
    assignments: u32,
    confirmed: usize,
    pending: usize,
    with_gaps: usize,
}

impl Network {
    /// Ends the assignments oldest first, with a dispatch after each. It gives up at the limit.
    fn run(&self, limit: Duration) -> Result<Run> {
        let start = Instant::now();
        let mut dispatcher = Dispatcher::new()?;
        for number in 0..self.builders {
            let id = format!("builder-{number}");
            let owner = format!("owner-{}", (self.owner_of)(number));
            let mut builder = builder(&id, &owner, &id, "C", (self.date_of)(number));
            builder.environment.system = (self.system_of)(number).into();
            dispatcher.offer_fixed_builder(&builder, &(self.fixed_of)(number))?;
        }
        for number in 0..self.packages {
            let (name, owners) = (number.to_string(), (self.required_owners)(number));
            match (self.target_of)(number) {
                Some(system) => dispatcher.add_package_for(&name, owners, &[system.into()])?,
                None => dispatcher.add_package(&name, owners)?,
            }
        }

        let mut running = VecDeque::from(dispatcher.dispatch()?);
        let mut assignments = 0;
        while let Some(given) = running.pop_front() {
            match (self.build)(given.package.parse()?, &given) {
                Some(output) => {
                    dispatcher.finish(&given.builder.id, given.id, output.as_bytes())?
                }
                None => dispatcher.fail_build(&given.builder.id, given.id)?,
            }
            for next in dispatcher.dispatch()? {
                if self.fails_at_once && (self.build)(next.package.parse()?, &next).is_none() {
                    running.push_front(next);
                } else {
                    running.push_back(next);
                }
            }
            assignments += 1;
            if start.elapsed() > limit {
                return Err(format!("only {assignments} assignments in {limit:.1?}").into());
            }
        }

        let time = start.elapsed();
        let (mut confirmed, mut pending, mut with_gaps) = (0, 0, 0);
        for number in 0..self.packages {
            let Report { verdict, gaps, .. } = dispatcher.report(&number.to_string())?;
            with_gaps += usize::from(!gaps.is_empty());
            confirmed += usize::from(matches!(verdict, Verdict::Confirmed { .. }));
            pending += usize::from(matches!(verdict, Verdict::Pending { .. }));
        }
        Ok(Run { time, assignments, confirmed, pending, with_gaps })
    }
}

const EVEN: Network = Network {
    builders: 1000,
    packages: 60_000,
    required_owners: |_| 3,
    owner_of: |builder| builder % 100,
    system_of: |_| "amd64",
    date_of: |_| "monday",
    fixed_of: |_| Fixed::with_defaults(),
    target_of: |_| None,
    build: |_, _| Some("same"),
    fails_at_once: false,
};

fn run_within_ten_even_runs(network: Network) -> Result<Run> {
    network.run(10 * EVEN.run(Duration::MAX)?.time)
}

#[test]
fn sixty_packages_fail_everywhere() -> Result<()> {
    let run = run_within_ten_even_runs(Network {
        build: |package, _| (package % 1000 != 0).then_some("same"),
        ..EVEN
    })?;
    assert_eq!((run.assignments, run.confirmed), (239_820, 59_940));
    Ok(())
}

#[test]
fn one_owner_runs_most_of_the_builders() -> Result<()> {
    let run = run_within_ten_even_runs(Network {
        owner_of: |builder| if builder < 900 { 0 } else { builder },
        ..EVEN
    })?;
    assert_eq!((run.assignments, run.confirmed), (180_000, 60_000));
    Ok(())
}

#[test]
fn the_systems_are_mixed() -> Result<()> {
    let unlisted =
        Network { system_of: |builder| if builder < 200 { "arm64" } else { "amd64" }, ..EVEN };
    let mixed = Network {
        target_of: |package| match package % 1000 {
            999 => Some("riscv"),
            _ => Some(["amd64", "arm64"][package % 2]),
        },
        ..unlisted
    };

    let run = mixed.run(10 * unlisted.run(Duration::MAX)?.time)?;
    assert_eq!((run.assignments, run.confirmed, run.pending), (179_820, 59_940, 60));
    Ok(())
}

#[test]
fn half_the_packages_wait_for_a_system_that_nobody_has() -> Result<()> {
    let run = run_within_ten_even_runs(Network {
        target_of: |package| Some(["riscv", "amd64"][package % 2]),
        ..EVEN
    })?;
    assert_eq!((run.assignments, run.confirmed, run.pending), (90_000, 30_000, 30_000));
    Ok(())
}

const FIXED: [fn(usize) -> Fixed; 3] = [
    |_| Fixed { path: false, locale: false, date: true },
    |_| Fixed { path: true, locale: true, date: true },
    |builder| Fixed { path: builder % 3 == 0, locale: builder % 5 == 0, date: true },
];

/// A tenth of the packages leak the date or the builder, and nobody can close their gaps.
#[test]
fn investigations_that_wait_for_a_volunteer_cost_little() -> Result<()> {
    let even = Network { builders: 200, packages: 20_000, ..EVEN };
    let limit = 10 * even.run(Duration::MAX)?.time;
    for fixed_of in FIXED {
        let network = Network {
            date_of: |builder| ["mon", "mon", "mon", "tue", "wed"][builder % 5],
            fixed_of,
            build: |package, given| match package % 20 {
                3 => Some(&given.builder.environment.date),
                7 => Some(&given.builder.id),
                _ => Some("same"),
            },
            ..even
        };
        let run = network.run(limit)?;
        assert!(run.with_gaps > 1000 && run.pending == 0, "{} have gaps", run.with_gaps);
    }
    Ok(())
}

const OWNERS: [(&str, Owners); 4] = [
    ("equal owners", |builder| builder % 10),
    ("one owner", |_| 0),
    ("a large owner", |builder| if builder < 45 { 0 } else { builder }),
    ("two large owners", |builder| if builder < 45 { builder % 2 } else { builder }),
];

const VOLUNTEERS: [(&str, Volunteer); 4] = [
    ("no trouble", |_, _| Some("same")),
    ("broken packages", |package, _| (package % 50 != 2).then_some("same")),
    ("a broken builder", |_, given| (given.builder.id != "builder-0").then_some("same")),
    ("stuck investigations", |package, given| match (package % 100, given.purpose) {
        (2, Purpose::Independent) => Some(&given.builder.id),
        (2, _) => None,
        _ => Some("same"),
    }),
];

/// Each mix leaves work waiting that the idle builders can't do, for its own reasons. None has more
/// than twice the even run's assignments.
#[test]
fn work_that_nobody_idle_can_do_costs_little() -> Result<()> {
    let even = Network {
        builders: 50,
        packages: 20_000,
        required_owners: |package| 1 + package as i64 % 3,
        owner_of: OWNERS[0].1,
        ..EVEN
    };

    let limit = 10 * even.run(Duration::MAX)?.time;
    let mut too_slow = Vec::new();
    for (owners, owner_of) in OWNERS {
        for (trouble, build) in VOLUNTEERS {
            let network = Network { owner_of, build, fails_at_once: true, ..even };
            if let Err(error) = network.run(limit) {
                too_slow.push(format!("{owners} and {trouble}: {error}"));
            }
        }
    }
    assert!(too_slow.is_empty(), "{too_slow:#?}");
    Ok(())
}
