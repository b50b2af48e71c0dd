//! The coordinator that the large tests share. It plays a network of pretend volunteers, and ends
//! their assignments oldest first, with a dispatch after each.
#![allow(dead_code)] // Each file of tests uses only some of this.
use coordinator::{builder, Result};
use std::collections::VecDeque;
use std::time::{Duration, Instant};
use stet_dispatcher::{Assignment, Dispatcher, Fixed, Report, Verdict};

/// Gives the number of a builder's owner.
pub type Owners = fn(usize) -> usize;

/// Gives the fingerprint for a package's number, or none for a failure.
pub type Volunteer = fn(usize, &Assignment) -> Option<&str>;

/// What becomes of a builder after each result or failure.
#[derive(Clone, Copy, Debug, PartialEq)]
pub enum Turnover {
    /// It stays as it is.
    None,
    /// It's offered with a new path, and the same circumstances fixed.
    NewPath,
    /// It's withdrawn, and its owner offers one with a new id.
    NewId,
}

/// The builders and packages are numbered from 0. A package's name is its number, and each builder
/// has a path of its own.
#[derive(Clone, Copy)]
pub struct Network {
    pub builders: usize,
    pub packages: usize,
    pub required_owners: fn(usize) -> i64,
    pub owner_of: Owners,
    /// These give a builder's system, its date and what it has fixed.
    pub system_of: fn(usize) -> &'static str,
    pub date_of: fn(usize) -> String,
    pub fixed_of: fn(usize) -> Fixed,
    /// Gives the only system that a package is for, or none if any will do.
    pub target_of: fn(usize) -> Option<&'static str>,
    pub build: Volunteer,
    /// Whether a failure comes back ahead of all that's running, so a broken builder races on.
    pub fails_at_once: bool,
    pub turnover: Turnover,
    /// More than this many mean that the work has no end.
    pub max_assignments: usize,
}

/// A large distribution, on which nothing goes wrong.
pub const EVEN: Network = Network {
    builders: 1000,
    packages: 60_000,
    required_owners: |_| 3,
    owner_of: |builder| builder % 100,
    system_of: |_| "amd64",
    date_of: |_| "monday".into(),
    fixed_of: |_| Fixed::with_defaults(),
    target_of: |_| None,
    build: |_, _| Some("same"),
    fails_at_once: false,
    turnover: Turnover::None,
    max_assignments: usize::MAX,
};

pub struct Run {
    pub dispatcher: Dispatcher,
    pub time: Duration,
    pub assignments: usize,
    /// Each package's, by its number.
    pub reports: Vec<Report>,
}

impl Run {
    pub fn count(&self, is_wanted: fn(&Report) -> bool) -> usize {
        self.reports.iter().filter(|report| is_wanted(report)).count()
    }
}

pub fn is_confirmed(report: &Report) -> bool {
    matches!(report.verdict, Verdict::Confirmed { .. })
}

pub fn is_pending(report: &Report) -> bool {
    matches!(report.verdict, Verdict::Pending { .. })
}

impl Network {
    /// Sets the network up, and plays it to its end.
    pub fn run(&self) -> Result<Run> {
        self.run_within(Duration::MAX)
    }

    /// The same, but it gives up at the limit.
    pub fn run_within(&self, limit: Duration) -> Result<Run> {
        let start = Instant::now();
        let mut dispatcher = self.set_up()?;
        let assignments = self.play_within(&mut dispatcher, start, limit)?;
        let time = start.elapsed();

        let reports = (0..self.packages).map(|number| Ok(dispatcher.report(&number.to_string())?));
        let reports = reports.collect::<Result<_>>()?;
        Ok(Run { dispatcher, time, assignments, reports })
    }

    /// Offers the builders, and adds the packages.
    pub fn set_up(&self) -> Result<Dispatcher> {
        let mut dispatcher = Dispatcher::new()?;
        for number in 0..self.builders {
            let id = format!("builder-{number}");
            let owner = format!("owner-{}", (self.owner_of)(number));
            let mut builder = builder(&id, &owner, &id, "C", &(self.date_of)(number));
            builder.environment.system = (self.system_of)(number).into();
            dispatcher.offer_fixed_builder(&builder, &(self.fixed_of)(number))?;
        }
        for number in 0..self.packages {
            let (name, owners) = (number.to_string(), (self.required_owners)(number));
            match (self.target_of)(number) {
                Some(system) => dispatcher.add_package_for(&name, owners, &[system.into()])?,
                None => dispatcher.add_package(&name, owners)?,
            }
        }
        Ok(dispatcher)
    }

    /// Does all the work that there is, and returns how many assignments that took.
    pub fn play(&self, dispatcher: &mut Dispatcher) -> Result<usize> {
        self.play_within(dispatcher, Instant::now(), Duration::MAX)
    }

    /// The same, but it gives up once the limit has passed since `start`.
    pub fn play_within(
        &self,
        dispatcher: &mut Dispatcher,
        start: Instant,
        limit: Duration,
    ) -> Result<usize> {
        let mut running = VecDeque::from(dispatcher.dispatch()?);
        let mut assignments = 0;
        while let Some(given) = running.pop_front() {
            match (self.build)(given.package.parse()?, &given) {
                Some(output) => {
                    dispatcher.finish(&given.builder.id, given.id, output.as_bytes())?
                }
                None => dispatcher.fail_build(&given.builder.id, given.id)?,
            }

            self.turnover.apply(dispatcher, given)?;
            for next in dispatcher.dispatch()? {
                if self.fails_at_once && (self.build)(next.package.parse()?, &next).is_none() {
                    running.push_front(next);
                } else {
                    running.push_back(next);
                }
            }

            assignments += 1;
            assert!(assignments <= self.max_assignments, "no end after {assignments} assignments");
            if start.elapsed() > limit {
                return Err(format!("only {assignments} assignments in {limit:.1?}").into());
            }
        }
        Ok(assignments)
    }
}

impl Turnover {
    /// Changes the builder that has just ended this assignment.
    fn apply(self, dispatcher: &mut Dispatcher, ended: Assignment) -> Result<()> {
        if self == Turnover::None {
            return Ok(());
        }

        let Assignment { id, mut builder, fixed, .. } = ended;
        builder.environment.path = format!("new-{id}");
        if self == Turnover::NewId {
            dispatcher.withdraw_builder(&builder.id)?;
            builder.id = format!("new-{id}");
        }
        Ok(dispatcher.offer_fixed_builder(&builder, &fixed)?)
    }
}
