//! Checks that making all the calls again takes about as long on any network as on an even one.
use coordinator::{builder, Result};
use std::collections::VecDeque;
use std::time::{Duration, Instant};
use stet_dispatcher::{Assignment, Dispatcher, Verdict};

#[derive(Clone, Copy)]
struct Network {
    builders: usize,
    packages: usize,
    /// Gives the number of a builder's owner.
    owner_of: fn(usize) -> usize,
    /// Gives the fingerprint for a package's number, or none for a failure.
    build: fn(usize, &Assignment) -> Option<&str>,
}

struct Run {
    time: Duration,
    assignments: u32,
    confirmed: usize,
}

impl Network {
    /// Ends the assignments oldest first, with a dispatch after each. It gives up at the limit.
    fn run(&self, limit: Duration) -> Result<Run> {
        let start = Instant::now();
        let mut dispatcher = Dispatcher::new()?;
        for number in 0..self.builders {
            let id = format!("builder-{number}");
            let owner = format!("owner-{}", (self.owner_of)(number));
            dispatcher.offer_builder(&builder(&id, &owner, &id, "C", "monday"))?;
        }
        for number in 0..self.packages {
            dispatcher.add_package(&number.to_string(), 3)?;
        }

        let mut running = VecDeque::from(dispatcher.dispatch()?);
        let mut assignments = 0;
        while let Some(given) = running.pop_front() {
            match (self.build)(given.package.parse()?, &given) {
                Some(output) => {
                    dispatcher.finish(&given.builder.id, given.id, output.as_bytes())?
                }
                None => dispatcher.fail_build(&given.builder.id, given.id)?,
            }
            running.extend(dispatcher.dispatch()?);
            assignments += 1;
            if start.elapsed() > limit {
                return Err(format!("only {assignments} assignments in {limit:.1?}").into());
            }
        }

        let time = start.elapsed();
        let mut confirmed = 0;
        for number in 0..self.packages {
            let verdict = dispatcher.report(&number.to_string())?.verdict;
            confirmed += usize::from(matches!(verdict, Verdict::Confirmed { .. }));
        }
        Ok(Run { time, assignments, confirmed })
    }
}

const EVEN: Network = Network {
    builders: 1000,
    packages: 60_000,
    owner_of: |builder| builder % 100,
    build: |_, _| Some("same"),
};

fn run_within_ten_even_runs(network: Network) -> Result<Run> {
    network.run(10 * EVEN.run(Duration::MAX)?.time)
}

#[test]
fn sixty_packages_fail_everywhere() -> Result<()> {
    let run = run_within_ten_even_runs(Network {
        build: |package, _| (package % 1000 != 0).then_some("same"),
        ..EVEN
    })?;
    assert_eq!((run.assignments, run.confirmed), (239_820, 59_940));
    Ok(())
}

#[test]
fn one_owner_runs_most_of_the_builders() -> Result<()> {
    let run = run_within_ten_even_runs(Network {
        owner_of: |builder| if builder < 900 { 0 } else { builder },
        ..EVEN
    })?;
    assert_eq!((run.assignments, run.confirmed), (180_000, 60_000));
    Ok(())
}
