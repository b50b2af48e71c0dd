//! Checks that making all the calls again takes about as long on any network as on an even one.
mod common;

use common::{is_confirmed, is_pending, Network, Owners, Run, Volunteer, EVEN};
use coordinator::Result;
use stet_dispatcher::{Fixed, Purpose};

fn run_within_ten_even_runs(network: Network) -> Result<Run> {
    network.run_within(10 * EVEN.run()?.time)
}

#[test]
fn sixty_packages_fail_everywhere() -> Result<()> {
    let run = run_within_ten_even_runs(Network {
        build: |package, _| (package % 1000 != 0).then_some("same"),
        ..EVEN
    })?;
    assert_eq!((run.assignments, run.count(is_confirmed)), (239_820, 59_940));
    Ok(())
}

#[test]
fn one_owner_runs_most_of_the_builders() -> Result<()> {
    let run = run_within_ten_even_runs(Network {
        owner_of: |builder| if builder < 900 { 0 } else { builder },
        ..EVEN
    })?;
    assert_eq!((run.assignments, run.count(is_confirmed)), (180_000, 60_000));
    Ok(())
}

#[test]
fn the_systems_are_mixed() -> Result<()> {
    let unlisted =
        Network { system_of: |builder| if builder < 200 { "arm64" } else { "amd64" }, ..EVEN };
    let mixed = Network {
        target_of: |package| match package % 1000 {
            999 => Some("riscv"),
            _ => Some(["amd64", "arm64"][package % 2]),
        },
        ..unlisted
    };

    let run = mixed.run_within(10 * unlisted.run()?.time)?;
    assert_eq!(
        (run.assignments, run.count(is_confirmed), run.count(is_pending)),
        (179_820, 59_940, 60)
    );
    Ok(())
}

#[test]
fn half_the_packages_wait_for_a_system_that_nobody_has() -> Result<()> {
    let run = run_within_ten_even_runs(Network {
        target_of: |package| Some(["riscv", "amd64"][package % 2]),
        ..EVEN
    })?;
    assert_eq!(
        (run.assignments, run.count(is_confirmed), run.count(is_pending)),
        (90_000, 30_000, 30_000)
    );
    Ok(())
}

const FIXED: [fn(usize) -> Fixed; 3] = [
    |_| Fixed { path: false, locale: false, date: true },
    |_| Fixed { path: true, locale: true, date: true },
    |builder| Fixed { path: builder % 3 == 0, locale: builder % 5 == 0, date: true },
];

/// A tenth of the packages leak the date or the builder, and nobody can close their gaps.
#[test]
fn investigations_that_wait_for_a_volunteer_cost_little() -> Result<()> {
    let even = Network { builders: 200, packages: 20_000, ..EVEN };
    let limit = 10 * even.run()?.time;
    for fixed_of in FIXED {
        let network = Network {
            date_of: |builder| ["mon", "mon", "mon", "tue", "wed"][builder % 5].into(),
            fixed_of,
            build: |package, given| match package % 20 {
                3 => Some(&given.builder.environment.date),
                7 => Some(&given.builder.id),
                _ => Some("same"),
            },
            ..even
        };
        let run = network.run_within(limit)?;
        let with_gaps = run.count(|report| !report.gaps.is_empty());
        assert!(with_gaps > 1000 && run.count(is_pending) == 0, "{with_gaps} have gaps");
    }
    Ok(())
}

const OWNERS: [(&str, Owners); 4] = [
    ("equal owners", |builder| builder % 10),
    ("one owner", |_| 0),
    ("a large owner", |builder| if builder < 45 { 0 } else { builder }),
    ("two large owners", |builder| if builder < 45 { builder % 2 } else { builder }),
];

const VOLUNTEERS: [(&str, Volunteer); 4] = [
    ("no trouble", |_, _| Some("same")),
    ("broken packages", |package, _| (package % 50 != 2).then_some("same")),
    ("a broken builder", |_, given| (given.builder.id != "builder-0").then_some("same")),
    ("stuck investigations", |package, given| match (package % 100, given.purpose) {
        (2, Purpose::Independent) => Some(&given.builder.id),
        (2, _) => None,
        _ => Some("same"),
    }),
];

/// Each mix leaves work waiting that the idle builders can't do, for its own reasons. None has more
/// than twice the even run's assignments.
#[test]
fn work_that_nobody_idle_can_do_costs_little() -> Result<()> {
    let even = Network {
        builders: 50,
        packages: 20_000,
        required_owners: |package| 1 + package as i64 % 3,
        owner_of: OWNERS[0].1,
        ..EVEN
    };

    let limit = 10 * even.run()?.time;
    let mut too_slow = Vec::new();
    for (owners, owner_of) in OWNERS {
        for (trouble, build) in VOLUNTEERS {
            let network = Network { owner_of, build, fails_at_once: true, ..even };
            if let Err(error) = network.run_within(limit) {
                too_slow.push(format!("{owners} and {trouble}: {error}"));
            }
        }
    }
    assert!(too_slow.is_empty(), "{too_slow:#?}");
    Ok(())
}
