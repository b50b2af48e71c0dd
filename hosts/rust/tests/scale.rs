//! Runs at the size of a large distribution, and dispatches after every single result.
mod common;

use common::{is_confirmed, Network, Run, EVEN};
use coordinator::{builder, Result};
use std::collections::{HashMap, HashSet};
use std::time::{Duration, Instant};
use stet_dispatcher::{Circumstance, Finding, Fixed, Verdict};

fn blames_the_path(verdict: &Verdict) -> bool {
    let Verdict::Mismatch(Finding::Suspects(suspects)) = verdict else { return false };
    suspects.len() == 1 && suspects[0].circumstance == Circumstance::Path
}

#[test]
fn a_whole_distribution() -> Result<()> {
    let network = Network {
        build: |package, given| {
            Some(if package % 10 == 7 { &given.builder.environment.path } else { "same" })
        },
        ..EVEN
    };

    for (number, report) in network.run()?.reports.iter().enumerate() {
        assert!(report.is_settled);
        if number % 10 == 7 {
            assert!(blames_the_path(&report.verdict));
        } else {
            assert!(is_confirmed(report) && report.builds.len() == 3);
        }
    }
    Ok(())
}

#[test]
fn on_a_quiet_network_every_owner_makes_as_many_builds() -> Result<()> {
    let network = Network { packages: 0, ..EVEN };
    let mut dispatcher = network.set_up()?;
    let mut builds = HashMap::new();
    for number in 0..10_000 {
        dispatcher.add_package(&number.to_string(), 3)?;
        network.play(&mut dispatcher)?;
        for build in dispatcher.report(&number.to_string())?.builds {
            *builds.entry(build.builder.owner).or_insert(0) += 1;
        }
    }
    assert!(builds.len() == 100 && builds.values().all(|count| *count == 300), "{builds:?}");
    Ok(())
}

#[test]
fn packages_that_wait_for_a_second_owner() -> Result<()> {
    let network = Network { packages: 10_000, required_owners: |_| 2, owner_of: |_| 0, ..EVEN };
    assert_eq!(network.run()?.assignments, 10_000);
    Ok(())
}

#[test]
fn a_third_of_the_owners_are_distrusted() -> Result<()> {
    const DISTRUSTED: [&str; 4] = ["owner-0", "owner-1", "owner-5", "owner-11"];
    let network = Network { owner_of: |builder| builder % 12, ..EVEN };
    let mut dispatcher = network.set_up()?;
    network.play(&mut dispatcher)?;

    let names: Vec<_> = (0..network.packages).map(|number| number.to_string()).collect();
    let (mut published, mut lost_builds) = (names.clone(), 0);
    for owner in DISTRUSTED {
        let mut helped = HashSet::new();
        for name in &names {
            if dispatcher.report(name)?.builds.iter().any(|build| build.builder.owner == owner) {
                helped.insert(name);
            }
        }

        let reopened: Vec<_>;
        (reopened, published) = published.into_iter().partition(|name| helped.contains(name));
        assert!(!reopened.is_empty() && dispatcher.distrust_owner(owner)? == reopened);
        lost_builds += helped.len();
    }

    // Each build that no longer counts is made up for, once.
    let afterward = Network {
        build: |_, given| {
            assert!(!DISTRUSTED.contains(&given.builder.owner.as_str()));
            Some("same")
        },
        ..network
    };
    assert_eq!(afterward.play(&mut dispatcher)?, lost_builds);
    for name in &names {
        let verdict = dispatcher.report(name)?.verdict;
        assert!(matches!(verdict, Verdict::Confirmed { owners, .. } if owners.len() == 3));
    }
    Ok(())
}

#[test]
fn packages_that_fail_everywhere() -> Result<()> {
    let network = Network { packages: 20, build: |_, _| None, ..EVEN };
    assert_eq!(network.run()?.assignments, 20 * 1000);
    Ok(())
}

#[test]
fn a_hundred_owners_who_all_differ() -> Result<()> {
    let network = Network {
        builders: 100,
        packages: 1,
        required_owners: |_| 100,
        build: |_, given| Some(&given.builder.environment.path),
        ..EVEN
    };

    let Run { assignments, reports, .. } = network.run()?;
    assert_eq!(assignments, 100 + 1 + 99);
    assert!(blames_the_path(&reports[0].verdict));
    Ok(())
}

#[test]
fn a_leaked_path_is_found_when_nobody_can_fake_a_date() -> Result<()> {
    let network = Network {
        builders: 100,
        packages: 100,
        required_owners: |_| 2,
        date_of: |builder| format!("day-{builder}"),
        fixed_of: |_| Fixed { date: true, ..Fixed::with_defaults() },
        build: |_, given| {
            assert_eq!(given.builder.environment.date, given.builder.id.replace("builder", "day"));
            Some(&given.builder.environment.path)
        },
        ..EVEN
    };

    // Each has two independent builds, and at most a baseline, a repeat and the other path.
    let Run { assignments, reports, .. } = network.run()?;
    assert!(assignments <= 100 * (2 + 3), "{assignments} builds");
    for report in reports {
        assert!(report.is_settled && report.gaps.is_empty() && blames_the_path(&report.verdict));
    }
    Ok(())
}

#[test]
fn a_locale_that_no_other_builder_has() -> Result<()> {
    let network = Network {
        packages: 1,
        required_owners: |_| 2,
        build: |_, given| (given.builder.environment.locale == "C").then_some("C"),
        ..EVEN
    };

    let mut dispatcher = network.set_up()?;
    let mut swedish = builder("builder-1", "owner-1", "/home/bo", "sv_SE", "monday");
    swedish.environment.system = (network.system_of)(1).into();
    dispatcher.offer_builder(&swedish)?;
    for given in dispatcher.dispatch()? {
        let locale = &given.builder.environment.locale;
        dispatcher.finish(&given.builder.id, given.id, locale.as_bytes())?;
    }
    dispatcher.withdraw_builder("builder-1")?;

    // Each of the others takes the investigation over, and gets as far as the locale. The first
    // build's machine needs no baseline, and the tenth baseline is the last build.
    let (start, limit) = (Instant::now(), Duration::from_secs(120));
    let mut count = network.play_within(&mut dispatcher, start, limit)?;
    assert_eq!(count, 3 + 9 * 4 + 1);

    // A coordinator that keeps retrying, without those that failed, gets through them all.
    while dispatcher.report("0")?.is_shelved {
        for failed in dispatcher.report("0")?.failed {
            dispatcher.withdraw_builder(&failed.builder.id)?;
        }
        dispatcher.retry("0")?;
        count += network.play_within(&mut dispatcher, start, limit)?;
    }

    assert_eq!(count, 3 + 998 * 4);
    let report = dispatcher.report("0")?;
    assert!(matches!(report.verdict, Verdict::Mismatch(Finding::Unexplained(_))));
    assert!(!report.is_settled);
    Ok(())
}
