//! Runs at the size of a large distribution, and dispatches after every single result.
use coordinator::{builder, Result};
use std::collections::{HashMap, HashSet, VecDeque};
use std::time::{Duration, Instant};
use stet_dispatcher::{Assignment, Circumstance, Dispatcher, Finding, Fixed, Verdict};

fn with_volunteers(builders: usize, owners: usize) -> Result<Dispatcher> {
    let mut dispatcher = Dispatcher::new()?;
    for number in 0..builders {
        let (id, owner) = (format!("builder-{number}"), format!("owner-{}", number % owners));
        dispatcher.offer_builder(&builder(&id, &owner, &format!("/home/{id}"), "C", "monday"))?;
    }
    Ok(dispatcher)
}

/// Returns how many builds were ordered. `build` returns none for a failure.
fn run_one_by_one(
    dispatcher: &mut Dispatcher,
    build: impl Fn(&Assignment) -> Option<&str>,
) -> Result<usize> {
    let mut running = VecDeque::from(dispatcher.dispatch()?);
    let mut count = 0;
    while let Some(given) = running.pop_front() {
        match build(&given) {
            Some(output) => dispatcher.finish(&given.builder.id, given.id, output.as_bytes())?,
            None => dispatcher.fail_build(&given.builder.id, given.id)?,
        }
        running.extend(dispatcher.dispatch()?);
        count += 1;
    }
    Ok(count)
}

fn blames_the_path(verdict: &Verdict) -> bool {
    let Verdict::Mismatch(Finding::Suspects(suspects)) = verdict else { return false };
    suspects.len() == 1 && suspects[0].circumstance == Circumstance::Path
}

#[test]
fn a_whole_distribution() -> Result<()> {
    let mut dispatcher = with_volunteers(1000, 100)?;
    for number in 0..60_000 {
        dispatcher.add_package(&format!("p{number}"), 3)?;
    }

    run_one_by_one(&mut dispatcher, |given| {
        Some(if given.package.ends_with('7') { &given.builder.environment.path } else { "same" })
    })?;

    for number in 0..60_000 {
        let report = dispatcher.report(&format!("p{number}"))?;
        assert!(report.is_settled);
        if number % 10 == 7 {
            assert!(blames_the_path(&report.verdict));
        } else {
            assert!(
                matches!(report.verdict, Verdict::Confirmed { .. }) && report.builds.len() == 3
            );
        }
    }
    Ok(())
}

#[test]
fn on_a_quiet_network_every_owner_makes_as_many_builds() -> Result<()> {
    let mut dispatcher = with_volunteers(1000, 100)?;
    let mut builds = HashMap::new();
    for number in 0..10_000 {
        dispatcher.add_package(&number.to_string(), 3)?;
        run_one_by_one(&mut dispatcher, |_| Some("same"))?;
        for build in dispatcher.report(&number.to_string())?.builds {
            *builds.entry(build.builder.owner).or_insert(0) += 1;
        }
    }
    assert!(builds.len() == 100 && builds.values().all(|count| *count == 300), "{builds:?}");
    Ok(())
}

#[test]
fn packages_that_wait_for_a_second_owner() -> Result<()> {
    let mut dispatcher = with_volunteers(1000, 1)?;
    for number in 0..10_000 {
        dispatcher.add_package(&format!("p{number}"), 2)?;
    }
    assert_eq!(run_one_by_one(&mut dispatcher, |_| Some("same"))?, 10_000);
    Ok(())
}

#[test]
fn a_third_of_the_owners_are_distrusted() -> Result<()> {
    let mut dispatcher = with_volunteers(1000, 12)?;
    let names: Vec<_> = (0..60_000).map(|number| format!("p{number}")).collect();
    for name in &names {
        dispatcher.add_package(name, 3)?;
    }
    run_one_by_one(&mut dispatcher, |_| Some("same"))?;

    let (mut published, mut lost_builds) = (names.clone(), 0);
    let distrusted = ["owner-0", "owner-1", "owner-5", "owner-11"];
    for owner in distrusted {
        let mut helped = HashSet::new();
        for name in &names {
            if dispatcher.report(name)?.builds.iter().any(|build| build.builder.owner == owner) {
                helped.insert(name);
            }
        }

        let reopened: Vec<_>;
        (reopened, published) = published.into_iter().partition(|name| helped.contains(name));
        assert!(!reopened.is_empty() && dispatcher.distrust_owner(owner)? == reopened);
        lost_builds += helped.len();
    }

    // Each build that no longer counts is made up for, once.
    let count = run_one_by_one(&mut dispatcher, |given| {
        assert!(!distrusted.contains(&given.builder.owner.as_str()));
        Some("same")
    })?;
    assert_eq!(count, lost_builds);
    for name in &names {
        let verdict = dispatcher.report(name)?.verdict;
        assert!(matches!(verdict, Verdict::Confirmed { owners, .. } if owners.len() == 3));
    }
    Ok(())
}

#[test]
fn packages_that_fail_everywhere() -> Result<()> {
    let mut dispatcher = with_volunteers(1000, 100)?;
    for number in 0..20 {
        dispatcher.add_package(&format!("p{number}"), 3)?;
    }
    assert_eq!(run_one_by_one(&mut dispatcher, |_| None)?, 20 * 1000);
    Ok(())
}

#[test]
fn a_hundred_owners_who_all_differ() -> Result<()> {
    let mut dispatcher = with_volunteers(100, 100)?;
    dispatcher.add_package("zlib", 100)?;
    let count = run_one_by_one(&mut dispatcher, |given| Some(&given.builder.environment.path))?;
    assert_eq!(count, 100 + 1 + 99);
    assert!(blames_the_path(&dispatcher.report("zlib")?.verdict));
    Ok(())
}

#[test]
fn a_leaked_path_is_found_when_nobody_can_fake_a_date() -> Result<()> {
    let mut dispatcher = Dispatcher::new()?;
    for number in 0..100 {
        let name = number.to_string();
        let volunteer = builder(&name, &name, &format!("/home/{name}"), "C", &name);
        dispatcher
            .offer_fixed_builder(&volunteer, &Fixed { date: true, ..Fixed::with_defaults() })?;
        dispatcher.add_package(&name, 2)?;
    }

    let count = run_one_by_one(&mut dispatcher, |given| {
        assert_eq!(given.builder.environment.date, given.builder.id);
        Some(&given.builder.environment.path)
    })?;

    // Each has two independent builds, and at most a baseline, a repeat and the other path.
    assert!(count <= 100 * (2 + 3), "{count} builds");
    for number in 0..100 {
        let report = dispatcher.report(&number.to_string())?;
        assert!(report.is_settled && report.gaps.is_empty() && blames_the_path(&report.verdict));
    }
    Ok(())
}

#[test]
fn a_locale_that_no_other_builder_has() -> Result<()> {
    let mut dispatcher = with_volunteers(1000, 100)?;
    dispatcher.offer_builder(&builder("builder-1", "owner-1", "/home/bo", "sv_SE", "monday"))?;
    dispatcher.add_package("zlib", 2)?;
    for given in dispatcher.dispatch()? {
        let locale = &given.builder.environment.locale;
        dispatcher.finish(&given.builder.id, given.id, locale.as_bytes())?;
    }
    dispatcher.withdraw_builder("builder-1")?;

    // Each of the others takes the investigation over, and gets as far as the locale.
    let deadline = Instant::now() + Duration::from_secs(120);
    let run = |dispatcher: &mut Dispatcher| {
        run_one_by_one(dispatcher, |given| {
            assert!(Instant::now() < deadline, "two minutes got only to assignment {}", given.id);
            (given.builder.environment.locale == "C").then_some("C")
        })
    };

    // The first build's machine needs no baseline, and the tenth baseline is the last build.
    let mut count = run(&mut dispatcher)?;
    assert_eq!(count, 3 + 9 * 4 + 1);

    // A coordinator that keeps retrying, without those that failed, gets through them all.
    while dispatcher.report("zlib")?.is_shelved {
        for failed in dispatcher.report("zlib")?.failed {
            dispatcher.withdraw_builder(&failed.builder.id)?;
        }
        dispatcher.retry("zlib")?;
        count += run(&mut dispatcher)?;
    }

    assert_eq!(count, 3 + 998 * 4);
    let report = dispatcher.report("zlib")?;
    assert!(matches!(report.verdict, Verdict::Mismatch(Finding::Unexplained(_))));
    assert!(!report.is_settled);
    Ok(())
}
