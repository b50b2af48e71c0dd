use coordinator::{builder, run, Result};
use std::{sync::Mutex, thread};
use stet_dispatcher::{stet, Dispatcher, Refusal, Verdict};

fn with_zlib(required_owners: i64) -> Result<Dispatcher> {
    let mut dispatcher = Dispatcher::new()?;
    dispatcher.offer_builder(&builder("attic", "ann", "/a", "C", "monday"))?;
    dispatcher.offer_builder(&builder("laptop", "bo", "/b", "sv_SE", "friday"))?;
    dispatcher.add_package("zlib", required_owners)?;
    Ok(dispatcher)
}

#[test]
fn a_fingerprint_can_be_any_bytes() -> Result<()> {
    let mut dispatcher = with_zlib(2)?;
    run(&mut dispatcher, |_| vec![0, 255, 0])?;
    let owners = vec!["ann".into(), "bo".into()];
    assert_eq!(
        dispatcher.report("zlib")?.verdict,
        Verdict::Confirmed { fingerprint: vec![0, 255, 0], owners }
    );
    Ok(())
}

#[test]
fn a_refusal_arrives_as_its_own_type() -> Result<()> {
    let result = with_zlib(2)?.add_package("zlib", 2);
    assert!(
        matches!(result, Err(stet::Error::Failed(Refusal::PackageExists(name))) if name == "zlib")
    );
    Ok(())
}

#[test]
fn a_distrusted_owner_is_told_why_their_offer_is_refused() -> Result<()> {
    let mut dispatcher = with_zlib(2)?;
    dispatcher.distrust_owner("bo")?;
    let result = dispatcher.offer_builder(&builder("rack", "bo", "/c", "C", "monday"));
    let Err(stet::Error::Failed(refusal)) = result else { panic!("{result:?}") };
    assert_eq!(refusal, Refusal::DistrustedOwner("bo".into()));
    assert_eq!(refusal.to_string(), "owner bo is distrusted");
    Ok(())
}

#[test]
fn a_flood_of_fingerprints_is_refused() -> Result<()> {
    let mut dispatcher = with_zlib(2)?;
    dispatcher.dispatch()?;
    for number in 0..40_000_u32 {
        match dispatcher.finish("laptop", 1, &number.to_be_bytes()) {
            Err(stet::Error::Failed(Refusal::TooManyFingerprints { builder, assignment })) => {
                assert!(number >= 2 && builder == "laptop" && assignment == 1)
            }
            result => assert!(number < 2 && result.is_ok()),
        }
    }
    assert_eq!(dispatcher.report("zlib")?.builds.len(), 2);
    Ok(())
}

#[test]
fn bad_arguments_are_rejected_and_lose_nothing() -> Result<()> {
    let mut dispatcher = with_zlib(2)?;
    dispatcher.dispatch()?;
    let before = dispatcher.report("zlib")?;
    for result in [
        dispatcher.add_package("curl", 0),
        dispatcher.add_package("", 2),
        dispatcher.offer_builder(&builder("rack", "", "/c", "C", "monday")),
        dispatcher.finish("attic", 0, &[]),
        dispatcher.finish("attic", usize::MAX, b"x"),
    ] {
        assert!(matches!(result, Err(stet::Error::Call(_))));
    }
    assert_eq!(dispatcher.report("zlib")?, before);
    Ok(())
}

#[test]
fn an_empty_list_of_systems_is_rejected_and_leaves_the_name_free() -> Result<()> {
    let mut dispatcher = with_zlib(2)?;
    assert!(matches!(dispatcher.add_package_for("boot", 2, &[]), Err(stet::Error::Call(_))));
    dispatcher.add_package_for("boot", 2, &["arm64".into()])?;
    assert_eq!(dispatcher.report("boot")?.systems, Some(vec!["arm64".into()]));
    assert_eq!(dispatcher.report("zlib")?.systems, None);
    Ok(())
}

#[test]
fn threads_can_share_a_dispatcher() -> Result<()> {
    let mut dispatcher = Dispatcher::new()?;
    for number in 0..8 {
        dispatcher.offer_builder(&builder(
            &format!("b{number}"),
            &format!("o{number}"),
            "/a",
            "C",
            "monday",
        ))?;
    }
    for number in 0..200 {
        dispatcher.add_package(&format!("p{number}"), 3)?;
    }

    let shared = Mutex::new(dispatcher);
    thread::scope(|scope| {
        for _ in 0..4 {
            scope.spawn(|| loop {
                let assignments = shared.lock().unwrap().dispatch().unwrap();
                if assignments.is_empty() {
                    break;
                }
                for assignment in assignments {
                    thread::yield_now();
                    shared
                        .lock()
                        .unwrap()
                        .finish(&assignment.builder.id, assignment.id, b"x")
                        .unwrap();
                }
            });
        }
    });

    let dispatcher = shared.into_inner()?;
    for number in 0..200 {
        let report = dispatcher.report(&format!("p{number}"))?;
        assert!(matches!(report.verdict, Verdict::Confirmed { .. }) && report.builds.len() == 3);
    }
    Ok(())
}
