//! Two examples that README.md points to.
use coordinator::Result;
use stet_dispatcher::{Builder, Circumstance, Dispatcher, Environment, Fixed, Verdict};

#[test]
fn builders_that_cannot_do_everything() -> Result<()> {
    let mut dispatcher = Dispatcher::new()?;
    for (id, owner, system, date) in [
        ("pi", "cy", "arm64", "2027-01-07"),
        ("attic", "ann", "amd64", "2027-01-07"),
        ("laptop", "bo", "amd64", "2027-01-08"),
    ] {
        let environment = Environment {
            system: system.into(),
            path: format!("/home/{owner}"),
            locale: "C".into(),
            date: date.into(),
        };
        let builder = Builder { id: id.into(), owner: owner.into(), environment };

        // None of them can fake a date.
        let fixed = Fixed { path: false, locale: false, date: true };
        dispatcher.offer_fixed_builder(&builder, &fixed)?;
    }
    dispatcher.add_package_for("zlib", 2, &["amd64".into(), "riscv".into()])?; // So not for pi.

    loop {
        let assignments = dispatcher.dispatch()?;
        if assignments.is_empty() {
            break;
        }
        for given in assignments {
            // This build leaks its date.
            let fingerprint = given.builder.environment.date.as_bytes();
            dispatcher.finish(&given.builder.id, given.id, fingerprint)?;
        }
    }

    // The path made no difference, so look for a volunteer who can set the date.
    let report = dispatcher.report("zlib")?;
    assert_eq!(report.systems, Some(vec!["amd64".into(), "riscv".into()]));
    assert_eq!(report.gaps, [Circumstance::Date]);
    assert!(!report.is_settled);
    Ok(())
}

#[test]
fn distrusting_an_owner() -> Result<()> {
    let mut dispatcher = Dispatcher::new()?;
    for (id, owner) in [("attic", "ann"), ("laptop", "bo"), ("desk", "cy")] {
        let environment = Environment {
            system: "amd64".into(),
            path: "/build".into(),
            locale: "C".into(),
            date: "2027-01-07".into(),
        };
        dispatcher.offer_builder(&Builder { id: id.into(), owner: owner.into(), environment })?;
    }
    dispatcher.add_package("zlib", 2)?;
    for given in dispatcher.dispatch()? {
        dispatcher.finish(&given.builder.id, given.id, b"A")?; // ann and bo confirm it.
    }

    // bo's key was stolen. Take down what's returned, until it's confirmed again.
    assert_eq!(dispatcher.distrust_owner("bo")?, ["zlib"]);
    assert_eq!(dispatcher.report("zlib")?.verdict, Verdict::Pending { owners: vec!["ann".into()] });
    assert_eq!(dispatcher.dispatch()?[0].builder.owner, "cy");
    Ok(())
}
