//! Checks that a call's time grows no faster than a package's results, in long investigations.
use coordinator::{builder, Result};
use std::time::{Duration, Instant};
use stet_dispatcher::{Assignment, Dispatcher, Fixed, Purpose};

/// Returns a fingerprint, or none for a failure.
type Volunteer = fn(&Assignment) -> Option<String>;

const VOLUNTEERS: [(&str, Volunteer); 5] = [
    ("the path leaks", |given| Some(given.builder.environment.path.clone())),
    ("the date leaks", |given| Some(given.builder.environment.date.clone())),
    ("the machine leaks", |given| Some(given.builder.id.clone())),
    ("nobody can vary the date", |given| stuck_at(Purpose::VaryDate, given)),
    ("nobody can repeat a build", |given| stuck_at(Purpose::Repeat, given)),
];

/// One builder differs, and then fails at everything. The others all fail at this step.
fn stuck_at(step: Purpose, given: &Assignment) -> Option<String> {
    if given.builder.id == "0001" {
        (given.purpose == Purpose::Independent).then(|| "odd".into())
    } else {
        (given.purpose != step).then(|| "usual".into())
    }
}

/// Has all the owners build one package and investigate it. Then returns the best of several times
/// for a result, a dispatch and a report, so that a busy machine doesn't matter.
fn time_calls(owners: i64, volunteer: Volunteer, fixed: &Fixed) -> Result<Duration> {
    let mut dispatcher = Dispatcher::new()?;
    for number in 0..owners {
        let name = format!("{number:04}");
        dispatcher.offer_fixed_builder(&builder(&name, &name, &name, &name, &name), fixed)?;
    }
    dispatcher.add_package("zlib", owners)?;

    loop {
        let assignments = dispatcher.dispatch()?;
        if assignments.is_empty() {
            if !dispatcher.report("zlib")?.is_shelved {
                break;
            }
            dispatcher.retry("zlib")?; // Every builder should get its turn.
        }
        for given in assignments {
            match volunteer(&given) {
                Some(output) => {
                    dispatcher.finish(&given.builder.id, given.id, output.as_bytes())?
                }
                None => dispatcher.fail_build(&given.builder.id, given.id)?,
            }
        }
    }

    let first = dispatcher.report("zlib")?.builds.remove(0);
    let mut best = Duration::MAX;
    for _ in 0..30 {
        let start = Instant::now();
        dispatcher.finish(&first.builder.id, first.assignment, &first.fingerprint)?;
        dispatcher.dispatch()?;
        dispatcher.report("zlib")?;
        best = best.min(start.elapsed());
    }
    Ok(best)
}

#[test]
fn sixteen_times_the_results_take_about_sixteen_times_as_long() -> Result<()> {
    let mut too_slow = Vec::new();
    for (name, volunteer) in VOLUNTEERS {
        for date in [false, true] {
            let fixed = Fixed { date, ..Fixed::with_defaults() };
            let time = |owners| time_calls(owners, volunteer, &fixed);
            let ratio = time(192)?.div_duration_f64(time(12)?);

            // Comparing every result with every other would make it nearer 256.
            if ratio > 64.0 {
                too_slow.push(format!("{name}, with {fixed:?}: {ratio:.0} times"));
            }
        }
    }
    assert!(too_slow.is_empty(), "{too_slow:?}");
    Ok(())
}
