//! A small coordinator. A function stands in for the connections to the volunteers.
use std::error::Error;
use stet_dispatcher::{Assignment, Builder, Dispatcher, Environment, Finding, Pair, Verdict};

// Runs the README's example as a test.
#[cfg(doctest)]
#[doc = include_str!("../../../README.md")]
struct Readme;

pub type Result<T> = std::result::Result<T, Box<dyn Error>>;

pub fn builder(id: &str, owner: &str, path: &str, locale: &str, date: &str) -> Builder {
    let environment = Environment {
        system: "linux-amd64".into(),
        path: path.into(),
        locale: locale.into(),
        date: date.into(),
    };
    Builder { id: id.into(), owner: owner.into(), environment }
}

/// Runs assignments until there are no more. `build` returns a fingerprint.
pub fn run(
    dispatcher: &mut Dispatcher,
    mut build: impl FnMut(&Assignment) -> Vec<u8>,
) -> Result<()> {
    loop {
        let assignments = dispatcher.dispatch()?;
        if assignments.is_empty() {
            return Ok(());
        }
        for assignment in &assignments {
            dispatcher.finish(&assignment.builder.id, assignment.id, &build(assignment))?;
        }
    }
}

pub fn describe(verdict: &Verdict) -> String {
    match verdict {
        Verdict::Pending { owners } => format!("pending, built by [{}]", owners.join(", ")),
        Verdict::Confirmed { owners, .. } => format!("confirmed by {}", owners.join(", ")),
        Verdict::Mismatch(Finding::Unrepeatable(pair)) => {
            format!("mismatch, unrepeatable {}", cite(pair))
        }
        Verdict::Mismatch(Finding::Unexplained(pair)) => {
            format!("mismatch, unexplained {}", cite(pair))
        }
        Verdict::Mismatch(Finding::Suspects(suspects)) => {
            let named: Vec<_> = suspects
                .iter()
                .map(|suspect| format!("{:?} {}", suspect.circumstance, cite(&suspect.evidence)))
                .collect();
            format!("mismatch, suspects: {}", named.join(", "))
        }
    }
}

fn cite(pair: &Pair) -> String {
    format!("(builds {} and {})", pair.first.assignment, pair.second.assignment)
}
