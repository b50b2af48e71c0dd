//! Has three pretend volunteers rebuild a few packages, and prints the verdicts.
use coordinator::{builder, describe, run, Result};
use stet_dispatcher::{Assignment, Dispatcher};

const PACKAGES: [&str; 4] = ["zlib", "embeds-path", "sorts-and-stamps", "racy"];

fn pretend_build(assignment: &Assignment) -> Vec<u8> {
    let environment = &assignment.builder.environment;
    let leaked = match assignment.package.as_str() {
        "embeds-path" => environment.path.clone(),
        "sorts-and-stamps" => format!("{} {}", environment.locale, environment.date),
        "racy" => assignment.id.to_string(),
        _ => String::new(),
    };
    format!("{} {leaked}", assignment.package).into_bytes()
}

fn main() -> Result<()> {
    let mut dispatcher = Dispatcher::new()?;
    dispatcher.offer_builder(&builder("attic", "ann", "/build", "C", "2027-01-01"))?;
    dispatcher.offer_builder(&builder("cellar", "ann", "/build", "C", "2027-01-01"))?;
    dispatcher.offer_builder(&builder("laptop", "bo", "/home/bo", "sv_SE", "2027-01-05"))?;
    dispatcher.offer_builder(&builder("rack", "cy", "/build", "C", "2027-01-01"))?;
    for package in PACKAGES {
        dispatcher.add_package(package, 3)?;
    }

    run(&mut dispatcher, pretend_build)?;

    for package in PACKAGES {
        println!("{package}: {}", describe(&dispatcher.report(package)?.verdict));
    }
    Ok(())
}
