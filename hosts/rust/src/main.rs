//! Checks the faulty portal, and prints the report by mistake and then the one by screen.
use portal::{screens, start, Portal};
use stet_deadends::{explore, stet::BoxError};

fn main() -> Result<(), BoxError> {
    let form = Portal::Faulty;
    let found = explore(&start(), 10_000, &form)?;
    println!("{}", found.report_by_mistake(&screens(), &[], &form)?);
    println!("\n--- The same search, by screen ---\n");
    println!("{}", found.report(&screens(), &form)?);
    Ok(())
}
