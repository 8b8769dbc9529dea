//! Checks the faulty portal, and prints the report.
use portal::{screens, start, Portal};
use stet_deadends::{explore, stet::BoxError};

fn main() -> Result<(), BoxError> {
    let form = Portal::Faulty;
    let report = explore(&start(), 10_000, &form)?.report(&screens(), &form)?;
    println!("{report}");
    Ok(())
}
