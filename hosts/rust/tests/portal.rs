use portal::{start, Portal};
use stet_deadends::{explore, stet::BoxError, State, Verdict};

#[test]
fn the_faulty_portal_strands_people_on_four_screens() -> Result<(), BoxError> {
    let found = explore(&start(), 1_000, &Portal::Faulty)?;
    let mut screens: Vec<_> = found
        .states_with(Verdict::Trap)?
        .into_iter()
        .map(|state| state.screen)
        .collect();
    screens.sort();
    screens.dedup();
    assert_eq!(screens, ["check", "home", "mortgage", "rent"]);
    assert_eq!(found.verdict_of(&start())?, Some(Verdict::CanFinish));
    Ok(())
}

#[test]
fn everyone_can_finish_the_mended_portal() -> Result<(), BoxError> {
    let found = explore(&start(), u64::MAX, &Portal::Mended)?;
    assert_eq!(found.states_with(Verdict::Trap)?, []);
    assert_eq!(found.states_with(Verdict::Unknown)?, []);
    Ok(())
}

#[test]
fn an_error_in_the_form_comes_back_to_the_caller() {
    let damaged = State {
        saved: vec![],
        ..start()
    };
    let Err(error) = explore(&damaged, 1_000, &Portal::Mended) else {
        panic!("it should fail")
    };
    assert_eq!(
        error.cause.unwrap().to_string(),
        "the saved answers are cut short"
    );
}
