mod common;

use std::{cell::Cell, sync::Barrier, thread};

use common::on;
use portal::{screens, start, Portal};
use stet_deadends::{
    explore, replay, stet, stet::BoxError, Cause, Form, Outcome, Route, State, Verdict,
};

#[test]
fn the_faulty_portal_strands_people_on_four_screens() -> Result<(), BoxError> {
    let found = explore(&start(), 1_000, &Portal::Faulty)?;
    let mut screens: Vec<_> = found
        .states_with(Verdict::Trap)?
        .into_iter()
        .map(|state| state.screen)
        .collect();
    screens.sort();
    screens.dedup();
    assert_eq!(screens, ["check", "home", "mortgage", "rent"]);
    assert_eq!(found.verdict_of(&start())?, Some(Verdict::CanFinish));
    Ok(())
}

#[test]
fn everyone_can_finish_the_mended_portal() -> Result<(), BoxError> {
    let found = explore(&start(), u64::MAX, &Portal::Mended)?;
    assert_eq!(found.states_with(Verdict::Trap)?, []);
    assert_eq!(found.states_with(Verdict::Unknown)?, []);
    assert_eq!(
        found.report(&screens(), &Portal::Mended)?.outcome,
        Outcome::Passed
    );
    Ok(())
}

#[test]
fn an_error_in_the_form_comes_back_to_the_caller() {
    let damaged = State {
        saved: vec![],
        ..start()
    };
    let Err(error) = explore(&damaged, 1_000, &Portal::Mended) else {
        panic!("it should fail")
    };
    assert_eq!(
        error.cause.unwrap().to_string(),
        "the saved answers are cut short"
    );
}

#[test]
fn the_report_by_screen_shows_the_traps_and_the_unreached_screen() -> Result<(), BoxError> {
    let report = explore(&start(), 1_000, &Portal::Faulty)?.report(&screens(), &Portal::Faulty)?;
    assert_eq!(report.outcome, Outcome::Failed);
    assert_eq!(report.unreached_screens, ["landlord"]);

    let nearest = &report.traps[0];
    let actions: Vec<_> = nearest
        .route
        .clicks
        .iter()
        .map(|click| &click.action)
        .collect();
    assert_eq!(
        actions,
        ["rent", "enter 650", "upload", "change home", "own"]
    );
    assert_eq!(nearest.turning_point, 5);

    for trap in &report.traps {
        replay(&trap.route, &Portal::Faulty)?;
        assert!(matches!(
            replay(&trap.route, &Portal::Mended),
            Err(stet::Error::Failed(_))
        ));
    }
    Ok(())
}

#[test]
fn a_report_that_cannot_be_printed_gives_its_error() -> Result<(), BoxError> {
    let mut report = explore(&start(), 1_000, &Portal::Faulty)?.report(&[], &Portal::Faulty)?;
    // The route now stops short of its turning point.
    report.traps[0].route.clicks.clear();
    let error = report.text().unwrap_err();
    assert_eq!(report.to_string(), format!("<{error}>"));
    Ok(())
}

fn cause_on_home(action: &str) -> Cause {
    Cause {
        screen: "home".into(),
        action: action.into(),
    }
}

#[test]
fn the_report_by_mistake_shows_the_answer_that_was_dropped() -> Result<(), BoxError> {
    let form = Portal::Faulty;
    let found = explore(&start(), 1_000, &form)?;
    let report = found.report_by_mistake(&screens(), &[cause_on_home("rent")], &form)?;
    assert_eq!(
        report.to_string(),
        r#"failed: found 23 states

Mistake on home, by own (1 state):
  start on home
  1. rent -> rent
  2. enter 650 -> evidence
  3. upload -> check
  4. change home -> home
  5. own -> mortgage  (no way to finish from here on)
  saved before: "\u{1}\u{1}rent"
  saved after: "\u{0}\u{1}own"

Accepted mistake on home, by rent (1 state)

Never reached: landlord"#
    );

    for mistake in &report.mistakes {
        replay(&mistake.route, &form)?;
    }
    Ok(())
}

#[test]
fn the_way_to_finish_shows_the_step_that_a_mistake_gets_refused() -> Result<(), BoxError> {
    let form = Portal::Faulty;
    let found = explore(&start(), 1_000, &form)?;
    let report = found.report_by_mistake(&[], &[], &form)?;
    let [.., before, after] = &report.mistakes[0].route.clicks[..] else {
        panic!("{report}")
    };

    let way = found.way_to_finish(&before.state, &form)?.unwrap();
    let actions: Vec<_> = way.route.clicks.iter().map(|click| &click.action).collect();
    assert_eq!(way.route.start, before.state);
    assert!(way.is_known_quickest);
    assert_eq!(actions, ["rent", "enter 650", "submit"]);
    assert_eq!(found.way_to_finish(&after.state, &form)?, None);
    Ok(())
}

#[test]
fn a_way_to_finish_may_rule_an_applicant_out() -> Result<(), BoxError> {
    let form = Portal::Mended;
    let found = explore(&start(), 1_000, &form)?;
    let mut endings = vec![];
    for state in found.states_with(Verdict::CanFinish)? {
        let mut route = found.way_to_finish(&state, &form)?.unwrap().route;
        endings.extend(route.clicks.pop().map(|last| last.state.screen));
    }
    let ruled_out = endings.iter().filter(|screen| *screen == "not_eligible");
    assert_eq!((ruled_out.count(), endings.len()), (8, 15));
    Ok(())
}

#[test]
fn accepted_mistakes_pass_until_they_are_mended() -> Result<(), BoxError> {
    let accepted = [cause_on_home("rent"), cause_on_home("own")];
    let report = |form: Portal| -> Result<_, BoxError> {
        Ok(explore(&start(), 1_000, &form)?.report_by_mistake(&[], &accepted, &form)?)
    };
    assert_eq!(report(Portal::Faulty)?.outcome, Outcome::Passed);

    let mended = report(Portal::Mended)?;
    assert_eq!(mended.outcome, Outcome::Failed);
    assert_eq!(mended.accepted_not_found, accepted);
    Ok(())
}

#[test]
fn no_budget_passes_the_faulty_portal_or_fails_the_mended_one() -> Result<(), BoxError> {
    for budget in 0..50 {
        let outcome = |form: Portal| -> Result<Outcome, BoxError> {
            let found = explore(&start(), budget, &form)?;
            let outcome = found.report(&screens(), &form)?.outcome;
            let by_mistake = found.report_by_mistake(&screens(), &[], &form)?;
            assert_eq!(by_mistake.outcome, outcome);
            Ok(outcome)
        };
        assert_ne!(outcome(Portal::Faulty)?, Outcome::Passed);
        assert_ne!(outcome(Portal::Mended)?, Outcome::Failed);
    }
    Ok(())
}

/// Stamps each state with a count that it keeps to itself.
struct Stamping(Cell<u8>);

impl Form for Stamping {
    fn actions(&self, _: State) -> Result<Vec<String>, BoxError> {
        Ok(vec!["next".into()])
    }

    fn next(&self, _: State, _: String) -> Result<State, BoxError> {
        self.0.set(self.0.get() + 1);
        Ok(State {
            screen: "stamped".into(),
            saved: vec![self.0.get()],
            is_ending: false,
        })
    }
}

#[test]
fn a_form_with_hidden_state_gets_no_report() -> Result<(), BoxError> {
    let form = Stamping(Cell::new(0));
    let error = explore(&start(), 3, &form)?.report(&[], &form).unwrap_err();
    assert_eq!(
        error.to_string(),
        r#"a route didn't replay: click 1 led to a different state, on "stamped""#
    );
    Ok(())
}

/// Can't answer anything.
struct Down;

impl Form for Down {
    fn actions(&self, _: State) -> Result<Vec<String>, BoxError> {
        Err("the portal is down".into())
    }

    fn next(&self, _: State, _: String) -> Result<State, BoxError> {
        Err("the portal is down".into())
    }
}

#[test]
fn an_error_during_a_report_does_not_lose_the_search() -> Result<(), BoxError> {
    let found = explore(&start(), 1_000, &Portal::Faulty)?;
    let expected = found.report(&screens(), &Portal::Faulty)?;
    let Err(stet::Error::Call(error)) = found.report(&screens(), &Down) else {
        panic!("the form's error isn't a divergence")
    };
    assert_eq!(error.cause.unwrap().to_string(), "the portal is down");
    assert_eq!(found.report(&screens(), &Portal::Faulty)?, expected);
    Ok(())
}

#[test]
fn an_error_during_a_way_to_finish_does_not_lose_the_search() -> Result<(), BoxError> {
    let found = explore(&start(), 1_000, &Portal::Faulty)?;
    let Err(stet::Error::Call(error)) = found.way_to_finish(&start(), &Down) else {
        panic!("the form's error isn't a divergence")
    };
    assert_eq!(error.cause.unwrap().to_string(), "the portal is down");
    assert!(found.way_to_finish(&start(), &Portal::Faulty)?.is_some());
    Ok(())
}

/// Going back makes the payment expire, and then it's always refused.
struct Expiring;

impl Form for Expiring {
    fn actions(&self, state: State) -> Result<Vec<String>, BoxError> {
        Ok(match state.screen.as_str() {
            "details" => vec!["continue".into()],
            _ => vec!["pay".into(), "back".into()],
        })
    }

    fn next(&self, state: State, action: String) -> Result<State, BoxError> {
        Ok(match action.as_str() {
            "continue" => on("payment", state.saved),
            "back" => on("details", b"expired"),
            _ if state.saved == b"expired" => state,
            _ => on("done", b""),
        })
    }
}

#[test]
fn only_an_answer_that_has_clicks_needs_the_form() -> Result<(), BoxError> {
    let found = explore(&on("details", b""), 100, &Expiring)?;
    let stay_on = |screen| Route {
        start: on(screen, b""),
        clicks: vec![],
    };
    let route = found.route_to(&on("details", b""), &Down)?;
    assert_eq!(route, Some(stay_on("details")));
    let way = found.way_to_finish(&on("done", b""), &Down)?;
    assert_eq!(way.unwrap().route, stay_on("done"));
    let stranded = on("details", b"expired");
    assert_eq!(found.way_to_finish(&stranded, &Down)?, None);
    replay(&stay_on("elsewhere"), &Down)?;

    for error in [
        found.route_to(&on("payment", b""), &Down).unwrap_err(),
        found.report_by_mistake(&[], &[], &Down).unwrap_err(),
    ] {
        let stet::Error::Call(error) = error else {
            panic!("the form's error isn't a divergence")
        };
        assert_eq!(error.cause.unwrap().to_string(), "the portal is down");
    }
    Ok(())
}

#[test]
fn threads_that_share_a_search_each_replay_through_their_own_form() -> Result<(), BoxError> {
    let found = explore(&start(), 1_000, &Portal::Faulty)?;
    let expected = found.report(&screens(), &Portal::Faulty)?;
    let by_mistake = found.report_by_mistake(&screens(), &[], &Portal::Faulty)?;
    let before = &by_mistake.mistakes[0].route.clicks[3].state;
    let way = found.way_to_finish(before, &Portal::Faulty)?;
    let forms = [Portal::Faulty, Portal::Mended].repeat(2);
    let barrier = Barrier::new(forms.len());
    let check = |form: &Portal| {
        barrier.wait();
        for _ in 0..200 {
            let report = found.report(&screens(), form);
            match form {
                Portal::Faulty => assert_eq!(report.unwrap(), expected),
                Portal::Mended => assert!(matches!(report, Err(stet::Error::Failed(_)))),
            }

            let report = found.report_by_mistake(&screens(), &[], form);
            match form {
                Portal::Faulty => assert_eq!(report.unwrap(), by_mistake),
                Portal::Mended => assert!(matches!(report, Err(stet::Error::Failed(_)))),
            }

            let answer = found.way_to_finish(before, form);
            match form {
                Portal::Faulty => assert_eq!(answer.unwrap(), way),
                Portal::Mended => assert!(matches!(answer, Err(stet::Error::Failed(_)))),
            }
        }
    };
    thread::scope(|scope| {
        for form in &forms {
            scope.spawn(|| check(form));
        }
    });
    Ok(())
}
