//! Forms with about a million states, to show that nothing recurses or takes quadratic time.
mod common;

use std::cell::Cell;

use common::on;
use stet_deadends::{explore, replay, stet::BoxError, Form, Outcome, State};

/// Asks questions of yes or no, with a way back, and strands those who always said no.
struct Survey {
    questions: usize,
}

impl Form for Survey {
    fn actions(&self, state: State) -> Result<Vec<String>, BoxError> {
        let actions: &[&str] = match state.screen.as_str() {
            "question" => &["yes", "no", "back"],
            _ => &["submit"],
        };
        Ok(actions.iter().map(|action| action.to_string()).collect())
    }

    fn next(&self, state: State, action: String) -> Result<State, BoxError> {
        let mut answers = state.saved;
        match action.as_str() {
            "submit" if answers.contains(&1) => return Ok(on("done", vec![])),
            "submit" => {}
            "back" => _ = answers.pop(),
            answer => answers.push(u8::from(answer == "yes")),
        }
        Ok(on(
            if answers.len() < self.questions {
                "question"
            } else {
                "check"
            },
            answers,
        ))
    }
}

#[test]
fn one_trap_is_found_among_a_million_states() -> Result<(), BoxError> {
    let form = Survey { questions: 19 };
    let report = explore(&on("question", vec![]), u64::MAX, &form)?.report(&[], &form)?;
    assert_eq!(report.state_count, 1 << 20);
    assert_eq!(report.unknown, []);

    let [trap] = &report.traps[..] else {
        panic!("{report}")
    };
    assert_eq!(
        (
            trap.state_count,
            trap.route.clicks.len(),
            trap.turning_point
        ),
        (1, 19, 19)
    );
    assert!(trap.route.clicks.iter().all(|click| click.action == "no"));
    Ok(())
}

/// Adds one row after another, and strands a person at the limit.
struct Rows {
    limit: u32,
}

impl Form for Rows {
    fn actions(&self, state: State) -> Result<Vec<String>, BoxError> {
        Ok(if state.screen == "rows" {
            vec!["add".into(), "submit".into()]
        } else {
            vec![]
        })
    }

    fn next(&self, state: State, action: String) -> Result<State, BoxError> {
        if action == "submit" {
            return Ok(on("done", vec![]));
        }
        let rows = u32::from_le_bytes(state.saved[..].try_into()?) + 1;
        Ok(on(
            if rows < self.limit { "rows" } else { "full" },
            rows.to_le_bytes(),
        ))
    }
}

#[test]
fn a_trap_a_million_clicks_deep_needs_the_whole_budget() -> Result<(), BoxError> {
    let form = Rows { limit: 1_000_000 };
    let start = on("rows", vec![0; 4]);
    let short = explore(&start, 1_000_000, &form)?;
    assert_eq!(short.report(&[], &form)?.outcome, Outcome::Inconclusive);
    let unknown_route = short.report_by_mistake(&[], &[], &form)?.unknown_route;
    assert_eq!(unknown_route.unwrap().clicks.len(), 1_000_000);

    let found = explore(&start, 1_000_001, &form)?;
    let report = found.report(&[], &form)?;
    assert_eq!(report.outcome, Outcome::Failed);
    assert_eq!(report.traps[0].route.clicks.len(), 1_000_000);

    let mistakes = found.report_by_mistake(&[], &[], &form)?.mistakes;
    assert_eq!(mistakes.len(), 1);
    assert_eq!(mistakes[0].route, report.traps[0].route);
    Ok(())
}

/// Strands a person at the first click, in a chain of 100,000 screens. It counts its calls.
#[derive(Default)]
struct Chain {
    calls: Cell<u32>,
}

impl Form for Chain {
    fn actions(&self, state: State) -> Result<Vec<String>, BoxError> {
        self.calls.set(self.calls.get() + 1);
        Ok(match state.screen.as_str() {
            "a" => vec!["send".into(), "add".into()],
            "row100000" => vec![],
            _ => vec!["add".into()],
        })
    }

    fn next(&self, state: State, action: String) -> Result<State, BoxError> {
        self.calls.set(self.calls.get() + 1);
        if action == "send" {
            return Ok(on("done", vec![]));
        }
        let row: u32 = state.screen.strip_prefix("row").map_or(Ok(0), str::parse)?;
        Ok(on(&format!("row{}", row + 1), vec![]))
    }
}

#[test]
fn the_screens_beyond_a_mistake_get_no_routes() -> Result<(), BoxError> {
    let form = Chain::default();
    let found = explore(&on("a", vec![]), 1_000_000, &form)?;
    form.calls.set(0);
    assert_eq!(
        found.report_by_mistake(&[], &[], &form)?.to_string(),
        r#"failed: found 100,002 states

Mistake on a, by add (1 state):
  start on a
  1. add -> row1  (no way to finish from here on)
  saved before: ""
  saved after: """#
    );
    assert_eq!(form.calls.get(), 2);
    Ok(())
}

#[test]
fn only_the_nearest_unknown_state_gets_a_route() -> Result<(), BoxError> {
    let form = Chain::default();
    let found = explore(&on("a", vec![]), 10_000, &form)?;
    form.calls.set(0);
    assert_eq!(
        found.report_by_mistake(&[], &[], &form)?.to_string(),
        "inconclusive: found 10,002 states

Unknown: 10,000 states
  start on a
  1. add -> row1  (no known way to finish)"
    );
    assert_eq!(form.calls.get(), 2);
    Ok(())
}

/// A line of rows, each with a way back to the one before, and a way to finish from the last.
struct Ledger {
    rows: u32,
}

fn row(number: u32) -> State {
    on("row", number.to_string())
}

fn number_of(row: State) -> Result<u32, BoxError> {
    Ok(String::from_utf8(row.saved)?.parse()?)
}

impl Form for Ledger {
    fn actions(&self, state: State) -> Result<Vec<String>, BoxError> {
        let actions: &[&str] = match number_of(state)? {
            1 => &["next"],
            number if number < self.rows => &["back", "next"],
            _ => &["back", "send"],
        };
        Ok(actions.iter().map(|action| action.to_string()).collect())
    }

    fn next(&self, state: State, action: String) -> Result<State, BoxError> {
        Ok(match action.as_str() {
            "back" => row(number_of(state)? - 1),
            "next" => row(number_of(state)? + 1),
            _ => on("done", vec![]),
        })
    }
}

#[test]
fn a_way_to_finish_can_be_very_long() -> Result<(), BoxError> {
    let form = Ledger { rows: 200_000 };
    let found = explore(&row(1), 1_000_000, &form)?;
    let route = found.way_to_finish(&row(2), &form)?.unwrap().route;
    assert_eq!((route.start, route.clicks.len()), (row(2), 199_999));

    let (last, others) = route.clicks.split_last().unwrap();
    assert!(others.iter().all(|click| click.action == "next"));
    assert_eq!(last.state, on("done", vec![]));
    Ok(())
}

#[test]
fn a_short_way_is_cheap_however_large_the_form() -> Result<(), BoxError> {
    let form = Ledger { rows: 200_000 };
    let found = explore(&row(1), 1_000_000, &form)?;
    for _ in 0..50_000 {
        let way = found.way_to_finish(&row(199_999), &form)?.unwrap();
        assert_eq!(way.route.clicks.len(), 2);
    }
    Ok(())
}

/// A line of rows that never ends, with a way to finish from the first.
struct EndlessLedger;

impl Form for EndlessLedger {
    fn actions(&self, state: State) -> Result<Vec<String>, BoxError> {
        let first = if state == row(1) { "send" } else { "back" };
        Ok(vec![first.into(), "next".into()])
    }

    fn next(&self, state: State, action: String) -> Result<State, BoxError> {
        Ledger { rows: u32::MAX }.next(state, action)
    }
}

#[test]
fn a_very_long_way_says_whether_it_is_known_to_be_the_quickest() -> Result<(), BoxError> {
    // Only row 200,001 is open.
    let found = explore(&row(1), 200_000, &EndlessLedger)?;
    for (number, is_known_quickest) in [(100_001, true), (100_002, false)] {
        let way = found.way_to_finish(&row(number), &EndlessLedger)?.unwrap();
        assert_eq!(way.route.clicks.len(), number as usize);
        assert_eq!(way.is_known_quickest, is_known_quickest);
        replay(&way.route, &EndlessLedger)?;
    }
    Ok(())
}
