//! Forms with about a million states, to show that nothing recurses or takes quadratic time.
use stet_deadends::{explore, stet::BoxError, Form, Outcome, State};

fn on(screen: &str, saved: Vec<u8>) -> State {
    State {
        screen: screen.into(),
        saved,
        is_ending: screen == "done",
    }
}

/// Asks questions of yes or no, with a way back, and strands those who always said no.
struct Survey {
    questions: usize,
}

impl Form for Survey {
    fn actions(&self, state: State) -> Result<Vec<String>, BoxError> {
        let actions: &[&str] = match state.screen.as_str() {
            "question" => &["yes", "no", "back"],
            _ => &["submit"],
        };
        Ok(actions.iter().map(|action| action.to_string()).collect())
    }

    fn next(&self, state: State, action: String) -> Result<State, BoxError> {
        let mut answers = state.saved;
        match action.as_str() {
            "submit" if answers.contains(&1) => return Ok(on("done", vec![])),
            "submit" => {}
            "back" => _ = answers.pop(),
            answer => answers.push(u8::from(answer == "yes")),
        }
        Ok(on(
            if answers.len() < self.questions {
                "question"
            } else {
                "check"
            },
            answers,
        ))
    }
}

#[test]
fn one_trap_is_found_among_a_million_states() -> Result<(), BoxError> {
    let form = Survey { questions: 19 };
    let report = explore(&on("question", vec![]), u64::MAX, &form)?.report(&[], &form)?;
    assert_eq!(report.state_count, 1 << 20);
    assert_eq!(report.unknown, []);

    let [trap] = &report.traps[..] else {
        panic!("{report}")
    };
    assert_eq!(
        (
            trap.state_count,
            trap.route.clicks.len(),
            trap.turning_point
        ),
        (1, 19, 19)
    );
    assert!(trap.route.clicks.iter().all(|click| click.action == "no"));
    Ok(())
}

/// Adds one row after another, and strands a person at the limit.
struct Rows {
    limit: u32,
}

impl Form for Rows {
    fn actions(&self, state: State) -> Result<Vec<String>, BoxError> {
        Ok(if state.screen == "rows" {
            vec!["add".into(), "submit".into()]
        } else {
            vec![]
        })
    }

    fn next(&self, state: State, action: String) -> Result<State, BoxError> {
        if action == "submit" {
            return Ok(on("done", vec![]));
        }
        let rows = u32::from_le_bytes(state.saved[..].try_into()?) + 1;
        Ok(on(
            if rows < self.limit { "rows" } else { "full" },
            rows.to_le_bytes().into(),
        ))
    }
}

#[test]
fn a_trap_a_million_clicks_deep_needs_the_whole_budget() -> Result<(), BoxError> {
    let form = Rows { limit: 1_000_000 };
    let start = on("rows", vec![0; 4]);
    assert_eq!(
        explore(&start, 1_000_000, &form)?
            .report(&[], &form)?
            .outcome,
        Outcome::Inconclusive
    );

    let report = explore(&start, 1_000_001, &form)?.report(&[], &form)?;
    assert_eq!(report.outcome, Outcome::Failed);
    assert_eq!(report.traps[0].route.clicks.len(), 1_000_000);
    Ok(())
}
