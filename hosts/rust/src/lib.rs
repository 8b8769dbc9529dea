//! An application for help with housing costs, as a portal's test program would hold it.
use stet_deadends::{stet::BoxError, Form, State};

/// Every screen that an applicant is meant to be able to see.
pub fn screens() -> Vec<String> {
    let screens = [
        "home",
        "rent",
        "mortgage",
        "landlord",
        "evidence",
        "check",
        "submitted",
        "not_eligible",
    ];
    screens.map(String::from).into()
}

#[derive(Clone, Copy, PartialEq)]
pub enum Portal {
    /// Has two faults, marked below. One strands people, and one leaves a screen unreached.
    Faulty,
    Mended,
}

#[derive(Default)]
struct Answers {
    /// "rent" or "own", or empty at first.
    home: String,
    has_document: bool,
    evidence_done: bool,
}

impl Answers {
    fn load(saved: &[u8]) -> Result<Answers, BoxError> {
        let [has_document, evidence_done, home @ ..] = saved else {
            return Err("the saved answers are cut short".into());
        };
        Ok(Answers {
            home: String::from_utf8(home.to_vec())?,
            has_document: *has_document == 1,
            evidence_done: *evidence_done == 1,
        })
    }

    fn on(&self, screen: &str) -> State {
        let flags = [u8::from(self.has_document), u8::from(self.evidence_done)];
        State {
            screen: screen.into(),
            saved: [&flags, self.home.as_bytes()].concat(),
            is_ending: matches!(screen, "submitted" | "not_eligible"),
        }
    }

    fn costs_screen(&self) -> &'static str {
        if self.home == "rent" {
            "rent"
        } else {
            "mortgage"
        }
    }

    fn screen_after_costs(&self) -> &'static str {
        if self.evidence_done {
            "check"
        } else {
            "evidence"
        }
    }
}

pub fn start() -> State {
    Answers::default().on("home")
}

impl Form for Portal {
    fn actions(&self, state: State) -> Result<Vec<String>, BoxError> {
        let actions: &[&str] = match state.screen.as_str() {
            "home" => &["rent", "own"],
            "rent" | "mortgage" => &["enter 650", "enter 0", "back"],
            "landlord" => &["enter name", "back"],
            "evidence" => &["upload", "back"],
            "check" => &["submit", "change home"],
            other => return Err(format!("there's no screen called {other}").into()),
        };
        Ok(actions.iter().map(|action| action.to_string()).collect())
    }

    fn next(&self, state: State, action: String) -> Result<State, BoxError> {
        let is_mended = *self == Portal::Mended;
        let mut answers = Answers::load(&state.saved)?;
        let screen = match (state.screen.as_str(), action.as_str()) {
            ("home", home) => {
                if answers.home != home {
                    answers.home = home.into();
                    answers.has_document = false;
                    // The first fault: the document is dropped, but is never asked for again.
                    if is_mended {
                        answers.evidence_done = false;
                    }
                }
                answers.costs_screen()
            }
            ("rent" | "mortgage", "back") | ("check", "change home") => "home",
            // Having no costs rules a person out, but once there is evidence of some, it is refused.
            ("rent" | "mortgage", "enter 0") if !answers.evidence_done => "not_eligible",
            ("rent" | "mortgage", "enter 0") => return Ok(state),
            // The second fault: nothing leads to the question about the landlord.
            ("rent", "enter 650") if is_mended => "landlord",
            ("rent" | "mortgage", "enter 650") | ("landlord", "enter name") => {
                answers.screen_after_costs()
            }
            ("landlord" | "evidence", "back") => answers.costs_screen(),
            ("evidence", "upload") => {
                answers.has_document = true;
                answers.evidence_done = true;
                "check"
            }
            ("check", "submit") if answers.has_document => "submitted",
            ("check", "submit") => return Ok(state),
            (screen, action) => return Err(format!("{screen} has no action {action}").into()),
        };
        Ok(answers.on(screen))
    }
}

/// Runs the README's example as a test.
#[cfg(doctest)]
#[doc = include_str!("../../../README.md")]
struct Readme;
