# deadends
Finds the screens of an online form from which a person can never finish, and the shortest way
there. It's a library for a Rust test program, which keeps the form's logic. The library explores
the form breadth first, recognizes repeated states, and works backward from the proper endings.

Each state that it finds gets a verdict:

| Verdict | Meaning |
|-|-|
| `CanFinish` | It's an ending, or some clicks lead to one. |
| `Trap` | Everything reachable from it was explored, and none of that is an ending. |
| `Unknown` | No way to finish was found, but the budget ran out before every way was tried. |

## Try it
Build the crate, and run the demo, which checks a housing form that has two mistakes in it:

```sh
stet release deadends.stet --lib rust -o dist/rust
cargo run --manifest-path hosts/rust/Cargo.toml
```

Its report begins:

```text
failed: found 23 states

Trap on mortgage (1 state):
  start on home
  1. rent -> rent
  2. enter 650 -> evidence
  3. upload -> check
  4. change home -> home
  5. own -> mortgage  (no way to finish from here on)
```

## Check your own form
Add `stet_deadends = { path = "dist/rust" }` to your dependencies, and implement `Form`:

```rust
use stet_deadends::{explore, stet::BoxError, Form, Outcome, State};

struct Permit;

fn on(screen: &str, saved: &[u8]) -> State {
    State { screen: screen.into(), saved: saved.into(), is_ending: screen == "done" }
}

impl Form for Permit {
    fn actions(&self, state: State) -> Result<Vec<String>, BoxError> {
        Ok(match state.screen.as_str() {
            "details" => vec!["continue".into()],
            _ => vec!["pay".into(), "back".into()],
        })
    }

    fn next(&self, state: State, action: String) -> Result<State, BoxError> {
        Ok(match action.as_str() {
            "continue" => on("payment", &state.saved),
            "back" => on("details", b"expired"), // The mistake: this is never cleared.
            _ if state.saved == b"expired" => state, // A refused action changes nothing.
            _ => on("done", b""),
        })
    }
}

fn main() -> Result<(), BoxError> {
    let screens = ["details", "payment", "done"].map(String::from);
    let report = explore(&on("details", b""), 10_000, &Permit)?.report(&screens, &Permit)?;
    println!("{report}");
    assert_eq!(report.outcome, Outcome::Failed); // Your own test would expect Passed.
    Ok(())
}
```

| Call | What it does |
|-|-|
| `explore(&start, budget, &form)` | Tries the actions of at most `budget` states, and returns an `Exploration`. |
| `.report(&screens, &form)` | Gives the traps and the unknown states by screen, with a shortest route to each screen's nearest, and the listed screens that weren't reached. Its outcome is `Passed`, `Failed` or, if the budget ran out with no trap found, `Inconclusive`. |
| `.verdict_of(&state)`, `.states_with(verdict)` | Look up single states. |
| `.route_to(&state, &form)` | Gives a shortest route to any state that was found. |
| `replay(&route, &form)` | Makes a route's clicks again, and fails with `Diverged` if one goes differently. |

- **A state has to hold all that decides what happens next,** and nothing that changes by itself,
  such as the time. A form that breaks this is only noticed if a reported route doesn't replay.
- **Only your sample actions are tried.** If the way out of a state needs an answer that you didn't
  list, the state is reported as a trap.
- **Every state that's found stays in memory.** A million small ones take about 2 seconds and 300 MB
  in an optimized build.
- An error from your `Form` ends the call, and comes back as its error's `cause`.

## What's proved
These are proved for any form and any budget, in terms of the answers that the form gave:
- A state is called a trap exactly when everything reachable from it was explored and none of it is
  an ending. It's said to be able to finish exactly when some clicks lead from it to an ending.
- A state that the budget left open is unknown. The search keeps to its budget, and leaves a state
  open only when that's used up.
- Every trapped or unknown state has a finding on its screen, whose route is no longer than any way
  to that state through the explored ones. Every finding's route ends in a state with its verdict.
- A listed screen is reported as unreached exactly when no state that was found is on it.
- A form passes exactly when every state can finish and every listed screen was reached. While any
  state is unknown, it fails only if it has a trap.

**Checked on every call:** a route is replayed through the form, click by click, before it's
returned. If it doesn't replay exactly, the call fails.

**Only tested:** that routes do replay on a form that behaves, that a route is still the shortest
when unexplored states are counted, the order of findings, their counts and turning points, and the
report's text. All but the text are compared with a plain model on a thousand random forms. The
Rust caller's tests, which test/hosts.sh runs, include forms of a million states.
