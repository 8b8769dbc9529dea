# deadends
This library finds the clicks in an online form after which a person can never finish, and the
shortest route to each. Your Rust test program keeps the form's logic. The library tries your sample
actions breadth first, recognizes repeated states, and works backward from the proper endings.

## Check a form
Build the crate, and add `stet_deadends = { path = "dist/rust" }` to your dependencies, with the
path as your project sees it.

```sh
stet release deadends.stet --lib rust -o dist/rust
```

Then implement `Form`, explore it, and ask for a report. The budget, which is 10,000 here, is the
most states whose actions are tried.

```rust
use stet_deadends::{explore, stet::BoxError, Cause, Form, Outcome, State};

struct Permit;

fn on(screen: &str, saved: &[u8]) -> State {
    State { screen: screen.into(), saved: saved.into(), is_ending: screen == "done" }
}

impl Form for Permit {
    fn actions(&self, state: State) -> Result<Vec<String>, BoxError> {
        Ok(match state.screen.as_str() {
            "details" => vec!["continue".into()],
            _ => vec!["pay".into(), "back".into()],
        })
    }

    fn next(&self, state: State, action: String) -> Result<State, BoxError> {
        Ok(match action.as_str() {
            "continue" => on("payment", &state.saved),
            "back" => on("details", b"expired"), // The mistake: this is never cleared.
            _ if state.saved == b"expired" => state, // A refused action changes nothing.
            _ => on("done", b""),
        })
    }
}

fn main() -> Result<(), BoxError> {
    let screens = ["details", "payment", "done"].map(String::from);
    let found = explore(&on("details", b""), 10_000, &Permit)?;
    let report = found.report_by_mistake(&screens, &[], &Permit)?;
    println!("{report}");
    assert_eq!(report.outcome, Outcome::Failed); // Your own test would expect Passed.

    // To see which step is now refused, get the way to finish from just before the last click.
    let route = &report.mistakes[0].route;
    let before = route.clicks.iter().nth_back(1).map_or(&route.start, |click| &click.state);
    if let Some(way) = found.way_to_finish(before, &Permit)? {
        for click in &way.route.clicks {
            println!("{} -> {}", click.action, click.state.screen); // Prints "pay -> done".
        }
    }

    // Until a mistake can be mended, accept it, so that it doesn't hide the next one.
    let accepted = [Cause { screen: "payment".into(), action: "back".into() }];
    assert_eq!(found.report_by_mistake(&screens, &accepted, &Permit)?.outcome, Outcome::Passed);
    Ok(())
}
```

The report says which click strands a person, and what it did to the saved bytes:

```text
failed: found 5 states

Mistake on payment, by back (1 state):
  start on details
  1. continue -> payment
  2. back -> details  (no way to finish from here on)
  saved before: ""
  saved after: expired
```

For a larger example, `cargo run --manifest-path hosts/rust/Cargo.toml` checks a faulty housing
form.

### Describe your form with care
**Leave actions that merely give up out of your samples,** such as `withdraw` or `cancel`. Any
ending counts as finishing, so with such a link on `payment` the form above would pass, though
nobody who went back can ever pay.

**Only your sample actions are tried.** If the way out of a state needs an answer that you didn't
list, the state is reported as a trap.

**A state has to hold all that decides what happens next,** and nothing that changes by itself, such
as the time. Otherwise a form can pass when it shouldn't, or get a false trap, and that's only
noticed if a route doesn't replay. A form that passes may have no route to replay.

## Read the answers
Each state that's found gets a verdict. It's `CanFinish` if it's an ending or some clicks lead to
one. It's a `Trap` if everything reachable from it was explored, and none of that is an ending.
Otherwise it's `Unknown`, because the budget ran out. A state is *open* if it isn't an ending and no
budget was left to try its actions.

A *stranding click* leads from a state that isn't a trap into one that is. All those with the same
screen and action are one *mistake*. `report_by_mistake` fails a form if a mistake isn't accepted.
Failing that, it's inconclusive if a state is unknown. If neither is so, the form passes, unless a
screen that you listed wasn't reached or an accepted entry matches nothing.

`report` groups the traps and the unknown states by screen instead, and accepts nothing.
`verdict_of`, `states_with` and `route_to` look up single states, and `replay` makes a route's
clicks again. An error from your `Form` ends any call, and comes back as the `cause` of a
`CallError`.

**An accepted entry also accepts any later fault behind the same screen and action,** and people are
still stranded there. Keep an entry that's `Accepted but not found within the budget`, since the
search may just not have got that far. If the start is a trap, that's the only mistake, and it can't
be accepted.

**If the report is inconclusive, start with the route under `Unknown`.** A larger budget may find a
way on. But if the form counts something, such as refused payments, its states never repeat and no
budget is enough, though that click may really strand a person.

**If the budget ran out, the marked click may be too late.** A mistake is *sure* if one of its
clicks is made from a state that can finish. Otherwise it's only *possible*, and a larger budget may
show that the person was stranded sooner.

**A way to finish may lead to an ending that the person doesn't want,** so read it before you pass
it on. In the mended housing form, 8 of the 15 ways end on `not_eligible`, and following one can
change an applicant's true answer. `way_to_finish` only uses clicks that were explored, so if
`is_known_quickest` is false, a larger budget may show a quicker way.

**Characters that merely look alike aren't told apart** in a printed report, such as a Latin and a
Cyrillic `a`, or `é` as one character and as two. Text that could be misread in other ways, as when
it has an invisible character, is quoted and escaped. If a report can't be printed, `{report}` gives
the error in angle brackets, and `report.text()` returns it as an error.

## Time and memory
Every state that's found stays in memory, and each one that's tried can find as many more as it has
actions. In an optimized build, a million small states take about 2 seconds and 300 MB, or 500 MB if
each has its own list of actions. Clicks take memory too: a million states with 21 actions each took
about 7 seconds and 700 MB. Finding a way to finish among a million states takes about 0.1 seconds,
and a route of a million clicks takes about a second and 300 MB.

**Keep numbers and answers out of a screen's name,** and put them in `saved`. In the report by
screen, each screen with a problem gets a whole route of its own. So a chain of 4,000 screens such
as `row/1` and `row/2` makes a report of 2.5 GB, and twice as many take four times that.

## What's proved
For any form and any budget, it's proved that the search ends, keeps to its budget and never asks
the form about an ending. The verdicts, the mistakes, the counts, the unreached screens and the
outcome of each report are exactly right for the clicks that were explored. Each route is made of
those clicks, and is a shortest one to what it reports. A state has a way to finish exactly when
it's `CanFinish`. A call for a report or a way to finish always ends, and never panics.

More is proved if the form *behaves*, which means that it always gives the same answer to the same
question. Then a person really can finish from a `CanFinish` state and really can't from a trap,
whatever the budget. Every route replays. The whole form has no shorter route to a state than
`route_to` gives, and no quicker way than one that's said to be the quickest. If nothing is unknown,
no trap or mistake is missed. If the report by screen passes, nobody can be stranded. If the report
by mistake passes, a person who hasn't yet made an accepted click can still finish, though they may
have to make one to do so.

Here a person only takes your sample actions, and stops at an ending. Nothing proves that your form
behaves. The proofs take it that its calls return and that memory doesn't run out, and they don't
cover the generated Rust. A search may panic if it finds some four billion states. The claims
themselves are on each exported function and in proved.stet.

One rule is checked on every call: a route is replayed through the form before it's returned, and
the call fails with `Diverged` if it goes differently. Nothing else is checked again, so **if the
form changes, search again.** An old search can still pass, miss a quicker way, or say that there's
no way to finish.

## What's only tested
The choice among equally short routes, the order of ties and of the other lists, and that states,
screens and entries are listed once each are only tested, mostly against a slow model on thousands
of random forms. So are the details of a `Diverged` and all of the printed text, by examples and by
reading random reports back. Calls from Rust are tested with errors from the form, threads that
share a search, and forms of a million states. Times and memory were measured by hand.

NOTES.md has the finer rules, such as how ties are broken.
