# deadends
Finds the clicks in an online form after which a person can never finish, and the shortest way to
each. It's a library for a Rust test program, which keeps the form's logic. The library explores the
form breadth first, recognizes repeated states, and works backward from the proper endings.

Each state that it finds gets a verdict:

| Verdict | Meaning |
|-|-|
| `CanFinish` | It's an ending, or some clicks lead to one. |
| `Trap` | Everything reachable from it was explored, and none of that is an ending. |
| `Unknown` | No way to finish was found, but the budget ran out before every way was tried. |

A *stranding click* leads from a state that isn't a trap into one that is. All those with the same
action on the same screen are one *mistake*, wherever they lead.

## Try it
Build the crate, and run the demo, which checks a faulty housing form:

```sh
stet release deadends.stet --lib rust -o dist/rust
cargo run --manifest-path hosts/rust/Cargo.toml
```

Its report by mistake begins:

```text
failed: found 23 states

Mistake on home, by own (1 state):
  start on home
  1. rent -> rent
  2. enter 650 -> evidence
  3. upload -> check
  4. change home -> home
  5. own -> mortgage  (no way to finish from here on)
  saved before: "\u{1}\u{1}rent"
  saved after: "\u{0}\u{1}own"
```

The last two lines are the saved bytes on either side of the stranding click, in hex if they aren't
UTF-8. Here the first byte says that the document was dropped, and the second that the form still
won't ask for it again.

## Check your own form
First choose your sample actions, and bear in mind that **any ending counts as finishing.** Only you
know which endings are proper.
- **Leave actions that merely give up out of your samples,** such as `withdraw` or `cancel`. If one
  leads to an ending, everyone who can click it can finish. With such a link on `payment`, the form
  below would pass, though nobody who went back can ever pay.
- **A way to finish may lead to an ending that the person doesn't want.** In the mended demo form, 8
  of the 15 ways from states that aren't endings end on `not_eligible`, and following one can change
  an applicant's true answer. So read a way's clicks and its ending before you pass it on.

Then add `stet_deadends = { path = "dist/rust" }` to your dependencies, and implement `Form`:

```rust
use stet_deadends::{explore, stet::BoxError, Cause, Form, Outcome, State};

struct Permit;

fn on(screen: &str, saved: &[u8]) -> State {
    State { screen: screen.into(), saved: saved.into(), is_ending: screen == "done" }
}

impl Form for Permit {
    fn actions(&self, state: State) -> Result<Vec<String>, BoxError> {
        Ok(match state.screen.as_str() {
            "details" => vec!["continue".into()],
            _ => vec!["pay".into(), "back".into()],
        })
    }

    fn next(&self, state: State, action: String) -> Result<State, BoxError> {
        Ok(match action.as_str() {
            "continue" => on("payment", &state.saved),
            "back" => on("details", b"expired"), // The mistake: this is never cleared.
            _ if state.saved == b"expired" => state, // A refused action changes nothing.
            _ => on("done", b""),
        })
    }
}

fn main() -> Result<(), BoxError> {
    let screens = ["details", "payment", "done"].map(String::from);
    let found = explore(&on("details", b""), 10_000, &Permit)?;
    let report = found.report_by_mistake(&screens, &[], &Permit)?;
    println!("{report}");
    assert_eq!(report.outcome, Outcome::Failed); // Your own test would expect Passed.

    // To see which step is now refused, get the way to finish from just before the last click.
    let route = &report.mistakes[0].route;
    let before = route.clicks.iter().nth_back(1).map_or(&route.start, |click| &click.state);
    if let Some(way) = found.way_to_finish(before, &Permit)? {
        for click in &way.route.clicks {
            println!("{} -> {}", click.action, click.state.screen); // Prints "pay -> done".
        }
    }

    // Until a mistake can be mended, accept it, so that it doesn't hide the next one.
    let accepted = [Cause { screen: "payment".into(), action: "back".into() }];
    assert_eq!(found.report_by_mistake(&screens, &accepted, &Permit)?.outcome, Outcome::Passed);
    Ok(())
}
```

| Call | What it does |
|-|-|
| `explore(&start, budget, &form)` | Tries the actions of at most `budget` states, and returns an `Exploration`. |
| `.report_by_mistake(&screens, &accepted, &form)` | Gives the mistakes, each with the number of states that it's made from and the shortest route that ends with it. It also has the accepted entries that match nothing, the number of unknown states, the shortest route to the nearest of those (`unknown_route`), and the listed screens that weren't reached. |
| `.report(&screens, &form)` | Gives the traps and the unknown states by screen, with a shortest route to each screen's nearest, and the listed screens that weren't reached. Its outcome is `Passed`, `Failed` or, if the budget ran out with no trap found, `Inconclusive`. |
| `.verdict_of(&state)`, `.states_with(verdict)` | Look up single states. |
| `.route_to(&state, &form)` | Gives a shortest route to any state that was found. |
| `.way_to_finish(&state, &form)` | Gives a `Way`. Its `route` is the quickest by explored clicks from a state to any ending, and has no clicks if the state is one. Ties go to the action that the form listed first. Its `is_known_quickest` says that the whole form has no quicker way. The answer is `None` if the state is a trap, is unknown or wasn't found. |
| `replay(&route, &form)` | Makes a route's clicks again, and fails with `Diverged` if one goes differently or comes after an ending. |

The outcome of a report by mistake is the first of these that applies:
1. `Failed`, if a mistake isn't accepted.
2. `Inconclusive`, if a state is unknown.
3. `Failed`, if a listed screen wasn't reached or an accepted entry matches nothing.
4. `Passed`.

Things to know:
- **An accepted entry also accepts any later fault behind the same screen and action.** It matches
  by those two names alone, whichever states the click is made from and wherever it leads. Accepting
  changes no verdict, so people are still stranded there.
- **Keep an entry that's `Accepted but not found within the budget`.** The line reads that way
  whenever a state is unknown, since the search may just not have got as far as its mistake.
- **If the start is a trap,** that's the only mistake. Its `action` is `None`, and it can't be
  accepted.
- **A state has to hold all that decides what happens next,** and nothing that changes by itself,
  such as the time. A form that breaks this can pass when it shouldn't, or get a false trap. It's
  only noticed if a reported route doesn't replay, and a form that passes has no routes but those
  of its accepted mistakes.
- **Only your sample actions are tried.** If the way out of a state needs an answer that you didn't
  list, the state is reported as a trap.
- **If the report is inconclusive, start with the route under `Unknown`.** Its last step is marked
  `(no known way to finish)`. That isn't a mistake, can't be accepted and changes no outcome, and a
  larger budget may find a way on. But if the form counts something, such as refused payments, its
  states never repeat and no budget is enough, though that click may really strand a person.
- **If the budget ran out, a mistake's marked click may be too late.** There's no way to finish
  after it. But if the state before it is unknown, a larger budget may show that the person was
  stranded sooner. A mistake is *sure* if one of its clicks is made from a state that can finish,
  and it then counts only such clicks. Otherwise it's reported as a *possible* mistake.
- **A way to finish only has clicks that were explored.** It always leads to an ending, but if
  `is_known_quickest` is false, a larger budget may show a quicker way. That's when explored clicks
  lead from your state to one that the budget left open, in at least two fewer clicks than the way
  has. There's no way from just before a possible mistake, since that state is unknown. Each call
  looks outward from your state until it meets an ending, which takes about 0.1 s for a million
  states, and then replays the route.
- **Every state that's found stays in memory.** A million small ones take about 2 seconds and 300 MB
  in an optimized build. The budget counts the states that are tried, and each of those can find as
  many more as it has actions. Each different list of actions is kept too, so a million states
  that all have their own take about 500 MB.
- **Keep numbers and answers out of a screen's name,** and put them in `saved`. In the report by
  screen, each screen with a problem gets a whole route of its own, so a chain of 4,000 screens such
  as `row/1`, `row/2` and so on makes a report of 2.5 GB, and twice as many take four times that.
  The report by mistake has one route for each mistake, however many screens lie beyond it, and one
  to the nearest unknown state. A route of a million clicks takes about a second and 300 MB.
- The printed reports put a screen, an action or saved text in quotes, with Rust's escapes, if it
  could be misread: when it's empty, has a character that can't be seen, or has stray spaces or the
  report's own punctuation. That covers a line break, and every character that Unicode calls default
  ignorable, such as a zero-width space or U+FE0F. Accents and other marks that can be seen stay as
  they are. **Characters that merely look alike aren't told apart,** such as a Latin and a Cyrillic
  `a`, or `é` as one character and as two.
- An error from your `Form` ends the call, and comes back as the `cause` of a `CallError`.

## What's proved
A state is *open* if the search found it but had no budget left to try its actions. An ending is
never open. A *finding* is one entry in the report by screen, and its *turning point* is the place
that's marked on its route.

**For any form and any budget,** going only by the clicks that the search explored:
- A state is `Trap` exactly when everything reachable from it was explored and none of it is an
  ending. It's `CanFinish` exactly when it's an ending or explored clicks lead from it to one.
- An open state is `Unknown`, and nothing is unknown if no state is open.
- The search ends, and keeps to its budget. It spends none on an ending or twice on one state, and
  leaves a state open only when the budget is used up.
- The form is never asked about an ending, in a search or in a replay.
- Every click of a route is one that the form gave during the search, from the state before it.
- A screen with traps has exactly one finding for them, which has their number and a route to one of
  them. Its turning point is the first trap on that route. Shorter routes come first. The same goes
  for unknown states, which have a list of their own.
- A listed screen is reported as unreached exactly when no state that was found is on it.
- In the report by screen, a form fails exactly when a trap was found, or nothing is unknown and a
  listed screen is unreached. It's inconclusive exactly when something is unknown and no trap was
  found. Otherwise it passes.
- If the start is a trap, that's the only mistake. It's called sure, though it has no click, and
  what's said below about a mistake's clicks doesn't apply to it.
- Otherwise, every stranding click belongs to exactly one mistake, and there are no other mistakes.
- A mistake is sure exactly when one of its clicks is from a `CanFinish` state. It's accepted
  exactly when you listed its screen and action.
- A sure mistake counts the `CanFinish` states that it's made from, and a possible one counts the
  unknown ones. Its route goes to the nearest of those, and then makes the stranding click. Mistakes
  with shorter routes come first.
- The report by mistake lists exactly the accepted entries that match no mistake. It has the right
  number of unknown states, and its outcome follows the four rules above. With nothing accepted,
  both reports have the same outcome.
- The report by mistake has a route to an unknown state exactly when there is one. That's a shortest
  route, and no unknown state is nearer the start.
- A state has a way to finish exactly when it's `CanFinish`. So if nothing is unknown, a state that
  was found has one exactly when it isn't a trap.
- A way to finish begins at the state that you gave and ends at an ending. No way from there to any
  ending, by the clicks that were explored, is quicker.
- A way is said to be the quickest unless explored clicks lead from your state to an open one in at
  least two fewer clicks than the way has, and then it never is. So if nothing is unknown, every way
  is said to be.
- A call for either report or for a way to finish always ends, and never panics.

**For a form that behaves,** which means that it always gives the same answer to the same question,
during the search and after it. These are about the whole form, including the part that the budget
didn't reach:
- Every route replays, so the reports, `route_to` and `way_to_finish` never fail with `Diverged`.
- `replay` accepts a route of your own exactly when a person in its first state could take it. It
  doesn't check that anyone can get to that state.
- `route_to` gives a shortest way from the start. No state that a finding counts can be reached in
  fewer clicks than the finding's route has, and no unknown state in fewer than `unknown_route` has.
- A person really can take a way to finish. If it's said to be the quickest, there's no quicker one,
  whatever the budget. If nothing is unknown, every state that a person can get to and finish from
  has one.
- A person can get to every state that was found. They really can finish from a `CanFinish` state,
  and really can't from a trap.
- Nobody can finish after a mistake's route. If the mistake is sure, they could just before its last
  click. If nothing is unknown, every mistake is sure, and every click that really strands a person
  belongs to one.
- If the report by mistake passes, a person who hasn't yet made an accepted click can still finish.
  They may have to make one to do so, since the same action can be safe in one state and strand a
  person in another.
- If the report by screen passes, nobody can be stranded and every listed screen can be reached. If
  it fails, somebody can be stranded or a listed screen can't be reached.
- If nothing is unknown, every screen on which a person can be stranded has a finding, and they
  could still finish anywhere on its route before the turning point. The unreached screens are then
  exactly the listed ones that nobody can reach.

proved.stet has the claims about a search and its reports together, and logic.stet defines their
terms.

**Where the proofs stop:** "a person" only takes your sample actions, and stops at an ending.
Nothing proves that your form behaves. The proofs take it that its calls return and that memory
doesn't run out, and they don't cover the generated Rust that passes values in and out. A search may
panic if it finds some four billion states.

**Checked on every call:** a route is replayed through the form, click by click, before it's
returned. If it doesn't replay exactly, the call fails. Nothing else is checked again. So if the
form changes, search again: an old search can still pass, miss a quicker way, or say that there's no
way to finish.

**Only tested:**
- Which of several equally short routes or ways to finish is given, which of several equally near
  unknown states gets the route, the order of findings and of mistakes whose routes are equally
  short, and the order of `states_with`, of unreached screens and of entries that match nothing.
  These are compared with a plain model on a thousand random forms.
- That `states_with` lists a state once, and that an unreached screen or an entry that matches
  nothing is reported once if you list it twice.
- What a `Diverged` says about the click that went differently, and the reports' text. A thousand
  random reports by screen with awkward names are printed and read back, down to the marked click.
  The report by mistake prints its routes with the same code, and the rest is tested by examples.
  Its lines about what wasn't found are also checked on the random forms, and every default
  ignorable character is tried in a name.
- Calls from Rust, which test/hosts.sh runs: errors from the form, threads that share an
  `Exploration`, forms of a million states, a way to finish of 199,999 clicks, and that the report
  by mistake asks the form nothing about the 100,000 screens beyond a mistake. Times and memory were
  measured by hand.
