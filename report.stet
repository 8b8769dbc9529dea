// What a search has to tell the form's authors.

import ./names { shown }
import ./routes { Route }

// The result of a search, in a word. A report by mistake leaves aside the traps that only accepted
// mistakes lead into, and treats an accepted entry that matches nothing as it does an unreached
// screen.
pub type Outcome =
  // Every reachable state was explored and can finish, and every listed screen was reached.
  | passed
  // There's a trap, or everything was explored and a listed screen wasn't reached.
  | failed
  // No trap was found, but the budget ran out.
  | inconclusive

// The states on one screen that have the same verdict.
pub data Finding {
  screen: Text,
  // How many there are. The screen may have other states, with other verdicts.
  state_count: Size,
  // A shortest route to any of them.
  route: Route,
  // How many of the route's clicks it takes to first reach a state with this verdict. For a trap,
  // the last of those is the click that strands the person. But if the state before it is unknown,
  // a larger budget may show that they were stranded sooner.
  turning_point: Size,
} where turning_point <= route.clicks.size

// The problems that a search found. Findings with shorter routes come first.
pub data Report {
  outcome: Outcome,
  // How many different states were found.
  state_count: Size,
  traps: List<Finding>,
  // This is empty exactly when every reachable state was explored.
  unknown: List<Finding>,
  // The listed screens that no state was on. If any state is unknown, a larger budget may reach
  // them.
  unreached_screens: List<Text>,
}

pub table outcome_for(has_trap: Bool, has_unknown: Bool, has_unreached: Bool) -> Outcome {
  true  | _     | _     => :failed
  false | true  | _     => :inconclusive
  false | false | true  => :failed
  false | false | false => :passed
}

Report is Shown {
  fn text(self) -> Text {
    var lines: List<Text> = [first_line(@outcome, @state_count)]
    for finding in @traps {
      lines.append(finding.lines("Trap", "no way to finish from here on"))
    }

    for finding in @unknown {
      lines.append(finding.lines("Unknown", "no known way to finish"))
    }

    lines.append(unreached_lines(@unreached_screens, @unknown.is_empty()))
    lines.join("\n")
  }
}

// Writes a heading and the route, with `warning` beside the turning point.
fn Finding.lines(self, heading: Str, warning: Str) -> List<Text> {
  ["", "{heading} on {shown(@screen)} ({states(@state_count)}):"]
    + route_lines(@route, @turning_point, warning)
}

pub fn states(count: Size) -> Text { count.with_noun("state", "states") }

pub fn first_line(outcome: Outcome, state_count: Size) -> Text {
  "{outcome}: found {states(state_count)}"
}

// Writes a route, with `warning` beside the step that this many clicks come to.
pub fn route_lines(route: Route, marked: Size, warning: Str) -> List<Text> {
  require marked <= route.clicks.size

  var steps: List<Text> = ["  start on {shown(route.start.screen)}"]
  for at, click in route.clicks {
    steps.push("  {at + 1}. {shown(click.action)} -> {shown(click.state.screen)}")
  }

  steps[marked].add("  ({warning})")
  steps
}

// Writes a blank line and the screens, or nothing if there are none.
pub fn unreached_lines(screens: [Text], is_complete: Bool) -> List<Text> {
  if screens.is_empty() { return [] }
  heading = if is_complete { "Never reached" } else { "Not reached within the budget" }
  ["", "{heading}: {screens.map(screen => shown(screen)).join(", ")}"]
}
