// What the report by screen and the report by mistake share: an outcome, and some of their text.

import ./names { shown }
import ./routes { Route }

// The result of a report, in a word. Each report's `outcome` says what it counts as a problem, and
// as missing.
pub type Outcome =
  // Every reachable state was explored, there's no problem, and nothing is missing.
  | passed
  // There's a problem, or every reachable state was explored and something is missing.
  | failed
  // No problem was found, but the budget ran out.
  | inconclusive

// A problem is there whatever the budget, but a larger budget may find what's missing.
pub table outcome_for(has_problem: Bool, has_unknown: Bool, has_missing: Bool) -> Outcome {
  true  | _     | _     => :failed
  false | true  | _     => :inconclusive
  false | false | true  => :failed
  false | false | false => :passed
}

pub fn states(count: Size) -> Text { count.with_noun("state", "states") }

pub fn first_line(outcome: Outcome, state_count: Size) -> Text {
  "{outcome}: found {states(state_count)}"
}

// Writes a route, with `warning` beside the step that this many clicks come to.
pub fn route_lines(route: Route, marked: Size, warning: Str) -> List<Text> {
  require marked <= route.clicks.size

  var steps: List<Text> = ["  start on {shown(route.start.screen)}"]
  for at, click in route.clicks {
    steps.push("  {at + 1}. {shown(click.action)} -> {shown(click.state.screen)}")
  }

  steps[marked].add("  ({warning})")
  steps
}

// Writes a blank line and the screens, or nothing if there are none.
pub fn unreached_lines(screens: [Text], is_complete: Bool) -> List<Text> {
  if screens.is_empty() { return [] }
  heading = if is_complete { "Never reached" } else { "Not reached within the budget" }
  ["", "{heading}: {screens.map(screen => shown(screen)).join(", ")}"]
}
