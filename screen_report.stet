// The report by screen and its text: where people are stranded. build_screen_report.stet makes it.

import ./form { State }
import ./logic { Logic }
import ./names { shown }
import ./reports { Outcome, states }
import ./routes { Route }

// The states on one screen that have the same verdict.
pub data Finding {
  screen: Text,
  // How many there are. The screen may have other states, with other verdicts.
  state_count: Size,
  // A shortest route to any of them.
  route: Route,
  // How many of the route's clicks it takes to first reach a state with this verdict. For a trap,
  // the last of those is the click that strands the person. But if the state before it is unknown,
  // a larger budget may show that they were stranded sooner.
  turning_point: Size,
} where turning_point <= route.clicks.size

// A person can take the route from the start to the finding's screen, and there's no shorter way to
// where it ends.
pub spec fn Finding.is_real(self, logic: Logic, start: State) -> Bool {
  @route.start == start
    and @route.is_real(logic)
    and @route.end().screen == @screen
    and logic.takes_at_least(start, @route.end(), @route.clicks.size)
}

// What a search found, by screen. Findings with shorter routes come first.
pub data Report {
  // Here a problem is a trap, and what's missing is a listed screen that wasn't reached.
  outcome: Outcome,
  // How many different states were found.
  state_count: Size,
  traps: List<Finding>,
  // This is empty exactly when every reachable state was explored.
  unknown: List<Finding>,
  // The listed screens that no state was on. If any state is unknown, a larger budget may reach
  // them.
  unreached_screens: List<Text>,
}

Report is Shown {
  fn text(self) -> Text {
    var lines: List<Text> = [reports.first_line(@outcome, @state_count)]
    for finding in @traps {
      lines.append(finding.lines("Trap", "no way to finish from here on"))
    }

    for finding in @unknown {
      lines.append(finding.lines("Unknown", "no known way to finish"))
    }

    lines.append(reports.unreached_lines(@unreached_screens, @unknown.is_empty()))
    lines.join("\n")
  }
}

// Writes a heading and the route, with `warning` beside the turning point.
fn Finding.lines(self, heading: Str, warning: Str) -> List<Text> {
  ["", "{heading} on {shown(@screen)} ({states(@state_count)}):"]
    + reports.route_lines(@route, @turning_point, warning)
}
