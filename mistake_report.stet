// The report by mistake and its text: the clicks that strand people, which the form's authors have
// to mend. build_mistake_report.stet makes it.

import ./form { Click, State }
import ./logic { Logic }
import ./names { shown }
import ./reports { Outcome, states }
import ./routes { Route }

// An action, and the screen that it's made on. A caller lists these to accept mistakes.
pub data Cause { screen: Text, action: Text }

// All the stranding clicks that have the same screen and action, wherever they lead. A stranding
// click leads from a state that isn't a trap into one that is.
pub data Mistake {
  screen: Text,
  // This is none if the start is a trap. The route then has no clicks, and no state is counted.
  action: Text?,
  // A person could still finish before one of the clicks, and only such clicks are counted.
  // Otherwise they're all made from unknown states, and the real mistake may come sooner.
  is_sure: Bool,
  // The caller listed its screen and action, so it doesn't fail the form.
  is_accepted: Bool,
  // How many states the counted clicks are made from.
  state_count: Size,
  // The shortest route that ends with a counted click.
  route: Route,
}

pub spec fn Mistake.has_cause(self, cause: Cause) -> Bool {
  @screen == cause.screen and @action == cause.action
}

// A person can take the route, and then can't finish. Its last click is the mistake's, and if the
// mistake is sure, they could still finish just before it.
pub spec fn Mistake.is_real(self, logic: Logic, start: State) -> Bool {
  before = @route.state_after(@route.clicks.size - 1)
  @route.start == start
    and @route.is_real(logic)
    and not logic.can_finish(@route.end())
    and before.screen == @screen
    and if @route.clicks.last() is some(last) {
      @action == last.action
        and logic.takes_at_least(start, before, @route.clicks.size - 1)
        and (not @is_sure or logic.can_finish(before))
    } else {
      @action is none
    }
}

// What a search found, by mistake.
pub data MistakeReport {
  // Here a problem is a mistake that isn't accepted. What's missing is a listed screen that wasn't
  // reached, or an accepted entry that matches nothing.
  outcome: Outcome,
  // How many different states were found.
  state_count: Size,
  // Those with shorter routes come first, whether or not they're accepted.
  mistakes: List<Mistake>,
  // The accepted entries that match no mistake. If any state is unknown, a larger budget may find
  // their mistakes.
  accepted_not_found: List<Cause>,
  // How many states are unknown. It's 0 exactly when every reachable state was explored.
  unknown_count: Size,
  // The shortest route to the nearest unknown state, or none if nothing is unknown. It's a place to
  // start looking, and isn't a mistake.
  unknown_route: Route?,
  // The listed screens that no state was on. If any state is unknown, a larger budget may reach
  // them.
  unreached_screens: List<Text>,
}

// One of the mistakes has the screen and action of this click.
pub spec fn MistakeReport.has_mistake(self, state: State, click: Click) -> Bool {
  any mistake in @mistakes {
    mistake.screen == state.screen and mistake.action == click.action
  }
}

MistakeReport is Shown {
  fn text(self) -> Text {
    var lines: List<Text> = [reports.first_line(@outcome, @state_count)]
    var accepted = List<Text>()
    for mistake in @mistakes {
      if mistake.is_accepted {
        accepted.push(mistake.heading())
      } else {
        lines.append(mistake.lines())
      }
    }

    is_complete = @unknown_count == 0
    not_found = @accepted_not_found.map(entry => not_found_line(entry, is_complete))
    if not accepted.is_empty() { lines.append([""] + accepted) }
    if not not_found.is_empty() { lines.append([""] + not_found) }
    if @unknown_count > 0 { lines.extend(["", "Unknown: {states(@unknown_count)}"]) }

    if @unknown_route is some(route) {
      lines.append(reports.route_lines(route, route.clicks.size, "no known way to finish"))
    }

    lines.append(reports.unreached_lines(@unreached_screens, is_complete))
    lines.join("\n")
  }
}

table title(is_accepted: Bool, is_sure: Bool) -> Str {
  false | true  => "Mistake"
  false | false => "Possible mistake"
  true  | true  => "Accepted mistake"
  true  | false => "Accepted possible mistake"
}

fn place(screen: Str, action: Str) -> Text { "on {shown(screen)}, by {shown(action)}" }

fn not_found_line(entry: Cause, is_complete: Bool) -> Text {
  caveat = if is_complete { "" } else { " within the budget:" }
  "Accepted but not found{caveat} {place(entry.screen, entry.action)}"
}

fn Mistake.heading(self) -> Text {
  action = @action else return "Mistake at the start"
  "{title(@is_accepted, @is_sure)} {place(@screen, action)} ({states(@state_count)})"
}

// Writes a heading, the route, and what its last click did to the saved bytes.
fn Mistake.lines(self) -> List<Text> {
  clicks = @route.clicks
  warning = "no way to finish from here on{if @is_sure { "" } else { ", and perhaps sooner" }}"
  var lines = ["", "{@heading()}:"] + reports.route_lines(@route, clicks.size, warning)
  if clicks.last() is some(last) {
    before = if clicks.size == 1 { @route.start } else { clicks[clicks.size - 2].state }
    lines.extend([saved_line("before", before.saved), saved_line("after", last.state.saved)])
  }

  lines
}

fn saved_line(when: Str, saved: [u8]) -> Text {
  if saved.utf8() is some(text) { return "  saved {when}: {shown(text)}" }
  "  saved {when} (hex): {saved.map(byte => Int(byte).hex(2)).join(" ")}"
}
