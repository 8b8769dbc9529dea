// Reports by screen on small forms, as a caller gets them.

import ../deadends { explore }
import ../form { Form }
import ../helpers { ArrowForm, actions_of, named, stranding_form }
import ../routes { Diverged, Route }
import ../screen_report { Finding, Report }

test "a report has the shortest way to each screen with a trap" with Form = stranding_form() {
  summary = explore(named("home"), 100).report(["home", "rent", "check", "done"])
  expect summary.outcome == :failed and summary.state_count == 5
  expect summary.unknown == [] and summary.unreached_screens == []

  [first, second] = summary.traps else panic("two screens have traps")
  expect first.screen == "home" and actions_of(first.route) == ["start", "back"]
  expect second.screen == "check" and actions_of(second.route) == ["start", "back", "start"]
  expect first.turning_point == 2 and second.turning_point == 2
}

test "a screen's traps share a finding" with Form = ArrowForm(["a/1 on a/2", "a/2 on a/3"]) {
  route = Route { start: named("a/1"), clicks: [] }
  expect explore(named("a/1"), 100).report([]).traps
    == [Finding { screen: "a", state_count: 3, route, turning_point: 0 }]
}

test "an unreached screen fails a form" with Form = ArrowForm(["a on done", "lost on done"]) {
  found = explore(named("a"), 100)
  expect found.report(["a", "done"]).outcome == :passed

  summary = found.report(["lost", "a", "gone", "lost"])
  expect summary.outcome == :failed and summary.unreached_screens == ["lost", "gone"]
}

test "a short budget makes the report by screen inconclusive" with Form = stranding_form() {
  summary = explore(named("home"), 2).report(["check"])
  expect summary.outcome == :inconclusive and summary.traps == []
  expect summary.unknown.map(finding => finding.screen) == ["home"]
  expect summary.unreached_screens == ["check"]
}

test "a trap fails a form on any budget" with Form = ArrowForm(["a left b", "a right c"]) {
  summary = explore(named("a"), 2).report([])
  expect summary.outcome == :failed
  expect summary.traps.map(finding => finding.screen) == ["b"]
  expect summary.unknown.map(finding => finding.screen) == ["a", "c"]
}

test "a form that starts at an ending passes" with Form = ArrowForm(["done on a"]) {
  expect explore(named("done"), 0).report(["done"])
    == Report { outcome: :passed, state_count: 1, traps: [], unknown: [], unreached_screens: [] }
}

test "a finding counts a trap once, even if its action is listed twice"
    with Form = ArrowForm(["a on b", "a on b"]) {
  summary = explore(named("a"), 2).report([])
  expect summary.state_count == 2 and summary.unknown == []
  expect summary.traps.map(finding => (finding.screen, finding.state_count)) == [("a", 1), ("b", 1)]
}

test "a screen can have a trap, an unknown state and a way to finish"
    with Form = ArrowForm(["a/1 left a/2", "a/1 right a/3", "a/1 submit done"]) {
  summary = explore(named("a/1"), 2).report(["a"])
  ([trap], [unknown]) = (summary.traps, summary.unknown) else panic("there's one of each")
  expect trap.state_count == 1 and actions_of(trap.route) == ["left"]
  expect unknown.state_count == 1 and actions_of(unknown.route) == ["right"]
}

test "a larger budget may move the turning point back"
    with Form = ArrowForm(["a submit done", "a on b", "b left c", "b right d"]) {
  [early] = explore(named("a"), 3).report([]).traps else panic("only c is known to be a trap")
  expect early.screen == "c" and early.turning_point == 2

  [_, settled, _] = explore(named("a"), 4).report([]).traps else panic("b, c and d are traps")
  expect settled.route == early.route and settled.turning_point == 1
}

test "there's no report if a route doesn't replay" with Form = stranding_form() {
  found = explore(named("home"), 100)
  Form.actions.answer_next([])
  expect found.report([]) fails Diverged { at: 0, reached: none, .. }
}
