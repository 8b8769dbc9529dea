// Reports by mistake on small forms, as a caller gets them.

import ../deadends
import ../form { Form, State }
import ../helpers { ArrowForm, actions_of, expiring_form, named }
import ../mistake_report { Cause, Mistake, MistakeReport }
import ../routes { Diverged, Route }

// Every form here starts at "a".
fn report_on(budget: u64 = 100, screens: [Text] = [], accepted: [Cause] = []) -> MistakeReport {
  deadends.explore(named("a"), budget).report_by_mistake(screens, accepted)
}

fn cause(screen: Str, action: Str) -> Cause { Cause { screen, action } }

// Gives each mistake's screen, action and count, whether it's sure, and its route's actions.
fn outline(summary: MistakeReport) -> List<Text> {
  summary.mistakes.map(mistake => {
    kind = if mistake.is_sure { "sure" } else { "possible" }
    actions = actions_of(mistake.route).join(" ")
    "{mistake.screen} {mistake.action else "-"}: {mistake.state_count} {kind}, by {actions}"
  })
}

fn two_ways_in() -> ArrowForm {
  ArrowForm(["a go b", "a skip stuck", "b quit stuck", "b send done"])
}

test "two ways into one trap are two mistakes" with Form = two_ways_in() {
  summary = report_on()
  expect outline(summary) == ["a skip: 1 sure, by skip", "b quit: 1 sure, by go quit"]
  expect summary.outcome == :failed and summary.state_count == 4 and summary.unknown_count == 0
}

test "one action on one screen is one mistake, wherever it leads"
    with Form = ArrowForm([
      "a one b/1",
      "a two b/2",
      "a three b/3",
      "b/1 next done",
      "b/2 next c/2",
      "b/2 help done",
      "b/3 next d/3",
      "b/3 help done",
    ]) {
  expect outline(report_on()) == ["b next: 2 sure, by two next"]
  expect "{report_on()}".lines()[2] == "Mistake on b, by next (2 states):"
}

test "a state that lists an action twice counts once"
    with Form = ArrowForm(["a quit stuck", "a skip stuck", "a quit stuck", "a send done"]) {
  expect outline(report_on()) == ["a quit: 1 sure, by quit", "a skip: 1 sure, by skip"]
}

test "a mistake counts each state once, however its states order and repeat their actions"
    with Form = ArrowForm([
      "a one b/1",
      "a two b/2",
      "b/1 drop x",
      "b/1 skip x",
      "b/1 drop x",
      "b/1 send done",
      "b/2 skip y",
      "b/2 drop y",
      "b/2 skip y",
      "b/2 send done",
      "x on y",
    ]) {
  expect outline(report_on()) == ["b drop: 2 sure, by one drop", "b skip: 2 sure, by one skip"]
}

fn long_way_down() -> ArrowForm {
  ArrowForm(["a left b", "a right done", "b drop stuck", "b on c", "c on d"])
}

test "a larger budget may show that the real mistake came sooner" with Form = long_way_down() {
  expect outline(report_on(3)) == ["b drop: 1 possible, by left drop"]
  expect report_on(3).unknown_count == 2 and report_on(3).outcome == :failed
  expect outline(report_on(100)) == ["a left: 1 sure, by left"]
}

test "a sure mistake counts only its sure clicks"
    with Form = ArrowForm([
      "a x p/1",
      "a y p/2",
      "p/1 drop stuck",
      "p/1 on far",
      "p/2 drop stuck",
      "p/2 send done",
      "far on done",
    ]) {
  expect outline(report_on(4)) == ["p drop: 1 sure, by y drop"] and report_on(4).unknown_count == 2
  expect outline(report_on(100)) == ["p drop: 2 sure, by x drop"]
}

test "a click that isn't counted doesn't move its mistake up"
    with Form = ArrowForm([
      "a x p/1",
      "a y q",
      "a z p/2",
      "p/1 drop stuck",
      "p/1 on far",
      "q quit stuck",
      "q on far",
      "p/2 drop stuck",
      "p/2 send done",
    ]) {
  expect outline(report_on(5)) == ["q quit: 1 possible, by y quit", "p drop: 1 sure, by z drop"]
}

test "a start that's a trap is the only mistake, and can't be accepted"
    with Form = ArrowForm(["a go b"]) {
  route = Route { start: named("a"), clicks: [] }
  summary = report_on(accepted: [cause("a", "go"), cause("a", "")])
  expect summary.mistakes == [
    Mistake { screen: "a", action: none, is_sure: true, is_accepted: false, state_count: 0, route },
  ]
  expect summary.outcome == :failed
    and summary.accepted_not_found == [cause("a", "go"), cause("a", "")]
}

test "with no mistake, the budget and the screens decide" with Form = ArrowForm(["a send done"]) {
  expect report_on(screens: ["a", "done"]).outcome == :passed
  expect report_on(0, ["done"]).outcome == :inconclusive

  summary = report_on(screens: ["lost", "a", "gone", "lost"])
  expect summary.outcome == :failed and summary.unreached_screens == ["lost", "gone"]
}

test "there's no report if a mistake's last click doesn't replay" with Form = two_ways_in() {
  found = deadends.explore(named("a"), 100)
  with Form = ArrowForm(["a go b", "a skip stuck", "b quit a", "b send done"]) {
    expect found.report_by_mistake([], []) fails Diverged { at: 1, .. }
    expect found.report_by_mistake([], [cause("b", "quit")]) fails Diverged { at: 1, .. }
  }
}

test "a form passes once all its mistakes are accepted" with Form = two_ways_in() {
  found = deadends.explore(named("a"), 100)
  expect found.report_by_mistake([], [cause("a", "skip")]).outcome == :failed

  summary = found.report_by_mistake([], [cause("b", "quit"), cause("a", "skip")])
  expect summary.outcome == :passed and summary.mistakes.all(mistake => mistake.is_accepted)
  expect outline(summary) == outline(report_on())
  expect found.verdict_of(named("stuck")) == :trap
}

test "an entry that matches nothing fails a form" with Form = two_ways_in() {
  stale = each(
    cause("a", "go"),
    cause("a", "quit"),
    cause("A", "skip"),
    cause("a", "skip "),
    cause("skip", "a"),
  )
  summary = report_on(accepted: [
    cause("z", "z"),
    cause("a", "skip"),
    stale,
    cause("b", "quit"),
    cause("z", "z"),
  ])
  expect summary.outcome == :failed and summary.accepted_not_found == [cause("z", "z"), stale]
  expect report_on(accepted: [cause("a", "skip"), cause("b", "quit"), stale]).outcome == :failed
}

test "a short budget makes the report by mistake inconclusive, whatever is accepted"
    with Form = long_way_down() {
  expect report_on(3, accepted: [cause("b", "drop")]).outcome == :inconclusive
  expect report_on(3, ["d"], [cause("b", "drop"), cause("a", "left")]).outcome == :inconclusive
  expect report_on(100, accepted: [cause("b", "drop")]).outcome == :failed
}

test "the text shows which answer went stale" with Form = expiring_form() {
  expect "{deadends.explore(named("details"), 100).report_by_mistake([], [])}" == """
    failed: found 5 states

    Mistake on payment, by back (1 state):
      start on details
      1. continue -> payment
      2. back -> details  (no way to finish from here on)
      saved before: ""
      saved after: expired
    """
}

test "a form passes if people can give up, so the samples should leave that out" {
  with Form = expiring_form().plus(["payment withdraw done/w", "payment/expired withdraw done/w"]) {
    found = deadends.explore(named("details"), 100)
    expect found.report_by_mistake([], []).outcome == :passed
    expect found.report([]).outcome == :passed
  }

  with Form = expiring_form() {
    summary = deadends.explore(named("details"), 100).report_by_mistake([], [])
    expect summary.outcome == :failed
    expect outline(summary) == ["payment back: 1 sure, by continue back"]
  }
}

test "an accepted mistake takes one line" with Form = two_ways_in() {
  expect "{report_on(accepted: [cause("b", "quit"), cause("a", "skip")])}" == """
    passed: found 4 states

    Accepted mistake on a, by skip (1 state)
    Accepted mistake on b, by quit (1 state)
    """
}

test "mistakes that aren't accepted are printed first" with Form = two_ways_in() {
  expect "{report_on(100, ["help"], [cause("a", "go"), cause("a", "skip"), cause("a", "go")])}"
    == """
      failed: found 4 states

      Mistake on b, by quit (1 state):
        start on a
        1. go -> b
        2. quit -> stuck  (no way to finish from here on)
        saved before: ""
        saved after: ""

      Accepted mistake on a, by skip (1 state)

      Accepted but not found on a, by go

      Never reached: help
      """
}

test "the text says when a mistake is only possible" with Form = long_way_down() {
  expect "{report_on(3)}" == """
    failed: found 5 states

    Possible mistake on b, by drop (1 state):
      start on a
      1. left -> b
      2. drop -> stuck  (no way to finish from here on, and perhaps sooner)
      saved before: ""
      saved after: ""

    Unknown: 2 states
      start on a
      1. left -> b  (no known way to finish)
    """

  expect "{report_on(3, ["d"], [cause("a", "left"), cause("b", "drop"), cause("c", "on")])}" == """
    inconclusive: found 5 states

    Accepted possible mistake on b, by drop (1 state)

    Accepted but not found within the budget: on a, by left
    Accepted but not found within the budget: on c, by on

    Unknown: 2 states
      start on a
      1. left -> b  (no known way to finish)

    Not reached within the budget: d
    """
}

test "a mistake at the start has no saved bytes to show" with Form = ArrowForm(["a go b"]) {
  expect "{report_on(accepted: [cause("a", "go")])}" == """
    failed: found 2 states

    Mistake at the start:
      start on a  (no way to finish from here on)

    Accepted but not found on a, by go
    """
}

test "a form that starts at an ending has no mistake to accept"
    with Form = ArrowForm(["done on a"]) {
  found = deadends.explore(named("done"), 0)
  expect "{found.report_by_mistake([], [])}" == "passed: found 1 state"
  expect "{found.report_by_mistake([], [cause("done", "on")])}" == """
    failed: found 1 state

    Accepted but not found on done, by on
    """
}

// After going back, every payment is refused and counted, so no budget is enough.
type CountingForm {}

CountingForm is Form {
  fn actions(self, state: State) -> List<Text> {
    if state.screen == "details" { ["continue"] } else { ["pay", "back"] }
  }

  fn next(self, state: State, action: Str) -> State {
    if action == "continue" { return State { ..state, screen: "payment" } }
    refused =
      state.saved.to_int() else return named(if action == "pay" { "done" } else { "details/0" })
    named(if action == "pay" { "payment/{refused + 1}" } else { "details/{refused}" })
  }
}

test "the text says where the unknown states begin" with Form = CountingForm {} {
  expect "{deadends.explore(named("details"), 100).report_by_mistake([], [])}" == """
    inconclusive: found 104 states

    Unknown: 101 states
      start on details
      1. continue -> payment
      2. back -> details  (no known way to finish)
    """
}

test "the text marks the start if that is the nearest unknown state" with Form = CountingForm {} {
  expect "{deadends.explore(named("details"), 0).report_by_mistake([], [])}" == """
    inconclusive: found 1 state

    Unknown: 1 state
      start on details  (no known way to finish)
    """
}

test "there's no report if the route to an unknown state doesn't replay"
    with Form = CountingForm {} {
  found = deadends.explore(named("details"), 100)
  Form.next.answer_next(named("maintenance"))
  expect found.report_by_mistake([], []) fails Diverged { at: 0, .. }
}

test "an accepted mistake doesn't look mended when the budget ran out"
    with Form = ArrowForm(["a go b", "a send done", "b drop stuck", "b send done"]) {
  expect "{report_on(1, accepted: [cause("b", "drop")])}" == """
    inconclusive: found 3 states

    Accepted but not found within the budget: on b, by drop

    Unknown: 1 state
      start on a
      1. go -> b  (no known way to finish)
    """

  summary = report_on(100, accepted: [cause("b", "drop"), cause("a", "go")])
  expect summary.outcome == :failed and summary.unknown_route is none
  expect "{summary}".lines().last() == "Accepted but not found on a, by go"
}

test "saved text that differs by an invisible character prints differently" {
  (saved, printed) =
    each(("yes\u{fe0f}", `"yes\u{fe0f}"`), ("\u{3164}", `"\u{3164}"`), ("e\u{301}", "e\u{301}"))

  with Form = ArrowForm(["a/yes send done", "a/yes edit stuck/{saved}"]) {
    lines = "{deadends.explore(named("a/yes"), 100).report_by_mistake([], [])}".lines()
    expect lines.last_items(2) == ["  saved before: yes", "  saved after: {printed}"]
  }
}

test "both reports escape an invisible character in an action or a screen"
    with Form = ArrowForm(["a/yes send done", "a/yes edit\u{e0100} stuck\u{34f}"]) {
  found = deadends.explore(named("a/yes"), 100)
  step = `  1. "edit\u{e0100}" -> "stuck\u{34f}"  (no way to finish from here on)`
  expect "{found.report([])}".lines().has(step)

  lines = "{found.report_by_mistake([], [])}".lines()
  expect lines.has(`Mistake on a, by "edit\u{e0100}" (1 state):`) and lines.has(step)
}
