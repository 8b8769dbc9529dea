// How the reports, the routes and the ways to finish of one search go together.

import ../deadends
import ../form { Form, State }
import ../helpers { ArrowForm, actions_of, named }

test "of two unknown states that are equally near, both reports put the same one first"
    with Form = ArrowForm([
      "a quit stuck",
      "a right r",
      "a left l",
      "a send done",
      "r on r/2",
      "l on l/2",
    ]) {
  found = deadends.explore(named("a"), 2)
  expect "{found.report_by_mistake(["help", "l"], [])}" == """
    failed: found 5 states

    Mistake on a, by quit (1 state):
      start on a
      1. quit -> stuck  (no way to finish from here on)
      saved before: ""
      saved after: ""

    Unknown: 2 states
      start on a
      1. right -> r  (no known way to finish)

    Not reached within the budget: help
    """

  expect "{found.report(["help", "l"])}" == """
    failed: found 5 states

    Trap on stuck (1 state):
      start on a
      1. quit -> stuck  (no way to finish from here on)

    Unknown on r (1 state):
      start on a
      1. right -> r  (no known way to finish)

    Unknown on l (1 state):
      start on a
      1. left -> l  (no known way to finish)

    Not reached within the budget: help
    """
}

test "exploring the last open state settles both a mistake and the quickest way"
    with Form =
      ArrowForm(["a send done", "a go b", "b back a", "b on c", "c back b", "c drop stuck"]) {
  short = deadends.explore(named("a"), 3)
  unsure = short.report_by_mistake([], [])
  expect unsure.outcome == :inconclusive and unsure.mistakes == [] and unsure.unknown_count == 1
  route = unsure.unknown_route else panic("a state is unknown")
  expect actions_of(route) == ["go", "on", "drop"]
  way = short.way_to_finish(named("c")) else panic("a person can go back")
  expect actions_of(way.route) == ["back", "back", "send"]
  expect not way.is_known_quickest

  enough = deadends.explore(named("a"), 4)
  settled = enough.report_by_mistake([], [])
  [mistake] = settled.mistakes else panic("only one click strands a person")
  expect mistake.is_sure and mistake.screen == "c" and mistake.action == "drop"
  expect mistake.route == route and settled.unknown_route is none
  same = enough.way_to_finish(named("c")) else panic("a person can still go back")
  expect same.route == way.route and same.is_known_quickest
}

// Both actions lead to the same screen with nothing saved, but only one of them is an ending.
type DraftForm {}

DraftForm is Form {
  fn actions(self, state: State) -> List<Text> {
    if state.screen == "a" { ["draft", "send"] } else { [] }
  }

  fn next(self, _state: State, action: Str) -> State {
    State { ..named("end"), is_ending: action == "send" }
  }
}

test "both reports tell an ending from a trap that's otherwise the same" with Form = DraftForm {} {
  found = deadends.explore(named("a"), 100)
  by_screen = found.report([])
  expect by_screen.state_count == 3 and by_screen.unknown == []
  expect by_screen.traps.map(finding => (finding.screen, finding.state_count)) == [("end", 1)]

  [mistake] = found.report_by_mistake([], []).mistakes else panic("only one click strands a person")
  expect mistake.screen == "a" and mistake.action == "draft"
}
