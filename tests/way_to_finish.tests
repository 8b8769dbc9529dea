// Ways to finish on small forms, as a caller gets them.

import ../deadends { Exploration }
import ../form { Click, Form }
import ../helpers { ArrowForm, actions_of, expiring_form, named }
import ../routes { Diverged, Route }

// Gives the actions of the way from a state.
fn way_from(found: Exploration, name: Str) -> Text? {
  way = try found.way_to_finish(named(name))
  actions_of(way.route).join(" ")
}

fn is_known_quickest(found: Exploration, name: Str) -> Bool? {
  found.way_to_finish(named(name))?.is_known_quickest
}

test "there's a way to finish until the mistake is made" with Form = expiring_form() {
  found = deadends.explore(named("details"), 100)
  expect way_from(found, "details") == "continue pay"
  expect way_from(found, "payment") == "pay"
  expect found.way_to_finish(named("done"))?.route == Route { start: named("done"), clicks: [] }
  expect way_from(found, "details/expired") is none
}

test "a state that wasn't found has no way, even if it's an ending" with Form = expiring_form() {
  found = deadends.explore(named("details"), 100)
  expect way_from(found, "payment/other") is none
  expect way_from(found, "done/other") is none
}

test "asking for a way to finish changes neither report" with Form = expiring_form() {
  found = deadends.explore(named("details"), 100)
  before = (found.report([]), found.report_by_mistake([], []))
  _ = way_from(found, each("details", "done", "details/expired", "payment/other"))
  expect (found.report([]), found.report_by_mistake([], [])) == before
}

fn detour(after_d: Str = "c") -> ArrowForm {
  ArrowForm(["a slow b", "a fast c", "b on d", "d on {after_d}", "c send done"])
}

test "the way is the quickest, and begins at the given state" with Form = detour() {
  found = deadends.explore(named("a"), 100)
  expect way_from(found, "a") == "fast send"
  expect found.way_to_finish(named("b"))?.route == Route {
    start: named("b"),
    clicks: [
      Click { action: "on", state: named("d") },
      Click { action: "on", state: named("c") },
      Click { action: "send", state: named("done") },
    ],
  }
}

test "the way may go back through earlier screens"
    with Form =
      ArrowForm(["a quit done", "a go b", "b on c", "b back a", "c on d", "d send done"]) {
  found = deadends.explore(named("a"), 100)
  expect way_from(found, "b") == "back quit"
  expect way_from(found, "c") == "on send"
}

test "a tie goes to the action that's listed first"
    with Form = ArrowForm([
      "a right r",
      "a left l",
      "l send done/1",
      "r post done/2",
      "r send done/1",
    ]) {
  found = deadends.explore(named("a"), 100)
  expect way_from(found, "a") == "right post"
  expect found.way_to_finish(named("a"))?.route.clicks.last()?.state == named("done/2")
}

test "a tie doesn't go to the state that the search found first"
    with Form = ArrowForm([
      "a one b",
      "a two c",
      "a three d",
      "b send done/1",
      "c send done/2",
      "d late c",
      "d early b",
    ]) {
  expect way_from(deadends.explore(named("a"), 100), "d") == "late send"
}

test "an unknown state has no way"
    with Form = ArrowForm(["a on b", "a send done", "b on c", "c send done"]) {
  found = deadends.explore(named("a"), 1)
  expect way_from(found, "a") == "send"
  expect way_from(found, "b") is none
  expect way_from(found, "done") == ""
}

test "a larger budget may show a quicker way"
    with Form = ArrowForm([
      "a left b",
      "a right c",
      "b send done",
      "c back a",
      "c on d",
      "d send done",
    ]) {
  expect way_from(deadends.explore(named("a"), 3), "c") == "back left send"
  expect Form.actions(state: named("d")) never called
  expect way_from(deadends.explore(named("a"), 4), "c") == "on send"
}

// From c, it takes three clicks to go back and quit. The arrows that are given lead on from e.
fn quit_or_go_on(onward: [Str]) -> ArrowForm {
  ArrowForm(["a quit done", "a go b", "b back a", "b on c", "c back b", "c on e"]).plus(onward)
}

test "a way isn't known to be the quickest while an open state may beat it"
    with Form = quit_or_go_on(["e send done"]) {
  short = deadends.explore(named("a"), 3)
  expect way_from(short, "c") == "back back quit" and is_known_quickest(short, "c") == false
  expect Form.actions(state: named("e")) never called

  enough = deadends.explore(named("a"), 4)
  expect way_from(enough, "c") == "on send" and is_known_quickest(enough, "c") == true
}

test "an open state that's too far away casts no doubt on a way"
    with Form = quit_or_go_on(["e send done"]) {
  found = deadends.explore(named("a"), 3)
  expect way_from(found, "b") == "back quit" and is_known_quickest(found, "b") == true
  expect way_from(found, "a") == "quit" and is_known_quickest(found, "a") == true
  expect way_from(found, "done") == "" and is_known_quickest(found, "done") == true
  expect way_from(found, "e") is none
}

test "an open state that could only tie casts no doubt on a way"
    with Form = quit_or_go_on(["e on f", "f send done"]) {
  near = deadends.explore(named("a"), 3)
  expect way_from(near, "c") == "back back quit" and is_known_quickest(near, "c") == false

  far = deadends.explore(named("a"), 4)
  expect way_from(far, "c") == "back back quit" and is_known_quickest(far, "c") == true
}

test "a way that doesn't replay is never returned" with Form = detour() {
  found = deadends.explore(named("a"), 100)
  with Form = detour("a") {
    _ = way_from(found, "b") catch e {
      expect e.route.start == named("b") and e.at == 1 and e.reached == named("a")
      expect "{e}" == `a route didn't replay: click 2 led to a different state, on "a"`
      return
    }
  }

  panic("the call should have failed")
}

test "a way whose action is no longer offered is never returned" with Form = detour() {
  found = deadends.explore(named("a"), 100)
  Form.actions.answer_next(["slow"])
  expect way_from(found, "a") fails Diverged { at: 0, reached: none, .. }
}
