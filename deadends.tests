import ./form { Form }
import ./helpers { ArrowForm, actions_of, named, stranding_form }

test "going back can strand an applicant" with Form = stranding_form() {
  found = explore(named("home"), 100)
  expect found.states_with(:can_finish) == [named("home"), named("rent"), named("done")]
  expect found.states_with(:trap) == [named("home/again"), named("check")]
  expect found.states_with(:unknown) == []
  expect found.verdict_of(named("check")) == :trap
  expect found.verdict_of(named("elsewhere")) is none
}

test "a budget that's just enough settles every state" with Form = stranding_form() {
  expect explore(named("home"), 4).states_with(:unknown) == []
  expect Form.actions.calls.size == 4
}

test "a budget that's one short leaves the trap unknown" with Form = stranding_form() {
  found = explore(named("home"), 3)
  expect found.states_with(:trap) == []
  expect found.states_with(:unknown) == [named("home/again"), named("check")]
  expect Form.actions.calls.size == 3
}

test "a budget of nothing asks the form nothing" with Form = stranding_form() {
  expect explore(named("home"), 0).verdict_of(named("home")) == :unknown
  expect explore(named("done"), 0).verdict_of(named("done")) == :can_finish
  expect Form.actions never called
}

test "an ending that's still in line when the budget runs out is a way to finish"
    with Form = ArrowForm(["a on b", "a submit done"]) {
  found = explore(named("a"), 1)
  expect found.states_with(:can_finish) == [named("a"), named("done")]
  expect found.states_with(:unknown) == [named("b")]
}

test "nothing after an ending is explored" with Form = ArrowForm(["a on done", "done on survey"]) {
  expect explore(named("a"), 100).verdict_of(named("survey")) is none
}

test "there's a route to each state that was found" with Form = stranding_form() {
  found = explore(named("home"), 100)
  route = found.route_to(named("check")) else panic("it was found")
  expect route.start == named("home") and actions_of(route) == ["start", "back", "start"]
  expect found.route_to(named("home")) == Route { start: named("home"), clicks: [] }
  expect found.route_to(named("elsewhere")) is none
}

test "a route that doesn't replay is never returned" with Form = stranding_form() {
  found = explore(named("home"), 100)
  Form.next.answer_next(named("maintenance"))
  expect found.route_to(named("check")) fails Diverged { at: 0, .. }
}
