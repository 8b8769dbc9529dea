import ./form { Click }
import ./helpers { named }

fn finding(turning_point: Size) -> Finding {
  clicks = [Click { action: "back", state: named("a") }, Click { action: "on", state: named("b") }]
  Finding { screen: "b", state_count: 2, route: Route { start: named("s"), clicks }, turning_point }
}

fn clean() -> Report {
  Report { outcome: :passed, state_count: 1, traps: [], unknown: [], unreached_screens: [] }
}

expect "{clean()}" == "passed: found 1 state"

test "a trap's text marks the click that strands a person" {
  summary = Report {
    ..clean(),
    outcome: :failed,
    state_count: 5,
    traps: [finding(1)],
    unreached_screens: ["x", "y"],
  }

  expect "{summary}" == """
    failed: found 5 states

    Trap on b (2 states):
      start on s
      1. back -> a  (no way to finish from here on)
      2. on -> b

    Never reached: x, y
    """
}

test "the text doesn't say never when the budget ran out" {
  summary = Report {
    ..clean(),
    outcome: :inconclusive,
    state_count: 5,
    unknown: [finding(0)],
    unreached_screens: ["x"],
  }

  expect "{summary}" == """
    inconclusive: found 5 states

    Unknown on b (2 states):
      start on s  (no known way to finish)
      1. back -> a
      2. on -> b

    Not reached within the budget: x
    """
}

test "an answer of several lines is printed as one click" {
  typed = Click { action: "enter Mill House\n2. Stock\r", state: named("check") }
  route = Route { start: named("address"), clicks: [typed] }
  summary = Report {
    ..clean(),
    outcome: :failed,
    traps: [Finding { screen: "check", state_count: 1, route, turning_point: 1 }],
    unreached_screens: ["Name, address", "pay"],
  }

  expect "{summary}".lines() == [
    "failed: found 1 state",
    "",
    "Trap on check (1 state):",
    "  start on address",
    `  1. "enter Mill House\n2. Stock\r" -> check  (no way to finish from here on)`,
    "",
    `Never reached: "Name, address", pay`,
  ]
}
