import ./helpers { named }

test saved_line {
  "after", [255, 0]             => "  saved after (hex): ff 00"
  "before", ['a', 0xc3]         => "  saved before (hex): 61 c3"
  "after", [0xc3, 0xa9]         => "  saved after: é"
  "after", [1, 0, 'o', 'k']     => `  saved after: "\u{1}\u{0}ok"`
  "after", ['a', ',', ' ', 'b'] => `  saved after: "a, b"`
}

fn clean() -> MistakeReport {
  MistakeReport {
    outcome: :passed,
    state_count: 1,
    mistakes: [],
    accepted_not_found: [],
    unknown_count: 0,
    unknown_route: none,
    unreached_screens: [],
  }
}

expect "{clean()}" == "passed: found 1 state"

test "names are quoted and numbers written as in the report by screen" {
  click = Click { action: "enter\n", state: State { ..named("b"), saved: [255, 0] } }
  mistake = Mistake {
    screen: "x, y",
    action: click.action,
    is_sure: true,
    is_accepted: false,
    state_count: 1200,
    route: Route { start: named("x, y/kept"), clicks: [click] },
  }

  summary = MistakeReport {
    ..clean(),
    outcome: :failed,
    state_count: 12_000,
    mistakes: [mistake, Mistake { ..mistake, action: "", is_accepted: true }],
    accepted_not_found: [Cause { screen: "", action: "a, by b" }],
    unknown_count: 10_000,
    unknown_route: mistake.route,
  }

  expect "{summary}".lines() == [
    "failed: found 12,000 states",
    "",
    `Mistake on "x, y", by "enter\n" (1,200 states):`,
    `  start on "x, y"`,
    `  1. "enter\n" -> b  (no way to finish from here on)`,
    "  saved before: kept",
    "  saved after (hex): ff 00",
    "",
    `Accepted mistake on "x, y", by "" (1,200 states)`,
    "",
    `Accepted but not found within the budget: on "", by "a, by b"`,
    "",
    "Unknown: 10,000 states",
    `  start on "x, y"`,
    `  1. "enter\n" -> b  (no known way to finish)`,
  ]
}

test "each mistake shows the bytes on either side of its own last click" {
  clicks = ["b/2", "c/3", "d/4"].map(name => Click { action: "on", state: named(name) })
  mistakes = [1, 2, 3].map(size => Mistake {
    screen: "s",
    action: "on",
    is_sure: true,
    is_accepted: false,
    state_count: 1,
    route: Route { start: named("a/1"), clicks: clicks[..size] },
  })

  lines = "{MistakeReport { ..clean(), mistakes }}".lines()
  expect lines.filter_map(line => line.strip_prefix("  saved "))
    == ["before: 1", "after: 2", "before: 2", "after: 3", "before: 3", "after: 4"]
  expect lines.count(line => line.is_empty()) == 3
}
