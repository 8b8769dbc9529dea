import ./helpers { named }

fn click(action: Str, screen: Str) -> Click { Click { action, state: named(screen) } }

test "states wait their turn in the order that they were found" {
  var chart = Chart.new(named("a"))
  expect chart.next_in_line() == named("a")
  chart.record([click("left", "b"), click("right", "c")])
  expect chart.next_in_line() == named("b")
  chart.record([click("on", "d")])
  expect chart.next_in_line() == named("c")
  chart.record([])
  expect chart.next_in_line() == named("d")
  chart.record([])
  expect chart.next_in_line() is none
}

test "a repeated state is recognized" {
  var chart = Chart.new(named("a"))
  chart.record([click("stay", "a"), click("yes", "b"), click("no", "b")])
  chart.record([click("back", "a")])
  expect chart.links == [[0, 1, 1], [0]]
  expect chart.next_in_line() is none
}

test "states that differ in any field are different" {
  others = [named("b"), State { ..named("a"), saved: [0] }, State { ..named("a"), is_ending: true }]
  var chart = Chart.new(named("a"))
  chart.record(others.map(state => Click { action: "go", state }))
  expect chart.links == [[1, 2, 3]]
}

test "the route to a state is the first of the shortest" {
  var chart = Chart.new(named("a"))
  chart.record([click("detour", "b"), click("direct", "c"), click("also direct", "c")])
  chart.record([click("on", "c")])
  chart.record([click("last", "d")])
  expect chart.route_to(0) == Route { start: named("a"), clicks: [] }
  expect chart.route_to(3).clicks == [click("direct", "c"), click("last", "d")]
}

test "the route through a link ends with it, even if its target has a shorter one" {
  var chart = Chart.new(named("a"))
  chart.record([click("detour", "b"), click("direct", "c")])
  chart.record([click("on", "c")])
  expect chart.route_through(Link { from: 1, at: 0 })
    == Route { start: named("a"), clicks: [click("detour", "b"), click("on", "c")] }
}

test "every link keeps its action, whether or not it found a new state" {
  var chart = Chart.new(named("a"))
  chart.record([click("on", "b"), click("back", "a")])
  chart.record([click("back", "a"), click("on", "c")])
  chart.record([click("on", "c"), click("back", "b")])
  actions = [0, 1, 2].map(from => [0, 1].map(at => copy chart.action_of(Link { from, at })))
  expect actions == [["on", "back"], ["back", "on"], ["on", "back"]]
  expect chart.menus.size == 2
}
