import ./helpers { ArrowForm, named }

fn recorded() -> Route {
  Route {
    start: named("a"),
    clicks: [
      Click { action: "on", state: named("b") },
      Click { action: "on", state: named("c/1") },
    ],
  }
}

test "a route replays on the form that it came from" with Form = ArrowForm(["a on b", "b on c/1"]) {
  expect replay(recorded()) succeeds
}

test "a route diverges if it comes to the same screen with other answers"
    with Form = ArrowForm(["a on b", "b on c/2"]) {
  expect replay(recorded()) fails Diverged { at: 1, reached: some(State { screen: "c", .. }), .. }
}

test "a route that strays and comes back diverges" with Form = ArrowForm(["a on x", "x on c/1"]) {
  expect replay(recorded()) fails Diverged { at: 0, reached: some(State { screen: "x", .. }), .. }
}

test "a replay doesn't try an action that isn't offered"
    with Form = ArrowForm(["a on b", "b back a"]) {
  expect replay(recorded()) fails Diverged { at: 1, reached: none, .. }
  expect Form.next.calls.size == 1
}

test "a divergence has the whole route" with Form = ArrowForm([each("a on x", "a off b")]) {
  replay(recorded()) catch diverged {
    expect diverged.route == recorded()
    return
  }

  panic("the first click goes differently")
}

test "a route can't go on past an ending" with Form = ArrowForm(["a on done", "done on survey"]) {
  clicks = ["done", "survey"].map(name => Click { action: "on", state: named(name) })
  route = Route { start: named("a"), clicks }
  expect replay(route) fails Diverged { at: 1, reached: none, .. }
  expect Form.actions.calls.map(call => call.args.state) == [named("a")]
}

test "a divergence's message counts clicks from 1" {
  refused = Diverged { route: recorded(), at: 1, reached: none }
  strayed = Diverged { ..refused, reached: named("x") }
  expect "{refused}" == "a route didn't replay: click 2 isn't offered"
  expect "{strayed}" == `a route didn't replay: click 2 led to a different state, on "x"`
}
