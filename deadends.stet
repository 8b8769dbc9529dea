// Finds the states of an online form from which a person can never finish.

part build_mistake_report, build_screen_report, proofs/build_mistake_report, proofs/deadends

import ./chart { Chart, Link, stand_for }
import ./form { Click, Form, State }
import ./logic { Logic, form_follows }
import ./mistake_report { Cause, Mistake, MistakeReport }
import ./reach { reaches, reaches_in }
import ./reports
import ./routes { Diverged, Route }
import ./screen_report { Finding, Report }
import ./verdicts { Verdict }
import ./ways { Way }

// The states that a search found, with a verdict for each.
pub type Exploration { chart: Chart, verdicts: List<Verdict> }
  claim verdicts.are_right(
    @verdicts,
    @chart.links,
    @chart.states.keys().map(state => state.is_ending),
  )
  // A state that the budget left open is unknown.
  claim every id in @chart.links.size..@verdicts.size {
    @chart.states.key_at(id).is_ending or @verdicts[id] == :unknown
  }
  // And nothing is unknown unless the search stopped short.
  claim @verdicts.has(:unknown) == (@chart.links.size < @chart.states.size)

// Explores a form breadth first. `budget` is the most states whose actions are tried. Endings cost
// nothing, since their actions never are.
export fn explore(start: State, budget: u64) -> Exploration {
  spec states = result.chart.states.keys()
  spec links = result.chart.links
  claim states[0] == start

  // The links that the verdicts rest on are just what the form answered.
  claim every id in 0..links.size {
    if states[id].is_ending {
      links[id].size == 0
    } else {
      any form.clicks_from(state) returned clicks {
        state == states[id] and stand_for(links[id], clicks, states)
      }
    }
  }

  // And so are the clicks that routes are made of.
  claim every id, answer in result.chart.answers {
    if states[id].is_ending {
      answer.size == 0
    } else {
      any form.clicks_from(state) returned clicks { state == states[id] and clicks == answer }
    }
  }

  // So if the form behaves, what's proved about its chart is true of the form itself.
  claim every logic: Logic {
    if form_follows(logic) { result.is_of(logic) }
  }

  // It keeps to the budget, and only leaves a state open when that's used up.
  claim form.clicks_from.calls.size <= budget
  claim links.size == states.size or form.clicks_from.calls.size == budget

  // None of it is spent on an ending, or twice on one state, and the form is asked nothing else.
  claim form.clicks_from.calls.size == states[..links.size].count(state => not state.is_ending)
  claim never uses Form except [form.clicks_from]

  // So it ends even on a form that has no limit to its states.
  claim terminates

  var chart = Chart.new(start), budget_left = budget
  while chart.next_in_line() is some(state) {
    invariant chart.states.key_at(0) == start
    invariant every logic: Logic {
      if form_follows(logic) { chart.matches(logic) }
    }

    invariant form.clicks_from.calls.size
      == chart.states.keys()[..chart.links.size].count(each => not each.is_ending)

    // The prover can do without this, but takes five times as long.
    invariant every id, answer in chart.answers {
      if chart.states.key_at(id).is_ending {
        answer.size == 0
      } else {
        any form.clicks_from(asked) returned clicks {
          asked == chart.states.key_at(id) and clicks == answer
        }
      }
    }

    decreases (budget_left, chart.states.size - chart.links.size)

    if state.is_ending {
      chart.record([])
    } else if budget_left > 0 {
      budget_left -= 1
      chart.record(form.clicks_from(state))
    } else {
      break
    }
  }

  with_verdicts(chart)
}

// Judges a chart once its search has stopped, which it never does at an ending.
fn with_verdicts(take chart: Chart) -> Exploration {
  proved require chart.links.size == chart.states.size
    or not chart.states.key_at(chart.links.size).is_ending
  claim terminates
  claim identical(result.chart, chart)

  is_ending = chart.states.map(state => state.is_ending)
  judged = verdicts.judge(chart.links, is_ending)
  prove if chart.links.size < chart.states.size { judged[chart.links.size] == :unknown }
  Exploration { verdicts: judged, chart }
}

// The search was of a form with this logic.
pub spec fn Exploration.is_of(self, logic: Logic) -> Bool { @chart.matches(logic) }

pub spec fn Exploration.start(self) -> State { @chart.states.key_at(0) }

pub spec fn Exploration.has_found(self, state: State) -> Bool { @chart.states.has(state) }

// The budget left no state open.
pub spec fn Exploration.is_complete(self) -> Bool { @chart.links.size == @chart.states.size }

// The route leads from the start to this state by clicks that the search saw, in as few as can be.
spec fn Exploration.is_shortest_to(self, route: Route, id: Size) -> Bool {
  id < @chart.states.size
    and route.start == @chart.states.key_at(0)
    and route.end() == @chart.states.key_at(id)
    and @chart.has_route(route)
    and every fewer in 0..route.clicks.size { not reaches_in(@chart.links, 0, id, fewer) }
}

// The search found the state, and gave it this verdict.
pub spec fn Exploration.is_called(self, state: State, verdict: Verdict) -> Bool {
  @chart.states.position(state) is some(id) and @verdicts[id] == verdict
}

// Returns a state's verdict, or none if the search didn't find that state.
export fn Exploration.verdict_of(self, state: State) -> Verdict? {
  claim (result is none) == not @chart.states.has(state)
  claim every id in 0..@verdicts.size {
    if @chart.states.key_at(id) == state { result == @verdicts[id] }
  }

  @verdicts[try @chart.states.position(state)]
}

// Returns every state that has a verdict, nearest to the start first.
export fn Exploration.states_with(self, verdict: Verdict) -> List<State> {
  claim every state in result { @verdict_of(state) == verdict }
  claim every id in 0..@verdicts.size {
    if @verdicts[id] == verdict { result.has(@chart.states.key_at(id)) }
  }

  var states = List<State>()
  for id, given in @verdicts {
    if given == verdict { states.push(@chart.states.key_at(id)) }
  }

  states
}

// Returns a shortest route to a state, or none if the search didn't find that state. The route is
// replayed through the form first.
export fn Exploration.route_to(self, state: State) -> Route? fails Diverged {
  claim every logic: Logic {
    if @is_of(logic) and form_follows(logic) { succeeds }
  }

  claim if succeeds {
    if @chart.states.position(state) is some(id) {
      result is some(route) and @is_shortest_to(route, id) and routes.replay(route) returned _
    } else {
      result is none
    }
  }

  // The route is real, and the whole form has no shorter one, even through unexplored states.
  claim every logic: Logic {
    if succeeds and @is_of(logic) and result is some(route) {
      route.is_real(logic) and logic.takes_at_least(route.start, state, route.clicks.size)
    }
  } by {
    @chart.depths_are_least(logic)
  }

  routes.replayed(@chart.route_to(try @chart.states.position(state)))
}

// Returns the quickest way from a state to any ending, by the clicks that the search explored, and
// whether it's known to be the quickest in the whole form. It's none if the state is a trap, is
// unknown or wasn't found. The route is replayed through the form first.
export fn Exploration.way_to_finish(self, state: State) -> Way? fails Diverged {
  claim terminates
  claim never panics
  claim every logic: Logic {
    if @is_of(logic) and form_follows(logic) { succeeds }
  }

  claim if succeeds { (result is not none) == @is_called(state, :can_finish) }
  claim if succeeds and @is_complete() and @has_found(state) {
    (result is none) == @is_called(state, :trap)
  }

  claim if succeeds and result is some(way) {
    way.route.start == state and way.route.end().is_ending and routes.replay(way.route) returned _
  }

  // The search saw each of its clicks, and no fewer that lead to an ending.
  claim if succeeds and result is some(way) {
    @chart.has_route(way.route)
      and @chart.states.position(state) is some(id)
      and every fewer in 0..way.route.clicks.size { not ways.finishes_in(@chart, id, fewer) }
  }

  // It's known to be the quickest unless an open state is near enough to beat it.
  claim if succeeds and result is some(way) {
    @chart.states.position(state) is some(id)
      and way.is_known_quickest == not ways.may_be_beaten(@chart, id, way.route.clicks.size)
  }

  claim if succeeds and @is_complete() and result is some(way) { way.is_known_quickest }

  // Nobody is sent along a way that they can't take.
  claim every logic: Logic {
    if succeeds and @is_of(logic) and result is some(way) { way.route.is_real(logic) }
  }

  // With nothing unknown, nobody who could finish is told otherwise.
  claim every logic: Logic {
    if succeeds and @is_of(logic) and @is_complete() and logic.leads_to(@start(), state) {
      (result is not none) == logic.can_finish(state)
    }
  } by {
    @finds_what_is_reachable(logic, state)
    @verdict_is_right(logic, state)
  }

  // Whatever the budget, nobody is sent a long way around and told that it's the quickest.
  claim every logic: Logic {
    if succeeds and @is_of(logic) and result is some(way) and way.is_known_quickest {
      logic.finishes_no_sooner(state, way.route.clicks.size)
    }
  } by {
    if result is some(way) and way.is_known_quickest and @chart.states.position(state) is some(id) {
      @hides_no_quicker_way(logic, id, way.route.clicks.size)
    }
  }

  id = try @chart.states.position(state)
  if @verdicts[id] != :can_finish { return none }

  quickest = ways.quickest(@chart, id)
  routes.replay(quickest.route)
  quickest
}

// These are just the listed screens that no state was on.
spec fn Exploration.are_unreached(self, unreached: [Text], listed: [Text]) -> Bool {
  every screen: Text {
    unreached.has(screen)
      == (listed.has(screen) and every state in @chart.states.keys() { state.screen != screen })
  }
}

// Returns the listed screens that no state was on, for either report.
fn Exploration.unreached(self, screens: [Text]) -> List<Text> {
  claim @are_unreached(result, screens)

  var reached = Set<Text>()
  for state in @chart.states { reached.add(state.screen) }
  prove every screen: Text {
    reached.has(screen) == any state in @chart.states.keys() { state.screen == screen }
  }

  listed = Set.of(screens).keys()
  prove every screen: Text { listed.has(screen) == screens.has(screen) }
  listed.filter(screen => not reached.has(screen))
}
