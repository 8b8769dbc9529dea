// Finds the states of an online form from which a person can never finish.

import ./chart { Chart, stand_for }
import ./form { State }
import ./report { Finding, Report }
import ./routes { Diverged, Route }
import ./verdicts { Verdict }

// The states that a search found, with a verdict for each.
pub type Exploration { chart: Chart, verdicts: List<Verdict> }
  claim verdicts.are_right(
    @verdicts,
    @chart.links,
    @chart.states.keys().map(state => state.is_ending),
  )

// Explores a form breadth first. `budget` is the most states whose actions are tried. Endings cost
// nothing, since their actions never are.
export fn explore(start: State, budget: u64) -> Exploration {
  spec states = result.chart.states.keys()
  spec links = result.chart.links
  claim states[0] == start

  // The links that the verdicts rest on are just what the form answered.
  claim every id in 0..links.size {
    if states[id].is_ending {
      links[id].size == 0
    } else {
      any form.clicks_from(state) returned clicks {
        state == states[id] and stand_for(links[id], clicks, states)
      }
    }
  }

  // It keeps to the budget, and only leaves a state open when that's used up.
  claim form.clicks_from.calls.size <= budget
  claim links.size == states.size or form.clicks_from.calls.size == budget

  var chart = Chart.new(start), budget_left = budget
  while chart.next_in_line() is some(state) {
    if state.is_ending {
      chart.record([])
    } else if budget_left > 0 {
      budget_left -= 1
      chart.record(form.clicks_from(state))
    } else {
      break
    }
  }

  is_ending = chart.states.map(state => state.is_ending)
  Exploration { verdicts: verdicts.judge(chart.links, is_ending), chart }
}

// Sums up the problems by screen. `screens` lists those that a person is meant to be able to reach.
// Each route is replayed through the form first.
export fn Exploration.report(self, screens: [Text]) -> Report fails Diverged {
  traps = @findings(:trap)
  unknown = @findings(:unknown)
  unreached_screens = @unreached(screens)
  outcome = report.outcome_for(traps.size > 0, unknown.size > 0, unreached_screens.size > 0)
  Report { outcome, state_count: @chart.states.size, traps, unknown, unreached_screens }
}

// Returns a state's verdict, or none if the search didn't find that state.
export fn Exploration.verdict_of(self, state: State) -> Verdict? {
  @verdicts[try @chart.states.position(state)]
}

// Returns every state that has a verdict, nearest to the start first.
export fn Exploration.states_with(self, verdict: Verdict) -> List<State> {
  var states = List<State>()
  for id, given in @verdicts {
    if given == verdict { states.push(@chart.states.key_at(id)) }
  }

  states
}

// Returns a shortest route to a state, or none if the search didn't find that state. The route is
// replayed through the form first.
export fn Exploration.route_to(self, state: State) -> Route? fails Diverged {
  @replayed_route(try @chart.states.position(state))
}

fn Exploration.replayed_route(self, id: Size) -> Route {
  route = Route { start: @chart.states.key_at(0), clicks: @chart.clicks_to(id) }
  routes.replay(route)
  route
}

// The states on one screen that have the same verdict.
type Group { nearest: Size, count: Size }

fn Exploration.findings(self, verdict: Verdict) -> List<Finding> {
  // Ids are in order of distance from the start, so a group's first is its nearest.
  var groups = Map<Text, Group>()
  for id, given in @verdicts {
    if given != verdict { continue }
    groups.get_or_insert(@chart.states.key_at(id).screen, Group {
      nearest: id,
      count: 0,
    }).count += 1
  }

  groups.map((screen, group) => {
    route = @replayed_route(group.nearest)
    Finding {
      screen,
      state_count: group.count,
      turning_point: @turning_point(route, verdict),
      route,
    }
  })
}

fn Exploration.turning_point(self, route: Route, verdict: Verdict) -> Size {
  if @verdict_of(route.start) == verdict { return 0 }
  at = route.clicks.find_where(click => @verdict_of(click.state) == verdict)
    else panic("a finding's route ends in a state with its verdict")
  at + 1
}

fn Exploration.unreached(self, screens: [Text]) -> List<Text> {
  var reached = Set<Text>()
  for state in @chart.states { reached.add(state.screen) }
  Set.of(screens).keys().filter(screen => not reached.has(screen))
}
