// Finds the states of an online form from which a person can never finish.

import ./chart { Chart }
import ./form { State }
import ./routes { Diverged, Route }
import ./verdicts { Verdict }

// The states that a search found, with a verdict for each.
pub type Exploration { chart: Chart, verdicts: List<Verdict> }

// Explores a form breadth first. `budget` is the most states whose actions are tried. Endings cost
// nothing, since their actions never are.
export fn explore(start: State, budget: u64) -> Exploration {
  var chart = Chart.new(start), budget_left = budget
  while chart.next_in_line() is some(state) {
    if state.is_ending {
      chart.record([])
    } else if budget_left > 0 {
      budget_left -= 1
      chart.record(form.clicks_from(state))
    } else {
      break
    }
  }

  is_ending = chart.states.map(state => state.is_ending)
  Exploration { verdicts: verdicts.judge(chart.links, is_ending), chart }
}

// Returns a state's verdict, or none if the search didn't find that state.
export fn Exploration.verdict_of(self, state: State) -> Verdict? {
  @verdicts[try @chart.states.position(state)]
}

// Returns every state that has a verdict, nearest to the start first.
export fn Exploration.states_with(self, verdict: Verdict) -> List<State> {
  var states = List<State>()
  for id, given in @verdicts {
    if given == verdict { states.push(@chart.states.key_at(id)) }
  }

  states
}

// Returns a shortest route to a state, or none if the search didn't find that state. The route is
// replayed through the form first.
export fn Exploration.route_to(self, state: State) -> Route? fails Diverged {
  @replayed_route(try @chart.states.position(state))
}

fn Exploration.replayed_route(self, id: Size) -> Route {
  route = Route { start: @chart.states.key_at(0), clicks: @chart.clicks_to(id) }
  routes.replay(route)
  route
}
