// A slow model of the library, which is written from the spec and shares none of its code.

import ../form { Click, State }
import ../helpers { Arrow, named }
import ../mistake_report { Cause, Mistake, MistakeReport }
import ../routes { Route }
import ../verdicts { Verdict }
import ../ways { Way }

// A form, and the states whose actions a search tried. Only those may be left.
pub data Model { arrows: List<Arrow>, start: State, explored: List<State> }

// A route as the positions of its arrows. The better of two is the lesser: the shorter, or else the
// one whose actions were listed first.
pub data RankedRoute { size: Int, positions: List<Int> }

pub RankedRoute is Ordered

fn RankedRoute.then(self, position: Int) -> RankedRoute {
  RankedRoute { size: @size + 1, positions: @positions + [position] }
}

// The same form with all of it explored, whose answers say what's really so.
pub fn Model.whole(self) -> Model {
  anywhere = Model { ..self, explored: @arrows.map(arrow => named(arrow.from)) }
  Model { ..self, explored: anywhere.seen().filter(state => not state.is_ending) }
}

// The fewest clicks from one state to each that it reaches.
pub fn Model.distances(self, start: State) -> Map<State, Int> {
  var fewest = Map.of_pairs([(start, 0)])
  loop {
    var has_changed = false
    for arrow in @arrows {
      (from, to) = (named(arrow.from), named(arrow.to))
      if from.is_ending or not @explored.has(from) { continue }
      clicks = (fewest.get(from) else continue) + 1
      if fewest.get(to) is some(known) and known <= clicks { continue }
      fewest[to] = clicks
      has_changed = true
    }

    if not has_changed { return fewest }
  }
}

// The states that the search should have found.
pub fn Model.seen(self) -> List<State> { @distances(@start).keys() }

pub fn Model.verdict_of(self, state: State) -> Verdict {
  reachable = @distances(state).keys()
  if reachable.any(each => each.is_ending) { return :can_finish }
  if reachable.all(each => @explored.has(each)) { :trap } else { :unknown }
}

// These are in no particular order.
pub fn Model.states_with(self, verdict: Verdict) -> List<State> {
  @seen().filter(state => @verdict_of(state) == verdict)
}

pub fn Model.unreached(self, listed: [Text]) -> List<Text> {
  seen = @seen()
  listed.filter(name => seen.all(state => state.screen != name))
}

// The best route from one state to each that it reaches.
pub fn Model.best_routes(self, start: State) -> Map<State, RankedRoute> {
  var best = Map.of_pairs([(start, RankedRoute { size: 0, positions: [] })])
  loop {
    var has_changed = false
    for at, arrow in @arrows {
      (from, to) = (named(arrow.from), named(arrow.to))
      if from.is_ending or not @explored.has(from) { continue }
      route = (best.get(from) else continue).then(at)
      if best.get(to) is some(known) and known <= route { continue }
      best[to] = route
      has_changed = true
    }

    if not has_changed { return best }
  }
}

// The route that should be reported for each state, which is its best in the whole form.
pub fn Model.routes_from_start(self) -> Map<State, RankedRoute> { @whole().best_routes(@start) }

pub fn Model.route_by(self, start: State, ranked: RankedRoute) -> Route {
  clicks =
    ranked.positions.map(at => Click { action: @arrows[at].action, state: named(@arrows[at].to) })
  Route { start, clicks }
}

// Makes a route's clicks by the arrows alone, and returns every state on the way.
pub fn Model.follow(self, route: Route) -> List<State> {
  var states: List<State> = [route.start]
  for at, click in route.clicks {
    arrow = @arrows.first_where(
      each => named(each.from) == states[at] and each.action == click.action
    ) else panic("a route only has actions that are offered")
    states.push(named(arrow.to))
  }

  states
}

// A click that strands a person, with the best route that ends in it.
pub data Stranding { cause: Cause, from: State, is_sure: Bool, route: RankedRoute }

fn cause_of(arrow: Arrow) -> Cause {
  Cause { screen: named(arrow.from).screen, action: arrow.action }
}

pub fn Model.strandings(self) -> List<Stranding> {
  best = @routes_from_start()
  var strandings = List<Stranding>()
  for at, arrow in @arrows {
    from = named(arrow.from)
    if not @explored.has(from) { continue }
    before = @verdict_of(from)
    if before == :trap or @verdict_of(named(arrow.to)) != :trap { continue }
    strandings.push(Stranding {
      cause: cause_of(arrow),
      from,
      is_sure: before == :can_finish,
      route: best[from].then(at),
    })
  }

  strandings
}

fn Model.mistakes(self, accepted: [Cause]) -> List<Mistake> {
  if @verdict_of(@start) == :trap {
    route = Route { start: @start, clicks: [] }
    return [
      Mistake {
        screen: @start.screen,
        action: none,
        is_sure: true,
        is_accepted: false,
        state_count: 0,
        route,
      },
    ]
  }

  var ranked = List<(RankedRoute, Mistake)>()
  for cause, clicks in @strandings().group_by(click => click.cause) {
    is_sure = clicks.any(click => click.is_sure)
    counted = clicks.filter(click => click.is_sure == is_sure)
    best = counted.map(click => click.route).min() else panic("a mistake counts a click")
    mistake = Mistake {
      screen: cause.screen,
      action: cause.action,
      is_sure,
      is_accepted: accepted.has(cause),
      state_count: Set.of(counted.map(click => click.from)).size,
      route: @route_by(@start, best),
    }

    ranked.push((best, mistake))
  }

  ranked.sorted_by(pair => pair.0).map(pair => pair.1)
}

pub fn Model.report_by_mistake(self, listed: [Text], accepted: [Cause]) -> MistakeReport {
  mistakes = @mistakes(accepted)
  unknown = @states_with(:unknown)
  best = @routes_from_start()
  to_nearest = unknown.map(state => best[state]).min()
  unreached_screens = @unreached(listed)
  var accepted_not_found = List<Cause>()
  for entry in accepted {
    if mistakes.any(each => each.screen == entry.screen and each.action == entry.action) {
      continue
    }

    accepted_not_found.push_unique(entry)
  }

  MistakeReport {
    outcome: if mistakes.any(mistake => not mistake.is_accepted) {
      :failed
    } else if unknown.size > 0 {
      :inconclusive
    } else if unreached_screens.size > 0 or accepted_not_found.size > 0 {
      :failed
    } else {
      :passed
    },
    state_count: @seen().size,
    mistakes,
    accepted_not_found,
    unknown_count: unknown.size,
    unknown_route: to_nearest.map(route => @route_by(@start, route)),
    unreached_screens,
  }
}

// Follows every click that isn't accepted. Returns whether that leaves a person unable to finish.
pub fn Model.strands_without(self, accepted: [Cause]) -> Bool {
  whole = @whole()
  careful = Model { ..whole, arrows: @arrows.filter(arrow => not accepted.has(cause_of(arrow))) }
  careful.seen().any(state => whole.verdict_of(state) != :can_finish)
}

// The best of the routes from a state to each ending.
pub fn Model.way_to_finish(self, state: State) -> Way? {
  if not @seen().has(state) { return none }
  best = try @best_routes(state)
    .filter_map((end, route) => if end.is_ending { route } else { none })
    .min()
  is_in_doubt = @distances(state).any(
    (other, away) => not other.is_ending and not @explored.has(other) and best.size - away >= 2
  )
  Way { route: @route_by(state, best), is_known_quickest: not is_in_doubt }
}
