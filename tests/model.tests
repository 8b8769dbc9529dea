// A slow model of the library, which is written from the spec and shares none of its code.

import ../form { Click, State }
import ../helpers { Arrow, named }
import ../mistake_report { Cause, Mistake, MistakeReport }
import ../routes { Route }
import ../verdicts { Verdict }
import ../ways { Way }
import ./random_forms { names }

// The fewest clicks from one state to each that it reaches, if only some states may be left.
pub fn distances(arrows: [Arrow], start: State, may_leave: fn(State) -> Bool) -> Map<State, Int> {
  var fewest = Map.of_pairs([(start, 0)])
  for _ in names {
    for arrow in arrows {
      (from, to) = (named(arrow.from), named(arrow.to))
      if from.is_ending or not may_leave(from) { continue }
      clicks = (fewest.get(from) else continue) + 1
      if fewest.get(to) is some(known) and known <= clicks { continue }
      fewest[to] = clicks
    }
  }

  fewest
}

pub fn plain_verdict(arrows: [Arrow], explored: [State], state: State) -> Verdict {
  reachable = distances(arrows, state, each => explored.has(each)).keys()
  if reachable.any(each => each.is_ending) { return :can_finish }
  if reachable.all(each => explored.has(each)) { :trap } else { :unknown }
}

// Makes a route's clicks by the arrows alone, and returns every state on the way.
pub fn follow(arrows: [Arrow], route: Route) -> List<State> {
  var states: List<State> = [route.start]
  for at, click in route.clicks {
    arrow = arrows.first_where(
      each => named(each.from) == states[at] and each.action == click.action
    ) else panic("a route only has actions that are offered")
    states.push(named(arrow.to))
  }

  states
}

// The route that should be reported for each state: the shortest, and among those, the one whose
// actions were listed first. Each is given as its size and its arrows' positions, so the best of
// two is the lesser.
pub fn best_routes(arrows: [Arrow], start: State) -> Map<State, (Int, List<Int>)> {
  var best = Map<State, (Int, List<Int>)>()
  best[start] = (0, [])
  for _ in names {
    for at, arrow in arrows {
      (from, to) = (named(arrow.from), named(arrow.to))
      if from.is_ending { continue }
      (size, positions) = best.get(from) else continue
      route: (Int, List<Int>) = (size + 1, positions + [at])
      if best.get(to) is some(known) and known <= route { continue }
      best[to] = route
    }
  }

  best
}

// Makes a route of the arrows at some positions.
pub fn route_by(arrows: [Arrow], start: State, positions: [Int]) -> Route {
  clicks = positions.map(at => Click { action: arrows[at].action, state: named(arrows[at].to) })
  Route { start, clicks }
}

// A click that strands a person, with the best route that ends in it, as `best_routes` gives them.
pub data Stranding { cause: Cause, from: State, is_sure: Bool, route: (Int, List<Int>) }

pub fn plain_strandings(arrows: [Arrow], explored: [State], start: State) -> List<Stranding> {
  best = best_routes(arrows, start)
  var strandings = List<Stranding>()
  for at, arrow in arrows {
    from = named(arrow.from)
    if not explored.has(from) { continue }
    before = plain_verdict(arrows, explored, from)
    if before == :trap or plain_verdict(arrows, explored, named(arrow.to)) != :trap { continue }
    strandings.push(Stranding {
      cause: Cause { screen: from.screen, action: arrow.action },
      from,
      is_sure: before == :can_finish,
      route: (best[from].0 + 1, best[from].1 + [at]),
    })
  }

  strandings
}

pub fn plain_mistakes(
  arrows: [Arrow],
  explored: [State],
  start: State,
  accepted: [Cause],
) -> List<Mistake> {
  if plain_verdict(arrows, explored, start) == :trap {
    route = Route { start, clicks: [] }
    return [
      Mistake {
        screen: start.screen,
        action: none,
        is_sure: true,
        is_accepted: false,
        state_count: 0,
        route,
      },
    ]
  }

  var ranked = List<((Int, List<Int>), Mistake)>()
  for cause, clicks in plain_strandings(arrows, explored, start).group_by(click => click.cause) {
    is_sure = clicks.any(click => click.is_sure)
    counted = clicks.filter(click => click.is_sure == is_sure)
    best = counted.map(click => click.route).min() else panic("a mistake counts a click")
    mistake = Mistake {
      screen: cause.screen,
      action: cause.action,
      is_sure,
      is_accepted: accepted.has(cause),
      state_count: Set.of(counted.map(click => click.from)).size,
      route: route_by(arrows, start, best.1),
    }

    ranked.push((best, mistake))
  }

  ranked.sorted_by(pair => pair.0).map(pair => pair.1)
}

pub fn plain_report(
  arrows: [Arrow],
  explored: [State],
  start: State,
  listed: [Text],
  accepted: [Cause],
) -> MistakeReport {
  seen = distances(arrows, start, state => explored.has(state)).keys()
  mistakes = plain_mistakes(arrows, explored, start, accepted)
  unknown = seen.filter(state => plain_verdict(arrows, explored, state) == :unknown)
  best = best_routes(arrows, start)
  to_nearest = unknown.map(state => best[state]).min()
  unreached_screens = listed.filter(name => seen.all(state => state.screen != name))
  var accepted_not_found = List<Cause>()
  for entry in accepted {
    if mistakes.any(each => each.screen == entry.screen and each.action == entry.action) {
      continue
    }

    accepted_not_found.push_unique(entry)
  }

  MistakeReport {
    outcome: if mistakes.any(mistake => not mistake.is_accepted) {
      :failed
    } else if unknown.size > 0 {
      :inconclusive
    } else if unreached_screens.size > 0 or accepted_not_found.size > 0 {
      :failed
    } else {
      :passed
    },
    state_count: seen.size,
    mistakes,
    accepted_not_found,
    unknown_count: unknown.size,
    unknown_route: to_nearest.map(route => route_by(arrows, start, route.1)),
    unreached_screens,
  }
}

// Follows every click that isn't accepted. Returns whether that leaves a person unable to finish.
pub fn strands_without(arrows: [Arrow], start: State, accepted: [Cause]) -> Bool {
  others = arrows.filter(arrow => not accepted.has(Cause {
    screen: named(arrow.from).screen,
    action: arrow.action,
  }))

  distances(others, start, _ => true)
    .keys()
    .any(state => not distances(arrows, state, _ => true).keys().any(each => each.is_ending))
}

// The best of the routes from a state to each ending, if only the explored states may be left.
pub fn plain_way(arrows: [Arrow], explored: [State], state: State) -> Way? {
  known = arrows.filter(arrow => explored.has(named(arrow.from)))
  (_, positions) = try best_routes(known, state)
    .filter_map((end, best) => if end.is_ending { best } else { none })
    .min()
  route = route_by(known, state, positions)
  is_in_doubt = distances(arrows, state, each => explored.has(each)).any(
    (other, away) => not other.is_ending and not explored.has(other) and positions.size - away >= 2
  )
  Way { route, is_known_quickest: not is_in_doubt }
}
