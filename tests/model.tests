// Compares the library with a slow model that's written from the spec, on forms of any shape.

import random
import ../deadends
import ../form { Click, Form, State }
import ../helpers { Arrow, ArrowForm, actions_of, named }
import ../mistake_report { Cause, Mistake, MistakeReport }
import ../routes { Route }
import ../verdicts { Verdict }
import ../ways { Way }

const names: List<Text> = ["a/1", "a/2", "a/3", "b/1", "b/2", "c/1", "c/2", "d", "done/1", "done/2"]
const screens: List<Text> = ["a", "b", "c", "d", "done", "nowhere"]

// Gives each state up to three actions, which lead anywhere.
fn random_arrows(edit rng: random.Rng) -> List<Arrow> {
  var arrows = List<Arrow>()
  for from in names {
    for n in 0..rng.below(4) {
      arrows.push(Arrow { from, action: "action {n}", to: names[rng.below(names.size)] })
    }
  }

  arrows
}

// The fewest clicks from one state to each that it reaches, if only some states may be left.
fn distances(arrows: [Arrow], start: State, may_leave: fn(State) -> Bool) -> Map<State, Int> {
  var fewest = Map.of_pairs([(start, 0)])
  for _ in names {
    for arrow in arrows {
      (from, to) = (named(arrow.from), named(arrow.to))
      if from.is_ending or not may_leave(from) { continue }
      clicks = (fewest.get(from) else continue) + 1
      if fewest.get(to) is some(known) and known <= clicks { continue }
      fewest[to] = clicks
    }
  }

  fewest
}

fn plain_verdict(arrows: [Arrow], explored: [State], state: State) -> Verdict {
  reachable = distances(arrows, state, each => explored.has(each)).keys()
  if reachable.any(each => each.is_ending) { return :can_finish }
  if reachable.all(each => explored.has(each)) { :trap } else { :unknown }
}

// Makes a route's clicks by the arrows alone, and returns every state on the way.
fn follow(arrows: [Arrow], route: Route) -> List<State> {
  var states: List<State> = [route.start]
  for at, click in route.clicks {
    arrow = arrows.first_where(
      each => named(each.from) == states[at] and each.action == click.action
    ) else panic("a route only has actions that are offered")
    states.push(named(arrow.to))
  }

  states
}

// The route that should be reported for each state: the shortest, and among those, the one whose
// actions were listed first. Each is given as its size and its arrows' positions, so the best of
// two is the lesser.
fn best_routes(arrows: [Arrow], start: State) -> Map<State, (Int, List<Int>)> {
  var best = Map<State, (Int, List<Int>)>()
  best[start] = (0, [])
  for _ in names {
    for at, arrow in arrows {
      (from, to) = (named(arrow.from), named(arrow.to))
      if from.is_ending { continue }
      (size, positions) = best.get(from) else continue
      route: (Int, List<Int>) = (size + 1, positions + [at])
      if best.get(to) is some(known) and known <= route { continue }
      best[to] = route
    }
  }

  best
}

// Makes a route of the arrows at some positions.
fn route_by(arrows: [Arrow], start: State, positions: [Int]) -> Route {
  clicks = positions.map(at => Click { action: arrows[at].action, state: named(arrows[at].to) })
  Route { start, clicks }
}

test "the library agrees with the model on many forms" { compare_with_model(each(0..1000)) }

// This one tries other forms each time in a long run.
test "the library agrees with the model on any form" (seed: Int) { compare_with_model(seed) }

fn compare_with_model(seed: Int) {
  var rng = random.new(seed)
  arrows = random_arrows(edit rng)
  budget = rng.below(10)
  start = named("a/1")
  with Form = ArrowForm { arrows } {
    found = deadends.explore(start, u64(budget))
    explored = Form.actions.calls.map(call => call.args.state)
    seen = distances(arrows, start, state => explored.has(state)).keys()

    // These take no notice of the budget, so they say what's really so.
    fewest = distances(arrows, start, _ => true)
    every_state = fewest.keys()
    best = best_routes(arrows, start)

    // The budget is used up, on the nearest states, and on none twice.
    expect explored.size == min(budget, every_state.count(state => not state.is_ending))
    expect Set.of(explored).size == explored.size
    for state in every_state.filter(each => not each.is_ending and not explored.has(each)) {
      expect explored.all(each => fewest[each] <= fewest[state])
    }

    for state in names.map(name => named(name)) {
      if not seen.has(state) {
        expect found.verdict_of(state) is none and found.route_to(state) is none
        continue
      }

      verdict = plain_verdict(arrows, explored, state)
      expect found.verdict_of(state) == verdict and found.states_with(verdict).has(state)
      expect verdict == :unknown or verdict == plain_verdict(arrows, every_state, state)

      route = found.route_to(state) else panic("a state that was found has a route")
      expect route.start == start and route.clicks.size == fewest[state]
      expect follow(arrows, route) == [start] + route.clicks.map(click => click.state)
      expect follow(arrows, route).last() == state
      expect actions_of(route) == best[state].1.map(at => arrows[at].action)
    }

    for verdict in Verdict.all {
      expect found.states_with(verdict)
        == seen
          .filter(state => plain_verdict(arrows, explored, state) == verdict)
          .sorted_by(state => best[state])
    }

    summary = found.report(screens)
    expect summary.state_count == seen.size
    expect summary.unreached_screens
      == screens.filter(name => seen.all(each => each.screen != name))

    for (verdict, findings) in [(Verdict.trap, summary.traps), (Verdict.unknown, summary.unknown)] {
      states = seen.filter(state => plain_verdict(arrows, explored, state) == verdict)
      expect findings.map(finding => finding.screen).sorted()
        == screens.filter(name => states.any(state => state.screen == name))
      expect findings.map(finding => finding.route.clicks.size).is_sorted()
      ends = findings.map(finding => follow(arrows, finding.route)[finding.route.clicks.size])
      expect ends == ends.sorted_by(state => best[state])

      for finding in findings {
        here = states.filter(state => state.screen == finding.screen)
        visited = follow(arrows, finding.route)
        expect finding.state_count == here.size and here.has(visited[visited.size - 1])
        expect here.map(state => fewest[state]).min() == finding.route.clicks.size
        expect here.min_by(state => best[state]) == visited.last()
        expect found.route_to(visited[visited.size - 1]) == finding.route
        expect visited.find_where(state => states.has(state)) == finding.turning_point
      }
    }

    has_trap = seen.any(state => plain_verdict(arrows, explored, state) == :trap)
    is_complete = every_state.all(state => state.is_ending or explored.has(state))
    expect found.report([]).outcome
      == if has_trap { :failed } else if is_complete { :passed } else { :inconclusive }

    // No form has the screen "nowhere".
    expect summary.outcome == if has_trap or is_complete { :failed } else { :inconclusive }
  }
}

// A form from `random_arrows` seldom has a mistake with both sure and possible clicks. This one
// leads onward through states that share a screen, with a dead end near the start that many actions
// lead to. The actions come in any order, and a state may list one twice.
fn tangled_arrows(edit rng: random.Rng) -> List<Arrow> {
  onward: List<Text> = ["b/1", "b/2", "b/3", "b/4", "a/2", "a/3", "c/1", "c/2"]
  var arrows = List<Arrow>()
  for n, to in ["d", "b/1", "b/2", "b/3"] {
    arrows.push(Arrow { from: "a/1", action: "action {n}", to })
  }

  rng.shuffle(edit arrows)
  for at, from in onward {
    choices = ["d", "d", "d", "done/1", "done/2"] + onward[min(at + 3, onward.size - 3)..]
    targets = List.filled_by(3, _ => choices[rng.below(choices.size)])
    for _ in 0..3 + rng.below(3) {
      n = rng.below(targets.size)
      arrows.push(Arrow { from, action: "action {n}", to: targets[n] })
    }
  }

  arrows
}

// A click that strands a person, with the best route that ends in it, as `best_routes` gives them.
data Stranding { cause: Cause, from: State, is_sure: Bool, route: (Int, List<Int>) }

fn plain_strandings(arrows: [Arrow], explored: [State], start: State) -> List<Stranding> {
  best = best_routes(arrows, start)
  var strandings = List<Stranding>()
  for at, arrow in arrows {
    from = named(arrow.from)
    if not explored.has(from) { continue }
    before = plain_verdict(arrows, explored, from)
    if before == :trap or plain_verdict(arrows, explored, named(arrow.to)) != :trap { continue }
    strandings.push(Stranding {
      cause: Cause { screen: from.screen, action: arrow.action },
      from,
      is_sure: before == :can_finish,
      route: (best[from].0 + 1, best[from].1 + [at]),
    })
  }

  strandings
}

fn plain_mistakes(
  arrows: [Arrow],
  explored: [State],
  start: State,
  accepted: [Cause],
) -> List<Mistake> {
  if plain_verdict(arrows, explored, start) == :trap {
    route = Route { start, clicks: [] }
    return [
      Mistake {
        screen: start.screen,
        action: none,
        is_sure: true,
        is_accepted: false,
        state_count: 0,
        route,
      },
    ]
  }

  var ranked = List<((Int, List<Int>), Mistake)>()
  for cause, clicks in plain_strandings(arrows, explored, start).group_by(click => click.cause) {
    is_sure = clicks.any(click => click.is_sure)
    counted = clicks.filter(click => click.is_sure == is_sure)
    best = counted.map(click => click.route).min() else panic("a mistake counts a click")
    mistake = Mistake {
      screen: cause.screen,
      action: cause.action,
      is_sure,
      is_accepted: accepted.has(cause),
      state_count: Set.of(counted.map(click => click.from)).size,
      route: route_by(arrows, start, best.1),
    }

    ranked.push((best, mistake))
  }

  ranked.sorted_by(pair => pair.0).map(pair => pair.1)
}

fn plain_report(
  arrows: [Arrow],
  explored: [State],
  start: State,
  listed: [Text],
  accepted: [Cause],
) -> MistakeReport {
  seen = distances(arrows, start, state => explored.has(state)).keys()
  mistakes = plain_mistakes(arrows, explored, start, accepted)
  unknown = seen.filter(state => plain_verdict(arrows, explored, state) == :unknown)
  best = best_routes(arrows, start)
  to_nearest = unknown.map(state => best[state]).min()
  unreached_screens = listed.filter(name => seen.all(state => state.screen != name))
  var accepted_not_found = List<Cause>()
  for entry in accepted {
    if mistakes.any(each => each.screen == entry.screen and each.action == entry.action) {
      continue
    }

    accepted_not_found.push_unique(entry)
  }

  MistakeReport {
    outcome: if mistakes.any(mistake => not mistake.is_accepted) {
      :failed
    } else if unknown.size > 0 {
      :inconclusive
    } else if unreached_screens.size > 0 or accepted_not_found.size > 0 {
      :failed
    } else {
      :passed
    },
    state_count: seen.size,
    mistakes,
    accepted_not_found,
    unknown_count: unknown.size,
    unknown_route: to_nearest.map(route => route_by(arrows, start, route.1)),
    unreached_screens,
  }
}

// Follows every click that isn't accepted. Returns whether that leaves a person unable to finish.
fn strands_without(arrows: [Arrow], start: State, accepted: [Cause]) -> Bool {
  others = arrows.filter(arrow => not accepted.has(Cause {
    screen: named(arrow.from).screen,
    action: arrow.action,
  }))

  distances(others, start, _ => true)
    .keys()
    .any(state => not distances(arrows, state, _ => true).keys().any(each => each.is_ending))
}

test "reports by mistake agree with the model on many forms" { compare_mistakes(each(0..1000)) }

// This one tries other forms each time in a long run.
test "reports by mistake agree with the model on any form" (seed: Int) { compare_mistakes(seed) }

fn compare_mistakes(seed: Int) {
  var rng = random.new(seed)
  arrows = if rng.below(2) == 0 { random_arrows(edit rng) } else { tangled_arrows(edit rng) }
  budget = 1 + rng.below(9)
  listed = screens.filter(_ => rng.below(8) == 0)
  start = named("a/1")
  with Form = ArrowForm { arrows } {
    found = deadends.explore(start, u64(budget))
    explored = Form.actions.calls.map(call => call.args.state)
    summary = found.report_by_mistake(listed, [])
    expect summary == plain_report(arrows, explored, start, listed, [])
    expect summary.outcome == found.report(listed).outcome

    // Most of the mistakes are accepted, and sometimes other entries too.
    var accepted = plain_strandings(arrows, explored, start)
      .map(click => click.cause)
      .filter(_ => rng.below(6) > 0)
    while rng.below(3) == 0 {
      accepted.push(Cause {
        screen: screens[rng.below(screens.size)],
        action: "action {rng.below(3)}",
      })
    }

    rng.shuffle(edit accepted)
    lenient = found.report_by_mistake(listed, accepted)
    expect lenient == plain_report(arrows, explored, start, listed, accepted)
    expect lenient.outcome != :passed or not strands_without(arrows, start, accepted)
    check_what_is_missing(lenient, arrows, start)
  }
}

// An author deletes what the text says is missing. So each such line has to mention the budget if
// anything is unknown, and otherwise be true of the whole form.
fn check_what_is_missing(summary: MistakeReport, arrows: [Arrow], start: State) {
  lines = "{summary}".lines()
  every_state = distances(arrows, start, _ => true).keys()
  for entry in summary.accepted_not_found {
    place = "on {entry.screen}, by {entry.action}"
    if lines.has("Accepted but not found {place}") {
      expect plain_strandings(arrows, every_state, start).all(click => click.cause != entry)
    }

    expect lines.has("Accepted but not found {place}") == (summary.unknown_count == 0)
    expect lines.has("Accepted but not found within the budget: {place}")
      == (summary.unknown_count > 0)
  }

  if summary.unreached_screens.is_empty() { return }
  listed = summary.unreached_screens.join(", ")
  if summary.unknown_count > 0 {
    expect lines.last() == "Not reached within the budget: {listed}"
  } else {
    expect lines.last() == "Never reached: {listed}"
    expect every_state.all(state => not summary.unreached_screens.has(state.screen))
  }
}

// The best of the routes from a state to each ending, if only the explored states may be left.
fn plain_way(arrows: [Arrow], explored: [State], state: State) -> Way? {
  known = arrows.filter(arrow => explored.has(named(arrow.from)))
  (_, positions) = try best_routes(known, state)
    .filter_map((end, best) => if end.is_ending { best } else { none })
    .min()
  route = route_by(known, state, positions)
  is_in_doubt = distances(arrows, state, each => explored.has(each)).any(
    (other, away) => not other.is_ending and not explored.has(other) and positions.size - away >= 2
  )
  Way { route, is_known_quickest: not is_in_doubt }
}

test "ways to finish agree with the model on many forms" { compare_ways(each(0..1000)) }

// This one tries other forms each time in a long run.
test "ways to finish agree with the model on any form" (seed: Int) { compare_ways(seed) }

fn compare_ways(seed: Int) {
  var rng = random.new(seed)
  arrows = if rng.below(2) == 0 { random_arrows(edit rng) } else { tangled_arrows(edit rng) }
  compare_ways_on(arrows, u64(rng.below(12)))
}

fn compare_ways_on(arrows: [Arrow], budget: u64) {
  start = named("a/1")
  with Form = ArrowForm { arrows } {
    found = deadends.explore(start, budget)
    explored = Form.actions.calls.map(call => call.args.state)
    seen = distances(arrows, start, state => explored.has(state)).keys()
    for state in Set.of((names + ["b/3", "b/4"]).map(name => named(name))) {
      way = found.way_to_finish(state)
      expect way == if seen.has(state) { plain_way(arrows, explored, state) } else { none }
      expect (way is not none) == (found.verdict_of(state) == :can_finish)

      // This takes no notice of the budget, so it says what's really so.
      if way is some(given) and given.is_known_quickest {
        expect distances(arrows, state, _ => true)
          .all((end, clicks) => not end.is_ending or clicks >= given.route.clicks.size)
      }
    }
  }
}

// An open state is seldom near enough to matter in the forms above. In this one the start has a way
// to finish, and the other states are a ladder that leads away from it, mostly with ways back.
fn ladder_arrows(edit rng: random.Rng) -> List<Arrow> {
  rungs = names.filter(name => not named(name).is_ending)
  var arrows: List<Arrow> = [Arrow { from: "a/1", action: "quit", to: "done/1" }]
  for at, from in rungs {
    if rungs.get(at + 1) is some(to) { arrows.push(Arrow { from, action: "on", to }) }
    if at > 0 and rng.below(8) > 0 {
      arrows.push(Arrow { from, action: "back", to: rungs[at - 1] })
    }

    if rng.below(3) == 0 {
      arrows.push(Arrow { from, action: "jump", to: names[rng.below(names.size)] })
    }
  }

  rng.shuffle(edit arrows)
  arrows
}

test "ways on many ladders agree with the model" {
  var rng = random.new(each(0..100))
  compare_ways_on(ladder_arrows(edit rng), u64(each(0..9)))
}
