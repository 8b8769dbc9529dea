// Compares the library with a slow model that's written from the spec, on forms of any shape.

import random
import ../deadends
import ../form { Form, State }
import ../helpers { Arrow, ArrowForm, named }
import ../routes { Route }
import ../verdicts { Verdict }

const names: List<Text> = ["a/1", "a/2", "a/3", "b/1", "b/2", "c/1", "c/2", "d", "done/1", "done/2"]
const screens: List<Text> = ["a", "b", "c", "d", "done", "nowhere"]

// Gives each state up to three actions, which lead anywhere.
fn random_arrows(edit rng: random.Rng) -> List<Arrow> {
  var arrows = List<Arrow>()
  for from in names {
    for n in 0..rng.below(4) {
      arrows.push(Arrow { from, action: "action {n}", to: names[rng.below(names.size)] })
    }
  }

  arrows
}

// The fewest clicks from one state to each that it reaches, if only some states may be left.
fn distances(arrows: [Arrow], start: State, may_leave: fn(State) -> Bool) -> Map<State, Int> {
  var fewest = Map.of_pairs([(start, 0)])
  for _ in names {
    for arrow in arrows {
      (from, to) = (named(arrow.from), named(arrow.to))
      if from.is_ending or not may_leave(from) { continue }
      clicks = (fewest.get(from) else continue) + 1
      if fewest.get(to) is some(known) and known <= clicks { continue }
      fewest[to] = clicks
    }
  }

  fewest
}

fn plain_verdict(arrows: [Arrow], explored: [State], state: State) -> Verdict {
  reachable = distances(arrows, state, each => explored.has(each)).keys()
  if reachable.any(each => each.is_ending) { return :can_finish }
  if reachable.all(each => explored.has(each)) { :trap } else { :unknown }
}

// Makes a route's clicks by the arrows alone, and returns every state on the way.
fn follow(arrows: [Arrow], route: Route) -> List<State> {
  var states: List<State> = [route.start]
  for at, click in route.clicks {
    arrow = arrows.first_where(
      each => named(each.from) == states[at] and each.action == click.action
    ) else panic("a route only has actions that are offered")
    states.push(named(arrow.to))
  }

  states
}

// The route that should be reported for each state: the shortest, and among those, the one whose
// actions were listed first. Each is given as its size and its arrows' positions, so the best of
// two is the lesser.
fn best_routes(arrows: [Arrow], start: State) -> Map<State, (Int, List<Int>)> {
  var best = Map<State, (Int, List<Int>)>()
  best[start] = (0, [])
  for _ in names {
    for at, arrow in arrows {
      (from, to) = (named(arrow.from), named(arrow.to))
      if from.is_ending { continue }
      (size, positions) = best.get(from) else continue
      route: (Int, List<Int>) = (size + 1, positions + [at])
      if best.get(to) is some(known) and known <= route { continue }
      best[to] = route
    }
  }

  best
}

fn actions_of(route: Route) -> List<Text> { route.clicks.map(click => click.action) }

test "the library agrees with the model on many forms" { compare_with_model(each(0..1000)) }

// This one tries other forms each time in a long run.
test "the library agrees with the model on any form" (seed: Int) { compare_with_model(seed) }

fn compare_with_model(seed: Int) {
  var rng = random.new(seed)
  arrows = random_arrows(edit rng)
  budget = rng.below(10)
  start = named("a/1")
  with Form = ArrowForm { arrows } {
    found = deadends.explore(start, u64(budget))
    explored = Form.actions.calls.map(call => call.args.state)
    seen = distances(arrows, start, state => explored.has(state)).keys()

    // These take no notice of the budget, so they say what's really so.
    fewest = distances(arrows, start, _ => true)
    every_state = fewest.keys()
    best = best_routes(arrows, start)

    // The budget is used up, on the nearest states, and on none twice.
    expect explored.size == min(budget, every_state.count(state => not state.is_ending))
    expect Set.of(explored).size == explored.size
    for state in every_state.filter(each => not each.is_ending and not explored.has(each)) {
      expect explored.all(each => fewest[each] <= fewest[state])
    }

    for state in names.map(name => named(name)) {
      if not seen.has(state) {
        expect found.verdict_of(state) is none and found.route_to(state) is none
        continue
      }

      verdict = plain_verdict(arrows, explored, state)
      expect found.verdict_of(state) == verdict and found.states_with(verdict).has(state)
      expect verdict == :unknown or verdict == plain_verdict(arrows, every_state, state)

      route = found.route_to(state) else panic("a state that was found has a route")
      expect route.start == start and route.clicks.size == fewest[state]
      expect follow(arrows, route) == [start] + route.clicks.map(click => click.state)
      expect follow(arrows, route).last() == state
      expect actions_of(route) == best[state].1.map(at => arrows[at].action)
    }

    for verdict in Verdict.all {
      expect found.states_with(verdict)
        == seen
          .filter(state => plain_verdict(arrows, explored, state) == verdict)
          .sorted_by(state => best[state])
    }

    summary = found.report(screens)
    expect summary.state_count == seen.size
    expect summary.unreached_screens
      == screens.filter(name => seen.all(each => each.screen != name))

    for (verdict, findings) in [(Verdict.trap, summary.traps), (Verdict.unknown, summary.unknown)] {
      states = seen.filter(state => plain_verdict(arrows, explored, state) == verdict)
      expect findings.map(finding => finding.screen).sorted()
        == screens.filter(name => states.any(state => state.screen == name))
      expect findings.map(finding => finding.route.clicks.size).is_sorted()
      ends = findings.map(finding => follow(arrows, finding.route)[finding.route.clicks.size])
      expect ends == ends.sorted_by(state => best[state])

      for finding in findings {
        here = states.filter(state => state.screen == finding.screen)
        visited = follow(arrows, finding.route)
        expect finding.state_count == here.size and here.has(visited[visited.size - 1])
        expect here.map(state => fewest[state]).min() == finding.route.clicks.size
        expect here.min_by(state => best[state]) == visited.last()
        expect found.route_to(visited[visited.size - 1]) == finding.route
        expect visited.find_where(state => states.has(state)) == finding.turning_point
      }
    }

    has_trap = seen.any(state => plain_verdict(arrows, explored, state) == :trap)
    is_complete = every_state.all(state => state.is_ending or explored.has(state))
    expect found.report([]).outcome
      == if has_trap { :failed } else if is_complete { :passed } else { :inconclusive }

    // No form has the screen "nowhere".
    expect summary.outcome == if has_trap or is_complete { :failed } else { :inconclusive }
  }
}
