// Compares the library with its slow model, on forms of any shape.

import random
import ../deadends
import ../form { Form, State }
import ../helpers { Arrow, ArrowForm, actions_of, named }
import ../mistake_report { Cause, MistakeReport }
import ../verdicts { Verdict }
import ./model {
  best_routes, distances, follow, plain_report, plain_strandings, plain_verdict, plain_way,
  strands_without,
}
import ./random_forms { ladder_arrows, names, random_arrows, screens, tangled_arrows }

test "the library agrees with the model on many forms" { compare_with_model(each(0..1000)) }

// This one tries other forms each time in a long run.
test "the library agrees with the model on any form" (seed: Int) { compare_with_model(seed) }

fn compare_with_model(seed: Int) {
  var rng = random.new(seed)
  arrows = random_arrows(edit rng)
  budget = rng.below(10)
  start = named("a/1")
  with Form = ArrowForm { arrows } {
    found = deadends.explore(start, u64(budget))
    explored = Form.actions.calls.map(call => call.args.state)
    seen = distances(arrows, start, state => explored.has(state)).keys()

    // These take no notice of the budget, so they say what's really so.
    fewest = distances(arrows, start, _ => true)
    every_state = fewest.keys()
    best = best_routes(arrows, start)

    // The budget is used up, on the nearest states, and on none twice.
    expect explored.size == min(budget, every_state.count(state => not state.is_ending))
    expect Set.of(explored).size == explored.size
    for state in every_state.filter(each => not each.is_ending and not explored.has(each)) {
      expect explored.all(each => fewest[each] <= fewest[state])
    }

    for state in names.map(name => named(name)) {
      if not seen.has(state) {
        expect found.verdict_of(state) is none and found.route_to(state) is none
        continue
      }

      verdict = plain_verdict(arrows, explored, state)
      expect found.verdict_of(state) == verdict and found.states_with(verdict).has(state)
      expect verdict == :unknown or verdict == plain_verdict(arrows, every_state, state)

      route = found.route_to(state) else panic("a state that was found has a route")
      expect route.start == start and route.clicks.size == fewest[state]
      expect follow(arrows, route) == [start] + route.clicks.map(click => click.state)
      expect follow(arrows, route).last() == state
      expect actions_of(route) == best[state].1.map(at => arrows[at].action)
    }

    for verdict in Verdict.all {
      expect found.states_with(verdict)
        == seen
          .filter(state => plain_verdict(arrows, explored, state) == verdict)
          .sorted_by(state => best[state])
    }

    summary = found.report(screens)
    expect summary.state_count == seen.size
    expect summary.unreached_screens
      == screens.filter(name => seen.all(each => each.screen != name))

    for (verdict, findings) in [(Verdict.trap, summary.traps), (Verdict.unknown, summary.unknown)] {
      states = seen.filter(state => plain_verdict(arrows, explored, state) == verdict)
      expect findings.map(finding => finding.screen).sorted()
        == screens.filter(name => states.any(state => state.screen == name))
      expect findings.map(finding => finding.route.clicks.size).is_sorted()
      ends = findings.map(finding => follow(arrows, finding.route)[finding.route.clicks.size])
      expect ends == ends.sorted_by(state => best[state])

      for finding in findings {
        here = states.filter(state => state.screen == finding.screen)
        visited = follow(arrows, finding.route)
        expect finding.state_count == here.size and here.has(visited[visited.size - 1])
        expect here.map(state => fewest[state]).min() == finding.route.clicks.size
        expect here.min_by(state => best[state]) == visited.last()
        expect found.route_to(visited[visited.size - 1]) == finding.route
        expect visited.find_where(state => states.has(state)) == finding.turning_point
      }
    }

    has_trap = seen.any(state => plain_verdict(arrows, explored, state) == :trap)
    is_complete = every_state.all(state => state.is_ending or explored.has(state))
    expect found.report([]).outcome
      == if has_trap { :failed } else if is_complete { :passed } else { :inconclusive }

    // No form has the screen "nowhere".
    expect summary.outcome == if has_trap or is_complete { :failed } else { :inconclusive }
  }
}

test "reports by mistake agree with the model on many forms" { compare_mistakes(each(0..1000)) }

// This one tries other forms each time in a long run.
test "reports by mistake agree with the model on any form" (seed: Int) { compare_mistakes(seed) }

// This seed accepts an arrow that leads from an ending into a trap.
test "the model agrees that an arrow out of an ending is no mistake" { compare_mistakes(1040) }

fn compare_mistakes(seed: Int) {
  var rng = random.new(seed)
  arrows = if rng.below(2) == 0 { random_arrows(edit rng) } else { tangled_arrows(edit rng) }
  budget = 1 + rng.below(9)
  listed = screens.filter(_ => rng.below(8) == 0)
  start = named("a/1")
  with Form = ArrowForm { arrows } {
    found = deadends.explore(start, u64(budget))
    explored = Form.actions.calls.map(call => call.args.state)
    summary = found.report_by_mistake(listed, [])
    expect summary == plain_report(arrows, explored, start, listed, [])
    expect summary.outcome == found.report(listed).outcome

    // Most of the mistakes are accepted, and sometimes other entries too.
    var accepted = plain_strandings(arrows, explored, start)
      .map(click => click.cause)
      .filter(_ => rng.below(6) > 0)
    while rng.below(3) == 0 {
      accepted.push(Cause {
        screen: screens[rng.below(screens.size)],
        action: "action {rng.below(3)}",
      })
    }

    rng.shuffle(edit accepted)
    lenient = found.report_by_mistake(listed, accepted)
    expect lenient == plain_report(arrows, explored, start, listed, accepted)
    expect lenient.outcome != :passed or not strands_without(arrows, start, accepted)
    check_what_is_missing(lenient, arrows, start)
  }
}

// An author deletes what the text says is missing. So each such line has to mention the budget if
// anything is unknown, and otherwise be true of the whole form.
fn check_what_is_missing(summary: MistakeReport, arrows: [Arrow], start: State) {
  lines = "{summary}".lines()
  every_state = distances(arrows, start, _ => true).keys()
  for entry in summary.accepted_not_found {
    place = "on {entry.screen}, by {entry.action}"
    if lines.has("Accepted but not found {place}") {
      before_endings = every_state.filter(state => not state.is_ending)
      expect plain_strandings(arrows, before_endings, start).all(click => click.cause != entry)
    }

    expect lines.has("Accepted but not found {place}") == (summary.unknown_count == 0)
    expect lines.has("Accepted but not found within the budget: {place}")
      == (summary.unknown_count > 0)
  }

  if summary.unreached_screens.is_empty() { return }
  listed = summary.unreached_screens.join(", ")
  if summary.unknown_count > 0 {
    expect lines.last() == "Not reached within the budget: {listed}"
  } else {
    expect lines.last() == "Never reached: {listed}"
    expect every_state.all(state => not summary.unreached_screens.has(state.screen))
  }
}

test "ways to finish agree with the model on many forms" { compare_ways(each(0..1000)) }

// This one tries other forms each time in a long run.
test "ways to finish agree with the model on any form" (seed: Int) { compare_ways(seed) }

fn compare_ways(seed: Int) {
  var rng = random.new(seed)
  arrows = if rng.below(2) == 0 { random_arrows(edit rng) } else { tangled_arrows(edit rng) }
  compare_ways_on(arrows, u64(rng.below(12)))
}

fn compare_ways_on(arrows: [Arrow], budget: u64) {
  start = named("a/1")
  with Form = ArrowForm { arrows } {
    found = deadends.explore(start, budget)
    explored = Form.actions.calls.map(call => call.args.state)
    seen = distances(arrows, start, state => explored.has(state)).keys()
    for state in Set.of((names + ["b/3", "b/4"]).map(name => named(name))) {
      way = found.way_to_finish(state)
      expect way == if seen.has(state) { plain_way(arrows, explored, state) } else { none }
      expect (way is not none) == (found.verdict_of(state) == :can_finish)

      // This takes no notice of the budget, so it says what's really so.
      if way is some(given) and given.is_known_quickest {
        expect distances(arrows, state, _ => true)
          .all((end, clicks) => not end.is_ending or clicks >= given.route.clicks.size)
      }
    }
  }
}

test "ways on many ladders agree with the model" {
  var rng = random.new(each(0..100))
  compare_ways_on(ladder_arrows(edit rng), u64(each(0..9)))
}
