// Compares the library with its slow model, on forms of any shape. The tests that take a seed try
// other forms each time in a long run.

import random
import ../deadends { Exploration }
import ../form { Form }
import ../helpers { Arrow, ArrowForm, named }
import ../mistake_report { Cause, MistakeReport }
import ../screen_report { Finding }
import ../verdicts { Verdict }
import ./model { Model }
import ./random_forms { every_name, ladder_arrows, loose_arrows, loose_or_tangled_arrows, screens }

// Searches a form, and also returns a model of it that has the same states explored.
fn search(arrows: [Arrow], budget: Int) -> (Exploration, Model) {
  start = named("a/1")
  with Form = ArrowForm { arrows } {
    found = deadends.explore(start, u64(budget))
    (found, Model { arrows, start, explored: Form.actions.calls.map(call => call.args.state) })
  }
}

test "searches agree with the model on many forms" { compare_search(each(0..1000)) }
test "searches agree with the model on any form" (seed: Int) { compare_search(seed) }

fn compare_search(seed: Int) {
  var rng = random.new(seed)
  arrows = loose_arrows(edit rng)
  budget = rng.below(10)
  (found, model) = search(arrows, budget)
  check_budget(model, budget)
  check_verdicts(found, model)
  with Form = ArrowForm { arrows } {
    check_routes(found, model)
    check_report_by_screen(found, model)
  }
}

// The budget is used up, on the nearest states, and on none twice.
fn check_budget(model: Model, budget: Int) {
  whole = model.whole()
  fewest = whole.distances(model.start)
  expect model.explored.size == min(budget, whole.explored.size)
  expect Set.of(model.explored).size == model.explored.size
  for state in whole.explored.filter(each => not model.explored.has(each)) {
    expect model.explored.all(each => fewest[each] <= fewest[state])
  }
}

fn check_verdicts(found: Exploration, model: Model) {
  (seen, whole, best) = (model.seen(), model.whole(), model.routes_from_start())
  for state in every_name.map(name => named(name)) {
    if not seen.has(state) {
      expect found.verdict_of(state) is none
      continue
    }

    verdict = model.verdict_of(state)
    expect found.verdict_of(state) == verdict and found.states_with(verdict).has(state)
    expect verdict == :unknown or verdict == whole.verdict_of(state)
  }

  for verdict in Verdict.all {
    expect found.states_with(verdict) == model.states_with(verdict).sorted_by(state => best[state])
  }
}

fn check_routes(found: Exploration, model: Model) {
  (seen, best) = (model.seen(), model.routes_from_start())
  fewest = model.whole().distances(model.start)
  for state in every_name.map(name => named(name)) {
    if not seen.has(state) {
      expect found.route_to(state) is none
      continue
    }

    route = found.route_to(state) else panic("a state that was found has a route")
    expect route == model.route_by(model.start, best[state]) and route.clicks.size == fewest[state]
    expect model.follow(route) == [model.start] + route.clicks.map(click => click.state)
    expect model.follow(route).last() == state
  }
}

fn check_report_by_screen(found: Exploration, model: Model) {
  summary = found.report(screens)
  expect summary.state_count == model.seen().size
  expect summary.unreached_screens == model.unreached(screens)
  check_findings(found, model, :trap, summary.traps)
  check_findings(found, model, :unknown, summary.unknown)

  has_trap = not model.states_with(:trap).is_empty()
  is_complete = model.whole().explored.all(state => model.explored.has(state))
  expect found.report([]).outcome
    == if has_trap { :failed } else if is_complete { :passed } else { :inconclusive }

  // No form has the screen "nowhere".
  expect summary.outcome == if has_trap or is_complete { :failed } else { :inconclusive }
}

fn check_findings(found: Exploration, model: Model, verdict: Verdict, findings: [Finding]) {
  (states, best) = (model.states_with(verdict), model.routes_from_start())
  fewest = model.whole().distances(model.start)
  expect findings.map(finding => finding.screen).sorted()
    == screens.filter(name => states.any(state => state.screen == name))
  expect findings.map(finding => finding.route.clicks.size).is_sorted()
  ends = findings.map(finding => model.follow(finding.route)[finding.route.clicks.size])
  expect ends == ends.sorted_by(state => best[state])

  for at, finding in findings {
    here = states.filter(state => state.screen == finding.screen)
    expect finding.state_count == here.size and here.min_by(state => best[state]) == ends[at]
    expect here.map(state => fewest[state]).min() == finding.route.clicks.size
    expect found.route_to(ends[at]) == finding.route
    expect model.follow(finding.route).find_where(state => states.has(state))
      == finding.turning_point
  }
}

test "reports by mistake agree with the model on many forms" { compare_mistakes(each(0..1000)) }
test "reports by mistake agree with the model on any form" (seed: Int) { compare_mistakes(seed) }

// This seed accepts an arrow that leads from an ending into a trap.
test "the model agrees that an arrow out of an ending is no mistake" { compare_mistakes(1040) }

fn compare_mistakes(seed: Int) {
  var rng = random.new(seed)
  arrows = loose_or_tangled_arrows(edit rng)
  (found, model) = search(arrows, 1 + rng.below(9))
  listed = screens.filter(_ => rng.below(8) == 0)
  accepted = random_entries(edit rng, model)
  with Form = ArrowForm { arrows } {
    summary = found.report_by_mistake(listed, [])
    expect summary == model.report_by_mistake(listed, [])
    expect summary.outcome == found.report(listed).outcome

    lenient = found.report_by_mistake(listed, accepted)
    expect lenient == model.report_by_mistake(listed, accepted)
    expect lenient.outcome != :passed or not model.strands_without(accepted)
    check_what_is_missing(lenient, model.whole())
  }
}

// Accepts most of the mistakes, and sometimes other entries too.
fn random_entries(edit rng: random.Rng, model: Model) -> List<Cause> {
  var accepted = model.strandings().map(click => click.cause).filter(_ => rng.below(6) > 0)
  while rng.below(3) == 0 {
    accepted.push(Cause {
      screen: screens[rng.below(screens.size)],
      action: "action {rng.below(3)}",
    })
  }

  rng.shuffle(edit accepted)
  accepted
}

// An author deletes what the text says is missing. So each such line has to mention the budget if
// anything is unknown, and otherwise be true of the whole form.
fn check_what_is_missing(summary: MistakeReport, whole: Model) {
  lines = "{summary}".lines()
  for entry in summary.accepted_not_found {
    place = "on {entry.screen}, by {entry.action}"
    if lines.has("Accepted but not found {place}") {
      expect whole.strandings().all(click => click.cause != entry)
    }

    expect lines.has("Accepted but not found {place}") == (summary.unknown_count == 0)
    expect lines.has("Accepted but not found within the budget: {place}")
      == (summary.unknown_count > 0)
  }

  if summary.unreached_screens.is_empty() { return }
  listed = summary.unreached_screens.join(", ")
  if summary.unknown_count > 0 {
    expect lines.last() == "Not reached within the budget: {listed}"
  } else {
    expect lines.last() == "Never reached: {listed}"
    expect whole.seen().all(state => not summary.unreached_screens.has(state.screen))
  }
}

test "ways to finish agree with the model on many forms" { compare_ways(each(0..1000)) }
test "ways to finish agree with the model on any form" (seed: Int) { compare_ways(seed) }

test "ways to finish agree with the model on many ladders" {
  var rng = random.new(each(0..100))
  compare_ways_on(ladder_arrows(edit rng), each(0..9))
}

fn compare_ways(seed: Int) {
  var rng = random.new(seed)
  compare_ways_on(loose_or_tangled_arrows(edit rng), rng.below(12))
}

fn compare_ways_on(arrows: [Arrow], budget: Int) {
  (found, model) = search(arrows, budget)
  with Form = ArrowForm { arrows } { check_ways(found, model) }
}

fn check_ways(found: Exploration, model: Model) {
  whole = model.whole()
  for state in every_name.map(name => named(name)) {
    way = found.way_to_finish(state)
    expect way == model.way_to_finish(state)
    expect (way is not none) == (found.verdict_of(state) == :can_finish)
    if way is some(given) and given.is_known_quickest {
      expect whole.distances(state)
        .all((end, clicks) => not end.is_ending or clicks >= given.route.clicks.size)
    }
  }
}
