// Finds the states of an online form from which a person can never finish.

part build_mistake_report, proofs/build_mistake_report, proofs/deadends

import ./chart { Chart, Link, stand_for }
import ./form { Click, Form, State }
import ./logic { Logic, form_follows }
import ./mistake_report { Cause, Mistake, MistakeReport }
import ./reach { reaches, reaches_in }
import ./reports
import ./routes { Diverged, Route }
import ./screen_report { Finding, Report }
import ./verdicts { Verdict }
import ./ways { Way }

// The states that a search found, with a verdict for each.
pub type Exploration { chart: Chart, verdicts: List<Verdict> }
  claim verdicts.are_right(
    @verdicts,
    @chart.links,
    @chart.states.keys().map(state => state.is_ending),
  )
  // A state that the budget left open is unknown.
  claim every id in @chart.links.size..@verdicts.size {
    @chart.states.key_at(id).is_ending or @verdicts[id] == :unknown
  }
  // And nothing is unknown unless the search stopped short.
  claim @verdicts.has(:unknown) == (@chart.links.size < @chart.states.size)

// Explores a form breadth first. `budget` is the most states whose actions are tried. Endings cost
// nothing, since their actions never are.
export fn explore(start: State, budget: u64) -> Exploration {
  spec states = result.chart.states.keys()
  spec links = result.chart.links
  claim states[0] == start

  // The links that the verdicts rest on are just what the form answered.
  claim every id in 0..links.size {
    if states[id].is_ending {
      links[id].size == 0
    } else {
      any form.clicks_from(state) returned clicks {
        state == states[id] and stand_for(links[id], clicks, states)
      }
    }
  }

  // And so are the clicks that routes are made of.
  claim every id, answer in result.chart.answers {
    if states[id].is_ending {
      answer.size == 0
    } else {
      any form.clicks_from(state) returned clicks { state == states[id] and clicks == answer }
    }
  }

  // So if the form behaves, what's proved about its chart is true of the form itself.
  claim every logic: Logic {
    if form_follows(logic) { result.is_of(logic) }
  }

  // It keeps to the budget, and only leaves a state open when that's used up.
  claim form.clicks_from.calls.size <= budget
  claim links.size == states.size or form.clicks_from.calls.size == budget

  // None of it is spent on an ending, or twice on one state, and the form is asked nothing else.
  claim form.clicks_from.calls.size == states[..links.size].count(state => not state.is_ending)
  claim never uses Form except [form.clicks_from]

  // So it ends even on a form that has no limit to its states.
  claim terminates

  var chart = Chart.new(start), budget_left = budget
  while chart.next_in_line() is some(state) {
    invariant chart.states.key_at(0) == start
    invariant every logic: Logic {
      if form_follows(logic) { chart.matches(logic) }
    }

    invariant form.clicks_from.calls.size
      == chart.states.keys()[..chart.links.size].count(each => not each.is_ending)

    // The prover can do without this, but takes five times as long.
    invariant every id, answer in chart.answers {
      if chart.states.key_at(id).is_ending {
        answer.size == 0
      } else {
        any form.clicks_from(asked) returned clicks {
          asked == chart.states.key_at(id) and clicks == answer
        }
      }
    }

    decreases (budget_left, chart.states.size - chart.links.size)

    if state.is_ending {
      chart.record([])
    } else if budget_left > 0 {
      budget_left -= 1
      chart.record(form.clicks_from(state))
    } else {
      break
    }
  }

  with_verdicts(chart)
}

// Judges a chart once its search has stopped, which it never does at an ending.
fn with_verdicts(take chart: Chart) -> Exploration {
  proved require chart.links.size == chart.states.size
    or not chart.states.key_at(chart.links.size).is_ending
  claim terminates
  claim identical(result.chart, chart)

  is_ending = chart.states.map(state => state.is_ending)
  judged = verdicts.judge(chart.links, is_ending)
  prove if chart.links.size < chart.states.size { judged[chart.links.size] == :unknown }
  Exploration { verdicts: judged, chart }
}

// Sums up the problems by screen. `screens` lists those that a person is meant to be able to reach.
// Each route is replayed through the form first.
export fn Exploration.report(self, screens: [Text]) -> Report fails Diverged {
  spec states = @chart.states.keys()

  // There's always a report, if the form still answers as it did in the search.
  claim terminates
  claim never panics
  claim every logic: Logic {
    if @is_of(logic) and form_follows(logic) { succeeds }
  }

  claim if succeeds {
    @sums_up(result.traps, :trap) and @sums_up(result.unknown, :unknown)
  }

  claim if succeeds {
    @are_counted(result.traps, :trap) and @are_counted(result.unknown, :unknown)
  }

  claim every logic: Logic {
    if succeeds and @is_of(logic) {
      (every finding in result.traps { @is_nearest(finding, :trap, logic) })
        and (every finding in result.unknown { @is_nearest(finding, :unknown, logic) })
    }
  }

  claim if succeeds { are_in_order(result.traps) and are_in_order(result.unknown) }
  claim if succeeds {
    (every finding in result.traps { @turns_at(finding.route, finding.turning_point, :trap) })
      and (every finding in result.unknown {
        @turns_at(finding.route, finding.turning_point, :unknown)
      })
  }

  claim if succeeds {
    (every finding in result.traps { routes.replay(finding.route) returned _ })
      and (every finding in result.unknown { routes.replay(finding.route) returned _ })
  }

  claim if succeeds {
    every screen: Text {
      result.unreached_screens.has(screen)
        == (screens.has(screen) and every state in states { state.screen != screen })
    }
  }

  // A form never passes while someone might be stranded, and never fails just for lack of budget.
  claim if succeeds {
    (result.outcome == :passed)
      == (result.unreached_screens.size == 0
        and every verdict in @verdicts { verdict == :can_finish })
  }

  claim if succeeds {
    (result.outcome == :failed)
      == (@verdicts.has(:trap) or (@is_complete() and result.unreached_screens.size > 0))
  }

  claim if succeeds {
    (result.outcome == :inconclusive) == (not @is_complete() and not @verdicts.has(:trap))
  }

  claim if succeeds { result.unknown.is_empty() == @is_complete() }
  claim if succeeds { result.state_count == states.size }

  traps = @findings(:trap)
  unknown = @findings(:unknown)
  unreached_screens = @unreached(screens)
  outcome = reports.outcome_for(
    has_problem: traps.size > 0,
    has_unknown: unknown.size > 0,
    has_missing: unreached_screens.size > 0,
  )

  Report { outcome, state_count: @chart.states.size, traps, unknown, unreached_screens }
}

// The search was of a form with this logic.
pub spec fn Exploration.is_of(self, logic: Logic) -> Bool { @chart.matches(logic) }

pub spec fn Exploration.start(self) -> State { @chart.states.key_at(0) }

pub spec fn Exploration.has_found(self, state: State) -> Bool { @chart.states.has(state) }

// The budget left no state open.
pub spec fn Exploration.is_complete(self) -> Bool { @chart.links.size == @chart.states.size }

// The route leads from the start to this state by clicks that the search saw, in as few as can be.
spec fn Exploration.is_shortest_to(self, route: Route, id: Size) -> Bool {
  id < @chart.states.size
    and route.start == @chart.states.key_at(0)
    and route.end() == @chart.states.key_at(id)
    and (every at, click in route.clicks { @chart.has_click(route.state_after(at), click) })
    and every fewer in 0..route.clicks.size { not reaches_in(@chart.links, 0, id, fewer) }
}

// Each finding leads to a state with the verdict, and each such state has a finding on its screen.
spec fn Exploration.sums_up(self, findings: [Finding], verdict: Verdict) -> Bool {
  (every finding in findings {
    any id in 0..@verdicts.size {
      @verdicts[id] == verdict
        and @is_shortest_to(finding.route, id)
        and finding.route.end().screen == finding.screen
    }
  })
    and (every id in 0..@verdicts.size {
      if @verdicts[id] == verdict {
        any finding in findings {
          finding.screen == @chart.states.key_at(id).screen
            and finding.route.clicks.size <= @chart.depths[id]
        }
      }
    })
}

// The finding's route is real, and the whole form has no shorter way to any state that it counts.
spec fn Exploration.is_nearest(self, finding: Finding, verdict: Verdict, logic: Logic) -> Bool {
  route = finding.route
  route.is_real(logic) and every id, state in @chart.states.keys() {
    if @verdicts[id] == verdict and state.screen == finding.screen {
      logic.takes_at_least(route.start, state, route.clicks.size)
    }
  }
}

// Each finding has the number of states that are on its screen and have the verdict.
spec fn Exploration.are_counted(self, findings: [Finding], verdict: Verdict) -> Bool {
  every finding in findings {
    finding.state_count == @count_on(finding.screen, verdict, @verdicts.size)
  }
}

// How many of the states before `end` are on a screen and have a verdict.
spec fn Exploration.count_on(self, screen: Str, verdict: Verdict, end: Int) -> Int {
  states = @chart.states.keys()
  range_list(0, end)
    .count(id => 0 <= id < states.size and @verdicts[id] == verdict and states[id].screen == screen)
}

// The route first comes to a state with the verdict after this many clicks.
spec fn Exploration.turns_at(self, route: Route, clicks: Int, verdict: Verdict) -> Bool {
  @is_called(route.state_after(clicks), verdict)
    and every fewer in 0..clicks { not @is_called(route.state_after(fewer), verdict) }
}

// The search found the state, and gave it this verdict.
pub spec fn Exploration.is_called(self, state: State, verdict: Verdict) -> Bool {
  @chart.states.position(state) is some(id) and @verdicts[id] == verdict
}

// No screen has two of the findings, and those with shorter routes come first.
spec fn are_in_order(findings: [Finding]) -> Bool {
  every later in 0..findings.size {
    every earlier in 0..later {
      findings[earlier].screen != findings[later].screen
        and findings[earlier].route.clicks.size <= findings[later].route.clicks.size
    }
  }
}

// Returns a state's verdict, or none if the search didn't find that state.
export fn Exploration.verdict_of(self, state: State) -> Verdict? {
  claim (result is none) == not @chart.states.has(state)
  claim every id in 0..@verdicts.size {
    if @chart.states.key_at(id) == state { result == @verdicts[id] }
  }

  @verdicts[try @chart.states.position(state)]
}

// Returns every state that has a verdict, nearest to the start first.
export fn Exploration.states_with(self, verdict: Verdict) -> List<State> {
  claim every state in result { @verdict_of(state) == verdict }
  claim every id in 0..@verdicts.size {
    if @verdicts[id] == verdict { result.has(@chart.states.key_at(id)) }
  }

  var states = List<State>()
  for id, given in @verdicts {
    if given == verdict { states.push(@chart.states.key_at(id)) }
  }

  states
}

// Returns a shortest route to a state, or none if the search didn't find that state. The route is
// replayed through the form first.
export fn Exploration.route_to(self, state: State) -> Route? fails Diverged {
  claim every logic: Logic {
    if @is_of(logic) and form_follows(logic) { succeeds }
  }

  claim if succeeds {
    if @chart.states.position(state) is some(id) {
      result is some(route) and @is_shortest_to(route, id) and routes.replay(route) returned _
    } else {
      result is none
    }
  }

  // The route is real, and the whole form has no shorter one, even through unexplored states.
  claim every logic: Logic {
    if succeeds and @is_of(logic) and result is some(route) {
      route.is_real(logic) and logic.takes_at_least(route.start, state, route.clicks.size)
    }
  } by {
    if @chart.states.position(state) is some(id) { @chart.depth_is_least(logic, id) }
  }

  @replayed_route(try @chart.states.position(state))
}

fn Exploration.replayed_route(self, id: Size) -> Route {
  require id < @chart.states.size
  claim every logic: Logic {
    if @is_of(logic) and form_follows(logic) { succeeds }
  }

  claim if succeeds {
    @is_shortest_to(result, id) and result.clicks.size == @chart.depths[id]
  }

  claim if succeeds { routes.replay(result) returned _ }

  route = Route { start: @chart.states.key_at(0), clicks: @chart.clicks_to(id) }
  routes.replay(route)
  route
}

// Returns the quickest way from a state to any ending, by the clicks that the search explored, and
// whether it's known to be the quickest in the whole form. It's none if the state is a trap, is
// unknown or wasn't found. The route is replayed through the form first.
export fn Exploration.way_to_finish(self, state: State) -> Way? fails Diverged {
  claim terminates
  claim never panics
  claim every logic: Logic {
    if @is_of(logic) and form_follows(logic) { succeeds }
  }

  claim if succeeds { (result is not none) == @is_called(state, :can_finish) }
  claim if succeeds and @is_complete() and @has_found(state) {
    (result is none) == @is_called(state, :trap)
  }

  claim if succeeds and result is some(way) {
    way.route.start == state and way.route.end().is_ending and routes.replay(way.route) returned _
  }

  // The search saw each of its clicks, and no fewer that lead to an ending.
  claim if succeeds and result is some(way) {
    (every at, click in way.route.clicks { @chart.has_click(way.route.state_after(at), click) })
      and @chart.states.position(state) is some(id)
      and every fewer in 0..way.route.clicks.size { not ways.finishes_in(@chart, id, fewer) }
  }

  // It's known to be the quickest unless an open state is near enough to beat it.
  claim if succeeds and result is some(way) {
    @chart.states.position(state) is some(id)
      and way.is_known_quickest == not ways.may_be_beaten(@chart, id, way.route.clicks.size)
  }

  claim if succeeds and @is_complete() and result is some(way) { way.is_known_quickest }

  // Nobody is sent along a way that they can't take.
  claim every logic: Logic {
    if succeeds and @is_of(logic) and result is some(way) { way.route.is_real(logic) }
  }

  // With nothing unknown, nobody who could finish is told otherwise.
  claim every logic: Logic {
    if succeeds and @is_of(logic) and @is_complete() and logic.leads_to(@start(), state) {
      (result is not none) == logic.can_finish(state)
    }
  } by {
    @finds_what_is_reachable(logic, state)
    @verdict_is_right(logic, state)
  }

  // Whatever the budget, nobody is sent a long way around and told that it's the quickest.
  claim every logic: Logic {
    if succeeds and @is_of(logic) and result is some(way) and way.is_known_quickest {
      logic.finishes_no_sooner(state, way.route.clicks.size)
    }
  } by {
    if result is some(way) and way.is_known_quickest and @chart.states.position(state) is some(id) {
      @hides_no_quicker_way(logic, id, way.route.clicks.size)
    }
  }

  id = try @chart.states.position(state)
  if @verdicts[id] != :can_finish { return none }

  quickest = ways.quickest(@chart, id)
  routes.replay(quickest.route)
  quickest
}

// The states on one screen that have the same verdict.
type Group { nearest: Size, count: Size }

spec fn are_nearest_first(groups: [Group]) -> Bool {
  every later in 0..groups.size {
    every earlier in 0..later { groups[earlier].nearest < groups[later].nearest }
  }
}

fn Exploration.group_by_screen(self, verdict: Verdict) -> Map<Text, Group> {
  claim every screen, group in result {
    group.nearest < @verdicts.size
      and @verdicts[group.nearest] == verdict
      and @chart.states.key_at(group.nearest).screen == screen
  }

  claim every id in 0..@verdicts.size {
    if @verdicts[id] == verdict {
      result.get(@chart.states.key_at(id).screen) is some(group) and group.nearest <= id
    }
  }

  claim every screen, group in result { group.count == @count_on(screen, verdict, @verdicts.size) }
  claim are_nearest_first(result.values())

  // Ids are in order of distance from the start, so a group's first is its nearest.
  var groups = Map<Text, Group>()
  for id, given in @verdicts {
    invariant every screen, group in groups {
      group.nearest < id
        and @verdicts[group.nearest] == verdict
        and @chart.states.key_at(group.nearest).screen == screen
    }

    invariant every done in 0..id {
      if @verdicts[done] == verdict {
        groups.get(@chart.states.key_at(done).screen) is some(group) and group.nearest <= done
      }
    }

    invariant every screen: Text {
      @count_on(screen, verdict, id)
        == if groups.get(screen) is some(group) { group.count } else { 0 }
    }

    invariant are_nearest_first(groups.values())

    if given != verdict { continue }
    screen = @chart.states.key_at(id).screen
    groups.get_or_insert(screen, Group { nearest: id, count: 0 }).count += 1
  }

  groups
}

fn Exploration.findings(self, verdict: Verdict) -> List<Finding> {
  claim every logic: Logic {
    if @is_of(logic) and form_follows(logic) { succeeds }
  }

  claim if succeeds { @sums_up(result, verdict) }
  claim if succeeds { (result.size > 0) == @verdicts.has(verdict) }
  claim if succeeds { @are_counted(result, verdict) and are_in_order(result) }
  claim if succeeds {
    every finding in result { @turns_at(finding.route, finding.turning_point, verdict) }
  }

  claim if succeeds {
    every finding in result { routes.replay(finding.route) returned _ }
  }

  claim every logic: Logic {
    if succeeds and @is_of(logic) {
      every finding in result { @is_nearest(finding, verdict, logic) }
    }
  } by {
    prove every id in 0..@verdicts.size {
      logic.takes_at_least(@chart.states.key_at(0), @chart.states.key_at(id), @chart.depths[id])
    } by {
      @chart.depth_is_least(logic, id)
    }
  }

  groups = @group_by_screen(verdict)
  var findings = List<Finding>()
  for screen, group in groups {
    invariant every done, earlier in groups {
      _rest.has(done) or any finding in findings {
        finding.screen == done and finding.route.clicks.size == @chart.depths[earlier.nearest]
      }
    }

    invariant findings.size + _rest.size() == groups.size

    invariant every at, finding in findings {
      finding.screen == groups.keys()[at]
        and finding.state_count == groups.values()[at].count
        and finding.route.clicks.size == @chart.depths[groups.values()[at].nearest]
    }

    route = @replayed_route(group.nearest)
    turning_point = @turning_point(route, verdict)
    findings.push(Finding { screen, state_count: group.count, route, turning_point })
  }

  findings
}

fn Exploration.turning_point(self, route: Route, verdict: Verdict) -> Size {
  claim @turns_at(route, result, verdict)

  if @verdict_of(route.start) == verdict { return 0 }
  at = route.clicks.find_where(click => @verdict_of(click.state) == verdict)
    else panic("a finding's route ends in a state with its verdict")
  at + 1
}

fn Exploration.unreached(self, screens: [Text]) -> List<Text> {
  claim every screen: Text {
    result.has(screen)
      == (screens.has(screen) and every state in @chart.states.keys() { state.screen != screen })
  }

  var reached = Set<Text>()
  for state in @chart.states { reached.add(state.screen) }
  prove every screen: Text {
    reached.has(screen) == any state in @chart.states.keys() { state.screen == screen }
  }

  listed = Set.of(screens).keys()
  prove every screen: Text { listed.has(screen) == screens.has(screen) }
  listed.filter(screen => not reached.has(screen))
}
