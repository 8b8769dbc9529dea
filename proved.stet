// What a form's author can rely on after exploring it and asking for a report. These claims are
// about what happens to people in the form, and don't mention how the search works.

import ./deadends { Exploration }
import ./form { Click, State }
import ./logic { Logic, form_follows }
import ./mistake_report { Cause, MistakeReport }
import ./screen_report { Finding, Report }
import ./routes { Route }

// Wherever a person gets to, they can still finish.
spec fn strands_nobody(logic: Logic, start: State) -> Bool {
  every state: State {
    if logic.leads_to(start, state) { logic.can_finish(state) }
  }
}

// A person can get to a state on the screen.
spec fn shows(logic: Logic, start: State, screen: Text) -> Bool {
  any state: State { logic.leads_to(start, state) and state.screen == screen }
}

spec fn is_sound(logic: Logic, start: State, screens: [Text]) -> Bool {
  strands_nobody(logic, start) and every screen in screens { shows(logic, start, screen) }
}

// There's no way to finish at the turning point, or at the end of the route.
spec fn is_stranded(finding: Finding, logic: Logic) -> Bool {
  not logic.can_finish(finding.route.state_after(finding.turning_point))
    and not logic.can_finish(finding.route.end())
}

// Until the marked click, there was still a way to finish.
spec fn blames_right_click(finding: Finding, logic: Logic) -> Bool {
  every fewer in 0..finding.turning_point { logic.can_finish(finding.route.state_after(fewer)) }
}

spec fn is_right_about(found: Exploration, state: State, logic: Logic) -> Bool {
  (if found.is_called(state, :can_finish) { logic.can_finish(state) })
    and (if found.is_called(state, :trap) { not logic.can_finish(state) })
    and (if found.has_found(state) { logic.leads_to(found.start(), state) })
    and (if found.is_complete() and logic.leads_to(found.start(), state) { found.has_found(state) })
}

// Makes the two calls that a caller does. The claims hold for any logic that the form's answers
// fit.
pub fn check(start: State, budget: u64, screens: [Text], logic: ProofOnly<Logic>) -> Report {
  claim if form_follows(logic) { succeeds }

  // Only a sound form passes, and only a faulty one fails, whatever the budget.
  claim if form_follows(logic) and succeeds and result.outcome == :passed {
    is_sound(logic, start, screens)
  }

  claim if form_follows(logic) and succeeds and result.outcome == :failed {
    not is_sound(logic, start, screens)
  }

  claim if form_follows(logic) and succeeds {
    (every finding in result.traps { finding.is_real(logic, start) })
      and (every finding in result.unknown { finding.is_real(logic, start) })
  }

  claim if form_follows(logic) and succeeds {
    every finding in result.traps { is_stranded(finding, logic) }
  }

  // With nothing unknown, the report is the whole truth.
  claim if form_follows(logic) and succeeds and result.unknown.is_empty() {
    every finding in result.traps { blames_right_click(finding, logic) }
  }

  claim if form_follows(logic) and succeeds and result.unknown.is_empty() {
    every state: State {
      if logic.leads_to(start, state) and not logic.can_finish(state) {
        any finding in result.traps { finding.screen == state.screen }
      }
    }
  }

  claim if form_follows(logic) and succeeds and result.unknown.is_empty() {
    every screen in screens {
      result.unreached_screens.has(screen) == not shows(logic, start, screen)
    }
  }

  found = deadends.explore(start, budget)
  prove every state: State {
    if found.is_of(logic) { is_right_about(found, state, logic) }
  } by {
    found.verdict_is_right(logic, state)
    found.finds_what_is_reachable(logic, state)
  }

  summary = found.report(screens)
  prove every finding in summary.traps { found.is_called(finding.route.end(), :trap) }
  prove every screen in summary.unreached_screens {
    screens.has(screen) and every state: State {
      if found.has_found(state) { state.screen != screen }
    }
  }

  prove if found.is_of(logic) {
    every finding in summary.traps { finding.is_real(logic, start) }
  }

  prove if found.is_of(logic) {
    every finding in summary.unknown { finding.is_real(logic, start) }
  }

  prove if found.is_of(logic) and summary.traps.size > 0 { not strands_nobody(logic, start) } by {
    prove is_right_about(found, summary.traps[0].route.end(), logic)
  }

  prove if found.is_of(logic) and found.is_complete() {
    every screen in summary.unreached_screens { not shows(logic, start, screen) }
  }

  summary
}

// A person can get to the state and could still finish there, but can't once they make this click.
spec fn really_strands(logic: Logic, start: State, state: State, click: Click) -> Bool {
  logic.leads_to(start, state)
    and logic.can_finish(state)
    and logic.allows(state, click)
    and not logic.can_finish(click.state)
}

spec fn avoids(route: Route, accepted: [Cause]) -> Bool {
  every at, click in route.clicks {
    not accepted.has(Cause { screen: route.state_after(at).screen, action: click.action })
  }
}

// Does the same for the report by mistake.
pub fn check_by_mistake(
  start: State,
  budget: u64,
  screens: [Text],
  accepted: [Cause],
  logic: ProofOnly<Logic>,
) -> MistakeReport {
  claim if form_follows(logic) { succeeds }
  claim if form_follows(logic) and succeeds {
    every mistake in result.mistakes { mistake.is_real(logic, start) }
  }

  // With nothing unknown, no mistake is missing, and none is in doubt.
  claim if form_follows(logic) and succeeds and result.unknown_count == 0 {
    every state: State {
      every click: Click {
        if really_strands(logic, start, state, click) { result.has_mistake(state, click) }
      }
    }
  }

  claim if succeeds and result.unknown_count == 0 {
    every mistake in result.mistakes { mistake.is_sure }
  }

  // If the form passes, a person who makes no accepted click can always finish.
  claim if form_follows(logic) and succeeds and result.outcome == :passed {
    every route: Route {
      if route.start == start and route.is_real(logic) and avoids(route, accepted) {
        logic.can_finish(route.end())
      }
    }
  }

  found = deadends.explore(start, budget)
  summary = found.report_by_mistake(screens, accepted)
  prove if found.is_of(logic) and found.is_complete() {
    every state: State {
      every click: Click {
        if really_strands(logic, start, state, click) { found.saw_stranding(state, click) }
      }
    }
  } by {
    prove every state: State {
      every click: Click {
        if really_strands(logic, start, state, click) { found.saw_stranding(state, click) }
      }
    } by {
      found.finds_what_is_reachable(logic, state)
      found.sees_every_stranding(logic, state, click)
    }
  }

  prove if found.is_of(logic) and summary.outcome == :passed {
    every route: Route {
      if route.start == start and route.is_real(logic) and avoids(route, accepted) {
        logic.can_finish(route.end())
      }
    }
  } by {
    found.verdict_is_right(logic, start)
    prove logic.can_finish(start)
    prove strands_only_by(found, accepted)
    prove every route: Route {
      if route.start == start and route.is_real(logic) and avoids(route, accepted) {
        logic.can_finish(route.end())
      }
    } by {
      stays_safe(found, logic, accepted, route, route.clicks.size)
    }
  }

  summary
}

spec fn strands_only_by(found: Exploration, accepted: [Cause]) -> Bool {
  every state: State {
    every click: Click {
      if found.saw_stranding(state, click) {
        accepted.has(Cause { screen: state.screen, action: click.action })
      }
    }
  }
}

// A person who keeps away from the accepted clicks can still finish after each of their own.
proof fn stays_safe(
  found: Exploration,
  logic: Logic,
  accepted: [Cause],
  route: Route,
  count: Size,
) {
  require found.is_of(logic), found.is_complete(), strands_only_by(found, accepted)
  require route.start == found.start(), logic.can_finish(route.start)
  require route.is_real(logic), avoids(route, accepted), count <= route.clicks.size
  claim found.has_found(route.state_after(count)) and logic.can_finish(route.state_after(count))
  decreases count

  if count > 0 {
    stays_safe(found, logic, accepted, route, count - 1)
    found.sees_every_stranding(logic, route.state_after(count - 1), route.clicks[count - 1])
  }
}

// Asks for both reports on one search, with nothing accepted. They have the same outcome, even if
// the form doesn't behave.
pub fn both_reports(found: Exploration, screens: [Text]) -> (Report, MistakeReport) {
  claim if succeeds { result.0.outcome == result.1.outcome }

  (found.report(screens), found.report_by_mistake(screens, []))
}
