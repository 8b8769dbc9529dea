// Builds the report by screen, which sums up a search by the screens that its traps and its unknown
// states are on.

part of deadends

// Sums up the problems by screen. `screens` lists those that a person is meant to be able to reach.
// Each route is replayed through the form first.
export fn Exploration.report(self, screens: [Text]) -> Report fails Diverged {
  // There's always a report, if the form still answers as it did in the search.
  claim terminates
  claim never panics
  claim every logic: Logic {
    if @is_of(logic) and form_follows(logic) { succeeds }
  }

  claim if succeeds {
    @sums_up(result.traps, :trap) and @sums_up(result.unknown, :unknown)
  }

  claim if succeeds {
    @are_counted(result.traps, :trap) and @are_counted(result.unknown, :unknown)
  }

  claim every logic: Logic {
    if succeeds and @is_of(logic) {
      (every finding in result.traps { @is_nearest(finding, :trap, logic) })
        and (every finding in result.unknown { @is_nearest(finding, :unknown, logic) })
    }
  }

  claim if succeeds { are_in_order(result.traps) and are_in_order(result.unknown) }
  claim if succeeds {
    (every finding in result.traps { @turns_at(finding.route, finding.turning_point, :trap) })
      and (every finding in result.unknown {
        @turns_at(finding.route, finding.turning_point, :unknown)
      })
  }

  claim if succeeds {
    (every finding in result.traps { routes.replay(finding.route) returned _ })
      and (every finding in result.unknown { routes.replay(finding.route) returned _ })
  }

  claim if succeeds { @are_unreached(result.unreached_screens, screens) }

  // A form never passes while someone might be stranded, and never fails just for lack of budget.
  claim if succeeds {
    (result.outcome == :passed)
      == (result.unreached_screens.size == 0
        and every verdict in @verdicts { verdict == :can_finish })
  }

  claim if succeeds {
    (result.outcome == :failed)
      == (@verdicts.has(:trap) or (@is_complete() and result.unreached_screens.size > 0))
  }

  claim if succeeds {
    (result.outcome == :inconclusive) == (not @is_complete() and not @verdicts.has(:trap))
  }

  claim if succeeds { result.unknown.is_empty() == @is_complete() }
  claim if succeeds { result.state_count == @chart.states.size }

  traps = @findings(:trap)
  unknown = @findings(:unknown)
  unreached_screens = @unreached(screens)
  outcome = reports.outcome_for(
    has_problem: traps.size > 0,
    has_unknown: unknown.size > 0,
    has_missing: unreached_screens.size > 0,
  )

  Report { outcome, state_count: @chart.states.size, traps, unknown, unreached_screens }
}

// Each finding leads to a state with the verdict, and each such state has a finding on its screen.
spec fn Exploration.sums_up(self, findings: [Finding], verdict: Verdict) -> Bool {
  (every finding in findings {
    any id in 0..@verdicts.size {
      @verdicts[id] == verdict
        and @is_shortest_to(finding.route, id)
        and finding.route.end().screen == finding.screen
    }
  })
    and (every id in 0..@verdicts.size {
      if @verdicts[id] == verdict {
        any finding in findings {
          finding.screen == @chart.states.key_at(id).screen
            and finding.route.clicks.size <= @chart.tree.depths[id]
        }
      }
    })
}

// The finding's route is real, and the whole form has no shorter way to any state that it counts.
spec fn Exploration.is_nearest(self, finding: Finding, verdict: Verdict, logic: Logic) -> Bool {
  route = finding.route
  route.is_real(logic) and every id, state in @chart.states.keys() {
    if @verdicts[id] == verdict and state.screen == finding.screen {
      logic.takes_at_least(route.start, state, route.clicks.size)
    }
  }
}

// Each finding has the number of states that are on its screen and have the verdict.
spec fn Exploration.are_counted(self, findings: [Finding], verdict: Verdict) -> Bool {
  every finding in findings {
    finding.state_count == @count_on(finding.screen, verdict, @verdicts.size)
  }
}

// How many of the states before `end` are on a screen and have a verdict.
spec fn Exploration.count_on(self, screen: Str, verdict: Verdict, end: Int) -> Int {
  states = @chart.states.keys()
  range_list(0, end)
    .count(id => 0 <= id < states.size and @verdicts[id] == verdict and states[id].screen == screen)
}

// The route first comes to a state with the verdict after this many clicks.
spec fn Exploration.turns_at(self, route: Route, clicks: Int, verdict: Verdict) -> Bool {
  @is_called(route.state_after(clicks), verdict)
    and every fewer in 0..clicks { not @is_called(route.state_after(fewer), verdict) }
}

// No screen has two of the findings, and those with shorter routes come first.
spec fn are_in_order(findings: [Finding]) -> Bool {
  every later in 0..findings.size {
    every earlier in 0..later {
      findings[earlier].screen != findings[later].screen
        and findings[earlier].route.clicks.size <= findings[later].route.clicks.size
    }
  }
}

fn Exploration.findings(self, verdict: Verdict) -> List<Finding> {
  claim every logic: Logic {
    if @is_of(logic) and form_follows(logic) { succeeds }
  }

  claim if succeeds { @sums_up(result, verdict) }
  claim if succeeds { (result.size > 0) == @verdicts.has(verdict) }
  claim if succeeds { @are_counted(result, verdict) and are_in_order(result) }
  claim if succeeds {
    every finding in result { @turns_at(finding.route, finding.turning_point, verdict) }
  }

  claim if succeeds {
    every finding in result { routes.replay(finding.route) returned _ }
  }

  claim every logic: Logic {
    if succeeds and @is_of(logic) {
      every finding in result { @is_nearest(finding, verdict, logic) }
    }
  } by {
    @chart.depths_are_least(logic)
  }

  groups = @group_by_screen(verdict)
  var findings = List<Finding>()
  for screen, group in groups {
    invariant every done, earlier in groups {
      _rest.has(done) or any finding in findings {
        finding.screen == done and finding.route.clicks.size == @chart.tree.depths[earlier.nearest]
      }
    }

    invariant findings.size + _rest.size() == groups.size

    invariant every at, finding in findings {
      finding.screen == groups.keys()[at]
        and finding.state_count == groups.values()[at].count
        and finding.route.clicks.size == @chart.tree.depths[groups.values()[at].nearest]
    }

    route = routes.replayed(@chart.route_to(group.nearest))
    turning_point = @turning_point(route, verdict)
    findings.push(Finding { screen, state_count: group.count, route, turning_point })
  }

  findings
}

fn Exploration.turning_point(self, route: Route, verdict: Verdict) -> Size {
  claim @turns_at(route, result, verdict)

  if @verdict_of(route.start) == verdict { return 0 }
  at = route.clicks.find_where(click => @verdict_of(click.state) == verdict)
    else panic("a finding's route ends in a state with its verdict")
  at + 1
}

// The states on one screen that have the same verdict.
type Group { nearest: Size, count: Size }

spec fn are_nearest_first(groups: [Group]) -> Bool {
  every later in 0..groups.size {
    every earlier in 0..later { groups[earlier].nearest < groups[later].nearest }
  }
}

fn Exploration.group_by_screen(self, verdict: Verdict) -> Map<Text, Group> {
  claim every screen, group in result {
    group.nearest < @verdicts.size
      and @verdicts[group.nearest] == verdict
      and @chart.states.key_at(group.nearest).screen == screen
  }

  claim every id in 0..@verdicts.size {
    if @verdicts[id] == verdict {
      result.get(@chart.states.key_at(id).screen) is some(group) and group.nearest <= id
    }
  }

  claim every screen, group in result { group.count == @count_on(screen, verdict, @verdicts.size) }
  claim are_nearest_first(result.values())

  // Ids are in order of distance from the start, so a group's first is its nearest.
  var groups = Map<Text, Group>()
  for id, given in @verdicts {
    invariant every screen, group in groups {
      group.nearest < id
        and @verdicts[group.nearest] == verdict
        and @chart.states.key_at(group.nearest).screen == screen
    }

    invariant every done in 0..id {
      if @verdicts[done] == verdict {
        groups.get(@chart.states.key_at(done).screen) is some(group) and group.nearest <= done
      }
    }

    invariant every screen: Text {
      @count_on(screen, verdict, id)
        == if groups.get(screen) is some(group) { group.count } else { 0 }
    }

    invariant are_nearest_first(groups.values())

    if given != verdict { continue }
    screen = @chart.states.key_at(id).screen
    groups.get_or_insert(screen, Group { nearest: id, count: 0 }).count += 1
  }

  groups
}
