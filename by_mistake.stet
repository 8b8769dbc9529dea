// Sums up a search by the clicks that strand people.

part of deadends

// Sums up the problems by mistake. `screens` lists those that a person is meant to be able to
// reach, and `accepted` the mistakes that are known and shouldn't fail the form. Each route is
// replayed through the form first.
export fn Exploration.report_by_mistake(self, screens: [Text], accepted: [Cause]) -> MistakeReport
    fails Diverged {
  entries = Set.of(accepted)
  tallies = @group_by_cause()
  mistakes = if @verdicts[0] == :trap { [@mistake_at_start()] } else { @mistakes(tallies, entries) }
  accepted_not_found = entries.keys().filter(entry => not tallies.has(entry))
  unknown_count = @verdicts.count(verdict => verdict == :unknown)
  unreached_screens = @unreached(screens)
  outcome = report.outcome_for(
    mistakes.any(mistake => not mistake.is_accepted),
    unknown_count > 0,
    unreached_screens.size > 0 or accepted_not_found.size > 0,
  )

  MistakeReport {
    outcome,
    state_count: @chart.states.size,
    mistakes,
    accepted_not_found,
    unknown_count,
    unreached_screens,
  }
}

fn Exploration.mistake_at_start(self) -> Mistake {
  route = @replayed_route(0)
  Mistake {
    screen: route.start.screen,
    action: none,
    is_sure: true,
    is_accepted: false,
    state_count: 0,
    route,
  }
}

fn Exploration.mistakes(self, tallies: Map<Cause, Tally>, accepted: Set<Cause>) -> List<Mistake> {
  var mistakes = List<Mistake>()
  for cause, tally in tallies {
    mistakes.push(Mistake {
      screen: cause.screen,
      action: cause.action,
      is_sure: @verdicts[tally.first.from] == :can_finish,
      is_accepted: accepted.has(cause),
      state_count: tally.state_count,
      route: @replayed_route_through(tally.first),
    })
  }

  mistakes
}

// The shortest route to the trap itself may end with some other click, so it won't do here.
fn Exploration.replayed_route_through(self, link: Link) -> Route {
  var route = Route { start: @chart.states.key_at(0), clicks: @chart.clicks_to(link.from) }
  trap = @chart.states.key_at(@chart.links[link.from][link.at])
  route.clicks.push(Click { action: @chart.action_of(link), state: trap })
  routes.replay(route)
  route
}

// The counted clicks of one mistake.
type Tally { first: Link, last_from: Size, state_count: Size }

fn Exploration.group_by_cause(self) -> Map<Cause, Tally> {
  sure = @sure_causes()

  // Ids and actions are in the order of their routes, so the tallies are made in that order too.
  var tallies = Map<Cause, Tally>()
  for from, targets in @chart.links {
    if @verdicts[from] == :trap { continue }
    for at, to in targets {
      if @verdicts[to] != :trap { continue }
      link = Link { from, at }
      cause = @cause_of(link)
      if @verdicts[from] == :unknown and sure.has(cause) { continue }

      // A state may list an action twice, and still counts once.
      edit tally =
        tallies.get_or_insert(cause, Tally { first: link, last_from: from, state_count: 1 })
      if tally.last_from != from {
        tally.last_from = from
        tally.state_count += 1
      }
    }
  }

  tallies
}

// Returns the causes of the clicks that strand a person who could still finish.
fn Exploration.sure_causes(self) -> Set<Cause> {
  var causes = Set<Cause>()
  for from, targets in @chart.links {
    if @verdicts[from] != :can_finish { continue }
    for at, to in targets {
      if @verdicts[to] == :trap { causes.put(@cause_of(Link { from, at })) }
    }
  }

  causes
}

fn Exploration.cause_of(self, link: Link) -> Cause {
  Cause { screen: @chart.states.key_at(link.from).screen, action: @chart.action_of(link) }
}
