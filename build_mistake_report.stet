// Builds the report by mistake, which sums up a search by the clicks that strand people.

part of deadends

import ./reports

// Sums up the problems by mistake. `screens` lists those that a person is meant to be able to
// reach, and `accepted` the mistakes that are known and shouldn't fail the form. Each route is
// replayed through the form first.
export fn Exploration.report_by_mistake(self, screens: [Text], accepted: [Cause]) -> MistakeReport
    fails Diverged {
  // There's always a report, if the form still answers as it did in the search.
  claim terminates
  claim never panics
  claim every logic: Logic {
    if @is_of(logic) and form_follows(logic) { succeeds }
  }

  claim if succeeds and @verdicts[0] == :trap {
    result.mistakes.size == 1 and @is_at_start(result.mistakes[0])
  }

  claim if succeeds and @verdicts[0] != :trap { @are_the_mistakes(result.mistakes, accepted) }
  claim if succeeds {
    every mistake in result.mistakes { routes.replay(mistake.route) returned _ }
  }

  claim if succeeds {
    every entry: Cause {
      result.accepted_not_found.has(entry)
        == (accepted.has(entry)
          and every mistake in result.mistakes { not mistake.has_cause(entry) })
    }
  }

  claim if succeeds { @are_unreached(result.unreached_screens, screens) }

  claim if succeeds {
    result.outcome
      == if any mistake in result.mistakes { not mistake.is_accepted } {
        :failed
      } else if not @is_complete() {
        :inconclusive
      } else if result.unreached_screens.size > 0 or result.accepted_not_found.size > 0 {
        :failed
      } else {
        :passed
      }
  }

  claim if succeeds { result.state_count == @chart.states.size }
  claim if succeeds {
    result.unknown_count == @verdicts.count(verdict => verdict == :unknown)
  }

  claim if succeeds { (result.unknown_count == 0) == @is_complete() }

  // An author who's told that something is unknown is also told where it begins.
  claim if succeeds {
    (result.unknown_route is not none) == @verdicts.has(:unknown)
  }

  claim if succeeds and result.unknown_route is some(route) {
    @leads_to_first_unknown(route) and routes.replay(route) returned _
  }

  claim every logic: Logic {
    if succeeds and @is_of(logic) and result.unknown_route is some(route) {
      route.is_real(logic) and @has_no_nearer_unknown(logic, route.clicks.size)
    }
  }

  // No trap goes unmentioned.
  claim if succeeds { (result.mistakes.size > 0) == @verdicts.has(:trap) }

  // Every explored way into a trap enters it by the screen and action of a reported mistake.
  claim every state: State {
    every click: Click {
      if succeeds and @saw_stranding(state, click) { result.has_mistake(state, click) }
    }
  } by {
    @stranding_is_mistake(state, click)
  }

  claim every logic: Logic {
    if succeeds and @is_of(logic) {
      every mistake in result.mistakes { mistake.is_real(logic, @start()) }
    }
  } by {
    prove every mistake in result.mistakes { mistake.is_real(logic, @start()) } by {
      @mistake_is_real(logic, mistake, accepted)
    }
  }

  proof @mistakes_go_with_traps()
  entries = Set.of(accepted)
  prove every entry: Cause { entries.keys().has(entry) == accepted.has(entry) }
  tallies = @group_by_cause()
  mistakes = if @verdicts[0] == :trap { [@mistake_at_start()] } else { @mistakes(tallies, entries) }

  // If the start is a trap there are no tallies, so every entry is left over, as it should be.
  prove every cause: Cause {
    tallies.has(cause) == any mistake in mistakes { mistake.has_cause(cause) }
  }

  accepted_not_found = entries.keys().filter(entry => not tallies.has(entry))
  unknown_count = @verdicts.count(verdict => verdict == :unknown)
  unreached_screens = @unreached(screens)
  outcome = reports.outcome_for(
    has_problem: mistakes.any(mistake => not mistake.is_accepted),
    has_unknown: unknown_count > 0,
    has_missing: unreached_screens.size > 0 or accepted_not_found.size > 0,
  )

  MistakeReport {
    outcome,
    state_count: @chart.states.size,
    mistakes,
    accepted_not_found,
    unknown_count,
    unknown_route: @route_to_unknown(),
    unreached_screens,
  }
}

// The route is a shortest one to an unknown state, and no other is fewer clicks from the start.
spec fn Exploration.leads_to_first_unknown(self, route: Route) -> Bool {
  (any id in 0..@verdicts.size { @verdicts[id] == :unknown and @is_shortest_to(route, id) })
    and every id in 0..@verdicts.size {
      if @verdicts[id] == :unknown { route.clicks.size <= @chart.tree.depths[id] }
    }
}

// The whole form has no way to an unknown state that has fewer clicks than this.
spec fn Exploration.has_no_nearer_unknown(self, logic: Logic, clicks: Int) -> Bool {
  every id, state in @chart.states.keys() {
    if @verdicts[id] == :unknown { logic.takes_at_least(@start(), state, clicks) }
  }
}

fn Exploration.route_to_unknown(self) -> Route? {
  claim every logic: Logic {
    if @is_of(logic) and form_follows(logic) { succeeds }
  }

  claim if succeeds { (result is not none) == @verdicts.has(:unknown) }
  claim if succeeds and result is some(route) {
    @leads_to_first_unknown(route) and routes.replay(route) returned _
  }

  claim every logic: Logic {
    if succeeds and @is_of(logic) and result is some(route) {
      route.is_real(logic) and @has_no_nearer_unknown(logic, route.clicks.size)
    }
  } by {
    @chart.depths_are_least(logic)
  }

  // Ids are in the order of their routes, so the first is the nearest, and wins a tie.
  routes.replayed(@chart.route_to(try @verdicts.find(:unknown)))
}

// The search saw this click lead from a state that isn't a trap into one that is.
pub spec fn Exploration.saw_stranding(self, state: State, click: Click) -> Bool {
  @chart.has_click(state, click) and not @is_called(state, :trap) and @is_called(click.state, :trap)
}

// A state's link is a stranding click with this screen and action.
spec fn Exploration.is_stranding_link(self, from: Int, at: Int, cause: Cause) -> Bool {
  0 <= from < @chart.links.size
    and 0 <= at < @chart.links[from].size
    and @verdicts[from] != :trap
    and @verdicts[@chart.links[from][at]] == :trap
    and @chart.states.key_at(from).screen == cause.screen
    and @chart.answers[from][at].action == cause.action
}

// The state has such a link.
spec fn Exploration.has_stranding_link(self, from: Int, cause: Cause) -> Bool {
  0 <= from < @chart.links.size
    and any at in 0..@chart.links[from].size { @is_stranding_link(from, at, cause) }
}

// Some stranding click has this screen and action.
spec fn Exploration.is_mistake(self, cause: Cause) -> Bool {
  any from in 0..@chart.links.size { @has_stranding_link(from, cause) }
}

// And one of those is made from a state that can finish.
spec fn Exploration.is_sure(self, cause: Cause) -> Bool {
  any from in 0..@chart.links.size {
    @verdicts[from] == :can_finish and @has_stranding_link(from, cause)
  }
}

// The state has a click that the mistake counts.
spec fn Exploration.counts(self, from: Int, cause: Cause) -> Bool {
  @has_stranding_link(from, cause) and (@verdicts[from] == :can_finish or not @is_sure(cause))
}

// How many of the states before `end` have one.
spec fn Exploration.count_by(self, cause: Cause, end: Int) -> Int {
  range_list(0, end).count(from => @counts(from, cause))
}

// The route leads from the start, by clicks that the search saw, to a state that the mistake
// counts. No such state is nearer. Then it makes the stranding click.
spec fn Exploration.is_shortest_by(self, route: Route, cause: Cause) -> Bool {
  before = route.clicks.size - 1
  before >= 0
    and route.start == @start()
    and @chart.has_route(route)
    and route.clicks[before].action == cause.action
    and @is_called(route.end(), :trap)
    and (@chart.states.position(route.state_after(before)) is some(id) and @counts(id, cause))
    and every from in 0..@chart.links.size {
      if @counts(from, cause) { before <= @chart.tree.depths[from] }
    }
}

spec fn Exploration.describes(self, mistake: Mistake, cause: Cause, accepted: [Cause]) -> Bool {
  mistake.is_sure == @is_sure(cause)
    and mistake.is_accepted == accepted.has(cause)
    and mistake.state_count == @count_by(cause, @chart.links.size)
    and @is_shortest_by(mistake.route, cause)
}

// There's exactly one for each screen and action that strands a person, with shorter routes first.
spec fn Exploration.are_the_mistakes(self, mistakes: [Mistake], accepted: [Cause]) -> Bool {
  (every mistake in mistakes {
    mistake.action is some(action)
      and @describes(mistake, Cause { screen: mistake.screen, action }, accepted)
  })
    and (every cause: Cause {
      @is_mistake(cause) == any mistake in mistakes { mistake.has_cause(cause) }
    })
    and every later in 0..mistakes.size {
      every earlier in 0..later {
        (mistakes[earlier].screen != mistakes[later].screen
            or mistakes[earlier].action != mistakes[later].action)
          and mistakes[earlier].route.clicks.size <= mistakes[later].route.clicks.size
      }
    }
}

spec fn Exploration.is_at_start(self, mistake: Mistake) -> Bool {
  mistake.screen == @start().screen
    and mistake.action is none
    and mistake.is_sure
    and not mistake.is_accepted
    and mistake.state_count == 0
    and mistake.route.start == @start()
    and mistake.route.clicks.size == 0
}

fn Exploration.mistake_at_start(self) -> Mistake {
  claim if succeeds {
    @is_at_start(result) and routes.replay(result.route) returned _
  }

  claim every logic: Logic {
    if @is_of(logic) and form_follows(logic) { succeeds }
  }

  route = routes.replayed(@chart.route_to(0))
  Mistake {
    screen: route.start.screen,
    action: none,
    is_sure: true,
    is_accepted: false,
    state_count: 0,
    route,
  }
}

fn Exploration.mistakes(self, tallies: Map<Cause, Tally>, accepted: Set<Cause>) -> List<Mistake> {
  proved require @are_tallies(tallies)
  claim every logic: Logic {
    if @is_of(logic) and form_follows(logic) { succeeds }
  }

  claim if succeeds { @are_the_mistakes(result, accepted.keys()) }
  claim if succeeds {
    every mistake in result { routes.replay(mistake.route) returned _ }
  }

  var mistakes = List<Mistake>()
  for cause, tally in tallies {
    invariant mistakes.size + _rest.size() == tallies.size
    invariant every at, mistake in mistakes {
      mistake.has_cause(tallies.keys()[at])
        and @describes(mistake, tallies.keys()[at], accepted.keys())
        and mistake.route.clicks.size == @chart.tree.depths[tallies.values()[at].first.from] + 1
    }

    mistakes.push(Mistake {
      screen: cause.screen,
      action: cause.action,
      is_sure: @verdicts[tally.first.from] == :can_finish,
      is_accepted: accepted.has(cause),
      state_count: tally.state_count,
      route: routes.replayed(@chart.route_through(tally.first)),
    })
  }

  mistakes
}

// The counted clicks of one mistake.
type Tally {
  // The one with the shortest route, which is the first to be counted.
  first: Link,
  // The state that was counted last. A state's clicks are all looked at before the next state's, so
  // this is enough to tell whether it has been counted, with no need for a set of states.
  last_from: Size,
  // How many different states they're made from.
  state_count: Size,
}

// Each tally is of a stranding click that's counted, and counts the right number of states.
spec fn Exploration.are_tallies(self, tallies: Map<Cause, Tally>) -> Bool {
  (every cause, tally in tallies {
    @is_stranding_link(tally.first.from, tally.first.at, cause)
      and @counts(tally.first.from, cause)
      and tally.state_count == @count_by(cause, @chart.links.size)
      and every from in 0..tally.first.from { not @counts(from, cause) }
  })
    and (every cause: Cause { tallies.has(cause) == @is_mistake(cause) })
    and are_first_come(tallies.values())
}

spec fn are_first_come(tallies: [Tally]) -> Bool {
  every later in 0..tallies.size {
    every earlier in 0..later { tallies[earlier].first.from <= tallies[later].first.from }
  }
}

// Returns a tally for each mistake, with shorter routes first.
fn Exploration.group_by_cause(self) -> Map<Cause, Tally> {
  claim @are_tallies(result)

  sure = @sure_causes()

  // Ids and actions are in the order of their routes, so the tallies are made in that order too.
  var tallies = Map<Cause, Tally>()
  for from, targets in @chart.links {
    invariant @are_tallies_before(tallies, from, 0)

    if @verdicts[from] == :trap { continue }
    for at, to in targets {
      invariant @are_tallies_before(tallies, from, at)

      if @verdicts[to] != :trap { continue }
      link = Link { from, at }
      cause = @cause_of(link)

      // A sure mistake counts only the clicks that are made from states that can finish.
      if @verdicts[from] == :unknown and sure.has(cause) { continue }

      // A state may list an action twice, and still counts once.
      edit tally =
        tallies.get_or_insert(cause, Tally { first: link, last_from: from, state_count: 1 })
      if tally.last_from != from {
        tally.last_from = from
        tally.state_count += 1
      }
    }
  }

  tallies
}

// Returns the causes of the clicks that strand a person who could still finish.
fn Exploration.sure_causes(self) -> Set<Cause> {
  claim every cause: Cause { result.has(cause) == @is_sure(cause) }

  var causes = Set<Cause>()
  for from, targets in @chart.links {
    // It has the causes of just the states that are done.
    invariant every cause: Cause {
      causes.has(cause) == any done in 0..from {
        @verdicts[done] == :can_finish and @has_stranding_link(done, cause)
      }
    }

    if @verdicts[from] != :can_finish { continue }
    spec earlier = causes
    for at, to in targets {
      invariant every cause: Cause {
        causes.has(cause)
          == (earlier.has(cause) or any done in 0..at { @is_stranding_link(from, done, cause) })
      }

      if @verdicts[to] == :trap { causes.put(@cause_of(Link { from, at })) }
    }
  }

  causes
}

fn Exploration.cause_of(self, link: Link) -> Cause {
  require link.from < @chart.links.size and link.at < @chart.links[link.from].size

  Cause { screen: @chart.states.key_at(link.from).screen, action: @chart.action_of(link) }
}
