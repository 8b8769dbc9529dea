// How traps and stranding clicks go together, in a chart and in the whole form, and what the
// tallies hold while they're being made.

part of deadends

// If the start is a trap then so is every state, and no click strands anyone.
proof fn Exploration.start_traps_all(self, id: Size) {
  require @verdicts[0] == :trap, id < @verdicts.size
  claim @verdicts[id] == :trap

  prove every other in 0..@verdicts.size {
    if reaches(@chart.links, id, other) { reaches(@chart.links, 0, other) }
  } by {
    @chart.start_reaches(id, other)
  }
}

// Otherwise the way to a trap has a stranding click somewhere.
proof fn Exploration.trap_has_mistake(self, id: Size) {
  require @verdicts[0] != :trap, id < @verdicts.size
  claim if @verdicts[id] == :trap {
    any cause: Cause { @is_mistake(cause) }
  }

  decreases id

  if @verdicts[id] == :trap {
    @chart.has_earlier_link(id)
    prove every from in 0..min(id, @chart.links.size) {
      every at, to in @chart.links[from] {
        if to == id {
          any cause: Cause { @is_mistake(cause) }
        }
      }
    } by {
      @trap_has_mistake(from)
      cause = Cause {
        screen: @chart.states.key_at(from).screen,
        action: @chart.answers[from][at].action,
      }

      prove if @verdicts[from] != :trap {
        @is_stranding_link(from, at, cause) and @is_mistake(cause)
      }
    }
  }
}

proof fn Exploration.mistakes_go_with_traps(self) {
  claim (any cause: Cause { @is_mistake(cause) })
    == (@verdicts[0] != :trap and @verdicts.has(:trap))

  if @verdicts[0] == :trap {
    prove every id in 0..@verdicts.size { @verdicts[id] == :trap } by { @start_traps_all(id) }
  } else {
    prove every id in 0..@verdicts.size {
      if @verdicts[id] == :trap {
        any cause: Cause { @is_mistake(cause) }
      }
    } by {
      @trap_has_mistake(id)
    }
  }
}

proof fn Exploration.stranding_is_mistake(self, state: State, click: Click) {
  spec cause = Cause { screen: state.screen, action: click.action }
  claim if @saw_stranding(state, click) { @is_mistake(cause) }
}

// What a mistake says about the chart is true of the whole form.
proof fn Exploration.mistake_is_real(self, logic: Logic, mistake: Mistake, accepted: [Cause]) {
  require @is_of(logic)
  require if mistake.action is some(action) {
    @describes(mistake, Cause { screen: mistake.screen, action }, accepted)
  } else {
    @verdicts[0] == :trap and @is_at_start(mistake)
  }

  claim mistake.is_real(logic, @start())

  before = mistake.route.state_after(mistake.route.clicks.size - 1)
  @verdict_is_right(logic, before)
  @verdict_is_right(logic, mistake.route.end())
  @chart.depths_are_least(logic)
}

// If nothing was left open, the search saw every click that really strands a person.
pub proof fn Exploration.sees_every_stranding(self, logic: Logic, state: State, click: Click) {
  require @is_of(logic), @is_complete(), @has_found(state), logic.allows(state, click)
  claim @has_found(click.state)
  claim if logic.can_finish(state) and not logic.can_finish(click.state) {
    @saw_stranding(state, click)
  }

  @verdict_is_right(logic, state)
  prove @chart.has_click(state, click)
}

// The tallies are right for the clicks of the states before `from`, and for its own before `at`.
spec fn Exploration.are_tallies_before(
  self,
  tallies: Map<Cause, Tally>,
  from: Int,
  at: Int,
) -> Bool {
  (every cause, tally in tallies {
    tally.first.from <= tally.last_from <= from
      and @is_stranding_link(tally.first.from, tally.first.at, cause)
      and @counts(tally.first.from, cause)
  })
    and (every cause: Cause {
      // `from` is in a tally's count just when it's that tally's last.
      is_counted = @counts(from, cause)
        and any done in 0..at { @is_stranding_link(from, done, cause) }
      if tallies.get(cause) is some(tally) {
        (tally.last_from == from) == is_counted
          and tally.state_count == @count_by(cause, from) + if is_counted { 1 } else { 0 }
      } else {
        not is_counted and @count_by(cause, from) == 0
      }
    })
    and (every cause: Cause {
      every done in 0..from {
        if @counts(done, cause) {
          tallies.get(cause) is some(tally) and tally.first.from <= done
        }
      }
    })
    and are_first_come(tallies.values())
}
