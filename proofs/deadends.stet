// What a search's results say about the whole form.

part of deadends

// Whatever the budget was, a verdict other than unknown is right about the whole form.
pub proof fn Exploration.verdict_is_right(self, logic: Logic, state: State) {
  require @is_of(logic)
  claim if @is_called(state, :can_finish) { logic.can_finish(state) }
  claim if @is_called(state, :trap) { not logic.can_finish(state) }

  if @chart.states.position(state) is some(id) {
    prove every other in 0..@chart.states.size {
      if reaches(@chart.links, id, other) { logic.leads_to(state, @chart.states.key_at(other)) }
    } by {
      @chart.links_are_real(logic, id, other)
    }

    prove every ending: State {
      if logic.leads_to(state, ending) { @chart.heads_for(id, ending) }
    } by {
      @chart.misses_no_way(logic, id, ending)
    }
  }
}

// A person can get to each state that was found. If none is open, they can get to no other.
pub proof fn Exploration.finds_what_is_reachable(self, logic: Logic, state: State) {
  require @is_of(logic)
  claim if @has_found(state) { logic.leads_to(@start(), state) }
  claim if @is_complete() and logic.leads_to(@start(), state) { @has_found(state) }

  @chart.misses_no_way(logic, 0, state)
  if @chart.states.position(state) is some(id) {
    reach.reaches_itself(@chart.links, id)
    @chart.start_reaches(id, id)
    @chart.links_are_real(logic, 0, id)
  }
}

// If no open state is near, the whole form has no quicker way to an ending than the chart does.
proof fn Exploration.hides_no_quicker_way(self, logic: Logic, id: Size, clicks: Int) {
  require @is_of(logic), id < @chart.states.size, not ways.may_be_beaten(@chart, id, clicks)
  require every fewer in 0..clicks { not ways.finishes_in(@chart, id, fewer) }

  spec state = @chart.states.key_at(id)
  claim logic.finishes_no_sooner(state, clicks)

  prove every ending: State {
    if ending.is_ending { logic.takes_at_least(state, ending, clicks) }
  } by {
    prove every fewer in 0..clicks {
      not (ending.is_ending and logic.leads_in(state, ending, fewer))
    } by {
      @chart.has_every_way(logic, id, ending, fewer)
    }
  }
}
