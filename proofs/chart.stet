// What a chart shows about the whole form, including the part that wasn't explored.

part of chart

// Unexplored states hide no shortcut. A way that leaves the chart does so from an open state, and
// no state that was found is more than a click deeper than that.
proof fn Chart.has_no_hidden_shortcut(self, logic: Logic, from: Size, to: Size, clicks: Int) {
  require @matches(logic), from < @states.size, to < @states.size
  claim if logic.leads_in(@states.key_at(from), @states.key_at(to), clicks) {
    @tree.depths[to] <= @tree.depths[from] + clicks
  }

  decreases max(clicks, 0)

  if clicks > 0 and from < @links.size {
    prove every at, click in @answers[from] {
      if logic.leads_in(click.state, @states.key_at(to), clicks - 1) {
        @tree.depths[to] <= @tree.depths[from] + clicks
      }
    } by {
      @has_no_hidden_shortcut(logic, @links[from][at], to, clicks - 1)
    }
  }
}

// So each state's depth is the fewest clicks that lead to it in the whole form.
pub proof fn Chart.depths_are_least(self, logic: Logic) {
  require @matches(logic)
  claim every id in 0..@states.size {
    logic.takes_at_least(@states.key_at(0), @states.key_at(id), @tree.depths[id])
  }

  prove every id in 0..@states.size {
    every fewer in 0..@tree.depths[id] {
      not logic.leads_in(@states.key_at(0), @states.key_at(id), fewer)
    }
  } by {
    @has_no_hidden_shortcut(logic, 0, id, fewer)
  }
}

// A way along the links is a way through the form.
proof fn Chart.links_lead_in(self, logic: Logic, from: Size, to: Size, clicks: Int) {
  require @matches(logic), from < @states.size, to < @states.size
  claim if reaches_in(@links, from, to, clicks) {
    logic.leads_in(@states.key_at(from), @states.key_at(to), clicks)
  }

  decreases max(clicks, 0)

  if clicks > 0 and from < @links.size {
    prove every at, next in @links[from] {
      if reaches_in(@links, next, to, clicks - 1) {
        logic.leads_in(@answers[from][at].state, @states.key_at(to), clicks - 1)
      }
    } by {
      @links_lead_in(logic, next, to, clicks - 1)
    }
  }
}

// The same, for any number of clicks.
pub proof fn Chart.links_are_real(self, logic: Logic, from: Size, to: Size) {
  require @matches(logic), from < @states.size, to < @states.size
  claim if reaches(@links, from, to) { logic.leads_to(@states.key_at(from), @states.key_at(to)) }

  prove every clicks: Clicks {
    if reaches_in(@links, from, to, clicks.count) {
      logic.leads_in(@states.key_at(from), @states.key_at(to), clicks.count)
    }
  } by {
    @links_lead_in(logic, from, to, clicks.count)
  }
}

// The start reaches whatever a state that was found does, by way of that state's arrivals.
pub proof fn Chart.start_reaches(self, from: Size, to: Size) {
  require from < @states.size
  claim if reaches(@links, from, to) { reaches(@links, 0, to) }
  decreases from

  if @tree.arrivals[from] is some(arrival) {
    reach.reaches_through(@links, arrival.from, from, to)
    @start_reaches(arrival.from, to)
  }
}

// Each state but the start has a link from an earlier one.
pub proof fn Chart.has_earlier_link(self, id: Size) {
  require 0 < id < @states.size
  claim any from in 0..id { is_link(@links, from, id) }
}

// A way through the form is a way along the links, click for click, unless it leaves an open state.
pub proof fn Chart.has_every_way(self, logic: Logic, from: Size, target: State, clicks: Int) {
  require @matches(logic), from < @states.size

  spec has_way = @states.position(target) is some(to) and reaches_in(@links, from, to, clicks)
  claim if logic.leads_in(@states.key_at(from), target, clicks) {
    has_way or @opens_before(from, clicks)
  }

  decreases max(clicks, 0)

  if clicks > 0 and from < @links.size {
    prove every at, click in @answers[from] {
      if logic.leads_in(click.state, target, clicks - 1) { has_way or @opens_before(from, clicks) }
    } by {
      next = @links[from][at]
      @has_every_way(logic, next, target, clicks - 1)
      prove every unexplored in @links.size..@states.size {
        every fewer in 0..clicks - 1 {
          if reaches_in(@links, next, unexplored, fewer) {
            reaches_in(@links, from, unexplored, fewer + 1)
          }
        }
      }
    }
  } else {
    prove reaches_in(@links, from, from, 0)
  }
}

// The links lead from a state to the target, or else to a state that's open.
pub spec fn Chart.heads_for(self, from: Size, target: State) -> Bool {
  any id in 0..@states.size {
    reaches(@links, from, id) and (@is_open(id) or @states.key_at(id) == target)
  }
}

// So every way through the form heads along the links, however many clicks it has.
pub proof fn Chart.misses_no_way(self, logic: Logic, from: Size, target: State) {
  require @matches(logic), from < @states.size
  claim if logic.leads_to(@states.key_at(from), target) { @heads_for(from, target) }

  prove every clicks: Clicks {
    if logic.leads_in(@states.key_at(from), target, clicks.count) { @heads_for(from, target) }
  } by {
    @has_every_way(logic, from, target, clicks.count)
  }
}
