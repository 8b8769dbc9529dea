// What a chart shows about the whole form, including the part that wasn't explored.

part of chart

// Unexplored states hide no shortcut. A way that leaves the chart does so from an open state, and
// no state that was found is more than a click deeper than that.
proof fn Chart.has_no_hidden_shortcut(self, logic: Logic, from: Size, to: Size, clicks: Int) {
  require @matches(logic), from < @states.size, to < @states.size
  claim if logic.leads_in(@states.key_at(from), @states.key_at(to), clicks) {
    @depths[to] <= @depths[from] + clicks
  }

  decreases max(clicks, 0)

  if clicks > 0 and from < @links.size {
    logic.first_click(@states.key_at(from), @answers[from], @states.key_at(to), clicks)
    prove every at, click in @answers[from] {
      if logic.leads_in(click.state, @states.key_at(to), clicks - 1) {
        @depths[to] <= @depths[from] + clicks
      }
    } by {
      @has_no_hidden_shortcut(logic, @links[from][at], to, clicks - 1)
    }
  }
}

// So a state's depth is the fewest clicks that lead to it in the whole form.
pub proof fn Chart.depth_is_least(self, logic: Logic, id: Size) {
  require @matches(logic), id < @states.size
  claim logic.takes_at_least(@states.key_at(0), @states.key_at(id), @depths[id])

  prove every fewer in 0..@depths[id] {
    not logic.leads_in(@states.key_at(0), @states.key_at(id), fewer)
  } by {
    @has_no_hidden_shortcut(logic, 0, id, fewer)
  }
}
