// Why a walk finds the quickest way, and every open state that's near enough to beat it.

part of ways

// The first state reaches whatever a later one does, by way of that state's arrivals.
proof fn Walk.depth_is_real(self, chart: Chart, at: Size, to: Size, clicks: Int) {
  require @follows(chart), at < @ids.size
  claim if reaches_in(chart.links, @ids.key_at(at), to, clicks) {
    reaches_in(chart.links, @ids.key_at(0), to, @tree.depths[at] + clicks)
  }

  decreases at

  if @tree.arrivals[at] is some(arrival) { @depth_is_real(chart, arrival.from, to, clicks + 1) }
}

// The walk has met every state that's nearer than the one at the head of the line. If the line is
// empty, it has met all that can be reached.
proof fn Walk.misses_nothing_nearer(
  self,
  chart: Chart,
  next: Size,
  at: Size,
  to: Size,
  clicks: Int,
) {
  require @has_passed(chart, next), at < @ids.size

  spec total = @tree.depths[at] + clicks
  spec is_nearer = next == @ids.size or total < @tree.depths[next]
  claim if is_nearer and reaches_in(chart.links, @ids.key_at(at), to, clicks) {
    @has_met(to, total)
  }

  decreases max(clicks, 0)

  id = @ids.key_at(at)
  if clicks > 0 and at < next and id < chart.links.size {
    prove every step in chart.links[id] {
      if is_nearer and reaches_in(chart.links, step, to, clicks - 1) { @has_met(to, total) }
    } by {
      if @ids.position(step) is some(later) {
        @misses_nothing_nearer(chart, next, later, to, clicks - 1)
      }
    }
  }
}

// It has passed no ending. So if there's a way to one, the line isn't empty, and the state at its
// head is at least as near.
proof fn Walk.ending_is_ahead(self, chart: Chart, next: Size, clicks: Int) {
  require @has_passed(chart, next)

  spec from = @ids.key_at(0)
  spec is_ahead = next < @ids.size and @tree.depths[next] <= clicks
  claim if finishes_in(chart, from, clicks) { is_ahead }

  prove every end in 0..chart.states.size {
    if chart.states.key_at(end).is_ending and reaches_in(chart.links, from, end, clicks) {
      is_ahead
    }
  } by {
    @misses_nothing_nearer(chart, next, 0, end, clicks)
  }
}
