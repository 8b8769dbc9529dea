// Finds the quickest way from a state to an ending, by the clicks that a chart has recorded.

import ./chart { Chart, Link, is_breadth_first, leads_to }
import ./form { Click }
import ./reach { Clicks, reaches, reaches_in }
import ./routes { Route }

// A way to finish from some state.
pub data Way {
  // The fewest explored clicks that lead from that state to an ending.
  route: Route,
  // The whole form has no quicker way. If this is false, a state that the budget left open is near
  // enough that it may lead to an ending sooner.
  is_known_quickest: Bool,
}

// A breadth-first walk along a chart's links. It's made afresh for each question, and holds only
// the states that it has met, so a state that's near an ending is cheap to ask about in any chart.
type Walk {
  // The ids of those states, nearest first. Ties are in the order of their routes' actions.
  ids: Set<Size>,
  // How each was first reached, where `from` is a position in `ids`. Only the first has none.
  arrivals: List<Link?>,
  // How many clicks each is from the first.
  depths: ProofOnly<List<Size>>,
}

// Each state but the first was reached by a link from an earlier one, which is one click nearer.
spec fn Walk.follows(self, chart: Chart) -> Bool {
  @arrivals.size == @ids.size >= 1
    and @depths.size == @ids.size
    and (every id in @ids.keys() { id < chart.states.size })
    and @arrivals[0] is none
    and @depths[0] == 0
    and every at in 1..@ids.size {
      @arrivals[at] is some(arrival)
        and arrival.from < at
        and @depths[at] <= at
        and @depths[at] == @depths[arrival.from] + 1
        and leads_to(
          chart.links,
          Link { from: @ids.key_at(arrival.from), at: arrival.at },
          @ids.key_at(at),
        )
    }
}

// The walk has met the state, within this many clicks.
spec fn Walk.has_met(self, id: Size, clicks: Int) -> Bool {
  @ids.position(id) is some(at) and at < @depths.size and @depths[at] <= clicks
}

// No state before `next` in line is an ending, and the walk has met all that they lead to.
spec fn Walk.has_passed(self, chart: Chart, next: Size) -> Bool {
  @follows(chart)
    and next <= @ids.size
    and is_breadth_first(@depths, next)
    and every at in 0..next {
      id = @ids.key_at(at)
      not chart.states.key_at(id).is_ending
        and (id >= chart.links.size
          or every to in chart.links[id] { @has_met(to, @depths[at] + 1) })
    }
}

// This many of the chart's links lead from the state to an ending.
pub spec fn finishes_in(chart: Chart, from: Size, clicks: Int) -> Bool {
  any end in 0..chart.states.size {
    chart.states.key_at(end).is_ending and reaches_in(chart.links, from, end, clicks)
  }
}

// The links lead from the state to an open one in at least two fewer clicks than this. It takes a
// click more to finish from there, so a way through it may be quicker.
pub spec fn may_be_beaten(chart: Chart, from: Size, clicks: Int) -> Bool {
  chart.opens_before(from, clicks - 1)
}

// Returns the way with the fewest clicks from a state that can finish. Among equally few, it takes
// the action that's listed first, at the first click where they differ.
pub fn quickest(chart: Chart, from: Size) -> Way {
  proved require from < chart.states.size
  proved require any clicks: Clicks { finishes_in(chart, from, clicks.count) }
  spec route = result.route
  claim terminates
  claim never panics
  claim route.start == chart.states.key_at(from) and route.end().is_ending
  claim chart.has_route(route)
  claim every fewer in 0..route.clicks.size { not finishes_in(chart, from, fewer) }
  claim result.is_known_quickest == not may_be_beaten(chart, from, route.clicks.size)

  var walk = Walk { ids: Set.of([from]), arrivals: [none], depths: proof_only([0]) }
  var next: Size = 0
  while not chart.states.key_at(walk.ids.key_at(next)).is_ending {
    invariant walk.has_passed(chart, next) and walk.ids.key_at(0) == from
    invariant next < walk.ids.size <= chart.states.size
    decreases chart.states.size - next

    // A state that the budget left open has no links to follow.
    targets = chart.links.get(walk.ids.key_at(next)) else []
    walk.meet(next, targets, proof_only(chart))
    next += 1
    proof pigeonhole_in_range(walk.ids.keys(), id => id, 0, chart.states.size)
    prove every clicks: Clicks {
      if finishes_in(chart, from, clicks.count) { next < walk.ids.size }
    } by {
      walk.ending_is_ahead(chart, next, 0, clicks.count)
    }
  }

  prove every fewer in 0..walk.depths[next] { not finishes_in(chart, from, fewer) } by {
    walk.ending_is_ahead(chart, next, 0, fewer)
  }

  Way {
    route: walk.route_to(chart, next),
    is_known_quickest: not walk.has_near_open_state(chart, next),
  }
}

// Returns whether an open state is at least two clicks nearer than the state at `end`.
fn Walk.has_near_open_state(self, chart: Chart, end: Size) -> Bool {
  proved require @has_passed(chart, end) and end < @ids.size
  spec from = @ids.key_at(0)
  claim terminates
  claim result == may_be_beaten(chart, from, @depths[end])

  prove every at in 0..end { reaches_in(chart.links, from, @ids.key_at(at), @depths[at]) } by {
    @depth_is_real(chart, at, @ids.key_at(at), 0)
  }

  prove every open in chart.links.size..chart.states.size {
    every fewer in 0..@depths[end] - 1 {
      if reaches_in(chart.links, from, open, fewer) { @has_met(open, fewer) }
    }
  } by {
    @misses_nothing_nearer(chart, end, 0, open, fewer)
  }

  // The first that the walk passed is the nearest.
  for at in 0..end {
    if @ids.key_at(at) >= chart.links.size {
      return @depth_of(at, proof_only(chart)) + 2 <= @depth_of(end, proof_only(chart))
    }
  }

  false
}

// Counts the clicks to one position, since keeping every depth would slow a long walk.
fn Walk.depth_of(self, end: Size, chart: ProofOnly<Chart>) -> Size {
  proved require @follows(chart) and end < @ids.size
  claim terminates
  claim result == @depths[end]

  var clicks: Size = 0, at = end
  while @arrivals[at] is some(arrival) {
    decreases at

    clicks += 1
    at = arrival.from
  }

  clicks
}

// The first state reaches whatever a later one does, by way of that state's arrivals.
proof fn Walk.depth_is_real(self, chart: Chart, at: Size, to: Size, clicks: Int) {
  require @follows(chart), at < @ids.size
  claim if reaches_in(chart.links, @ids.key_at(at), to, clicks) {
    reaches_in(chart.links, @ids.key_at(0), to, @depths[at] + clicks)
  }

  decreases at

  if @arrivals[at] is some(arrival) { @depth_is_real(chart, arrival.from, to, clicks + 1) }
}

// The walk has met every state that's nearer than the one at the head of the line.
proof fn Walk.misses_nothing_nearer(
  self,
  chart: Chart,
  next: Size,
  at: Size,
  to: Size,
  clicks: Int,
) {
  require @has_passed(chart, next), next < @ids.size, at < @ids.size

  spec total = @depths[at] + clicks
  claim if reaches_in(chart.links, @ids.key_at(at), to, clicks) and total < @depths[next] {
    @has_met(to, total)
  }

  decreases max(clicks, 0)

  id = @ids.key_at(at)
  if clicks > 0 and at < next and id < chart.links.size {
    prove every step in chart.links[id] {
      if reaches_in(chart.links, step, to, clicks - 1) and total < @depths[next] {
        @has_met(to, total)
      }
    } by {
      if @ids.position(step) is some(later) {
        @misses_nothing_nearer(chart, next, later, to, clicks - 1)
      }
    }
  }
}

// A way to an ending has to go through a state that's still in line. So the line isn't empty, and
// no ending is nearer than the state at its head.
proof fn Walk.ending_is_ahead(self, chart: Chart, next: Size, at: Size, clicks: Int) {
  require @has_passed(chart, next), at < @ids.size
  claim if finishes_in(chart, @ids.key_at(at), clicks) {
    next < @ids.size and @depths[next] <= @depths[at] + clicks
  }

  decreases max(clicks, 0)

  id = @ids.key_at(at)
  if clicks > 0 and at < next and id < chart.links.size {
    prove every to in chart.links[id] {
      if finishes_in(chart, to, clicks - 1) {
        next < @ids.size and @depths[next] <= @depths[at] + clicks
      }
    } by {
      if @ids.position(to) is some(later) { @ending_is_ahead(chart, next, later, clicks - 1) }
    }
  }
}

// Puts the states that one leads to in line, unless they've been met before.
fn Walk.meet(edit self, from: Size, targets: [Size], chart: ProofOnly<Chart>) {
  proved require @has_passed(chart, from) and from < @ids.size
  proved require not chart.states.key_at(@ids.key_at(from)).is_ending
  proved require targets == (chart.links.get(@ids.key_at(from)) else [])
  claim @has_passed(chart, from + 1) and @ids.key_at(0) == (old @ids).key_at(0)

  for at, to in targets {
    invariant @has_passed(chart, from)
    invariant (old @ids).keys().is_prefix_of(@ids.keys())
    invariant every done in 0..at { @has_met(targets[done], @depths[from] + 1) }

    if @ids.add(to) {
      @arrivals.push(Link { from, at })
      @depths = proof_only(@depths + [@depths[from] + 1])
    }
  }
}

// Returns the route by which the walk first came to one of its positions.
fn Walk.route_to(self, chart: Chart, end: Size) -> Route {
  proved require @follows(chart) and end < @ids.size
  spec goal = chart.states.key_at(@ids.key_at(end))
  claim terminates
  claim result.start == chart.states.key_at(@ids.key_at(0)) and result.end() == goal
  claim chart.has_route(result) and result.clicks.size == @depths[end]

  var clicks = List<Click>(), at = end
  while @arrivals[at] is some(arrival) {
    invariant at < @ids.size and clicks.size + @depths[at] == @depths[end]
    invariant if clicks.size > 0 { clicks[0].state == goal } else { at == end }
    invariant every later, click in clicks {
      chart.has_click(
        if later + 1 < clicks.size {
          clicks[later + 1].state
        } else {
          chart.states.key_at(@ids.key_at(at))
        },
        click,
      )
    }

    decreases at

    action = chart.action_of(Link { from: @ids.key_at(arrival.from), at: arrival.at })
    clicks.push(Click { action, state: chart.states.key_at(@ids.key_at(at)) })
    at = arrival.from
  }

  clicks.reverse()
  Route { start: chart.states.key_at(@ids.key_at(0)), clicks }
}
