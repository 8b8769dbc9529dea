// Finds the quickest way from a state to an ending, by the clicks that a chart has recorded.

part proofs/ways

import ./chart { Chart }
import ./reach { Clicks, reaches, reaches_in }
import ./routes { Route }
import ./tree { Arrival, Tree }

// A way to finish from some state.
pub data Way {
  // The fewest explored clicks that lead from that state to an ending.
  route: Route,
  // The whole form has no quicker way. If this is false, a state that the budget left open is near
  // enough that it may lead to an ending sooner.
  is_known_quickest: Bool,
}

// A breadth-first walk along a chart's links. It's made afresh for each question, and holds only
// the states that it has met, so a state that's near an ending is cheap to ask about in any chart.
type Walk {
  // The ids of those states, nearest first. Ties are in the order of their routes' actions.
  ids: Set<Size>,
  // How each was first reached. Its place there is its position in `ids`.
  tree: Tree,
}

// The walk's states and arrivals are the chart's.
spec fn Walk.follows(self, chart: Chart) -> Bool {
  @tree.follows(chart.links, @ids) and every id in @ids.keys() { id < chart.states.size }
}

// The walk has met the state, within this many clicks.
spec fn Walk.has_met(self, id: Size, clicks: Int) -> Bool {
  @ids.position(id) is some(at) and at < @tree.depths.size and @tree.depths[at] <= clicks
}

// No state before `next` in line is an ending, and the walk has met all that they lead to.
spec fn Walk.has_passed(self, chart: Chart, next: Size) -> Bool {
  @follows(chart) and next <= @ids.size and @tree.is_breadth_first(next) and every at in 0..next {
    id = @ids.key_at(at)
    not chart.states.key_at(id).is_ending
      and (id >= chart.links.size
        or every to in chart.links[id] { @has_met(to, @tree.depths[at] + 1) })
  }
}

// This many of the chart's links lead from the state to an ending.
pub spec fn finishes_in(chart: Chart, from: Size, clicks: Int) -> Bool {
  any end in 0..chart.states.size {
    chart.states.key_at(end).is_ending and reaches_in(chart.links, from, end, clicks)
  }
}

// The links lead from the state to an open one in at least two fewer clicks than this. It takes a
// click more to finish from there, so a way through it may be quicker.
pub spec fn may_be_beaten(chart: Chart, from: Size, clicks: Int) -> Bool {
  chart.opens_before(from, clicks - 1)
}

// Returns the way with the fewest clicks from a state that can finish. Among equally few, it takes
// the action that's listed first, at the first click where they differ.
pub fn quickest(chart: Chart, from: Size) -> Way {
  proved require from < chart.states.size
  proved require any clicks: Clicks { finishes_in(chart, from, clicks.count) }
  spec route = result.route
  claim terminates
  claim never panics
  claim route.start == chart.states.key_at(from) and route.end().is_ending
  claim chart.has_route(route)
  claim every fewer in 0..route.clicks.size { not finishes_in(chart, from, fewer) }
  claim result.is_known_quickest == not may_be_beaten(chart, from, route.clicks.size)

  var walk = Walk { ids: Set.of([from]), tree: Tree.new() }
  var next: Size = 0
  while not chart.states.key_at(walk.ids.key_at(next)).is_ending {
    invariant walk.has_passed(chart, next) and walk.ids.key_at(0) == from
    invariant next < walk.ids.size <= chart.states.size
    decreases chart.states.size - next

    // A state that the budget left open has no links to follow.
    targets = chart.links.get(walk.ids.key_at(next)) else []
    walk.meet(next, targets, proof_only(chart))
    next += 1
    proof pigeonhole_in_range(walk.ids.keys(), id => id, 0, chart.states.size)
    prove every clicks: Clicks {
      if finishes_in(chart, from, clicks.count) { next < walk.ids.size }
    } by {
      walk.ending_is_ahead(chart, next, clicks.count)
    }
  }

  prove every fewer in 0..walk.tree.depths[next] { not finishes_in(chart, from, fewer) } by {
    walk.ending_is_ahead(chart, next, fewer)
  }

  Way {
    route: chart.route_along(walk.tree, walk.ids, next),
    is_known_quickest: not walk.has_near_open_state(chart, next),
  }
}

// Returns whether an open state is at least two clicks nearer than the state at `end`.
fn Walk.has_near_open_state(self, chart: Chart, end: Size) -> Bool {
  proved require @has_passed(chart, end) and end < @ids.size
  spec from = @ids.key_at(0)
  claim terminates
  claim result == may_be_beaten(chart, from, @tree.depths[end])

  prove every at in 0..end {
    reaches_in(chart.links, from, @ids.key_at(at), @tree.depths[at])
  } by {
    @depth_is_real(chart, at, @ids.key_at(at), 0)
  }

  prove every unexplored in chart.links.size..chart.states.size {
    every fewer in 0..@tree.depths[end] - 1 {
      if reaches_in(chart.links, from, unexplored, fewer) { @has_met(unexplored, fewer) }
    }
  } by {
    @misses_nothing_nearer(chart, end, 0, unexplored, fewer)
  }

  // The first that the walk passed is the nearest.
  for at in 0..end {
    if @ids.key_at(at) >= chart.links.size { return @tree.depth_of(at) + 2 <= @tree.depth_of(end) }
  }

  false
}

// Puts the states that one leads to in line, unless they've been met before.
fn Walk.meet(edit self, from: Size, targets: [Size], chart: ProofOnly<Chart>) {
  proved require @has_passed(chart, from) and from < @ids.size
  proved require not chart.states.key_at(@ids.key_at(from)).is_ending
  proved require targets == (chart.links.get(@ids.key_at(from)) else [])
  claim @has_passed(chart, from + 1) and @ids.key_at(0) == (old @ids).key_at(0)

  for at, to in targets {
    invariant @has_passed(chart, from)
    invariant (old @ids).keys().is_prefix_of(@ids.keys())
    invariant every done in 0..at { @has_met(targets[done], @tree.depths[from] + 1) }

    if @ids.add(to) { @tree.add(Arrival { from, at }) }
  }
}
