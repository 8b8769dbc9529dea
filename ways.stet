// Finds the quickest way from a state to an ending, by the clicks that a chart has recorded.

import ./chart { Chart, Link }
import ./form { Click }

// A breadth-first walk along a chart's links. It's made afresh for each question, and holds only
// the states that it has met, so a state that's near an ending is cheap to ask about in any chart.
type Walk {
  // The ids of those states, nearest first. Ties are in the order of their routes' actions.
  ids: Set<Size>,
  // How each was first reached, where `from` is a position in `ids`. Only the first has none.
  arrivals: List<Link?>,
}

// Returns the fewest clicks that lead to an ending from a state that can finish. Among equally few,
// it takes the action that's listed first, at the first click where they differ.
pub fn quickest(chart: Chart, from: Size) -> List<Click> {
  var walk = Walk { ids: Set.of([from]), arrivals: [none] }, next = 0
  while not chart.states.key_at(walk.ids.key_at(next)).is_ending {
    // A state that the budget left open has no links to follow.
    if chart.links.get(walk.ids.key_at(next)) is some(targets) { walk.meet(next, targets) }
    next += 1
  }

  walk.clicks_to(chart, next)
}

// Puts the states that one leads to in line, unless they've been met before.
fn Walk.meet(edit self, from: Size, targets: [Size]) {
  for at, to in targets {
    if @ids.add(to) { @arrivals.push(Link { from, at }) }
  }
}

// Returns the clicks by which the walk first came to one of its positions.
fn Walk.clicks_to(self, chart: Chart, end: Size) -> List<Click> {
  var clicks = List<Click>(), at = end
  while @arrivals[at] is some(arrival) {
    action = chart.action_of(Link { from: @ids.key_at(arrival.from), at: arrival.at })
    clicks.push(Click { action, state: chart.states.key_at(@ids.key_at(at)) })
    at = arrival.from
  }

  clicks.reverse()
  clicks
}
