// The part of a form that has been explored. It's built breadth first, and uses no port.

import ./form { Click, State }
import ./reach { fits, is_link, reaches_in }

// How a state was first reached.
type Arrival { from: Size, action: Text }

// A state's id is its position in `states`, and the start's is 0. States are explored in that
// order, so those that have no entry in `links` yet are the search's queue.
pub type Chart {
  pub readonly states: Set<State>,
  // The ids that each explored state leads to, one for each of its actions.
  pub readonly links: List<List<Size>>,
  // One for each state. Only the start has none.
  arrivals: List<Arrival?>,
}
  claim 1 <= @states.size and fits(@links, @states.size)

pub fn Chart.new(start: State) -> Chart {
  claim result.states.size == 1 and result.states.key_at(0) == start and result.links.size == 0

  Chart { states: Set.of([start]), links: [], arrivals: [none] }
}

// Returns the state to explore next, or none if they've all been explored.
pub fn Chart.next_in_line(self) -> read State? {
  if @links.size < @states.size { @states.key_at(@links.size) } else { none }
}

// The ids are those of the clicks' states, in order.
pub spec fn stand_for(ids: [Size], clicks: [Click], states: [State]) -> Bool {
  ids.size == clicks.size and every at in 0..ids.size {
    ids[at] < states.size and states[ids[at]] == clicks[at].state
  }
}

// Records all the clicks that can be made in the state that's next in line.
pub fn Chart.record(edit self, clicks: [Click]) {
  require @links.size < @states.size
  claim (old @states).keys().is_prefix_of(@states.keys())
  claim @links.size == old @links.size + 1 and (old @links).is_prefix_of(@links)
  claim stand_for(@links[old @links.size], clicks, @states.keys())

  from = @links.size
  var targets = List<Size>()
  for at, click in clicks {
    invariant (old @states).keys().is_prefix_of(@states.keys())
    invariant stand_for(targets, clicks[..at], @states.keys())

    if @states.position(click.state) is some(id) {
      targets.push(id)
    } else {
      targets.push(@states.size)
      @states.add(click.state)
      @arrivals.push(Arrival { from, action: click.action })
    }
  }

  @links.push(targets)
}

// Returns a shortest list of clicks that leads from the start to a state.
pub fn Chart.clicks_to(self, id: Size) -> List<Click> {
  require id < @states.size

  var clicks = List<Click>(), at = id
  while @arrivals[at] is some(arrival) {
    clicks.push(Click { action: arrival.action, state: @states.key_at(at) })
    at = arrival.from
  }

  clicks.reverse()
  clicks
}
