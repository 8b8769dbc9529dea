// The part of a form that has been explored. It's built breadth first, and uses no port.

part proofs/chart

import ./form { Click, State }
import ./logic { Logic }
import ./reach { Clicks, fits, has_no_shortcut, is_link, reaches, reaches_in }

// How a state was first reached.
type Arrival { from: Size, action: Text }

// A state's id is its position in `states`, and the start's is 0. States are explored in that
// order, so those that have no entry in `links` yet are the search's queue.
pub type Chart {
  pub readonly states: Set<State>,
  // The ids that each explored state leads to, one for each of its actions.
  pub readonly links: List<List<Size>>,
  // One for each state. Only the start has none.
  arrivals: List<Arrival?>,
  // How many clicks each state is from the start.
  pub readonly depths: ProofOnly<List<Size>>,
  // The clicks that were recorded for each explored state, just as the form gave them.
  pub readonly answers: ProofOnly<List<List<Click>>>,
}
  claim 1 <= @states.size and fits(@links, @states.size)
  claim @arrivals.size == @states.size and @depths.size == @states.size
  claim are_arrivals(@arrivals, @depths, @links)
  claim is_breadth_first(@depths, @links.size)
  claim has_no_shortcut(@links, @depths)
  claim @answers.size == @links.size
  claim every id in 0..@links.size { stand_for(@links[id], @answers[id], @states.keys()) }
  claim arrive_by(@arrivals, @answers, @states.keys())

// Each state but the start was reached by a link from an earlier one, which is one click nearer.
spec fn are_arrivals(arrivals: [Arrival?], depths: [Size], links: [List<Size>]) -> Bool {
  arrivals.size == depths.size >= 1
    and arrivals[0] is none
    and depths[0] == 0
    and every id in 1..arrivals.size {
      arrivals[id] is some(arrival)
        and arrival.from < id
        and depths[id] <= id
        and is_link(links, arrival.from, id)
        and depths[id] == depths[arrival.from] + 1
    }
}

// Each arrival is one of the clicks that were recorded for the state that it's from.
spec fn arrive_by(arrivals: [Arrival?], answers: [List<Click>], states: [State]) -> Bool {
  arrivals.size == states.size and every id in 0..arrivals.size {
    if arrivals[id] is some(arrival) {
      arrival.from < answers.size and any click in answers[arrival.from] {
        click.action == arrival.action and click.state == states[id]
      }
    }
  }
}

// States are in order of depth, and none is more than a click deeper than the next in line.
spec fn is_breadth_first(depths: [Size], next: Size) -> Bool {
  every later in 0..depths.size {
    (every earlier in 0..later { depths[earlier] <= depths[later] })
      and (next >= depths.size or depths[later] <= depths[next] + 1)
  }
}

pub fn Chart.new(start: State) -> Chart {
  claim result.states.size == 1 and result.states.key_at(0) == start and result.links.size == 0

  Chart {
    states: Set.of([start]),
    links: [],
    arrivals: [none],
    depths: proof_only([0]),
    answers: proof_only([]),
  }
}

// Returns the state to explore next, or none if they've all been explored.
pub fn Chart.next_in_line(self) -> read State? {
  if @links.size < @states.size { @states.key_at(@links.size) } else { none }
}

// The ids are those of the clicks' states, in order.
pub spec fn stand_for(ids: [Size], clicks: [Click], states: [State]) -> Bool {
  ids.size == clicks.size and every at in 0..ids.size {
    ids[at] < states.size and states[ids[at]] == clicks[at].state
  }
}

// Records all the clicks that can be made in the state that's next in line.
pub fn Chart.record(edit self, clicks: [Click]) {
  require @links.size < @states.size
  claim terminates
  claim (old @states).keys().is_prefix_of(@states.keys())
  claim @states.size <= old @states.size + clicks.size
  claim @links.size == old @links.size + 1 and (old @links).is_prefix_of(@links)
  claim stand_for(@links[old @links.size], clicks, @states.keys())
  claim @answers == old @answers + [clicks]

  from = @links.size
  @answers = proof_only(@answers + [clicks])
  var targets = List<Size>()
  for click in clicks {
    invariant @arrivals.size == @states.size and @depths.size == @states.size
    invariant arrive_by(@arrivals, @answers, @states.keys())

    if @states.position(click.state) is some(id) {
      targets.push(id)
    } else {
      targets.push(@states.size)
      @states.add(click.state)
      @arrivals.push(Arrival { from, action: click.action })
      @depths = proof_only(@depths + [@depths[from] + 1])
    }
  }

  @links.push(targets)
}

// The state was explored, and this is one of the clicks that were recorded for it.
pub spec fn Chart.has_click(self, from: State, click: Click) -> Bool {
  @states.position(from) is some(id) and id < @answers.size and @answers[id].has(click)
}

// What was recorded for each explored state is what this logic says.
pub spec fn Chart.matches(self, logic: Logic) -> Bool {
  every id, clicks in @answers { logic.has_clicks(@states.key_at(id), clicks) }
}

// Returns a shortest list of clicks that leads from the start to a state.
pub fn Chart.clicks_to(self, id: Size) -> List<Click> {
  require id < @states.size
  claim terminates
  claim result.size == @depths[id]
  claim if result.last() is some(last) { last.state == @states.key_at(id) } else { id == 0 }
  claim every at, click in result {
    @has_click(if at == 0 { @states.key_at(0) } else { result[at - 1].state }, click)
  }

  claim reaches_in(@links, 0, id, result.size)
  claim every fewer in 0..result.size { not reaches_in(@links, 0, id, fewer) } by {
    reach.depth_is_least(@links, @depths, 0, id, fewer)
  }

  var clicks = List<Click>(), at = id
  while @arrivals[at] is some(arrival) {
    invariant at < @states.size and clicks.size + @depths[at] == @depths[id]
    invariant reaches_in(@links, at, id, clicks.size)
    invariant if clicks.size > 0 { clicks[0].state == @states.key_at(id) } else { at == id }
    invariant every later, click in clicks {
      @has_click(
        if later + 1 < clicks.size { clicks[later + 1].state } else { @states.key_at(at) },
        click,
      )
    }

    decreases at

    clicks.push(Click { action: arrival.action, state: @states.key_at(at) })
    at = arrival.from
  }

  clicks.reverse()
  clicks
}
