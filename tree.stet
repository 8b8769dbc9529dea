// How a breadth-first search first came to each of its states. A state's place is its position in
// the order that the search met them, so the search began at place 0.

import ./reach { is_link_to }

// The place of the state that a click was made from, and the click's position among its actions.
pub data Arrival { from: Size, at: Size }

pub type Tree {
  // How each place was first reached. Only place 0 has none.
  pub readonly arrivals: List<Arrival?>,
  // How many clicks each place is from place 0.
  pub readonly depths: ProofOnly<List<Size>>,
}
  claim @arrivals.size == @depths.size >= 1 and @arrivals[0] is none and @depths[0] == 0
  // Each later place was reached from an earlier one, which is one click nearer.
  claim every place in 1..@arrivals.size {
    @arrivals[place] is some(arrival)
      and arrival.from < place
      and @depths[place] <= place
      and @depths[place] == @depths[arrival.from] + 1
  }

// Returns the id of the state at a place. `ids` has one for each place, or is none for the search
// that gave the states their ids, since its places are the same as those.
pub fn id_at(ids: read Set<Size>?, place: Size) -> Size {
  if ids is some(listed) { listed.key_at(place) } else { place }
}

// Each arrival is one of the links.
pub spec fn Tree.follows(self, links: [List<Size>], ids: read Set<Size>?) -> Bool {
  (if ids is some(listed) { listed.size == @arrivals.size }) and every place in 1..@arrivals.size {
    @arrivals[place] is some(arrival)
      and is_link_to(links, id_at(ids, arrival.from), arrival.at, id_at(ids, place))
  }
}

// Places are in order of depth, and none is more than a click deeper than the next in line.
pub spec fn Tree.is_breadth_first(self, next: Size) -> Bool {
  every later in 0..@depths.size {
    (every earlier in 0..later { @depths[earlier] <= @depths[later] })
      and (next >= @depths.size or @depths[later] <= @depths[next] + 1)
  }
}

pub fn Tree.new() -> Tree {
  claim result.arrivals.size == 1

  Tree { arrivals: [none], depths: proof_only([0]) }
}

// Gives the next place to a state that hasn't been met before.
pub fn Tree.add(edit self, arrival: Arrival) {
  proved require arrival.from < @arrivals.size

  @arrivals.push(arrival)
  @depths = proof_only(@depths + [@depths[arrival.from] + 1])
}

// Counts the clicks to one place, since keeping every depth would slow a long search.
pub fn Tree.depth_of(self, end: Size) -> Size {
  proved require end < @arrivals.size
  claim terminates
  claim result == @depths[end]

  var clicks: Size = 0, place = end
  while @arrivals[place] is some(arrival) {
    decreases place

    clicks += 1
    place = arrival.from
  }

  clicks
}
