// The part of a form that has been explored. It's built breadth first, and uses no port.

part proofs/chart

import ./form { Click, State }
import ./logic { Logic }
import ./reach { Clicks, fits, has_no_shortcut, is_link, reaches, reaches_in }
import ./routes { Route }
import ./tree { Arrival, Tree, id_at }

// A click that was recorded: the id of the state that it's made from, and its position among that
// state's actions.
pub data Link { from: Size, at: Size }

// A state's id is its position in `states`, and the start's is 0. States are explored in that
// order, so those that have no entry in `links` yet are the search's queue.
pub type Chart {
  pub readonly states: Set<State>,
  // The ids that each explored state leads to, one for each of its actions.
  pub readonly links: List<List<Size>>,
  // The different lists of actions that were offered. Most states on a screen share one.
  menus: Set<List<Text>>,
  // The position in `menus` of each explored state's actions.
  menu_ids: List<Size>,
  // How each state was first reached from the start. Its place there is its id.
  pub readonly tree: Tree,
  // The clicks that were recorded for each explored state, just as the form gave them.
  pub readonly answers: ProofOnly<List<List<Click>>>,
}
  claim 1 <= @states.size and fits(@links, @states.size)
  claim @tree.arrivals.size == @states.size and @tree.follows(@links, none)
  claim @tree.is_breadth_first(@links.size)
  claim has_no_shortcut(@links, @tree.depths)
  claim @answers.size == @links.size
  claim every id in 0..@links.size { stand_for(@links[id], @answers[id], @states.keys()) }
  claim @menu_ids.size == @links.size
  claim every id, menu_id in @menu_ids {
    menu_id < @menus.size and are_actions_of(@menus.key_at(menu_id), @answers[id])
  }

spec fn are_actions_of(actions: [Text], clicks: [Click]) -> Bool {
  actions.size == clicks.size and every at, click in clicks { actions[at] == click.action }
}

pub fn Chart.new(start: State) -> Chart {
  claim result.states.size == 1 and result.states.key_at(0) == start and result.links.size == 0

  Chart {
    states: Set.of([start]),
    links: [],
    menus: Set(),
    menu_ids: [],
    tree: Tree.new(),
    answers: proof_only([]),
  }
}

// Returns the state to explore next, or none if they've all been explored.
pub fn Chart.next_in_line(self) -> read State? {
  if @links.size < @states.size { @states.key_at(@links.size) } else { none }
}

// The ids are those of the clicks' states, in order.
pub spec fn stand_for(ids: [Size], clicks: [Click], states: [State]) -> Bool {
  ids.size == clicks.size and every at in 0..ids.size {
    ids[at] < states.size and states[ids[at]] == clicks[at].state
  }
}

// Records all the clicks that can be made in the state that's next in line.
pub fn Chart.record(edit self, clicks: [Click]) {
  require @links.size < @states.size
  claim terminates
  claim (old @states).keys().is_prefix_of(@states.keys())
  claim @states.size <= old @states.size + clicks.size
  claim @links.size == old @links.size + 1 and (old @links).is_prefix_of(@links)
  claim stand_for(@links[old @links.size], clicks, @states.keys())
  claim @answers == old @answers + [clicks]

  from = @links.size
  @answers = proof_only(@answers + [clicks])
  var targets = List<Size>()
  for at, click in clicks {
    invariant @tree.arrivals.size == @states.size

    // The prover can do without this, but needs a much longer search.
    invariant targets.size == at and @tree.follows(@links + [targets], none)

    if @states.position(click.state) is some(id) {
      targets.push(id)
    } else {
      targets.push(@states.size)
      @states.add(click.state)
      @tree.add(Arrival { from, at })
    }
  }

  @links.push(targets)
  @menu_ids.push(add_menu(edit @menus, clicks, @menu_ids.last()))
}

// Returns the position of the clicks' list of actions, which is added if it's new.
fn add_menu(edit menus: Set<List<Text>>, clicks: [Click], previous: Size?) -> Size {
  require if previous is some(id) { id < menus.size }
  claim result < menus.size and are_actions_of(menus.key_at(result), clicks)
  claim (old menus).keys().is_prefix_of(menus.keys())

  // Neighbors in line usually offer the same actions, and checking that needs no copy.
  if previous is some(id) and is_menu_of(menus.key_at(id), clicks) { return id }

  menu = clicks.map(click => click.action)
  if menus.position(menu) is some(id) { return id }
  menus.put(menu)
  menus.size - 1
}

fn is_menu_of(menu: [Text], clicks: [Click]) -> Bool {
  clicks.size == menu.size and every at, click in clicks { click.action == menu[at] }
}

// Returns the action that a link stands for.
pub fn Chart.action_of(self, link: Link) -> Str {
  require link.from < @links.size and link.at < @links[link.from].size
  claim result == @answers[link.from][link.at].action

  @menus.key_at(@menu_ids[link.from])[link.at]
}

// The state was explored, and this is one of the clicks that were recorded for it.
pub spec fn Chart.has_click(self, from: State, click: Click) -> Bool {
  @states.position(from) is some(id) and id < @answers.size and @answers[id].has(click)
}

// The search saw each of the route's clicks, from the state before it.
pub spec fn Chart.has_route(self, route: Route) -> Bool {
  every at, click in route.clicks { @has_click(route.state_after(at), click) }
}

// The budget left the state open: it's unexplored, and isn't an ending.
pub spec fn Chart.is_open(self, id: Int) -> Bool {
  @links.size <= id < @states.size and not @states.key_at(id).is_ending
}

// The links lead from a state to an open one in fewer clicks than this.
pub spec fn Chart.opens_before(self, from: Size, clicks: Int) -> Bool {
  any id in 0..@states.size {
    @is_open(id) and any fewer in 0..clicks { reaches_in(@links, from, id, fewer) }
  }
}

// What was recorded for each explored state is what this logic says.
pub spec fn Chart.matches(self, logic: Logic) -> Bool {
  every id, clicks in @answers { logic.has_clicks(@states.key_at(id), clicks) }
}

// Returns a shortest route from the start to a state.
pub fn Chart.route_to(self, id: Size) -> Route {
  require id < @states.size
  claim terminates
  claim result.start == @states.key_at(0) and result.end() == @states.key_at(id)
  claim @has_route(result) and result.clicks.size == @tree.depths[id]
  claim reaches_in(@links, 0, id, result.clicks.size)
  claim every fewer in 0..result.clicks.size { not reaches_in(@links, 0, id, fewer) } by {
    reach.depth_is_least(@links, @tree.depths, 0, id, fewer)
  }

  @route_along(@tree, none, id)
}

// Returns a shortest route from the start that ends with a link. The shortest to the link's target
// may end with some other click.
pub fn Chart.route_through(self, link: Link) -> Route {
  require link.from < @links.size and link.at < @links[link.from].size
  claim result.start == @states.key_at(0)
  claim @has_route(result) and result.clicks.size == @tree.depths[link.from] + 1
  claim result.state_after(result.clicks.size - 1) == @states.key_at(link.from)
  claim result.clicks.last() == @answers[link.from][link.at]

  var route = @route_to(link.from)
  state = @states.key_at(@links[link.from][link.at])
  route.clicks.push(Click { action: @action_of(link), state })
  route
}

// Returns the route by which a search along the links first came to one of its places. `ids` says
// which state is at each, as for `id_at`.
pub fn Chart.route_along(self, search: Tree, ids: read Set<Size>?, end: Size) -> Route {
  proved require end < search.arrivals.size and search.follows(@links, ids)
  proved require every place in 0..search.arrivals.size { id_at(ids, place) < @states.size }
  spec goal = @states.key_at(id_at(ids, end))
  claim terminates
  claim result.start == @states.key_at(id_at(ids, 0)) and result.end() == goal
  claim @has_route(result) and result.clicks.size == search.depths[end]
  claim reaches_in(@links, id_at(ids, 0), id_at(ids, end), result.clicks.size)

  // The clicks are gathered from the last to the first.
  var clicks = List<Click>(), place = end
  while search.arrivals[place] is some(arrival) {
    invariant place <= end and clicks.size + search.depths[place] == search.depths[end]
    invariant reaches_in(@links, id_at(ids, place), id_at(ids, end), clicks.size)
    invariant if clicks.size > 0 { clicks[0].state == goal } else { place == end }
    invariant every at, click in clicks {
      @has_click(
        if at + 1 < clicks.size { clicks[at + 1].state } else { @states.key_at(id_at(ids, place)) },
        click,
      )
    }

    decreases place

    action = @action_of(Link { from: id_at(ids, arrival.from), at: arrival.at })
    clicks.push(Click { action, state: @states.key_at(id_at(ids, place)) })
    place = arrival.from
  }

  clicks.reverse()
  Route { start: @states.key_at(id_at(ids, 0)), clicks }
}
