// A whole form, for claims to use. A chart is what a search saw of a form, and this is what's
// really there, whether or not the budget reached it.

import ./form { Click, Form, State }
import ./reach { Clicks }

// A form's answer to every question. A state with no entry offers no actions, and an action with no
// entry is refused.
pub spec data Logic { offered: SpecMap<State, List<Text>>, reached: SpecMap<(State, Text), State> }

pub spec fn Logic.actions(self, state: State) -> [Text] {
  if @offered.get(state) is some(actions) { actions } else { [] }
}

pub spec fn Logic.next(self, state: State, action: Text) -> State {
  @reached.get((state, action)) else state
}

// The form has behaved: each answer that it has given is this logic's.
pub spec fn form_follows(logic: Logic) -> Bool {
  (every Form.actions(state) returned actions { actions == logic.actions(state) })
    and (every Form.next(state, action) returned reached { reached == logic.next(state, action) })
}

// A person in this state can make the click. Someone who has reached an ending makes no more.
pub spec fn Logic.allows(self, from: State, click: Click) -> Bool {
  not from.is_ending
    and @actions(from).has(click.action)
    and @next(from, click.action) == click.state
}

// These are all the clicks that a person in this state can make, in the form's order.
pub spec fn Logic.has_clicks(self, from: State, clicks: [Click]) -> Bool {
  if from.is_ending { return clicks.size == 0 }
  clicks.size == @actions(from).size and every at, click in clicks {
    click.action == @actions(from)[at] and click.state == @next(from, click.action)
  }
}

// A person can get from one state to the other in exactly this many clicks.
pub spec fn Logic.leads_in(self, from: State, to: State, clicks: Int) -> Bool {
  if clicks <= 0 { return clicks == 0 and from == to }
  not from.is_ending
    and any action in @actions(from) { @leads_in(@next(from, action), to, clicks - 1) }
}

// Some number of clicks, which may be 0, takes a person from one state to the other.
pub spec fn Logic.leads_to(self, from: State, to: State) -> Bool {
  any clicks: Clicks { @leads_in(from, to, clicks.count) }
}

// A person in this state really can finish.
pub spec fn Logic.can_finish(self, from: State) -> Bool {
  any ending: State { ending.is_ending and @leads_to(from, ending) }
}

// There's no way from one state to the other that has fewer clicks than this.
pub spec fn Logic.takes_at_least(self, from: State, to: State, clicks: Int) -> Bool {
  every fewer in 0..clicks { not @leads_in(from, to, fewer) }
}

// A person in this state can't get to any ending in fewer clicks than this.
pub spec fn Logic.finishes_no_sooner(self, from: State, clicks: Int) -> Bool {
  every ending: State {
    if ending.is_ending { @takes_at_least(from, ending, clicks) }
  }
}
