// Click sequences, and replaying them through the form.

import ./form { Click, Form, State }
import ./logic { Logic, form_follows }
import ./names

// A state to start in, and the clicks to make from there.
pub data Route { start: State, clicks: List<Click> }

// The state that a person is in after some of the route's clicks.
pub spec fn Route.state_after(self, count: Int) -> State {
  if 1 <= count <= @clicks.size { @clicks[count - 1].state } else { @start }
}

pub spec fn Route.end(self) -> State { @state_after(@clicks.size) }

// A person could really make these clicks, and would be in these states.
pub spec fn Route.is_real(self, logic: Logic) -> Bool {
  every at, click in @clicks { logic.allows(@state_after(at), click) }
}

// A route didn't replay. Either the form has changed, or it depends on something that isn't in its
// states, and then no verdict about it can be trusted.
pub data Diverged {
  route: Route,
  // The position in the route of the first click that went differently, counting from 0.
  at: Size,
  // Where that click led this time, or none if its action wasn't offered.
  reached: State?,
}

Diverged is Shown {
  fn text(self) -> Text {
    what = if @reached is some(state) {
      "led to a different state, on {names.quoted(state.screen)}"
    } else {
      "isn't offered"
    }

    "a route didn't replay: click {@at + 1} {what}"
  }
}

// Makes a route's clicks again. Fails unless each one is offered, and leads to the very state that
// the route has for it. An ending offers nothing.
export fn replay(route: Route) fails Diverged {
  claim if succeeds {
    every at, click in route.clicks {
      (any Form.actions(state) returned actions {
        state == route.state_after(at) and actions.has(click.action)
      })
        and (any Form.next(state, action) returned reached {
          state == route.state_after(at) and action == click.action and reached == click.state
        })
    }
  }

  // On a form that behaves, it accepts just the routes that a person could take.
  claim every logic: Logic {
    if form_follows(logic) { succeeds == route.is_real(logic) }
  }

  for at, click in route.clicks {
    state = if at == 0 { route.start } else { route.clicks[at - 1].state }
    is_offered = not state.is_ending and Form.actions(state).has(click.action)
    if not is_offered { fail Diverged { route, at, reached: none } }

    reached = Form.next(state, click.action)
    if reached != click.state { fail Diverged { route, at, reached } }
  }
}

// Returns the route once it has replayed.
pub fn replayed(take route: Route) -> Route {
  claim if succeeds { result == route and replay(result) returned _ }
  claim every logic: Logic {
    if form_follows(logic) { succeeds == route.is_real(logic) }
  }

  replay(route)
  route
}
