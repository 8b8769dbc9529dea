// What the library knows about a form.

import ./logic { Logic, form_follows }

// Where a person is in a form. Two states are the same only if all of their fields are equal.
pub data State {
  // The name of the screen that the person sees.
  screen: Text,
  // Everything else that decides what happens next, such as the answers so far, in any encoding.
  // Leave out times and session ids, or no state will ever repeat.
  saved: List<u8>,
  // Whether this is a proper ending. Nothing after an ending is explored.
  is_ending: Bool,
}

// An action, and the state that follows it.
pub data Click { action: Text, state: State }

// The form's own logic, which the caller provides. Its answers have to depend only on the
// arguments. It's never asked about an ending.
pub port Form {
  // Lists sample actions for a state, such as "answer: yes" or "back". Only these are tried.
  actions(state: State) readonly -> List<Text>
    proved require not state.is_ending

  // Returns the state that follows one of those actions. If the form refuses the action, return the
  // same state.
  next(state: State, action: Str) readonly -> State
    proved require not state.is_ending
}

// Tries each of a state's actions.
pub fn clicks_from(state: State) -> List<Click> {
  proved require not state.is_ending
  claim terminates
  claim Form.actions.calls.size == 1 and Form.next.calls.size == result.size
  claim any Form.actions(asked) returned actions {
    asked == state and actions == result.map(click => click.action)
  }

  claim every click in result {
    any Form.next(from, action) returned reached {
      from == state and action == click.action and reached == click.state
    }
  }

  claim every logic: Logic {
    if form_follows(logic) { logic.has_clicks(state, result) }
  }

  Form.actions(state).map(action => Click { action, state: Form.next(state, action) })
}
