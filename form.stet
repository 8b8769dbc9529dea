// What the library knows about a form.

// Where a person is in a form. Two states are the same only if all of their fields are equal.
pub data State {
  // The name of the screen that the person sees.
  screen: Text,
  // Everything else that decides what happens next, such as the answers so far, in any encoding.
  // Leave out times and session ids, or no state will ever repeat.
  saved: List<u8>,
  // Whether this is a proper ending. Nothing after an ending is explored.
  is_ending: Bool,
}

// An action, and the state that follows it.
pub data Click { action: Text, state: State }
