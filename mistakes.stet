// What a search has to tell the form's authors, by the mistakes that they have to mend.

import ./report { Outcome }
import ./routes { Route }

// An action, and the screen that it's made on. A caller lists these to accept mistakes.
pub data Cause { screen: Text, action: Text }

// All the stranding clicks that have the same screen and action, wherever they lead. A stranding
// click leads from a state that isn't a trap into one that is.
pub data Mistake {
  screen: Text,
  // This is none if the start is a trap. The route then has no clicks, and no state is counted.
  action: Text?,
  // A person could still finish before one of the clicks, and only such clicks are counted.
  // Otherwise they're all made from unknown states, and the real mistake may come sooner.
  is_sure: Bool,
  // The caller listed its screen and action, so it doesn't fail the form.
  is_accepted: Bool,
  // How many states the counted clicks are made from.
  state_count: Size,
  // The shortest route that ends with a counted click.
  route: Route,
}

// The problems that a search found, by mistake.
pub data MistakeReport {
  outcome: Outcome,
  // How many different states were found.
  state_count: Size,
  // Those with shorter routes come first, whether or not they're accepted.
  mistakes: List<Mistake>,
  // The accepted entries that match no mistake. If any state is unknown, a larger budget may find
  // their mistakes.
  accepted_not_found: List<Cause>,
  // How many states are unknown. It's 0 exactly when every reachable state was explored.
  unknown_count: Size,
  // The listed screens that no state was on. If any state is unknown, a larger budget may reach
  // them.
  unreached_screens: List<Text>,
}
