// Forms for tests, written as lists of arrows.

import ./form { Form, State }
import ./routes { Route }

// An action that leads from one named state to another.
pub data Arrow { from: Text, action: Text, to: Text }

pub type ArrowForm { pub arrows: List<Arrow> }

// Reads lines such as "home start question", each of which is an arrow.
pub fn ArrowForm.new(lines: [Str]) -> ArrowForm {
  ArrowForm {
    arrows: lines.map(line => {
      [from, action, to] = line.words().list() else panic("an arrow has three words")
      Arrow { from, action, to }
    }),
  }
}

// Returns the form with more arrows, which are listed after its own.
pub fn ArrowForm.plus(self, lines: [Str]) -> ArrowForm {
  ArrowForm { arrows: @arrows + ArrowForm(lines).arrows }
}

pub ArrowForm is Form {
  fn actions(self, state: State) -> List<Text> {
    @arrows.filter(arrow => named(arrow.from) == state).map(arrow => arrow.action)
  }

  fn next(self, state: State, action: Str) -> State {
    arrow = @arrows.first_where(each => named(each.from) == state and each.action == action)
      else panic("only an action that the form offers is tried")
    named(arrow.to)
  }
}

// "pay/2" is a state on the screen "pay" that has saved "2". Any state on the screen "done" is an
// ending.
pub fn named(name: Str) -> State {
  (screen, saved) = name.cut('/')
  State { screen, saved: copy (saved else "").bytes, is_ending: screen == "done" }
}

pub fn actions_of(route: Route) -> List<Text> { route.clicks.map(click => click.action) }

// Going back from the rent question strands the applicant.
pub fn stranding_form() -> ArrowForm {
  ArrowForm([
    "home start rent",
    "rent submit done",
    "rent back home/again",
    "home/again start check",
    "check back home/again",
  ])
}

// Going back makes the payment expire, and then it's always refused.
pub fn expiring_form() -> ArrowForm {
  ArrowForm([
    "details continue payment",
    "payment pay done",
    "payment back details/expired",
    "details/expired continue payment/expired",
    "payment/expired pay payment/expired",
    "payment/expired back details/expired",
  ])
}
