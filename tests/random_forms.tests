// Makes forms of any shape, for comparing the library with its model. Each starts at "a/1".

import random
import ../helpers { Arrow, named }

// The states of a loose form or a ladder.
const loose_names: List<Text> = [
  "a/1", "a/2", "a/3", "b/1", "b/2", "c/1", "c/2", "d", "done/1", "done/2",
]

// The states that a tangled form leads onward through, in order.
const onward_names: List<Text> = ["b/1", "b/2", "b/3", "b/4", "a/2", "a/3", "c/1", "c/2"]

// Every state that any of these forms may have.
pub const every_name: List<Text> = Set.of(loose_names + onward_names).keys()

// Every screen that they may have, and one that none has.
pub const screens: List<Text> = ["a", "b", "c", "d", "done", "nowhere"]

// Gives each state up to three actions, which lead anywhere.
pub fn loose_arrows(edit rng: random.Rng) -> List<Arrow> {
  var arrows = List<Arrow>()
  for from in loose_names {
    for n in 0..rng.below(4) {
      arrows.push(Arrow {
        from,
        action: "action {n}",
        to: loose_names[rng.below(loose_names.size)],
      })
    }
  }

  arrows
}

// A loose form seldom has a mistake with both sure and possible clicks. This one leads onward
// through states that share a screen, with a dead end near the start that many actions lead to. The
// actions come in any order, and a state may list one twice.
fn tangled_arrows(edit rng: random.Rng) -> List<Arrow> {
  var arrows = List<Arrow>()
  for n, to in ["d", "b/1", "b/2", "b/3"] {
    arrows.push(Arrow { from: "a/1", action: "action {n}", to })
  }

  rng.shuffle(edit arrows)
  for at, from in onward_names {
    choices =
      ["d", "d", "d", "done/1", "done/2"] + onward_names[min(at + 3, onward_names.size - 3)..]
    targets = List.filled_by(3, _ => choices[rng.below(choices.size)])
    for _ in 0..3 + rng.below(3) {
      n = rng.below(targets.size)
      arrows.push(Arrow { from, action: "action {n}", to: targets[n] })
    }
  }

  arrows
}

pub fn loose_or_tangled_arrows(edit rng: random.Rng) -> List<Arrow> {
  if rng.below(2) == 0 { loose_arrows(edit rng) } else { tangled_arrows(edit rng) }
}

// An open state is seldom near enough to matter in the forms above. In this one the start has a way
// to finish, and the other states are a ladder that leads away from it, mostly with ways back.
pub fn ladder_arrows(edit rng: random.Rng) -> List<Arrow> {
  rungs = loose_names.filter(name => not named(name).is_ending)
  var arrows: List<Arrow> = [Arrow { from: "a/1", action: "quit", to: "done/1" }]
  for at, from in rungs {
    if rungs.get(at + 1) is some(to) { arrows.push(Arrow { from, action: "on", to }) }
    if at > 0 and rng.below(8) > 0 {
      arrows.push(Arrow { from, action: "back", to: rungs[at - 1] })
    }

    if rng.below(3) == 0 {
      arrows.push(Arrow { from, action: "jump", to: loose_names[rng.below(loose_names.size)] })
    }
  }

  rng.shuffle(edit arrows)
  arrows
}
