// How traps and stranding clicks go together.

part of deadends

// If the start is a trap then so is every state, and no click strands anyone.
proof fn Exploration.start_traps_all(self, id: Size) {
  require @verdicts[0] == :trap, id < @verdicts.size
  claim @verdicts[id] == :trap

  prove every other in 0..@verdicts.size {
    if reaches(@chart.links, id, other) { reaches(@chart.links, 0, other) }
  } by {
    @chart.start_reaches(id, other)
  }
}

// Otherwise the way to a trap has a stranding click somewhere.
proof fn Exploration.trap_has_mistake(self, id: Size) {
  require @verdicts[0] != :trap, id < @verdicts.size
  claim if @verdicts[id] == :trap {
    any cause: Cause { @is_mistake(cause) }
  }

  decreases id

  if @verdicts[id] == :trap {
    @chart.has_earlier_link(id)
    prove every from in 0..min(id, @chart.links.size) {
      every at, to in @chart.links[from] {
        if to == id {
          any cause: Cause { @is_mistake(cause) }
        }
      }
    } by {
      @trap_has_mistake(from)
      cause = Cause {
        screen: @chart.states.key_at(from).screen,
        action: @chart.answers[from][at].action,
      }

      prove if @verdicts[from] != :trap { @strands(from, at, cause) and @is_mistake(cause) }
    }
  }
}

proof fn Exploration.mistakes_go_with_traps(self) {
  claim (any cause: Cause { @is_mistake(cause) })
    == (@verdicts[0] != :trap and @verdicts.has(:trap))

  if @verdicts[0] == :trap {
    prove every id in 0..@verdicts.size { @verdicts[id] == :trap } by { @start_traps_all(id) }
  } else {
    prove every id in 0..@verdicts.size {
      if @verdicts[id] == :trap {
        any cause: Cause { @is_mistake(cause) }
      }
    } by {
      @trap_has_mistake(id)
    }
  }
}
