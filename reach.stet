// What it means for one state to lead to another, for claims to use. `links[id]` has the states
// that are one click from state `id`. A state with no entry there is unexplored.

// Every link starts and ends at one of `count` states.
pub spec fn fits(links: [List<Size>], count: Int) -> Bool {
  links.size <= count and every from in 0..links.size {
    every to in links[from] { to < count }
  }
}

pub spec fn is_link(links: [List<Size>], from: Int, to: Int) -> Bool {
  0 <= from < links.size and any target in links[from] { target == to }
}

// A state has an action at this position, and it goes to the other state.
pub spec fn is_link_to(links: [List<Size>], from: Size, at: Size, to: Size) -> Bool {
  from < links.size and at < links[from].size and links[from][at] == to
}

// Exactly this many clicks lead from one state to the other.
pub spec fn reaches_in(links: [List<Size>], from: Int, to: Int, clicks: Int) -> Bool {
  if clicks <= 0 { return clicks == 0 and from == to }
  0 <= from < links.size and any next in links[from] { reaches_in(links, next, to, clicks - 1) }
}

// A count with no upper limit, which an Int in an `any` would have.
pub spec data Clicks { count: Int }

// Some number of clicks, which may be 0, leads from one state to the other.
pub spec fn reaches(links: [List<Size>], from: Int, to: Int) -> Bool {
  any clicks: Clicks { reaches_in(links, from, to, clicks.count) }
}

// A state is one of the goals, or leads to one.
pub spec fn reaches_goal(links: [List<Size>], is_goal: [Bool], from: Int) -> Bool {
  any to in 0..is_goal.size { is_goal[to] and reaches(links, from, to) }
}

// A state reaches itself.
pub proof fn reaches_itself(links: [List<Size>], id: Int) { claim reaches(links, id, id) }

// A state reaches whatever the states that it links to do.
pub proof fn reaches_through(links: [List<Size>], from: Int, next: Int, to: Int) {
  require is_link(links, from, next)
  claim if reaches(links, next, to) { reaches(links, from, to) }

  prove every clicks: Clicks {
    if reaches_in(links, next, to, clicks.count) {
      reaches_in(links, from, to, Clicks { count: clicks.count + 1 }.count)
    }
  }
}

// A state that links to one that reaches a goal reaches a goal too.
pub proof fn one_click_earlier(links: [List<Size>], is_goal: [Bool], from: Int, next: Int) {
  require is_link(links, from, next), reaches_goal(links, is_goal, next)
  claim reaches_goal(links, is_goal, from)

  prove every to in 0..is_goal.size {
    if reaches(links, next, to) { reaches(links, from, to) }
  } by {
    reaches_through(links, from, next, to)
  }
}

// No link leads from an unmarked state to a marked one.
pub spec fn is_sealed(links: [List<Size>], is_marked: [Bool]) -> Bool {
  fits(links, is_marked.size) and every from in 0..links.size {
    every to in links[from] { is_marked[from] or not is_marked[to] }
  }
}

// Then no number of clicks does.
pub proof fn stays_unmarked(
  links: [List<Size>],
  is_marked: [Bool],
  from: Int,
  to: Int,
  clicks: Int,
) {
  require is_sealed(links, is_marked), 0 <= from < is_marked.size, 0 <= to < is_marked.size
  claim if reaches_in(links, from, to, clicks) and is_marked[to] { is_marked[from] }
  decreases max(clicks, 0)

  if clicks > 0 and from < links.size {
    prove every next in links[from] {
      if reaches_in(links, next, to, clicks - 1) and is_marked[to] { is_marked[next] }
    } by {
      stays_unmarked(links, is_marked, next, to, clicks - 1)
    }
  }
}

// So once the goals are marked and the marks are sealed, nothing that reaches a goal is unmarked.
pub proof fn marks_all(links: [List<Size>], is_goal: [Bool], is_marked: [Bool], from: Int) {
  require is_sealed(links, is_marked), is_goal.size == is_marked.size, 0 <= from < is_goal.size
  require every id in 0..is_goal.size {
    if is_goal[id] { is_marked[id] }
  }

  claim if reaches_goal(links, is_goal, from) { is_marked[from] }

  prove every to in 0..is_goal.size {
    if is_goal[to] and reaches(links, from, to) { is_marked[from] }
  } by {
    prove every clicks: Clicks {
      if reaches_in(links, from, to, clicks.count) { is_marked[from] }
    } by {
      stays_unmarked(links, is_marked, from, to, clicks.count)
    }
  }
}

// No link leads more than one click deeper.
pub spec fn has_no_shortcut(links: [List<Size>], depths: [Size]) -> Bool {
  fits(links, depths.size) and every from in 0..links.size {
    every to in links[from] { depths[to] <= depths[from] + 1 }
  }
}

// Then it takes at least as many clicks to reach a state as the depths differ by.
pub proof fn depth_is_least(links: [List<Size>], depths: [Size], from: Int, to: Int, clicks: Int) {
  require has_no_shortcut(links, depths), 0 <= from < depths.size, 0 <= to < depths.size
  claim if reaches_in(links, from, to, clicks) { depths[to] <= depths[from] + clicks }
  decreases max(clicks, 0)

  if clicks > 0 and from < links.size {
    prove every next in links[from] {
      if reaches_in(links, next, to, clicks - 1) { depths[to] <= depths[next] + clicks - 1 }
    } by {
      depth_is_least(links, depths, next, to, clicks - 1)
    }
  }
}
