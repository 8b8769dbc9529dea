// Decides which states can finish, by working backward from the endings.

// Whether a person can finish from a state.
pub type Verdict =
  // It's an ending, or some clicks lead from it to one.
  | can_finish
  // Everything that can be reached from it was explored, and none of that is an ending.
  | trap
  // No way to finish was found, but the budget ran out before every way was tried.
  | unknown

// Returns a verdict for each state. `is_ending` has an item for every state, and `links` says where
// each of the first few leads. The rest are open: nobody knows where they lead.
pub fn judge(links: [List<Size>], is_ending: [Bool]) -> List<Verdict> {
  count = is_ending.size
  sources = reversed_links(links, count)
  can_finish = work_backward(sources, is_ending)
  may_escape = work_backward(sources, List.filled_by(count, id => id >= links.size))
  List.filled_by(count, id => verdict_for(can_finish[id], may_escape[id]))
}

table verdict_for(can_finish: Bool, may_escape: Bool) -> Verdict {
  true  | _     => :can_finish
  false | true  => :unknown
  false | false => :trap
}

// Returns, for each state, the states that lead to it in one click.
fn reversed_links(links: [List<Size>], count: Size) -> List<List<Size>> {
  var sources = List.filled(count, List<Size>())
  for from, targets in links {
    for to in targets { sources[to].push(from) }
  }

  sources
}

// Marks each state that is a goal or leads to one.
fn work_backward(sources: [List<Size>], is_goal: [Bool]) -> List<Bool> {
  var is_marked = copy is_goal, pending = List<Size>()
  for id, goal in is_goal {
    if goal { pending.push(id) }
  }

  while pending.pop() is some(to) {
    for from in sources[to] {
      if not is_marked[from] {
        is_marked[from] = true
        pending.push(from)
      }
    }
  }

  is_marked
}
