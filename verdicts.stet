// Decides which states can finish, by working backward from the endings.

import ./reach { fits, is_link, reaches, reaches_goal }

// Whether a person can finish from a state.
pub type Verdict =
  // It's an ending, or some clicks lead from it to one.
  | can_finish
  // Everything that can be reached from it was explored, and none of that is an ending.
  | trap
  // No way to finish was found, but the budget ran out before every way was tried.
  | unknown

// Some clicks lead from the state to an ending.
pub spec fn has_way_to_finish(links: [List<Size>], is_ending: [Bool], id: Int) -> Bool {
  any other in 0..is_ending.size { reaches(links, id, other) and is_ending[other] }
}

// Everything that can be reached from the state has been explored, and none of it is an ending.
pub spec fn is_trap(links: [List<Size>], is_ending: [Bool], id: Int) -> Bool {
  every other in 0..is_ending.size {
    if reaches(links, id, other) { other < links.size and not is_ending[other] }
  }
}

pub spec fn are_right(verdicts: [Verdict], links: [List<Size>], is_ending: [Bool]) -> Bool {
  verdicts.size == is_ending.size and every id in 0..verdicts.size {
    (verdicts[id] == :can_finish) == has_way_to_finish(links, is_ending, id)
      and (verdicts[id] == :trap) == is_trap(links, is_ending, id)
  }
}

// Returns a verdict for each state. `is_ending` has an item for every state, and `links` says where
// each of the first few leads. The rest are unexplored, and may include endings.
pub fn judge(links: [List<Size>], is_ending: [Bool]) -> List<Verdict> {
  proved require fits(links, is_ending.size)
  claim terminates
  claim are_right(result, links, is_ending)

  count = is_ending.size
  sources = reversed_links(links, count)
  can_finish = work_backward(sources, is_ending, proof_only(links))
  is_unexplored = List.filled_by(count, id => id >= links.size)
  may_escape = work_backward(sources, is_unexplored, proof_only(links))
  List.filled_by(count, id => verdict_for(can_finish[id], may_escape[id]))
}

table verdict_for(can_finish: Bool, may_escape: Bool) -> Verdict {
  true  | _     => :can_finish
  false | true  => :unknown
  false | false => :trap
}

spec fn is_reverse(sources: [List<Size>], links: [List<Size>]) -> Bool {
  fits(links, sources.size)
    and (every to in 0..sources.size {
      every from in sources[to] { is_link(links, from, to) }
    })
    and (every from in 0..links.size {
      every to in links[from] { is_link(sources, to, from) }
    })
}

// Returns, for each state, the states that lead to it in one click.
fn reversed_links(links: [List<Size>], count: Size) -> List<List<Size>> {
  proved require fits(links, count)
  claim result.size == count and is_reverse(result, links)

  var sources = List.filled(count, List<Size>())
  for from, targets in links {
    for to in targets { sources[to].push(from) }
  }

  sources
}

// Marks each state that is a goal or leads to one.
fn work_backward(
  sources: [List<Size>],
  is_goal: [Bool],
  links: ProofOnly<[List<Size>]>,
) -> List<Bool> {
  proved require sources.size == is_goal.size and is_reverse(sources, links)
  claim terminates
  claim result.size == is_goal.size
  claim every id in 0..result.size { result[id] == reaches_goal(links, is_goal, id) }

  var is_marked = copy is_goal, pending = List<Size>()
  for id, goal in is_goal {
    invariant every other in 0..id {
      if is_goal[other] { pending.has(other) }
    }

    if goal { pending.push(id) }
  }

  while pending.pop() is some(to) {
    invariant every id in pending { id < is_marked.size and is_marked[id] }

    invariant every id in 0..is_goal.size {
      if is_marked[id] { reaches_goal(links, is_goal, id) }
    }

    // Once a marked state is off the list, all that lead to it are marked. So when the list is
    // empty, none has been missed.
    invariant every id in 0..is_goal.size {
      if is_marked[id] and not pending.has(id) {
        every from in sources[id] { is_marked[from] }
      }
    }

    decreases pending.size + is_marked.count(marked => not marked)

    spec work_left = pending.size + is_marked.count(marked => not marked)
    for at, from in sources[to] {
      invariant pending.size + is_marked.count(marked => not marked) == work_left
      invariant every id in 0..is_goal.size {
        if is_marked[id] and not pending.has(id) and id != to {
          every source in sources[id] { is_marked[source] }
        }
      }

      invariant every done in 0..at { is_marked[sources[to][done]] }

      if not is_marked[from] {
        proof reach.one_click_earlier(links, is_goal, from, to)
        is_marked[from] = true
        pending.push(from)
      }
    }
  }

  prove reach.is_sealed(links, is_marked)
  prove every id in 0..is_goal.size {
    if reaches_goal(links, is_goal, id) { is_marked[id] }
  } by {
    reach.marks_all(links, is_goal, is_marked, id)
  }

  is_marked
}
