test "a loop with a way out can finish, and one without is a trap" {
  links: List<List<Size>> = [[1, 3], [0, 2], [], [4], [3]]
  expect judge(links, [false, false, true, false, false])
    == [:can_finish, :can_finish, :can_finish, :trap, :trap]
}

test "a state with no actions is a trap, unless it's an ending" {
  expect judge([[]], [false]) == [:trap]
  expect judge([[]], [true]) == [:can_finish]
}

test "an open state is unknown, and so is a loop that leads to it" {
  expect judge([[1], [0, 2]], [false, false, false]) == [:unknown, :unknown, :unknown]
}

test "a trap is still a trap when some other state is open" {
  expect judge([[1, 2], [1]], [false, false, false]) == [:unknown, :trap, :unknown]
}

test "a state with one way to an ending can finish, whatever else is unexplored" {
  expect judge([[1, 2]], [false, false, true]) == [:can_finish, :unknown, :can_finish]
}

// The spec's own words, worked forward from one state.
fn plain_verdict(links: [List<Size>], is_ending: [Bool], id: Size) -> Verdict {
  var reachable = Set.of([id])
  for _ in 0..is_ending.size {
    for from, targets in links {
      if reachable.has(from) { reachable.extend(targets) }
    }
  }

  if reachable.any(other => is_ending[other]) { return :can_finish }
  if reachable.all(other => other < links.size) { :trap } else { :unknown }
}

test "every graph of three states gets the verdicts that the spec describes" {
  for explored in 0..=3 {
    for link_bits in 0..(1 << (3 * explored)) {
      links = List.filled_by(explored, from => members(link_bits >> (3 * from)))
      for ending_bits in 0..8 {
        is_ending = List.filled_by(3, id => members(ending_bits).has(id))
        expect judge(links, is_ending)
          == List.filled_by(3, id => plain_verdict(links, is_ending, id))
      }
    }
  }
}

// The positions of the ones among the lowest three bits.
fn members(bits: Int) -> List<Size> { [Size(0), 1, 2].filter(id => ((bits >> id) & 1) == 1) }
