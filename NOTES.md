# Notes

## Rules that must always hold
1. **No false alarm, and no missed trap.** A state is called a trap exactly when everything
   reachable from it has been explored, and none of it is an ending. It's only said to be able to
   finish if some clicks really lead from it to an ending.
2. **Running out of budget is never passed off as an answer.** A state that the budget left open is
   unknown, and so is one that leads to an open state and to no known ending. The report by mistake
   has a route to an unknown state exactly when there is one.
3. **Every route that's given replays exactly,** click by click and state by state.
4. **Every route that's given is a shortest one.**
   - A mistake's is the shortest that ends with one of its counted clicks, even if another mistake
     leads to the same trap sooner.
   - The route to an unknown state goes to a nearest one.
   - A way to finish is the shortest to any ending by the clicks that were explored, and says
     whether it's known to be the quickest. If it says so, the whole form has no quicker one,
     whatever the budget. If nothing is unknown, every way says so.
5. **A state has a way to finish exactly when its verdict is that it can finish.** The way begins at
   that state and ends at an ending. Asking for it changes no verdict and neither report.
6. **No missed mistake.** Every explored way from the start into a trap enters it by the screen and
   action of a reported mistake. So if the form passes, nobody can be stranded except by an accepted
   one.
7. **A sure mistake is real.** A person could finish before its route's last click, and can't after
   it.
8. **With nothing accepted, both reports have the same outcome.**
9. **A screen is reported as unreached exactly when** the caller listed it and no state that was
   found is on it.
10. **The form is never asked about an ending.**

## Other rules
- Two states are the same only if their screens, saved bytes and ending flags are all equal.
- A state that offers no actions, and isn't an ending, is a trap.
- The budget is spent on the nearest states first, and on none twice. Endings cost none. A budget of
  0 is allowed, and leaves the start open unless it's an ending.
- A screen that the form shows and the caller didn't list is explored and judged like any other.
- Among routes of the same length, the one whose actions the form listed first is given. That goes
  by the first click where they differ, and holds for ways to finish too, whichever endings they
  lead to. States, findings and mistakes are listed nearest first, with ties broken in the same way.
- Unreached screens, and accepted entries that match nothing, are in the caller's order, once each.
- A state that the search didn't find has no verdict, route or way to finish, even if it's an
  ending.
- An ending's way to finish has no clicks. A way is known to be the quickest unless explored clicks
  lead from its first state to an open one in at least two fewer clicks than the way has.
- `replay` takes any route, whether or not a person can get to its first state. It fails at a click
  that isn't offered, leads to another state or comes after an ending.
- The report by screen has one finding for each screen's traps, and one for its unknown states. Each
  counts those states, has a route to the nearest, and marks the first on it that has their verdict.
- A sure mistake counts only its clicks from states that can finish. A mistake counts a state once,
  even if the state lists the action twice.
- A mistake at the start is sure, and has the start's screen, no action, a count of 0 and a route of
  no clicks.
- An accepted entry matches by its two names alone, and changes no verdict. Its mistake's route
  isn't printed, but it's in the data.
- The route to an unknown state isn't a mistake, can't be accepted and changes no outcome.
- The report by mistake prints the mistakes that aren't accepted, the accepted ones, the entries
  that match nothing, the number of unknown states, the route to the nearest of them and the
  unreached screens, in that order. Whenever a state is unknown, a line about an entry that matches
  nothing or about unreached screens says "within the budget".
- A name is printed in quotes, with Rust's escapes, if it's empty, has stray spaces or the report's
  own punctuation, or has a character that can't be seen. That covers a line break and all that
  Unicode calls default ignorable. Accents and other marks that can be seen stay as they are.
- The saved bytes before and after a mistake's last click are each printed as a name would be if
  they're valid UTF-8, and otherwise in hex.
- A search does no work for ways to finish until one is asked for.
- On a form with a few mistakes, the report by mistake takes about as long as the search at most,
  however many screens lie beyond them. But each mistake has a whole route of its own, and so does
  the nearest unknown state. Each is replayed in full, so very long ones may take longer than the
  search.
