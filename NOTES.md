# Notes

## Open questions
- **What counts as one problem?** One mistake in a form can strand thousands of states. The report
  has one entry for each screen, with a count of its states and the shortest route to one of them.
  So two mistakes that strand people on the same screen share an entry. The caller can still list
  every trapped state, and ask for the route to each.
- **What does the budget count?** The spec doesn't say. It counts the states whose actions are
  tried, so a run gives the same answer on every machine.
- **Does anything after an ending matter?** We take it that a person who has reached an ending has
  finished. An ending's actions are never tried, so a screen that only follows one is unreached.
- **Should the library look for a form that keeps something outside its states?** Today only the
  reported routes are replayed, so such a form can pass though it strands people, or get a false
  trap. Asking every question again after the search would catch many such forms, but not all, and
  would double the calls to the form.
- **Does every screen in a chain need its own route?** Today it gets one, so a report's size is the
  number of screens with a problem times their depth, which is gigabytes for a chain of thousands.
  Giving routes only to the screens where a person is first stranded would keep a chain's report
  small, but callers would have to ask for the others.
- **Should a marked click say when it may be too late?** If the state before it is unknown, the
  person may have been stranded sooner. Today the printed route looks the same either way.

## Rules that must always hold
1. **No false alarm.** A state is called a trap only when everything reachable from it has been
   explored, and none of it is an ending.
2. **No missed trap.** Every such state is called a trap. A state is only said to be able to finish
   if some clicks really lead from it to an ending.
3. **Running out of budget is never passed off as an answer.** A state that the budget left open is
   unknown, and so is one that leads to an open state and to no known ending.
4. **Every reported sequence replays exactly,** click by click and state by state.
5. **Every reported sequence is a shortest one.**
6. **A screen is reported as unreached exactly when** the caller listed it and no state that was
   found is on it.
7. **The form is never asked about an ending.**

## Other rules
- Two states are the same only if their screens, saved bytes and ending flags are all equal.
- A state that offers no actions, and isn't an ending, is a trap.
- Endings cost no budget. A budget of 0 is allowed, and leaves the start open unless it's an ending.
- Among routes of the same length, the one whose actions the form listed first is reported.
- States are listed nearest first, and so are findings. Ties are broken as they are for routes.
- Unreached screens are in the caller's order, once each.
- A screen that the form shows and the caller didn't list is explored and judged like any other.
