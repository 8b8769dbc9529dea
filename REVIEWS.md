# Reviews

The owner has settled questions 1 to 13 below. The ticket "Five answers that mislead" dealt with 3
and 6 to 10. For the rest, the answers and their times stay as they are.

## 2027-01-07, of d1ee016
**No bug found.**

### What I tried
All of it was from a Rust caller, against a release build.
- 200,000 random forms of up to 120 states, against a model of my own. They had many ties, actions
  listed twice, odd names and bytes, and budgets from 0 to `u64::MAX`. Every verdict, route, way to
  finish and report by mistake agreed, and so did the routes of the report by screen.
- Forms of one or two million states, a way of a million clicks, a screen with a million actions,
  states that differ in 8 of 2,000 bytes, 5 MB of saved bytes, and 500,000 listed screens and
  accepted entries. Times and memory were in line with README.md.
- A form that gives an error or panics at each call in turn, changes after the search, or calls the
  library itself, and eight threads on one search. The search stayed usable each time.
- Names and saved bytes that look like the report's own text, README.md's example, and the demo.
- Five slips planted in a copy of the reports and the way to finish. The proofs refused each one.

### For the owner to decide
Each of these could hurt a user, but is allowed by README.md or NOTES.md. The worst come first.

1. **Is it fine that getting every state's way to finish takes minutes?** Take a checklist of 16
   boxes, each of which can be ticked or cleared, where `send` is refused until all are ticked. Its
   65,537 states are searched in 0.6 s. One way takes about 9 ms, but I stopped a loop over all of
   them after more than eight minutes. With 14 boxes it took 24 s. Asking about one applicant is
   fine, but a help desk that wants a table of all the ways would wait.
2. **Is it fine that many mistakes make the report slow, even if their routes are short?** If one
   screen has 25,000 actions and all but one strand a person, the search takes 0.02 s and the report
   by mistake takes 50 s, though each route is one click. With 8,000 it takes 5 s. And a chain of
   3,000 rows, each with its own stranding action such as `remove row 7`, takes 1.5 GB. README.md
   warns about numbers in a screen's name, but not in an action's.
3. **Should a way say that it may not be the quickest?** This is NOTES.md's open question. Take
   `a: left b, right c`; `b: send done`; `c: back a, on d`; `d: send done`. With a budget of 3, the
   way from `c` is `back`, `left`, `send`, though `on`, `send` is quicker. It happened for 1,146 of
   the 441,740 random ways, and each of those still led to an ending.
4. **Should a pass be checked against the form again?** Search `a: send done`, and then change
   `send` to lead to a dead end. The report by mistake, given the changed form, still passes. So does
   a form that refuses `pay` after `retry` and keeps that fact outside its states. Likewise a trap
   that has since been mended still gets no way to finish. You've settled that the form isn't asked
   everything twice, but a help desk may keep one search for much longer than a test does.
5. **Should an accepted entry cover a click that people have to make?** Take `a: one b/1, two b/2`;
   `b/1: next done`; `b/2: next stuck, help done`. With `next` on `b` accepted the form passes, and
   the only way to finish from `b/1` is that same `next`. So "don't click it" isn't safe advice.
6. **Should "Accepted but not found" say when the budget ran out?** Take `a: go b, send done`;
   `b: drop stuck, send done`, with `drop` on `b` accepted and a budget of 1. The line reads just as
   it would for a mistake that was mended, so an author might delete the entry. The outcome is
   inconclusive, and the line for screens does change to "Not reached within the budget".
7. **Should invisible characters be escaped?** If a click changes the saved text from `yes` to `yes`
   and U+FE0F, the lines `saved before` and `saved after` look the same. U+3164 alone prints as a
   blank, without quotes. A zero-width space, a no-break space and control characters are escaped.

## 2027-01-07, of b6c7b19
**No bug found.** This review looked where the one above didn't. The code is the same in both.

### What I tried
All of it was from a Rust caller, against a release build.
- Every form with one ending and up to four other states of up to two actions each, at each budget
  from 0 to 4. That's 4.6 million searches, which I compared with a model that lists every sequence
  of clicks. The verdicts, routes, ways to finish and the whole text of both reports all agreed.
- Every Unicode character and every pair of bytes as saved data, and broken UTF-8 at several
  offsets. Each was read back from the report unchanged. No two pairs of 820 names that were made of
  the report's own punctuation printed alike.
- A search that's kept for long: over 400,000 calls, most of which met an error, a panic or a changed
  form, and 20,000 searches that outlived their threads. Memory stayed at 3 MB.
- Memory limits from 1 byte to 64 MB, and stacks from 16 to 256 KB. Each call gave the right answer
  or an error, and the search stayed usable.
- A report of over 4 GB, 20 MB of saved bytes printed, 40 million clicks in one search, five
  mistakes that are each made from a million states, and states or lists of actions that are nearly
  alike. Nothing took more than ten seconds.
- The tickets' large cases from a caller that isn't optimized, as under a plain `cargo test`. The way
  of 199,999 clicks took about a second.

### For the owner to decide
Each of these could hurt a user, but is allowed by the tickets, README.md or NOTES.md. The worst come
first, and the numbers carry on from the list above.

8. **Should README.md warn that giving up can count as finishing?** Take case 1 of the ticket, and
   let `withdraw` lead from `payment` and `payment/expired` to an ending. The form now passes, though
   nobody who went back can ever pay. Any ending will do, as you asked, but nothing tells an author
   which endings to leave out of the sample actions.
9. **Should the help desk be able to choose the ending?** In the mended demo form, the way to finish
   ends on `not_eligible` for 8 of the 15 states that aren't endings. From the start it's `rent`,
   `enter 0`. An applicant who has uploaded their evidence and gone back to `home` is told to change
   `rent` to `own` and enter 0, which drops their document and rules them out.
10. **Should the report by mistake say where the unknown states begin?** Take case 1 again, and let
    the form count each refused `pay` in its saved bytes. `back` still strands a person, but the
    states beyond it never repeat, so no budget is enough. With a budget of a million, the report
    says only that it's inconclusive and that 1,000,001 states are unknown. The report by screen does
    mark `back`, even with a budget of 100, but README.md doesn't send the reader there.
11. **Should a screen count as reached if only stranded people see it?** Take
    `a: send done, back b/stale`; `b/stale: on landlord/stale`, with `landlord` listed and `back` on
    `a` accepted. The form passes, though nobody who sees `landlord` can finish.
12. **Should README.md say that clicks take memory too?** It gives 2 seconds and 300 MB for a million
    small states. With the same 21 actions each, they took 8 s and 780 MB. And 200,000 states with
    200 actions each, all but one of them refused, took 900 MB.
13. **Should printing a report be able to fail without an error?** If a caller shortens a finding's
    route to before its turning point, or prints under a tight `Limits::memory`, `{report}` gives one
    line of error text in angle brackets, in place of the whole report. `report.text()` returns a
    `Result`, but README.md doesn't mention it.
