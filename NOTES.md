# Notes

## Open questions
None.

## Rules that always hold
1. The recorded order of starts and finishes satisfies every path, and a step's work runs only between its start and its finish.
2. A step takes its permissions from all of its paths together, or from none. One that waits or gives up holds nothing.
3. Of the waiting steps that are allowed to start, the oldest goes first.
4. Nobody is kept waiting once the paths allow their step.
5. A blocked thread is told the clauses that really hold it, one for each path that does.
6. A step that started finishes exactly once, however its work ends.
7. A compiled description grows with its text, and never with its limits, its batches' counts or its number of states. A large number after `from` costs no more time or memory than a small one.
8. A batch is never empty, and never has more than its count. The clauses around it see it start once, and see it finish once, just when that many have finished or it has been closed. One that's carried over has already started.
9. A closing step never runs beside a member of its batch, or beside itself. The clauses around the batch never hold it.
10. What is carried over counts once, in its clause's first batch alone.
11. A wait that fails takes nothing, isn't recorded, and counts in no batch.
12. A cleanup is never kept waiting by a `run` whose work was stopped along with it. A pass stays valid until it's left or dropped, whatever becomes of the task that got it.

## Other rules
- The notation is that of open path expressions, as in Path Pascal. So a comma alone excludes nothing, and a choice of one at a time is `1:(a, b)`.
- A burst may starve an older operation, since newcomers may keep joining it. A batch's overlapping members may starve its closing step in the same way.
- A step has finished even if its work failed or panicked. So it counts in its batch, and a closing step closes its own.
- A limit counts from the first start to the last finish, so in `2:(load; stamp)` the blank that's being stamped counts.
- A path may name a step only once, even as a closing step. Several paths may name the same step.
- A copy of a `Scheduler` is the same scheduler, so a simulation can try two futures with the tickets that it has. A later ticket from one copy has `ended` in the other, unless that has issued an equal one, for the same step. Then it stands for that operation.
- Descriptions are trusted. A `Step` is matched to its description by a 64-bit hash, so a program that mixes up the steps of two texts that were made to have the same hash enters the wrong step, or ends the process.
- A limit of 0 is accepted, and locks its steps out. So nothing can be carried over inside it.
- A gate can't be copied. Call `new_gate` for each.
- A description needs at least one path.
- A text is the same description with or without its byte order mark, so the two share their steps. A mistake's `offset` still counts the mark's three bytes.
- A thread whose turn comes just as its wait runs out goes ahead, however late it notices. Stet gives a task's deadline only to the millisecond, so for that, "just as" lasts up to 1 ms. But if the finishing task is past its own deadline, a wait with under 1 ms left fails.
- A canceled wait that goes ahead first pauses for about 1 ms, if anyone is still in line.
- A task that a panic or a limit stops while it waits is never started. If its turn had just come, its step is recorded as started and finished, though its work may not have begun.
- A task that's already canceled starts nothing, even if its step is allowed.
- On a thread where several tasks wait, a step may start a little before its task is woken, so that busy threads can take turns. That's up to about 0.1 ms, or 2 ms if the thread has other work. The order of starts doesn't change.
- `from`, and then `until`, have to come right after their batch's own `)`, so `(2*(a)) from 1` and `(2*(a)) until b` are refused.
- Parentheses that have only a limit or a batch in them count as part of its clause's text and place.
- A step that both a running closing step and an outer clause hold is told the batch, which is the innermost.
- A part-filled batch is under way for the clauses around it. So the closing step of an outer batch waits until the inner one has filled or been closed.
- Each batch that's carried over is under way separately, even in two stages of one sequence. If an outer batch has no room for them all, the rest begin its next one, so `2*(3*(a) from 1, 3*(b) from 1) from 1` begins with two under way, at 1 of 2.
