# Notes

## Open questions
None.

## Rules that always hold
1. The recorded order of starts and finishes satisfies every path, and a step's work runs only between its start and its finish.
2. A step takes its permissions from all of its paths together, or from none. One that's waiting, or whose wait fails, holds nothing, isn't recorded, and counts in no batch.
3. Nobody is kept waiting once the paths allow their step. Of the waiting steps that are allowed, the oldest goes first.
4. A blocked thread is told the clauses that really hold it: the innermost one in each path that does.
5. A step that started finishes exactly once, however its work ends.
6. A compiled description grows with its text, and never with its limits, its batches' counts or its number of states. A large number after `from` costs no more time or memory than a small one.
7. A batch is never empty, and never has more than its count. The clauses around it see it start once, and see it finish once, just when that many have finished or it has been closed.
8. A closing step never runs beside a member of its batch, or beside itself. The clauses around the batch never hold it.
9. A batch that's carried over has already started. What it carries counts once, in its clause's first batch alone.
10. A cleanup is never kept waiting by a `run` whose work was stopped along with it.
11. A pass stays valid until it's left or dropped, whatever becomes of the task that got it.

## Other rules
### Descriptions
- A limit of 0 is accepted, and locks its steps out.
- A text is the same description with or without its byte order mark, so the two share their steps. A mistake's `offset` counts the mark's three bytes.
- Parentheses that have only a limit or a batch in them count as part of its clause's text and place.
- The closing step of an outer batch waits until a part-filled inner one has filled or been closed, even if nothing is running.
- Each batch that's carried over is under way separately, even in two stages of one sequence. If an outer batch has no room for them all, the rest begin its next one, so `2*(3*(a) from 1, 3*(b) from 1) from 1` begins with two under way, at 1 of 2.

### Gates and schedulers
- Neither a gate nor a pass can be copied.
- A copy of a `Scheduler` is the same scheduler, so a simulation can try two futures with the tickets that it has. A later ticket from one copy has `ended` in the other, unless that has issued an equal one, for the same step. Then it stands for that operation.

### Waits
- A timeout below 0s is the same as 0s.
- A thread whose turn comes just as its wait runs out goes ahead, however late it notices. Stet gives a task's deadline only to the millisecond, so for that, "just as" lasts up to 1 ms. But if the finishing task is past its own deadline, a wait with under 1 ms left fails.
- A task that's already canceled starts nothing, even if its step is allowed.
- A canceled wait that goes ahead first pauses for about 1 ms, if anyone is still in line.
- A task that a panic or a limit stops while it waits is never started. If its turn had just come, its step is recorded as started and finished, though its work may not have begun.
- On a thread where several tasks wait, a step may start a little before its task is woken. That's up to about 0.1 ms, or 2 ms if the thread has other work.
