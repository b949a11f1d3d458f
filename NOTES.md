# Notes

## Open questions
SPEC.md is silent on these. Each says what the package does today.

1. **Which notation?** Open path expressions, as in Path Pascal, since they have just the four forms that SPEC.md names. So a comma alone excludes nothing, and a choice of one at a time is `1:(a, b)`.
2. **May a burst starve a die change?** Yes. SPEC.md orders only the waiting operations that are allowed to start, so newcomers may keep joining a burst while an older operation waits for it to end.
3. **Has a step finished if its work failed or panicked?** Yes. The other choice would hold its permissions forever. So after a failed `load`, a `stamp` may start, and the program has to know that there's no blank.
4. **Does the blank that's being stamped count as waiting?** In `2:(load; stamp)` it does, since a limit counts from the first start to the last finish.
5. **May one path name a step twice?** No. The published readings disagree, and under one of them `1:(a; a)` blocks forever. Several paths may name the same step.
6. **Is a copy of a `Scheduler` the same scheduler?** Yes, so that a simulation can try two futures with the tickets that it has. A later ticket from one copy has `ended` in the other, unless that has issued an equal one, for the same step. Then it silently stands for that operation. The other choice is to forbid copies, as for a gate.
7. **Can descriptions come from someone hostile?** It assumes not. A `Step` is matched to its description by a 64-bit hash, and two texts with the same hash can be made in seconds. If a program then mixes up their steps, it enters the wrong step, or the whole process ends. The other choice is an id for each `compile`, but then two compiles of one text couldn't share steps.

## Rules that always hold
1. The recorded order of starts and finishes satisfies every path, and a step's work runs only between its start and its finish.
2. A step takes its permissions from all of its paths together, or from none. One that waits or gives up holds nothing.
3. Of the waiting steps that are allowed to start, the oldest goes first.
4. Nobody is kept waiting once the paths allow their step.
5. A blocked thread is told the clauses that really hold it, one for each path that does.
6. A step that started finishes exactly once, however its work ends.
7. A compiled description grows with its text, and never with its limits or its number of states.

## Other rules
- A limit of 0 is accepted, and locks its steps out.
- A gate can't be copied. Call `new_gate` for each.
- A description needs at least one path.
- A thread whose turn comes just as its wait runs out goes ahead.
- A task that a panic or a limit stops while it waits is never started. If its turn had just come, its step is recorded as started and finished, though its work may not have begun.
- A task that's already canceled starts nothing, even if its step is allowed.
- On a thread where several tasks wait, a step may start a little before its task is woken, so that busy threads can take turns. That's up to about 0.1 ms, or 2 ms if the thread has other work. The order of starts doesn't change.
