# Reviews

## 2027-01-08, of 0578366

### Bug: tasks that are canceled while in line still run their steps
```
paths = pathexpr.compile("path 1:(stamp) end")
stamp = paths.step("stamp")
with Gate = pathexpr.new_gate(paths, is_recording: true) {
  _ = tasks.within(100ms, () => tasks.each_index(100, at => {
    pathexpr.run(stamp, () => {
      Console.print("{at} began, canceled: {tasks.is_canceled()}")
      _ = tasks.sleep(1s)
    }) catch NotStarted(e) { Console.print("{e}") }
  }))

  Console.print("{Gate.take_record()?.size else 0} events")
}
```

**The right answer** is one stamp, 99 `NotStarted` failures and 2 events. At the deadline, one task is inside the step and 99 are held. README.md says that a wait that times out or is canceled fails with `NotStarted`, and NOTES.md that a task that's already canceled starts nothing. NOTES.md lets a thread go ahead if its turn comes *just as* its wait runs out, which could excuse the first in line, but not the 98 behind it.

**What it did,** in five runs of five: all 100 stamps ran, 99 of them printing `canceled: true`. None failed, and the record had 200 events.

It was also seen in these ways, each with 100 tasks:
- With `tasks.cancel_when` in place of the deadline, and with `enter_reporting` in place of `run`, all 100 ran.
- When the first stamp's work failed, which cancels its siblings, all 100 ran. Under `path 1:(500*(1:(stamp)); change_die) end`, the die was then at 100 of 500. So a jam doesn't stop the strokes that were queued.
- With 50 ms of computing after the sleep, the 100 ms deadline ended the work after 5.1 s.
- With 25 tasks on each of four threads, 50 ran.
- With no cancel, a `timeout` of 100 ms on each `run`, and work that computes for 50 ms, none timed out. The last began after 4.96 s. (The first also slept for 10 ms, so that the rest got in line.) With work that only sleeps, those timeouts were kept.

With one task on each of four threads, 1 or 2 of the 3 that were held began after the deadline.

### For the owner to decide
These follow the ticket, README.md or NOTES.md, but could hurt a user. Each was tried.
1. **A worn-out die can't be carried over.** After one stamp under `1:(3*(stamp) from 2; change_die)`, a change is owed and progress is 0 of 3, just as for a new die. `from 3` is refused, and `from 0` lets stamping go on with no change. So a shift that's begun from the last one's progress gives that die a second life, with no warning.
2. **A die that cracks before its first stroke isn't changed.** Under `1:(500*(stamp) until crack; change_die)`, do a `crack` first. Then `change_die` waits, and a stamp starts. That's the rule for an empty bin.
3. **A crack waits for a part-filled inner batch.** Under `1:(3*(4*(stamp) from 3) from 1 until crack; change_die)`, `crack` is held until there's been another stroke, though nothing is running.
4. **Failed work counts as done.** Under `1:(load; 2*(stamp); pack)`, `pack` is allowed after a load and two stamps that all failed.
5. **Overlapping batches can be finished by each other's members.** Under `2*(stamp); pack`, start three stamps and finish the second and third. `pack` starts while the first is still running.
6. **Two texts with the same hash can end the process.** Using the step `c` of `path a, b, c end #CBNmo3EYQG<` at a gate for `path 1:(a) end #;A=M6K<WN=2` does, even inside `tasks.isolated`. This only matters if descriptions can be hostile.

### Tried, with no bug found
- A `Scheduler` against a model written from README.md, on 19,298 random descriptions and 1.5 million calls. They had nested batches, `from`, `until`, numbers up to the largest Int, comments, CR LF, and steps named `from` and `until`. Every start, refusal of a description, hold, progress and list of waiters agreed, with their texts and places.
- About 40 odd or mistaken texts, including the ticket's four, and brackets 200, 201 and 100,000 deep.
- A part-worn press on 2, 4, 12 and 40 real threads, with four tasks on each, through 1.6 million operations a run, with 5 µs timeouts among them. No wake was lost, and the record's size and the progress were right.
- Entering a step from a stopped task's cleanup and from `as_cleanup`, timeouts of 0s and below, `Gate.holds` with another description's step, and README.md's first example in a program that adds the package.
- Two shapes take quadratic time, but only at sizes beyond a real shop. Finishing a stamp at each of 40,000 presses, while their shared closing step waits, took 5.6 s (0.25 s for 10,000). Serving 10,000 different steps that wait at one `1:(1*(…))` took 4.4 s, a cost that README.md gives.
