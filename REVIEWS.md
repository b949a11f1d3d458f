# Reviews

## 2027-01-08, of 0578366

### Bug: tasks that are canceled while in line still run their steps
```
paths = pathexpr.compile("path 1:(stamp) end")
stamp = paths.step("stamp")
with Gate = pathexpr.new_gate(paths, is_recording: true) {
  _ = tasks.within(100ms, () => tasks.each_index(100, at => {
    pathexpr.run(stamp, () => {
      Console.print("{at} began, canceled: {tasks.is_canceled()}")
      _ = tasks.sleep(1s)
    }) catch NotStarted(e) { Console.print("{e}") }
  }))

  Console.print("{Gate.take_record()?.size else 0} events")
}
```

**The right answer** is one stamp, 99 `NotStarted` failures and 2 events. At the deadline, one task is inside the step and 99 are held. README.md says that a wait that times out or is canceled fails with `NotStarted`, and NOTES.md that a task that's already canceled starts nothing. NOTES.md lets a thread go ahead if its turn comes *just as* its wait runs out, which could excuse the first in line, but not the 98 behind it.

**What it did,** in five runs of five: all 100 stamps ran, 99 of them printing `canceled: true`. None failed, and the record had 200 events.

It was also seen in these ways, each with 100 tasks:
- With `tasks.cancel_when` in place of the deadline, and with `enter_reporting` in place of `run`, all 100 ran.
- When the first stamp's work failed, which cancels its siblings, all 100 ran. Under `path 1:(500*(1:(stamp)); change_die) end`, the die was then at 100 of 500. So a jam doesn't stop the strokes that were queued.
- With 50 ms of computing after the sleep, the 100 ms deadline ended the work after 5.1 s.
- With 25 tasks on each of four threads, 50 ran.
- With no cancel, a `timeout` of 100 ms on each `run`, and work that computes for 50 ms, none timed out. The last began after 4.96 s. (The first also slept for 10 ms, so that the rest got in line.) With work that only sleeps, those timeouts were kept.

With one task on each of four threads, 1 or 2 of the 3 that were held began after the deadline.

### For the owner to decide
These follow the ticket, README.md or NOTES.md, but could hurt a user. Each was tried.
1. **A worn-out die can't be carried over.** After one stamp under `1:(3*(stamp) from 2; change_die)`, a change is owed and progress is 0 of 3, just as for a new die. `from 3` is refused, and `from 0` lets stamping go on with no change. So a shift that's begun from the last one's progress gives that die a second life, with no warning.
2. **A die that cracks before its first stroke isn't changed.** Under `1:(500*(stamp) until crack; change_die)`, do a `crack` first. Then `change_die` waits, and a stamp starts. That's the rule for an empty bin.
3. **A crack waits for a part-filled inner batch.** Under `1:(3*(4*(stamp) from 3) from 1 until crack; change_die)`, `crack` is held until there's been another stroke, though nothing is running.
4. **Failed work counts as done.** Under `1:(load; 2*(stamp); pack)`, `pack` is allowed after a load and two stamps that all failed.
5. **Overlapping batches can be finished by each other's members.** Under `2*(stamp); pack`, start three stamps and finish the second and third. `pack` starts while the first is still running.
6. **Two texts with the same hash can end the process.** Using the step `c` of `path a, b, c end #CBNmo3EYQG<` at a gate for `path 1:(a) end #;A=M6K<WN=2` does, even inside `tasks.isolated`. This only matters if descriptions can be hostile.

### Tried, with no bug found
- A `Scheduler` against a model written from README.md, on 19,298 random descriptions and 1.5 million calls. They had nested batches, `from`, `until`, numbers up to the largest Int, comments, CR LF, and steps named `from` and `until`. Every start, refusal of a description, hold, progress and list of waiters agreed, with their texts and places.
- About 40 odd or mistaken texts, including the ticket's four, and brackets 200, 201 and 100,000 deep.
- A part-worn press on 2, 4, 12 and 40 real threads, with four tasks on each, through 1.6 million operations a run, with 5 µs timeouts among them. No wake was lost, and the record's size and the progress were right.
- Entering a step from a stopped task's cleanup and from `as_cleanup`, timeouts of 0s and below, `Gate.holds` with another description's step, and README.md's first example in a program that adds the package.
- Two shapes take quadratic time, but only at sizes beyond a real shop. Finishing a stamp at each of 40,000 presses, while their shared closing step waits, took 5.6 s (0.25 s for 10,000). Serving 10,000 different steps that wait at one `1:(1*(…))` took 4.4 s, a cost that README.md gives.

## 2027-01-08, second review, of 7e2e562
The code is the same as in the review above. This one looked mostly at work that a panic or a limit stops, at passes, and at the remedy for a starved closing step.

### Bug: a step that panicked stays unfinished, so another task's cleanup can't enter its own
```
import pathexpr { Gate, Step }
import tasks

unique type Setter { park: Step } cleanup park_tools(park)

fn park_tools(park: Step) {
  pathexpr.run(park, () => Console.print("parked")) catch e { Console.print("{e}") }
}

fn main() {
  paths = pathexpr.compile("path 1:(stamp, park) end")
  (stamp, park) = (paths.step("stamp"), paths.step("park"))
  with Gate = pathexpr.new_gate(paths) {
    tasks.isolated(() => tasks.each_index(2, at => {
      if at == 0 {
        pathexpr.run(stamp, () => if tasks.sleep(100ms) is :woke { panic("the die broke") })
      } else {
        _setter = Setter { park }
        _ = tasks.sleep(1s)
      }
    })) catch _ { Console.print("the shift was stopped") }
  }
}
```

**The right answer** is `parked`, after 0.1 s. README.md says that a step finishes even if its work panics, so nothing is left to exclude `park`. Its warning about a step that's entered inside one that excludes it doesn't apply, since the setter's task is inside no step.

**What it did,** in five runs of five: it stalled for 5 s, until the cleanup's time ran out. `park` never ran, and it printed this:

    `park` timed out: `1:(stamp, park)` (path 1, line 1, column 6) is at its limit of 1

- A stamp on another thread, outside the stopped work, was held for those 5 s too. It was held for 3 s when the cleanup entered no step, and just slept that long.
- With five setters, it stalled for 25 s, and none parked. With `tasks.uncanceled(30s, …)` around the `run`, it stalled for all 30 s.
- A limit on CPU time, in place of the panic, did the same.
- It did park at once when the stamp failed instead of panicking, when the `Setter` was made before the stamp was entered, and with std's semaphore in place of the gate.

### For the owner to decide
These follow SPEC.md, README.md or NOTES.md, but could hurt a user. Each was tried.
1. **Stopping the feed may not save a cracked die.** `stop_feed` waits behind every older load that's allowed. In README.md's remedy, with loads of 4 ms, stamps of 1 ms and a crack at 13 of 500, the die took 2 more strokes with one loading task, 11 with 10, and 101 with 100. With a task for each of 500 blanks, it took all that were left. With the two times swapped, it took 2. README.md's "at most 2" counts only from when `stop_feed` starts.
2. **A step can starve with no burst or batch.** Under `path 1:(stamp1, change_die) end path 1:(stamp2, change_die) end`, with the presses never idle together, a die change was still waiting after a million strokes. "Take care" names only bursts and batches. The die change in README.md's first example starved for 2 million operations, as it warns.
3. **One panic can record many steps that were never done.** Under `path 1:([load], change_die) end path load; stamp end`, 100 tasks wait to load while a sibling changes the die, and it panics just after leaving. No load's work ran, but 100 were recorded, and 100 stamps were then allowed. NOTES.md allows this of a task whose turn had just come.
4. **Paths that contradict each other can end the process.** Under `path a; b end path b; a end`, when the only task ran `a` with no timeout, the runtime reported a deadlock and exited with 101. README.md says that it waits forever, and that nothing detects it.
5. **A ticket from one copy of a `Scheduler` can finish another copy's operation.** Copy a new one, and request `a` in each. The first's ticket then finishes the second's `a`, with no warning.

### Tried, with no bug found
- Millions of operations on one and four real threads, in up to 48 units of work at once, with others nested in them, which panicked at random. They mixed timeouts, deadlines, `enter_reporting`, and cleanups that wait at a path of their own. No wake was lost, and nothing stayed held or in line.
- About 2,600 stops by a limit on CPU time or memory, on up to 12 threads, and with a step in up to 500,000 paths. None lost a permission.
- Passes that are handed between threads through a locked value, whose giver or taker panics, or that are left at another gate. Also 200,000 passes held at once, and then dropped or stopped.
- 50,000 tasks in line that are let in, time out, report or are stopped together. None of that was slow.
- A record of 700,000 events over 70,000 steps, which finish far out of order and so overflow its packed form. Every event came back right.
- A caller's own tests, plain and under `simulate`, of up to 60,000 operations, which is long enough for lookouts. All passed, and the plain ones' simulated times were exact.
- Descriptions with a byte order mark, a NUL, a vertical tab or a no-break space. Each is refused at its place.
