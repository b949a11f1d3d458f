# pathexpr

This Stet package keeps the threads of a program in an order that you write down. It was made for simulating a press line, where a blank has to be loaded before it's stamped, only two blanks fit in the press, and nothing else may happen while the die is changed.

You give each piece of work a name, such as `load`, and that's a *step*. You write the allowed orders in a short notation called *path expressions*. Each thread then enters its steps through a *gate*, which holds it until every path allows its step, and can tell it which clause is holding it. The rules about order are [proved](#whats-proved), while the parser and the waking of threads are [only tested](#whats-only-tested).

## Adding it to a program
Run this in your program's folder, where `DIR` is the folder that has this package:

    stet add DIR toolroom/pathexpr

That adds an entry to your package.stet. Put this line right below it, indented by two spaces:

    may use tasks, Clock

The package uses `tasks` to hold and wake threads. It reads the clock only to tell when a wait's time is up.

## Running a press line
This program runs a loader and a press on two threads. The press gets to its step first, so it's held until the blank has been loaded. Save it as src/main.stet, and run it with `stet run`.

```
import cores
import toolroom/pathexpr { Gate, Step }
import tasks

const rules = """
  path 2:(load; stamp) end                # Loading precedes stamping, with room for two blanks.
  path 1:([load, stamp], change_die) end  # A die change excludes both.
  """

fn run_loader(load: Step) {
  pathexpr.run(load, () => {
    _ = tasks.sleep(500ms)  // Loading takes a while.
    Console.print("A blank is loaded.")
  })
}

fn run_press(stamp: Step) {
  pass = pathexpr.enter_reporting(stamp, holds => {
    for hold in holds { Console.print("The press is held: {hold}") }
  })

  Console.print("The blank is stamped.")
  pass.leave()
}

fn main() {
  paths = pathexpr.compile(rules)
  (load, stamp) = (paths.step("load"), paths.step("stamp"))
  with Gate = pathexpr.new_gate(paths) {
    cores.each(2, core => if core == 0 { run_loader(load) } else { run_press(stamp) })
  }
}
```

It prints this:

```
The press is held: `load; stamp` (path 1, line 1, column 9) is waiting for `load` to finish
A blank is loaded.
The blank is stamped.
```

demo/main.stet is a longer example, which also changes the die and prints the recorded order. To try it, run `stet run demo/main.stet` in this package's folder.

## The notation
A *description* has one or more paths, each written as `path … end`, and all of them have to hold. A path is built from the *clauses* in this table, where `a`, `b` and `e` can be steps or other clauses.

| Write | It means |
|-|-|
| `load` | This is a step. Its name has ASCII letters, digits and `_`, and doesn't begin with a digit. |
| `a; b` | In a *sequence*, each start of `b` needs an earlier finish of `a` that no other has used. `a` may run ahead. |
| `a, b` | In a *choice*, either one counts for the clauses around it. A comma binds more loosely than `;`. |
| `3:(e)` | A *limit* allows at most three of `e` to be under way, each from its first start to its last finish. |
| `[e]` | In a *burst*, any number of `e` may overlap. The clauses around it see one start and one finish, from the first in to the last out. |
| `40*(e)` | In a *batch*, each 40 of `e` count as one. The clauses around it see the 1st, 41st, 81st… start, and the 40th, 80th… finish. |
| `40*(e) from 17` | The first batch begins with 17 already done. |
| `40*(e) until c` | The step `c` can close a batch early. |

These are open path expressions, as in Path Pascal, so a comma alone excludes nothing. `1:(a, b)` is mutual exclusion, `1:(a; b)` is strict alternation, and `1:([read], write)` allows many readers or one writer.

Parentheses group, and brackets of any kind nest up to 200 deep. A path may name a step only once, even as a closing step, and any number of paths may name the same step.

`#` begins a comment, which runs to the next line feed. A comment that goes on past another kind of line break, such as a lone carriage return, is refused. One byte order mark at the very beginning is ignored, and counts in no column.

## The everyday calls
Compile your description once, and look up each step once. Then put one gate around the call that starts your threads or tasks, as the example does. Each call of a step is an *operation*.

| Call | What it does |
|-|-|
| `compile(description)` | It returns `Paths`, or fails with the line and column of a mistake. |
| `paths.step(name)` | It returns a `Step`, or fails if no path has that name. |
| `new_gate(paths, is_recording)` | It makes the value for `with Gate = …`. The gate keeps a record only if `is_recording` is true. |
| `run(step, timeout, work)` | It waits until the step is allowed, and then calls `work` inside it. |
| `enter(step, timeout)` | It waits in the same way, and returns a `Pass`. The step finishes at `pass.leave()`, or when the pass is dropped. |
| `enter_reporting(step, timeout, interval, report)` | It's like `enter`, but if the thread is held, it calls `report` with the clauses that hold it, at once and after each `interval`. |
| `Gate.holds(step)` | It returns the clauses that would hold a step now. |
| `Gate.waiters()` | It returns the operations that are in line, oldest first. |
| `Gate.progress()` | It says how far each [batch](#batches) has got. |
| `Gate.take_record()` | It returns the starts and finishes since the last call. The record grows until you take it. |

You can leave out `is_recording`, `timeout` and `interval`. Of the waiting operations that the paths allow, the oldest gets its *turn* first, which means that it starts.

### Giving up a wait
A wait that times out or is canceled fails with `NotStarted`, which lists the clauses that held it:

    `stamp` timed out: `load; stamp` (path 1, line 1, column 9) is waiting for `load` to finish

The operation then takes nothing, isn't recorded, and counts in no batch. With a timeout of 0s, a step goes ahead only if it needn't wait.

If a wait's timeout or its task's deadline passes before its turn comes, it fails even if its thread was too busy to notice, and the turn goes to the next operation that's allowed. A wait that's [canceled](#after-a-cancel) may sometimes go ahead.

### Without threads
A simulation with its own event loop can use a `Scheduler`, which has the same rules and never waits:

```
var line = pathexpr.Scheduler.new(paths)
stamping = line.request(paths.step("stamp"))
loading = line.request(paths.step("load"))
expect line.status(stamping) == :waiting
expect line.finish(loading) == [stamping]  // These are the operations that it let start.
```

A ticket works only with the scheduler that issued it. Any other scheduler panics if it's given that ticket, and `line.has(ticket)` says whether it's safe. `Scheduler.new` uses `tasks`, only to get the id that tells schedulers apart.

## Batches
A batch counts several operations, its *members*, as one. Here are three common uses:

```
path shear; 4*(stamp) end                          # One sheet gives four blanks.
path 1:(40*(stamp) until end_run; change_bin) end  # A bin takes 40 parts, or fewer at a run's end.
path 1:(500*(stamp) until crack; change_die) end   # A die lasts 500 strokes, unless it cracks.
```

By itself a batch holds nobody, so its members may overlap, and so may batches. Here it's the `1:( )` that keeps the 41st stamp waiting until the bin has been changed. A count is at least 1, and may be as large as a limit.

A *closing step*, such as `end_run`, is entered and recorded like any other. The clauses around its batch never hold it. It starts only while no member is under way and it isn't already running, and no member starts while it runs. When it finishes, so does a part-filled batch, and counting begins afresh. If none is part-filled, the clauses around see nothing, so an empty bin isn't changed. Other paths may name the same step, also to close their own batches. `until` comes right after the batch's own `)`, or after its `from`. Anywhere else, it's an ordinary name.

### Seeing how far a batch has got
`progress()`, on a gate or a scheduler, lists the batch clauses in the order that they begin in the text. Each `Progress` has its `text`, `path`, `line`, `column` and `count`, and how many have `started` in the batch that's filling. `started` returns to 0 when the last member starts, or the closing step finishes. A `Progress` prints like this:

    `40*(stamp) until end_run` (path 2, line 2, column 9) is at 17 of 40

If a `;` comes right after the clause, `waiting` is how many of its batches have finished that the next stage hasn't started on. For any other clause it's 0. While it's above 0, `waiting_for` has that stage's text, and a worn-out die prints like this:

    `500*(stamp) until crack` (path 3, line 3, column 9) is at 0 of 500, with 1 waiting for `change_die`

## Take care
- The oldest *allowed* operation goes first, and one that's waiting reserves nothing. So newer ones may keep passing it, and its step then *starves*. Watch for these cases:
  - A burst that never goes quiet keeps out the steps that it excludes, such as the die change in the first example.
  - A batch whose members always overlap keeps out its closing step, unless you [stop the feed](#a-starved-closing-step).
  - A step that two paths share waits until both allow it at the same moment. Under `path 1:(stamp1, change_die) end path 1:(stamp2, change_die) end`, the die isn't changed until both presses are idle together.
- A step finishes even if its work fails or panics, so the next in its sequence may start, and it counts in its batch. A closing step that fails still closes its batch.
- A part-filled batch keeps what it took from the clauses around it, until it fills or is closed.
- `compile` doesn't notice paths that contradict each other, such as `path a; b end path b; a end`. Their steps never start, and nor does a step that's entered inside one that excludes it. If every task is then waiting with no timeout, the process reports a deadlock and exits with 101. While other tasks carry on, the stuck ones just keep waiting, so give them a timeout, whose failure names the clauses.
- Only the gate of the nearest `with` is in force, so put all the paths that your threads share in one description.

## Handing over to the next shift
To begin where the last shift ended, write how many members it finished after `from`:

```
path 1:(500*(stamp) from 320 until crack; change_die) end  # This die has 180 strokes left.
```

Each new gate or scheduler begins with a part-filled batch, in which 320 have started and finished. Its progress is 320 of 500, and the clauses around it have it under way from the outset. It finishes after 180 more, or when `crack` does, even if nothing has been stamped. Later batches count from 0. The clauses inside the batch, and other paths, count none of the 320, and they aren't in the record.

`from` and its number come right after the batch's `)`, before any `until`. The number has to be less than the count, and `from 0` changes nothing. Anywhere else, `from` is an ordinary name.

- After a `;`, the batch is already past the earlier stages. So `1:(shear; 4*(stamp) from 1)` allows three stamps with no shear, and the first shear waits for them.
- Inside another batch, it's a member that has started. So the outer clause of `3*(4*(stamp) from 3) from 1` begins at 2 of 3. The number after `from` counts only the members that have finished, while `progress()` counts all that have started.
- A description that carries over more than a limit allows, such as `1:(3*(a) from 1, 3*(b) from 1)`, is refused at that limit.

**`from` can't carry over a change that's owed.** A worn-out die or a full bin is at 0, and `from 0` begins a new one. So before a shift hands over, let its steps finish, and do those changes until every `waiting` is 0. Progress doesn't show a change that's owed:
- while the batch's last members are still running, or once the next stage has started, even if that hasn't finished;
- at a stage after the next, such as `fit_die` in `500*(stamp); remove_die; fit_die`;
- if the `;` comes after something that only has the batch inside it, as in `1:(500*(stamp)); change_die` or `(load; 500*(stamp)); change_die`;
- if the change comes first, as in `1:(change_bin; 40*(stamp))`. There a new shift begins with a change anyway.

## A starved closing step
A closing step waits until no member is under way, and new members may pass it meanwhile. With only the first path below, a busy press always has a blank in it, so a die that cracks at 13 strokes may take all 487 that are left. Add a step that stops the feed, and one that keeps the loaders from queuing ahead of it:

```
path 1:(500*(2:(load; stamp)) until crack; change_die) end
path 1:(load, stop_feed) end
path 1:(feed) end
```

Then enter every load inside `feed`, and `crack` inside `stop_feed`:

```
pathexpr.run(feed, () => pathexpr.run(load, () => Console.print("loading a blank")))

pathexpr.run(stop_feed, () => pathexpr.run(crack, () => Console.print("the die has cracked")))
```

From the moment that you ask for `stop_feed`, the die stamps only the blanks that are in the press, which is at most 2, however many loaders there are. They wait at `feed`, so `stop_feed` waits only for the load that's under way, and nothing is loaded while it runs. Without `feed`, it would wait behind every older load. The remedy also keeps loads to one at a time.

## After a cancel
A start can't be taken back, so a wait whose turn comes before its task can hear of a cancel goes ahead. Before it does, it lets the rest of the line hear of the cancel and leave. One finish can give several operations their turns at once, as when it opens a burst or a batch, so work that must never begin after a cancel should test `tasks.is_canceled()`.

## After a panic or a limit
When a panic or a limit stops a unit of work, such as a call of `tasks.isolated`, its cleanups run one at a time, newest first, and one of them finishes each of its steps. So that no other cleanup waits for those, the gate finishes all the stopped steps as soon as any new request would have to wait. Older operations in line still go first.
- **That covers steps entered by `run`,** and a call of `enter` or `enter_reporting` that hadn't returned yet.
- **It doesn't cover a step whose `Pass` you've been given.** The gate can't tell whether you handed that on to work that's still going, so it stays valid until it's left or dropped. If the stopped work still owns it, a cleanup that the step excludes waits until it times out, unless its value was made before the step was entered. So make such values first, or use `run`.
- **The cleanups of values made inside a stopped `run` can't rely on still being in its step.** It may finish before they run, or while they do, and other steps may then start. They can rely on its work having stopped, on its finishing just once, and on never being kept waiting by it. If a cleanup needs the press to itself, have it run a step of its own. Make its value outside `run`, since after an ordinary return or failure, the values inside are dropped before the step finishes.

## Speed
Each limit, `;`, burst and batch is one counter, however large its numbers. Entering a step touches only the counters around its name, and a finish looks only at steps that waited on a counter that it refilled.

Five things cost more in a large description, and the gate is locked meanwhile:
- Naming a clause takes about 1 ms for each megabyte of its text, and a wait that times out names each that held it.
- A finish may look at every step that waited on a counter, if a burst or a batch takes from it or other paths hold them too.
- `progress` names every batch clause, at about 0.1 µs for a short one.
- The first request and the first finish after a task is stopped look at every step and operation.
- While any wait has a timeout or a deadline, a finish looks at all of those once in 20 ms.

bench/shop.stet runs a shop of 113 paths and 288 steps, with a worker for each step, through 19 million operations. These are the best times of several runs, on four cores. Those with several threads can vary by a factor of three, with how far apart the cores are.

| | |
|-|-|
| The workers as tasks on four threads | 4.6 s |
| The same with the record, timeouts and reports | 7.6 s |
| One event loop with a `Scheduler` | 1.0 s |
| One press with a thread for each step, through 6 million operations | 2.9 s |

Each needs under 4 MB, apart from the record, which takes about 4 bytes for an event until you take it, and 24 after that. Threads share the gate's one lock, so more of them don't make these empty steps any faster. When threads with several tasks each keep it busy, each gets the lock to itself for a short stint. A wait that has a timeout or a deadline reads the clock, and so does each finish while one is in line.

These times are from bench/main.stet:

| | |
|-|-|
| Entering and leaving a step of the press line, with no wait | 65 ns, or 22 ns in a `Scheduler` |
| The same on two threads that wait for each other | 0.4 µs |
| Entering and leaving a step that fills bins of 40 | The same as a step of the press line |
| Passing a permission on, with 100,000 different steps in line | 0.1 µs |
| The same when a burst or a batch shares that permission | 35 ns for each different step in line |
| Compiling 100,000 paths | 0.09 s |

## What's proved
`stet prove` checks the rules in this section for all inputs, and not just for those that a test tries.

These hold of a `Scheduler`, which the gate runs under its lock, for every description and every order of calls. The claims are in scheduler.stet, and meaning.stet defines what it is to satisfy a path.
- The order of starts and finishes satisfies every path, at every moment.
- A request starts at once exactly when every path allows its step, and `holds` is empty just then.
- A step takes its permissions from all of its paths, or from none. A request that has to wait takes nothing and adds nothing to the record, and nor does withdrawing it.
- Each operation that a finish lets start is the oldest waiting one that the paths allow at that moment. `finish` returns just those, in order. A newcomer is younger than all that are waiting.
- No operation is left waiting once the paths allow its step.
- If it's recording, `take_record` returns exactly the starts and finishes since the last call, in order.
- Only a running operation can be finished, and only a waiting one withdrawn. Any other attempt changes nothing. No call changes another operation, except by starting it in its turn.
- Testing and taking a step's permissions allocates no memory. The rest of a request may, for its ticket or the record.

These are proved of the gate, in gate.stet, entering.stet and pathexpr.stet:
- It says that an operation has started just when the scheduler has started it, and `enter` returns a pass only after such an answer. That `enter` asks about its own operation is only tested.
- Leaving ends the operation, and no other that's running. Leaving again, or at another gate, changes nothing in the scheduler.
- Taking a waiting operation out of line uses no permissions, and adds nothing to the record. That a cancel or a timeout takes it out before its turn comes is only tested.

These are proved of batches, in proved.stet. They assume that nothing finishes before it starts, and that a closing step isn't also a member of its batch. The package enforces both, but that isn't part of this proof.
- Each member is in one batch. No batch is empty or has more than its count. The clauses around it see it start once, or have it under way from the outset.
- The clauses around a batch see it finish once, just when enough members have finished or it has been closed. Where batches overlap, the finishes of a later one's members count too.
- A closing step runs beside no member, and not beside itself.
- What `from` carries over counts once, in its clause's first batch alone.
- A clause has something under way at the outset just when there's a `from` above 0 in it.

The proofs stop in three places:
- They begin after the description has been parsed, so they don't show that its text is read correctly.
- They end at the gate's answers. So they don't show that a thread is woken after its start, that `run` keeps its pass while it works, or that dropping a pass finishes its step.
- They cover only calls that return, and don't rule out a panic, such as an overflow, or a call that never ends.

## What's only tested
- The parser and its errors are only tested.
- Tests show that a large number after `from` takes no more memory than a small one, and that counting on from it doesn't overflow. Its time was measured by hand.
- The remedy for a starved closing step is tested with up to 500 loaders.
- Tests check which clauses `holds` names and how they're worded. They also check the lists that `waiters` and `progress` return, including how many batches are waiting.
- The rest of what threads do is only tested. That's waking, timeouts, cancels, finishing after a failure or a panic, taking a stopped task out of line, and finishing stopped steps, and no others, for a cleanup. Those tests run under simulated orders of threads, and test/real_threads.stet runs a press line on six real ones, 120 tasks on four, die life on five and bins on four. test/real_stops.stet stops lines on real threads.

The proved rules are tested too, which checks meaning.stet and shows that calls return. Random descriptions and calls are compared with a slow model, which judges whole histories (model.tests). Longer runs, large counts and the press shop are compared with a plain scheduler (agreement.tests).

## What's checked at run time
The package panics if any of these is false.
- A ticket or a pass belongs to the scheduler or gate where it's used.
- A step came from the same description, going by a 64-bit hash of its text. That catches a mix-up, but not two texts that were made to have the same hash. Mixing up their steps enters the wrong one, or ends the process, so use only descriptions that you trust.
- A finish never takes a burst's count below zero, gives a batch more finishes than starts, or closes one that has a member under way. The proofs rest on these checks.
- No path names a step twice, or carries over more than a limit allows. The parser refuses those with an error, and the compiler checks them again, since its proof needs them.

## Working on the package
Run `stet test` as you work. A change has to pass `stet prove --thorough` and `stet test --thorough --scripts`. NOTES.md has the rules that must always hold, and a few fine points that this page leaves out.

| To see how | Begin with |
|-|-|
| A description is read and compiled | syntax.stet, compiler.stet and counters.stet |
| Operations are chosen to start | scheduler.stet and dispatcher.stet |
| A task gets into a step | pathexpr.stet, entering.stet and gate.stet |
| Cancels, late waits, stopped work and wakes are handled | cancels.stet, deadlines.stet, stops.stet and wakes.stet |

A module's tests are in the .tests file of the same name, and pathexpr.tests also covers entering.stet and gate.stet. Shared helpers are in helpers.tests and test/support.stet. meaning.stet, model.tests, plain.tests and the `ModelScheduler` in scheduler.tests each restate the rules on purpose, so that one slip can't change both the code and its check. Don't merge them.
