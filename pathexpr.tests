import cores
import random
import sim
import tasks
import ./helpers { Jam, history_of, jam }
import ./model { Tree }
import ./test/support { Diary, Setter, Witness, pause, recorded, take_events }

test "stamping waits for loading" {
  paths = compile("path 1:(load; stamp) end")
  (load, stamp) = (paths.step("load"), paths.step("stamp"))
  with Gate = new_gate(paths, is_recording: true) {
    results = tasks.map([stamp, stamp, load, load], step => run(step, () => {
      pause(1s)
      copy paths.name_of(step)
    }))

    expect results == ["stamp", "stamp", "load", "load"]
    expect recorded(paths) == "+load -load +stamp -stamp +load -load +stamp -stamp"
  }
}

test "threads get in in the order that they arrived" {
  sim.set_max_delay(0ms)
  paths = compile("path 1:(a, b, c) end")
  with Gate = new_gate(paths, is_recording: true) {
    names = ["a", "c", "b", "c", "a"]
    tasks.each_index(names.size, at => {
      pause(1s * at)
      run(paths.step(names[at]), () => pause(1m))
    })

    expect recorded(paths) == "+a -a +c -c +b -b +c -c +a -a"
  }
}

test "a wait that runs out says what held it, and leaves nothing behind" {
  paths = compile("path load; stamp end\npath 1:(stamp, change_die) end")
  with Gate = new_gate(paths, is_recording: true) {
    change = enter(paths.step("change_die"))
    message = run(paths.step("stamp"), each(0s, 5s), () => "it ran") catch e { "{e}" }
    expect message
      == "`stamp` timed out: "
        + "`load; stamp` (path 1, line 1, column 6) is waiting for `load` to finish, and "
        + "`1:(stamp, change_die)` (path 2, line 2, column 6) is at its limit of 1"

    expect Gate.waiters() == []
    change.leave()
    run(paths.step("load"), 0s, () => {})
    expect Gate.holds(paths.step("stamp")) == []
    expect recorded(paths) == "+change_die -change_die +load -load"
  }
}

test "a canceled task leaves the line, and starts nothing more" {
  paths = compile("path load; stamp end")
  with Gate = new_gate(paths, is_recording: true) {
    tasks.cancel_when(
      () => {
        expect enter(paths.step("stamp")) fails NotStarted { reason: :by_sibling, .. }
        message = run(paths.step("load"), () => "it ran") catch e { "{e}" }
        expect message == "`load` was canceled"
      },
      () => pause(1s),
    )

    expect Gate.waiters() == [] and recorded(paths) == ""
  }
}

test "a held thread is told each clause in turn, and keeps its place" {
  sim.set_max_delay(0ms)
  paths = compile("path load; stamp end path 1:(stamp, change_die) end")
  (load, stamp) = (paths.step("load"), paths.step("stamp"))
  with Gate = new_gate(paths) {
    var told = List<List<Int>>()
    _ = tasks.all(
      () => {
        pause(1s)
        pass =
          enter_reporting(stamp, interval: 10s, holds => told.push(holds.map(hold => hold.path)))
        expect Gate.waiters() == [Waiter { step: stamp, number: 2 }]
        pass.leave()
      },
      () => run(paths.step("change_die"), () => {
        pause(15s)
        expect Gate.waiters().size == 2
        run(load, () => {})
        pause(10s)
      }),
      () => {
        pause(2s)
        expect enter(stamp, 1m) fails NotStarted { reason: :timed_out, .. }
      },
    )

    expect told == [[1, 2], [1, 2], [2]]
  }
}

test "reports come only while a thread is held, and stop at its timeout" {
  sim.set_max_delay(0ms)
  paths = compile("path 1:(a) end")
  a = paths.step("a")
  with Gate = new_gate(paths) {
    var reports = 0
    pass = enter_reporting(a, _ => reports += 1)
    expect reports == 0
    expect enter_reporting(a, 25s, 10s, _ => reports += 1) fails NotStarted {
      reason: :timed_out,
      ..,
    }

    expect reports == 3
    expect enter_reporting(a, 0s, _ => reports += 1) fails NotStarted { reason: :timed_out, .. }
    expect reports == 4 and Gate.waiters() == []
    pass.leave()
  }
}

test "a thread that's let in during a slow report goes ahead" {
  paths = compile("path load; stamp end")
  with Gate = new_gate(paths, is_recording: true) {
    _ = simulate(only: [], () => cores.map(["stamp", "load"], name => {
      enter_reporting(paths.step(name), _ => pause(1m)).leave()
    }))

    expect recorded(paths) == "+load -load +stamp -stamp"
  }
}

test "a step finishes when its work fails or panics" {
  sim.allow_panics(1)
  paths = compile("path 1:(stamp) end")
  stamp = paths.step("stamp")
  with Gate = new_gate(paths, is_recording: true) {
    expect run(stamp, jam) fails Jam {}
    expect tasks.isolated(() => run(stamp, () => {
      panic("the die broke")
    })) fails tasks.StopReport { reason: :panic, .. }

    run(stamp, 1s, () => {})
    expect recorded(paths) == "+stamp -stamp +stamp -stamp +stamp -stamp"
  }
}

test "a task that's stopped while it waits leaves the line" {
  sim.allow_panics(1)
  paths = compile("path load; stamp end")
  with Gate = new_gate(paths, is_recording: true) {
    expect tasks.isolated(() => tasks.each_index(2, at => {
      if at == 0 {
        return run(paths.step("stamp"), () => {})
      }

      pause(1s)
      panic("a sibling broke")
    })) fails tasks.StopReport { reason: :panic, .. }

    pause(1s)
    run(paths.step("load"), () => {})
    expect Gate.waiters() == [] and recorded(paths) == "+load -load"
  }
}

test "a stopped task isn't started by the finish of a step that was stopped with it" {
  sim.allow_panics(1)
  paths = compile("path load; stamp; eject end")
  (load, stamp) = (paths.step("load"), paths.step("stamp"))
  with Gate = new_gate(paths, is_recording: true) {
    expect tasks.isolated(
      () => tasks.all(
        () => run(stamp, () => {}),
        () => {
          pause(1s)
          run(load, () => { panic("the loader broke") })
        },
      )
    ) fails tasks.StopReport { reason: :panic, .. }

    expect recorded(paths) == "+load -load"
    expect Gate.holds(stamp) == [] and Gate.holds(paths.step("eject")) != []
  }
}

test "a stopped task takes no permission while other cleanups run ahead of its own" {
  sim.allow_panics(1)
  paths = compile("path 1:(change_die, stamp, reset) end")
  with Gate = new_gate(paths, is_recording: true), Witness = Diary {} {
    _ = tasks.all(
      () => run(paths.step("change_die"), () => pause(3s)),
      () => {
        pause(1s)
        expect tasks.isolated(
          () => tasks.all(
            () => run(paths.step("stamp"), () => {}),
            () => {
              pause(1s)
              _setter = Setter.new(paths.step("reset"))
              panic("a sibling broke")
            },
          )
        ) fails tasks.StopReport { reason: :panic, .. }
      },
    )

    expect recorded(paths) == "+change_die -change_die +reset -reset"
  }
}

test "another description's step panics in its caller, and the gate carries on" {
  sim.allow_panics(1)
  paths = compile("path 1:(a) end")
  stranger = compile("path a end").step("a")
  with Gate = new_gate(paths, is_recording: true) {
    expect tasks.isolated(() => run(stranger, () => {})) fails tasks.StopReport { .. }
    run(paths.step("a"), 0s, () => {})
    expect recorded(paths) == "+a -a"
  }
}

test "a pass can't finish someone else's step at another gate" {
  paths = compile("path 1:(a) end")
  var here = new_gate(paths), there = new_gate(paths)
  (ticket, _, _) = here.request(paths.step("a"), true) else panic("it's this gate's step")
  (stray, _, _) = there.request(paths.step("a"), true) else panic("it's this gate's step")
  expect stray.number == ticket.number and stray.slot == ticket.slot
  expect not here.leave(stray) and here.has_started(ticket)
}

test "leaving at another gate panics" {
  sim.allow_panics(2)
  paths = compile("path 1:(a) end")
  expect tasks.isolated(() => {
    with Gate = new_gate(paths) {
      stray = enter(paths.step("a"))
      with Gate = new_gate(paths) {
        _inside = enter(paths.step("a"))
        stray.leave()
      }
    }
  }) fails tasks.StopReport { reason: :panic, .. }
}

test "a task that's canceled as its turn comes doesn't strand those that start with it" {
  sim.set_max_delay(0ms)
  paths = compile("path 1:([stamp], change_die) end")
  stamp = paths.step("stamp")
  with Gate = new_gate(paths) {
    start = Clock.monotonic()
    _ = tasks.all(
      () => {
        pause(2s)
        tasks.each_index(3, _ => run(stamp, 1m, () => {}))
      },
      () => {
        // These two give up, but they've made a crew for the rest to join.
        var change: Pass? = enter(paths.step("change_die"))
        tasks.each_index(2, _ => { expect enter(stamp, 1s) fails NotStarted { .. } })
        _ = tasks.all(
          () => {
            pause(4s)
            tasks.cancel_siblings()
            change = none
          },
          () => run(stamp, () => {}) catch NotStarted(_) {},
        )
      },
    )

    expect Clock.monotonic() - start == 5s
  }
}

test "a slow report doesn't hold up the tasks that start with its own" {
  sim.set_max_delay(0ms)
  paths = compile("path 1:([stamp], change_die) end")
  stamp = paths.step("stamp")
  with Gate = new_gate(paths) {
    start = Clock.monotonic()
    tasks.each_index(6, at => {
      pause(1s * at)
      match at {
        0 => run(paths.step("change_die"), () => pause(10s))
        1 | 2 => { expect enter(stamp, 2s) fails NotStarted { .. } }
        3 => enter_reporting(stamp, _ => pause(1m)).leave()
        else => run(stamp, () => { expect Clock.monotonic() - start == 10s })
      }
    })
  }
}

test "tasks are woken in more units of work than there are crews, as those come and go" {
  paths = compile("path 2:(a) end")
  with Gate = new_gate(paths, is_recording: true) {
    // Crews form only once in a few thousand requests, so a shorter run wouldn't use them all.
    tasks.each_index(120, max_tasks: 40, _ => tasks.isolated(() => {
      tasks.each_index(3, _ => {
        for _ in 0..200 { run(paths.step("a"), () => pause(1ms)) }
      })
    }))

    expect Gate.take_record()?.size == 2 * 120 * 3 * 200
  }
}

// Runs a step that notes its own start and finish.
fn witnessed(paths: Paths, name: Str, timeout: Duration, time: Duration) {
  run(paths.step(name), timeout, () => {
    Witness.note("+{name}")
    pause(time)
    Witness.note("-{name}")
  })
}

test "whatever the order of threads, none is stuck, and the press line's rules hold" {
  trees: List<Tree> = [
    :limit(2, :then(:step("load"), :step("stamp"))),
    :limit(1, :either(:burst(:either(:step("load"), :step("stamp"))), :step("change_die"))),
  ]

  paths = compile(model.description_of(trees))
  jobs: List<Text> = ["load", "stamp", "load", "stamp", "change_die", "change_die"]
  with Gate = new_gate(paths), Witness = Diary {} {
    _ = simulate(only: [], () => cores.map(jobs, name => {
      for _ in 0..3 { witnessed(paths, name, forever, 2ms) }
    }))

    history = history_of(Witness.read().join(" "))
    expect history.size == 36 and model.satisfies(trees, history)
  }
}

test "when waits run out as turns come, just the recorded steps run" (seed: u32) {
  var rng = random.new(seed)
  trees = model.random_paths(edit rng)
  paths = compile(model.description_of(trees))
  names = paths.step_names()
  var plans = List<(Text, Duration, Duration)>()
  for _ in 0..6 {
    plans.push((names[rng.below(names.size)], 1ms * rng.below(6), 1ms * rng.below(3)))
  }

  with Gate = new_gate(paths, is_recording: true), Witness = Diary {} {
    _ = simulate(only: [], () => cores.map(plans, ((name, timeout, time)) => {
      for _ in 0..2 {
        witnessed(paths, name, timeout, time) catch NotStarted(refusal) {
          expect not refusal.holds.is_empty()
        }
      }
    }))

    history = history_of(recorded(paths))
    expect model.satisfies(trees, history) and Gate.waiters() == []
    for name in names {
      runs = Witness.count("+{name}")
      expect history.count(entry => entry == :start(name)) == runs
      expect history.count(entry => entry == :finish(name)) == runs
    }
  }
}

// A gate whose crews post brief lookouts from the start.
fn eager_gate(paths: Paths) -> GateState {
  GateState {
    scheduler: Scheduler.new(paths, is_recording: true),
    wakes: Wakes.new(wakes.Pace { first_rest: 0, max_looks: 3 }),
  }
}

fn run_ten_times(step: Step, timeout: Duration) {
  var done = 0
  while done < 10 {
    run(step, timeout, () => {
      pause(500us)
      done += 1
    }) catch NotStarted(refusal) {
      expect timeout != forever and not refusal.holds.is_empty()
    }
  }
}

test "lookouts lose no wake, whatever the order of tasks in two crews" {
  paths = compile("path 1:([2:(1:(load); 1:(stamp))], change_die) end")
  jobs = [["load", "load", "change_die"], ["stamp", "stamp", "change_die"]]
  timeout = each(forever, 1ms)
  with Gate = eager_gate(paths) {
    simulate(only: [], () => tasks.each_index(2, crew => tasks.isolated(() => {
      tasks.each_index(3, at => run_ten_times(paths.step(jobs[crew][at]), timeout))
    })))

    expect Gate.take_record()?.size == 120 and Gate.waiters() == []
  }
}

test "each wait ends just at its timeout, even if it's a lookout's" {
  sim.set_max_delay(0ms)
  paths = compile("path 0:(a) end")
  timeout = each(0ms, 1ms, 1s)
  with Gate = eager_gate(paths) {
    tasks.each_index(2, _ => {
      for _ in 0..10 {
        start = Clock.monotonic()
        expect enter(paths.step("a"), timeout) fails NotStarted { reason: :timed_out, .. }
        expect Clock.monotonic() - start == timeout
      }
    })
  }
}

// A task that arrives after `delay`, runs a step twice, and has a cleanup that takes `tidy_time`.
data Job { name: Text, delay: Duration, time: Duration, tidy_time: Duration, kind: JobKind }

type JobKind = plain | reporting | in_own_unit

unique type Tidying { time: Duration } cleanup pause(time)

fn Job.random(edit rng: random.Rng, names: [Text]) -> Job {
  Job {
    name: names[rng.below(names.size)],
    delay: 1s * rng.below(4),
    time: 1s * rng.below(4),
    tidy_time: 1s * rng.below(2),
    kind: JobKind.all[rng.below(JobKind.all.size)],
  }
}

fn Job.enter(self, step: Step) -> Pass {
  if @kind == :reporting {
    enter_reporting(step, 1m, _ => {})
  } else {
    enter(step, 1m)
  }
}

fn Job.work(self, paths: Paths) {
  pause(@delay)
  _tidying = Tidying { time: @tidy_time }
  step = paths.step(@name)
  for _ in 0..2 {
    _pass = @enter(step) catch NotStarted(_) { return }
    Witness.note("+{@name}")
    pause(@time)
  }
}

// Runs the jobs in a unit of work that a panic stops, if they take longer than `lifetime`.
fn work_until_stopped(paths: Paths, jobs: [Job], lifetime: Duration) {
  tasks.isolated(
    () => tasks.cancel_when(
      () => tasks.each_index(jobs.size, at => {
        job = jobs[at]
        if job.kind != :in_own_unit { return job.work(paths) }
        expect tasks.isolated(() => job.work(paths)) succeeds
      }),
      () => {
        if tasks.sleep(lifetime) is :woke { panic("the unit broke") }
      },
    )
  ) catch tasks.StopReport(_) {}
}

test "whenever units are stopped, just the steps whose work began are recorded" (seed: u32) {
  sim.set_max_delay(0ms)
  sim.allow_panics(3)
  var rng = random.new(seed)
  paths = compile(model.description_of(model.random_paths(edit rng)))
  names = paths.step_names()
  units = List.filled_by(3, _ => List.filled_by(4, _ => Job.random(edit rng, names)))

  // A start can't be taken back, so each stop comes at a moment when nothing else happens.
  lifetimes = List.filled_by(3, at => 1s * rng.below(10) + 100ms * (at + 1))
  gate = GateState {
    scheduler: Scheduler.new(paths, is_recording: true),
    stops: Stops.new(ties_per_regular: [1, 3, 4096][rng.below(3)]),
  }

  with Gate = gate, Witness = Diary {} {
    tasks.each_index(3, at => work_until_stopped(paths, units[at], lifetimes[at]))

    events = take_events()
    expect Gate.waiters() == []
    for name in names {
      runs = Witness.count("+{name}")
      for kind in EventKind.all {
        expect events.count(event => event.kind == kind and paths.name_of(event.step) == name)
          == runs
      }
    }
  }
}

// Makes a value that parks if it needn't wait, and then runs its step until it's stopped.
fn Job.work_and_park(self, paths: Paths) {
  pause(@delay)
  Witness.note("has a setter")
  _setter = Setter.new(paths.step("park"), timeout: 0s)
  step = paths.step(@name)
  if @kind == :reporting {
    // Its turn may come during the report, and nobody has been given its pass then.
    enter_reporting(step, _ => pause(1h)).leave()
  }

  loop { run(step, () => pause(1s + @time)) }
}

test "whatever was running or waiting when a unit was stopped, its cleanups get in" (seed: u32) {
  sim.set_max_delay(0ms)
  sim.allow_panics(1)
  var rng = random.new(seed)
  paths = compile(
    [
      "path 1:(a, b, park) end",
      "path 1:([a], [b], park) end",
      "path 2:(a, park) end path 1:([b], park) end",
    ][rng.below(3)]
  )
  jobs = List.filled_by(1 + rng.below(6), _ => Job.random(edit rng, ["a", "b"]))
  lifetime = 500ms * (1 + rng.below(20))
  gate = GateState {
    scheduler: Scheduler.new(paths, is_recording: true),
    stops: Stops.new(ties_per_regular: [1, 3, 4096][rng.below(3)]),
  }

  with Gate = gate, Witness = Diary {} {
    expect tasks.isolated(() => tasks.each_index(jobs.size + 1, at => {
      job = jobs.get(at) else {
        pause(lifetime)
        panic("the unit broke")
      }

      if job.kind != :in_own_unit { return job.work_and_park(paths) }
      tasks.isolated(() => job.work_and_park(paths))
    })) fails tasks.StopReport { .. }

    expect Witness.count("parked") == Witness.count("has a setter")

    // Each step that started has finished just once.
    events = take_events()
    numbers = EventKind.all.map(
      kind => events.filter(event => event.kind == kind).map(event => event.number).sorted()
    )
    expect numbers[0] == numbers[1] and Gate.waiters() == []
  }
}

test "a unit that waits once and then ends costs no search for stopped tasks" {
  paths = compile("path 1:(a) end")
  before = tasks.end_wake_count()
  with Gate = new_gate(paths) {
    tasks.each_index(3, _ => tasks.isolated(() => run(paths.step("a"), () => pause(1s))))
  }

  expect tasks.end_wake_count() == before
}

test "a stamp that gives up takes no place in a batch" {
  paths = compile("path shear; 2*(stamp) end path 1:(stamp, change_die) end")
  stamp = paths.step("stamp")
  with Gate = new_gate(paths) {
    run(paths.step("shear"), () => {})
    change = enter(paths.step("change_die"))
    expect enter(stamp, 1s) fails NotStarted { reason: :timed_out, .. }
    change.leave()
    for started in 0..2 {
      expect Gate.progress()
        == [Progress { path: 1, line: 1, column: 13, text: "2*(stamp)", count: 2, started }]
      run(stamp, 0s, () => {})
    }

    expect enter(stamp, 1s) fails NotStarted { reason: :timed_out, .. }
  }
}

test "threads are woken as a run is closed and its bin is changed" {
  sim.set_max_delay(0ms)
  paths = compile("path 1:(3*(stamp) until end_run; change_bin) end")
  with Gate = new_gate(paths, is_recording: true) {
    arrivals = [("stamp", 0s), ("change_bin", 1s), ("end_run", 2s), ("stamp", 15s)]
    _ = tasks.map(arrivals, ((name, delay)) => {
      pause(delay)
      run(paths.step(name), () => pause(10s))
    })

    expect recorded(paths)
      == "+stamp -stamp +end_run -end_run +change_bin -change_bin +stamp -stamp"
  }
}

test "each new gate begins with the worn die, however far another has got" {
  paths = compile("path 1:(3*(stamp) from 2; change_die) end")
  simulate(
    () => for _ in 0..2 {
      with Gate = new_gate(paths, is_recording: true) {
        _ = tasks.map(
          ["stamp", "change_die", "stamp"],
          name => run(paths.step(name), () => pause(1s)),
        )
        expect recorded(paths) == "+stamp -stamp +change_die -change_die +stamp -stamp"
        expect Gate.progress().map(batch => batch.started) == [1]
      }
    }
  )
}

test "a busy press starves its closing step, unless that's entered with the feed stopped" {
  sim.set_max_delay(0ms)
  paths = compile("""
    path 1:(500*(2:(load; stamp)) until crack; change_die) end
    path 1:(load, stop_feed) end
    """)
  (crack, stop_feed) = (paths.step("crack"), paths.step("stop_feed"))
  (stops_feed, more_strokes) = each((false, 487), (true, 2))
  with Gate = new_gate(paths, is_recording: true) {
    _ = tasks.map([("load", 1s), ("stamp", 4s), ("crack", 55s)], ((name, time)) => {
      if name != "crack" {
        for _ in 0..500 {
          run(paths.step(name), 1m, () => pause(time)) catch NotStarted(_) { break }
        }

        return
      }

      pause(time)
      _ = Gate.take_record()
      if stops_feed {
        run(stop_feed, () => run(crack, () => {}))
      } else {
        run(crack, () => {})
      }
    })

    expect recorded(paths).count("-stamp") == more_strokes
    expect Gate.holds(paths.step("change_die")) == []
  }
}

// One request for a step. It had to start by `limit`, and `turn` is when the gate started it.
data Attempt { unit: Int, limit: MonotonicTime, turn: MonotonicTime? = none }

// Has each attempt, by its operation's number.
shared port Attempts = Logbook { add, note_turn, get }

type Logbook { attempts: List<Attempt> = [] }

fn Logbook.add(edit self, attempt: Attempt) -> Int {
  @attempts.push(attempt)
  @attempts.size - 1
}

fn Logbook.note_turn(edit self, number: Int, time: MonotonicTime) { @attempts[number].turn = time }

fn Logbook.get(self, number: Int) -> Attempt { @attempts[number] }

// Returns the attempts that the gate has just started.
fn note_turns() -> List<Attempt> {
  take_events().filter_map(event => {
    if event.kind != :started { return none }
    Attempts.note_turn(event.number, Clock.monotonic())
    expect Clock.monotonic() <= Attempts.get(event.number).limit
    Attempts.get(event.number)
  })
}

// Asks for a step with a drawn timeout and deadline. Its work may both sleep and compute.
fn attempt(edit rng: random.Rng, step: Step, unit: Int) {
  timeout = [0ms, 3ms, 8ms, 20ms, 1h, 1h][rng.below(6)]
  deadline = [2ms, 9ms, 2h, 2h][rng.below(4)]
  tasks.limit_waits(deadline, () => {
    if not tasks.may_wait() { return }
    limit = Clock.monotonic() + min(timeout, tasks.deadline_left())
    number = Attempts.add(Attempt { unit, limit })
    pass = (if rng.below(4) > 0 {
      enter(step, timeout)
    } else {
      enter_reporting(step, timeout, timeout / 3 + 1ms, holds => { expect not holds.is_empty() })
    }) catch NotStarted(refusal) {
      expect Attempts.get(number).turn is none and not refusal.holds.is_empty()
      expect Clock.monotonic() >= limit or refusal.reason == :by_sibling
      return
    }

    _ = note_turns()
    expect Attempts.get(number).turn is some(turn) and Clock.monotonic() - turn < 1m
    was_canceled = tasks.cancel_reason() == :by_sibling
    pause(1ms * rng.below(4))
    if rng.below(3) == 0 { sim.block_core(1ms * rng.below(15)) }
    pass.leave()
    next = note_turns()
    expect not was_canceled or next.all(other => other.unit != unit)
  })
}

test "no turn comes after a wait's time is up, or passes from one canceled wait to another" (
  seed: u32,
) {
  make_attempts(seed)
}

test "nor does it if the cancel comes while a wait that's past its deadline is going ahead" {
  make_attempts(2200476817)
}

test "nor does it if the other is a lookout on a busy thread" {
  make_attempts(each(3067535310, 3259017906))
}

// Three crews ask for steps, and the first is canceled partway.
fn make_attempts(seed: u32) {
  sim.set_max_delay(0ms)
  var rng = random.new(seed)
  paths = compile(model.description_of(model.random_paths(edit rng)))
  steps = paths.step_names().map(name => paths.step(name))
  lifetimes = [1ms * rng.below(40), 24h, 24h]
  with Gate = eager_gate(paths), Attempts = Logbook {} {
    tasks.each_index(
      3,
      unit => tasks.isolated(
        () => tasks.cancel_when(
          () => tasks.each_index(5, task => {
            var own_rng = random.new(100 * Int(seed) + 10 * unit + task)
            for _ in 0..6 {
              attempt(edit own_rng, steps[own_rng.below(steps.size)], unit)
            }
          }),
          () => pause(lifetimes[unit]),
        )
      ),
    )

    expect Gate.waiters() == []
  }
}
