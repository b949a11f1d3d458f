// Work that fails, or that a panic or a limit stops, and the cleanups that run afterward.

import random
import sim
import ./helpers { Jam, jam }
import ./model
import ./pathexpr {
  EventKind, Gate, NotStarted, Pass, Paths, Step, compile, enter, enter_reporting,
  gate_with_regulars, new_gate, run,
}
import ./test/support { Diary, Setter, Witness, pause, recorded, take_events }

test "a step finishes when its work fails or panics" {
  sim.allow_panics(1)
  paths = compile("path 1:(stamp) end")
  stamp = paths.step("stamp")
  with Gate = new_gate(paths, is_recording: true) {
    expect run(stamp, jam) fails Jam {}
    expect tasks.isolated(() => run(stamp, () => {
      panic("the die broke")
    })) fails tasks.StopReport { reason: :panic, .. }

    run(stamp, 1s, () => {})
    expect recorded(paths) == "+stamp -stamp +stamp -stamp +stamp -stamp"
  }
}

test "work that fails counts in its sequence and its batch" {
  paths = compile("path 1:(load; 2*(stamp); pack) end")
  with Gate = new_gate(paths, is_recording: true) {
    for name in ["load", "stamp", "stamp"] { expect run(paths.step(name), jam) fails Jam {} }
    expect Gate.progress().map(batch => "{batch}")
      == ["`2*(stamp)` (path 1, line 1, column 15) is at 0 of 2, with 1 waiting for `pack`"]

    run(paths.step("pack"), 0s, () => {})
    expect recorded(paths) == "+load -load +stamp -stamp +stamp -stamp +pack -pack"
  }
}

test "a task that's stopped while it waits leaves the line" {
  sim.allow_panics(1)
  paths = compile("path load; stamp end")
  with Gate = new_gate(paths, is_recording: true) {
    expect tasks.isolated(() => tasks.each_index(2, at => {
      if at == 0 {
        return run(paths.step("stamp"), () => {})
      }

      pause(1s)
      panic("a sibling broke")
    })) fails tasks.StopReport { reason: :panic, .. }

    pause(1s)
    run(paths.step("load"), () => {})
    expect Gate.waiters() == [] and recorded(paths) == "+load -load"
  }
}

test "a stopped task isn't started by the finish of a step that was stopped with it" {
  sim.allow_panics(1)
  paths = compile("path load; stamp; eject end")
  (load, stamp) = (paths.step("load"), paths.step("stamp"))
  with Gate = new_gate(paths, is_recording: true) {
    expect tasks.isolated(
      () => tasks.all(
        () => run(stamp, () => {}),
        () => {
          pause(1s)
          run(load, () => { panic("the loader broke") })
        },
      )
    ) fails tasks.StopReport { reason: :panic, .. }

    expect recorded(paths) == "+load -load"
    expect Gate.holds(stamp) == [] and Gate.holds(paths.step("eject")) != []
  }
}

test "a stopped task takes no permission while other cleanups run ahead of its own" {
  sim.allow_panics(1)
  paths = compile("path 1:(change_die, stamp, reset) end")
  with Gate = new_gate(paths, is_recording: true), Witness = Diary {} {
    _ = tasks.all(
      () => run(paths.step("change_die"), () => pause(3s)),
      () => {
        pause(1s)
        expect tasks.isolated(
          () => tasks.all(
            () => run(paths.step("stamp"), () => {}),
            () => {
              pause(1s)
              _setter = Setter.new(paths.step("reset"))
              panic("a sibling broke")
            },
          )
        ) fails tasks.StopReport { reason: :panic, .. }
      },
    )

    expect recorded(paths) == "+change_die -change_die +reset -reset"
  }
}

type Breakdown = panics | runs_away

fn Breakdown.happen(self) {
  if self == :panics { panic("the die broke") }
  var odd = u64(1)
  while odd != 0 { odd = odd *% 3 }
}

const cpu_limit = tasks.Limits { cpu: :total(50ms) }

// A stamp breaks down after 100 ms, and the setters that have come meanwhile then park.
fn break_down(paths: Paths, breakdown: Breakdown, setters: Int) {
  expect tasks.isolated(limits: cpu_limit, () => tasks.each_index(1 + setters, at => {
    if at == 0 {
      return run(paths.step("stamp"), () => if tasks.sleep(100ms) is :woke { breakdown.happen() })
    }

    _setter = Setter.new(paths.step("park"))
    pause(1s)
  })) fails tasks.StopReport { .. }
}

test "cleanups park at once after a stamp is stopped, behind any older stamp" {
  sim.set_max_delay(0ms)
  sim.allow_panics(1)
  paths = compile("path 1:(stamp, park) end")
  (breakdown, setters, outsiders) = (each(Breakdown.all), each(1, 5), each(0, 1))
  with Gate = new_gate(paths, is_recording: true), Witness = Diary {} {
    tasks.each_index(1 + outsiders, at => {
      if at == 0 { return break_down(paths, breakdown, setters) }
      pause(50ms)
      run(paths.step("stamp"), () => {})
    })

    expect Witness.count("parked after 0s") == setters
    expect recorded(paths)
      == "+stamp -stamp" + " +stamp -stamp".repeat(outsiders) + " +park -park".repeat(setters)
  }
}

shared port Mailbox = Slot { put, collect }

type Slot { pass: Pass? = none }

fn Slot.put(edit self, take pass: Pass) { @pass = pass }

fn Slot.collect(edit self) -> Pass? { @pass.take() }

test "a pass that was handed on stays valid when the work that entered its step is stopped" {
  sim.set_max_delay(0ms)
  sim.allow_panics(1)
  paths = compile("path 1:(stamp, park) end")
  (stamp, park) = (paths.step("stamp"), paths.step("park"))
  (wait, reports) = (each(0s, 1s), each(false, true))
  with Gate = new_gate(paths, is_recording: true), Witness = Diary {} {
    with Mailbox = Slot {} {
      expect tasks.isolated(() => {
        run(stamp, () => {})
        tasks.each_index(2, at => {
          if at == 0 {
            return run(park, () => if wait > 0s { pause(wait) })
          }

          Mailbox.put(
            if reports {
              enter_reporting(stamp, _ => {})
            } else {
              enter(stamp)
            }
          )
        })

        _setter = Setter.new(park)
        _ = tasks.all(() => { panic("the loader broke") }, () => run(park, () => {}))
      }) fails tasks.StopReport { .. }

      expect Witness.count("`park` timed out") == 1
      expect recorded(paths) == "+stamp -stamp +park -park +stamp"
      _ = Mailbox.collect()
      expect recorded(paths) == "-stamp"
    }
  }
}

test "a pass that stopped work has kept holds up the cleanups of newer values, and no others" {
  sim.allow_panics(1)
  paths = compile("path 1:(stamp, park) end")
  (stamp, park, is_setter_older) = (paths.step("stamp"), paths.step("park"), each(true, false))
  with Gate = new_gate(paths, is_recording: true), Witness = Diary {} {
    expect tasks.isolated(() => {
      _older: Setter? = if is_setter_older { Setter.new(park, timeout: 200ms) } else { none }
      _pass = enter(stamp)
      _newer: Setter? = if is_setter_older { none } else { Setter.new(park, timeout: 200ms) }
      panic("the die broke")
    }) fails tasks.StopReport { reason: :panic, .. }

    if is_setter_older {
      expect recorded(paths) == "+stamp -stamp +park -park"
    } else {
      expect recorded(paths) == "+stamp -stamp" and Witness.count("`park` timed out") == 1
    }
  }
}

test "a stopped step lasts through its own cleanups, if nobody new has to wait" {
  sim.set_max_delay(0ms)
  sim.allow_panics(1)
  paths = compile("path 1:(stamp) end path log end")
  with Gate = new_gate(paths, is_recording: true), Witness = Diary {} {
    tasks.each_index(2, at => {
      pause(10ms * at)
      tasks.isolated(() => run(paths.step("stamp"), () => if at == 0 {
        _logger = Setter.new(paths.step("log"), time: 1s)
        pause(1s)
        panic("the die broke")
      })) catch tasks.StopReport(_) {}
    })

    expect recorded(paths) == "+stamp +log -log -stamp +stamp -stamp"
  }
}

test "a stopped step's own cleanup can enter a step that it excludes" {
  sim.allow_panics(1)
  paths = compile("path 1:(stamp, park) end")
  with Gate = new_gate(paths, is_recording: true), Witness = Diary {} {
    expect tasks.isolated(() => run(paths.step("stamp"), () => {
      _setter = Setter.new(paths.step("park"))
      panic("the die broke")
    })) fails tasks.StopReport { .. }

    expect recorded(paths) == "+stamp -stamp +park -park"
  }
}

// A task that arrives after `delay`, runs a step twice, and has a cleanup that takes `tidy_time`.
data Job { name: Text, delay: Duration, time: Duration, tidy_time: Duration, kind: JobKind }

type JobKind = plain | reporting | in_own_unit

unique type Tidying { time: Duration } cleanup pause(time)

fn Job.random(edit rng: random.Rng, names: [Text]) -> Job {
  Job {
    name: names[rng.below(names.size)],
    delay: 1s * rng.below(4),
    time: 1s * rng.below(4),
    tidy_time: 1s * rng.below(2),
    kind: JobKind.all[rng.below(JobKind.all.size)],
  }
}

fn Job.enter(self, step: Step) -> Pass {
  if @kind == :reporting {
    enter_reporting(step, 1m, _ => {})
  } else {
    enter(step, 1m)
  }
}

fn Job.work(self, paths: Paths) {
  pause(@delay)
  _tidying = Tidying { time: @tidy_time }
  step = paths.step(@name)
  for _ in 0..2 {
    _pass = @enter(step) catch NotStarted(_) { return }
    Witness.note("+{@name}")
    pause(@time)
  }
}

// Runs the jobs in a unit of work that a panic stops, if they take longer than `lifetime`.
fn work_until_stopped(paths: Paths, jobs: [Job], lifetime: Duration) {
  tasks.isolated(
    () => tasks.cancel_when(
      () => tasks.each_index(jobs.size, at => {
        job = jobs[at]
        if job.kind != :in_own_unit { return job.work(paths) }
        expect tasks.isolated(() => job.work(paths)) succeeds
      }),
      () => {
        if tasks.sleep(lifetime) is :woke { panic("the unit broke") }
      },
    )
  ) catch tasks.StopReport(_) {}
}

test "whenever units are stopped, just the steps whose work began are recorded" (seed: u32) {
  sim.set_max_delay(0ms)
  sim.allow_panics(3)
  var rng = random.new(seed)
  paths = compile(model.description_of(model.random_paths(edit rng)))
  names = paths.step_names()
  units = List.filled_by(3, _ => List.filled_by(4, _ => Job.random(edit rng, names)))

  // A start can't be taken back, so each stop comes at a moment when nothing else happens.
  lifetimes = List.filled_by(3, at => 1s * rng.below(10) + 100ms * (at + 1))
  gate = gate_with_regulars(paths, ties_per_regular: [1, 3, 4096][rng.below(3)])
  with Gate = gate, Witness = Diary {} {
    tasks.each_index(3, at => work_until_stopped(paths, units[at], lifetimes[at]))

    events = take_events()
    expect Gate.waiters() == []
    for name in names {
      runs = Witness.count("+{name}")
      for kind in EventKind.all {
        expect events.count(event => event.kind == kind and paths.name_of(event.step) == name)
          == runs
      }
    }
  }
}

// Makes a value that parks if it needn't wait, and then runs its step until it's stopped.
fn Job.work_and_park(self, paths: Paths) {
  pause(@delay)
  Witness.note("has a setter")
  _setter = Setter.new(paths.step("park"), timeout: 0s)
  step = paths.step(@name)
  if @kind == :reporting {
    // Its turn may come during the report, and nobody has been given its pass then.
    enter_reporting(step, _ => pause(1h)).leave()
  }

  loop { run(step, () => pause(1s + @time)) }
}

test "whatever was running or waiting when a unit was stopped, its cleanups get in" (seed: u32) {
  sim.set_max_delay(0ms)
  sim.allow_panics(1)
  var rng = random.new(seed)
  paths = compile(
    [
      "path 1:(a, b, park) end",
      "path 1:([a], [b], park) end",
      "path 2:(a, park) end path 1:([b], park) end",
    ][rng.below(3)]
  )
  jobs = List.filled_by(1 + rng.below(6), _ => Job.random(edit rng, ["a", "b"]))
  lifetime = 500ms * (1 + rng.below(20))
  gate = gate_with_regulars(paths, ties_per_regular: [1, 3, 4096][rng.below(3)])
  with Gate = gate, Witness = Diary {} {
    expect tasks.isolated(() => tasks.each_index(jobs.size + 1, at => {
      job = jobs.get(at) else {
        pause(lifetime)
        panic("the unit broke")
      }

      if job.kind != :in_own_unit { return job.work_and_park(paths) }
      tasks.isolated(() => job.work_and_park(paths))
    })) fails tasks.StopReport { .. }

    expect Witness.count("parked") == Witness.count("has a setter")

    // Each step that started has finished just once.
    events = take_events()
    numbers = EventKind.all.map(
      kind => events.filter(event => event.kind == kind).map(event => event.number).sorted()
    )
    expect numbers[0] == numbers[1] and Gate.waiters() == []
  }
}

test "a unit that waits once and then ends costs no search for stopped tasks" {
  paths = compile("path 1:(a) end")
  before = tasks.end_wake_count()
  with Gate = new_gate(paths) {
    tasks.each_index(3, _ => tasks.isolated(() => run(paths.step("a"), () => pause(1s))))
  }

  expect tasks.end_wake_count() == before
}
