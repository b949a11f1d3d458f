// Stops a line of tasks in each way that there is, and looks at what runs afterward.

import cores
import sim
import tasks
import ./helpers { Jam, Way, run_by }
import ./pathexpr { Gate, NotStarted, Pass, Paths, Step, enter, enter_reporting, run }
import ./test/support { Diary, Setter, Witness, pause, recorded }

const die_life = "path 1:(500*(1:(stamp)); change_die) end"

// Has each of `count` tasks run a stamp of 1 s. With `jams`, the first fails after 100 ms.
fn stamp_in_turn(stamp: Step, count: Int, way: Way, jams: Bool = false) {
  tasks.each_index(
    count,
    at => run_by(way, stamp, forever, () => {
      Witness.note("ran")
      if jams and at == 0 {
        pause(100ms)
        fail Jam {}
      }

      pause(1s)
    }) catch NotStarted(refusal) {
      Witness.note("{refusal}")
    },
  ) catch Jam(_) {}
}

// Checks that of 100 stamps, the rest were told `refusal` and left no trace.
fn expect_stopped(stamp: Step, most_stamps: Int, refusal: Str) {
  stamps = Witness.count("ran")
  expect 1 <= stamps <= most_stamps and Witness.count(refusal) == 100 - stamps
  expect Gate.take_record()?.size == 2 * stamps and Gate.progress()[0].started == stamps
  expect Gate.waiters() == []
  expect enter(stamp, 0s) succeeds
}

type Cause = cancel | deadline | jam

test "a line of tasks that's canceled doesn't go on stamping" {
  paths = pathexpr.compile(die_life)
  (stamp, way, cause) = (paths.step("stamp"), each(Way.all), each(Cause.all))
  with Gate = pathexpr.new_gate(paths, is_recording: true), Witness = Diary {} {
    match cause {
      :cancel => tasks.cancel_when(() => stamp_in_turn(stamp, 100, way), () => pause(100ms))
      :deadline => tasks.limit_waits(100ms, () => stamp_in_turn(stamp, 100, way))
      :jam => stamp_in_turn(stamp, 100, way, jams: true)
    }

    ending = if cause == :deadline { "timed out" } else { "was canceled" }
    expect_stopped(stamp, 2, "`stamp` {ending}: `1:(stamp)`")
  }
}

test "when four threads are canceled together, at most one more stamp runs on each" {
  paths = pathexpr.compile(die_life)
  stamp = paths.step("stamp")
  with Gate = pathexpr.new_gate(paths, is_recording: true), Witness = Diary {} {
    simulate(
      only: [],
      () => tasks.cancel_when(
        () => cores.each(4, _ => stamp_in_turn(stamp, 25, :run)),
        () => {
          while Witness.count("ran") == 0 { pause(10ms) }  // A simulation may start threads late.
          pause(100ms)
        },
      ),
    )
    expect_stopped(stamp, 5, "`stamp` was canceled")
  }
}

test "waits time out behind a stamp that computes, and the turn goes to the next" {
  sim.set_max_delay(0ms)
  paths = pathexpr.compile("path 1:(stamp) end")
  (stamp, way) = (paths.step("stamp"), each(Way.all))
  with Gate = pathexpr.new_gate(paths, is_recording: true), Witness = Diary {} {
    tasks.each_index(
      101,
      at => run_by(way, stamp, if 0 < at < 100 { 100ms } else { forever }, () => {
        Witness.note("ran {at}")
        if at == 0 {
          pause(10ms)
          sim.block_core(200ms)
        }
      }) catch NotStarted(refusal) {
        Witness.note("{refusal}")
      },
    )

    expect Witness.count(
      "`stamp` timed out: `1:(stamp)` (path 1, line 1, column 6) is at its limit of 1"
    ) == 99
    expect Witness.count("ran 100") == 1 and Gate.take_record()?.size == 4
  }
}

test "a die change that's stopped with a line of stamps doesn't let them all in" {
  sim.set_max_delay(0ms)
  paths = pathexpr.compile("path 1:(change_die; 500*(stamp)) end")
  (deadline, cancel) = each((100ms, 1h), (forever, 100ms))
  with Gate = pathexpr.new_gate(paths), Witness = Diary {} {
    tasks.limit_waits(
      deadline,
      () => tasks.cancel_when(
        () => tasks.each_index(2, at => {
          if at == 0 { return run(paths.step("change_die"), () => pause(1s)) }
          stamp_in_turn(paths.step("stamp"), 100, :run)
        }),
        () => pause(cancel),
      ),
    )

    expect Witness.count("ran") == 0 and Witness.count("`stamp`") == 100
  }
}

test "a wait whose turn came in time goes ahead, though its thread notices late" {
  sim.set_max_delay(0ms)
  paths = pathexpr.compile("path 1:(stamp) end")
  stamp = paths.step("stamp")
  with Gate = pathexpr.new_gate(paths) {
    tasks.each_index(2, at => {
      expect run(stamp, if at == 0 { 0s } else { 100ms }, () => pause(99ms)) succeeds
      sim.block_core(200ms)
    })
  }
}

test "a step that computes past its deadline still counts as whole work" {
  paths = pathexpr.compile("path stamp end")
  with Gate = pathexpr.new_gate(paths) {
    expect tasks.within(100ms, () => run(paths.step("stamp"), () => sim.block_core(200ms)))
      is :whole(_)
  }
}

type Breakdown = panics | runs_away

fn Breakdown.happen(self) {
  if self == :panics { panic("the die broke") }
  var odd = u64(1)
  while odd != 0 { odd = odd *% 3 }
}

const cpu_limit = tasks.Limits { cpu: :total(50ms) }

// A stamp breaks down after 100 ms, and the setters that have come meanwhile then park.
fn break_down(paths: Paths, breakdown: Breakdown, setters: Int) {
  expect tasks.isolated(limits: cpu_limit, () => tasks.each_index(1 + setters, at => {
    if at == 0 {
      return run(paths.step("stamp"), () => if tasks.sleep(100ms) is :woke { breakdown.happen() })
    }

    _setter = Setter.new(paths.step("park"))
    pause(1s)
  })) fails tasks.StopReport { .. }
}

test "cleanups park at once after a stamp is stopped, behind any older stamp" {
  sim.set_max_delay(0ms)
  sim.allow_panics(1)
  paths = pathexpr.compile("path 1:(stamp, park) end")
  (breakdown, setters, outsiders) = (each(Breakdown.all), each(1, 5), each(0, 1))
  with Gate = pathexpr.new_gate(paths, is_recording: true), Witness = Diary {} {
    tasks.each_index(1 + outsiders, at => {
      if at == 0 { return break_down(paths, breakdown, setters) }
      pause(50ms)
      run(paths.step("stamp"), () => {})
    })

    expect Witness.count("parked after 0s") == setters
    expect recorded(paths)
      == "+stamp -stamp" + " +stamp -stamp".repeat(outsiders) + " +park -park".repeat(setters)
  }
}

shared port Mailbox = Slot { put, collect }

type Slot { pass: Pass? = none }

fn Slot.put(edit self, take pass: Pass) { @pass = pass }

fn Slot.collect(edit self) -> Pass? { @pass.take() }

test "a pass that was handed on stays valid when the work that entered its step is stopped" {
  sim.set_max_delay(0ms)
  sim.allow_panics(1)
  paths = pathexpr.compile("path 1:(stamp, park) end")
  (stamp, park) = (paths.step("stamp"), paths.step("park"))
  (wait, reports) = (each(0s, 1s), each(false, true))
  with Gate = pathexpr.new_gate(paths, is_recording: true), Witness = Diary {} {
    with Mailbox = Slot {} {
      expect tasks.isolated(() => {
        run(stamp, () => {})
        tasks.each_index(2, at => {
          if at == 0 {
            return run(park, () => if wait > 0s { pause(wait) })
          }

          Mailbox.put(
            if reports {
              enter_reporting(stamp, _ => {})
            } else {
              enter(stamp)
            }
          )
        })

        _setter = Setter.new(park)
        _ = tasks.all(() => { panic("the loader broke") }, () => run(park, () => {}))
      }) fails tasks.StopReport { .. }

      expect Witness.count("`park` timed out") == 1
      expect recorded(paths) == "+stamp -stamp +park -park +stamp"
      _ = Mailbox.collect()
      expect recorded(paths) == "-stamp"
    }
  }
}

test "a stopped step lasts through its own cleanups, if nobody new has to wait" {
  sim.set_max_delay(0ms)
  sim.allow_panics(1)
  paths = pathexpr.compile("path 1:(stamp) end path log end")
  with Gate = pathexpr.new_gate(paths, is_recording: true), Witness = Diary {} {
    tasks.each_index(2, at => {
      pause(10ms * at)
      tasks.isolated(() => run(paths.step("stamp"), () => if at == 0 {
        _logger = Setter.new(paths.step("log"), time: 1s)
        pause(1s)
        panic("the die broke")
      })) catch tasks.StopReport(_) {}
    })

    expect recorded(paths) == "+stamp +log -log -stamp +stamp -stamp"
  }
}

test "a stopped step's own cleanup can enter a step that it excludes" {
  sim.allow_panics(1)
  paths = pathexpr.compile("path 1:(stamp, park) end")
  with Gate = pathexpr.new_gate(paths, is_recording: true), Witness = Diary {} {
    expect tasks.isolated(() => run(paths.step("stamp"), () => {
      _setter = Setter.new(paths.step("park"))
      panic("the die broke")
    })) fails tasks.StopReport { .. }

    expect recorded(paths) == "+stamp -stamp +park -park"
  }
}
