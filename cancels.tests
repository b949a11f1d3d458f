// Cancels tasks that are in line or inside a step, and looks at what runs afterward.

import cores
import random
import sim
import tasks
import ./helpers { Jam, run_by }
import ./model
import ./pathexpr {
  Gate, NotStarted, Pass, Step, Way, compile, eager_gate, enter, enter_reporting, new_gate, run,
}
import ./test/support { Diary, Witness, pause, recorded, take_events }

test "a canceled task leaves the line, and starts nothing more" {
  paths = compile("path load; stamp end")
  with Gate = new_gate(paths, is_recording: true) {
    tasks.cancel_when(
      () => {
        expect enter(paths.step("stamp")) fails NotStarted { reason: :by_sibling, .. }
        message = run(paths.step("load"), () => "it ran") catch e { "{e}" }
        expect message == "`load` was canceled"
      },
      () => pause(1s),
    )

    expect Gate.waiters() == [] and recorded(paths) == ""
  }
}

test "a task that's canceled as its turn comes doesn't strand those that start with it" {
  sim.set_max_delay(0ms)
  paths = compile("path 1:([stamp], change_die) end")
  stamp = paths.step("stamp")
  with Gate = new_gate(paths) {
    start = Clock.monotonic()
    _ = tasks.all(
      () => {
        pause(2s)
        tasks.each_index(3, _ => run(stamp, 1m, () => {}))
      },
      () => {
        // These two give up, but they've made a crew for the rest to join.
        var change: Pass? = enter(paths.step("change_die"))
        tasks.each_index(2, _ => { expect enter(stamp, 1s) fails NotStarted { .. } })
        _ = tasks.all(
          () => {
            pause(4s)
            tasks.cancel_siblings()
            change = none
          },
          () => run(stamp, () => {}) catch NotStarted(_) {},
        )
      },
    )

    expect Clock.monotonic() - start == 5s
  }
}

const die_life = "path 1:(500*(1:(stamp)); change_die) end"

// Has each of `count` tasks run a stamp of 1 s. With `jams`, the first fails after 100 ms.
fn stamp_in_turn(stamp: Step, count: Int, way: Way, jams: Bool = false) {
  tasks.each_index(
    count,
    at => run_by(way, stamp, forever, () => {
      Witness.note("ran")
      if jams and at == 0 {
        pause(100ms)
        fail Jam {}
      }

      pause(1s)
    }) catch NotStarted(refusal) {
      Witness.note("{refusal}")
    },
  ) catch Jam(_) {}
}

// Checks that of 100 stamps, the rest were told `refusal` and left no trace.
fn expect_stopped(stamp: Step, most_stamps: Int, refusal: Str) {
  stamps = Witness.count("ran")
  expect 1 <= stamps <= most_stamps and Witness.count(refusal) == 100 - stamps
  expect Gate.take_record()?.size == 2 * stamps and Gate.progress()[0].started == stamps
  expect Gate.waiters() == []
  expect enter(stamp, 0s) succeeds
}

type Cause = cancel | deadline | jam

test "a line of tasks that's canceled doesn't go on stamping" {
  paths = compile(die_life)
  (stamp, way, cause) = (paths.step("stamp"), each(Way.all), each(Cause.all))
  with Gate = new_gate(paths, is_recording: true), Witness = Diary {} {
    match cause {
      :cancel => tasks.cancel_when(() => stamp_in_turn(stamp, 100, way), () => pause(100ms))
      :deadline => tasks.limit_waits(100ms, () => stamp_in_turn(stamp, 100, way))
      :jam => stamp_in_turn(stamp, 100, way, jams: true)
    }

    ending = if cause == :deadline { "timed out" } else { "was canceled" }
    expect_stopped(stamp, 2, "`stamp` {ending}: `1:(stamp)`")
  }
}

test "when four threads are canceled together, at most one more stamp runs on each" {
  paths = compile(die_life)
  stamp = paths.step("stamp")
  with Gate = new_gate(paths, is_recording: true), Witness = Diary {} {
    simulate(
      only: [],
      () => tasks.cancel_when(
        () => cores.each(4, _ => stamp_in_turn(stamp, 25, :run)),
        () => {
          while Witness.count("ran") == 0 { pause(10ms) }  // A simulation may start threads late.
          pause(100ms)
        },
      ),
    )
    expect_stopped(stamp, 5, "`stamp` was canceled")
  }
}

test "a die change that's stopped with a line of stamps doesn't let them all in" {
  sim.set_max_delay(0ms)
  paths = compile("path 1:(change_die; 500*(stamp)) end")
  (deadline, cancel) = each((100ms, 1h), (forever, 100ms))
  with Gate = new_gate(paths), Witness = Diary {} {
    tasks.limit_waits(
      deadline,
      () => tasks.cancel_when(
        () => tasks.each_index(2, at => {
          if at == 0 { return run(paths.step("change_die"), () => pause(1s)) }
          stamp_in_turn(paths.step("stamp"), 100, :run)
        }),
        () => pause(cancel),
      ),
    )

    expect Witness.count("ran") == 0 and Witness.count("`stamp`") == 100
  }
}

// One request for a step. It had to start by `limit`, and `turn` is when the gate started it.
data Attempt { unit: Int, limit: MonotonicTime, turn: MonotonicTime? = none }

// Has each attempt, by its operation's number.
shared port Attempts = Logbook { add, note_turn, get }

type Logbook { attempts: List<Attempt> = [] }

fn Logbook.add(edit self, attempt: Attempt) -> Int {
  @attempts.push(attempt)
  @attempts.size - 1
}

fn Logbook.note_turn(edit self, number: Int, time: MonotonicTime) { @attempts[number].turn = time }

fn Logbook.get(self, number: Int) -> Attempt { @attempts[number] }

// Returns the attempts that the gate has just started.
fn note_turns() -> List<Attempt> {
  take_events().filter_map(event => {
    if event.kind != :started { return none }
    Attempts.note_turn(event.number, Clock.monotonic())
    expect Clock.monotonic() <= Attempts.get(event.number).limit
    Attempts.get(event.number)
  })
}

// Asks for a step with a drawn timeout and deadline. Its work may both sleep and compute.
fn attempt(edit rng: random.Rng, step: Step, unit: Int) {
  timeout = [0ms, 3ms, 8ms, 20ms, 1h, 1h][rng.below(6)]
  deadline = [2ms, 9ms, 2h, 2h][rng.below(4)]
  tasks.limit_waits(deadline, () => {
    if not tasks.may_wait() { return }
    limit = Clock.monotonic() + min(timeout, tasks.deadline_left())
    number = Attempts.add(Attempt { unit, limit })
    pass = (if rng.below(4) > 0 {
      enter(step, timeout)
    } else {
      enter_reporting(step, timeout, timeout / 3 + 1ms, holds => { expect not holds.is_empty() })
    }) catch NotStarted(refusal) {
      expect Attempts.get(number).turn is none and not refusal.holds.is_empty()
      expect Clock.monotonic() >= limit or refusal.reason == :by_sibling
      return
    }

    _ = note_turns()
    expect Attempts.get(number).turn is some(turn) and Clock.monotonic() - turn < 1m
    was_canceled = tasks.cancel_reason() == :by_sibling
    pause(1ms * rng.below(4))
    if rng.below(3) == 0 { sim.block_core(1ms * rng.below(15)) }
    pass.leave()
    next = note_turns()
    expect not was_canceled or next.all(other => other.unit != unit)
  })
}

test "no turn comes after a wait's time is up, or passes from one canceled wait to another" (
  seed: u32,
) {
  make_attempts(seed)
}

test "a wait that's canceled as it goes ahead past its deadline passes no turn to a canceled one" {
  make_attempts(each(2200476817, 933167559))
}

test "no turn passes from a canceled wait to a canceled lookout on a busy thread" {
  make_attempts(each(3067535310, 3259017906))
}

// Three crews ask for steps, and the first is canceled partway.
fn make_attempts(seed: u32) {
  sim.set_max_delay(0ms)
  var rng = random.new(seed)
  paths = compile(model.description_of(model.random_paths(edit rng)))
  steps = paths.step_names().map(name => paths.step(name))
  lifetimes = [1ms * rng.below(40), 24h, 24h]
  with Gate = eager_gate(paths), Attempts = Logbook {} {
    tasks.each_index(
      3,
      unit => tasks.isolated(
        () => tasks.cancel_when(
          () => tasks.each_index(5, task => {
            var own_rng = random.new(100 * Int(seed) + 10 * unit + task)
            for _ in 0..6 {
              attempt(edit own_rng, steps[own_rng.below(steps.size)], unit)
            }
          }),
          () => pause(lifetimes[unit]),
        )
      ),
    )

    expect Gate.waiters() == []
  }
}
