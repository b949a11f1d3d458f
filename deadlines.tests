// Waits that run out, by their timeouts or by their tasks' deadlines.

import cores
import random
import sim
import ./helpers { history_of, run_by, witnessed }
import ./model
import ./pathexpr { Gate, NotStarted, Progress, Way, compile, eager_gate, enter, new_gate, run }
import ./test/support { Diary, Witness, pause, recorded }

test "a wait that runs out says what held it, and leaves nothing behind" {
  paths = compile("path load; stamp end\npath 1:(stamp, change_die) end")
  with Gate = new_gate(paths, is_recording: true) {
    change = enter(paths.step("change_die"))
    message = run(paths.step("stamp"), each(0s, 5s), () => "it ran") catch e { "{e}" }
    expect message
      == "`stamp` timed out: "
        + "`load; stamp` (path 1, line 1, column 6) is waiting for `load` to finish, and "
        + "`1:(stamp, change_die)` (path 2, line 2, column 6) is at its limit of 1"

    expect Gate.waiters() == []
    change.leave()
    run(paths.step("load"), 0s, () => {})
    expect Gate.holds(paths.step("stamp")) == []
    expect recorded(paths) == "+change_die -change_die +load -load"
  }
}

test "with a timeout below 0s, a step goes ahead only if it needn't wait" {
  paths = compile("path 1:(stamp) end")
  stamp = paths.step("stamp")
  with Gate = new_gate(paths, is_recording: true) {
    first = enter(stamp, -1s)
    message = run(stamp, -1s, () => "it ran") catch e { "{e}" }
    expect message
      == "`stamp` timed out: `1:(stamp)` (path 1, line 1, column 6) is at its limit of 1"
    expect enter(stamp, -1s) fails NotStarted { reason: :timed_out, .. }

    first.leave()
    expect Gate.waiters() == [] and recorded(paths) == "+stamp -stamp"
  }
}

test "a stamp that gives up takes no place in a batch" {
  paths = compile("path shear; 2*(stamp) end path 1:(stamp, change_die) end")
  stamp = paths.step("stamp")
  with Gate = new_gate(paths) {
    run(paths.step("shear"), () => {})
    change = enter(paths.step("change_die"))
    expect enter(stamp, 1s) fails NotStarted { reason: :timed_out, .. }
    change.leave()
    for started in 0..2 {
      expect Gate.progress()
        == [Progress { path: 1, line: 1, column: 13, text: "2*(stamp)", count: 2, started }]
      run(stamp, 0s, () => {})
    }

    expect enter(stamp, 1s) fails NotStarted { reason: :timed_out, .. }
  }
}

test "waits time out behind a stamp that computes, and the turn goes to the next" {
  sim.set_max_delay(0ms)
  paths = compile("path 1:(stamp) end")
  (stamp, way) = (paths.step("stamp"), each(Way.all))
  with Gate = new_gate(paths, is_recording: true), Witness = Diary {} {
    tasks.each_index(
      101,
      at => run_by(way, stamp, if 0 < at < 100 { 100ms } else { forever }, () => {
        Witness.note("ran {at}")
        if at == 0 {
          pause(10ms)
          sim.block_core(200ms)
        }
      }) catch NotStarted(refusal) {
        Witness.note("{refusal}")
      },
    )

    expect Witness.count(
      "`stamp` timed out: `1:(stamp)` (path 1, line 1, column 6) is at its limit of 1"
    ) == 99
    expect Witness.count("ran 100") == 1 and Gate.take_record()?.size == 4
  }
}

test "a wait whose turn came in time goes ahead, though its thread notices late" {
  sim.set_max_delay(0ms)
  paths = compile("path 1:(stamp) end")
  stamp = paths.step("stamp")
  with Gate = new_gate(paths) {
    tasks.each_index(2, at => {
      expect run(stamp, if at == 0 { 0s } else { 100ms }, () => pause(99ms)) succeeds
      sim.block_core(200ms)
    })
  }
}

test "a step that computes past its deadline still counts as whole work" {
  paths = compile("path stamp end")
  with Gate = new_gate(paths) {
    expect tasks.within(100ms, () => run(paths.step("stamp"), () => sim.block_core(200ms)))
      is :whole(_)
  }
}

test "each wait ends just at its timeout, even if it's a lookout's" {
  sim.set_max_delay(0ms)
  paths = compile("path 0:(a) end")
  timeout = each(0ms, 1ms, 1s)
  with Gate = eager_gate(paths) {
    tasks.each_index(2, _ => {
      for _ in 0..10 {
        start = Clock.monotonic()
        expect enter(paths.step("a"), timeout) fails NotStarted { reason: :timed_out, .. }
        expect Clock.monotonic() - start == timeout
      }
    })
  }
}

test "when waits run out as turns come, just the recorded steps run" (seed: u32) {
  var rng = random.new(seed)
  trees = model.random_paths(edit rng)
  paths = compile(model.description_of(trees))
  names = paths.step_names()
  var plans = List<(Text, Duration, Duration)>()
  for _ in 0..6 {
    plans.push((names[rng.below(names.size)], 1ms * rng.below(6), 1ms * rng.below(3)))
  }

  with Gate = new_gate(paths, is_recording: true), Witness = Diary {} {
    _ = simulate(only: [], () => cores.map(plans, ((name, timeout, time)) => {
      for _ in 0..2 {
        witnessed(paths, name, timeout, time) catch NotStarted(refusal) {
          expect not refusal.holds.is_empty()
        }
      }
    }))

    history = history_of(recorded(paths))
    expect model.satisfies(trees, history) and Gate.waiters() == []
    for name in names {
      runs = Witness.count("+{name}")
      expect history.count(entry => entry == :start(name)) == runs
      expect history.count(entry => entry == :finish(name)) == runs
    }
  }
}
