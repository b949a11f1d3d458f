// The everyday calls. The gate's other tests are in cancels.tests, deadlines.tests (timeouts),
// stops.tests (failures and panics), wakes.tests and starving.tests.

import cores
import sim
import tasks
import ./helpers { history_of, witnessed }
import ./model { Tree }
import ./test/support { Diary, Witness, pause, recorded }

// A gate whose crews post brief lookouts from the start.
pub fn eager_gate(paths: Paths) -> GateState {
  GateState {
    scheduler: Scheduler.new(paths, is_recording: true),
    wakes: Wakes.new(wakes.Pace { first_rest: 0, max_looks: 3 }),
  }
}

// A gate that makes a regular of a unit of work once in every `ties_per_regular` ties.
pub fn gate_with_regulars(paths: Paths, ties_per_regular: Size) -> GateState {
  GateState {
    scheduler: Scheduler.new(paths, is_recording: true),
    stops: Stops.new(ties_per_regular),
  }
}

test "stamping waits for loading" {
  paths = compile("path 1:(load; stamp) end")
  (load, stamp) = (paths.step("load"), paths.step("stamp"))
  with Gate = new_gate(paths, is_recording: true) {
    results = tasks.map([stamp, stamp, load, load], step => run(step, () => {
      pause(1s)
      copy paths.name_of(step)
    }))

    expect results == ["stamp", "stamp", "load", "load"]
    expect recorded(paths) == "+load -load +stamp -stamp +load -load +stamp -stamp"
  }
}

test "threads get in in the order that they arrived" {
  sim.set_max_delay(0ms)
  paths = compile("path 1:(a, b, c) end")
  with Gate = new_gate(paths, is_recording: true) {
    names = ["a", "c", "b", "c", "a"]
    tasks.each_index(names.size, at => {
      pause(1s * at)
      run(paths.step(names[at]), () => pause(1m))
    })

    expect recorded(paths) == "+a -a +c -c +b -b +c -c +a -a"
  }
}

test "a held thread is told each clause in turn, and keeps its place" {
  sim.set_max_delay(0ms)
  paths = compile("path load; stamp end path 1:(stamp, change_die) end")
  (load, stamp) = (paths.step("load"), paths.step("stamp"))
  with Gate = new_gate(paths) {
    var told = List<List<Int>>()
    _ = tasks.all(
      () => {
        pause(1s)
        pass =
          enter_reporting(stamp, interval: 10s, holds => told.push(holds.map(hold => hold.path)))
        expect Gate.waiters() == [Waiter { step: stamp, number: 2 }]
        pass.leave()
      },
      () => run(paths.step("change_die"), () => {
        pause(15s)
        expect Gate.waiters().size == 2
        run(load, () => {})
        pause(10s)
      }),
      () => {
        pause(2s)
        expect enter(stamp, 1m) fails NotStarted { reason: :timed_out, .. }
      },
    )

    expect told == [[1, 2], [1, 2], [2]]
  }
}

test "reports come only while a thread is held, and stop at its timeout" {
  sim.set_max_delay(0ms)
  paths = compile("path 1:(a) end")
  a = paths.step("a")
  with Gate = new_gate(paths) {
    var reports = 0
    pass = enter_reporting(a, _ => reports += 1)
    expect reports == 0
    expect enter_reporting(a, 25s, 10s, _ => reports += 1) fails NotStarted {
      reason: :timed_out,
      ..,
    }

    expect reports == 3
    expect enter_reporting(a, 0s, _ => reports += 1) fails NotStarted { reason: :timed_out, .. }
    expect reports == 4 and Gate.waiters() == []
    pass.leave()
  }
}

test "a thread that's let in during a slow report goes ahead" {
  paths = compile("path load; stamp end")
  with Gate = new_gate(paths, is_recording: true) {
    _ = simulate(only: [], () => cores.map(["stamp", "load"], name => {
      enter_reporting(paths.step(name), _ => pause(1m)).leave()
    }))

    expect recorded(paths) == "+load -load +stamp -stamp"
  }
}

test "another description's step panics in its caller, and the gate carries on" {
  sim.allow_panics(1)
  paths = compile("path 1:(a) end")
  stranger = compile("path a end").step("a")
  with Gate = new_gate(paths, is_recording: true) {
    expect tasks.isolated(() => run(stranger, () => {})) fails tasks.StopReport { .. }
    run(paths.step("a"), 0s, () => {})
    expect recorded(paths) == "+a -a"
  }
}

test "a second gate for the same paths, inside a step of the first, counts for itself" {
  paths = compile("path 1:(stamp) end")
  stamp = paths.step("stamp")
  with Gate = new_gate(paths, is_recording: true) {
    run(stamp, () => {
      with Gate = new_gate(paths, is_recording: true) {
        run(stamp, 0s, () => {})
        expect recorded(paths) == "+stamp -stamp"
      }
    })

    expect recorded(paths) == "+stamp -stamp"
  }
}

test "a pass can't finish someone else's step at another gate" {
  paths = compile("path 1:(a) end")
  var here = new_gate(paths), there = new_gate(paths)
  :started(ticket, _) = here.request(:enter, paths.step("a"), forever) else panic("it's allowed")
  :started(stray, _) = there.request(:enter, paths.step("a"), forever) else panic("it's allowed")
  expect stray.number == ticket.number and stray.slot == ticket.slot
  expect not here.leave(stray) and here.has_started(ticket)
}

test "leaving a pass at another gate panics" {
  sim.allow_panics(2)
  paths = compile("path 1:(a) end")
  expect tasks.isolated(() => {
    with Gate = new_gate(paths) {
      stray = enter(paths.step("a"))
      with Gate = new_gate(paths) {
        _inside = enter(paths.step("a"))
        stray.leave()
      }
    }
  }) fails tasks.StopReport { reason: :panic, .. }
}

test "whatever the order of threads, none is stuck, and the press line's rules hold" {
  trees: List<Tree> = [
    :limit(2, :then(:step("load"), :step("stamp"))),
    :limit(1, :either(:burst(:either(:step("load"), :step("stamp"))), :step("change_die"))),
  ]

  paths = compile(model.description_of(trees))
  jobs: List<Text> = ["load", "stamp", "load", "stamp", "change_die", "change_die"]
  with Gate = new_gate(paths), Witness = Diary {} {
    _ = simulate(only: [], () => cores.map(jobs, name => {
      for _ in 0..3 { witnessed(paths, name, forever, 2ms) }
    }))

    history = history_of(Witness.read().join(" "))
    expect history.size == 36 and model.satisfies(trees, history)
  }
}

test "threads are woken as a run is closed and its bin is changed" {
  sim.set_max_delay(0ms)
  paths = compile("path 1:(3*(stamp) until end_run; change_bin) end")
  with Gate = new_gate(paths, is_recording: true) {
    arrivals = [("stamp", 0s), ("change_bin", 1s), ("end_run", 2s), ("stamp", 15s)]
    _ = tasks.map(arrivals, ((name, delay)) => {
      pause(delay)
      run(paths.step(name), () => pause(10s))
    })

    expect recorded(paths)
      == "+stamp -stamp +end_run -end_run +change_bin -change_bin +stamp -stamp"
  }
}

test "each new gate begins with the worn die, however far another has got" {
  paths = compile("path 1:(3*(stamp) from 2; change_die) end")
  simulate(
    () => for _ in 0..2 {
      with Gate = new_gate(paths, is_recording: true) {
        _ = tasks.map(
          ["stamp", "change_die", "stamp"],
          name => run(paths.step(name), () => pause(1s)),
        )
        expect recorded(paths) == "+stamp -stamp +change_die -change_die +stamp -stamp"
        expect Gate.progress().map(batch => batch.started) == [1]
      }
    }
  )
}
