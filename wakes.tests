import sim
import tasks
import ./pathexpr {
  Gate, NotStarted, Step, compile, eager_gate, enter, enter_reporting, new_gate, run,
}
import ./test/support { pause }

test "a new crew doesn't wait for a messenger from the stopped one whose place it takes" {
  var wakes = Wakes.new(Pace { first_rest: 0 })
  id = wakes.add_crew(tasks.isolated(() => tasks.current_unit())) else panic("there's room")
  for slot in [u32(0), 1] { _ = wakes.enlist(slot, id) }
  expect wakes.post_lookout(0, id) is not none

  expect wakes.add_crew(tasks.current_unit()) == id and wakes.looking == []
  wakes.ring(1)
  wakes.enlist(2, id).watch(watch => {
    wakes.ring(2)
    expect watch.was_woken()
  })
}

test "a messenger wakes those that are due just once" {
  var wakes = Wakes.new()
  id = wakes.add_crew(tasks.current_unit())
  _ = wakes.enlist(0, id)
  for is_due in [true, false] {
    wakes.enlist(1, id).watch(watch => {
      wakes.ring(0)
      if is_due { wakes.ring(1) }
      wakes.arrive(0, _ => {})
      expect watch.was_woken() == is_due
    })
  }
}

test "a slow report doesn't hold up the tasks that start with its own" {
  sim.set_max_delay(0ms)
  paths = compile("path 1:([stamp], change_die) end")
  stamp = paths.step("stamp")
  with Gate = new_gate(paths) {
    start = Clock.monotonic()
    tasks.each_index(6, at => {
      pause(1s * at)
      match at {
        0 => run(paths.step("change_die"), () => pause(10s))
        1 | 2 => { expect enter(stamp, 2s) fails NotStarted { .. } }
        3 => enter_reporting(stamp, _ => pause(1m)).leave()
        else => run(stamp, () => { expect Clock.monotonic() - start == 10s })
      }
    })
  }
}

test "tasks are woken in more units of work than there are crews, as those come and go" {
  paths = compile("path 2:(a) end")
  with Gate = new_gate(paths, is_recording: true) {
    // Crews form only once in a few thousand requests, so a shorter run wouldn't use them all.
    tasks.each_index(120, max_tasks: 40, _ => tasks.isolated(() => {
      tasks.each_index(3, _ => {
        for _ in 0..200 { run(paths.step("a"), () => pause(1ms)) }
      })
    }))

    expect Gate.take_record()?.size == 2 * 120 * 3 * 200
  }
}

fn run_ten_times(step: Step, timeout: Duration) {
  var done = 0
  while done < 10 {
    run(step, timeout, () => {
      pause(500us)
      done += 1
    }) catch NotStarted(refusal) {
      expect timeout != forever and not refusal.holds.is_empty()
    }
  }
}

test "lookouts lose no wake, whatever the order of tasks in two crews" {
  paths = compile("path 1:([2:(1:(load); 1:(stamp))], change_die) end")
  jobs = [["load", "load", "change_die"], ["stamp", "stamp", "change_die"]]
  timeout = each(forever, 1ms)
  with Gate = eager_gate(paths) {
    simulate(only: [], () => tasks.each_index(2, crew => tasks.isolated(() => {
      tasks.each_index(3, at => run_ten_times(paths.step(jobs[crew][at]), timeout))
    })))

    expect Gate.take_record()?.size == 120 and Gate.waiters() == []
  }
}
