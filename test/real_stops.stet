// Stops lines on real threads, by the real clock. The simulated tests count whole milliseconds, and
// can't keep one thread busy while another goes on.

import cores
import pathexpr { Gate, NotStarted }
import tasks
import ./support { Diary, Setter, Witness, check, pause, recorded, take_events }

fn compute(time: Duration) {
  start = Clock.monotonic()
  while Clock.monotonic() - start < time {}
}

fn await_line_of(size: Int) {
  while Gate.waiters().size < size and tasks.sleep(1ms) is :woke {}
}

fn cancel_four_threads() {
  paths = pathexpr.compile("path 1:(500*(1:(stamp)); change_die) end")
  stamp = paths.step("stamp")
  with Gate = pathexpr.new_gate(paths, is_recording: true) {
    tasks.cancel_when(
      () => cores.each(4, _ => tasks.each_index(25, _ => {
        pathexpr.run(stamp, () => pause(1m)) catch NotStarted(_) {}
      })),
      () => await_line_of(99),
    )

    strokes = Gate.progress()[0].started
    check(strokes <= 5, "at most one more stamp runs on each thread")
    check(take_events().size == 2 * strokes and Gate.waiters() == [], "the rest leave no trace")
  }
}

// The waiting task's thread computes until the other has finished its stamp, which is too late.
fn time_out_on_busy_thread(timeout: Duration, deadline: Duration) {
  paths = pathexpr.compile("path 1:(stamp) end")
  stamp = paths.step("stamp")
  with Gate = pathexpr.new_gate(paths, is_recording: true) {
    cores.each(2, core => {
      if core == 0 {
        return pathexpr.run(stamp, () => {
          tasks.limit_waits(20s, () => await_line_of(1))
          compute(min(timeout, deadline) + 10ms)
        })
      }

      while Gate.holds(stamp).is_empty() { pause(1ms) }
      _ = tasks.all(
        () => tasks.limit_waits(deadline, () => pathexpr.run(stamp, timeout, () => {})) catch e {
          check(e.reason == :timed_out and e.holds.size == 1, "a late wait is told what held it")
        },
        () => {
          await_line_of(1)
          while not Gate.waiters().is_empty() { compute(1ms) }
        },
      )
    })

    check(recorded(paths) == "+stamp -stamp", "a wait fails though its thread is busy")
  }
}

// A deadline ends a die change, whose finish would let in every stamp that shares that deadline.
fn share_a_deadline() {
  paths = pathexpr.compile("path 1:(change_die; 500*(stamp)) end")
  (change_die, stamp) = (paths.step("change_die"), paths.step("stamp"))
  with Gate = pathexpr.new_gate(paths) {
    tasks.limit_waits(50ms, () => tasks.each_index(101, at => {
      compute(10us)  // Each then has a different fraction of a millisecond left.
      pathexpr.run(if at == 0 { change_die } else { stamp }, () => pause(1m)) catch NotStarted(_) {}
    }))

    check(Gate.progress()[0].started == 0, "nothing is stamped after the deadline")
  }
}

// A stamp panics or computes too long once another thread is in line, and five setters then park.
fn break_down(panics: Bool) {
  paths = pathexpr.compile("path 1:(stamp, park) end")
  (stamp, park) = (paths.step("stamp"), paths.step("park"))
  with Gate = pathexpr.new_gate(paths, is_recording: true), Witness = Diary {} {
    cores.each(2, core => {
      if core == 1 {
        while Gate.holds(stamp).is_empty() { pause(1ms) }
        return pathexpr.run(stamp, () => {})
      }

      tasks.isolated(limits: tasks.Limits { cpu: :total(300ms) }, () => pathexpr.run(stamp, () => {
        tasks.each_index(6, at => {
          if at == 5 {
            await_line_of(1)
            if panics { panic("the die broke") }
            return compute(1m)
          }

          _setter = Setter.new(park)
          pause(1m)
        })
      })) catch tasks.StopReport(_) {}
    })

    check(
      recorded(paths) == "+stamp -stamp +stamp -stamp" + " +park -park".repeat(5),
      "every cleanup parks, after the older stamp",
    )
  }
}

fn main() {
  for _ in 0..10 {
    cancel_four_threads()
    share_a_deadline()
  }

  time_out_on_busy_thread(timeout: 300ms, deadline: forever)
  time_out_on_busy_thread(timeout: forever, deadline: 300ms)
  for panics in [true, false] { break_down(panics) }
}
