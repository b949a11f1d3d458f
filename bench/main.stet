// Times the package on a small description and on very large ones.

import cores
import pathexpr { Gate, Paths, Scheduler, Ticket }
import tasks

const press_line = "path 2:(load; stamp) end path 1:([load, stamp], change_die) end"
const size = 100_000

// Prints how long `work` took for each of its `count` items.
fn time<E>(title: Str, count: Int, work: fn() fails E) fails E {
  start = Clock.monotonic()
  work()
  nanoseconds = (Clock.monotonic() - start).float_seconds() * 1e9 / F64(count)
  Console.print("{nanoseconds.to_fixed(0).pad_start(7)} ns  {title}")
}

fn time_press_line() {
  paths = pathexpr.compile(press_line)
  steps = [paths.step("load"), paths.step("stamp")]
  rounds = 5_000_000

  var line = Scheduler.new(paths)
  time("a step of the press line, in a Scheduler", 2 * rounds, () => {
    for _ in 0..rounds {
      for step in steps { _ = line.finish(line.request(step)) }
    }
  })

  with Gate = pathexpr.new_gate(paths) {
    time("the same through the gate, on one thread", 2 * rounds, () => {
      for _ in 0..rounds {
        for step in steps {
          pathexpr.run(step, () => {})
        }
      }
    })

    time("the same on two threads that wait for each other", 2 * size, () => {
      cores.each(2, core => {
        for _ in 0..size {
          pathexpr.run(steps[core], () => {})
        }
      })
    })
  }
}

fn time_bins() {
  paths = pathexpr.compile("path 1:(40*(stamp) until end_run; change_bin) end")
  steps = List.filled(40, paths.step("stamp")) + [paths.step("change_bin")]
  rounds = 250_000
  with Gate = pathexpr.new_gate(paths) {
    time("a step that fills bins of 40, through the gate", steps.size * rounds, () => {
      for _ in 0..rounds {
        for step in steps {
          pathexpr.run(step, () => {})
        }
      }
    })
  }
}

fn time_progress() {
  description = List.filled_by(size, i => "path 40*(stamp{i}) until end_run{i} end").join("\n")
  line = Scheduler.new(pathexpr.compile(description))
  time("listing a batch's progress, of {size}", size, () => {
    if line.progress().size != size { panic("a batch is missing") }
  })
}

fn time_compiling() {
  description = List.filled_by(size, i => "path 1000000:(put{i}; [get{i}]) end").join("\n")
  time("compiling a path, of {size}", size, () => { _ = pathexpr.compile(description) })
}

// Returns one path in which `count` steps exclude each other. Each has brackets around it if
// `as_bursts` is true.
fn exclusive_steps(count: Size, as_bursts: Bool) -> Paths {
  options = List.filled_by(count, i => if as_bursts { "[step{i}]" } else { "step{i}" })
  pathexpr.compile("path 1:({options.join(", ")}) end")
}

// Puts an operation in line for every step, and passes the one permission through them all.
fn time_handoffs(title: Str, paths: Paths) {
  var line = Scheduler.new(paths)
  tickets: List<Ticket> = paths.step_names().map(name => line.request(paths.step(name)))
  time(title, tickets.size, () => {
    for ticket in tickets { _ = line.finish(ticket) }
  })
}

fn time_crowd(count: Int) {
  paths = pathexpr.compile("path 1:(stamp) end")
  stamp = paths.step("stamp")
  with Gate = pathexpr.new_gate(paths) {
    time("a handoff among {count} waiting tasks", 10 * count, () => tasks.each_index(count, _ => {
      for _ in 0..10 {
        pathexpr.run(stamp, () => { _ = tasks.sleep(0s) })
      }
    }))
  }
}

fn main() {
  time_press_line()
  time_bins()
  time_progress()
  time_compiling()
  time_handoffs("a handoff among {size} waiting steps", exclusive_steps(size, false))
  time_handoffs("a handoff among 5000 waiting bursts", exclusive_steps(5000, true))
  time_crowd(10_000)
}
