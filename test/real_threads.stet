// Runs a press line on real threads, which the other tests only simulate, and checks the record
// against the line's rules in plain words. Then it tries a very large description.

import cores
import pathexpr { Event, Gate, NotStarted, Paths, Scheduler }

const rounds = 20_000

data Broken { rule: Text }

Broken is Shown {
  fn text(self) -> Text { "it isn't true that {@rule}" }
}

fn check(is_true: Bool, rule: Str) {
  if not is_true { fail Broken { rule } }
}

// Every other wait is short enough to run out now and then, and is tried again if it does.
fn work(paths: Paths, name: Str) {
  step = paths.step(name)
  var done = 0, is_patient = false
  while done < rounds {
    is_patient = not is_patient
    pathexpr.run(step, if is_patient { 1m } else { 2us }, () => done += 1) catch NotStarted(e) {
      check(not is_patient, "no thread is left waiting")
      check(not e.holds.is_empty(), "a thread that gives up is told why")
    }
  }
}

data Tally { started: Int = 0, finished: Int = 0 }

fn Tally.running(self) -> Int { @started - @finished }

fn check_record(paths: Paths, record: [Event]) {
  var loads = Tally {}, stamps = Tally {}, changes = Tally {}
  for event in record {
    edit tally = match paths.name_of(event.step) {
      "load" => loads
      "stamp" => stamps
      else => changes
    }

    if event.kind == :started { tally.started += 1 } else { tally.finished += 1 }
    check(stamps.started <= loads.finished, "loading precedes stamping")
    check(loads.started - stamps.finished <= 2, "at most two blanks are in the line")
    check(changes.running() <= 1, "one die is changed at a time")
    check(changes.running() == 0 or loads.running() + stamps.running() == 0, "a change is alone")
  }

  for tally in [loads, stamps, changes] {
    check(tally == Tally { started: 2 * rounds, finished: 2 * rounds }, "each step is recorded")
  }
}

fn run_press_line() {
  paths = pathexpr.compile("path 2:(load; stamp) end path 1:([load, stamp], change_die) end")
  with Gate = pathexpr.new_gate(paths, is_recording: true) {
    cores.each(6, core => work(paths, ["load", "stamp", "change_die"][core % 3]))
    check_record(paths, Gate.take_record() else panic("the gate is recording"))
  }
}

// Asks for the stages of a long sequence backward, so each finish has to start just the next one.
fn run_long_sequence() {
  names = List.filled_by(100_000, i => "stage{i}")
  var line = Scheduler.new(pathexpr.compile("path 1:({names.join("; ")}) end"))
  tickets = names.reversed().map(name => line.request(line.paths.step(name))).reversed()
  for at, ticket in tickets {
    check(line.finish(ticket) == tickets[at + 1..].first_items(1), "the stages run in order")
  }
}

fn main() {
  run_press_line()
  run_long_sequence()
}
