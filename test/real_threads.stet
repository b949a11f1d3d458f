// Runs a press line on real threads, which the other tests only simulate, and checks the record
// against the line's rules in plain words. Then it runs many presses with many tasks on each
// thread, tries a very large description, and counts strokes and bins in batches.

import cores
import pathexpr { Event, Gate, NotStarted, Paths, Scheduler }
import tasks
import ./support { check, take_events }

const rounds = 20_000

// Every other wait is short enough to run out now and then, and is tried again if it does.
fn work(paths: Paths, name: Str) {
  step = paths.step(name)
  var done = 0, is_patient = false
  while done < rounds {
    is_patient = not is_patient
    pathexpr.run(step, if is_patient { 1m } else { 2us }, () => done += 1) catch NotStarted(e) {
      check(not is_patient, "no thread is left waiting")
      check(not e.holds.is_empty(), "a thread that gives up is told why")
    }
  }
}

data Tally { started: Int = 0, finished: Int = 0 }

fn Tally.running(self) -> Int { @started - @finished }

fn check_record(paths: Paths, record: [Event]) {
  var loads = Tally {}, stamps = Tally {}, changes = Tally {}
  for event in record {
    edit tally = match paths.name_of(event.step) {
      "load" => loads
      "stamp" => stamps
      else => changes
    }

    if event.kind == :started { tally.started += 1 } else { tally.finished += 1 }
    check(stamps.started <= loads.finished, "loading precedes stamping")
    check(loads.started - stamps.finished <= 2, "at most two blanks are in the line")
    check(changes.running() <= 1, "one die is changed at a time")
    check(changes.running() == 0 or loads.running() + stamps.running() == 0, "a change is alone")
  }

  for tally in [loads, stamps, changes] {
    check(tally == Tally { started: 2 * rounds, finished: 2 * rounds }, "each step is recorded")
  }
}

fn run_press_line() {
  paths = pathexpr.compile("path 2:(load; stamp) end path 1:([load, stamp], change_die) end")
  with Gate = pathexpr.new_gate(paths, is_recording: true) {
    cores.each(6, core => work(paths, ["load", "stamp", "change_die"][core % 3]))
    check_record(paths, take_events())
  }
}

// A press's loader and stamper are tasks on different threads, so the crews come to work in stints.
fn run_many_presses() {
  presses = 60
  paths = pathexpr.compile(List.filled_by(presses, i => "path 2:(load{i}; stamp{i}) end").join(" "))
  names = paths.step_names()
  with Gate = pathexpr.new_gate(paths, is_recording: true) {
    start = Clock.monotonic()
    cores.each(4, core => tasks.each_index(names.size / 4, at => {
      step = paths.step(names[4 * at + core])
      for _ in 0..rounds {
        pathexpr.run(step, 1m, () => {})
      }
    }))

    // A task that was never woken would go ahead when its wait ran out.
    check(Clock.monotonic() - start < 1m, "no wake is lost")

    positions = Map.of_pairs(List.filled_by(names.size, at => (names[at], at)))
    var tallies = List.filled(names.size, Tally {})
    for event in take_events() {
      at = positions.get(paths.name_of(event.step)) else panic("it's a step")
      if event.kind == :started { tallies[at].started += 1 } else { tallies[at].finished += 1 }
      (loads, stamps) = (tallies[at - at % 2], tallies[at - at % 2 + 1])
      check(stamps.started <= loads.finished, "loading precedes stamping")
      check(loads.started - stamps.finished <= 2, "at most two blanks are at a press")
    }

    done = Tally { started: rounds, finished: rounds }
    check(tallies.all(tally => tally == done), "each step is recorded")
  }
}

// Asks for the stages of a long sequence backward, so each finish has to start just the next one.
fn run_long_sequence() {
  names = List.filled_by(100_000, i => "stage{i}")
  var line = Scheduler.new(pathexpr.compile("path 1:({names.join("; ")}) end"))
  tickets = names.reversed().map(name => line.request(line.paths.step(name))).reversed()
  for at, ticket in tickets {
    check(line.finish(ticket) == tickets[at + 1..].first_items(1), "the stages run in order")
  }
}

// The first die has already made `worn` strokes.
fn run_die_life(worn: Int) {
  wear: Text = if worn > 0 { " from {worn}" } else { "" }
  paths = pathexpr.compile("path 1:(500*(stamp){wear}; change_die) end")
  (stamp, change_die) = (paths.step("stamp"), paths.step("change_die"))
  with Gate = pathexpr.new_gate(paths, is_recording: true) {
    cores.each(5, core => {
      (step, count) = if core < 4 { (stamp, 500 - worn / 4) } else { (change_die, 4) }
      for _ in 0..count {
        pathexpr.run(step, 1m, () => {})
      }
    })

    var record = take_events()
    check(record.size == 4 * 1002 - 2 * worn, "each step is recorded")
    for life in [500 - worn, 500, 500, 500] {
      for at, kind in pathexpr.EventKind.all {
        strokes = record[..2 * life].count(event => event.step == stamp and event.kind == kind)
        check(strokes == life, "a die makes 500 whole strokes")
        change = record[2 * life + at]
        check(change.step == change_die and change.kind == kind, "a worn die is changed")
      }

      record.remove_range(0, 2 * life + 2)
    }
  }
}

// Runs are ended at any moment while three threads stamp. A bin is changed before it's used.
fn run_bins() {
  paths = pathexpr.compile("path 1:(change_bin; 40*(stamp) until end_run) end")
  change_bin = paths.step("change_bin")
  with Gate = pathexpr.new_gate(paths, is_recording: true) {
    cores.each(
      4,
      core => tasks.cancel_when(
        () => work(paths, if core < 3 { "stamp" } else { "end_run" }),
        () => loop {
          pathexpr.run(change_bin, () => {}) catch NotStarted(_) { return }
        },
      ),
    )

    in_bin = check_bins(paths, take_events())
    check(Gate.progress().map(batch => batch.started) == [in_bin], "progress follows the record")
  }
}

// Returns how many parts are in the bin that's still filling.
fn check_bins(paths: Paths, record: [Event]) -> Int {
  var room = 0, stamps = Tally {}, is_ending = false
  for event in record {
    match (paths.name_of(event.step), event.kind) {
      ("stamp", :started) => {
        check(room > 0 and not is_ending, "a part goes in an open bin that has room")
        room -= 1
        stamps.started += 1
      }
      ("stamp", :finished) => stamps.finished += 1
      ("end_run", kind) => {
        check(stamps.running() == 0, "a run ends between strokes")
        is_ending = kind == :started
        if kind == :finished and room < 40 { room = 0 }
      }
      (_, :started) => check(room == 0 and stamps.running() == 0, "only a finished bin is changed")
      (_, :finished) => room = 40
    }
  }

  check(stamps == Tally { started: 3 * rounds, finished: 3 * rounds }, "each step is recorded")
  (40 - room) % 40
}

fn main() {
  run_press_line()
  run_many_presses()
  run_long_sequence()
  run_die_life(0)
  run_die_life(320)
  run_bins()
}
