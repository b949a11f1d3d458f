// Times a simulated press shop, in which each step has a worker of its own that does nothing but
// enter and leave it. Name the runs that you want, or none for all of them:
//
//     stet build bench/shop.stet -o tmp/shop && tmp/shop gate event_loop

import cores
import pathexpr { Gate, Paths, Scheduler, Step, Ticket }
import tasks

const presses_in_line = 6
const threads = 4

// - `gate`: the workers are tasks, dealt out to four threads in turn.
// - `watched`: the same with a record, timeouts and reports.
// - `gate_by_line`, `watched_by_line`: those two, with all of a line's workers on one thread.
// - `event_loop`: one loop drives a Scheduler.
// - `one_press`: a press alone, with a thread for each step.
type Run = gate | watched | gate_by_line | watched_by_line | event_loop | one_press

data UnknownRun { name: Text }

data Worker { step: Step, rounds: Size, is_setter: Bool }

data Shop { paths: Paths, workers: List<Worker> }

fn press_path(press: Str) -> Text {
  "path 1:([2:(1:(load{press}); 1:(stamp{press}))], change_die{press}) end\n"
}

fn shop_description(lines: Size) -> Text {
  var description = "", die_changes = List<Text>()
  for line in 0..lines {
    presses = List.filled_by(presses_in_line, at => "_{line}_{at}")
    for press in presses {
      description.add(press_path(press))
      die_changes.push("change_die{press}")
    }

    stages = presses.map(press => "load{press}; stamp{press}")
    description.add("path 12:({stages.join("; ")}) end\n")
  }

  description + "path 2:({die_changes.join(", ")}) end\n"
}

fn Shop.new(description: Str, blanks: Size, die_changes: Size) -> Shop {
  paths = pathexpr.compile(description)
  workers = paths.step_names().map(name => {
    is_setter = name.starts_with("change_die")
    Worker {
      step: paths.step(name),
      rounds: if is_setter { die_changes } else { blanks },
      is_setter,
    }
  })

  Shop { paths, workers }
}

fn Shop.operations(self) -> Int { @workers.sum(worker => worker.rounds) }

// Runs each worker as a task on one of the threads.
fn Shop.on_threads<E: Copy>(self, is_by_line: Bool, work: concurrent fn(Worker) fails E) fails E {
  share = @workers.size / threads
  cores.each(threads, thread => tasks.each_index(share, at => {
    work(@workers[if is_by_line { thread * share + at } else { at * threads + thread }])
  }))
}

fn Worker.work(self) {
  for _ in 0..@rounds {
    pathexpr.run(@step, () => {})
  }
}

fn Shop.run_gate(self, is_by_line: Bool) {
  with Gate = pathexpr.new_gate(@paths) { @on_threads(is_by_line, worker => worker.work()) }
}

// These count what has been taken from the record, and what the setters have been told.
locked port Events = Tally { add, total }
locked port Clauses = Tally { add, total }

type Tally { count: Int = 0 }

fn Tally.add(edit self, more: Int) { @count += more }

fn Tally.total(self) -> Int { @count }

fn collect_record() {
  Events.add((Gate.take_record() else panic("the gate is recording")).size)
}

fn Worker.work_watched(self) {
  for round in 0..@rounds {
    if @is_setter {
      pathexpr.enter_reporting(@step, 10m, 100ms, holds => Clauses.add(holds.size)).leave()
    } else {
      pathexpr.run(@step, 10m, () => {})
    }

    if round % 1000 == 999 { collect_record() }
  }
}

fn Shop.run_watched(self, is_by_line: Bool) {
  with Gate = pathexpr.new_gate(@paths, is_recording: true), Events = Tally {}, Clauses = Tally {} {
    @on_threads(is_by_line, worker => worker.work_watched())
    collect_record()
    if Events.total() != 2 * @operations() { panic("the record has lost events") }
    if Clauses.total() == 0 { panic("no setter was told what held it") }
  }
}

// Finishes operations in the order that they started. Each worker asks again as soon as it's done.
fn Shop.run_event_loop(self) {
  var scheduler = Scheduler.new(@paths), rounds_left = @workers.map(worker => worker.rounds)
  var running = Deque<(Ticket, Size)>(), waiting = Map<Int, Size>()
  for at, worker in @workers {
    ticket = scheduler.request(worker.step)
    if scheduler.status(ticket) == :running {
      running.push_back((ticket, at))
    } else {
      waiting[ticket.number] = at
    }
  }

  while running.pop_front() is some((done, at)) {
    for started in scheduler.finish(done) {
      running.push_back((started, waiting.swap_remove(started.number) else panic("it was waiting")))
    }

    rounds_left[at] -= 1
    if rounds_left[at] == 0 { continue }
    ticket = scheduler.request(@workers[at].step)
    if scheduler.status(ticket) == :running {
      running.push_back((ticket, at))
    } else {
      waiting[ticket.number] = at
    }
  }

  if not waiting.is_empty() { panic("the shop is stuck") }
}

fn Shop.run_thread_for_each(self) {
  with Gate = pathexpr.new_gate(@paths) { cores.each(@workers.size, at => @workers[at].work()) }
}

fn time(run: Run) {
  shop = if run == :one_press {
    Shop.new(press_path(""), blanks: 3_000_000, die_changes: 6000)
  } else {
    Shop.new(shop_description(16), blanks: 100_000, die_changes: 200)
  }

  start = Clock.monotonic()
  match run {
    :gate | :gate_by_line => shop.run_gate(is_by_line: run == :gate_by_line)
    :watched | :watched_by_line => shop.run_watched(is_by_line: run == :watched_by_line)
    :event_loop => shop.run_event_loop()
    :one_press => shop.run_thread_for_each()
  }

  seconds = (Clock.monotonic() - start).float_seconds()
  nanoseconds = seconds * 1e9 / F64(shop.operations())
  Console.print("{run.name.pad_end(16)}{seconds.to_fixed(2)} s, {nanoseconds.to_fixed(0)} ns each")
}

fn main() {
  runs = Env.args().map(name => Run.from_name("{name}") else fail UnknownRun { name: "{name}" })
  for run in if runs.is_empty() { Run.all[..] } else { runs[..] } { time(run) }
}
