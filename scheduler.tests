import random
import sim
import tasks
import ./clauses { Hold }
import ./compiler { Paths }
import ./helpers { scheduler_for, told }
import ./model { Breach, Happening, Tree }
import ./tickets { Ticket }

fn Scheduler.ask(edit self, name: Str) -> Ticket { @request(@paths.step(name)) }

test "the oldest goes first, whichever step it's for" {
  var line = scheduler_for("path 1:(a, b, c) end")
  holder = line.ask("a")
  c = line.ask("c")
  a = line.ask("a")
  b = line.ask("b")
  another_c = line.ask("c")
  expect line.finish(holder) == [c]
  expect line.finish(c) == [a]
  expect line.finish(a) == [b]
  expect line.finish(b) == [another_c]
}

test "an older operation that isn't allowed doesn't hold up a younger one" {
  var line = scheduler_for("path 1:(a, both) end path 1:(both, b) end")
  b = line.ask("b")
  both = line.ask("both")
  a = line.ask("a")
  expect line.status(both) == :waiting and line.status(a) == :running
  expect line.finish(b) == []
  expect line.finish(a) == [both]
}

test "opening a burst lets in all that wait for it, though the limit is used up" {
  var line = scheduler_for("path 1:([2:(load), stamp], change_die) end")
  change = line.ask("change_die")
  load = line.ask("load")
  next_change = line.ask("change_die")
  stamp = line.ask("stamp")
  expect line.finish(change) == [load, stamp]
  expect line.finish(load) == []
  expect line.finish(stamp) == [next_change]
}

test "a finish that frees a step in each of three paths starts them all, oldest first" {
  var line = scheduler_for("path go; a end path go; b end path go; c end")
  (c, a, b) = (line.ask("c"), line.ask("a"), line.ask("b"))
  expect line.finish(line.ask("go")) == [c, a, b]
}

test "a newcomer doesn't inherit the place of one that was withdrawn" {
  var line = scheduler_for("path 1:(a, b) end")
  holder = line.ask("a")
  withdrawn = line.ask("a")
  b = line.ask("b")
  expect line.withdraw(withdrawn)
  a = line.ask("a")
  expect line.finish(holder) == [b]
  expect line.finish(b) == [a]
}

test "only a running operation can finish, and only a waiting one can be withdrawn" {
  var line = scheduler_for("path 1:(a) end")
  first = line.ask("a")
  second = line.ask("a")
  expect line.finish(second) fails NotRunning { status: :waiting }
  expect not line.withdraw(first)
  expect line.finish(first) == [second]

  third = line.ask("a")  // This has the first one's slot.
  expect line.finish(first) fails NotRunning { status: :ended }
  expect not line.withdraw(first) and line.status(third) == :waiting
}

test "another scheduler's ticket is refused, though its number and slot are in use here" {
  sim.allow_panics(1)
  paths = Paths.compile("path 1:(load, change_die) end")
  var first = Scheduler.new(paths), second = Scheduler.new(paths)
  (stray_load, stray_change) = (first.ask("load"), first.ask("change_die"))
  (load, change) = (second.ask("load"), second.ask("change_die"))
  expect second.has(load) and not second.has(stray_load) and stray_load != load

  call = each(0..3)
  expect tasks.isolated(() => {
    var line = copy second
    match call {
      0 => _ = line.finish(stray_load)
      1 => _ = line.withdraw(stray_change)
      else => _ = line.status(stray_load)
    }
  }) fails tasks.StopReport { reason: :panic, .. }

  expect second.finish(load) == [change]
}

test "a copy honors earlier tickets, and never takes a later one for another step's" {
  var line = scheduler_for("path a end path 1:(b) end")
  (a, b) = (line.ask("a"), line.ask("b"))
  var fork = copy line
  another_a = line.ask("a")
  expect fork.finish(another_a) fails NotRunning { status: :ended }

  another_b = fork.ask("b")  // This has the same number and slot.
  expect not fork.withdraw(another_a)
  expect fork.finish(b) == [another_b]
  expect fork.finish(another_a) fails NotRunning { status: :ended }
  expect fork.finish(a) == [] and line.status(a) == :running
}

test "a ticket from one copy stands for an equal one that the other has issued" {
  var line = scheduler_for("path 1:(stamp) end")
  var fork = copy line
  stamp = line.ask("stamp")
  expect fork.status(stamp) == :ended

  own_stamp = fork.ask("stamp")
  expect own_stamp == stamp and fork.status(stamp) == :running
  _ = fork.finish(stamp)
  expect fork.status(own_stamp) == :ended and line.status(stamp) == :running
}

test "a description shares its steps with the same text after a byte order mark" {
  var line = scheduler_for("\u{feff}path load; stamp end")
  load = line.request(Paths.compile("path load; stamp end").step("load"))
  expect line.status(load) == :running
}

test "a held step is told one clause from each path that holds it" {
  var line = scheduler_for("""
    path heat; load;  # a comment
         (stamp, scrap); eject end
    path 2:(stamp) end  path 1:([stamp], change_die) end
    """)
  _ = line.ask("change_die")
  expect told(line, "heat") == []
  expect told(line, "stamp") == [
    "`load; (stamp, scrap)` (path 1, line 1, column 12) is waiting for `load` to finish",
    "`1:([stamp], change_die)` (path 3, line 3, column 26) is at its limit of 1",
  ]
}

test "a limit of 0 locks a step out, and says so" {
  line = scheduler_for("path\n0:(a) end")
  expect line.holds(line.paths.step("a"))
    == [Hold { path: 1, line: 2, column: 1, text: "0:(a)", reason: :full(0) }]
}

test "the record has starts and finishes, and nothing of what was withdrawn" {
  var line = Scheduler.new(Paths.compile("path 1:(a) end"), is_recording: true)
  step = line.paths.step("a")
  first = line.request(step)
  _ = line.withdraw(line.request(step))
  _ = line.request(step)
  expect line.take_record() == [Event { kind: :started, step, number: 0 }]
  _ = line.finish(first)
  expect line.take_record()
    == [Event { kind: :finished, step, number: 0 }, Event { kind: :started, step, number: 2 }]

  var unrecorded = scheduler_for("path a end")
  expect unrecorded.take_record() is none
}

data Operation { ticket: Ticket, name: Text }

// The spec's rules for waiting, as they're worded, with the slow model to say what's allowed.
// `waiting` is in order of arrival.
type ModelScheduler {
  trees: List<Tree>,
  history: List<Happening> = [],
  waiting: List<Operation> = [],
  running: List<Operation> = [],
}

fn ModelScheduler.allows(self, name: Str) -> Bool {
  model.satisfies(@trees, @history + [:start(name)])
}

fn ModelScheduler.start_allowed(edit self) -> List<Ticket> {
  var started = List<Ticket>()
  while @waiting.find_where(operation => @allows(operation.name)) is some(at) {
    operation = @waiting.remove(at)
    @history.push(:start(operation.name))
    started.push(operation.ticket)
    @running.push(operation)
  }

  started
}

// Makes the same random request, finish or withdrawal of both, and compares what starts.
fn act_on_both(edit rng: random.Rng, edit line: Scheduler, edit slow: ModelScheduler) {
  roll = rng.below(10)
  if roll < 4 and not slow.running.is_empty() {
    operation = slow.running.remove(rng.below(slow.running.size))
    slow.history.push(:finish(operation.name))
    expect line.finish(operation.ticket) == slow.start_allowed()
  } else if roll == 4 and not slow.waiting.is_empty() {
    expect line.withdraw(slow.waiting.remove(rng.below(slow.waiting.size)).ticket)
    expect slow.start_allowed() == []
  } else {
    names = line.paths.step_names()
    name = names[rng.below(names.size)]
    ticket = line.ask(name)
    slow.waiting.push(Operation { ticket, name })
    expect slow.start_allowed() == if line.status(ticket) == :running { [ticket] } else { [] }
  }
}

test "a Scheduler starts what the model does, in the same order" (seed: u32) {
  var rng = random.new(seed)
  var slow = ModelScheduler { trees: model.random_paths(edit rng) }
  var line = Scheduler.new(Paths.compile(model.description_of(slow.trees)), is_recording: true)
  for _ in 0..60 {
    act_on_both(edit rng, edit line, edit slow)
    expect slow.waiting.all(operation => line.status(operation.ticket) == :waiting)
    expect slow.running.all(operation => line.status(operation.ticket) == :running)
    expect line.waiters() == slow.waiting.map(operation => {
      Waiter { step: line.paths.step(operation.name), number: operation.ticket.number }
    })
  }

  record = line.take_record() else panic("it's recording")
  expect slow.history == record.map(event => {
    name: Text = line.paths.name_of(event.step)
    if event.kind == :started { Happening.start(name) } else { Happening.finish(name) }
  })
}

test "the clauses that are named are those that starting would break" (seed: u32) {
  var rng = random.new(seed)
  var slow = ModelScheduler { trees: model.random_paths(edit rng) }
  var line = scheduler_for(model.description_of(slow.trees))
  for _ in 0..30 {
    act_on_both(edit rng, edit line, edit slow)
    for name in line.paths.step_names() {
      var broken = List<(Int, Breach)>()
      for at, tree in slow.trees {
        if model.broken_clause(tree, slow.history + [:start(name)]) is some(breach) {
          broken.push((at + 1, breach))
        }
      }

      expect broken == line.holds(line.paths.step(name)).map(hold => {
        awaited: Text? = if hold.reason is :awaiting(text) { text } else { none }
        (hold.path, Breach { text: hold.text, awaited })
      })
    }
  }
}

test "progress shows each finished batch until the stage after its `;` starts on it" (seed: u32) {
  var rng = random.new(seed)
  var slow = ModelScheduler { trees: model.random_paths(edit rng) + [model.random_bins(edit rng)] }
  var line = scheduler_for(model.description_of(slow.trees))
  for _ in 0..50 {
    act_on_both(edit rng, edit line, edit slow)
    backlogs = slow.trees.flat_map(tree => model.backlogs(tree, none, slow.history))
    expect line.progress().size == backlogs.size
    for at, batch in line.progress() {
      model.Backlog { count, stage } = backlogs[at]
      expect batch.waiting == count
      ending: Text = if count > 0 { ", with {count} waiting for `{stage}`" } else { "" }
      expect "{batch}".ends_with("is at {batch.started} of {batch.count}{ending}")
    }
  }
}

test "starting and finishing allocate nothing, once there's a slot" {
  var line = scheduler_for("path 2:([a], b) end path 1:(a) end")
  step = line.paths.step("a")
  _ = line.finish(line.request(step))
  expect sim.bytes_allocated(() => { _ = line.finish(line.request(step)) }) == 0
}
