import random
import sim
import ./compiler { Paths }
import ./helpers { scheduler_for, told }
import ./pathexpr
import ./scheduler { Scheduler }
import ./tickets { Ticket }

fn Scheduler.begin(edit self, name: Str) -> Ticket {
  ticket = @request(@paths.step(name))
  expect @status(ticket) == :running
  ticket
}

fn Scheduler.queue(edit self, name: Str) -> Ticket {
  ticket = @request(@paths.step(name))
  expect @status(ticket) == :waiting
  ticket
}

// Starts a step at once and finishes it. Returns the operations that this lets start.
fn Scheduler.perform(edit self, name: Str) -> List<Ticket> { @finish(@begin(name)) }

fn Scheduler.fills(self) -> Text {
  @progress().map(batch => "{batch.started} of {batch.count}").join(", ")
}

test "one sheet gives four blanks" {
  var line = scheduler_for("path shear; 4*(stamp) end")
  stamps = List.filled_by(6, _ => line.queue("stamp"))
  expect line.perform("shear") == stamps[..4] and line.fills() == "0 of 4"
  expect told(line, "stamp")
    == ["`shear; 4*(stamp)` (path 1, line 1, column 6) is waiting for `shear` to finish"]

  expect line.perform("shear") == stamps[4..] and line.fills() == "2 of 4"
}

test "a die lasts 500 strokes" {
  var line = scheduler_for("path 1:(500*(stamp); change_die) end")
  change = line.queue("change_die")
  for _ in 0..499 { expect line.perform("stamp") == [] }
  expect line.fills() == "499 of 500"
  last = line.begin("stamp")
  expect line.fills() == "0 of 500"
  next = line.queue("stamp")
  expect told(line, "stamp")
    == ["`1:(500*(stamp); change_die)` (path 1, line 1, column 6) is at its limit of 1"]

  expect line.finish(last) == [change]
  expect line.finish(change) == [next]
}

test "a batch finishes by the number of finishes, whichever operations those were" {
  var line = scheduler_for("path 2*(stamp); pack end")
  stamps = List.filled_by(3, _ => line.begin("stamp"))
  pack = line.queue("pack")
  expect line.finish(stamps[0]) == []
  expect line.finish(stamps[2]) == [pack]
  another_pack = line.queue("pack")
  expect line.finish(stamps[1]) == []
  expect line.perform("stamp") == [another_pack]
}

test "a step that another path holds, and that gives up, takes no place in a batch" {
  var line = scheduler_for("path shear; 2*(stamp) end path 1:(stamp, change_die) end")
  _ = line.perform("shear")
  change = line.begin("change_die")
  expect line.withdraw(line.queue("stamp")) and line.fills() == "0 of 2"
  expect line.finish(change) == []
  for _ in 0..2 { _ = line.perform("stamp") }
  _ = line.queue("stamp")
}

test "opening a batch lets in its other steps, oldest first, until it's full" {
  var line = scheduler_for("path shear; 3*(a, b, c) end")
  waiting = ["c", "a", "c", "b"].map(name => line.queue(name))
  expect line.perform("shear") == waiting[..3]
  expect line.perform("shear") == waiting[3..]
}

const bins = "path 1:(3*(stamp) until end_run; change_bin) end"

test "a closing step waits for the members, holds new ones, and ends a part-filled batch" {
  clause = "`3*(stamp) until end_run` (path 1, line 1, column 9)"
  var line = scheduler_for(bins)
  _ = line.perform("stamp")
  second = line.begin("stamp")
  (change, end_run) = (line.queue("change_bin"), line.queue("end_run"))
  expect told(line, "end_run") == ["{clause} is waiting for `stamp` to finish"]
  expect line.finish(second) == [end_run]

  third = line.queue("stamp")
  expect told(line, each("stamp", "end_run")) == ["{clause} is waiting for `end_run` to finish"]
  expect line.fills() == "2 of 3"
  expect line.finish(end_run) == [change] and line.fills() == "0 of 3"
  expect line.finish(change) == [third] and line.fills() == "1 of 3"
}

test "the clauses around a batch neither hold its closing step nor see it close nothing" {
  var line = scheduler_for(bins)
  for name in ["stamp", "stamp", "stamp", "end_run", "change_bin"] { _ = line.perform(name) }
  _ = line.queue("change_bin")
  expect line.perform("end_run") == []
}

test "a step that a closing step and an outer clause both hold is told each in turn" {
  var line = scheduler_for(bins)
  for _ in 0..3 { _ = line.perform("stamp") }
  (end_run, stamp) = (line.begin("end_run"), line.queue("stamp"))
  expect line.holds(line.paths.step("stamp")).map(hold => hold.reason) == [:awaiting("end_run")]
  expect line.finish(end_run) == []
  expect line.holds(line.paths.step("stamp")).map(hold => hold.reason) == [:full(1)]
  expect line.perform("change_bin") == [stamp]
}

test "a closed batch counts as one in the batch around it, and other paths count on" {
  var line = scheduler_for("path 2*(3*(stamp) until end_bin); ship end path 5*(stamp); oil end")
  (ship, oil) = (line.queue("ship"), line.queue("oil"))
  expect line.perform("stamp") == [] and line.perform("end_bin") == []
  expect line.fills() == "1 of 2, 0 of 3, 1 of 5"
  for _ in 0..2 { expect line.perform("stamp") == [] }
  expect line.perform("stamp") == [ship] and line.fills() == "0 of 2, 0 of 3, 4 of 5"
  expect line.perform("stamp") == [oil]
}

test "one step closes a batch in each of two paths, and takes neither while it waits" {
  var line = scheduler_for("path 3*(a) until stop; x end path 3*(b) until stop; y end")
  expect line.paths.step_names() == ["a", "stop", "x", "b", "y"]
  b = line.begin("b")
  (y, x, stop) = (line.queue("y"), line.queue("x"), line.queue("stop"))
  expect line.perform("a") == []
  expect line.finish(b) == [stop]
  expect line.finish(stop) == [y, x]
}

test "once a closing step finishes, members join each other past the next closing step" {
  var line = scheduler_for("path 2*(a, b) until stop end")
  first_stop = line.begin("stop")
  (a, stop, b) = (line.queue("a"), line.queue("stop"), line.queue("b"))
  expect line.finish(first_stop) == [a, b]
  expect line.finish(a) == [] and line.finish(b) == [stop]
}

test "a closing step waits for a member that's under way, though none of its steps is running" {
  inner = each("a; b", "2*(a, b)")
  var line = scheduler_for("path 5*({inner}) until stop end")
  _ = line.perform("a")
  stop = line.queue("stop")
  expect line.holds(line.paths.step("stop")).map(hold => hold.reason) == [:awaiting(inner)]
  expect line.perform("b") == [stop]
}

test "huge counts nest, though no number could hold their product" {
  n = each(1_000_000_000, Int.max_value())
  var line = scheduler_for("path until; {n}*({n}*({n}*(a))) end")
  expect line.paths.links.size == 4
  for name in ["until", "a"] { _ = line.perform(name) }
  expect line.fills() == "1 of {n}, 1 of {n}, 1 of {n}"
}

test "progress gives each batch's text and place, and a copy counts for itself" {
  var line = scheduler_for("""
    path 1:(a) end
    path 2*(3*(a)  # a bin
      until b) ; c end
    """)
  fork = copy line
  _ = line.perform("a")
  expect line.progress().map(batch => "{batch}") == [
    "`2*(3*(a) until b)` (path 2, line 2, column 6) is at 1 of 2",
    "`3*(a) until b` (path 2, line 2, column 9) is at 1 of 3",
  ]

  expect fork.fills() == "0 of 2, 0 of 3"
  expect scheduler_for("path 1:([a]; b) end").progress() == []
}

test "closing steps end batches that are nested as deep as brackets go" {
  closers = List.filled_by(200, at => "end{at}")
  var line = scheduler_for("path {"2*(".repeat(200)}a) until {closers.join(") until ")}; ship end")
  ship = line.queue("ship")
  a = line.begin("a")
  waiting = closers.reversed().map(name => line.queue(name)).reversed() + [ship]
  expect line.finish(a) == [waiting[0]]
  for at in 0..200 {
    expect line.progress().sum(batch => batch.started) == 200 - at
    expect line.finish(waiting[at]) == [waiting[at + 1]]
  }
}

test "a part-worn die lasts for the rest of its strokes, and the next for all of them" {
  paths = Paths.compile("path 1:(500*(stamp) from 497; change_die) end")
  var line = Scheduler.new(paths, is_recording: true)
  expect line.take_record() == []
  expect line.progress().map(batch => "{batch}")
    == ["`500*(stamp) from 497` (path 1, line 1, column 9) is at 497 of 500"]

  for strokes in [3, 500] {
    change = line.queue("change_die")
    for _ in 1..strokes { expect line.perform("stamp") == [] }
    expect line.perform("stamp") == [change]
    expect line.finish(change) == []
  }

  with pathexpr.Gate = pathexpr.new_gate(line.paths) {
    expect pathexpr.Gate.progress().map(batch => (batch.started, batch.count)) == [(497, 500)]
  }
}

test "a bin that's carried over can be closed before any member has run" {
  var line = scheduler_for("path 1:(40*(stamp) from 17 until end_run; change_bin) end")
  (change, end_run, stamp) = (line.queue("change_bin"), line.begin("end_run"), line.queue("stamp"))
  clause = "`40*(stamp) from 17 until end_run` (path 1, line 1, column 9)"
  expect told(line, "stamp") == ["{clause} is waiting for `end_run` to finish"]
  expect line.finish(end_run) == [change] and line.fills() == "0 of 40"
  expect line.finish(change) == [stamp] and line.fills() == "1 of 40"
}

test "a batch that's carried over has its place in a limit, unless it's from 0" {
  var line = scheduler_for("path 1:(3*(stamp) from 2, inspect) end")
  inspect = line.queue("inspect")
  expect told(line, "inspect")
    == ["`1:(3*(stamp) from 2, inspect)` (path 1, line 1, column 6) is at its limit of 1"]
  expect line.perform("stamp") == [inspect]

  var fresh = scheduler_for("path 1:(3*(stamp) from 0, inspect) end")
  _ = fresh.begin("inspect")
}

test "the clauses inside a batch, and other paths, count nothing that it carries over" {
  var line = scheduler_for("path 3*(load; stamp) from 2; pack end path 2*(stamp); oil end")
  (pack, _, stamp) = (line.queue("pack"), line.queue("oil"), line.queue("stamp"))
  expect told(line, "stamp")
    == ["`load; stamp` (path 1, line 1, column 9) is waiting for `load` to finish"]
  expect line.perform("load") == [stamp]
  expect line.finish(stamp) == [pack] and line.fills() == "0 of 3, 1 of 2"
}

test "a batch that's carried over is a member of the batch around it" {
  var line = scheduler_for("path 3*(4*(stamp) from 3) from 1; ship end")
  expect line.fills() == "2 of 3, 3 of 4"
  ship = line.queue("ship")
  for _ in 0..4 { expect line.perform("stamp") == [] }
  expect line.fills() == "0 of 3, 3 of 4"
  expect line.perform("stamp") == [ship]
}

test "a huge number is carried over at once, and counting goes on past the largest Int" {
  n = each(1_000_000_000_000, Int.max_value())
  var line = scheduler_for("path {n}*(from) from {n - 1}; b end")
  b = line.queue("b")
  expect line.perform("from") == [b]
  _ = line.queue("b")
  for _ in 0..3 { expect line.perform("from") == [] }
  expect line.fills() == "3 of {n}"
}

test "a large number after `from` takes no more memory than a small one" {
  bytes = ["000000000001", "999999999999"].map(carried => sim.bytes_allocated(() => {
    _ = scheduler_for("path 1000000000000*(a) from {carried}; b end")
  }))

  expect bytes[0] == bytes[1]
}

test "inner batches that don't fit in the outer one's first batch begin its second" {
  n = each(2, Int.max_value())
  var line = scheduler_for("path 2:({n}*(2*(a) from 1, 2*(b) from 1) from {n - 1}, c) end")
  expect line.fills() == "1 of {n}, 1 of 2, 1 of 2"
  c = line.queue("c")
  expect line.perform("b") == [c]
}

test "a sheet that's carried over was sheared by the last shift, and still has its place" {
  var line = scheduler_for("path 1:(shear; 4*(stamp) from 2) end")
  shears = List.filled_by(3, _ => line.queue("shear"))
  for at, blanks in [2, 4, 4] {
    for _ in 1..blanks { expect line.perform("stamp") == [] }
    expect line.perform("stamp") == [shears[at]]
    expect line.holds(line.paths.step("stamp")).map(hold => hold.reason) == [:awaiting("shear")]
    expect line.finish(shears[at]) == []
  }
}

test "a burst or a closing step waits for each of hundreds of batches that are carried over" {
  all = List.filled_by(300, at => "2*(a{at}) from 1").join(", ")
  var line = scheduler_for(each("path 1:([{all}], last) end", "path 7*({all}) until last end"))
  last = line.queue("last")
  for at in 1..300 { expect line.perform("a{at}") == [] }
  expect line.perform("a0") == [last]
}

test "what two stages carry over stays under way until each has been through the last" {
  var line = scheduler_for("path 1:([2*(a) from 1; 3*(b) from 2], c) end")
  c = line.queue("c")
  for name in ["b", "a", "b", "b"] { expect line.perform(name) == [] }
  expect line.perform("b") == [c]
}

// Each `@` stands where a `from` would, and the steps are what the last shift did.
const handovers: List<(Text, Text)> = [
  ("path 1:(5*(a)@ until c; b) end", "a a c b a a a"),
  ("path 1:(b; 5*(a)@ until c) end", "b a a"),
  ("path 2:(2*(a)@; b; 3*(c)@, d) end", "a a b c c a"),
  ("path 1:([a; 3*(b)@ until c], d) end", "a b"),
  ("path 1:(3*(2:(a; b))@ until c; d) end", "a b a b"),
]

test "a shift that begins from the last one's progress goes on just as that one would" (seed: u32) {
  var rng = random.new(seed)
  (template, script) = handovers[rng.below(handovers.size)]
  var last_shift = scheduler_for(template.replace("@", "")), description = ""
  for name in script.words() { _ = last_shift.perform(name) }
  for at, piece in template.split('@').list() {
    description.add(piece)
    if last_shift.progress().get(at) is some(batch) { description.add(" from {batch.started}") }
  }

  var next_shift = scheduler_for(description), issued = List<(Ticket, Ticket)>()
  names = next_shift.paths.step_names()
  for _ in 0..100 {
    running = issued.filter(pair => last_shift.status(pair.0) == :running)
    if not running.is_empty() and rng.below(3) > 0 {
      pair = running[rng.below(running.size)]
      _ = (last_shift.finish(pair.0), next_shift.finish(pair.1))
    } else {
      name = names[rng.below(names.size)]
      first = last_shift.request(last_shift.paths.step(name))
      issued.push((first, next_shift.request(next_shift.paths.step(name))))
    }

    expect issued.all(pair => last_shift.status(pair.0) == next_shift.status(pair.1))
    expect last_shift.fills() == next_shift.fills()
  }
}

fn Scheduler.readings(self) -> List<Text> { @progress().map(batch => "{batch}") }

fn gate_readings() -> List<Text> { pathexpr.Gate.progress().map(batch => "{batch}") }

test "a worn-out die reads as waiting for its change, in a scheduler and at a gate" {
  new_die = "`500*(stamp) from 499` (path 1, line 1, column 9) is at 0 of 500"
  worn_out = "{new_die}, with 1 waiting for `change_die`"
  var line = scheduler_for("path 1:(500*(stamp) from 499; change_die) end")
  with pathexpr.Gate = pathexpr.new_gate(line.paths) {
    stamp = line.begin("stamp")
    pass = pathexpr.enter(line.paths.step("stamp"))
    expect line.readings() == [new_die] and gate_readings() == [new_die]

    _ = line.finish(stamp)
    pass.leave()
    expect line.readings() == [worn_out] and gate_readings() == [worn_out]

    _ = line.begin("change_die")
    _change = pathexpr.enter(line.paths.step("change_die"))
    expect line.readings() == [new_die] and gate_readings() == [new_die]
  }
}

test "bins that are full or closed read as waiting, until their packing starts" {
  clause = "`3*(stamp) until end_run` (path 1, line 1, column 6)"
  var line = scheduler_for("path 3*(stamp) until end_run; 1:(pack) end")
  for _ in 0..7 { _ = line.perform("stamp") }
  expect line.readings() == ["{clause} is at 1 of 3, with 2 waiting for `1:(pack)`"]
  _ = line.perform("end_run")
  expect line.readings() == ["{clause} is at 0 of 3, with 3 waiting for `1:(pack)`"]
  _ = line.begin("pack")
  expect line.readings() == ["{clause} is at 0 of 3, with 2 waiting for `1:(pack)`"]
}

test "progress shows no change that's owed at a stage after the next" {
  clause = "`2*(stamp)` (path 1, line 1, column 9)"
  var line = scheduler_for("path 1:(2*(stamp); remove_die; fit_die) end")
  for _ in 0..2 { _ = line.perform("stamp") }
  expect line.readings() == ["{clause} is at 0 of 2, with 1 waiting for `remove_die`"]
  _ = line.perform("remove_die")
  expect line.readings() == ["{clause} is at 0 of 2"]
  expect told(line, "stamp")
    == ["`1:(2*(stamp); remove_die; fit_die)` (path 1, line 1, column 6) is at its limit of 1"]

  _ = line.perform("fit_die")
  _ = line.begin("stamp")
}

// Returns how many batches of each clause are waiting after 600 of `a`.
fn waiting_in(path: Str) -> List<Int> {
  var line = scheduler_for("path {path} end")
  for _ in 0..600 { _ = line.perform("a") }
  line.progress().map(batch => batch.waiting)
}

test waiting_in {
  "2*(a); b"           => [300]
  "c, ((2*(a))); b; d" => [300]
  "3*(2*(a)); b"       => [100, 0]
  "(2*(a), c); b"      => [0]
  "(c, 2*(a)); b"      => [0]
  "1:(2*(a)); b"       => [0]
  "[2*(a)]; b"         => [0]
  "a; 2*(b)"           => [0]
}
