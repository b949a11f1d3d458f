import ./compiler { Paths }
import ./scheduler { Scheduler }
import ./tickets { Ticket }

fn scheduler_for(description: Str) -> Scheduler { Scheduler.new(Paths.compile(description)) }

fn Scheduler.begin(edit self, name: Str) -> Ticket {
  ticket = @request(@paths.step(name))
  expect @status(ticket) == :running
  ticket
}

fn Scheduler.queue(edit self, name: Str) -> Ticket {
  ticket = @request(@paths.step(name))
  expect @status(ticket) == :waiting
  ticket
}

// Starts a step at once and finishes it. Returns the operations that this lets start.
fn Scheduler.perform(edit self, name: Str) -> List<Ticket> { @finish(@begin(name)) }

fn Scheduler.told(self, name: Str) -> List<Text> { @holds(@paths.step(name)).map(hold => "{hold}") }

test "one sheet gives four blanks" {
  var line = scheduler_for("path shear; 4*(stamp) end")
  stamps = List.filled_by(6, _ => line.queue("stamp"))
  expect line.perform("shear") == stamps[..4]
  expect line.told("stamp")
    == ["`shear; 4*(stamp)` (path 1, line 1, column 6) is waiting for `shear` to finish"]

  expect line.perform("shear") == stamps[4..]
}

test "a die lasts 500 strokes" {
  var line = scheduler_for("path 1:(500*(stamp); change_die) end")
  change = line.queue("change_die")
  for _ in 0..499 { expect line.perform("stamp") == [] }
  last = line.begin("stamp")
  next = line.queue("stamp")
  expect line.told("stamp")
    == ["`1:(500*(stamp); change_die)` (path 1, line 1, column 6) is at its limit of 1"]

  expect line.finish(last) == [change]
  expect line.finish(change) == [next]
}

test "a batch finishes by the number of finishes, whichever operations those were" {
  var line = scheduler_for("path 2*(stamp); pack end")
  stamps = List.filled_by(3, _ => line.begin("stamp"))
  pack = line.queue("pack")
  expect line.finish(stamps[0]) == []
  expect line.finish(stamps[2]) == [pack]
  another_pack = line.queue("pack")
  expect line.finish(stamps[1]) == []
  expect line.perform("stamp") == [another_pack]
}

test "a step that another path holds, and that gives up, takes no place in a batch" {
  var line = scheduler_for("path shear; 2*(stamp) end path 1:(stamp, change_die) end")
  _ = line.perform("shear")
  change = line.begin("change_die")
  expect line.withdraw(line.queue("stamp"))
  expect line.finish(change) == []
  for _ in 0..2 { _ = line.perform("stamp") }
  _ = line.queue("stamp")
}

test "opening a batch lets in its other steps, oldest first, until it's full" {
  var line = scheduler_for("path shear; 3*(a, b, c) end")
  waiting = ["c", "a", "c", "b"].map(name => line.queue(name))
  expect line.perform("shear") == waiting[..3]
  expect line.perform("shear") == waiting[3..]
}
