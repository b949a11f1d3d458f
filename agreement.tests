// Makes the same calls of a Scheduler and of the plain one, and compares all that they answer.

import random
import ./compiler { Paths }
import ./model
import ./plain
import ./record { Event, EventKind }
import ./scheduler { Scheduler, Waiter }
import ./tickets { Ticket }

// `issued` has each operation, by its number.
type Both {
  tuned: Scheduler,
  plain: plain.Scheduler,
  issued: List<(Ticket, Text)> = [],
  running: List<Int> = [],
  expected_record: List<Event> = [],
}

fn Both.new(description: Str) -> Both {
  tuned = Scheduler.new(Paths.compile(description), is_recording: true)
  Both { tuned, plain: plain.Scheduler.new(description) }
}

fn Both.note(edit self, kind: EventKind, number: Int) {
  (ticket, name) = @issued[number]
  expect @tuned.status(ticket) == if kind == :started { :running } else { :ended }
  @expected_record.push(Event { kind, step: @tuned.paths.step(name), number })
  if kind == :started { @running.push(number) }
}

fn Both.request(edit self, name: Str) {
  step = @tuned.paths.step(name)
  expect @tuned.holds(step).size == @plain.hold_count(name)
  ticket = @tuned.request(step)
  expect ticket.number == @issued.size
  @issued.push((ticket, name))
  if @plain.request(name) {
    @note(:started, ticket.number)
  } else {
    expect @tuned.status(ticket) == :waiting
  }
}

// Finishes one of the running operations, and returns its step's name.
fn Both.finish(edit self, at: Size) -> Text {
  number = @running.remove(at)
  (ticket, name) = copy @issued[number]
  started = @tuned.finish(ticket)
  expect started == @plain.finish(name).map(operation => @issued[operation.number].0)
  @note(:finished, number)
  for next in started { @note(:started, next.number) }
  name
}

fn Both.withdraw(edit self, at: Size) {
  number = @plain.waiting[at].number
  @plain.withdraw(number)
  expect @tuned.withdraw(@issued[number].0)
}

fn Both.compare_lists(edit self) {
  expect @tuned.take_record() == replace(edit @expected_record, [])
  expect @tuned.progress().map(batch => (batch.started, batch.count)) == @plain.progress()
  expect @tuned.waiters() == @plain.waiting.map(operation => {
    Waiter { step: @tuned.paths.step(operation.name), number: operation.number }
  })
}

// The shop of bench/shop.stet, with fewer lines.
fn shop(lines: Size) -> Text {
  presses = List.filled_by(6 * lines, at => at)
  var description = "path 2:({presses.map(at => "change_die{at}").join(", ")}) end\n"
  for line in presses.chunks(6) {
    for at in line {
      description.add("path 1:([2:(1:(load{at}); 1:(stamp{at}))], change_die{at}) end\n")
    }

    description.add("path 12:({line.map(at => "load{at}; stamp{at}").join("; ")}) end\n")
  }

  description
}

test "a Scheduler agrees with the plain one on a press shop with a worker for each step" {
  var rng = random.new(each(0..2)), both = Both.new(shop(2))
  for name in both.tuned.paths.step_names() { both.request(name) }
  for round in 0..1500 {
    both.request(both.finish(rng.below(both.running.size)))
    if round % 100 == 99 { both.compare_lists() }
  }
}

test "a Scheduler agrees with the plain one on random descriptions and calls" (seed: u32) {
  var rng = random.new(seed)
  var both = Both.new(model.description_of(model.random_paths(edit rng)))
  names = both.tuned.paths.step_names()
  most_waiting = [1, 2, 3, 5, 20][rng.below(5)]
  for _ in 0..300 {
    if both.plain.waiting.size > most_waiting {
      both.withdraw(rng.below(both.plain.waiting.size))
    } else if not both.running.is_empty() and rng.below(2) == 0 {
      _ = both.finish(rng.below(both.running.size))
    } else {
      both.request(names[rng.below(names.size)])
    }

    if rng.below(20) == 0 { both.compare_lists() }
  }

  both.compare_lists()
}

test "a Scheduler agrees with the plain one as each kind of count rises to hundreds and falls" {
  limit = each(62, 63, 64, 65, 126, 127, 128, 129, 256)
  var both = Both.new("path 1:([a; {limit}:(b)], c) end")
  for name in ["a", "b", "b", "a"] {
    for _ in 0..260 { both.request(name) }
    both.request("c")
    while not both.running.is_empty() { _ = both.finish(0) }
    both.compare_lists()
  }

  expect both.plain.waiting.is_empty()
}
