// The rules with no threads. It's a plain value that never waits, so a simulation can drive one
// from its own event loop. Its claims are what the package promises, and `Dispatcher` does the
// work.

// Only a public module's method may make the id that tells one scheduler's tickets from another's.
pub module

import tasks
import ./clauses
import ./compiler
import ./dispatcher { Dispatcher }
import ./few { Few }
import ./ledger
import ./meaning
import ./record
import ./tickets

pub type Paths = compiler.Paths
pub type Step = compiler.Step
pub type UnknownStep = compiler.UnknownStep
pub type Hold = clauses.Hold
pub type HoldReason = clauses.HoldReason
pub type Progress = clauses.Progress
pub type Event = record.Event
pub type EventKind = record.EventKind
pub type Ticket = tickets.Ticket
pub type Status = tickets.Status

pub type Scheduler { pub readonly paths: Paths, dispatcher: Dispatcher }
  claim @dispatcher.is_settled(@paths)

  // The order of starts and finishes satisfies every path.
  claim meaning.satisfies(@paths.expressions, ledger.story_of(@paths, @dispatcher.ledger.history))

  // A waiting step is parked at a marked counter, and nobody waits once the paths allow their step.
  claim every ticket: Ticket {
    if @dispatcher.tickets.is_waiting(ticket) {
      @dispatcher.is_held(@paths, ticket.step) and not @allows(ticket.step)
    }
  }

// An operation that's in line.
pub data Waiter { step: Step, number: Int }

// The failure of finishing an operation that's still waiting, or has already ended.
pub data NotRunning { status: Status }

NotRunning is Shown {
  fn text(self) -> Text { "can't finish an operation whose status is {@status.name}" }
}

// With `is_recording`, it keeps each start and finish until `take_record` collects it.
pub fn Scheduler.new(take paths: Paths, is_recording: Bool = false) -> Scheduler uses tasks {
  claim identical(result.paths, old paths)
    and result.dispatcher.ledger.is_recording() == is_recording
  claim result.dispatcher.ledger.history.size == 0 and result.dispatcher.ledger.taken.size == 0

  Scheduler { dispatcher: Dispatcher.new(paths, is_recording), paths }
}

// Whether a ticket came from this scheduler. A copy of a scheduler counts as the same one.
pub fn Scheduler.has(self, ticket: Ticket) -> Bool { @dispatcher.tickets.has(ticket) }

pub fn Scheduler.status(self, ticket: Ticket) -> Status {
  require @has(ticket)

  @dispatcher.tickets.status(ticket)
}

internal fn Scheduler.requests_after(self, ticket: Ticket) -> Int {
  @dispatcher.tickets.count_after(ticket)
}

// Begins to fetch what finishing the operation in this slot will need.
internal fn Scheduler.prefetch(self, slot: u32) {
  @dispatcher.tickets.prefetch_around(slot)
  if slot >= @paths.step_count() { return }
  for chains in @paths.chains_of(slot) { @dispatcher.ledger.counters.prefetch(chains.on_finish) }
}

internal fn Scheduler.has_waiters(self) -> Bool { @dispatcher.tickets.has_waiting() }

internal fn Scheduler.waiting_tickets(self) -> List<Ticket> { @dispatcher.tickets.all_waiting() }

internal fn Scheduler.running_tickets(self) -> List<Ticket> { @dispatcher.tickets.all_running() }

// Returns the operations that are in line, oldest first.
pub fn Scheduler.waiters(self) -> List<Waiter> {
  @waiting_tickets().map(ticket => {
    Waiter { step: @paths.step_at(ticket.step), number: ticket.number }
  })
}

// Returns the starts and finishes since the last call, in order, or none if it isn't recording.
pub fn Scheduler.take_record(edit self) -> List<Event>? {
  claim @dispatcher.ledger.has_handed_over(result, @paths, old @dispatcher.ledger)
  claim identical(@dispatcher.tickets, old @dispatcher.tickets) and identical(@paths, old @paths)

  @dispatcher.take_record(@paths)
}

// Returns what keeps a step from starting now, which is nothing if it's allowed. Each path that
// holds it gives one clause, the innermost that's in the way.
pub fn Scheduler.holds(self, step: Step) -> List<Hold> {
  require @paths.has(step)
  claim result.is_empty() == @allows(step.index)

  proof ledger.blocks_just_what_is_not_allowed(@dispatcher.ledger, @paths, step.index)
  counters = @dispatcher.ledger.counters
  @paths.chains_of(step.index).filter_map(chains => {
    @paths.explain(try counters.blocker_in(@paths.links, step.index, chains), counters)
  })
}

// Returns how far each batch clause has got, in the order that they begin in the text.
pub fn Scheduler.progress(self) -> List<Progress> { @paths.progress(@dispatcher.ledger.counters) }

// Starts an operation if every path allows it, and otherwise puts it in line. `status` says which.
pub fn Scheduler.request(edit self, step: Step) -> Ticket {
  require @paths.has(step)
  claim @status(result) == if (old self).allows(step.index) { :running } else { :waiting }
  claim if @status(result) == :waiting {
    @has_same_permissions_as(old self)
  } else {
    @dispatcher.ledger.has_added(dispatcher.start_of(result), old @dispatcher.ledger)
  }

  claim @dispatcher.tickets.has_issued(result, step.index, old @dispatcher.tickets)
    and identical(@paths, old @paths)

  // A newcomer's place is behind all that are waiting.
  claim every other: Ticket {
    if (old @dispatcher.tickets).is_waiting(other) { other.number < result.number }
  }

  proof tickets.numbers_are_distinct(@dispatcher.tickets)
  @dispatcher.request(@paths, step.index)
}

// Takes an operation out of line. Returns false, and changes nothing, if it isn't waiting.
pub fn Scheduler.withdraw(edit self, ticket: Ticket) -> Bool {
  require @has(ticket)
  claim result == ((old self).status(ticket) == :waiting)
  claim if result { @status(ticket) == :ended } else { identical(self, old self) }
  claim @has_same_permissions_as(old self)
  claim @dispatcher.tickets.has_changed_only(ticket, old @dispatcher.tickets)
    and identical(@paths, old @paths)

  if @status(ticket) != :waiting { return false }
  @dispatcher.withdraw(@paths, ticket)
  true
}

// Finishes a running operation, and starts the waiting ones that this allows. Returns those, in the
// order that they started.
pub fn Scheduler.finish(edit self, ticket: Ticket) -> List<Ticket> fails NotRunning {
  require @has(ticket)
  claim fails == ((old self).status(ticket) != :running)
  claim if fails { identical(self, old self) } else { @has_finished(ticket, result, old self) }

  status = @status(ticket)
  if status != :running { fail NotRunning { status } }
  @finish_running(ticket).into_list()
}

// Like `finish`, but it allocates no list for one or two that start.
internal inline fn Scheduler.finish_running(edit self, ticket: Ticket) -> Few<Ticket> {
  proved require @has(ticket) and @status(ticket) == :running
  claim @has_finished(ticket, result.items(), old self)

  @dispatcher.finish(@paths, ticket)
}

// Whether every path would still hold if this step started next.
spec fn Scheduler.allows(self, step: u32) -> Bool {
  ledger.allows(@paths, @dispatcher.ledger.history, step)
}

internal spec fn Scheduler.is_running(self, ticket: Ticket) -> Bool {
  @dispatcher.tickets.status_of(ticket) == :running
}

internal spec fn Scheduler.has_same_permissions_as(self, earlier: Scheduler) -> Bool {
  @dispatcher.ledger.has_same_permissions_as(earlier.dispatcher.ledger)
}

spec fn Scheduler.has_finished(
  self,
  ticket: Ticket,
  started: [Ticket],
  earlier: Scheduler,
) -> Bool {
  identical(@paths, earlier.paths)
    and @dispatcher.has_finished(@paths, ticket, started, earlier.dispatcher)
}
