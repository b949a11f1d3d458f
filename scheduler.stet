// Decides which operations start, and when. It's a plain value that never waits, so a simulation
// can drive one from its own event loop.
//
// Between calls, no waiting operation is allowed to start. A start never frees another operation:
// a burst opens only if the rest of its chain would have let any of its members in. So a newcomer
// that's allowed can start at once, and only a finish has to look at the queues.
//
// Operations of one step are allowed or held together, so only the oldest of each is looked at. A
// step that has any waiting is *parked* at one counter that holds it, and is left alone until that
// counter is refilled. Only a counter that several steps share needs a list of who's parked there.

// Only a public module's method may make the id that tells one scheduler's tickets from another's.
pub module

import tasks
import ./clauses
import ./compiler
import ./counters { CounterId, chain_end }
import ./few { Few }
import ./ledger { Ledger }
import ./lots { Line, Lots, Parked }
import ./record
import ./tickets { Tickets }

pub type Paths = compiler.Paths
pub type Step = compiler.Step
pub type UnknownStep = compiler.UnknownStep
pub type Hold = clauses.Hold
pub type HoldReason = clauses.HoldReason
pub type Event = record.Event
pub type EventKind = record.EventKind
pub type Ticket = tickets.Ticket
pub type Status = tickets.Status

pub type Scheduler {
  pub readonly paths: Paths,
  ledger: Ledger,
  tickets: Tickets,
  lots: Lots,
  candidates: Line = Line.new(),  // empty between calls
}

// An operation that's in line.
pub data Waiter { step: Step, number: Int }

// The failure of finishing an operation that's still waiting, or has already ended.
pub data NotRunning { status: Status }

NotRunning is Shown {
  fn text(self) -> Text { "can't finish an operation whose status is {@status.name}" }
}

// With `is_recording`, it keeps each start and finish until `take_record` collects it.
pub fn Scheduler.new(take paths: Paths, is_recording: Bool = false) -> Scheduler uses tasks {
  Scheduler {
    ledger: Ledger.new(paths, is_recording),
    tickets: Tickets.new(paths.step_count()),
    lots: Lots.new(paths),
    paths,
  }
}

// Whether a ticket came from this scheduler. A copy of a scheduler counts as the same one.
pub fn Scheduler.has(self, ticket: Ticket) -> Bool { @tickets.has(ticket) }

pub fn Scheduler.status(self, ticket: Ticket) -> Status {
  require @has(ticket)

  @tickets.status(ticket)
}

internal fn Scheduler.requests_after(self, ticket: Ticket) -> Int { @tickets.count_after(ticket) }

// Begins to fetch what finishing the operation in this slot will need.
internal fn Scheduler.prefetch(self, slot: u32) {
  @tickets.prefetch_around(slot)
  if slot >= @paths.step_count() { return }
  for chains in @paths.chains_of(slot) { @ledger.counters.prefetch(chains.on_finish) }
}

// Returns the operations that are in line, oldest first.
pub fn Scheduler.waiters(self) -> List<Waiter> {
  @tickets.all_waiting().map(ticket => {
    Waiter { step: @paths.step_at(ticket.step), number: ticket.number }
  })
}

// Returns the starts and finishes since the last call, in order, or none if it isn't recording.
pub fn Scheduler.take_record(edit self) -> List<Event>? { @ledger.take_record(@paths) }

// Returns what keeps a step from starting now, which is nothing if it's allowed. Each path that
// holds it gives one clause, the innermost that's in the way.
pub fn Scheduler.holds(self, step: Step) -> List<Hold> {
  require @paths.has(step)

  @paths.chains_of(step.index).filter_map(chains => {
    @paths.explain(try @ledger.counters.blocker_in(@paths.links, chains))
  })
}

// Starts an operation if every path allows it, and otherwise puts it in line. `status` says which.
pub fn Scheduler.request(edit self, step: Step) -> Ticket {
  require @paths.has(step)
  claim @status(result) == if (old self).allows(step) { :running } else { :waiting }
  claim if @status(result) == :waiting { @has_same_permissions_as(old self) }

  blocker = @ledger.start(@paths, step.index, @tickets.next_number)
    else return @tickets.add_running(step.index)

  ticket = @tickets.add_waiting(step.index)
  if @tickets.oldest_waiting(step.index) == ticket { @park(ticket, blocker) }
  ticket
}

// Takes an operation out of line. Returns false, and changes nothing, if it isn't waiting.
pub fn Scheduler.withdraw(edit self, ticket: Ticket) -> Bool {
  require @has(ticket)
  claim result == ((old self).status(ticket) == :waiting)
  claim if result { @status(ticket) == :ended } else { identical(self, old self) }
  claim @has_same_permissions_as(old self)

  if @status(ticket) != :waiting { return false }
  @tickets.end(ticket)
  true
}

// Finishes a running operation, and starts the waiting ones that this allows. Returns those, in the
// order that they started.
pub fn Scheduler.finish(edit self, ticket: Ticket) -> List<Ticket> fails NotRunning {
  require @has(ticket)
  claim fails == ((old self).status(ticket) != :running)
  claim if fails { identical(self, old self) }

  status = @status(ticket)
  if status != :running { fail NotRunning { status } }

  var started = List<Ticket>()
  @finish_running(ticket, next => started.push(next))
  started
}

// Like `finish`, but passes each operation that starts to `on_start`.
internal inline fn Scheduler.finish_running(edit self, ticket: Ticket, on_start: fn(Ticket)) {
  @tickets.end(ticket)
  refilled = @ledger.finish(@paths, ticket.step, ticket.number)
  if refilled.has_over_two() or not @is_lone(refilled.first) or not @is_lone(refilled.second) {
    return @start_allowed(refilled, on_start)
  }

  // A finish in a sequence may free the stage before it and the one after. If each is a lone
  // operation, they can be put in order without a heap.
  var (older, newer) = in_order(@lone_at(refilled.first), @lone_at(refilled.second))
  while older is some(next) {
    if @start_or_park(next) { on_start(next) }
    older = newer.take()
  }
}

// Whether a refill can free only the operation in one step's home slot.
inline fn Scheduler.is_lone(self, refilled: CounterId?) -> Bool {
  id = refilled else return true
  @paths.links[id].role is :sole(step) and not @tickets.has_queue(step)
}

inline fn Scheduler.lone_at(self, refilled: CounterId?) -> Ticket? {
  :sole(step) = @paths.links[try refilled].role else return none
  @tickets.waiting_at_home(step)
}

// Puts the older first, and leaves out a repeat.
inline fn in_order(a: Ticket?, b: Ticket?) -> (Ticket?, Ticket?) {
  first = a else return (b, none)
  second = b else return (a, none)
  if first.number < second.number {
    (a, b)
  } else if first.number > second.number {
    (b, a)
  } else {
    (a, none)
  }
}

// Starts the oldest operation that's allowed, over and over, until none is. The only ones that can
// be are those at the refilled counters.
fn Scheduler.start_allowed(edit self, refilled: Few<CounterId>, on_start: fn(Ticket)) {
  for at in 0..refilled.size() {
    id = refilled.at(at)
    if @paths.links[id].role is :sole(step) { @add_candidate(step) } else { @unpark(id) }
  }

  while @candidates.pop() is some(candidate) {
    if @try_candidate(candidate) is some(ticket) { on_start(ticket) }
    if candidate.at != chain_end { @unpark(candidate.at) }
  }
}

fn Scheduler.add_candidate(edit self, step: u32) {
  if @tickets.oldest_waiting(step) is some(oldest) {
    @candidates.push(Parked { number: oldest.number, step, at: chain_end })
  }
}

// Makes candidates of the steps in a shared counter's lot. Once nothing is left for them, they
// await the next refill.
fn Scheduler.unpark(edit self, id: CounterId) {
  if @lots.is_empty_at(@paths, id) { return }
  if @ledger.counters.is_zero(id) { return @ledger.await_refill(@paths, id) }
  @lots.release(@paths, id, edit @candidates)
}

// Starts the step's oldest operation if it's that one's turn and it's allowed. The step stays a
// candidate until it's held again, or has nothing waiting.
fn Scheduler.try_candidate(edit self, candidate: Parked) -> Ticket? {
  oldest = try @tickets.oldest_waiting(candidate.step)
  if oldest.number != candidate.number {
    @candidates.push(Parked { ..candidate, number: oldest.number })
    return none
  }

  if not @start_or_park(oldest) { return none }
  @add_candidate(candidate.step)
  oldest
}

// Returns whether it started.
inline fn Scheduler.start_or_park(edit self, oldest: Ticket) -> Bool {
  if @ledger.start(@paths, oldest.step, oldest.number) is some(blocker) {
    @park(oldest, blocker)
    return false
  }

  @tickets.start(oldest)
  true
}

inline fn Scheduler.park(edit self, oldest: Ticket, at: CounterId) {
  @ledger.await_refill(@paths, at)
  if @paths.links[at].role is :shared(_) {
    @lots.join(@paths, Parked { number: oldest.number, step: oldest.step, at })
  }
}

// Whether every path would still hold if this step started next.
spec fn Scheduler.allows(self, step: Step) -> Bool {
  ledger.allows(@paths, @ledger.history, step.index)
}

// Whether no permission has been taken or given, and nothing has been recorded.
spec fn Scheduler.has_same_permissions_as(self, earlier: Scheduler) -> Bool {
  @ledger.counters.counts() == earlier.ledger.counters.counts()
    and @ledger.has_same_entries_as(earlier.ledger)
}
