// Decides which operations start, and when. It's a plain value that never waits, so a simulation
// can drive one from its own event loop.
//
// Between calls, no waiting operation is allowed to start. A start never frees another operation:
// a burst opens only if the rest of its chain would have let any of its members in. So a newcomer
// that's allowed can start at once, and only a finish has to look at the queues.
//
// Operations of one step are allowed or held together, so only the oldest of each is looked at. A
// step that has any waiting is *parked* at one counter that holds it, and is left alone until that
// counter is refilled.

import ./clauses { Hold }
import ./compiler { Paths, Step }
import ./counters { Counter, CounterId }
import ./tickets { Status, Ticket, Tickets }

pub type Scheduler {
  pub readonly paths: Paths,
  counters: List<Counter>,
  tickets: Tickets,
  record: List<Event>?,
  lots: List<Lot>,                    // for each counter
  is_parked: List<Bool>,              // for each step
  candidates: Heap<Parked> = Heap(),  // empty between calls
  refilled: List<CounterId> = [],     // empty between calls
}

// The steps that are parked at one counter. If a burst takes from that counter, then one step can
// let others in without leaving them anything, so a refill has to look at all of them.
type Lot { steps: Heap<Parked> = Heap(), feeds_burst: Bool = false }

// `number` is that of the step's oldest waiting operation. If that one has been withdrawn, it's too
// low, and is corrected when the step is next looked at.
data Parked { number: Int, step: u32, at: CounterId }

fn is_older(a: Parked, b: Parked) -> Bool { a.number < b.number }

// One entry in the record. `number` is the operation's, so it pairs a start with its finish.
pub data Event { kind: EventKind, step: Step, number: Int }

pub type EventKind = started | finished

// An operation that's in line.
pub data Waiter { step: Step, number: Int }

// The failure of finishing an operation that's still waiting, or has already ended.
pub data NotRunning { status: Status }

NotRunning is Shown {
  fn text(self) -> Text { "can't finish an operation whose status is {@status.name}" }
}

// With `is_recording`, it keeps each start and finish until `take_record` collects it.
pub fn Scheduler.new(take paths: Paths, is_recording: Bool = false) -> Scheduler {
  Scheduler {
    counters: paths.initial_counters,
    tickets: Tickets.new(paths.steps.size),
    record: if is_recording { List<Event>() } else { none },
    lots: empty_lots(paths.initial_counters),
    is_parked: List.filled(paths.steps.size, false),
    paths,
  }
}

fn empty_lots(all: [Counter]) -> List<Lot> {
  var lots = List.filled_by(all.size, _ => Lot {})

  // A counter only links to earlier ones, so one pass carries the mark along each chain.
  for id, counter in reverse all {
    if counter.next_on_start is some(next) and (counter.is_burst or lots[id].feeds_burst) {
      lots[next].feeds_burst = true
    }
  }

  lots
}

pub fn Scheduler.status(self, ticket: Ticket) -> Status { @tickets.status(ticket) }

// Returns the operations that are in line, oldest first.
pub fn Scheduler.waiters(self) -> List<Waiter> {
  @tickets.all_waiting().map(ticket => {
    Waiter { step: @paths.step_at(ticket.step), number: ticket.number }
  })
}

// Returns the starts and finishes since the last call, in order, or none if it isn't recording.
pub fn Scheduler.take_record(edit self) -> List<Event>? {
  edit record = try @record
  replace(edit record, [])
}

// Returns what keeps a step from starting now, which is nothing if it's allowed. Each path that
// holds it gives one clause, the innermost that's in the way.
pub fn Scheduler.holds(self, step: Step) -> List<Hold> {
  require @paths.has(step)

  @paths.steps[step.index].chains.filter_map(chains => {
    @paths.explain(try counters.blocker_in(@counters, chains))
  })
}

// Starts an operation if every path allows it, and otherwise puts it in line. `status` says which.
pub fn Scheduler.request(edit self, step: Step) -> Ticket {
  require @paths.has(step)
  tested claim @status(result) == if (old self).allows(step) { :running } else { :waiting }
  tested claim if @status(result) == :waiting { @has_same_permissions_as(old self) }

  blocker = @take_permissions(step.index) else {
    started = @tickets.add_running(step.index)
    @note(:started, started)
    return started
  }

  ticket = @tickets.add_waiting(step.index)
  if not @is_parked[step.index] {
    @is_parked[step.index] = true
    @park(ticket, step.index, blocker)
  }

  ticket
}

// Takes an operation out of line. Returns false, and changes nothing, if it isn't waiting.
pub fn Scheduler.withdraw(edit self, ticket: Ticket) -> Bool {
  tested claim result == ((old self).status(ticket) == :waiting)
  tested claim if result { @status(ticket) == :ended } else { identical(self, old self) }
  tested claim @has_same_permissions_as(old self)

  if @status(ticket) != :waiting { return false }
  @tickets.end(ticket)
  true
}

// Finishes a running operation, and starts the waiting ones that this allows. Returns those, in the
// order that they started.
pub fn Scheduler.finish(edit self, ticket: Ticket) -> List<Ticket> fails NotRunning {
  tested claim fails == ((old self).status(ticket) != :running)
  tested claim if fails { identical(self, old self) }

  status = @status(ticket)
  if status != :running { fail NotRunning { status } }

  @tickets.end(ticket)
  @note(:finished, ticket)
  counters.give_permissions(edit @counters, @paths.steps[ticket.step].chains, id => {
    if not @lots[id].steps.is_empty() { @refilled.push(id) }
  })

  if @refilled.is_empty() { [] } else { @start_allowed() }
}

// Starts the oldest operation that's allowed, over and over, until none is.
fn Scheduler.start_allowed(edit self) -> List<Ticket> {
  while @refilled.pop() is some(id) { @unpark(id) }

  var started = List<Ticket>()
  while @candidates.pop(is_older) is some(candidate) {
    if @try_candidate(candidate) is some(ticket) { started.push(ticket) }
    if @counters[candidate.at].count > 0 { @unpark(candidate.at) }
  }

  started
}

// Makes a candidate of the oldest step that's parked at a counter. The others needn't be looked at
// unless it leaves something for them.
fn Scheduler.unpark(edit self, id: CounterId) {
  edit lot = @lots[id]
  while lot.steps.pop(is_older) is some(parked) {
    @candidates.push(parked, is_older)
    if not lot.feeds_burst { return }
  }
}

// Starts the step's oldest operation if it's that one's turn and it's allowed. The step stays a
// candidate until it's held again, or has nothing waiting.
fn Scheduler.try_candidate(edit self, candidate: Parked) -> Ticket? {
  oldest = @tickets.oldest_waiting(candidate.step) else {
    @is_parked[candidate.step] = false
    return none
  }

  if oldest.number != candidate.number {
    @candidates.push(Parked { ..candidate, number: oldest.number }, is_older)
    return none
  }

  if @take_permissions(candidate.step) is some(blocker) {
    @park(oldest, candidate.step, blocker)
    return none
  }

  @tickets.start(oldest)
  @note(:started, oldest)
  @candidates.push(candidate, is_older)
  oldest
}

fn Scheduler.take_permissions(edit self, step: u32) -> CounterId? {
  counters.take_permissions(edit @counters, @paths.steps[step].chains)
}

fn Scheduler.note(edit self, kind: EventKind, ticket: Ticket) {
  if edit @record is some(record) {
    record.push(Event { kind, step: @paths.step_at(ticket.step), number: ticket.number })
  }
}

fn Scheduler.park(edit self, oldest: Ticket, step: u32, at: CounterId) {
  @lots[at].steps.push(Parked { number: oldest.number, step, at }, is_older)
}

// Whether no path has a counter in the step's way.
spec fn Scheduler.allows(self, step: Step) -> Bool {
  every chains in @paths.steps[step.index].chains { counters.blocker_in(@counters, chains) is none }
}

// Whether no permission has been taken or given, and nothing has been recorded.
spec fn Scheduler.has_same_permissions_as(self, earlier: Scheduler) -> Bool {
  identical(@counters, earlier.counters) and identical(@record, earlier.record)
}
