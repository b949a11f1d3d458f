// Decides which operations start, and when.
//
// Between calls, no waiting operation is allowed to start. A start never frees another operation:
// a burst or a batch opens only if the rest of its chain would have let any of its members in. So a
// newcomer that's allowed can start at once, and only a finish has to look at the queues.
//
// Operations of one step are allowed or held together, so only the oldest of each is looked at. A
// step that has any waiting is *parked* at one counter that holds it, and is left alone until that
// counter is refilled. Only a counter that several steps share needs a list of who's parked there.

part proofs/dispatcher

import tasks
import ./compiler { Paths }
import ./counters { CounterId, chain_end }
import ./few { Few }
import ./ledger { Ledger, allows, is_direct }
import ./lots { Lots, Parked, StepHeap }
import ./record { Entry, Event }
import ./tickets { Ticket, Tickets }

internal type Dispatcher {
  internal readonly ledger: Ledger,
  internal readonly tickets: Tickets,
  lots: Lots,
  candidates: StepHeap = StepHeap.new(),  // empty between calls
}

internal fn Dispatcher.new(paths: Paths, is_recording: Bool) -> Dispatcher uses tasks {
  claim result.is_settled(paths) and result.ledger.is_recording() == is_recording
  claim result.ledger.history.size == 0 and result.ledger.taken.size == 0
  claim every ticket: Ticket { result.tickets.status_of(ticket) == :ended }

  Dispatcher {
    ledger: Ledger.new(paths, is_recording),
    tickets: Tickets.new(paths.step_count()),
    lots: Lots.new(paths),
  }
}

internal fn Dispatcher.take_record(edit self, paths: Paths) -> List<Event>? {
  proved require @is_settled(paths)
  claim @is_settled(paths) and identical(@tickets, old @tickets)
  claim @ledger.has_handed_over(result, paths, old @ledger)

  @ledger.take_record(paths)
}

// Starts an operation if every path allows it, and otherwise puts it in line.
internal inline fn Dispatcher.request(edit self, paths: Paths, step: u32) -> Ticket {
  proved require @is_settled(paths)
  claim @is_settled(paths) and @tickets.has_issued(result, step, old @tickets)
  claim if allows(paths, old @ledger.history, step) {
    @tickets.status_of(result) == :running and @ledger.has_added(start_of(result), old @ledger)
  } else {
    @tickets.is_waiting(result) and @ledger.has_same_permissions_as(old @ledger)
  }

  blocker = @ledger.start(paths, step, @tickets.next_number) else return @tickets.add_running(step)

  ticket = @tickets.add_waiting(step)
  if @tickets.oldest_waiting(step) == ticket { @park(paths, ticket, blocker) }
  ticket
}

internal inline fn Dispatcher.withdraw(edit self, paths: Paths, ticket: Ticket) {
  proved require @is_settled(paths) and @tickets.is_waiting(ticket)
  claim @is_settled(paths) and identical(@ledger, old @ledger)
  claim @tickets.status_of(ticket) == :ended and @tickets.has_changed_only(ticket, old @tickets)

  @tickets.end(ticket)
}

// Finishes a running operation, and starts the waiting ones that this allows. Returns those, in the
// order that they started.
internal inline fn Dispatcher.finish(edit self, paths: Paths, ticket: Ticket) -> Few<Ticket> {
  proved require @is_settled(paths) and @tickets.status_of(ticket) == :running
  claim @is_settled(paths) and @has_finished(paths, ticket, result.items(), old self)

  @tickets.end(ticket)
  refilled = @ledger.finish(paths, ticket.step, ticket.number)
  if refilled.first is none { return Few<Ticket>.new() }
  if refilled.has_over_two()
      or not @is_lone(paths, refilled.first)
      or not @is_lone(paths, refilled.second) {
    @add_candidates(paths, refilled)
    return @start_allowed(paths)
  }

  // A finish in a sequence may free the stage before it and the one after. If each is a lone
  // operation, they can be put in order without a heap.
  (older, newer) = in_order(@lone_at(paths, refilled.first), @lone_at(paths, refilled.second))
  @start_lone(paths, older, newer)
}

// Whether a refill can free only the operation in one step's home slot.
inline fn Dispatcher.is_lone(self, paths: Paths, refilled: CounterId?) -> Bool {
  proved require @is_sound(paths)

  id = refilled else return true
  paths.links[id].role is :sole(step) and not @tickets.has_queue(step)
}

inline fn Dispatcher.lone_at(self, paths: Paths, refilled: CounterId?) -> Ticket? {
  :sole(step) = paths.links[try refilled].role else return none
  @tickets.waiting_at_home(step)
}

// Puts the older first, and leaves out a repeat.
inline fn in_order(a: Ticket?, b: Ticket?) -> (Ticket?, Ticket?) {
  first = a else return (b, none)
  second = b else return (a, none)
  if first.number < second.number {
    (a, b)
  } else if first.number > second.number {
    (b, a)
  } else {
    (a, none)
  }
}

// Tries the only two operations that may be allowed.
inline fn Dispatcher.start_lone(
  edit self,
  paths: Paths,
  older: Ticket?,
  newer: Ticket?,
) -> Few<Ticket> {
  proved require @is_settled_but_for(paths, older, newer)
  claim @is_settled(paths) and @has_served(paths, result.items(), old self)

  var started = Few<Ticket>.new(), first = older, second = copy newer
  while first is some(next) {
    invariant @is_settled_but_for(paths, first, second)
      and @has_served(paths, started.items(), old self)

    spec before = self
    if @start_or_park(paths, next) {
      proof serves_one_more(paths, old self, before, self, started.items(), next)
      started.push(next)
    }

    first = second.take()
  }

  started
}

// Only the steps at the refilled counters can have become free to start.
inline fn Dispatcher.add_candidates(edit self, paths: Paths, refilled: Few<CounterId>) {
  proved require @is_tended_but_at(paths, refilled.items())
  claim @is_tended(paths) and @has_only_moved_steps(old self)

  for at in 0..refilled.size() {
    invariant @is_tended_but_at(paths, refilled.items()[at..]) and @has_only_moved_steps(old self)

    id = refilled.at(at)
    if paths.links[id].role is :sole(step) {
      @add_candidate(paths, step)
    } else {
      @unpark(paths, id)
    }
  }
}

// Starts the oldest operation that's allowed, over and over, until none is.
fn Dispatcher.start_allowed(edit self, paths: Paths) -> Few<Ticket> {
  proved require @is_tended(paths)
  claim @is_settled(paths) and @has_served(paths, result.items(), old self)

  var started = Few<Ticket>.new()
  while @candidates.pop() is some(candidate) {
    invariant @is_tended(paths) and @has_served(paths, started.items(), old self)

    spec before = self
    if @try_candidate(paths, candidate) is some(ticket) {
      proof serves_one_more(paths, old self, before, self, started.items(), ticket)
      started.push(ticket)
    }

    if candidate.at != chain_end { @unpark(paths, candidate.at) }
  }

  started
}

fn Dispatcher.add_candidate(edit self, paths: Paths, step: u32) {
  proved require @is_sound(paths) and step < paths.step_count()
  claim @is_sound(paths) and @has_only_moved_steps(old self) and @overlooks_no_more(paths, old self)
  claim every ticket: Ticket {
    if @tickets.is_waiting(ticket) and ticket.step == step { @is_watched(paths, step) }
  }

  if @tickets.oldest_waiting(step) is some(oldest) {
    @candidates.push(Parked { number: oldest.number, step, at: chain_end })
  }
}

// Makes candidates of the steps in a shared counter's lot. Once nothing is left for them, they
// await the next refill.
fn Dispatcher.unpark(edit self, paths: Paths, id: CounterId) {
  proved require @is_sound(paths)
  claim @is_sound(paths) and @has_only_moved_steps(old self) and @overlooks_no_more(paths, old self)
  claim every parked: Parked {
    if parked.at == id { not @is_neglected(paths, parked) }
  }

  if @lots.is_empty_at(paths, id) { return }
  if @ledger.counters.is_zero(id) { return @ledger.await_refill(paths, id) }
  @lots.release(paths, id, edit @candidates)
}

// Starts the step's oldest operation if it's that one's turn and it's allowed. The step stays a
// candidate until it's held again, or has nothing waiting.
fn Dispatcher.try_candidate(edit self, paths: Paths, candidate: Parked) -> Ticket? {
  proved require @is_turn_of(paths, candidate)
  claim @is_tended_but_at(paths, [candidate.at]) and @watches_all(paths)
  claim if result is some(ticket) {
    @has_started(paths, ticket, old self)
  } else {
    @has_only_moved_steps(old self)
  }

  oldest = try @tickets.oldest_waiting(candidate.step)
  if oldest.number != candidate.number {
    @candidates.push(Parked { ..candidate, number: oldest.number })
    return none
  }

  if not @start_or_park(paths, oldest) { return none }
  @add_candidate(paths, candidate.step)
  oldest
}

// Returns whether it started.
inline fn Dispatcher.start_or_park(edit self, paths: Paths, oldest: Ticket) -> Bool {
  proved require @is_sound(paths) and @is_oldest_of_step(oldest)
  proved require every parked: Parked {
    if @is_neglected(paths, parked) { is_direct(paths.links, parked.at) }
  }

  proved require every other: Ticket {
    if @tickets.is_waiting(other) and other.number < oldest.number { @is_held(paths, other.step) }
  }

  claim @is_sound(paths)
    and @overlooks_no_more(paths, old self)
    and identical(@candidates, old @candidates)
  claim if result {
    @has_started(paths, oldest, old self)
  } else {
    @has_only_moved_steps(old self) and @is_watched(paths, oldest.step)
  }

  proof held_steps_are_not_allowed(self, paths)
  if @ledger.start(paths, oldest.step, oldest.number) is some(blocker) {
    @park(paths, oldest, blocker)
    return false
  }

  @tickets.start(oldest)
  true
}

inline fn Dispatcher.park(edit self, paths: Paths, oldest: Ticket, at: CounterId) {
  proved require @is_sound(paths) and @is_oldest_of_step(oldest)
  proved require @ledger.meets(paths, oldest.step, at) and @ledger.is_spent(paths, at)
  claim @is_sound(paths)
    and @overlooks_no_more(paths, old self)
    and identical(@candidates, old @candidates)
  claim @has_only_moved_steps(old self) and @is_watched(paths, oldest.step)

  proof tickets.numbers_are_distinct(@tickets)
  @ledger.await_refill(paths, at)
  if paths.links[at].role is :shared(_) {
    @lots.join(paths, Parked { number: oldest.number, step: oldest.step, at })
  }
}

// Whether a running operation has finished, and just those in `started` have then had their turns.
internal spec fn Dispatcher.has_finished(
  self,
  paths: Paths,
  ticket: Ticket,
  started: [Ticket],
  earlier: Dispatcher,
) -> Bool {
  history =
    earlier.ledger.history + [Entry { kind: :finished, step: ticket.step, number: ticket.number }]
  @ledger.history == history + starts_of(started)
    and are_in_turn(paths, earlier.tickets, history, started)
    and @ledger.records_like(earlier.ledger)
    and @tickets.is_issuer_like(earlier.tickets)
    and every other: Ticket {
      @tickets.status_of(other)
        == if other == ticket {
          :ended
        } else if started.has(other) {
          :running
        } else {
          earlier.tickets.status_of(other)
        }
    }
}

// Whether each of these, when it started, was the oldest waiting operation that the paths allowed.
internal spec fn are_in_turn(
  paths: Paths,
  tickets: Tickets,
  history: [Entry],
  started: [Ticket],
) -> Bool {
  opaque
  every at, next in started {
    is_next(paths, tickets, history + starts_of(started[..at]), started[..at], next)
  }
}

// Whether this is the oldest operation that's allowed after a history, of those not yet `served`.
spec fn is_next(
  paths: Paths,
  tickets: Tickets,
  history: [Entry],
  served: [Ticket],
  next: Ticket,
) -> Bool {
  tickets.is_waiting(next)
    and not served.has(next)
    and allows(paths, history, next.step)
    and every other: Ticket {
      if tickets.is_waiting(other) and not served.has(other) and other.number < next.number {
        not allows(paths, history, other.step)
      }
    }
}

internal spec fn start_of(ticket: Ticket) -> Entry {
  Entry { kind: :started, step: ticket.step, number: ticket.number }
}

spec fn starts_of(started: [Ticket]) -> [Entry] { started.map(ticket => start_of(ticket)) }
