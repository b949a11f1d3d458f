// The operations that are waiting or running, with a queue of the waiting ones for each step.
// Every change takes constant time, and the slots of ended operations are used again.
//
// A step often has one operation at a time, so each step has a *home* slot, whose position is the
// step's own. An operation there is in no list, and each change to it writes one word. A step's
// other operations get *spare* slots, and are linked into its queue while they wait. One that waits
// at home is older than all of those.

part proofs/tickets

import tasks

// Nothing waits on this. It's a Notify because no two of those are equal.
type Owner = tasks.Notify

// Stands for one operation: one call of a step, from its request to its end. It works only with the
// scheduler that it came from.
pub type Ticket {
  // Operations are numbered from 0 as they arrive, so the lowest number is the oldest.
  pub readonly number: Int,
  internal step: u32,
  internal slot: u32,
  owner: Owner,
} where 0 <= number < Int.max_value()

pub Ticket is Equal

// An operation has `ended` once it has finished or been withdrawn.
pub type Status = waiting | running | ended

// A slot holds this, or a running operation's number, or the complement of a waiting one's.
const vacant = Int.min_value()

// The step that has a spare slot, and while it waits, the slots on either side in its queue.
data Spare { step: u32, older: u32? = none, newer: u32? = none }

data Queue { oldest: u32? = none, newest: u32? = none }

internal type Tickets {
  owner: Owner,
  slots: List<Int>,
  queues: List<Queue>,       // for each step
  spares: List<Spare> = [],  // for each spare slot
  free_spares: List<u32> = [],
  internal readonly next_number: Int = 0,
}

internal fn Tickets.new(step_count: Size) -> Tickets uses tasks {
  claim result.is_valid() and result.step_count() == step_count
  claim every ticket: Ticket { result.status_of(ticket) == :ended }

  Tickets {
    owner: Owner.new(),
    slots: List.filled(step_count, vacant),
    queues: List.filled(step_count, Queue {}),
  }
}

// Whether a ticket was issued here. Another's number and slot may stand for someone else.
internal fn Tickets.has(self, ticket: Ticket) -> Bool {
  ticket.owner == @owner and ticket.step < @queues.size
}

internal fn Tickets.status(self, ticket: Ticket) -> Status {
  claim if @has(ticket) and @is_valid() { result == @status_of(ticket) }

  // A copy of these tickets has the same owner, and may have gone on to use its spares differently.
  if ticket.slot != ticket.step and @spares.get(@spare_index(ticket.slot))?.step != ticket.step {
    return :ended
  }

  held = @slots[ticket.slot]
  if held == ticket.number { :running } else if held == ~ticket.number { :waiting } else { :ended }
}

// How many tickets have been issued since this one.
internal fn Tickets.count_after(self, ticket: Ticket) -> Int { @next_number - 1 - ticket.number }

// A step's neighbors in its paths tend to have the slots beside its own.
internal fn Tickets.prefetch_around(self, slot: Int) {
  @slots.prefetch(max(slot - 2, 0))
  @slots.prefetch(slot + 2)
}

// Whether the step has operations waiting in spare slots.
internal fn Tickets.has_queue(self, step: u32) -> Bool {
  proved require @is_valid() and step < @step_count()
  claim result == any ticket: Ticket {
    @is_waiting(ticket) and ticket.step == step and ticket.slot != step
  }

  prove if @queues[step].oldest is some(slot) { @is_waiting(@waiting_in(step, slot)) }
  @queues[step].oldest is not none
}

internal fn Tickets.waiting_at_home(self, step: u32) -> Ticket? {
  claim if result is some(ticket) and step < @step_count() {
    @is_waiting(ticket) and ticket.step == step and ticket.slot == step
  }

  claim every ticket: Ticket {
    if @is_waiting(ticket) and ticket.step == step and ticket.slot == step { result == ticket }
  }

  held = @slots[step]
  if vacant < held < 0 { Ticket { number: ~held, step, slot: step, owner: @owner } } else { none }
}

internal fn Tickets.oldest_waiting(self, step: u32) -> Ticket? {
  proved require @is_valid() and step < @step_count()
  claim if result is some(oldest) { @is_waiting(oldest) and oldest.step == step }
  claim every other: Ticket {
    if @is_waiting(other) and other.step == step {
      result is some(oldest) and oldest.number <= other.number
    }
  }

  @waiting_at_home(step) else @waiting_in(step, try @queues[step].oldest)
}

fn Tickets.waiting_in(self, step: u32, slot: u32) -> Ticket {
  Ticket { number: ~@slots[slot], step, slot, owner: @owner }
}

internal fn Tickets.has_waiting(self) -> Bool {
  for step, queue in @queues {
    if queue.oldest is not none or @waiting_at_home(u32(step)) is not none { return true }
  }

  false
}

// Returns every waiting operation, oldest first.
internal fn Tickets.all_waiting(self) -> List<Ticket> {
  var waiting = List<Ticket>()
  for step, queue in @queues {
    if @waiting_at_home(u32(step)) is some(ticket) { waiting.push(ticket) }
    var next = queue.oldest
    while next is some(slot) {
      waiting.push(@waiting_in(u32(step), slot))
      next = @spares[@spare_index(slot)].newer
    }
  }

  waiting.sort_by_int(ticket => ticket.number)
  waiting
}

internal fn Tickets.all_running(self) -> List<Ticket> {
  var running = List<Ticket>()
  for at, number in @slots {
    if number < 0 { continue }
    slot = u32(at)
    step = if slot < @queues.size { slot } else { @spares[@spare_index(slot)].step }
    running.push(Ticket { number, step, slot, owner: @owner })
  }

  running
}

internal inline fn Tickets.add_running(edit self, step: u32) -> Ticket {
  proved require @is_valid() and step < @step_count()
  claim @is_valid() and @has_issued(result, step, old self) and @status_of(result) == :running

  slot = if @slots[step] == vacant { step } else { @take_spare(Spare { step }) }
  ticket = @issue(step, slot)
  @slots[slot] = ticket.number
  ticket
}

// Adds an operation behind the others that wait for its step.
internal inline fn Tickets.add_waiting(edit self, step: u32) -> Ticket {
  proved require @is_valid() and step < @step_count()
  claim @is_valid() and @has_issued(result, step, old self) and @status_of(result) == :waiting

  slot = if @slots[step] == vacant and not @has_queue(step) { step } else { @link_spare(step) }
  ticket = @issue(step, slot)
  @slots[slot] = ~ticket.number
  ticket
}

// Takes a waiting operation out of line, and marks it as running.
internal inline fn Tickets.start(edit self, ticket: Ticket) {
  proved require @is_valid() and @is_waiting(ticket)
  claim @is_valid() and @has_changed_only(ticket, old self) and @status_of(ticket) == :running
  claim @next_number == old @next_number

  if ticket.slot != ticket.step { @unlink(ticket) }
  @slots[ticket.slot] = ticket.number
}

internal inline fn Tickets.end(edit self, ticket: Ticket) {
  proved require @is_valid() and @status_of(ticket) != :ended
  claim @is_valid() and @has_changed_only(ticket, old self) and @status_of(ticket) == :ended
  claim @next_number == old @next_number

  if ticket.slot != ticket.step { @give_back_spare(ticket) }
  @slots[ticket.slot] = vacant
}

fn Tickets.issue(edit self, step: u32, slot: u32) -> Ticket {
  number = @next_number
  @next_number += 1
  Ticket { number, step, slot, owner: @owner }
}

fn Tickets.spare_index(self, slot: u32) -> Int { slot - @queues.size }

fn Tickets.take_spare(edit self, spare: Spare) -> u32 {
  if @free_spares.pop() is some(slot) {
    @spares[@spare_index(slot)] = spare
    return slot
  }

  @slots.push(vacant)
  @spares.push(spare)
  u32(@slots.size - 1)
}

fn Tickets.give_back_spare(edit self, ticket: Ticket) {
  if @status(ticket) == :waiting { @unlink(ticket) }
  @free_spares.push(ticket.slot)
}

// Returns a spare slot at the back of a step's queue.
fn Tickets.link_spare(edit self, step: u32) -> u32 {
  older = @queues[step].newest
  slot = @take_spare(Spare { step, older })
  @set_newer(step, older, slot)
  @queues[step].newest = slot
  slot
}

fn Tickets.unlink(edit self, ticket: Ticket) {
  Spare { older, newer, .. } = @spares[@spare_index(ticket.slot)]
  @set_newer(ticket.step, older, newer)
  if newer is some(slot) {
    @spares[@spare_index(slot)].older = older
  } else {
    @queues[ticket.step].newest = older
  }
}

// Puts `newer` right behind `older` in a step's queue, or at its front if `older` is none.
fn Tickets.set_newer(edit self, step: u32, older: u32?, newer: u32?) {
  if older is some(slot) {
    @spares[@spare_index(slot)].newer = newer
  } else {
    @queues[step].oldest = newer
  }
}

internal spec fn Tickets.step_count(self) -> Int { @queues.size }

// Like `status`, for any ticket at all. Another scheduler's counts as ended.
internal spec fn Tickets.status_of(self, ticket: Ticket) -> Status {
  opaque

  claim if result != :ended { @has(ticket) }

  if ticket.owner != @owner or not @is_slot_of(ticket.slot, ticket.step) { return :ended }
  held = @slots[ticket.slot]
  if held == ticket.number {
    :running
  } else if held == -1 - ticket.number {
    :waiting
  } else {
    :ended
  }
}

internal spec fn Tickets.is_waiting(self, ticket: Ticket) -> Bool { @status_of(ticket) == :waiting }

internal spec fn Tickets.is_issuer_like(self, earlier: Tickets) -> Bool {
  @owner == earlier.owner and @step_count() == earlier.step_count()
}

internal spec fn Tickets.has_changed_only(self, ticket: Ticket, earlier: Tickets) -> Bool {
  @is_issuer_like(earlier) and every other: Ticket {
    other == ticket or @status_of(other) == earlier.status_of(other)
  }
}

// Whether this ticket is new, and is the only change.
internal spec fn Tickets.has_issued(self, ticket: Ticket, step: u32, earlier: Tickets) -> Bool {
  ticket.step == step
    and ticket.number == earlier.next_number
    and @next_number == ticket.number + 1
    and earlier.status_of(ticket) == :ended
    and @has_changed_only(ticket, earlier)
}

// A number stands for one operation, and a newcomer's is higher than any that's in use.
internal proof fn numbers_are_distinct(tickets: Tickets) {
  require tickets.is_valid()
  claim every ticket: Ticket {
    if tickets.status_of(ticket) != :ended {
      ticket.number < tickets.next_number and ticket.step < tickets.step_count()
    }
  }

  claim every a: Ticket {
    every b: Ticket {
      if tickets.is_waiting(a) and tickets.is_waiting(b) and a.number == b.number { a == b }
    }
  }
}
