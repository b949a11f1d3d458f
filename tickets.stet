// The operations that are waiting or running, with a queue of the waiting ones for each step.
// Every change takes constant time, and the slots of ended operations are used again.
//
// A step often has one operation at a time, so each step has a *home* slot, whose position is the
// step's own. An operation there is in no list, and each change to it writes one word. A step's
// other operations get *spare* slots, and are linked into its queue while they wait. One that waits
// at home is older than all of those.

// Stands for one operation: one call of a step, from its request to its end. It works only with the
// scheduler that it came from.
pub type Ticket {
  // Operations are numbered from 0 as they arrive, so the lowest number is the oldest.
  pub readonly number: Int,
  internal step: u32,
  internal slot: u32,
} where 0 <= number < Int.max_value()

pub Ticket is Equal

// An operation has `ended` once it has finished or been withdrawn.
pub type Status = waiting | running | ended

// A slot holds this, or a running operation's number, or the complement of a waiting one's.
const vacant = Int.min_value()

// The slots on either side of a waiting operation in its step's queue.
data Neighbors { older: u32? = none, newer: u32? = none }

data Queue { oldest: u32? = none, newest: u32? = none }

internal type Tickets {
  slots: List<Int>,
  queues: List<Queue>,              // for each step
  neighbors: List<Neighbors> = [],  // for each spare slot
  free_spares: List<u32> = [],
  next_number: Int = 0,
}

internal fn Tickets.new(step_count: Size) -> Tickets {
  Tickets { slots: List.filled(step_count, vacant), queues: List.filled(step_count, Queue {}) }
}

internal fn Tickets.status(self, ticket: Ticket) -> Status {
  held = @slots[ticket.slot]
  if held == ticket.number { :running } else if held == ~ticket.number { :waiting } else { :ended }
}

// How many tickets have been issued since this one.
internal fn Tickets.count_after(self, ticket: Ticket) -> Int { @next_number - 1 - ticket.number }

// A step's neighbors in its paths tend to have the slots beside its own.
internal fn Tickets.prefetch_around(self, slot: Int) {
  @slots.prefetch(max(slot - 2, 0))
  @slots.prefetch(slot + 2)
}

// Whether the step has operations waiting in spare slots.
internal fn Tickets.has_queue(self, step: u32) -> Bool { @queues[step].oldest is not none }

internal fn Tickets.waiting_at_home(self, step: u32) -> Ticket? {
  held = @slots[step]
  if vacant < held < 0 { Ticket { number: ~held, step, slot: step } } else { none }
}

internal fn Tickets.oldest_waiting(self, step: u32) -> Ticket? {
  @waiting_at_home(step) else @waiting_in(step, try @queues[step].oldest)
}

fn Tickets.waiting_in(self, step: u32, slot: u32) -> Ticket {
  Ticket { number: ~@slots[slot], step, slot }
}

// Returns every waiting operation, oldest first.
internal fn Tickets.all_waiting(self) -> List<Ticket> {
  var waiting = List<Ticket>()
  for step, queue in @queues {
    if @waiting_at_home(u32(step)) is some(ticket) { waiting.push(ticket) }
    var next = queue.oldest
    while next is some(slot) {
      waiting.push(@waiting_in(u32(step), slot))
      next = @neighbors[@spare_index(slot)].newer
    }
  }

  waiting.sort_by_int(ticket => ticket.number)
  waiting
}

internal inline fn Tickets.add_running(edit self, step: u32) -> Ticket {
  slot = if @slots[step] == vacant { step } else { @take_spare() }
  ticket = @issue(step, slot)
  @slots[slot] = ticket.number
  ticket
}

// Adds an operation behind the others that wait for its step.
internal inline fn Tickets.add_waiting(edit self, step: u32) -> Ticket {
  slot = if @slots[step] == vacant and not @has_queue(step) { step } else { @link_spare(step) }
  ticket = @issue(step, slot)
  @slots[slot] = ~ticket.number
  ticket
}

// Takes a waiting operation out of line, and marks it as running.
internal inline fn Tickets.start(edit self, ticket: Ticket) {
  require @status(ticket) == :waiting

  if ticket.slot != ticket.step { @unlink(ticket) }
  @slots[ticket.slot] = ticket.number
}

internal inline fn Tickets.end(edit self, ticket: Ticket) {
  require @status(ticket) != :ended

  if ticket.slot != ticket.step { @give_back_spare(ticket) }
  @slots[ticket.slot] = vacant
}

fn Tickets.issue(edit self, step: u32, slot: u32) -> Ticket {
  number = @next_number
  @next_number += 1
  Ticket { number, step, slot }
}

fn Tickets.spare_index(self, slot: u32) -> Int { slot - @queues.size }

fn Tickets.take_spare(edit self) -> u32 {
  if @free_spares.pop() is some(slot) { return slot }
  @slots.push(vacant)
  @neighbors.push(Neighbors {})
  u32(@slots.size - 1)
}

fn Tickets.give_back_spare(edit self, ticket: Ticket) {
  if @status(ticket) == :waiting { @unlink(ticket) }
  @free_spares.push(ticket.slot)
}

// Returns a spare slot at the back of a step's queue.
fn Tickets.link_spare(edit self, step: u32) -> u32 {
  slot = @take_spare()
  older = @queues[step].newest
  @neighbors[@spare_index(slot)] = Neighbors { older }
  @set_newer(step, older, slot)
  @queues[step].newest = slot
  slot
}

fn Tickets.unlink(edit self, ticket: Ticket) {
  Neighbors { older, newer } = @neighbors[@spare_index(ticket.slot)]
  @set_newer(ticket.step, older, newer)
  if newer is some(slot) {
    @neighbors[@spare_index(slot)].older = older
  } else {
    @queues[ticket.step].newest = older
  }
}

// Puts `newer` right behind `older` in a step's queue, or at its front if `older` is none.
fn Tickets.set_newer(edit self, step: u32, older: u32?, newer: u32?) {
  if older is some(slot) {
    @neighbors[@spare_index(slot)].newer = newer
  } else {
    @queues[step].oldest = newer
  }
}
