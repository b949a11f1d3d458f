// The operations that are waiting or running, with a queue of the waiting ones for each step.
// Every change takes constant time, and the slots of ended operations are used again.

// Stands for one operation: one call of a step, from its request to its end. It works only with the
// scheduler that it came from.
pub type Ticket {
  // Operations are numbered from 0 as they arrive, so the lowest number is the oldest.
  pub readonly number: Int,
  internal slot: u32,
}

pub Ticket is Equal

// An operation has `ended` once it has finished or been withdrawn.
pub type Status = waiting | running | ended

// `older` and `newer` are a waiting operation's neighbors in its step's queue.
data Slot { number: Int, step: u32, status: Status, older: u32? = none, newer: u32? = none }

data Queue { oldest: u32? = none, newest: u32? = none }

internal type Tickets {
  queues: List<Queue>,
  slots: List<Slot> = [],
  free_slots: List<u32> = [],
  next_number: Int = 0,
}

internal fn Tickets.new(step_count: Size) -> Tickets {
  Tickets { queues: List.filled(step_count, Queue {}) }
}

internal fn Tickets.status(self, ticket: Ticket) -> Status {
  slot = @slots[ticket.slot]
  if slot.number == ticket.number { slot.status } else { :ended }
}

// The ticket mustn't have ended.
internal fn Tickets.step_of(self, ticket: Ticket) -> u32 { @slots[ticket.slot].step }

internal fn Tickets.oldest_waiting(self, step: u32) -> Ticket? {
  slot = try @queues[step].oldest
  Ticket { number: @slots[slot].number, slot }
}

// Returns every waiting operation, oldest first.
internal fn Tickets.all_waiting(self) -> List<Ticket> {
  var waiting = List<Ticket>()
  for at, slot in @slots {
    if slot.status == :waiting { waiting.push(Ticket { number: slot.number, slot: u32(at) }) }
  }

  waiting.sort_by_int(ticket => ticket.number)
  waiting
}

internal fn Tickets.add_running(edit self, step: u32) -> Ticket {
  operation = Slot { number: @next_number, step, status: :running }
  @next_number += 1
  if @free_slots.pop() is some(slot) {
    @slots[slot] = operation
    return Ticket { number: operation.number, slot }
  }

  @slots.push(operation)
  Ticket { number: operation.number, slot: u32(@slots.size - 1) }
}

// Adds an operation at the back of its step's queue.
internal fn Tickets.add_waiting(edit self, step: u32) -> Ticket {
  ticket = @add_running(step)
  edit queue = @queues[step]
  @slots[ticket.slot].status = :waiting
  @slots[ticket.slot].older = queue.newest
  if queue.newest is some(older) {
    @slots[older].newer = ticket.slot
  } else {
    queue.oldest = ticket.slot
  }

  queue.newest = ticket.slot
  ticket
}

// Takes a waiting operation out of its queue, and marks it as running.
internal fn Tickets.start(edit self, ticket: Ticket) {
  require @status(ticket) == :waiting

  @unlink(ticket.slot)
  @slots[ticket.slot].status = :running
}

internal fn Tickets.end(edit self, ticket: Ticket) {
  require @status(ticket) != :ended

  if @slots[ticket.slot].status == :waiting { @unlink(ticket.slot) }
  @slots[ticket.slot].status = :ended
  @free_slots.push(ticket.slot)
}

fn Tickets.unlink(edit self, slot: u32) {
  Slot { step, older, newer, .. } = @slots[slot]
  if older is some(at) { @slots[at].newer = newer } else { @queues[step].oldest = newer }
  if newer is some(at) { @slots[at].older = older } else { @queues[step].newest = older }
}
