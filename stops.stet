// Notices the operations whose tasks a panic or a limit has stopped. Their own cleanups end them,
// but others may run first, and take seconds or wait for them. So the gate ends the stopped waits
// before it next finishes a step, and the stopped steps when a request would have to wait.
//
// An operation is *tied* to its task's unit of work until its pass is given to the caller, who may
// hand it on. The runtime counts the ends of the units that ask it to. Asking for each operation is
// slow, so a unit that has many becomes a *regular*, and asks once for the rest of its life.

import tasks { EndWake, Notify, UnitId }
import ./compiler { Step }
import ./scheduler { Scheduler }
import ./tickets { Ticket }

// This keeps the search of the regulars short.
const max_regulars = 32

// The counts are of the runtime's wakes, as of the last look at the line and at the running steps.
internal type Stops {
  ties_per_regular: Size,
  units: List<UnitId?> = [],  // for each slot, the one that its last operation was tied to
  regulars: List<UnitId> = [],
  other_ties: Int = 0,  // since the last regular was made
  count_for_waiting: Int = 0,
  count_for_running: Int = 0,
  stopped_steps: List<Ticket> = [],  // Some may have finished since that look.
}

// Regulars are made seldom, since even the normal end of one costs a look at every operation.
internal fn Stops.new(ties_per_regular: Size = 4096) -> Stops { Stops { ties_per_regular } }

// Ties the operation in this slot to the calling task's unit. The task has to cancel the result
// when the operation ends or is untied.
internal inline fn Stops.tie(edit self, slot: u32, unit: UnitId) -> EndWake? uses tasks {
  if @unit_of(slot) != unit {  // Any write would make other threads fetch it again.
    @units.grow_to(Int(slot) + 1, none)
    @units[slot] = unit
  }

  if @regulars.has(unit) { return none }
  end_wake = Notify.new().wake_one_at_end()
  @other_ties += 1
  if @other_ties < @ties_per_regular or @regulars.size == max_regulars { return end_wake }

  @other_ties = 0
  @regulars.push(unit)
  none
}

internal inline fn Stops.untie(edit self, slot: u32) {
  if @unit_of(slot) is not none { @units[slot] = none }
}

inline fn Stops.unit_of(self, slot: u32) -> UnitId? { try @units.get(slot) }

// Whether a waiting task may have been stopped since the last call.
internal inline fn Stops.has_news_of_waiting(edit self) -> Bool uses tasks {
  if not catch_up(edit @count_for_waiting) { return false }
  @regulars.retain(unit => not unit.has_ended())
  true
}

internal fn Stops.stopped_waits(self, scheduler: Scheduler) -> List<Ticket> uses tasks {
  @stopped_among(scheduler.waiting_tickets())
}

// Looks for stopped steps if there's news of any. Returns whether some may still be running.
internal inline fn Stops.look_for_steps(edit self, scheduler: Scheduler) -> Bool uses tasks {
  if catch_up(edit @count_for_running) {
    @stopped_steps = @stopped_among(scheduler.running_tickets())
  }

  not @stopped_steps.is_empty()
}

// Returns the stopped steps that the gate has to finish, in order, before a request for `step`.
//
// If it would have to wait, that's all of them. There's no telling whether it's for a cleanup,
// which their own would be waiting behind, and any of them may hold it by way of another waiting
// task. Otherwise it's none, and this only forgets some that have already finished.
internal fn Stops.take_steps_in_way(edit self, step: Step, scheduler: Scheduler) -> List<Ticket> {
  if not scheduler.holds(step).is_empty() { return @stopped_steps.take().reversed() }
  while @stopped_steps.last() is some(ticket) and scheduler.status(ticket) == :ended {
    @stopped_steps.pop()
  }

  []
}

// Returns whether the count was out of date.
inline fn catch_up(edit count: Int) -> Bool uses tasks {
  latest = tasks.end_wake_count()
  if latest == count { return false }
  count = latest
  true
}

fn Stops.stopped_among(self, operations: [Ticket]) -> List<Ticket> uses tasks {
  operations.filter(ticket => @unit_of(ticket.slot) is some(unit) and unit.has_ended())
}
