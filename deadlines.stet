// Notices the waits whose time is up. Their own tasks can't be relied on to leave the line in time,
// since their threads may be busy. So the gate ends them before it next finishes a step.
//
// Most waits end long before their deadlines, and keeping those in order would slow every one. So
// only the deadlines before a near *horizon* are kept in order. The rest are searched as it's
// passed.

import tasks
import ./clauses { Hold }
import ./scheduler { Scheduler }
import ./tickets { Ticket }

// This is long beside a search of a very large line, and short beside most timeouts.
const search_interval = 20ms

// A task is told its time left in milliseconds, rounded up, so its deadline may be noted this late.
const rounding = 1ms

data Deadline { time: MonotonicTime, ticket: Ticket }

fn is_sooner(a: Deadline, b: Deadline) -> Bool { a.time < b.time }

// A deadline here may be of a wait that has ended. With no `horizon`, none that's in line has one.
// `overdue` has what held each wait that the gate ended, by its number, until its task has left.
internal type Deadlines {
  latest: List<Deadline?> = [],  // for each slot
  near: Heap<Deadline> = Heap(),
  horizon: MonotonicTime? = none,
  overdue: Map<Int, List<Hold>> = Map(),
}

internal fn Deadlines.new() -> Deadlines { Deadlines {} }

// Notes that the calling task is about to wait, until `timeout` or its own deadline.
internal fn Deadlines.add(edit self, ticket: Ticket, timeout: Duration) uses tasks, Clock {
  time_left = min(max(timeout, 0s), tasks.deadline_left())
  if time_left >= forever { return }

  now = Clock.monotonic()
  deadline = Deadline { time: now + time_left, ticket }
  if ticket.slot >= @latest.size { @latest.grow_to(Int(ticket.slot) + 1, none) }
  @latest[ticket.slot] = deadline
  if @horizon is none { @horizon = now + search_interval }
  @keep_if_near(deadline)
}

fn Deadlines.keep_if_near(edit self, deadline: Deadline) {
  if @horizon is some(horizon) and deadline.time <= horizon + rounding {
    @near.push(deadline, is_sooner)
  }
}

// Returns an operation that's still in line after its time. The caller has to take it out.
internal inline fn Deadlines.next_overdue(edit self, scheduler: Scheduler) -> Ticket?
    uses tasks, Clock {
  horizon = try @horizon
  now = Clock.monotonic()
  if now > horizon { @search(scheduler, now) }
  while @near.peek() is some(soonest) {
    Deadline { time, ticket } = copy soonest
    is_waiting = scheduler.status(ticket) == :waiting
    if is_waiting and not has_passed(time, now) { break }
    @near.pop(is_sooner)
    if is_waiting { return ticket }
  }

  none
}

// Keeps what holds a wait that the gate is about to end. Those clauses may be free by the time that
// its task asks.
internal fn Deadlines.note_overdue(edit self, late: Ticket, scheduler: Scheduler) {
  @overdue[late.number] = scheduler.holds(scheduler.paths.step_at(late.step))
}

// Returns what held a wait, if it was the gate that ended it.
internal fn Deadlines.holds_when_overdue(self, ticket: Ticket) -> List<Hold>? {
  @overdue.get(ticket.number)
}

// Call this when the task of a wait that never started has left.
internal fn Deadlines.forget(edit self, ticket: Ticket) { _ = @overdue.swap_remove(ticket.number) }

fn Deadlines.search(edit self, scheduler: Scheduler, now: MonotonicTime) {
  @near.clear()
  @horizon = none
  for slot in 0..@latest.size {
    if copy @latest[slot] is some(deadline) and scheduler.status(deadline.ticket) == :waiting {
      @horizon = now + search_interval
      @keep_if_near(deadline)
    }
  }
}

// Tasks often share a deadline. So once the calling task's has passed, any that's within the
// rounding is taken to be the same one.
fn has_passed(time: MonotonicTime, now: MonotonicTime) -> Bool uses tasks {
  time < now or (time < now + rounding and tasks.cancel_reason() == :timed_out)
}
