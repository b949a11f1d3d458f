// What the gate does under its lock. Nothing here waits, and a panic in an edit ends the process.
//
// The `Scheduler` decides which operations start. The gate adds what tasks need, with three helpers
// that read the scheduler and never change it:
// - `Wakes` wakes the tasks whose operations have started.
// - `Stops` notices the operations whose tasks a panic or a limit has stopped.
// - `Deadlines` notices the waits whose time is up.

// Only a public module can have a port type, and this one mustn't be a second way into the package.
part of pathexpr

import ./deadlines { Deadlines }
import ./stops { Stops }
import ./wakes { Wait, Wakes }

// It's unique because a copy would issue the same passes, and accept this one's.
pub unique port type GateState {
  scheduler: Scheduler,
  wakes: Wakes = Wakes.new(),
  stops: Stops = Stops.new(),
  deadlines: Deadlines = Deadlines.new(),
}

// Returns what keeps a step from starting now, which is nothing if it's allowed.
pub fn GateState.holds(self, step: Step) -> List<Hold> { @scheduler.holds(step) }

// Returns how far each batch clause has got, in the order that they begin in the text.
pub fn GateState.progress(self) -> List<Progress> { @scheduler.progress() }

// Returns the operations that are in line, oldest first.
pub fn GateState.waiters(self) -> List<Waiter> { @scheduler.waiters() }

// Returns the starts and finishes since the last call, in order, or none if it isn't recording.
pub fn GateState.take_record(edit self) -> List<Event>? { @scheduler.take_record() }

internal fn GateState.has_waiters(self) -> Bool { @scheduler.has_waiters() }

// The gate's answer to a request. An `EndWake` is what `Stops.tie` returned.
internal type Admission =
  | started(Ticket, tasks.EndWake?)
  | in_line(Ticket, tasks.EndWake?, Wait)
  | unknown_step  // It's from another description.

// Starts an operation for the calling task, or puts it in line.
internal fn GateState.request(edit self, way: Way, step: Step, timeout: Duration) -> Admission
    uses tasks, Clock {
  claim (result is not :unknown_step) == (old @scheduler).paths.has(step)
  claim if result is :started(issued, _) {
    issued.step == step.index and @scheduler.status(issued) == :running
  }

  claim if result is :in_line(issued, _, _) {
    issued.step == step.index and @scheduler.status(issued) == :waiting
  }

  if not @scheduler.paths.has(step) { return :unknown_step }
  if @stops.look_for_steps(@scheduler) {
    for stopped in @stops.take_steps_in_way(step, @scheduler) { _ = @leave(stopped) }
  }

  ticket = @scheduler.request(step)
  has_started = @has_started(ticket)
  if has_started and way.gives_pass {
    @stops.untie(ticket.slot)  // The slot's last operation may have been tied.
    return :started(ticket, none)
  }

  unit = tasks.current_unit()
  end_wake = @stops.tie(ticket.slot, unit)
  if has_started { return :started(ticket, end_wake) }

  @deadlines.add(ticket, timeout)

  // A task with no time to wait is about to withdraw, so it's no use to a crew.
  may_join_crew = not way.reports and timeout > 0s
  crew = if may_join_crew { @wakes.crew_for(ticket, unit, @scheduler) } else { none }
  :in_line(ticket, end_wake, @wakes.begin_wait(ticket.slot, crew))
}

// Call this before giving out the pass of an operation that had to wait.
internal fn GateState.untie(edit self, ticket: Ticket) { @stops.untie(ticket.slot) }

fn GateState.has_started(self, ticket: Ticket) -> Bool { @scheduler.status(ticket) == :running }

// Once a wait has ended, its slot in `wakes` may be someone else's.
fn GateState.has_ended(self, ticket: Ticket) -> Bool { @scheduler.status(ticket) == :ended }

// For a task that has been woken. Returns whether its operation has started.
internal fn GateState.arrive(edit self, ticket: Ticket) -> Bool uses tasks {
  claim result == (@scheduler.status(ticket) == :running) and identical(@scheduler, old @scheduler)

  if @has_ended(ticket) { return false }
  @wakes.arrive(ticket.slot, slot => @scheduler.prefetch(slot))
  @has_started(ticket)
}

// Like `arrive`, for a lookout.
internal fn GateState.end_lookout(edit self, ticket: Ticket, looks: Int) -> Bool uses tasks {
  claim result == (@scheduler.status(ticket) == :running) and identical(@scheduler, old @scheduler)

  if @has_ended(ticket) { return false }
  @wakes.judge_lookout(ticket.slot, looks, @scheduler.requests_after(ticket))
  @arrive(ticket)
}

internal fn GateState.holds_while_waiting(self, ticket: Ticket, step: Step) -> List<Hold>? {
  claim (result is none) == (@scheduler.status(ticket) == :running)

  if @has_started(ticket) { none } else { @deadlines.holds_when_overdue(ticket) else @holds(step) }
}

// Takes an operation out of line, and says what held it. Returns none if it has started.
internal fn GateState.withdraw(
  edit self,
  ticket: Ticket,
  step: Step,
  reason: tasks.CancelReason,
) -> NotStarted? uses tasks {
  claim (result is none) == ((old @scheduler).status(ticket) == :running)
  claim @scheduler.status(ticket) == if result is none { :running } else { :ended }
  claim @scheduler.has_same_permissions_as(old @scheduler)

  if not @has_ended(ticket) {
    @wakes.pass_on(ticket.slot, _ => {})
  }

  holds = try @holds_while_waiting(ticket, step)
  _ = @scheduler.withdraw(ticket)
  NotStarted { step: @scheduler.paths.name_of(step), reason, holds }
}

internal fn GateState.explain_refusal(self, step: Step, reason: tasks.CancelReason) -> NotStarted {
  NotStarted { step: @scheduler.paths.name_of(step), reason, holds: @holds(step) }
}

// Ends an operation in whatever state it's in. A cleanup may run twice, so this is safe to repeat.
// Returns false for another gate's ticket, whose number may stand for someone else here.
internal fn GateState.leave(edit self, ticket: Ticket) -> Bool uses tasks, Clock {
  claim result == (old @scheduler).has(ticket)
  claim if result { @scheduler.status(ticket) == :ended }
  claim if not result or (old @scheduler).status(ticket) == :ended {
    identical(@scheduler, old @scheduler)
  }

  // Nobody else's step is finished while they're inside it.
  claim every other: Ticket {
    if other != ticket and (old @scheduler).is_running(other) { @scheduler.is_running(other) }
  }

  if not @scheduler.has(ticket) { return false }
  if @has_started(ticket) {
    if @stops.has_news_of_waiting() { @withdraw_stopped() }
    while @deadlines.next_overdue(@scheduler) is some(late) { @withdraw_overdue(late) }
    started = @scheduler.finish_running(ticket)
    for at in 0..started.size() { @wakes.ring(started.at(at).slot) }
  } else {
    _ = @scheduler.withdraw(ticket)
    @deadlines.forget(ticket)
  }

  true
}

// Takes a wait out of line for its task, which its own timer will wake.
fn GateState.withdraw_overdue(edit self, late: Ticket) uses tasks {
  claim @scheduler.has_same_permissions_as(old @scheduler)
  claim every ticket: Ticket {
    @scheduler.is_running(ticket) == (old @scheduler).is_running(ticket)
  }

  @deadlines.note_overdue(late, @scheduler)

  // The task may be its crew's messenger, and it can't pass wakes on later. Once its wait has
  // ended, its slot may be someone else's.
  @wakes.pass_on(late.slot, _ => {})
  _ = @scheduler.withdraw(late)
}

// Takes stopped tasks out of line, since a step that started for one would never be done.
fn GateState.withdraw_stopped(edit self) uses tasks {
  claim @scheduler.has_same_permissions_as(old @scheduler)
  claim every ticket: Ticket {
    @scheduler.is_running(ticket) == (old @scheduler).is_running(ticket)
  }

  // Unlike an overdue task, these have no wakes to pass on. A crew is one unit of work, so a
  // stopped messenger's whole crew has been stopped with it.
  for ticket in @stops.stopped_waits(@scheduler) { _ = @scheduler.withdraw(ticket) }
}
