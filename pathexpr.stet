// Holds threads at named steps until path expressions permit them.
//
//     paths = pathexpr.compile("path 2:(load; stamp) end")
//     (load, stamp) = (paths.step("load"), paths.step("stamp"))
//     with pathexpr.Gate = pathexpr.new_gate(paths) {
//       cores.each(2, core => pathexpr.run(if core == 0 { load } else { stamp }, () => work()))
//     }
//
// README.md describes the notation. To use the same rules with no threads, drive a `Scheduler`.

pub module

part gate

import scan
import tasks
import ./clauses
import ./compiler
import ./record
import ./scheduler
import ./tickets

pub type Paths = compiler.Paths
pub type Step = compiler.Step
pub type UnknownStep = compiler.UnknownStep
pub type Hold = clauses.Hold
pub type HoldReason = clauses.HoldReason
pub type Progress = clauses.Progress
pub type Scheduler = scheduler.Scheduler
pub type Event = record.Event
pub type EventKind = record.EventKind
pub type Waiter = scheduler.Waiter
pub type NotRunning = scheduler.NotRunning
pub type Ticket = tickets.Ticket
pub type Status = tickets.Status

pub fn compile(description: Str) -> Paths fails scan.ParseError { Paths.compile(description) }

// Provide this around the call that starts your threads or tasks. It's one port, and not one that
// each program declares, so that a Pass's cleanup can name it.
pub locked port Gate = GateState

// With `is_recording`, it keeps each start and finish until `Gate.take_record` collects it.
pub fn new_gate(take paths: Paths, is_recording: Bool = false) -> GateState uses tasks {
  GateState { scheduler: Scheduler.new(paths, is_recording) }
}

// Being inside a step. The step finishes when this is dropped, even by a failure or a panic.
// That has to happen under the `with` that it came from.
pub unique type Pass { ticket: Ticket, end_wake: tasks.EndWake? }
  cleanup return_pass(ticket, end_wake)

fn return_pass(ticket: Ticket, end_wake: tasks.EndWake?) uses tasks, Gate {
  if not Gate.leave(ticket) { panic("the pass is from another gate") }
  if end_wake is some(wake) { wake.cancel() }
}

// Finishes the step now.
pub fn Pass.leave(take self) uses tasks, Gate {
  return_pass(@ticket, @end_wake)  // This is quicker than running the cleanup.
  @cancel_cleanup()
}

// The failure of a wait that ran out of time or was canceled. The step took no permissions, and
// isn't in the record. `holds` is what held it at that moment.
pub data NotStarted { step: Text, reason: tasks.CancelReason, holds: List<Hold> }

NotStarted is Shown {
  fn text(self) -> Text {
    var text = "`{@step}` {if @reason == :timed_out { "timed out" } else { "was canceled" }}"
    for at, hold in @holds { text.add("{if at == 0 { ":" } else { ", and" }} {hold}") }
    text
  }
}

// Waits until every path allows the step, and calls `work` inside it. The step finishes however
// `work` ends. `timeout` limits only the wait, and with 0s it goes ahead only if it needn't wait.
pub fn run<R: Any, E>(step: Step, timeout: Duration = forever, work: fn() -> R fails E) -> R
    fails E | NotStarted uses tasks, Gate {
  pass = enter_quietly(step, timeout, stays_tied: true)

  // After a cancel, the thread's other tasks get to leave the line before this finish starts them.
  // A task that has a deadline doesn't ask, or `tasks.within` would take late work for cut short.
  may_ask = tasks.deadline_left() >= forever
  result = work() catch e {
    if may_ask and tasks.is_canceled() { let_others_run() }
    fail e
  }

  if may_ask and tasks.is_canceled() { let_others_run() }
  pass.leave()
  result
}

// Like `run`, but the step lasts until the Pass is dropped, or its `leave` is called.
pub fn enter(step: Step, timeout: Duration = forever) -> Pass fails NotStarted uses tasks, Gate {
  claim if succeeds { enter_quietly returned _ }

  enter_quietly(step, timeout, stays_tied: false)
}

// Enters a step with no reports.
fn enter_quietly(step: Step, timeout: Duration, stays_tied: Bool) -> Pass fails NotStarted
    uses tasks, Gate {
  // A thread goes ahead only once the gate has said that it started.
  claim if succeeds {
    Gate.request returned some((_, none, _))
      or Gate.arrive returned true
      or Gate.end_lookout returned true
      or Gate.withdraw returned none
  }

  enter_by(step, timeout, only_waits: timeout > 0s, stays_tied: stays_tied, (ticket, wait) => {
    if wait.max_looks is some(max_looks) {
      return tasks.limit_waits(timeout, () => {
        looks = wakes.look_out(wait.key, max_looks)
        if Gate.end_lookout(ticket, looks) { return true }

        // A canceled task has to leave the line now, and even its waits may let others run.
        not tasks.is_canceled() and await_start(ticket, wait.key, forever)
      })
    }

    await_start(ticket, wait.key, timeout)
  })
}

// Returns whether the operation started in time. The gate must have only just found it held.
fn await_start(ticket: Ticket, key: tasks.Notify, timeout: Duration) -> Bool uses tasks, Gate {
  claim if result { Gate.arrive returned true }

  var has_waited = false  // The first test needn't take the lock.
  key.wait_until(timeout, () => replace(edit has_waited, true) and Gate.arrive(ticket))
}

// Like `enter`, but if the thread is held, it calls `report` with the clauses that hold it, at once
// and then after each `interval`. It keeps its place in line meanwhile, and may be let in during a
// report, so keep that short. `timeout` also limits any waits in `report`.
pub fn enter_reporting(
  step: Step,
  timeout: Duration = forever,
  interval: Duration = forever,
  report: fn([Hold]),
) -> Pass fails NotStarted uses tasks, Gate {
  require interval > 0s
  claim if succeeds {
    Gate.request returned some((_, none, _))
      or Gate.arrive returned true
      or Gate.holds_while_waiting returned none
      or Gate.withdraw returned none
  }

  enter_by(
    step,
    timeout,
    only_waits: false,
    stays_tied: false,
    (ticket, wait) => tasks.limit_waits(timeout, () => {
      while Gate.holds_while_waiting(ticket, step) is some(holds) {
        report(holds)
        if tasks.is_canceled() { return false }  // Waiting first would let others run.
        if wait.key.wait_until(interval, () => Gate.arrive(ticket)) { break }
        if tasks.is_canceled() { return false }
      }

      true
    }),
  )
}

// Calls `wait` if the step has to get in line. That returns whether it saw the step start.
// `only_waits` says that it runs none of the caller's code, so it can be trusted to pass wakes on.
// `stays_tied` says that the pass never leaves this task, so the step's work stops with it.
fn enter_by(
  step: Step,
  timeout: Duration,
  only_waits: Bool,
  stays_tied: Bool,
  wait: fn(Ticket, Wait) -> Bool,
) -> Pass fails NotStarted uses tasks, Gate {
  if not tasks.may_wait() { fail Gate.explain_refusal(step, why_wait_ended()) }

  // The panic is out here, since one in an edit of the gate would end the whole process.
  (ticket, in_line, end_wake) = Gate.request(step, only_waits, timeout, stays_tied)
    else panic("the step isn't from this gate's description")

  // This comes before the wait, so that a task that's stopped in line leaves it.
  pass = Pass { ticket, end_wake }
  how = in_line else return pass
  saw_start = wait(ticket, how)

  // If its turn came first, it goes ahead, since a start can't be taken back.
  if not saw_start and Gate.withdraw(ticket, step, why_wait_ended()) is some(refusal) {
    fail refusal
  }

  if tasks.is_canceled() { let_line_hear() }
  if not stays_tied {
    Gate.untie(ticket)
    if end_wake is some(wake) { wake.cancel() }
  }

  pass
}

// A canceled wait that goes ahead mustn't pass its turn to another. So those that were canceled
// with it get to leave the line first. The 1 ms is for other threads, and because Stet doesn't
// promise the order in which a thread's tasks run.
fn let_line_hear() uses tasks, Gate {
  loop {
    reason = tasks.cancel_reason()
    let_others_run()
    if Gate.has_waiters() {
      as_cleanup(() => {
        _ = tasks.sleep(0s)  // This goes behind those that have yielded, as a lookout does.
        _ = tasks.sleep(1ms)
      })
    }

    if tasks.cancel_reason() == reason { return }  // A cancel may have followed a deadline.
  }
}

// A canceled task's sleeps end at once, but it can always wait for a task that it starts.
fn let_others_run() uses tasks {
  tasks.each_index(1, _ => {})
}

fn why_wait_ended() -> tasks.CancelReason uses tasks { tasks.cancel_reason() else :timed_out }
