// Holds threads at named steps until path expressions permit them.
//
//     paths = pathexpr.compile("path 2:(load; stamp) end")
//     (load, stamp) = (paths.step("load"), paths.step("stamp"))
//     with pathexpr.Gate = pathexpr.new_gate(paths) {
//       cores.each(2, core => pathexpr.run(if core == 0 { load } else { stamp }, () => work()))
//     }
//
// README.md describes the notation. To use the same rules with no threads, drive a `Scheduler`.
//
// This file has the public calls. entering.stet has what a task does to get into a step, and
// gate.stet has what happens under the gate's lock.

pub module

part entering, gate

import scan
import tasks
import ./cancels
import ./clauses
import ./compiler
import ./record
import ./scheduler
import ./tickets

pub type Paths = compiler.Paths
pub type Step = compiler.Step
pub type UnknownStep = compiler.UnknownStep
pub type Hold = clauses.Hold
pub type HoldReason = clauses.HoldReason
pub type Progress = clauses.Progress
pub type Scheduler = scheduler.Scheduler
pub type Event = record.Event
pub type EventKind = record.EventKind
pub type Waiter = scheduler.Waiter
pub type NotRunning = scheduler.NotRunning
pub type Ticket = tickets.Ticket
pub type Status = tickets.Status

pub fn compile(description: Str) -> Paths fails scan.ParseError { Paths.compile(description) }

// Provide this around the call that starts your threads or tasks. It's one port, and not one that
// each program declares, so that a Pass's cleanup can name it.
pub locked port Gate = GateState

// With `is_recording`, it keeps each start and finish until `Gate.take_record` collects it.
pub fn new_gate(take paths: Paths, is_recording: Bool = false) -> GateState uses tasks {
  GateState { scheduler: Scheduler.new(paths, is_recording) }
}

// Being inside a step. The step finishes when this is dropped, even by a failure or a panic.
// That has to happen under the `with` that it came from.
pub unique type Pass { ticket: Ticket, end_wake: tasks.EndWake? }
  cleanup return_pass(ticket, end_wake)

fn return_pass(ticket: Ticket, end_wake: tasks.EndWake?) uses tasks, Gate {
  if not Gate.leave(ticket) { panic("the pass is from another gate") }
  if end_wake is some(wake) { wake.cancel() }
}

// Finishes the step now.
pub fn Pass.leave(take self) uses tasks, Gate {
  return_pass(@ticket, @end_wake)  // This is quicker than running the cleanup.
  @cancel_cleanup()
}

// The failure of a wait that ran out of time or was canceled. The step took no permissions, and
// isn't in the record. `holds` is what held it at that moment.
pub data NotStarted { step: Text, reason: tasks.CancelReason, holds: List<Hold> }

NotStarted is Shown {
  fn text(self) -> Text {
    var text = "`{@step}` {if @reason == :timed_out { "timed out" } else { "was canceled" }}"
    for at, hold in @holds { text.add("{if at == 0 { ":" } else { ", and" }} {hold}") }
    text
  }
}

// Waits until every path allows the step, and calls `work` inside it. The step finishes however
// `work` ends. `timeout` limits only the wait, and with 0s it goes ahead only if it needn't wait.
pub fn run<R: Any, E>(step: Step, timeout: Duration = forever, work: fn() -> R fails E) -> R
    fails E | NotStarted uses tasks, Gate {
  pass = enter_quietly(:run, step, timeout)
  result = cancels.do_work(work)
  pass.leave()
  result
}

// Like `run`, but the step lasts until the Pass is dropped, or its `leave` is called.
pub fn enter(step: Step, timeout: Duration = forever) -> Pass fails NotStarted uses tasks, Gate {
  claim if succeeds { enter_quietly returned _ }

  enter_quietly(:enter, step, timeout)
}

// Like `enter`, but if the thread is held, it calls `report` with the clauses that hold it, at once
// and then after each `interval`. It keeps its place in line meanwhile, and may be let in during a
// report, so keep that short. `timeout` also limits any waits in `report`.
pub fn enter_reporting(
  step: Step,
  timeout: Duration = forever,
  interval: Duration = forever,
  report: fn([Hold]),
) -> Pass fails NotStarted uses tasks, Gate {
  require interval > 0s
  claim if succeeds {
    Gate.request returned :started(_, _)
      or Gate.arrive returned true
      or Gate.holds_while_waiting returned none
      or Gate.withdraw returned none
  }

  enter_by(:enter_reporting, step, timeout, (ticket, wait) => {
    tasks.limit_waits(timeout, () => await_reporting(ticket, wait.key, step, interval, report))
  })
}
