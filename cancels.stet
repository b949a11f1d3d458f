// All that a cancel does to a task at the gate. A deadline that has passed counts as a cancel.
//
// The gate can't see a cancel. Each task hears of its own when it next runs, and until then a
// finish may start its operation, which can't be taken back. Tasks are often canceled together, so
// the danger is that one's finish starts the next, whose finish starts another, until the whole
// line has run. To prevent that, a canceled task leaves the line without letting others run, and
// lets others run before it finishes a step.
//
// | A task hears of a cancel       | It then                           | By                   |
// | before its request             | fails, even if it needn't wait    | `refuse_if_canceled` |
// | in line                        | withdraws at once, and fails      | `must_leave_line`    |
// | in line, but its turn has come | lets the line hear, and goes on   | `before_going_ahead` |
// | in the work of a `run`         | lets others run, and finishes     | `do_work`            |
//
// The last of those is skipped if the task has a deadline. Nothing is done for a cancel that comes
// after `enter` or `enter_reporting` has returned, since leaving a pass never waits. If a deadline
// passes while a task's thread is busy, the gate takes it out of line (deadlines.stet).

import tasks
import ./pathexpr { Gate, NotStarted, Step }

// This may let other tasks run, so it has to come before the request. It's also how a loop of steps
// that never have to wait comes to hear of a cancel.
internal inline fn refuse_if_canceled(step: Step) fails NotStarted uses tasks, Gate {
  if not tasks.may_wait() { fail Gate.explain_refusal(step, why_wait_ended()) }
}

// A cancel ends the wait that it finds a task in. But a new wait may let others run first, even in
// a canceled task, and one of those could start its operation. So a task that waits more than once
// in line has to ask this after each wait and each report, with no other wait before it withdraws.
internal inline fn must_leave_line() -> Bool uses tasks { tasks.is_canceled() }

// A wait's own timeout is the only thing that ends it without canceling its task.
internal fn why_wait_ended() -> tasks.CancelReason uses tasks {
  tasks.cancel_reason() else :timed_out
}

// For a task that waited and has started. If it's canceled, its work may end at once and pass the
// turn on. So this has to come before the work, and before the caller is given the pass.
internal inline fn before_going_ahead() uses tasks, Gate {
  if tasks.is_canceled() { let_line_hear() }
}

// Lets those that were canceled with this task leave the line. The 1 ms is for other threads, and
// because Stet doesn't promise the order in which a thread's tasks run.
fn let_line_hear() uses tasks, Gate {
  loop {
    reason = tasks.cancel_reason()
    let_others_run()
    if Gate.has_waiters() {
      as_cleanup(() => {
        _ = tasks.sleep(0s)  // This goes behind those that have yielded, as a lookout does.
        _ = tasks.sleep(1ms)
      })
    }

    if tasks.cancel_reason() == reason { return }  // A cancel may have followed a deadline.
  }
}

// Calls the work of a `run`, whose step has to finish only after this has returned or failed. If
// the task was canceled, its thread's other tasks get to leave the line before that finish.
internal inline fn do_work<R: Any, E>(work: fn() -> R fails E) -> R fails E uses tasks {
  // A task that has a deadline doesn't ask, or `tasks.within` would take late work for cut short.
  may_ask = tasks.deadline_left() >= forever
  result = work() catch e {
    after_work(may_ask)
    fail e
  }

  after_work(may_ask)
  result
}

inline fn after_work(may_ask: Bool) uses tasks {
  if may_ask and tasks.is_canceled() { let_others_run() }
}

// A canceled task's sleeps end at once, but it can always wait for a task that it starts.
fn let_others_run() uses tasks {
  tasks.each_index(1, _ => {})
}
