// What a task does to get into a step. It asks the gate, and if it's put in line, it waits outside
// the gate's lock. When that wait ends, it either goes ahead or withdraws. cancels.stet says
// what a cancel does along the way, and why each of its calls has to be where it is.

part of pathexpr

// The three ways into a step, each named for its public call.
// - If it `gives_pass` to the caller, who may hand that on, the step can outlive its task. So the
//   operation is tied to the task only while it waits (stops.stet).
// - If it `reports`, the caller's code runs during the wait, and may be slow. So the task can't be
//   trusted to pass wakes on, and joins no crew (wakes.stet).
internal table Way | gives_pass: Bool | reports: Bool {
  run              | false            | false
  enter            | true             | false
  enter_reporting  | true             | true
}

// All three ways come through here. If the step is put in line, this calls `await_turn`, which
// returns whether it saw the step start.
fn enter_by(way: Way, step: Step, timeout: Duration, await_turn: fn(Ticket, Wait) -> Bool) -> Pass
    fails NotStarted uses tasks, Gate {
  cancels.refuse_if_canceled(step)
  match Gate.request(way, step, timeout) {
    // The panic is out here, since one in an edit of the gate would end the whole process.
    :unknown_step => panic("the step isn't from this gate's description")
    :started(ticket, end_wake) => Pass { ticket, end_wake }
    :in_line(ticket, end_wake, wait) => {
      // This comes before the wait, so that a task that's stopped in line leaves it.
      pass = Pass { ticket, end_wake }
      saw_start = await_turn(ticket, wait)

      // If its turn came first, it goes ahead, since a start can't be taken back.
      if not saw_start and Gate.withdraw(ticket, step, cancels.why_wait_ended()) is some(refusal) {
        fail refusal
      }

      cancels.before_going_ahead()
      if way.gives_pass {
        Gate.untie(ticket)
        if end_wake is some(wake) { wake.cancel() }
      }

      pass
    }
  }
}

// Enters a step in one of the two ways that have no reports.
fn enter_quietly(way: Way, step: Step, timeout: Duration) -> Pass fails NotStarted
    uses tasks, Gate {
  proved require not way.reports

  // A thread goes ahead only once the gate has said that it started.
  claim if succeeds {
    Gate.request returned :started(_, _)
      or Gate.arrive returned true
      or Gate.end_lookout returned true
      or Gate.withdraw returned none
  }

  enter_by(way, step, timeout, (ticket, wait) => {
    max_looks = wait.max_looks else return await_start(ticket, wait.key, timeout)
    tasks.limit_waits(timeout, () => await_as_lookout(ticket, wait.key, max_looks))
  })
}

// Returns whether the operation started in time. The gate must have only just found it held.
fn await_start(ticket: Ticket, key: tasks.Notify, timeout: Duration) -> Bool uses tasks, Gate {
  claim if result { Gate.arrive returned true }

  var has_waited = false  // The first test needn't take the lock.
  key.wait_until(timeout, () => replace(edit has_waited, true) and Gate.arrive(ticket))
}

// Like `await_start`, for a crew's lookout. Only the task's deadline limits it.
fn await_as_lookout(ticket: Ticket, key: tasks.Notify, max_looks: Int) -> Bool uses tasks, Gate {
  claim if result { Gate.end_lookout returned true or Gate.arrive returned true }

  looks = wakes.look_out(key, max_looks)
  if Gate.end_lookout(ticket, looks) { return true }
  not cancels.must_leave_line() and await_start(ticket, key, forever)
}

// Returns whether the operation started before the task's deadline, and reports until it does.
fn await_reporting(
  ticket: Ticket,
  key: tasks.Notify,
  step: Step,
  interval: Duration,
  report: fn([Hold]),
) -> Bool uses tasks, Gate {
  claim if result {
    Gate.arrive returned true or Gate.holds_while_waiting returned none
  }

  while Gate.holds_while_waiting(ticket, step) is some(holds) {
    report(holds)
    if cancels.must_leave_line() { return false }
    if key.wait_until(interval, () => Gate.arrive(ticket)) { break }
    if cancels.must_leave_line() { return false }
  }

  true
}
