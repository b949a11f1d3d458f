// The counters that a description compiles to, and what a step does to them as it starts and
// finishes. Nothing here waits.
//
// Each limit, each `;` and each burst has one counter:
//
// | Clause  | Its count is                        | Starting the clause | Finishing it  |
// | `n:(e)` | how many more may start             | takes one           | gives one     |
// | `a; b`  | how many a's no b has followed yet  | b takes one         | a gives one   |
// | `[e]`   | how many are in the burst           | adds one            | removes one   |
//
// A counter links to the next one outward, so the work for one path is a walk along a *chain*. It
// stops early at a burst, for all but the first step to join it and the last to leave. Steps share
// the outer parts of their chains, which keeps the compiled form as small as the text.

// A position in the list of counters.
internal type CounterId = u32

internal data Counter {
  count: Int where it >= 0,
  is_burst: Bool = false,
  next_on_start: CounterId? = none,
  next_on_finish: CounterId? = none,
}

// Where a step's two chains begin in one path.
internal data Chains { on_start: CounterId? = none, on_finish: CounterId? = none }

// Returns the counter that keeps a step from starting in one path, if there is one.
internal fn blocker_in(counters: [Counter], chains: Chains) -> CounterId? {
  claim if result is some(id) { not counters[id].is_burst and counters[id].count == 0 }

  var next = chains.on_start
  while next is some(id) {
    counter = counters[id]
    if counter.is_burst {
      if counter.count > 0 { return none }
    } else if counter.count == 0 {
      return id
    }

    next = counter.next_on_start
  }

  none
}

// Takes a step's permissions in all of its paths, and returns none. If any is missing, it takes
// nothing, and returns a counter that has run out.
internal fn take_permissions(edit counters: [Counter], step: [Chains]) -> CounterId? {
  claim (result is none) == every chains in step { blocker_in(old counters, chains) is none }
  claim if result is not none { identical(counters, old counters) }
  claim never allocates

  for chains in step {
    if blocker_in(counters, chains) is some(blocker) { return blocker }
  }

  for chains in step {
    var next = chains.on_start
    while next is some(id) {
      edit counter = counters[id]
      if counter.is_burst {
        counter.count += 1
        if counter.count > 1 { break }
      } else {
        counter.count -= 1
      }

      next = counter.next_on_start
    }
  }

  none
}

// Counts a running step as finished. Calls `on_refill` with each counter that had run out and now
// hasn't, since only the steps that those held can have become free to start.
internal fn give_permissions(edit counters: [Counter], step: [Chains], on_refill: fn(CounterId)) {
  for chains in step {
    var next = chains.on_finish
    while next is some(id) {
      edit counter = counters[id]
      if counter.is_burst {
        counter.count -= 1
        if counter.count > 0 { break }
      } else {
        counter.count += 1
        if counter.count == 1 { on_refill(id) }
      }

      next = counter.next_on_finish
    }
  }
}
