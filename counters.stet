// The counters that a description compiles to, and what a step does to them as it starts and
// finishes. Nothing here waits.
//
// Each limit, each `;` and each burst has one counter:
//
// | Clause  | Its count is                        | Starting the clause | Finishing it  |
// | `n:(e)` | how many more may start             | takes one           | gives one     |
// | `a; b`  | how many a's no b has followed yet  | b takes one         | a gives one   |
// | `[e]`   | how many are in the burst           | adds one            | removes one   |
//
// A counter links to the next one outward, so the work for one path is a walk along a *chain*. It
// stops early at a burst, for all but the first step to join it and the last to leave. Steps share
// the outer parts of their chains, which keeps the compiled form as small as the text.

// A position in the list of counters.
internal type CounterId = u32

// Stands in for a counter where a chain ends.
internal const chain_end = u32.max_value()

// Where two chains go next: the one that a start follows, and the one that a finish does.
internal data Chains { on_start: CounterId = chain_end, on_finish: CounterId = chain_end }

// The part of a counter that never changes.
internal data Link { outward: Chains = Chains {}, role: Role = :untaken }

// A burst's own counter holds nobody. Any other is taken from by a `sole` step, which is given, or
// is `shared` by several, and those counters are numbered from 0. It's only `untaken` until the
// compiler comes to its first step.
internal type Role = burst | untaken | sole(u32) | shared(u32)

// Threads spend most of their time fetching what another thread has written. So a count is kept in
// one byte, its *cell*, and many steps' counts come in one cache line.
const full_cell = i8.max_value()

// A count of zero that some step is waiting on.
const awaited: i8 = -1

// `surplus` has what a full cell has no room for.
internal type Counters { cells: List<i8>, surplus: List<Int> }

internal fn Counters.new(counts: [Int]) -> Counters {
  Counters {
    cells: counts.map(count => i8(min(count, full_cell))),
    surplus: counts.map(count => max(count - full_cell, 0)),
  }
}

internal fn Counters.is_zero(self, id: CounterId) -> Bool { @cells[id] <= 0 }

internal fn Counters.prefetch(self, id: CounterId) { @cells.prefetch(id) }

// Has `give_permissions` report the next refill of a counter that has run out.
internal inline fn Counters.await_refill(edit self, id: CounterId) {
  require @is_zero(id)

  @cells[id] = awaited
}

// Returns what the cell held before.
inline fn Counters.add_one(edit self, id: CounterId) -> i8 {
  cell = @cells[id]
  if cell == full_cell { @surplus[id] += 1 } else { @cells[id] = max(cell, 0) + 1 }
  cell
}

inline fn Counters.remove_one(edit self, id: CounterId) {
  require not @is_zero(id)

  cell = @cells[id]
  if cell == full_cell and @surplus[id] > 0 { @surplus[id] -= 1 } else { @cells[id] = cell - 1 }
}

// Returns the counter that keeps a step from starting in one path, if there is one.
internal inline fn Counters.blocker_in(self, links: [Link], chains: Chains) -> CounterId? {
  claim if result is some(id) { links[id].role is not :burst and @is_zero(id) }

  var id = chains.on_start
  while id != chain_end {
    link = links[id]
    if link.role is :burst {
      if not @is_zero(id) { return none }
    } else if @is_zero(id) {
      return id
    }

    id = link.outward.on_start
  }

  none
}

// Takes a step's permissions in all of its paths, and returns none. If any is missing, it takes
// nothing, and returns a counter that has run out.
internal inline fn Counters.take_permissions(
  edit self,
  links: [Link],
  step: [Chains],
) -> CounterId? {
  claim (result is none) == every chains in step { (old self).blocker_in(links, chains) is none }
  claim if result is not none { identical(self, old self) }
  claim never allocates

  for chains in step {
    if @blocker_in(links, chains) is some(blocker) { return blocker }
  }

  for chains in step {
    var id = chains.on_start
    while id != chain_end {
      link = links[id]
      if link.role is not :burst { @remove_one(id) } else if @add_one(id) > 0 { break }

      id = link.outward.on_start
    }
  }

  none
}

// Counts a running step as finished. Calls `on_refill` with each counter whose refill was awaited,
// since only the steps that those held can have become free to start.
internal inline fn Counters.give_permissions(
  edit self,
  links: [Link],
  step: [Chains],
  on_refill: fn(CounterId),
) {
  for chains in step {
    var id = chains.on_finish
    while id != chain_end {
      link = links[id]
      if link.role is :burst {
        @remove_one(id)
        if not @is_zero(id) { break }
      } else if @add_one(id) == awaited {
        on_refill(id)
      }

      id = link.outward.on_finish
    }
  }
}

internal spec fn Counters.has_same_counts_as(self, other: Counters) -> Bool {
  identical(@surplus, other.surplus)
    and @cells.size == other.cells.size
    and every id in 0..@cells.size { max(@cells[id], 0) == max(other.cells[id], 0) }
}
