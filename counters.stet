// The counters that a description compiles to, and what a step does to them as it starts and
// finishes. Nothing here waits.
//
// Each limit, each `;`, each burst and each batch has one counter:
//
// | Clause  | Its count is                        | Starting the clause | Finishing it  |
// | `n:(e)` | how many more may start             | takes one           | gives one     |
// | `a; b`  | how many a's no b has followed yet  | b takes one         | a gives one   |
// | `[e]`   | how many are in the burst           | adds one            | removes one   |
// | `n*(e)` | 1 unless it's in use (batches.stet) | may take it         | may give it   |
//
// A counter links to the next one outward, so the work for one path is a walk along a *chain*. It
// stops early at a burst, for all but the first step to join it and the last to leave. A batch's
// counter has a `Batch`, which says whether the walk goes on. Steps share the outer parts of their
// chains, which keeps the compiled form as small as the text.
//
// Below, `step` is a step's index, by which a batch knows its closing step, and `step_chains` has
// its chains in each path that names it. Where `has_batches` is a literal false, a walk is compiled
// with no tests for batches.

part proofs/counters

import ./batches { Batch, Tally }
import ./few { Few }
import ./record { EventKind }

// A position in the list of counters.
internal type CounterId = u32

// Stands in for a counter where a chain ends.
internal const chain_end = u32.max_value()

// Where two chains go next: the one that a start follows, and the one that a finish does.
internal data Chains { on_start: CounterId = chain_end, on_finish: CounterId = chain_end }

// The part of a counter that never changes.
internal data Link { outward: Chains = Chains {}, role: Role = :untaken, is_batch: Bool = false }

// Whether a step may get in here on the permissions that an earlier one took.
internal fn Link.is_group(self) -> Bool { @role is :burst or @is_batch }

// A burst's own counter holds nobody. Any other is taken from by a `sole` step, which is given, or
// is `shared` by several, and those counters are numbered from 0. It's only `untaken` until the
// compiler comes to its first step.
internal type Role = burst | untaken | sole(u32) | shared(u32)

// Threads spend most of their time fetching what another thread has written. So a count is kept in
// one byte, its *cell*, and many steps' counts come in one cache line.
const full_cell = i8.max_value()

// A count of zero that some step is waiting on.
const awaited: i8 = -1

// `surplus` has what a full cell has no room for. `batches` has an item for each counter up to the
// last batch's, though only a batch's is used.
internal type Counters {
  cells: List<i8>,
  surplus: List<Int>,
  internal readonly batches: List<Batch>,
}
  claim @cells.size == @surplus.size and @batches.size <= @cells.size
  claim every id in 0..@cells.size {
    @cells[id] >= awaited and @surplus[id] >= 0 and (@surplus[id] == 0 or @cells[id] == full_cell)
  }

// All that a counter holds. `value` is the count that its cell and its surplus stand for.
internal spec data Count { value: Int, batch: Tally }

internal spec fn Count.is_possible(self) -> Bool {
  @value >= 0 and 0 <= @batch.finished <= @batch.started
}

internal spec fn Counters.counts(self) -> [Count] {
  opaque

  claim result.size == @cells.size
  claim every id in 0..result.size { result[id] == @count_at(id) }
  claim every count in result { count.is_possible() }

  range_list(0, @cells.size).map(id => @count_at(id))
}

spec fn Counters.count_at(self, id: Int) -> Count {
  require 0 <= id < @cells.size

  Count {
    value: max(@cells[id], 0) + @surplus[id],
    batch: if id < @batches.size { @batches[id].tally() } else { Tally {} },
  }
}

internal spec fn Counters.is_awaited(self, id: Int) -> Bool {
  claim if result { 0 <= id < @counts().size and @counts()[id].value == 0 }

  @cells.get(id) == awaited
}

internal fn Counters.new(counts: [Int], take batches: List<Batch>) -> Counters {
  proved require batches.size <= counts.size and every count in counts { count >= 0 }
  claim result.counts().size == counts.size and identical(result.batches, old batches)
  claim every id, count in counts { result.counts()[id].value == count }

  Counters {
    cells: counts.map(count => i8(min(count, full_cell))),
    surplus: counts.map(count => max(count - full_cell, 0)),
    batches,
  }
}

internal fn Counters.is_zero(self, id: CounterId) -> Bool {
  claim id < @counts().size and result == (@counts()[id].value == 0)

  @cells[id] <= 0
}

internal fn Counters.value(self, id: CounterId) -> Int {
  claim id < @counts().size and result == @counts()[id].value

  Int(max(@cells[id], 0)) + @surplus[id]
}

internal fn Counters.prefetch(self, id: CounterId) { @cells.prefetch(id) }

// Has `give_permissions` report the next refill of a counter that has run out.
internal inline fn Counters.await_refill(edit self, id: CounterId) {
  require @is_zero(id)
  claim @counts() == (old self).counts()
  claim every other in 0..@counts().size {
    @is_awaited(other) == (other == id or (old self).is_awaited(other))
  }

  @cells[id] = awaited
}

// Returns what the cell held before.
inline fn Counters.add_one(edit self, id: CounterId) -> i8 {
  claim @has_added(1, id, old self)
  claim (result > 0) == ((old self).counts()[id].value > 0)
    and (result == awaited) == (old self).is_awaited(id)

  cell = @cells[id]
  if cell == full_cell { @surplus[id] += 1 } else { @cells[id] = max(cell, 0) + 1 }
  cell
}

inline fn Counters.remove_one(edit self, id: CounterId) {
  require not @is_zero(id)
  claim @has_added(-1, id, old self)

  cell = @cells[id]
  if cell == full_cell and @surplus[id] > 0 { @surplus[id] -= 1 } else { @cells[id] = cell - 1 }
}

// Returns whether the start begins a batch.
inline fn Counters.start_in_batch(edit self, id: CounterId, step: u32) -> Bool {
  claim @has_counted_in_batch(starting(step), id, old self)
  claim result == (old self).counts()[id].batch.passes(starting(step))
  claim @is_awaited(id) == (old self).is_awaited(id)

  if @batches[id].needs_permission(step) { @remove_one(id) }
  @batches[id].start(step)
}

// Returns whether the finish ends a batch, and whether it's a refill that was awaited.
inline fn Counters.finish_in_batch(edit self, id: CounterId, step: u32) -> (Bool, Bool) {
  claim @has_counted_in_batch(finishing(step), id, old self)
  claim result.0 == (old self).counts()[id].batch.passes(finishing(step))
  claim Int(result.1) == Int((old self).is_awaited(id)) - Int(@is_awaited(id))

  is_last = @batches[id].finish(step)
  (is_last, @batches[id].is_idle() and @add_one(id) == awaited)
}

// Returns the counter that keeps a step from starting in one path, if there is one. Of several,
// it's the innermost.
internal inline fn Counters.blocker_in(
  self,
  links: [Link],
  step: u32,
  chains: Chains,
  has_batches: Bool = true,
) -> CounterId? {
  proved require are_ordered(links)
  proved require has_batches or every link in links { not link.is_batch }
  claim if result is some(id) { is_in_way(links, @counts(), step, chains, id) }
  claim every other in 0..links.size {
    if is_in_way(links, @counts(), step, chains, other) { result is some(id) and id >= other }
  }

  var id = chains.on_start
  while id != chain_end {
    invariant every other in 0..links.size {
      is_in_way(links, @counts(), step, chains, other)
        == is_in_way(links, @counts(), step, Chains { on_start: id }, other)
    }

    link = links[id]
    if link.role is :burst {
      if not @is_zero(id) { return none }
    } else if has_batches and link.is_batch {
      if @is_zero(id) and @batches[id].needs_permission(step) { return id }
      if not @batches[id].is_opened_by(step) { return none }
    } else if @is_zero(id) {
      return id
    }

    id = link.outward.on_start
  }

  none
}

// Takes a step's permissions in all of its paths, and returns none. If any is missing, it takes
// nothing, and returns a counter that has run out.
internal inline fn Counters.take_permissions(
  edit self,
  links: [Link],
  step: u32,
  step_chains: [Chains],
  has_batches: Bool = true,
) -> CounterId? {
  spec before = (old self).counts()

  proved require are_ordered(links) and are_apart(links, step_chains) and before.size == links.size
  proved require has_batches or every link in links { not link.is_batch }
  claim (result is none)
    == every id in 0..links.size { not blocks(links, before, step, step_chains, id) }
  claim if result is some(id) {
    blocks(links, before, step, step_chains, id) and identical(self, old self)
  }

  claim if result is none {
    is_after(@counts(), links, before, starting(step), step_chains)
  }

  claim every id in 0..links.size {
    if links[id].role is not :burst { @is_awaited(id) == (old self).is_awaited(id) }
  }

  claim never allocates

  for chains in step_chains {
    if @blocker_in(links, step, chains, has_batches) is some(blocker) { return blocker }
  }

  for at, chains in step_chains {
    // No counter is in two paths, so each walk finds its counts as they were at first.
    invariant is_after(@counts(), links, before, starting(step), step_chains[..at])

    spec earlier = @counts()
    proof one_more_chain(links, before, earlier, starting(step), step_chains, at)
    @take_along(links, step, chains, has_batches)
  }

  none
}

inline fn Counters.take_along(
  edit self,
  links: [Link],
  step: u32,
  chains: Chains,
  has_batches: Bool,
) {
  spec before = (old self).counts()

  proved require are_ordered(links) and before.size == links.size
  proved require has_batches or every link in links { not link.is_batch }
  claim is_walked(@counts(), links, before, starting(step), chains.on_start, chain_end)
  claim every id in 0..links.size {
    if links[id].role is not :burst { @is_awaited(id) == (old self).is_awaited(id) }
  }

  var id = chains.on_start
  while id != chain_end {
    invariant is_walked(@counts(), links, before, starting(step), chains.on_start, id)

    link = links[id]
    if link.role is :burst {
      if @add_one(id) > 0 { break }
    } else if has_batches and link.is_batch {
      if not @start_in_batch(id, step) { break }
    } else {
      @remove_one(id)
    }

    id = link.outward.on_start
  }
}

// Counts a running step as finished. Returns each counter whose refill was awaited, since only the
// steps that those held can have become free to start.
internal inline fn Counters.give_permissions(
  edit self,
  links: [Link],
  step: u32,
  step_chains: [Chains],
  has_batches: Bool = true,
) -> Few<CounterId> {
  spec before = (old self).counts()

  proved require are_ordered(links) and are_apart(links, step_chains) and before.size == links.size
  proved require has_batches or every link in links { not link.is_batch }
  claim is_after(@counts(), links, before, finishing(step), step_chains)
  claim @has_reported(result.items(), links, old self)

  var refilled = Few<CounterId>.new()
  for at, chains in step_chains {
    spec earlier = @counts()
    proof one_more_chain(links, before, earlier, finishing(step), step_chains, at)
    var id = chains.on_finish
    while id != chain_end {
      invariant is_walked(@counts(), links, earlier, finishing(step), chains.on_finish, id)

      link = links[id]
      if link.role is :burst {
        @remove_one(id)
        if not @is_zero(id) { break }
      } else if has_batches and link.is_batch {
        (is_last, was_awaited) = @finish_in_batch(id, step)
        if was_awaited { refilled.push(id) }
        if not is_last { break }
      } else if @add_one(id) == awaited {
        refilled.push(id)
      }

      id = link.outward.on_finish
    }
  }

  refilled
}

// A start or a finish of a step.
internal spec data Move { kind: EventKind, step: u32 }

internal spec fn starting(step: u32) -> Move { Move { kind: :started, step } }

internal spec fn finishing(step: u32) -> Move { Move { kind: :finished, step } }

// A start takes one permission, and a finish gives one.
internal spec fn Move.change(self) -> Int {
  if @kind == :started { -1 } else { 1 }
}

internal spec fn Chains.toward(self, kind: EventKind) -> CounterId {
  if kind == :started { @on_start } else { @on_finish }
}

// Whether a start or a finish that comes to the counter `from` goes on to the counter `to`.
internal spec fn reaches(links: [Link], counts: [Count], move: Move, from: Int, to: Int) -> Bool {
  claim if result {
    0 <= to <= from < links.size and leads_to(links, move.kind, from, to)
  }

  decreases max(from, 0)

  link = links.get(from) else return false
  next = link.outward.toward(move.kind)
  from == to
    or (passes(links, counts, move, from)
      and next < from
      and reaches(links, counts, move, next, to))
}

// Only the first start and the last finish get past a burst or a batch.
internal spec fn passes(links: [Link], counts: [Count], move: Move, id: Int) -> Bool {
  require 0 <= id < links.size

  count = counts.get(id) else return false
  if links[id].role is :burst { return count.value == Int(move.kind == :finished) }
  not links[id].is_batch or count.batch.passes(move)
}

// Whether a step's start or finish would come to this counter, in any of its paths.
internal spec fn touches(
  links: [Link],
  counts: [Count],
  move: Move,
  step_chains: [Chains],
  id: Int,
) -> Bool {
  any chains in step_chains { reaches(links, counts, move, chains.toward(move.kind), id) }
}

// Whether a start along these chains would have to take from this counter, which has run out.
internal spec fn is_in_way(
  links: [Link],
  counts: [Count],
  step: u32,
  chains: Chains,
  id: Int,
) -> Bool {
  reaches(links, counts, starting(step), chains.on_start, id)
    and needs(links, counts, step, id)
    and is_spent(links, counts, id)
}

// The same, in any of a step's paths.
internal spec fn blocks(
  links: [Link],
  counts: [Count],
  step: u32,
  step_chains: [Chains],
  id: Int,
) -> Bool {
  touches(links, counts, starting(step), step_chains, id)
    and needs(links, counts, step, id)
    and is_spent(links, counts, id)
}

// Whether a start that comes to this counter needs a permission of its own there.
internal spec fn needs(links: [Link], counts: [Count], step: u32, id: Int) -> Bool {
  0 <= id < links.size
    and id < counts.size
    and (not links[id].is_batch
      or counts[id].batch.closer == step
      or counts[id].batch.started == counts[id].batch.finished)
}

// Whether this is the counter of a batch, and `step` is its closing step.
internal spec fn closes(links: [Link], counts: [Count], step: u32, id: Int) -> Bool {
  0 <= id < links.size
    and id < counts.size
    and links[id].role is not :burst
    and links[id].is_batch
    and counts[id].batch.closer == step
}

internal spec fn is_spent(links: [Link], counts: [Count], id: Int) -> Bool {
  0 <= id < links.size
    and id < counts.size
    and links[id].role is not :burst
    and counts[id].value == 0
}

// Whether `counts` is `before`, with a step's start or finish counted once at each counter that it
// touches, and nowhere else.
internal spec fn is_after(
  counts: [Count],
  links: [Link],
  before: [Count],
  move: Move,
  step_chains: [Chains],
) -> Bool {
  counts.size == links.size and before.size == links.size and every id in 0..links.size {
    counts[id]
      == if touches(links, before, move, step_chains, id) {
        before[id].after(links[id], move)
      } else {
        before[id]
      }
  }
}

// This is the table at the top of the file.
internal spec fn Count.after(self, link: Link, move: Move) -> Count {
  if link.role is :burst {
    Count { ..self, value: @value - move.change() }
  } else if link.is_batch {
    Count { value: @value + @batch.change(move), batch: @batch.after(move) }
  } else {
    Count { ..self, value: @value + move.change() }
  }
}

// Whether a mark has been lost only where its counter was refilled, and `refilled` has just those.
internal spec fn Counters.has_reported(
  self,
  refilled: [CounterId],
  links: [Link],
  earlier: Counters,
) -> Bool {
  (every id in refilled {
    id < links.size
      and links[id].role is not :burst
      and earlier.is_awaited(id)
      and not @is_awaited(id)
  })
    and every id in 0..links.size {
      if links[id].role is not :burst {
        earlier.is_awaited(id) == (@is_awaited(id) or any other in refilled { other == id })
      }
    }
}
