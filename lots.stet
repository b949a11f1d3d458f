// Where steps wait for the counters that they share. Each such counter has a *lot* of the steps
// that are parked at it. A refill makes *candidates* of them, which are then tried in order of age.

import ./compiler { Paths }
import ./counters { CounterId, Link, are_ordered, chain_end, leads_to }
import ./ledger { is_direct }

// `number` is that of the step's oldest waiting operation. If that one has been withdrawn, it's too
// low, and is corrected when the step is next looked at. `at` is the counter whose lot it's from,
// or `chain_end` for a candidate that's from none.
internal data Parked { number: Int, step: u32, at: CounterId }

internal type Lots {
  lots: List<Lot>,        // for each shared counter
  is_in_lot: List<Bool>,  // for each step
}

// If a burst or a batch takes from a lot's counter, then one step can let others in without leaving
// them anything, so a refill has to look at all of them.
type Lot { steps: StepHeap = StepHeap {}, feeds_group: Bool = false }

// Steps in order of age.
internal type StepHeap { heap: Heap<Parked> = Heap() }
  claim is_heap(@heap.items(), is_older)

fn is_older(a: Parked, b: Parked) -> Bool { a.number < b.number }

internal spec fn StepHeap.has(self, parked: Parked) -> Bool {
  opaque
  @heap.items().has(parked)
}

internal fn StepHeap.new() -> StepHeap {
  claim every parked: Parked { not result.has(parked) }

  StepHeap {}
}

fn StepHeap.is_empty(self) -> Bool {
  claim every parked: Parked {
    if result { not @has(parked) }
  }

  @heap.is_empty()
}

internal inline fn StepHeap.push(edit self, parked: Parked) {
  claim every other: Parked { @has(other) == (other == parked or (old self).has(other)) }

  @heap.push(parked, is_older)
}

internal inline fn StepHeap.pop(edit self) -> Parked? {
  claim if result is some(oldest) { (old self).has(oldest) }
  claim every other: Parked {
    if @has(other) { (old self).has(other) }
  }

  claim every other: Parked {
    if (old self).has(other) {
      result is some(oldest) and oldest.number <= other.number and (other == oldest or @has(other))
    }
  }

  @heap.pop(is_older)
}

internal fn Lots.new(paths: Paths) -> Lots {
  claim result.is_valid(paths)
  claim every parked: Parked { not result.has(parked) }

  var lots = List.filled_by(paths.shared_count, _ => Lot {})
  feeds_group = group_feeders(paths.links)
  for id, link in paths.links {
    invariant every done in 0..id {
      if paths.links[done].role is :shared(lot) { lots[lot].feeds_group == feeds_group[done] }
    }

    if link.role is :shared(lot) { lots[lot].feeds_group = feeds_group[id] }
  }

  Lots { lots, is_in_lot: List.filled(paths.step_count(), false) }
}

// Says of each counter whether a burst or a batch takes from it. A batch takes from its own.
fn group_feeders(links: [Link]) -> List<Bool> {
  proved require are_ordered(links)
  claim result.size == links.size
  claim every id in 0..links.size { result[id] or is_direct(links, id) }

  var feeds_group = links.map(link => link.is_batch)

  // A counter only links to earlier ones, so one pass carries the mark along each chain.
  for id, link in reverse links {
    next = link.outward.on_start
    if next != chain_end and (link.is_group() or feeds_group[id]) { feeds_group[next] = true }
  }

  prove every id in 0..links.size {
    every inner in 0..links.size {
      if inner != id and leads_to(links, :started, inner, id) and links[inner].is_group() {
        feeds_group[id]
      }
    }
  } by {
    is_carried_along(links, feeds_group, inner, id)
  }

  feeds_group
}

spec fn is_carried_on(links: [Link], feeds_group: [Bool], id: Int) -> Bool {
  require 0 <= id < links.size, feeds_group.size == links.size

  next = links[id].outward.on_start
  if next < id and (links[id].is_group() or feeds_group[id]) { feeds_group[next] }
}

proof fn is_carried_along(links: [Link], feeds_group: [Bool], from: Int, to: Int) {
  require feeds_group.size == links.size,
    every id in 0..links.size { is_carried_on(links, feeds_group, id) }
  claim if from != to
      and leads_to(links, :started, from, to)
      and (links[from].is_group() or feeds_group[from]) {
    feeds_group[to]
  }

  decreases max(from, 0)

  if links.get(from) is some(link) and link.outward.on_start < from {
    is_carried_along(links, feeds_group, link.outward.on_start, to)
  }
}

// Parks a step in a shared counter's lot. A withdrawal leaves its step in a lot, and that counter
// still holds the step, so one that's already parked can stay where it is.
internal fn Lots.join(edit self, paths: Paths, parked: Parked) {
  proved require @is_valid(paths)
  claim @is_valid(paths) and any other: Parked { @has(other) and other.step == parked.step }
  claim every other: Parked {
    if (old self).has(other) { @has(other) }
  }

  claim every other: Parked {
    if @has(other) { other == parked or (old self).has(other) }
  }

  if replace(edit @is_in_lot[parked.step], true) { return }
  @lots[paths.lot_of(parked.at)].steps.push(parked)
  prove @has(parked)
}

internal inline fn Lots.is_empty_at(self, paths: Paths, id: CounterId) -> Bool {
  proved require @is_valid(paths)
  claim id < paths.links.size and paths.links[id].role is :shared(_)
  claim every parked: Parked {
    if result and parked.at == id { not @has(parked) }
  }

  @lots[paths.lot_of(id)].steps.is_empty()
}

// Makes a candidate of the oldest step in a lot. The others needn't be looked at unless it leaves
// something for them, or a burst or a batch takes from the counter.
internal inline fn Lots.release(edit self, paths: Paths, id: CounterId, edit candidates: StepHeap) {
  proved require @is_valid(paths)
  claim @is_valid(paths)
  claim every parked: Parked {
    if @has(parked) { (old self).has(parked) }
  }

  claim every parked: Parked {
    if (old candidates).has(parked) { candidates.has(parked) }
  }

  claim every parked: Parked {
    (@has(parked) or candidates.has(parked))
      == ((old self).has(parked) or (old candidates).has(parked))
  }

  claim every parked: Parked {
    if @has(parked) and parked.at == id { candidates.leads(paths, parked) }
  }

  edit lot = @lots[paths.lot_of(id)]
  if lot.feeds_group {
    for at, parked in lot.steps.heap.unordered() {
      invariant every step in 0..@is_in_lot.size {
        if @is_in_lot[step] {
          (old @is_in_lot)[step] and every i in 0..at { lot.steps.heap.items()[i].step != step }
        }
      }

      invariant every other: Parked {
        candidates.has(other)
          == ((old candidates).has(other) or any i in 0..at { lot.steps.heap.items()[i] == other })
      }

      @is_in_lot[parked.step] = false
      candidates.push(parked)
    }

    lot.steps.heap.clear()
  } else if lot.steps.pop() is some(parked) {
    @is_in_lot[parked.step] = false
    candidates.push(parked)
  }
}

// Whether a step that's still in its lot will get its turn, after a candidate from the same lot.
internal spec fn StepHeap.leads(self, paths: Paths, parked: Parked) -> Bool {
  is_direct(paths.links, parked.at) and any first: Parked {
    @has(first) and first.at == parked.at and first.number <= parked.number
  }
}

internal spec fn Lots.has(self, parked: Parked) -> Bool {
  opaque
  any lot in @lots { lot.steps.has(parked) }
}

internal spec fn Lots.is_valid(self, paths: Paths) -> Bool {
  opaque
  @lots.size == paths.shared_count
    and (every at, lot in @lots {
      every parked: Parked {
        if lot.steps.has(parked) {
          paths.links.get(parked.at)?.role is some(:shared(own)) and own == at
        }
      }
    })
    and (every id, link in paths.links {
      if link.role is :shared(at) {
        at < @lots.size and (@lots[at].feeds_group or is_direct(paths.links, id))
      }
    })
    and every step, is_in_lot in @is_in_lot {
      if is_in_lot {
        any parked: Parked { @has(parked) and parked.step == step }
      }
    }
}
