// What each counter of a compiled description stands for, and why that's what the chains count.
// Only proofs use it.

import ./counters { Chains, chain_end }
import ./meaning { Happening, counts_for, times }
import ./syntax { BatchForm, Expression }

// A counter, which is in the given `path`. It's meant to see each start of `starter` and each
// finish of `finisher`. Those are the two sides of a `;`, or are both the inside of a limit, a
// burst or a batch. A batch's counter also sees its closing step.
internal spec data Purpose {
  path: Int,
  outward: Chains,
  starter: Expression,
  finisher: Expression,
  is_burst: Bool = false,
  initial_count: Int = 0,
  batch: BatchForm? = none,
}

// A place where a path names a step.
internal spec data Leaf { name: Text, path: Int, chains: Chains }

internal spec data Wiring { purposes: List<Purpose> = [], leaves: List<Leaf> = [] }

// Any history at all, and something that might happen next.
internal spec data Probe { history: List<Happening>, next: Happening }

internal spec fn Purpose.closer(self) -> Text? { @batch?.closer }

internal spec fn Purpose.count_after(self, history: [Happening]) -> Int {
  if @batch is some(batch) {
    return 1
      - Int(meaning.has_members_under_way(batch, history))
      - meaning.running(batch.closer, history)
  }

  added = times(@starter, :started, history) - times(@finisher, :finished, history)
  if @is_burst { @initial_count + added } else { @initial_count - added }
}

internal spec fn Purpose.should_see(self, probe: Probe) -> Bool {
  probe.next.name == @closer()
    or counts_for(
      if probe.next.kind == :started { @starter } else { @finisher },
      probe.history,
      probe.next,
    )
}

internal spec fn Purpose.passes_on(self, probe: Probe) -> Bool {
  if @batch is some(batch) {
    return meaning.counts_for_batch(batch, probe.history, probe.next)
  }

  @should_see(probe)
    and (not @is_burst or @count_after(probe.history) == Int(probe.next.kind == :finished))
}

// Whether a happening is sent to a counter, by the step itself or by a counter further in.
internal spec fn Wiring.sends(self, probe: Probe, id: Int) -> Bool {
  opaque
  (any leaf in @leaves {
    leaf.chains.toward(probe.next.kind) == id and leaf.name == probe.next.name
  })
    or any inner in @purposes {
      inner.outward.toward(probe.next.kind) == id and inner.passes_on(probe)
    }
}

// Whether a history leaves no limit, `;` or batch with a count below zero.
internal spec fn Wiring.affords(self, history: [Happening]) -> Bool {
  opaque
  every purpose in @purposes { purpose.is_burst or purpose.count_after(history) >= 0 }
}

// Whether a counter's closing step, if it has one, has a chain that begins there.
internal spec fn Wiring.has_closer(self, id: Int) -> Bool {
  opaque
  if @purposes.get(id)?.closer() is some(name) {
    any leaf in @leaves { leaf.name == name and leaf.chains.on_start == id }
  }
}

// Whether each link goes to an earlier counter in the same path.
internal spec fn Wiring.is_ordered(self) -> Bool {
  opaque
  (every leaf in @leaves { @are_in_path(leaf.chains, leaf.path, @purposes.size) })
    and every id, purpose in @purposes { @are_in_path(purpose.outward, purpose.path, id) }
}

internal spec fn Wiring.are_in_path(self, chains: Chains, path: Int, end: Int) -> Bool {
  (chains.on_start == chain_end
      or (chains.on_start < end and @purposes.get(chains.on_start)?.path == path))
    and (chains.on_finish == chain_end
      or (chains.on_finish < end and @purposes.get(chains.on_finish)?.path == path))
}

// Whether the counters are right for these paths: each is sent just what it should see, and they
// run out just when a path is broken.
internal spec fn Wiring.implements(self, paths: [Expression]) -> Bool {
  opaque
  (every probe: Probe {
    every id in 0..@purposes.size { @sends(probe, id) == @purposes[id].should_see(probe) }
  })
    and (every id in 0..@purposes.size { @has_closer(id) })
    and every probe: Probe {
      @affords(probe.history) == meaning.all_hold(paths, probe.history)
    }
}

// Whether this is `earlier` with one more part of a path. The part's own counters are right, what
// `is_sent` goes on to `outer`, and its counters run out unless it `holds`.
internal spec fn Wiring.adds(
  self,
  earlier: Wiring,
  outer: Chains,
  is_sent: fn(Probe) -> Bool,
  holds: fn(Probe) -> Bool,
) -> Bool {
  @extends(earlier, outer, is_sent, holds)
    and (every id in earlier.purposes.size..@purposes.size { @has_closer(id) })
    and every probe: Probe {
      every id in earlier.purposes.size..@purposes.size {
        @sends(probe, id) == @purposes[id].should_see(probe)
      }
    }
}

// Whether this is `earlier` with the first stages of a sequence, and a counter after each. The last
// of those is `on_start`, which has yet to be sent the next stage's starts.
internal spec fn Wiring.adds_stages(
  self,
  earlier: Wiring,
  outer: Chains,
  stages: [Expression],
  count: Int,
  on_start: Int,
) -> Bool {
  0 <= count < stages.size
    and @extends(
      earlier,
      outer,
      probe => count > 0
        and probe.next.kind == :started
        and counts_for(stages[0], probe.history, probe.next),
      probe => (every i in 0..count { meaning.holds(stages[i], probe.history) })
        and every i in 1..count + 1 { meaning.follows(stages[i - 1], stages[i], probe.history) },
    )
    and (every id in earlier.purposes.size..@purposes.size { @has_closer(id) })
    and (if count == 0 {
      on_start == outer.on_start and @purposes.size == earlier.purposes.size
    } else {
      earlier.purposes.size <= on_start < @purposes.size
        and identical(@purposes[on_start].starter, stages[count])
        and @purposes[on_start].batch is none
    })
    and every probe: Probe {
      every id in earlier.purposes.size..@purposes.size {
        @sends(probe, id)
          == (@purposes[id].should_see(probe)
            and not (id == on_start and probe.next.kind == :started))
      }
    }
}

// Like `adds`, but the part's own counters may be unfinished.
internal spec fn Wiring.extends(
  self,
  earlier: Wiring,
  outer: Chains,
  is_sent: fn(Probe) -> Bool,
  holds: fn(Probe) -> Bool,
) -> Bool {
  earlier.purposes.size <= @purposes.size
    and (every id in 0..earlier.purposes.size { identical(@purposes[id], earlier.purposes[id]) })
    and (every id in 0..earlier.purposes.size { @has_closer(id) or not earlier.has_closer(id) })
    and (every probe: Probe {
      @affords(probe.history) == (earlier.affords(probe.history) and holds(probe))
    })
    and every probe: Probe {
      every id in 0..earlier.purposes.size {
        @sends(probe, id)
          == (earlier.sends(probe, id) or (outer.toward(probe.next.kind) == id and is_sent(probe)))
      }
    }
}

internal spec fn Wiring.with_leaf(self, leaf: Leaf) -> Wiring {
  opaque

  claim identical(result.purposes, @purposes) and result.leaves == @leaves + [leaf]
  claim if @is_ordered() and @are_in_path(leaf.chains, leaf.path, @purposes.size) {
    result.is_ordered()
  }

  claim result.adds(self, leaf.chains, probe => probe.next.name == leaf.name, _ => true)

  Wiring { purposes: @purposes, leaves: @leaves + [leaf] }
}

internal spec fn Wiring.with_counter(self, purpose: Purpose) -> Wiring {
  opaque

  require @is_ordered(),
    @are_in_path(purpose.outward, purpose.path, @purposes.size),
    @purposes.size < chain_end
  claim identical(result.purposes, @purposes + [purpose]) and result.leaves == @leaves
  claim result.is_ordered()
  claim result.extends(
    self,
    purpose.outward,
    probe => purpose.passes_on(probe),
    probe => purpose.is_burst or purpose.count_after(probe.history) >= 0,
  )
  claim every probe: Probe { not result.sends(probe, @purposes.size) }

  Wiring { purposes: @purposes + [purpose], leaves: @leaves }
}
