// What a compiled description guarantees, and why its counts follow the meaning of its paths.

part of compiler

// Like `chains_of`, for any number.
internal spec fn Paths.chains_for(self, step: Int) -> [Chains] {
  opaque
  if @chain_bounds.get(step) is some(start)
      and @chain_bounds.get(step + 1) is some(end)
      and start <= end <= @chains.size {
    @chains[start..end]
  } else {
    []
  }
}

internal spec fn Paths.happening(self, kind: EventKind, step: Int) -> meaning.Happening {
  meaning.Happening { kind, name: @wording.names.get(step) else "" }
}

// Whether each count is what its clause has seen of a history.
internal spec fn Paths.are_counts_after(
  self,
  counts: [Count],
  history: [meaning.Happening],
) -> Bool {
  opaque

  claim if result { counts.size == @links.size }

  counts.size == @links.size
    and counts.size == @wiring.purposes.size
    and every id in 0..counts.size { @is_count_after(counts[id], @wiring.purposes[id], history) }
}

spec fn Paths.is_count_after(
  self,
  count: Count,
  purpose: Purpose,
  history: [meaning.Happening],
) -> Bool {
  opaque
  batch = count.batch
  count.value == purpose.count_after(history)
    and if purpose.batch is some(form) {
      batch.size == form.size
        and @wording.is_named(batch.closer, form.closer)
        and batch.started == meaning.members(form, :started, history)
        and batch.finished == meaning.members(form, :finished, history)
    }
}

// Whether the links and each step's chains are those of a wiring that's right for the paths.
spec fn Paths.has_wiring(self) -> Bool {
  opaque
  @wiring.implements(@expressions)
    and @chain_bounds.size == @wording.names.size + 1
    and @links.size == @wiring.purposes.size
    and @links.size == @wording.clauses.size
    and (every id, link in @links {
      is_built_for(@wiring.purposes[id], link, @wording.clauses[id])
    })
    and every step, name in @wording.names {
      (every leaf in @wiring.leaves {
        if leaf.name == name {
          any chains in @chains_for(step) { chains == leaf.chains }
        }
      })
        and every chains in @chains_for(step) {
          any leaf in @wiring.leaves { leaf.name == name and chains == leaf.chains }
        }
    }
}

internal spec fn Paths.has_apart_chains(self) -> Bool {
  counters.are_ordered(@links)
    and every step in 0..@wording.names.size { counters.are_apart(@links, @chains_for(step)) }
}

// Whether a refill can tell, from a counter's role, each step that may be waiting for it.
internal spec fn Paths.has_roles(self) -> Bool {
  opaque
  roles.have_own_lots(@links, @shared_count)
    and (every link in @links {
      if link.role is :sole(step) { step < @wording.names.size }
    })
    and every step in 0..@wording.names.size {
      every chains in @chains_for(step) {
        every id in 0..@links.size {
          if leads_to(@links, :started, chains.on_start, id) { roles.covers(@links[id].role, step) }
        }
      }
    }
}

spec fn are_sorted(mentions: [Mention]) -> Bool {
  every j in 0..mentions.size {
    every i in 0..j { mentions[i].step <= mentions[j].step }
  }
}

// Whether the mentions before `bound` are just those of earlier steps.
spec fn is_bound(mentions: [Mention], step: Int, bound: Int) -> Bool {
  0 <= bound <= mentions.size
    and every at in 0..mentions.size { (at < bound) == (mentions[at].step < step) }
}

// Whether the mentions are the wiring's leaves, in any order.
spec fn are_leaves(mentions: [Mention], wiring: Wiring, wording: Wording) -> Bool {
  (every mention in mentions {
    any leaf in wiring.leaves { wording.is_step(mention, leaf) }
  })
    and every leaf in wiring.leaves {
      any mention in mentions { wording.is_step(mention, leaf) }
    }
}

// Whether each step's chains are those of its mentions.
spec fn Paths.groups(self, mentions: [Mention]) -> Bool {
  @chain_bounds.size == @wording.names.size + 1 and every step in 0..@wording.names.size {
    start = @chain_bounds[step]
    chains = @chains_for(step)
    start + chains.size <= mentions.size
      and (every i in 0..chains.size {
        mentions[start + i].step == step and mentions[start + i].chains == chains[i]
      })
      and every at, mention in mentions {
        if mention.step == step {
          start <= at < start + chains.size and chains[at - start] == mention.chains
        }
      }
  }
}

spec fn go_as_wired(links: [Link], wiring: Wiring) -> Bool {
  links.size == wiring.purposes.size
    and links.size <= chain_end
    and every id in 0..links.size { links[id].outward == wiring.purposes[id].outward }
}

proof fn roles_are_right(links: [Link], bare: [Link], mentions: [Mention]) {
  require roles.have_same_shape(links, bare),
    every mention in mentions { roles.is_taker(mention, links, bare) }
  claim every mention in mentions { roles.is_taker(mention, links, links) }
}

// A chain never leaves its path.
proof fn paths_are_apart(wiring: Wiring, links: [Link]) {
  require wiring.is_ordered(), go_as_wired(links, wiring)
  claim every kind: EventKind {
    every leaf in wiring.leaves {
      every id in 0..links.size {
        if leads_to(links, kind, leaf.chains.toward(kind), id) {
          wiring.purposes[id].path == leaf.path
        }
      }
    }
  } by {
    stays_in_path(wiring, links, kind, leaf.chains.toward(kind), id)
  }
}

proof fn stays_in_path(wiring: Wiring, links: [Link], kind: EventKind, from: Int, to: Int) {
  require wiring.is_ordered(), go_as_wired(links, wiring)
  claim if leads_to(links, kind, from, to) {
    wiring.purposes[to].path == wiring.purposes[from].path
  }

  decreases max(from, 0)

  if links.get(from) is some(link) and link.outward.toward(kind) < from {
    stays_in_path(wiring, links, kind, link.outward.toward(kind), to)
  }
}

// A closing step comes to its batch's counter before any other.
internal proof fn closers_begin_at_their_batches(
  paths: Paths,
  counts: [Count],
  history: [meaning.Happening],
  step: u32,
  id: Int,
) {
  require paths.are_counts_after(counts, history), counters.closes(paths.links, counts, step, id)
  claim every chains in paths.chains_for(step) {
    if leads_to(paths.links, :started, chains.on_start, id) { chains.on_start == id }
  }

  prove any chains in paths.chains_for(step) {
    chains.on_start == id and leads_to(paths.links, :started, chains.toward(:started), id)
  }
}

// The paths hold just when no limit, `;` or batch has a count below zero.
internal proof fn counts_tell_what_holds(
  paths: Paths,
  counts: [Count],
  history: [meaning.Happening],
) {
  require paths.are_counts_after(counts, history)
  claim meaning.all_hold(paths.expressions, history)
    == every id in 0..counts.size { paths.links[id].role is :burst or counts[id].value >= 0 }

  probe = Probe { history, next: paths.happening(:started, 0) }
  unfold paths.has_wiring()
  unfold paths.wiring.implements(paths.expressions)
  unfold paths.wiring.affords(history)
  prove paths.wiring.affords(probe.history) == meaning.all_hold(paths.expressions, probe.history)
}

// The paths allow a step just when no counter blocks it.
internal proof fn counts_tell_what_is_allowed(
  paths: Paths,
  counts: [Count],
  history: [meaning.Happening],
  step: u32,
) {
  require paths.are_counts_after(counts, history),
    step < paths.step_count(),
    every count in counts { count.is_possible() }
  claim meaning.allows(paths.expressions, history, paths.happening(:started, step).name)
    == every id in 0..counts.size {
      not counters.blocks(paths.links, counts, step, paths.chains_for(step), id)
    }

  after = range_list(0, counts.size).map(id => {
    if touches(paths.links, counts, starting(step), paths.chains_for(step), id) {
      counts[id].after(paths.links[id], starting(step))
    } else {
      counts[id]
    }
  })

  counts_follow_history(paths, counts, after, history, starting(step))
  counts_tell_what_holds(paths, after, history + [paths.happening(:started, step)])
}

// Walking a step's chains leaves the counts that the longer history calls for.
internal proof fn counts_follow_history(
  paths: Paths,
  before: [Count],
  after: [Count],
  history: [meaning.Happening],
  move: Move,
) {
  require paths.are_counts_after(before, history), move.step < paths.step_count()
  require counters.is_after(after, paths.links, before, move, paths.chains_for(move.step))
  claim paths.are_counts_after(after, history + [paths.happening(move.kind, move.step)])

  touches_what_should_see(paths, before, history, move, 0)
}

// A walk comes to just the counters that should see it. This goes from the inner counters outward.
proof fn touches_what_should_see(
  paths: Paths,
  counts: [Count],
  history: [meaning.Happening],
  move: Move,
  lowest: Int,
) {
  require paths.are_counts_after(counts, history), move.step < paths.step_count(), lowest >= 0
  require paths.wiring.purposes.size == paths.links.size
  claim every id in lowest..paths.links.size {
    touches(paths.links, counts, move, paths.chains_for(move.step), id)
      == paths.wiring.purposes[id].should_see(Probe {
        history,
        next: paths.happening(move.kind, move.step),
      })
  }

  decreases max(paths.links.size - lowest, 0)

  if lowest < paths.links.size {
    touches_what_should_see(paths, counts, history, move, lowest + 1)
    (links, chains, wiring) = (paths.links, paths.chains_for(move.step), paths.wiring)
    probe = Probe { history, next: paths.happening(move.kind, move.step) }
    counters.comes_by_a_link(links, counts, move, chains, lowest)

    // The walk goes where the wiring sends it.
    prove touches(links, counts, move, chains, lowest) == wiring.sends(probe, lowest)

    // The compiler proved that that's where it should go.
    prove wiring.sends(probe, lowest) == wiring.purposes[lowest].should_see(probe)
  }
}
