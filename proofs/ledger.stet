// Why a start or a finish keeps the ledger valid, and leaves held steps held.

part of ledger

internal spec fn are_valid(paths: Paths, counts: [Count], history: [Entry]) -> Bool {
  opaque

  claim if result {
    counts.size == paths.links.size
      and meaning.satisfies(paths.expressions, story_of(paths, history))
  }

  paths.are_counts_after(counts, story_of(paths, history))
    and meaning.satisfies(paths.expressions, story_of(paths, history))
}

internal spec fn meets(paths: Paths, counts: [Count], step: u32, id: CounterId) -> Bool {
  opaque
  step < paths.step_count()
    and touches(paths.links, counts, starting(step), paths.chains_for(step), id)
    and needs(paths.links, counts, step, id)
}

// A counter that has run out holds each step that meets it, and its role covers them.
internal proof fn spent_counters_hold(ledger: Ledger, paths: Paths, step: u32, id: CounterId) {
  require ledger.is_valid(paths), ledger.meets(paths, step, id), ledger.is_spent(paths, id)
  claim not allows(paths, ledger.history, step)
  claim paths.links[id].role == :sole(step) or paths.links[id].role is :shared(_)

  compiler.counts_tell_what_is_allowed(
    paths,
    ledger.counters.counts(),
    story_of(paths, ledger.history),
    step,
  )
}

internal proof fn blocks_just_what_is_not_allowed(ledger: Ledger, paths: Paths, step: u32) {
  require ledger.is_valid(paths)
  claim if step < paths.step_count() {
    allows(paths, ledger.history, step) == every id in 0..paths.links.size {
      not counters.blocks(paths.links, ledger.counters.counts(), step, paths.chains_for(step), id)
    }
  }

  if step < paths.step_count() {
    compiler.counts_tell_what_is_allowed(
      paths,
      ledger.counters.counts(),
      story_of(paths, ledger.history),
      step,
    )
  }
}

proof fn stays_valid(
  paths: Paths,
  history: [Entry],
  entry: Entry,
  before: [Count],
  after: [Count],
) {
  require are_valid(paths, before, history),
    entry.step < paths.step_count(),
    every count in after { count.is_possible() }
  require is_after(
    after,
    paths.links,
    before,
    Move { kind: entry.kind, step: entry.step },
    paths.chains_for(entry.step),
  )
  claim are_valid(paths, after, history + [entry])

  story = story_of(paths, history)
  longer = story + [paths.happening(entry.kind, entry.step)]
  compiler.counts_follow_history(paths, before, after, story, Move {
    kind: entry.kind,
    step: entry.step,
  })

  compiler.counts_tell_what_holds(paths, after, longer)
}

// A burst or a batch between a step and a counter that has run out can't open, since its opener
// would be held by that counter too.
proof fn start_frees_nobody(
  paths: Paths,
  history: [Entry],
  before: [Count],
  after: [Count],
  step: u32,
) {
  require are_valid(paths, before, history)
  require is_after(after, paths.links, before, starting(step), paths.chains_for(step))
  require every id in 0..paths.links.size {
    not counters.blocks(paths.links, before, step, paths.chains_for(step), id)
  }

  claim every other: u32 {
    every id: CounterId {
      if meets(paths, before, other, id)
          and (is_spent(paths.links, before, id) or is_direct(paths.links, id)) {
        meets(paths, after, other, id)
      }
    }
  } by {
    closes_at_once(paths, history, before, step)
    if not closes(paths.links, before, other, id) {
      opens_no_group(paths.links, before, after, step, paths.chains_for(step), other, id)
      still_meets(paths, before, after, other, id)
    }
  }
}

// Whether the only batch on a chain that `step` may close is at its very beginning.
spec fn closes_only_first(links: [Link], counts: [Count], step: u32, first: Int) -> Bool {
  every id in 0..links.size {
    if leads_to(links, :started, first, id) and closes(links, counts, step, id) { id == first }
  }
}

proof fn closes_at_once(paths: Paths, history: [Entry], counts: [Count], step: u32) {
  require are_valid(paths, counts, history)
  claim every chains in paths.chains_for(step) {
    closes_only_first(paths.links, counts, step, chains.on_start)
  }

  prove every id in 0..paths.links.size {
    if closes(paths.links, counts, step, id) {
      every chains in paths.chains_for(step) {
        if leads_to(paths.links, :started, chains.on_start, id) { chains.on_start == id }
      }
    }
  } by {
    compiler.closers_begin_at_their_batches(paths, counts, story_of(paths, history), step, id)
  }
}

proof fn opens_no_group(
  links: [Link],
  before: [Count],
  after: [Count],
  step: u32,
  step_chains: [counters.Chains],
  other: u32,
  id: Int,
) {
  require is_after(after, links, before, starting(step), step_chains)
  require every chains in step_chains { closes_only_first(links, before, step, chains.on_start) }
  require needs(links, before, other, id), not closes(links, before, other, id)
  require is_spent(links, before, id) or is_direct(links, id),
    not counters.blocks(links, before, step, step_chains, id)
  claim keep_groups_closed(links, before, after, other, id) and needs(links, after, other, id)

  prove every inner in 0..links.size {
    every chains in step_chains {
      if reaches(links, before, starting(step), chains.on_start, inner)
          and reaches(links, before, starting(other), inner, id)
          and not closes(links, before, step, chains.on_start) {
        reaches(links, before, starting(step), chains.on_start, id)
      }
    }
  } by {
    reaches_on(links, before, step, other, chains.on_start, inner, id)
  }
}

proof fn finish_opens_no_group(paths: Paths, before: [Count], after: [Count], step: u32) {
  require is_after(after, paths.links, before, finishing(step), paths.chains_for(step)),
    every count in after { count.is_possible() }
  claim every other: u32 {
    every id: CounterId {
      if meets(paths, before, other, id) { meets(paths, after, other, id) }
    }
  } by {
    still_meets(paths, before, after, other, id)
  }
}

proof fn still_meets(paths: Paths, before: [Count], after: [Count], step: u32, id: CounterId) {
  require keep_groups_closed(paths.links, before, after, step, id),
    needs(paths.links, after, step, id)
  claim if meets(paths, before, step, id) { meets(paths, after, step, id) }

  prove every chains in paths.chains_for(step) {
    if reaches(paths.links, before, starting(step), chains.on_start, id) {
      reaches(paths.links, after, starting(step), chains.on_start, id)
    }
  } by {
    still_reaches(paths.links, before, after, step, chains.on_start, id)
  }
}

// Whether each burst or batch that passed a step's starts on to this counter still does.
spec fn keep_groups_closed(
  links: [Link],
  before: [Count],
  after: [Count],
  step: u32,
  id: Int,
) -> Bool {
  every inner in 0..links.size {
    if inner != id and reaches(links, before, starting(step), inner, id) {
      passes(links, after, starting(step), inner)
    }
  }
}

proof fn still_reaches(
  links: [Link],
  before: [Count],
  after: [Count],
  step: u32,
  from: Int,
  to: Int,
) {
  require keep_groups_closed(links, before, after, step, to)
  claim if reaches(links, before, starting(step), from, to) {
    reaches(links, after, starting(step), from, to)
  }

  decreases max(from, 0)

  if links.get(from) is some(link) and link.outward.on_start < from {
    still_reaches(links, before, after, step, link.outward.on_start, to)
  }
}

// A start that closes nothing on its way gets as far as any other's would.
proof fn reaches_on(
  links: [Link],
  counts: [Count],
  step: u32,
  other: u32,
  first: Int,
  second: Int,
  third: Int,
) {
  require every id in 0..links.size {
    if leads_to(links, :started, first, id) { not closes(links, counts, step, id) }
  }

  claim if reaches(links, counts, starting(step), first, second)
      and reaches(links, counts, starting(other), second, third) {
    reaches(links, counts, starting(step), first, third)
  }

  decreases max(first, 0)

  if links.get(first) is some(link) and link.outward.on_start < first {
    next = link.outward.on_start
    reaches_on(links, counts, step, other, next, min(second, next), third)
  }
}
