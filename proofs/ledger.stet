// Why a start or a finish keeps the ledger valid, and leaves held steps held.

part of ledger

internal spec fn are_valid(paths: Paths, counts: [Int], history: [Entry]) -> Bool {
  opaque

  claim if result {
    counts.size == paths.links.size
      and meaning.satisfies(paths.expressions, story_of(paths, history))
  }

  paths.are_counts_after(counts, story_of(paths, history))
    and meaning.satisfies(paths.expressions, story_of(paths, history))
}

internal spec fn meets(paths: Paths, counts: [Int], step: u32, id: CounterId) -> Bool {
  opaque
  step < paths.step_count() and touches(paths.links, counts, :started, paths.chains_for(step), id)
}

// A counter that has run out holds each step that meets it, and its role covers them.
internal proof fn spent_counters_hold(ledger: Ledger, paths: Paths, step: u32, id: CounterId) {
  require ledger.is_valid(paths), ledger.meets(paths, step, id), ledger.is_spent(paths, id)
  claim not allows(paths, ledger.history, step)
  claim paths.links[id].role == :sole(step) or paths.links[id].role is :shared(_)

  compiler.counts_tell_what_is_allowed(
    paths,
    ledger.counters.counts(),
    story_of(paths, ledger.history),
    step,
  )
}

internal proof fn blocks_just_what_is_not_allowed(ledger: Ledger, paths: Paths, step: u32) {
  require ledger.is_valid(paths)
  claim if step < paths.step_count() {
    allows(paths, ledger.history, step) == every id in 0..paths.links.size {
      not counters.blocks(paths.links, ledger.counters.counts(), paths.chains_for(step), id)
    }
  }

  if step < paths.step_count() {
    compiler.counts_tell_what_is_allowed(
      paths,
      ledger.counters.counts(),
      story_of(paths, ledger.history),
      step,
    )
  }
}

proof fn stays_valid(paths: Paths, history: [Entry], entry: Entry, before: [Int], after: [Int]) {
  require are_valid(paths, before, history),
    entry.step < paths.step_count(),
    every count in after { count >= 0 }
  require is_after(after, paths.links, before, entry.kind, paths.chains_for(entry.step))
  claim are_valid(paths, after, history + [entry])

  story = story_of(paths, history)
  longer = story + [paths.happening(entry.kind, entry.step)]
  compiler.counts_follow_history(paths, before, after, story, entry.kind, entry.step)
  compiler.counts_tell_what_holds(paths, after, longer)
}

// A burst between a step and a counter that has run out can't open, since its opener would be held
// by that counter too.
proof fn start_frees_nobody(paths: Paths, before: [Int], after: [Int], step: u32) {
  require is_after(after, paths.links, before, :started, paths.chains_for(step))
  require every id in 0..paths.links.size {
    not counters.blocks(paths.links, before, paths.chains_for(step), id)
  }

  claim every other: u32 {
    every id: CounterId {
      if meets(paths, before, other, id)
          and (is_spent(paths.links, before, id) or is_direct(paths.links, id)) {
        meets(paths, after, other, id)
      }
    }
  } by {
    links = paths.links
    prove every inner in 0..links.size {
      if inner != id
          and reaches(links, before, :started, inner, id)
          and links[inner].role is :burst {
        after[inner] == 0
      }
    } by {
      prove every chains in paths.chains_for(step) {
        if reaches(links, before, :started, chains.on_start, inner) {
          reaches(links, before, :started, chains.on_start, id)
        }
      } by {
        reaches_on(links, before, chains.on_start, inner, id)
      }
    }

    still_meets(paths, before, after, other, id)
  }
}

proof fn finish_opens_no_burst(paths: Paths, before: [Int], after: [Int], step: u32) {
  require is_after(after, paths.links, before, :finished, paths.chains_for(step)),
    every count in after { count >= 0 }
  claim every other: u32 {
    every id: CounterId {
      if meets(paths, before, other, id) { meets(paths, after, other, id) }
    }
  } by {
    still_meets(paths, before, after, other, id)
  }
}

proof fn still_meets(paths: Paths, before: [Int], after: [Int], step: u32, id: CounterId) {
  require keep_bursts_closed(paths.links, before, after, id)
  claim if meets(paths, before, step, id) { meets(paths, after, step, id) }

  prove every chains in paths.chains_for(step) {
    if reaches(paths.links, before, :started, chains.on_start, id) {
      reaches(paths.links, after, :started, chains.on_start, id)
    }
  } by {
    still_reaches(paths.links, before, after, chains.on_start, id)
  }
}

// Whether each burst that passed starts on to this counter still does.
spec fn keep_bursts_closed(links: [Link], before: [Int], after: [Int], id: Int) -> Bool {
  after.size == links.size and every inner in 0..links.size {
    if inner != id and reaches(links, before, :started, inner, id) and links[inner].role is :burst {
      after[inner] == 0
    }
  }
}

proof fn still_reaches(links: [Link], before: [Int], after: [Int], from: Int, to: Int) {
  require keep_bursts_closed(links, before, after, to)
  claim if reaches(links, before, :started, from, to) { reaches(links, after, :started, from, to) }
  decreases max(from, 0)

  if links.get(from) is some(link) and link.outward.on_start < from {
    still_reaches(links, before, after, link.outward.on_start, to)
  }
}

proof fn reaches_on(links: [Link], counts: [Int], first: Int, second: Int, third: Int) {
  claim if reaches(links, counts, :started, first, second)
      and reaches(links, counts, :started, second, third) {
    reaches(links, counts, :started, first, third)
  }
}
