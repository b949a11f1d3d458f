// How walks along a step's chains add up to its whole start or finish.

part of counters

// Whether each counter links only to earlier ones.
internal spec fn are_ordered(links: [Link]) -> Bool {
  links.size <= chain_end and every id, link in links {
    (link.outward.on_start == chain_end or link.outward.on_start < id)
      and (link.outward.on_finish == chain_end or link.outward.on_finish < id)
  }
}

// Like `reaches`, as if every burst and every batch let it pass.
internal spec fn leads_to(links: [Link], kind: EventKind, from: Int, to: Int) -> Bool {
  claim if result { 0 <= to <= from < links.size }
  decreases max(from, 0)

  link = links.get(from) else return false
  next = link.outward.toward(kind)
  from == to or (next < from and leads_to(links, kind, next, to))
}

// Whether no counter is on two of a step's chains.
internal spec fn are_apart(links: [Link], step_chains: [Chains]) -> Bool {
  opaque
  every kind: EventKind {
    every j in 0..step_chains.size {
      every i in 0..j {
        every id in 0..links.size {
          not (leads_to(links, kind, step_chains[i].toward(kind), id)
            and leads_to(links, kind, step_chains[j].toward(kind), id))
        }
      }
    }
  }
}

spec fn Counters.has_added(self, amount: Int, id: Int, earlier: Counters) -> Bool {
  0 <= id < @counts().size
    and @counts().size == earlier.counts().size
    and every other in 0..@counts().size {
      before = earlier.counts()[other]
      @counts()[other]
          == (if other == id { Count { ..before, value: before.value + amount } } else { before })
        and @is_awaited(other) == (other != id and earlier.is_awaited(other))
    }
}

spec fn Counters.has_counted_in_batch(self, move: Move, id: Int, earlier: Counters) -> Bool {
  Count { value, batch } = earlier.counts().get(id) else return false
  @counts().size == earlier.counts().size
    and @counts()[id] == Count { value: value + batch.change(move), batch: batch.after(move) }
    and every other in 0..@counts().size {
      other == id
        or (@counts()[other] == earlier.counts()[other]
          and @is_awaited(other) == earlier.is_awaited(other))
    }
}

// Whether a walk that began at `from` has got as far as `at`, and has yet to count there.
spec fn is_walked(
  counts: [Count],
  links: [Link],
  before: [Count],
  move: Move,
  from: Int,
  at: Int,
) -> Bool {
  counts.size == links.size and before.size == links.size and every id in 0..links.size {
    if at != chain_end and id <= at {
      counts[id] == before[id]
        and reaches(links, before, move, from, id) == reaches(links, before, move, at, id)
    } else {
      counts[id]
        == if reaches(links, before, move, from, id) {
          before[id].after(links[id], move)
        } else {
          before[id]
        }
    }
  }
}

// The walks that are done haven't changed where the next one goes.
proof fn one_more_chain(
  links: [Link],
  before: [Count],
  now: [Count],
  move: Move,
  step_chains: [Chains],
  at: Int,
) {
  require 0 <= at < step_chains.size,
    are_apart(links, step_chains),
    is_after(now, links, before, move, step_chains[..at])
  claim every id in 0..links.size {
    walked = if reaches(links, now, move, step_chains[at].toward(move.kind), id) {
      now[id].after(links[id], move)
    } else {
      now[id]
    }

    walked
      == if touches(links, before, move, step_chains[..at + 1], id) {
        before[id].after(links[id], move)
      } else {
        before[id]
      }
  }

  from = step_chains[at].toward(move.kind)

  prove every id in 0..links.size {
    reaches(links, now, move, from, id) == reaches(links, before, move, from, id)
  } by {
    same_walk(links, before, now, move, from, id)
  }
}

proof fn same_walk(links: [Link], before: [Count], now: [Count], move: Move, from: Int, to: Int) {
  require before.size == links.size, now.size == links.size
  require every id in 0..links.size {
    if leads_to(links, move.kind, from, id) { now[id] == before[id] }
  }

  claim reaches(links, now, move, from, to) == reaches(links, before, move, from, to)
  decreases max(from, 0)

  if links.get(from) is some(link) and link.outward.toward(move.kind) < from {
    same_walk(links, before, now, move, link.outward.toward(move.kind), to)
  }
}

// Whether a step's start or finish comes to `inner`, which passes it straight to `id`.
internal spec fn is_passed_on(
  links: [Link],
  counts: [Count],
  move: Move,
  step_chains: [Chains],
  inner: Int,
  id: Int,
) -> Bool {
  require 0 <= inner < links.size

  links[inner].outward.toward(move.kind) == id
    and passes(links, counts, move, inner)
    and touches(links, counts, move, step_chains, inner)
}

// A counter is touched by the step itself, or by way of one further in.
internal proof fn comes_by_a_link(
  links: [Link],
  counts: [Count],
  move: Move,
  step_chains: [Chains],
  id: Int,
) {
  require are_ordered(links), 0 <= id < links.size
  claim touches(links, counts, move, step_chains, id)
    == ((any chains in step_chains { chains.toward(move.kind) == id })
      or any inner in 0..links.size { is_passed_on(links, counts, move, step_chains, inner, id) })

  prove every chains in step_chains {
    reaches(links, counts, move, chains.toward(move.kind), id)
      == ends_by_a_link(links, counts, move, chains.toward(move.kind), id)
  } by {
    has_a_last_link(links, counts, move, chains.toward(move.kind), id)
  }
}

spec fn ends_by_a_link(links: [Link], counts: [Count], move: Move, from: Int, to: Int) -> Bool {
  from == to or any inner in 0..links.size {
    links[inner].outward.toward(move.kind) == to
      and passes(links, counts, move, inner)
      and reaches(links, counts, move, from, inner)
  }
}

proof fn has_a_last_link(links: [Link], counts: [Count], move: Move, from: Int, to: Int) {
  require are_ordered(links), 0 <= to < links.size
  claim reaches(links, counts, move, from, to) == ends_by_a_link(links, counts, move, from, to)
  decreases max(from, 0)

  if links.get(from) is some(link) {
    next = link.outward.toward(move.kind)
    if next < from { has_a_last_link(links, counts, move, next, to) }
  }
}
