// How walks along a step's chains add up to its whole start or finish.

part of counters

// Whether each counter links only to earlier ones.
internal spec fn are_ordered(links: [Link]) -> Bool {
  links.size <= chain_end and every id, link in links {
    (link.outward.on_start == chain_end or link.outward.on_start < id)
      and (link.outward.on_finish == chain_end or link.outward.on_finish < id)
  }
}

// Like `reaches`, as if every burst let it pass.
internal spec fn leads_to(links: [Link], kind: EventKind, from: Int, to: Int) -> Bool {
  claim if result { 0 <= to <= from < links.size }
  decreases max(from, 0)

  link = links.get(from) else return false
  next = link.outward.toward(kind)
  from == to or (next < from and leads_to(links, kind, next, to))
}

// Whether no counter is on two of a step's chains.
internal spec fn are_apart(links: [Link], step: [Chains]) -> Bool {
  opaque
  every kind: EventKind {
    every j in 0..step.size {
      every i in 0..j {
        every id in 0..links.size {
          not (leads_to(links, kind, step[i].toward(kind), id)
            and leads_to(links, kind, step[j].toward(kind), id))
        }
      }
    }
  }
}

spec fn Counters.has_added(self, amount: Int, id: Int, earlier: Counters) -> Bool {
  0 <= id < @counts().size
    and @counts().size == earlier.counts().size
    and every other in 0..@counts().size {
      @counts()[other] == earlier.counts()[other] + (if other == id { amount } else { 0 })
        and @is_awaited(other) == (other != id and earlier.is_awaited(other))
    }
}

// Whether a walk that began at `from` has got as far as `at`, and has yet to count there.
spec fn is_walked(
  counts: [Int],
  links: [Link],
  before: [Int],
  kind: EventKind,
  from: Int,
  at: Int,
) -> Bool {
  counts.size == links.size and before.size == links.size and every id in 0..links.size {
    if at != chain_end and id <= at {
      counts[id] == before[id]
        and reaches(links, before, kind, from, id) == reaches(links, before, kind, at, id)
    } else {
      counts[id]
        == before[id]
          + if reaches(links, before, kind, from, id) { change_at(links[id], kind) } else { 0 }
    }
  }
}

// The walks that are done haven't changed where the next one goes.
proof fn one_more_chain(
  links: [Link],
  before: [Int],
  now: [Int],
  kind: EventKind,
  step: [Chains],
  at: Int,
) {
  require 0 <= at < step.size,
    are_apart(links, step),
    is_after(now, links, before, kind, step[..at])
  claim every id in 0..links.size {
    now[id]
        + (if reaches(links, now, kind, step[at].toward(kind), id) {
          change_at(links[id], kind)
        } else {
          0
        })
      == before[id]
        + (if touches(links, before, kind, step[..at + 1], id) {
          change_at(links[id], kind)
        } else {
          0
        })
  }

  from = step[at].toward(kind)

  prove every id in 0..links.size {
    reaches(links, now, kind, from, id) == reaches(links, before, kind, from, id)
  } by {
    same_walk(links, before, now, kind, from, id)
  }
}

proof fn same_walk(links: [Link], before: [Int], now: [Int], kind: EventKind, from: Int, to: Int) {
  require before.size == links.size, now.size == links.size
  require every id in 0..links.size {
    if leads_to(links, kind, from, id) { now[id] == before[id] }
  }

  claim reaches(links, now, kind, from, to) == reaches(links, before, kind, from, to)
  decreases max(from, 0)

  if links.get(from) is some(link) and link.outward.toward(kind) < from {
    same_walk(links, before, now, kind, link.outward.toward(kind), to)
  }
}

// Whether a step's start or finish comes to `inner`, which passes it straight to `id`.
internal spec fn is_passed_on(
  links: [Link],
  counts: [Int],
  kind: EventKind,
  step: [Chains],
  inner: Int,
  id: Int,
) -> Bool {
  require 0 <= inner < links.size

  links[inner].outward.toward(kind) == id
    and passes(links, counts, kind, inner)
    and touches(links, counts, kind, step, inner)
}

// A counter is touched by the step itself, or by way of one further in.
internal proof fn comes_by_a_link(
  links: [Link],
  counts: [Int],
  kind: EventKind,
  step: [Chains],
  id: Int,
) {
  require are_ordered(links), 0 <= id < links.size
  claim touches(links, counts, kind, step, id)
    == ((any chains in step { chains.toward(kind) == id })
      or any inner in 0..links.size { is_passed_on(links, counts, kind, step, inner, id) })

  prove every chains in step {
    reaches(links, counts, kind, chains.toward(kind), id)
      == ends_by_a_link(links, counts, kind, chains.toward(kind), id)
  } by {
    has_a_last_link(links, counts, kind, chains.toward(kind), id)
  }
}

spec fn ends_by_a_link(links: [Link], counts: [Int], kind: EventKind, from: Int, to: Int) -> Bool {
  from == to or any inner in 0..links.size {
    links[inner].outward.toward(kind) == to
      and passes(links, counts, kind, inner)
      and reaches(links, counts, kind, from, inner)
  }
}

proof fn has_a_last_link(links: [Link], counts: [Int], kind: EventKind, from: Int, to: Int) {
  require are_ordered(links), 0 <= to < links.size
  claim reaches(links, counts, kind, from, to) == ends_by_a_link(links, counts, kind, from, to)
  decreases max(from, 0)

  if links.get(from) is some(link) {
    next = link.outward.toward(kind)
    if next < from { has_a_last_link(links, counts, kind, next, to) }
  }
}
