// Works out which steps take from each counter, so that a refill knows whom it may have freed.

import ./compiler { Mention }
import ./counters { Link, Role, are_ordered, chain_end, leads_to }

// Gives each `untaken` counter its role, and returns how many are shared.
internal fn assign(edit links: List<Link>, mentions: [Mention]) -> u32 {
  spec bare = old links

  proved require are_ordered(bare) and every link in bare { link.role is :burst | :untaken }
  claim have_same_shape(links, bare) and have_own_lots(links, result)
  claim every mention in mentions { is_taker(mention, links, bare) }
  claim every link in links {
    if link.role is :sole(step) {
      any mention in mentions { mention.step == step }
    }
  }

  var shared_count: u32 = 0
  for mention in mentions {
    // This is why a walk may stop at the first counter that's already shared.
    invariant are_busier_outward(links, bare)

    spec earlier = links
    spec first = mention.chains.on_start
    var id = mention.chains.on_start
    while id != chain_end {
      invariant have_same_shape(links, bare) and have_own_lots(links, shared_count)
      invariant every other in 0..links.size {
        if id != chain_end and other <= id {
          links[other] == earlier[other]
            and leads_to(bare, :started, first, other) == leads_to(bare, :started, id, other)
        } else if leads_to(bare, :started, first, other) {
          has_gained(mention.step, earlier[other].role, links[other].role)
        } else {
          links[other] == earlier[other]
        }
      }

      edit link = links[id]
      match link.role {
        :burst => {}
        :untaken => link.role = :sole(mention.step)
        :sole(_) => {
          link.role = :shared(shared_count)
          shared_count += 1
        }
        :shared(_) => break  // So is the rest of the chain.
      }

      id = link.outward.on_start
    }

    proof stay_busier_outward(links, earlier, bare, first, mention.step)
  }

  shared_count
}

// Whether only the roles of limits, sequences and batches differ.
internal spec fn have_same_shape(links: [Link], bare: [Link]) -> Bool {
  links.size == bare.size and every id in 0..links.size {
    links[id].outward == bare[id].outward
      and (links[id].role is :burst) == (bare[id].role is :burst)
      and links[id].is_batch == bare[id].is_batch
  }
}

// Whether each shared counter has a different lot.
internal spec fn have_own_lots(links: [Link], shared_count: Int) -> Bool {
  every id in 0..links.size {
    if links[id].role is :shared(lot) {
      lot < shared_count and every other in 0..id { links[other].role != :shared(lot) }
    }
  }
}

// Whether each counter on a mention's chain has a role that covers its step.
internal spec fn is_taker(mention: Mention, links: [Link], bare: [Link]) -> Bool {
  every id in 0..links.size {
    if leads_to(bare, :started, mention.chains.on_start, id) {
      covers(links[id].role, mention.step)
    }
  }
}

internal spec fn covers(role: Role, step: Int) -> Bool {
  role is :burst | :shared(_) or (role is :sole(taker) and taker == step)
}

// Whether a counter's role has changed as it should for one more step that takes from it.
spec fn has_gained(step: u32, before: Role, after: Role) -> Bool {
  match before {
    :untaken => after == :sole(step)
    :sole(_) => after is :shared(_)
    :burst | :shared(_) => after == before
  }
}

// Whether a counter has at least the takers of those that lead to it, counting up to two.
spec fn are_busier_outward(links: [Link], bare: [Link]) -> Bool {
  every inner in 0..links.size {
    every outer in 0..links.size {
      if leads_to(bare, :started, inner, outer) and links[outer].role is not :burst {
        takers(links[inner].role) <= takers(links[outer].role)
      }
    }
  }
}

spec fn takers(role: Role) -> Int {
  if role is :shared(_) { 2 } else { Int(role is :sole(_)) }
}

proof fn stay_busier_outward(links: [Link], earlier: [Link], bare: [Link], first: Int, step: u32) {
  require links.size == earlier.size, are_busier_outward(earlier, bare)
  require every id in 0..links.size {
    if leads_to(bare, :started, first, id) {
      has_gained(step, earlier[id].role, links[id].role)
    } else {
      links[id] == earlier[id]
    }
  }

  claim are_busier_outward(links, bare)

  prove every inner in 0..links.size {
    every outer in 0..links.size {
      if leads_to(bare, :started, first, inner) and leads_to(bare, :started, inner, outer) {
        leads_to(bare, :started, first, outer)
      }
    }
  } by {
    leads_on(bare, first, inner, outer)
  }
}

proof fn leads_on(links: [Link], first: Int, second: Int, third: Int) {
  claim if leads_to(links, :started, first, second) and leads_to(links, :started, second, third) {
    leads_to(links, :started, first, third)
  }
}
