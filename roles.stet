// Works out which steps take from each counter, so that a refill knows whom it may have freed.

import ./compiler { Mention }
import ./counters { Link, chain_end }

// Gives each `untaken` counter its role, and returns how many are shared.
internal fn assign(edit links: List<Link>, mentions: [Mention]) -> u32 {
  var shared_count: u32 = 0
  for mention in mentions {
    var id = mention.chains.on_start
    while id != chain_end {
      edit link = links[id]
      match link.role {
        :burst => {}
        :untaken => link.role = :sole(mention.step)
        :sole(_) => {
          link.role = :shared(shared_count)
          shared_count += 1
        }
        :shared(_) => break  // So is the rest of the chain.
      }

      id = link.outward.on_start
    }
  }

  shared_count
}
