// Why no waiting step is forgotten: it's parked at a marked counter, or is about to be tried.

part of dispatcher

// What holds between calls.
internal spec fn Dispatcher.is_settled(self, paths: Paths) -> Bool {
  claim if result {
    every ticket: Ticket {
      if @tickets.is_waiting(ticket) {
        @is_held(paths, ticket.step) and not allows(paths, @ledger.history, ticket.step)
      }
    }
  } by {
    held_steps_are_not_allowed(self, paths)
  }

  @is_tended(paths) and @has_no_candidates()
}

// What holds between one candidate and the next.
spec fn Dispatcher.is_tended(self, paths: Paths) -> Bool {
  @is_sound(paths) and @neglects_nobody(paths) and @watches_all(paths)
}

// The same, but for the steps at counters that have just been refilled.
spec fn Dispatcher.is_tended_but_at(self, paths: Paths, refilled: [CounterId]) -> Bool {
  @is_sound(paths)
    and (every parked: Parked {
      if @is_neglected(paths, parked) { refilled.has(parked.at) }
    })
    and every ticket: Ticket {
      if @tickets.is_waiting(ticket) {
        @is_watched(paths, ticket.step) or any id in refilled { is_own(paths, id, ticket.step) }
      }
    }
}

// Like `is_settled`, but for two operations that are each alone in line for their steps.
spec fn Dispatcher.is_settled_but_for(self, paths: Paths, older: Ticket?, newer: Ticket?) -> Bool {
  @is_sound(paths)
    and @neglects_nobody(paths)
    and @has_no_candidates()
    and (if older is some(first) { @is_oldest_of_step(first) })
    and (if newer is some(second) {
      @is_oldest_of_step(second) and older is some(first) and first.number < second.number
    })
    and every ticket: Ticket {
      if @tickets.is_waiting(ticket) {
        @is_watched(paths, ticket.step) or older == ticket or newer == ticket
      }
    }
}

// Like `is_tended`, when the oldest candidate has just been taken out.
spec fn Dispatcher.is_turn_of(self, paths: Paths, candidate: Parked) -> Bool {
  @is_sound(paths)
    and @is_early(candidate)
    and (every other: Parked {
      if @candidates.has(other) { candidate.number <= other.number }
    })
    and (every parked: Parked {
      if @is_neglected(paths, parked) {
        parked.at == candidate.at
          and is_direct(paths.links, parked.at)
          and candidate.number <= parked.number
      }
    })
    and every ticket: Ticket {
      if @tickets.is_waiting(ticket) {
        @is_watched(paths, ticket.step) or ticket.step == candidate.step
      }
    }
}

// What holds all the time.
spec fn Dispatcher.is_sound(self, paths: Paths) -> Bool {
  @ledger.is_valid(paths)
    and @lots.is_valid(paths)
    and @tickets.is_valid()
    and @tickets.step_count() == paths.step_count()
    and (every parked: Parked {
      if @candidates.has(parked) { @is_early(parked) }
    })
    and every parked: Parked {
      if @lots.has(parked) {
        @is_early(parked) and parked.at < chain_end and @ledger.meets(paths, parked.step, parked.at)
      }
    }
}

// Whether a step's place is no later than any of its operations, even one that has yet to come.
spec fn Dispatcher.is_early(self, parked: Parked) -> Bool {
  parked.step < @tickets.step_count()
    and parked.number <= @tickets.next_number
    and every ticket: Ticket {
      if @tickets.is_waiting(ticket) and ticket.step == parked.step {
        parked.number <= ticket.number
      }
    }
}

spec fn Dispatcher.is_oldest_of_step(self, oldest: Ticket) -> Bool {
  @tickets.is_waiting(oldest) and every ticket: Ticket {
    if @tickets.is_waiting(ticket) and ticket.step == oldest.step { oldest.number <= ticket.number }
  }
}

spec fn Dispatcher.has_no_candidates(self) -> Bool {
  every parked: Parked { not @candidates.has(parked) }
}

spec fn Dispatcher.neglects_nobody(self, paths: Paths) -> Bool {
  every parked: Parked { not @is_neglected(paths, parked) }
}

spec fn Dispatcher.watches_all(self, paths: Paths) -> Bool {
  every ticket: Ticket {
    if @tickets.is_waiting(ticket) { @is_watched(paths, ticket.step) }
  }
}

// Whether a step is in a lot that nothing will come back to.
spec fn Dispatcher.is_neglected(self, paths: Paths, parked: Parked) -> Bool {
  @lots.has(parked)
    and not @ledger.is_awaited(paths, parked.at)
    and not @candidates.leads(paths, parked)
}

spec fn Dispatcher.is_watched(self, paths: Paths, step: u32) -> Bool {
  (any parked: Parked {
    (@lots.has(parked) or @candidates.has(parked)) and parked.step == step
  }) or any id: CounterId { is_own(paths, id, step) and @is_held_at(paths, step, id) }
}

// Whether a step is parked at a marked counter, whose refill would be reported and would find it.
internal spec fn Dispatcher.is_held(self, paths: Paths, step: u32) -> Bool {
  (any parked: Parked {
    @lots.has(parked) and parked.step == step and @is_held_at(paths, step, parked.at)
  }) or any id: CounterId { is_own(paths, id, step) and @is_held_at(paths, step, id) }
}

spec fn Dispatcher.is_held_at(self, paths: Paths, step: u32, id: CounterId) -> Bool {
  @ledger.is_awaited(paths, id) and @ledger.meets(paths, step, id)
}

spec fn is_own(paths: Paths, id: CounterId, step: u32) -> Bool {
  id < paths.links.size and paths.links[id].role == :sole(step)
}

spec fn Dispatcher.overlooks_no_more(self, paths: Paths, earlier: Dispatcher) -> Bool {
  (every parked: Parked {
    if @is_neglected(paths, parked) { earlier.is_neglected(paths, parked) }
  })
    and every step: u32 {
      if earlier.is_watched(paths, step) { @is_watched(paths, step) }
    }
}

// Whether no operation has changed, and no permission has been taken or given.
spec fn Dispatcher.has_only_moved_steps(self, earlier: Dispatcher) -> Bool {
  identical(@tickets, earlier.tickets) and @ledger.has_same_permissions_as(earlier.ledger)
}

spec fn Dispatcher.has_started(self, paths: Paths, ticket: Ticket, earlier: Dispatcher) -> Bool {
  is_next(paths, earlier.tickets, earlier.ledger.history, [], ticket)
    and @ledger.has_added(start_of(ticket), earlier.ledger)
    and @tickets.status_of(ticket) == :running
    and @tickets.has_changed_only(ticket, earlier.tickets)
}

// Like `has_finished`, for the starts alone.
spec fn Dispatcher.has_served(self, paths: Paths, started: [Ticket], earlier: Dispatcher) -> Bool {
  @ledger.history == earlier.ledger.history + starts_of(started)
    and are_in_turn(paths, earlier.tickets, earlier.ledger.history, started)
    and @ledger.records_like(earlier.ledger)
    and @tickets.is_issuer_like(earlier.tickets)
    and every ticket: Ticket {
      @tickets.status_of(ticket)
        == if started.has(ticket) { :running } else { earlier.tickets.status_of(ticket) }
    }
}

proof fn serves_one_more(
  paths: Paths,
  first: Dispatcher,
  before: Dispatcher,
  after: Dispatcher,
  started: [Ticket],
  next: Ticket,
) {
  require before.has_served(paths, started, first), after.has_started(paths, next, before)
  claim after.has_served(paths, started + [next], first)
}

internal proof fn held_steps_are_not_allowed(dispatcher: Dispatcher, paths: Paths) {
  require dispatcher.ledger.is_valid(paths)
  claim every step: u32 {
    if dispatcher.is_held(paths, step) { not allows(paths, dispatcher.ledger.history, step) }
  }

  prove every step: u32 {
    every id: CounterId {
      if dispatcher.is_held_at(paths, step, id) {
        not allows(paths, dispatcher.ledger.history, step)
      }
    }
  } by {
    ledger.spent_counters_hold(dispatcher.ledger, paths, step, id)
  }
}
