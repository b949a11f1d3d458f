// How the slots and the queues fit together.

part of tickets

internal spec fn Tickets.is_valid(self) -> Bool {
  opaque
  @slots.size == @queues.size + @spares.size
    and @has_valid_numbers()
    and @has_valid_free_spares()
    and @has_valid_queues()
}

spec fn Tickets.spare_at(self, slot: Int) -> Spare {
  @spares.get(slot - @queues.size) else Spare { step: 0 }
}

spec fn Tickets.is_slot_of(self, slot: Int, step: Int) -> Bool {
  0 <= slot < @slots.size
    and 0 <= step < @queues.size
    and (slot == step or (slot >= @queues.size and @spare_at(slot).step == step))
}

spec fn Tickets.held_in(self, slot: Int) -> Int { @slots.get(slot) else vacant }

spec fn Tickets.number_in(self, slot: Int) -> Int {
  held = @held_in(slot)
  if held < 0 { -1 - held } else { held }
}

spec fn Tickets.is_queued(self, slot: Int, step: Int) -> Bool {
  slot >= @queues.size and @is_slot_of(slot, step) and vacant < @held_in(slot) < 0
}

// No two operations have the same number, and the next one is higher than any.
spec fn Tickets.has_valid_numbers(self) -> Bool {
  @next_number >= 0
    and (every slot in 0..@slots.size { @slots[slot] == vacant or @number_in(slot) < @next_number })
    and every a in 0..@slots.size {
      every b in 0..a {
        @slots[a] == vacant or @slots[b] == vacant or @number_in(a) != @number_in(b)
      }
    }
}

spec fn Tickets.has_valid_free_spares(self) -> Bool {
  (every spare in @spares { spare.step < @queues.size })
    and (every slot in @free_spares {
      @queues.size <= slot < @slots.size and @slots[slot] == vacant
    })
    and every j in 0..@free_spares.size {
      every i in 0..j { @free_spares[i] != @free_spares[j] }
    }
}

spec fn Tickets.has_valid_queues(self) -> Bool {
  (every step in 0..@queues.size { @has_valid_ends(step) })
    and (every slot in @queues.size..@slots.size {
      if vacant < @slots[slot] < 0 { @is_linked(slot) }
    })
    and every a in @queues.size..@slots.size {
      every b in @queues.size..@slots.size { @skips_nothing(a, b) }
    }
}

spec fn Tickets.has_valid_ends(self, step: Int) -> Bool {
  require 0 <= step < @queues.size

  Queue { oldest, newest } = @queues[step]
  (if oldest is some(slot) { @is_queued(slot, step) and @spare_at(slot).older is none })
    and (if newest is some(slot) { @is_queued(slot, step) and @spare_at(slot).newer is none })
}

// Whether a waiting spare's neighbors link back to it, and are in order of age.
spec fn Tickets.is_linked(self, slot: Int) -> Bool {
  Spare { step, older, newer } = @spare_at(slot)
  queue = @queues.get(step) else return false
  number = @number_in(slot)
  is_behind = if older is some(other) {
    @is_queued(other, step)
      and @spare_at(other).newer is some(back)
      and back == slot
      and @number_in(other) < number
  } else {
    queue.oldest is some(front) and front == slot
  }

  is_ahead = if newer is some(other) {
    @is_queued(other, step)
      and @spare_at(other).older is some(back)
      and back == slot
      and @number_in(other) > number
  } else {
    queue.newest is some(last) and last == slot
  }

  is_behind
    and is_ahead
    and queue.oldest is not none
    and queue.newest is not none
    and (if vacant < @held_in(step) < 0 { @number_in(step) < number })
}

// If two spares wait for one step and `a` is the older, then neither's link passes the other.
spec fn Tickets.skips_nothing(self, a: Int, b: Int) -> Bool {
  step = @spare_at(a).step
  if @is_queued(a, step) and @is_queued(b, step) and @number_in(a) < @number_in(b) {
    (@spare_at(a).newer is some(next) and @number_in(next) <= @number_in(b))
      and (@spare_at(b).older is some(prior) and @number_in(prior) >= @number_in(a))
  }
}
