// Notices the waiting tasks that a panic or a limit has stopped. Their own cleanups take them out
// of line, but others may run first, and take seconds.
//
// The runtime counts the ends of the units of work that ask it to. Asking for each wait is slow, so
// a unit that waits often becomes a *regular*, and asks once for the rest of its life.

import tasks { EndWake, Notify, UnitId }

// This keeps the search of the regulars short.
const max_regulars = 32

internal type Stops {
  waits_per_regular: Size,
  units: List<UnitId> = [],  // for each slot, the one that last waited there
  regulars: List<UnitId> = [],
  other_waits: Int = 0,  // since the last regular was made
  end_wake_count: Int = 0,
}

// Regulars are made seldom, since even the normal end of one costs a look at everyone in line.
internal fn Stops.new(waits_per_regular: Size = 4096) -> Stops { Stops { waits_per_regular } }

// Notes that the calling task is about to wait in this slot, on `key`. It has to cancel the result
// when its wait is over.
internal fn Stops.enlist(edit self, slot: u32, unit: UnitId, key: Notify) -> EndWake? uses tasks {
  if @units.get(slot) != unit {  // Any write would make other threads fetch it again.
    @units.grow_to(Int(slot) + 1, unit)
    @units[slot] = unit
  }

  if @regulars.has(unit) { return none }
  end_wake = key.wake_one_at_end()
  @other_waits += 1
  if @other_waits < @waits_per_regular or @regulars.size == max_regulars { return end_wake }

  @other_waits = 0
  @regulars.push(unit)
  none
}

// Whether a waiting task may have been stopped since the last call.
internal inline fn Stops.has_news(edit self) -> Bool uses tasks {
  count = tasks.end_wake_count()
  if count == @end_wake_count { return false }
  @end_wake_count = count
  @regulars.retain(unit => not unit.has_ended())
  true
}

internal fn Stops.has_stopped(self, slot: u32) -> Bool uses tasks { @units[slot].has_ended() }
