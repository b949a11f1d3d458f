// Wakes the tasks whose operations have started. It never decides which do.
//
// Waking a task on another thread costs several times as much as waking one on your own. The tasks
// of one unit of work are all on one thread, so where several of them wait, they form a *crew*.
// Only the first that starts is woken from afar. It's the crew's *messenger*, and when it comes to
// the gate, it wakes the others that have started meanwhile.

import tasks { Notify, UnitId }

// This keeps the search for a unit's crew short. Tasks that have no crew are each woken directly.
const max_crews = 32

internal type CrewId = u8

// How to reach the task that waits in one slot.
data Bell { key: Notify, crew: CrewId? = none }

// These are slots. `due` is empty unless there's a messenger.
type Crew { messenger: u32? = none, due: List<u32> = [] }

internal type Wakes {
  bells: List<Bell> = [],  // for each slot
  crews: List<Crew> = [],
  units: List<UnitId> = [],  // for each crew
  next_to_replace: CrewId = 0,
}

internal fn Wakes.new() -> Wakes { Wakes {} }

internal fn Wakes.has_crews(self) -> Bool { not @units.is_empty() }

internal fn Wakes.crew_of(self, unit: UnitId) -> CrewId? { CrewId(try @units.find(unit)) }

// Returns none if there's no room for another crew.
internal fn Wakes.add_crew(edit self, unit: UnitId) -> CrewId? uses tasks {
  if @crews.size < max_crews {
    @crews.push(Crew {})
    @units.push(unit)
    return CrewId(@crews.size - 1)
  }

  id = replace(edit @next_to_replace, (@next_to_replace + 1) % max_crews)
  if not @units[id].has_ended() { return none }
  @crews[id] = Crew {}
  @units[id] = unit
  id
}

// Returns the key for a task to wait on. One that names its crew has to wait on nothing else, and
// call `arrive` however the wait ends, since it may be the messenger.
internal fn Wakes.enlist(edit self, slot: u32, crew: CrewId?) -> Notify uses tasks {
  while @bells.size <= slot { @bells.push(Bell { key: Notify.new() }) }
  edit bell = @bells[slot]
  if bell.crew != crew { bell.crew = crew }  // Any write would make other threads fetch it again.
  bell.key
}

// Sees that the task in this slot is woken.
internal fn Wakes.ring(edit self, slot: u32) uses tasks {
  bell = @bells[slot]
  if bell.crew is some(id) {
    edit crew = @crews[id]
    if crew.messenger is not none { return crew.due.push(slot) }
    crew.messenger = slot
  }

  bell.key.wake_all()
}

// If the task in this slot is a messenger, wakes those that are due in its crew.
internal fn Wakes.arrive(edit self, slot: u32) uses tasks {
  edit crew = @crews[@bells.get(slot)?.crew else return]
  if crew.messenger != slot { return }
  for other in crew.due { @bells[other].key.wake_all() }
  crew.due.clear()
  crew.messenger = none
}
