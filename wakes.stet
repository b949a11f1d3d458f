// Wakes the tasks whose operations have started. It never decides which do.
//
// Waking a task on another thread costs several times as much as waking one on your own. The tasks
// of one unit of work are all on one thread, so where several of them wait, they form a *crew*.
// Only the first that starts is woken from afar. It's the crew's *messenger*, and when it comes to
// the gate, it wakes the others that have started meanwhile.
//
// When steps are very short, threads that use the gate at once spend most of their time taking its
// lock and its memory from each other. They go faster if each has the gate to itself for a *stint*.
// So a crew that has run out of work may post a *lookout*, which is a messenger in advance. Wakes
// pile up behind it until another crew runs out of work and calls it, or until it tires of looking,
// in about 0.1 ms. If it tired, or the gate wasn't busy, its crew posts lookouts less and less
// often.

import tasks { Notify, UnitId }
import ./scheduler { Scheduler }
import ./tickets { Ticket }

// This keeps the search for a unit's crew short. Tasks that have no crew are each woken directly.
const max_crews = 32

// Looking for new crews at every wait would slow down threads that only ever have one task. So in
// each period of this many operations, only the first few are looked at.
const crew_search_period = 4096
const crew_search_length = 64

// With more crews, either some share a thread, or lookouts tire before their stints come.
const max_crews_in_stints = 8

// Stints only pay if requests come faster than threads could make them all at once.
const looks_for_each_request = 12

// A crew's rests from posting lookouts are counted in the times that it runs out of work.
const longest_rest = 4095

// A lookout tires after `max_looks`, of some 60 ns each. The long first rest keeps lookouts out of
// short runs, where they can't pay, and where a caller's simulation would take one for a busy wait.
internal data Pace { first_rest: Int = longest_rest, max_looks: Int = 2000 }

internal type CrewId = u8

// How a task has to wait. Only a lookout has `max_looks`, and it calls `look_out` first.
internal data Wait { key: Notify, max_looks: Int? }

// How to reach the task that waits in one slot.
data Bell { key: Notify, crew: CrewId? = none }

type Crew {
  messenger: u32? = none,  // a slot
  due: List<u32> = [],     // the slots that it's to wake
  on_the_way: Int = 0,     // about how many have been woken, and haven't come to the gate
  rest: Int = 0,           // how many lookouts it does without, after one that wasn't worth it
  rest_left: Int,
}

// `last_loner` is the latest operation that was seen waiting with no crew, and its unit of work.
internal type Wakes {
  pace: Pace,
  bells: List<Bell> = [],  // for each slot
  crews: List<Crew> = [],
  units: List<UnitId> = [],    // for each crew
  looking: List<CrewId> = [],  // the crews that are waiting for a stint
  last_loner: (Ticket, UnitId)? = none,
}

internal fn Wakes.new(pace: Pace = Pace {}) -> Wakes { Wakes { pace } }

// Returns the crew of a task that's about to wait. A unit of work gets one when two of its tasks
// are seen waiting.
internal fn Wakes.crew_for(edit self, ticket: Ticket, unit: UnitId, scheduler: Scheduler) -> CrewId?
    uses tasks {
  if @units.find(unit) is some(at) { return CrewId(at) }
  if ticket.number % crew_search_period >= crew_search_length { return none }
  (other, other_unit) = try replace(edit @last_loner, (ticket, unit))
  if other_unit == unit and scheduler.status(other) == :waiting { @add_crew(unit) } else { none }
}

// Returns none if there's no room for another crew.
fn Wakes.add_crew(edit self, unit: UnitId) -> CrewId? uses tasks {
  at = @units.find_where(other => other.has_ended()) else {
    if @crews.size == max_crews { return none }
    @crews.push(Crew { rest_left: @pace.first_rest })
    @units.push(unit)
    return CrewId(@crews.size - 1)
  }

  id = CrewId(at)
  @crews[id] = Crew { rest_left: @pace.first_rest }
  @units[id] = unit
  @looking.retain(other => other != id)

  // A unit that was stopped stays in line until its cleanups run, and mustn't be sent a message.
  for edit bell in @bells {
    if bell.crew == id { bell.crew = none }
  }

  id
}

// Returns how the task in this slot has to wait. One that names its crew has to wait on nothing
// else, and call `arrive` or `pass_on` however the wait ends, since it may be the messenger. A task
// that's stopped needn't, as the rest of its crew is stopped with it.
internal inline fn Wakes.begin_wait(edit self, slot: u32, crew: CrewId?) -> Wait uses tasks {
  key = @enlist(slot, crew)
  Wait { key, max_looks: if crew is some(id) { @post_lookout(slot, id) } else { none } }
}

// Returns the key that `ring` will wake for this slot.
fn Wakes.enlist(edit self, slot: u32, crew: CrewId?) -> Notify uses tasks {
  while @bells.size <= slot { @bells.push(Bell { key: Notify.new() }) }
  edit bell = @bells[slot]
  if bell.crew != crew { bell.crew = crew }  // Any write would make other threads fetch it again.
  bell.key
}

// Sees that the task in this slot is woken.
internal fn Wakes.ring(edit self, slot: u32) uses tasks {
  bell = @bells[slot]
  if bell.crew is some(id) {
    edit crew = @crews[id]
    if crew.messenger is not none { return crew.due.push(slot) }
    crew.messenger = slot
  }

  bell.key.wake_all()
}

// Call this as one of a crew's tasks is about to wait. If that leaves the crew with no work, its
// stint is over. If the task has to call `look_out`, this returns its `max_looks`.
fn Wakes.post_lookout(edit self, slot: u32, id: CrewId) -> Int? uses tasks {
  if @crews.size > max_crews_in_stints { return none }
  if @crews[id].on_the_way > 0 or @crews[id].messenger is not none { return none }
  @end_stint()

  edit crew = @crews[id]
  if crew.rest_left > 0 {
    crew.rest_left -= 1
    return none
  }

  crew.messenger = slot
  @looking.push(id)
  @pace.max_looks
}

// Gives the next stint to the first crew in `looking` that has work.
fn Wakes.end_stint(edit self) uses tasks {
  id = @looking.remove(@looking.find_where(other => not @crews[other].due.is_empty()) else return)
  @bells[@crews[id].messenger else panic("it has a lookout")].key.wake_all()
}

// Lets this thread's other tasks run until `key` is woken, but not for long. Returns how often it
// looked.
internal fn look_out(key: Notify, max_looks: Int) -> Int uses tasks {
  // The time limit is for a thread whose other tasks make each look a long one.
  tasks.limit_waits(1ms, () => key.watch(watch => {
    for looks in 0..max_looks {
      if tasks.sleep(0s) is not :woke { break }
      if watch.was_woken() { return looks }
    }

    max_looks
  }))
}

// Decides when a lookout's crew will post another, from how many requests came while it looked.
internal fn Wakes.judge_lookout(edit self, slot: u32, looks: Int, requests: Int) {
  edit crew = @crews[@bells[slot].crew else panic("a lookout has a crew")]
  if looks < @pace.max_looks and requests >= looks / looks_for_each_request {
    crew.rest /= 2
  } else {
    crew.rest_left = crew.rest
    crew.rest = min(2 * crew.rest + 1, longest_rest)
  }
}

// Counts a task's wait as over, and does what `pass_on` does.
internal fn Wakes.arrive(edit self, slot: u32, on_wake: fn(u32)) uses tasks {
  id = @bells[slot].crew else return
  if @crews[id].on_the_way > 0 { @crews[id].on_the_way -= 1 }
  @pass_on(slot, on_wake)
}

// If the task in this slot is a messenger, wakes those that are due in its crew. It first
// passes each of their slots to `on_wake`.
internal inline fn Wakes.pass_on(edit self, slot: u32, on_wake: fn(u32)) uses tasks {
  id = @bells.get(slot)?.crew else return
  edit crew = @crews[id]
  if crew.messenger != slot { return }
  crew.on_the_way = 0
  for other in crew.due { on_wake(other) }
  for other in crew.due {
    if other == slot { continue }
    @bells[other].key.wake_all()
    crew.on_the_way += 1
  }

  crew.due.clear()
  crew.messenger = none
  if @looking.find(id) is some(at) { @looking.remove(at) }
}
