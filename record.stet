// The record of starts and finishes. It's written under the gate's lock by one thread after
// another, so until it's taken, an event is packed in four bytes if it fits.

import ./compiler { Paths, Step }

// One entry in the record. `number` is the operation's, so it pairs a start with its finish.
pub data Event { kind: EventKind, step: Step, number: Int }

pub type EventKind = started | finished

// `change` is an event's number less that of the event before it. `code` is twice its step's index,
// and one more for a finish.
data Packed { code: u16, change: i16 }

// The code that stands in for the next event in `unpacked`.
const not_packed = u16.max_value()

internal type Record {
  packed: List<Packed> = [],
  unpacked: List<Event> = [],
  last_taken_number: Int = 0,
  last_number: Int = 0,
}

internal fn Record.new() -> Record { Record {} }

internal inline fn Record.add(edit self, paths: Paths, kind: EventKind, step: u32, number: Int) {
  code = 2 * Int(step) + Int(kind == :finished)
  if code < not_packed and i16.of(number - @last_number) is some(change) {
    @packed.push(Packed { code: u16(code), change })
    @last_number = number
  } else {
    @add_unpacked(Event { kind, step: paths.step_at(step), number })
  }
}

fn Record.add_unpacked(edit self, event: Event) {
  @packed.push(Packed { code: not_packed, change: 0 })
  @unpacked.push(event)
  @last_number = event.number
}

// Returns the events since the last call, in order.
internal fn Record.take_events(edit self, paths: Paths) -> List<Event> {
  unpacked = @unpacked.take()
  var number = @last_taken_number, unpacked_used = 0
  events = @packed.map(entry => {
    if entry.code == not_packed {
      event = unpacked[unpacked_used]
      unpacked_used += 1
      number = event.number
      return event
    }

    number += entry.change
    kind: EventKind = if entry.code % 2 == 0 { :started } else { :finished }
    Event { kind, step: paths.step_at(entry.code / 2), number }
  })

  @last_taken_number = number
  @packed.clear()
  events
}
