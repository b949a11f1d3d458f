// The record of starts and finishes. It's written under the gate's lock by one thread after
// another, so until it's taken, an event is packed in four bytes if it fits.

import ./compiler { Paths, Step }

// One entry in the record. `number` is the operation's, so it pairs a start with its finish.
pub data Event { kind: EventKind, step: Step, number: Int }

pub type EventKind = started | finished

// An event whose step is given by its index.
internal data Entry { kind: EventKind, step: u32, number: Int }

// `change` is an event's number less that of the event before it. `code` is twice its step's index,
// and one more for a finish.
data Packed { code: u16, change: i16 }

// The code that stands in for the next event in `unpacked`.
const not_packed = u16.max_value()

// `added` is all that has been added since the events were last taken.
internal type Record {
  packed: List<Packed> = [],
  unpacked: List<Entry> = [],
  last_taken_number: Int = 0,
  last_number: Int = 0,
  internal readonly added: ProofOnly<List<Entry>> = proof_only([]),
}
  claim @packed.size == @added.size and @unpacked.size == unpacked_count(@packed)
  claim @last_number == @number_before(@added.size)
  claim every at in 0..@added.size { @keeps(at) }

internal fn Record.new() -> Record {
  claim result.added.size == 0

  Record {}
}

internal inline fn Record.add(edit self, entry: Entry) {
  claim @added == old @added + [entry]

  code = 2 * Int(entry.step) + Int(entry.kind == :finished)
  if code < not_packed and i16.of(entry.number - @last_number) is some(change) {
    @packed.push(Packed { code: u16(code), change })
    @last_number = entry.number
    @added = proof_only(@added + [entry])
  } else {
    @add_unpacked(entry)
  }
}

fn Record.add_unpacked(edit self, entry: Entry) {
  claim @added == old @added + [entry]

  @packed.push(Packed { code: not_packed, change: 0 })
  @unpacked.push(entry)
  @last_number = entry.number
  @added = proof_only(@added + [entry])
}

// Returns the events since the last call, in order.
internal fn Record.take_events(edit self, paths: Paths) -> List<Event> {
  claim result.size == old @added.size and @added.size == 0
  claim every at, event in result { event == (old @added)[at].event_in(paths) }

  events = @events(paths)
  @last_taken_number = @last_number
  @packed.clear()
  @unpacked = []
  @added = proof_only([])
  events
}

fn Record.events(self, paths: Paths) -> List<Event> {
  claim result.size == @added.size
  claim every at, event in result { event == @added[at].event_in(paths) }

  var number = @last_taken_number, unpacked_used = 0
  List.filled_by(@packed.size, at => {
    invariant number == @number_before(at) and unpacked_used == unpacked_count(@packed[..at])

    packed = @packed[at]
    if packed.code == not_packed {
      entry = @unpacked[unpacked_used]
      unpacked_used += 1
      number = entry.number
      return entry.event_in(paths)
    }

    number += packed.change
    kind: EventKind = if packed.code % 2 == 0 { :started } else { :finished }
    Event { kind, step: paths.step_at(packed.code / 2), number }
  })
}

internal fn Entry.event_in(self, paths: Paths) -> Event {
  Event { kind: @kind, step: paths.step_at(@step), number: @number }
}

spec fn unpacked_count(packed: [Packed]) -> Int { packed.count(each => each.code == not_packed) }

spec fn Record.number_before(self, at: Int) -> Int {
  @added.get(at - 1)?.number else @last_taken_number
}

// Whether the entry that was added at this position can be read back.
spec fn Record.keeps(self, at: Int) -> Bool {
  entry = @added.get(at) else return false
  packed = @packed.get(at) else return false
  if packed.code == not_packed { return @unpacked.get(unpacked_count(@packed[..at])) == entry }
  packed.code == 2 * entry.step + Int(entry.kind == :finished)
    and packed.change == entry.number - @number_before(at)
}
