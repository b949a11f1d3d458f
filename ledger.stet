// The counters and the record, which change together. Every start and finish goes through here, so
// this is where it's proved that the record satisfies every path.

part proofs/ledger

import ./compiler { Paths }
import ./counters {
  Count, CounterId, Counters, Link, Move, closes, finishing, is_after, is_spent, leads_to, needs,
  passes, reaches, starting, touches,
}
import ./few { Few }
import ./meaning { Happening }
import ./record { Entry, Event, Record }

// `history` has every start and finish, even with no record. `taken` is what has been taken of it.
internal type Ledger {
  internal readonly counters: Counters,
  record: Record?,
  internal readonly history: ProofOnly<List<Entry>> = proof_only([]),
  internal readonly taken: ProofOnly<List<Entry>> = proof_only([]),
}
  claim if @record is some(kept) { @history == @taken + kept.added }

internal fn Ledger.new(paths: Paths, is_recording: Bool) -> Ledger {
  claim result.is_valid(paths) and result.is_recording() == is_recording
  claim result.history.size == 0 and result.taken.size == 0

  counters = paths.initial_counters()
  proof compiler.counts_tell_what_holds(paths, counters.counts(), [])
  Ledger { counters, record: if is_recording { Record.new() } else { none } }
}

// Starts an operation and returns none, or else returns a counter that holds its step.
internal inline fn Ledger.start(edit self, paths: Paths, step: u32, number: Int) -> CounterId? {
  proved require @is_valid(paths)
  claim @is_valid(paths) and step < paths.step_count()
  claim (result is none) == allows(paths, old @history, step)
  claim if result is some(id) {
    identical(self, old self) and @meets(paths, step, id) and @is_spent(paths, id)
  }

  claim if result is none { @has_added(Entry { kind: :started, step, number }, old self) }
  claim every id: CounterId { @is_awaited(paths, id) == (old self).is_awaited(paths, id) }

  // A start never frees another step.
  claim every other: u32 {
    every id: CounterId {
      if (old self).meets(paths, other, id)
          and (@is_awaited(paths, id) or is_direct(paths.links, id)) {
        @meets(paths, other, id)
      }
    }
  }

  spec before = self

  // The two calls give the same answer, but the literal `false` has the second one compiled,
  // with no tests for batches. Passing `paths.has_batches()` would leave those in every walk.
  blocker = if paths.has_batches() {
    @counters.take_permissions(paths.links, step, paths.chains_of(step))
  } else {
    @counters.take_permissions(paths.links, step, paths.chains_of(step), has_batches: false)
  }

  proof compiler.counts_tell_what_is_allowed(
    paths,
    before.counters.counts(),
    story_of(paths, @history),
    step,
  )
  if blocker is none {
    entry = Entry { kind: :started, step, number }
    proof stays_valid(paths, @history, entry, before.counters.counts(), @counters.counts())
    proof start_frees_nobody(paths, @history, before.counters.counts(), @counters.counts(), step)
    @note(entry)
  }

  blocker
}

// Finishes an operation, and returns the awaited counters that this refills.
internal inline fn Ledger.finish(
  edit self,
  paths: Paths,
  step: u32,
  number: Int,
) -> Few<CounterId> {
  proved require @is_valid(paths)
  claim @is_valid(paths) and @has_added(Entry { kind: :finished, step, number }, old self)
  claim every id in result.items() { (old self).is_awaited(paths, id) }
  claim every id: CounterId {
    if (old self).is_awaited(paths, id) { @is_awaited(paths, id) or result.items().has(id) }
  }

  claim every other: u32 {
    every id: CounterId {
      if (old self).meets(paths, other, id) { @meets(paths, other, id) }
    }
  }

  spec before = @counters.counts()

  // As in `start`, the second call is compiled with no tests for batches.
  refilled = if paths.has_batches() {
    @counters.give_permissions(paths.links, step, paths.chains_of(step))
  } else {
    @counters.give_permissions(paths.links, step, paths.chains_of(step), has_batches: false)
  }

  entry = Entry { kind: :finished, step, number }
  proof stays_valid(paths, @history, entry, before, @counters.counts())
  proof finish_opens_no_group(paths, before, @counters.counts(), step)
  @note(entry)
  refilled
}

inline fn Ledger.note(edit self, entry: Entry) {
  claim @has_added(entry, old self) and identical(@counters, old @counters)

  if edit @record is some(kept) { kept.add(entry) }
  @history = proof_only(@history + [entry])
}

// Has `finish` report the next refill of a counter that has run out.
internal inline fn Ledger.await_refill(edit self, paths: Paths, id: CounterId) {
  proved require @is_valid(paths) and @is_spent(paths, id)
  claim @is_valid(paths)
    and @has_same_entries_as(old self)
    and @counters.counts() == (old @counters).counts()
  claim every other: CounterId {
    @is_awaited(paths, other) == (other == id or (old self).is_awaited(paths, other))
  }

  @counters.await_refill(id)
}

// Returns the starts and finishes since the last call, in order, or none if it isn't recording.
internal fn Ledger.take_record(edit self, paths: Paths) -> List<Event>? {
  claim @has_handed_over(result, paths, old self)

  edit kept = try @record
  events = kept.take_events(paths)
  @taken = proof_only(@history)
  events
}

// Whether the history satisfies every path, and the counts are what it has left.
internal spec fn Ledger.is_valid(self, paths: Paths) -> Bool {
  are_valid(paths, @counters.counts(), @history)
}

// Whether the paths would let a step start after this history. That's judged with no counters.
internal spec fn allows(paths: Paths, history: [Entry], step: Int) -> Bool {
  meaning.allows(paths.expressions, story_of(paths, history), paths.happening(:started, step).name)
}

// A history as `meaning` reads it, with the steps' names.
internal spec fn story_of(paths: Paths, history: [Entry]) -> [Happening] {
  history.map(entry => paths.happening(entry.kind, entry.step))
}

internal spec fn Ledger.is_recording(self) -> Bool { @record is not none }

// Whether a start of this step would come to this counter.
internal spec fn Ledger.meets(self, paths: Paths, step: u32, id: CounterId) -> Bool {
  meets(paths, @counters.counts(), step, id)
}

internal spec fn Ledger.is_spent(self, paths: Paths, id: CounterId) -> Bool {
  is_spent(paths.links, @counters.counts(), id)
}

internal spec fn Ledger.is_awaited(self, paths: Paths, id: CounterId) -> Bool {
  @counters.is_awaited(id) and @is_spent(paths, id)
}

// Whether no burst or batch takes from this counter, so that a step which meets it always does.
internal spec fn is_direct(links: [Link], id: Int) -> Bool {
  opaque
  not (0 <= id < links.size and links[id].is_batch) and every inner in 0..links.size {
    if inner != id and leads_to(links, :started, inner, id) { not links[inner].is_group() }
  }
}

internal spec fn Ledger.has_added(self, entry: Entry, earlier: Ledger) -> Bool {
  @history == earlier.history + [entry] and @records_like(earlier)
}

internal spec fn Ledger.has_same_entries_as(self, earlier: Ledger) -> Bool {
  @history == earlier.history and @records_like(earlier)
}

internal spec fn Ledger.records_like(self, earlier: Ledger) -> Bool {
  @taken == earlier.taken and @is_recording() == earlier.is_recording()
}

// Whether no permission has been taken or given, and nothing has been recorded.
internal spec fn Ledger.has_same_permissions_as(self, earlier: Ledger) -> Bool {
  @counters.counts() == earlier.counters.counts() and @has_same_entries_as(earlier)
}

// Whether `events` has just the part of the history that hadn't been taken, if it's recording.
internal spec fn Ledger.has_handed_over(
  self,
  events: List<Event>?,
  paths: Paths,
  earlier: Ledger,
) -> Bool {
  @history == earlier.history
    and identical(@counters, earlier.counters)
    and @is_recording() == earlier.is_recording()
    and (events is not none) == @is_recording()
    and if events is some(list) {
      @taken == @history
        and list == @history[earlier.taken.size..].map(entry => entry.event_in(paths))
    }
}
