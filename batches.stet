// Counts the members of a batch clause, and says which of them the clauses around it see.
//
// The clause's counter has one permission, which keeps its members and its closing step apart. The
// members share it as a burst does, so the first in takes it and the last out gives it back. The
// closing step takes it alone.

import ./counters { Move }
import ./syntax { BatchSize, Carried }

// `started` and `finished` count the members since the closing step last finished. Until it
// first does, they include what was carried over. That may nearly fill an Int, so they're u64s.
internal type Batch {
  internal readonly size: BatchSize,
  internal readonly closer: u32?,
  internal readonly started: u64 = 0,
  internal readonly finished: u64 = 0,
} where 0 <= finished <= started

// `carried` members have started and finished, and `begun` more are under way.
internal fn Batch.new(
  size: BatchSize,
  closer: u32?,
  carried: Carried = 0,
  begun: Size = 0,
) -> Batch {
  Batch { size, closer, started: u64(carried) + u64(begun), finished: u64(carried) }
}

// How many have started in the batch that's filling.
internal fn Batch.filled(self) -> Int { Int(@started % u64(@size)) }

// Whether no member is under way.
internal fn Batch.is_idle(self) -> Bool { @started == @finished }

internal fn Batch.needs_permission(self, step: u32) -> Bool { step == @closer or @is_idle() }

// Whether a start of this step would begin a batch.
internal fn Batch.is_opened_by(self, step: u32) -> Bool { step != @closer and @filled() == 0 }

// Counts a start, and returns whether it begins a batch.
internal fn Batch.start(edit self, step: u32) -> Bool {
  is_first = @is_opened_by(step)
  if step != @closer { @started += 1 }
  is_first
}

// Counts a finish, and returns whether it ends a batch.
internal fn Batch.finish(edit self, step: u32) -> Bool {
  if step == @closer { return @close() }
  @finished += 1
  @finished % u64(@size) == 0
}

fn Batch.close(edit self) -> Bool {
  require @is_idle()

  is_part_filled = @filled() > 0
  self = Batch.new(@size, @closer)
  is_part_filled
}

// A Batch as proofs see it, with no limit on its numbers.
internal spec data Tally {
  size: BatchSize = 1,
  closer: u32? = none,
  started: Int = 0,
  finished: Int = 0,
}

internal spec fn Batch.tally(self) -> Tally {
  Tally { size: @size, closer: @closer, started: @started, finished: @finished }
}

internal spec fn Tally.after(self, move: Move) -> Tally {
  match (move.step == @closer, move.kind) {
    (false, :started) => Tally { ..self, started: @started + 1 }
    (false, :finished) => Tally { ..self, finished: @finished + 1 }
    (true, :started) => self
    (true, :finished) => Tally { ..self, started: 0, finished: 0 }
  }
}

// Whether the clauses around the batch would see this.
internal spec fn Tally.passes(self, move: Move) -> Bool {
  match (move.step == @closer, move.kind) {
    (false, :started) => @started % @size == 0
    (false, :finished) => (@finished + 1) % @size == 0
    (true, :started) => false
    (true, :finished) => @started % @size != 0
  }
}

// How many permissions this gives to the batch's counter, less those that it takes.
internal spec fn Tally.change(self, move: Move) -> Int {
  after = @after(move)
  Int(@started > @finished)
    - Int(after.started > after.finished)
    + if move.step == @closer { move.change() } else { 0 }
}
