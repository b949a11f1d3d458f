// Counts the members of a batch clause, and says which of them the clauses around it see.

import ./syntax { BatchSize }

internal type Batch {
  internal readonly size: BatchSize,
  internal readonly started: Int = 0,
  internal readonly finished: Int = 0,
} where 0 <= finished <= started

internal fn Batch.new(size: BatchSize) -> Batch { Batch { size } }

// How many have started in the batch that's filling.
internal fn Batch.filled(self) -> Int { @started % @size }

// Counts a start, and returns whether it begins a batch.
internal fn Batch.start(edit self) -> Bool {
  is_first = @filled() == 0
  @started += 1
  is_first
}

// Counts a finish, and returns whether it ends a batch.
internal fn Batch.finish(edit self) -> Bool {
  @finished += 1
  @finished % @size == 0
}
