// What users are promised of a batch. meaning.stet defines one by remainders, and the scheduler is
// proved to follow that. These laws check the definition, and don't use remainders.

part proofs/proved

import ./meaning { Happening, begun, counts_for, members, running, times, under_way }
import ./syntax { BatchForm, Expression }

// A batch clause, both as an expression and in its parts.
pub data BatchOf { whole: Expression, form: BatchForm } where whole.form == :batch(form)

// How many members started before the outset.
spec fn BatchOf.head_start(self) -> Int { @form.carried + begun(@form.inner.form) }

// Deals members out to batches, filling each in turn.
spec fn BatchOf.dealt(self, count: Int) -> [Int] {
  if count <= 0 { return [] }
  [min(count, @form.size)] + @dealt(count - @form.size)
}

// How many members each batch has had. One begins at each start that the clauses around it see.
spec fn BatchOf.fills(self, history: [Happening]) -> [Int] {
  last = history.last() else return @dealt(@head_start())
  before = history[..history.size - 1]
  fills = @fills(before)
  if last.kind == :finished { return fills }
  if counts_for(@whole, before, last) {
    return fills + [Int(counts_for(@form.inner, before, last))]
  }

  if not counts_for(@form.inner, before, last) or fills.size == 0 { return fills }
  fills.with_item_at(fills.size - 1, fills[fills.size - 1] + 1)
}

// Whether the clause has held all along, nothing has finished before it started, and the closing
// step has never been a member.
spec fn BatchOf.is_obeyed(self, history: [Happening]) -> Bool {
  last = history.last() else return true
  before = history[..history.size - 1]
  @is_obeyed(before)
    and meaning.holds(@whole, history)
    and under_way(@form.inner, history) >= 0
    and running(@form.closer, history) >= 0
    and not (last.name == @form.closer and counts_for(@form.inner, before, last))
}

// Each member is in one batch, each batch is seen to start once, and none is empty or overfull.
pub proof fn batches_start_once(batch: BatchOf, history: [Happening]) {
  spec fills = batch.fills(history)

  require batch.is_obeyed(history)

  claim fills.sum() == batch.head_start() + times(batch.form.inner, :started, history)
  claim fills.size == begun(batch.whole.form) + times(batch.whole, :started, history)
  claim every fill in fills { 1 <= fill <= batch.form.size }

  // What's carried over is in that sum once, and the first batch has it all.
  claim batch.form.carried == 0 or fills[0] >= batch.form.carried

  starts_add_up(batch, history)
}

// The first `done` batches have been seen to finish, once each.
pub proof fn batches_finish_once(batch: BatchOf, history: [Happening]) {
  spec fills = batch.fills(history)
  spec done = times(batch.whole, :finished, history)

  require batch.is_obeyed(history)

  // They've had a finish for each member, and there are too few other finishes for one more.
  claim 0 <= done <= fills.size
    and 0
      <= batch.form.carried + times(batch.form.inner, :finished, history) - fills[..done].sum()
      < batch.form.size

  // A closing step's finish leaves none unfinished. Only that can finish one that isn't full.
  claim if history.last() is some(last) and last.kind == :finished {
    if last.name == batch.form.closer {
      done == fills.size
    } else if counts_for(batch.whole, history[..history.size - 1], last) {
      fills.get(done - 1) == batch.form.size
    }
  }

  finishes_add_up(batch, history)
}

// Whether there's a `from` above 0 anywhere in an expression.
spec fn carries_over(expression: Expression) -> Bool {
  match expression.form {
    :step(_) => false
    :choice(parts) | :sequence(parts) => any part in parts { carries_over(part) }
    :limit(_, inner) | :burst(inner) => carries_over(inner)
    :batch(batch) => batch.carried > 0 or carries_over(batch.inner)
  }
}

// A batch that's carried over is under way from the outset, in each clause around it and no other.
pub proof fn batches_begin_under_way(clause: Expression) {
  claim (under_way(clause, []) > 0) == carries_over(clause)

  begins_by_carrying(clause)
}

// A closing step runs beside no member, and not beside itself.
pub proof fn batches_close_alone(batch: BatchOf, history: [Happening]) {
  require batch.is_obeyed(history), running(batch.form.closer, history) > 0
  claim running(batch.form.closer, history) == 1 and under_way(batch.form.inner, history) == 0

  members_are_under_way(batch, history)
}
