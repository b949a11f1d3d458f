// The inductions behind the laws of batches.

part of proved

spec fn BatchOf.filled(self, history: [Happening]) -> Int {
  members(@form, :started, history) % @form.size
}

spec fn BatchOf.emptied(self, history: [Happening]) -> Int {
  members(@form, :finished, history) % @form.size
}

proof fn wraps_around(count: Int, size: Int) {
  require count >= 0, size >= 1
  claim (count + 1) % size == if count % size == size - 1 { 0 } else { count % size + 1 }
}

// Counting afresh forgets no member that's under way.
proof fn members_are_under_way(batch: BatchOf, history: [Happening]) {
  require batch.is_obeyed(history)
  claim under_way(batch.form.inner, history)
    == members(batch.form, :started, history) - members(batch.form, :finished, history)
  claim under_way(batch.form.inner, history) >= 0 and meaning.closes_alone(batch.form, history)

  if history.size > 0 { members_are_under_way(batch, history[..history.size - 1]) }
}

proof fn begins_by_carrying(expression: Expression) {
  claim (begun(expression.form) > 0) == carries_over(expression)

  match expression.form {
    :step(_) => {}
    :choice(parts) | :sequence(parts) => {
      prove every part in parts { (begun(part.form) > 0) == carries_over(part) } by {
        begins_by_carrying(part)
      }
    }
    :limit(_, inner) | :burst(inner) => begins_by_carrying(inner)
    :batch(batch) => begins_by_carrying(batch.inner)
  }
}

proof fn deals_add_up(batch: BatchOf, count: Int) {
  spec fills = batch.dealt(count)
  spec size = batch.form.size

  require count >= 0

  claim fills.sum() == count and fills.size == (count + size - 1) / size
  claim every at in 0..fills.size - Int(count % size > 0) { fills[at] == size }
  claim if count % size > 0 { fills.last() == count % size }

  if count > size { deals_add_up(batch, count - size) }
}

proof fn starts_add_up(batch: BatchOf, history: [Happening]) {
  spec fills = batch.fills(history)

  require batch.is_obeyed(history)

  claim fills.sum() == batch.head_start() + times(batch.form.inner, :started, history)
  claim fills.size == begun(batch.whole.form) + times(batch.whole, :started, history)
  claim every fill in fills { 1 <= fill <= batch.form.size }
  claim batch.form.carried == 0 or fills[0] >= batch.form.carried
  claim if batch.filled(history) > 0 { fills.last() == batch.filled(history) }

  if history.size > 0 {
    before = history[..history.size - 1]
    starts_add_up(batch, before)
  } else {
    deals_add_up(batch, batch.head_start())
  }
}

proof fn finishes_add_up(batch: BatchOf, history: [Happening]) {
  spec fills = batch.fills(history)
  spec done = times(batch.whole, :finished, history)
  spec full_end = fills.size - Int(batch.filled(history) > 0)

  require batch.is_obeyed(history)

  claim 0 <= done <= full_end
    and batch.form.carried + times(batch.form.inner, :finished, history)
      == fills[..done].sum() + batch.emptied(history)
    and every at in done..full_end { fills[at] == batch.form.size }
  claim if history.last() is some(last) and last.kind == :finished {
    if last.name == batch.form.closer {
      done == fills.size
    } else if counts_for(batch.whole, history[..history.size - 1], last) {
      fills.get(done - 1) == batch.form.size
    }
  }

  if history.size > 0 {
    before = history[..history.size - 1]
    finishes_add_up(batch, before)
    starts_add_up(batch, before)
    members_are_under_way(batch, before)
    wraps_around(members(batch.form, :started, before), batch.form.size)
    wraps_around(members(batch.form, :finished, before), batch.form.size)
    sum_has_its_part(batch.fills(before), times(batch.whole, :finished, before))
  } else {
    deals_add_up(batch, batch.head_start())
  }
}

proof fn sum_has_its_part(fills: [Int], at: Int) {
  require 0 <= at <= fills.size, every fill in fills { fill >= 1 }
  claim if at < fills.size {
    fills[..at + 1].sum() == fills[..at].sum() + fills[at]
      and fills[..at + 1].sum() + (fills.size - at - 1) <= fills.sum()
  }

  claim if at + 1 == fills.size { fills.sum() == fills[..at].sum() + fills[at] }
  claim if at == fills.size { fills.sum() == fills[..at].sum() }
}
