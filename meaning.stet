// What path expressions mean, for claims to refer to. It judges a history against the parser's
// trees, and knows nothing of counters or queues. None of it is built.

import ./record { EventKind }
import ./syntax { BatchForm, Expression, Form }

// A start or a finish of the step that has this name.
internal spec data Happening { kind: EventKind, name: Text }

// Whether every path has held at every moment of a history.
internal spec fn satisfies(paths: [Expression], history: [Happening]) -> Bool {
  every size in 0..history.size + 1 { all_hold(paths, history[..size]) }
}

// Whether every path would still hold if this step started next.
internal spec fn allows(paths: [Expression], history: [Happening], name: Text) -> Bool {
  all_hold(paths, history + [Happening { kind: :started, name }])
}

internal spec fn all_hold(paths: [Expression], history: [Happening]) -> Bool {
  every path in paths { holds(path, history) }
}

// Whether each clause of an expression holds at the end of a history.
internal spec fn holds(expression: Expression, history: [Happening]) -> Bool {
  match expression.form {
    :step(_) => true
    :choice(options) => every option in options { holds(option, history) }
    :sequence(stages) => (every stage in stages { holds(stage, history) })
      and every at in 1..stages.size { follows(stages[at - 1], stages[at], history) }
    :limit(limit, inner) => holds(inner, history) and under_way(inner, history) <= limit
    :burst(inner) => holds(inner, history)
    :batch(batch) => holds(batch.inner, history) and closes_alone(batch, history)
  }
}

// Whether a closing step is running beside no member, and not beside itself.
internal spec fn closes_alone(batch: BatchForm, history: [Happening]) -> Bool {
  running(batch.closer, history) <= if has_members_under_way(batch, history) { 0 } else { 1 }
}

// Whether the later stage has started no more often than the earlier one has finished. What it had
// under way at the outset is already past the earlier one, so that needs no finish.
internal spec fn follows(earlier: Expression, later: Expression, history: [Happening]) -> Bool {
  times(later, :started, history) <= times(earlier, :finished, history)
}

internal spec fn under_way(expression: Expression, history: [Happening]) -> Int {
  decreases (weight(expression), history.size, 2)

  begun(expression.form)
    + times(expression, :started, history)
    - times(expression, :finished, history)
}

// How many of an expression are under way from the outset. No history has their starts.
internal spec fn begun(form: Form) -> Int {
  claim result >= 0

  match form {
    :step(_) => 0
    :choice(parts) | :sequence(parts) => parts.sum(part => begun(part.form))
    :limit(_, inner) => begun(inner.form)
    :burst(inner) => Int(begun(inner.form) > 0)
    :batch(batch) => (batch.carried + begun(batch.inner.form) + batch.size - 1) / batch.size
  }
}

// How often an expression has started in a history, or how often it has finished.
internal spec fn times(expression: Expression, kind: EventKind, history: [Happening]) -> Int {
  decreases (weight(expression), history.size, 1)

  last = history.last() else return 0
  before = history[..history.size - 1]
  times(expression, kind, before) + Int(last.kind == kind and counts_for(expression, before, last))
}

// Whether a step's start, coming next in a history, would be a start of the whole expression. Or
// whether its finish would be a finish of it.
internal spec fn counts_for(expression: Expression, history: [Happening], next: Happening) -> Bool {
  decreases (weight(expression), history.size, 0)

  match expression.form {
    :step(name) => next.name == name
    :choice(options) => any option in options { counts_for(option, history, next) }
    :sequence(stages) => stages.size > 0
      and counts_for(stages[if next.kind == :started { 0 } else { stages.size - 1 }], history, next)
    :limit(_, inner) => counts_for(inner, history, next)

    // A burst starts with the first one in, and finishes with the last one out.
    :burst(inner) => counts_for(inner, history, next)
      and under_way(inner, history) == if next.kind == :started { 0 } else { 1 }
    :batch(batch) => counts_for_batch(batch, history, next)
  }
}

// Batches of 40 start with the 1st start, the 41st and so on, and finish with each 40th finish. A
// closing step's finish ends one that's part-filled.
internal spec fn counts_for_batch(batch: BatchForm, history: [Happening], next: Happening) -> Bool {
  decreases (weight(batch.inner), history.size, 2)

  if next.name == batch.closer {
    return next.kind == :finished and members(batch, :started, history) % batch.size != 0
  }

  counts_for(batch.inner, history, next) and match next.kind {
    :started => members(batch, :started, history) % batch.size == 0
    :finished => (members(batch, :finished, history) + 1) % batch.size == 0
  }
}

// How many members of a batch have started, or finished, since its closing step last finished.
// Until it first does, that includes those from before the outset.
internal spec fn members(batch: BatchForm, kind: EventKind, history: [Happening]) -> Int {
  claim result >= 0
  decreases (weight(batch.inner), history.size, 1)

  last = history.last()
    else return batch.carried + if kind == :started { begun(batch.inner.form) } else { 0 }
  before = history[..history.size - 1]
  if last.name == batch.closer and last.kind == :finished { return 0 }
  members(batch, kind, before)
    + Int(last.name != batch.closer and last.kind == kind and counts_for(batch.inner, before, last))
}

internal spec fn has_members_under_way(batch: BatchForm, history: [Happening]) -> Bool {
  members(batch, :started, history) > members(batch, :finished, history)
}

// How many operations of a closing step have started and not finished.
internal spec fn running(closer: Text?, history: [Happening]) -> Int {
  last = history.last() else return 0
  running(closer, history[..history.size - 1])
    + if last.name != closer { 0 } else if last.kind == :started { 1 } else { -1 }
}

// This is only here to show that the recursion above ends.
spec fn weight(expression: Expression) -> Int {
  claim result > 0

  match expression.form {
    :step(_) => 1
    :choice(parts) | :sequence(parts) => 1 + parts.sum(part => weight(part))
    :limit(_, inner) | :burst(inner) => 1 + weight(inner)
    :batch(batch) => 1 + weight(batch.inner)
  }
}
