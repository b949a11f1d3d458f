// Ties each counter back to the words that it was compiled from, to explain a wait or a batch.

import ./batches { Batch }
import ./meaning
import ./syntax { BatchForm, BatchSize, Carried, Limit, Span }

// A clause that keeps a step from starting. For a sequence, it's the two stages on either side of
// the `;` that's in the way. `text` is the clause on one line, with no comments. `path`, `line` and
// `column` count from 1.
pub data Hold { path: Int, line: Int, column: Int, text: Text, reason: HoldReason }

// - `full`: the clause has as many under way as its limit, which is given.
// - `awaiting`: every finish of the earlier stage, whose text is given, has already been followed.
//   For a batch, the text is its closing step if that's running, and otherwise what it counts.
pub type HoldReason = full(Int) | awaiting(Text)

Hold is Shown {
  fn text(self) -> Text {
    why = match @reason {
      :full(limit) => "is at its limit of {limit}"
      :awaiting(stage) => "is waiting for `{stage}` to finish"
    }

    "`{@text}` (path {@path}, line {@line}, column {@column}) {why}"
  }
}

// A batch clause, whose text and place are given as in a `Hold`. `started` is how many have started
// in the batch that's filling, so it's always less than `count`.
//
// If a `;` comes right after the clause, `waiting` is how many of its batches have finished that
// the next stage hasn't started on. Otherwise it's 0. While it's above 0, `waiting_for` is that
// stage.
pub data Progress {
  path: Int,
  line: Int,
  column: Int,
  text: Text,
  count: Int,
  started: Int,
  waiting: Int = 0,
  waiting_for: Text? = none,
}

Progress is Shown {
  fn text(self) -> Text {
    ending: Text = if @waiting_for is some(stage) {
      ", with {@waiting} waiting for `{stage}`"
    } else {
      ""
    }

    "`{@text}` (path {@path}, line {@line}, column {@column}) is at {@started} of {@count}{ending}"
  }
}

// Where a counter came from. It has spans and not text, since nested clauses would each need a
// copy.
internal data Clause { span: Span, kind: ClauseKind }

internal type ClauseKind =
  | limit(Limit, Limit)  // The second is the room that it has at the outset.
  | follows(Span, Span)  // These are the stages on either side of the `;`.
  | burst(Size)          // This many are in it at the outset.
  | batch(Box<BatchClause>)

// `begun` is how many members are under way at the outset.
internal data BatchClause {
  size: BatchSize,
  carried: Carried,
  begun: Size,
  inner: Span,
  closer: Text?,
}

internal fn Clause.initial_count(self) -> Limit {
  match @kind {
    :limit(_, room) => room
    :follows(_, _) => 0
    :burst(begun) => begun
    :batch(batch) => Int(batch.begun == 0)
  }
}

// Whether this is the clause of that batch, or else neither is a batch.
internal spec fn Clause.is_for(self, batch: BatchForm?) -> Bool {
  :batch(parts) = @kind else return batch is none
  batch is some(form)
    and parts.size == form.size
    and parts.carried == form.carried
    and parts.begun == meaning.begun(form.inner.form)
    and parts.closer == form.closer
}

// A description's text, and the offsets at which its lines and its paths' expressions begin.
internal type Source { text: Text, line_starts: List<Size>, path_starts: List<Size> }

internal fn Source.new(text: Str, take path_starts: List<Size>) -> Source {
  var line_starts: List<Size> = [0]
  for at, byte in text.bytes {
    if byte == '\n' { line_starts.push(at + 1) }
  }

  Source { text, line_starts, path_starts }
}

// `is_closing` says of a batch whether its closing step is running.
internal fn Source.explain(self, clause: Clause, is_closing: Bool) -> Hold {
  (path, line, column) = @place_of(clause.span.start)
  Hold {
    path,
    line,
    column,
    text: @quote(clause.span),
    reason: match clause.kind {
      :limit(limit, _) => :full(limit)
      :follows(stage, _) => :awaiting(@quote(stage))
      :batch(batch) if is_closing => :awaiting(batch.closer else panic("it has a closing step"))
      :batch(batch) => :awaiting(@quote(batch.inner))
      :burst(_) => panic("a burst's own counter never holds a step")
    },
  }
}

// One or more finished batches that a stage hasn't started on.
internal data Backlog { count: Int, stage: Span }

internal fn Source.progress(self, span: Span, batch: Batch, backlog: Backlog?) -> Progress {
  (path, line, column) = @place_of(span.start)
  Progress {
    path,
    line,
    column,
    text: @quote(span),
    count: batch.size,
    started: batch.filled(),
    waiting: backlog?.count else 0,
    waiting_for: backlog.map(owed => @quote(owed.stage)),
  }
}

// Returns an offset's path, line and column.
fn Source.place_of(self, start: Size) -> (Int, Int, Int) {
  line = @line_starts.partition_point(at => at <= start)
  column = start - @line_starts[line - 1] + 1  // Outside comments, a description is all ASCII.
  (@path_starts.partition_point(at => at <= start), line, column)
}

fn Source.quote(self, span: Span) -> Text {
  var words = List<Str>()
  for line in @text[span.start..span.end].split('\n') {
    for word in line.cut('#').0.words() { words.push(word) }
  }

  words.join(" ")
}
