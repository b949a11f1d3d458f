// Writes descriptions as a person might, with long sequences, few parentheses and comments
// anywhere, and notes what has to hold each step at first, and where each batch is. That checks the
// parser too.

import random
import ./compiler { Paths }
import ./helpers { scheduler_for, told }
import ./scheduler { Scheduler }

// `plain` is the text with one space for each run of spaces and comments. `holds` has an item for
// each step, whose name ends with its position. `exempt` has the steps that no clause further out
// can hold: closing steps, and those that join a batch that's carried over.
type Writer {
  rng: random.Rng,
  text: Text = "",
  plain: Text = "",
  path: Int = 0,
  holds: List<Hold?> = [],
  exempt: Set<Int> = Set(),
  batches: List<Progress> = [],
  may_carry: Bool = true,  // The other tests carry batches over inside limits, bursts and batches.
}

// Where a clause begins, and how many steps come before it.
data Mark { line: Int, column: Int, offset: Size, steps: Size }

fn Writer.add(edit self, token: Str) {
  @text.add(token)
  @plain.add(token)
}

fn Writer.add_gap(edit self) {
  gap = ["", "", " ", "\t ", "\n", "\r\n  ", "# end; [é\n"][@rng.below(7)]
  @text.add(gap)
  if gap != "" { @plain.add(" ") }
}

fn Writer.add_between_gaps(edit self, token: Str) {
  @add_gap()
  @add(token)
  @add_gap()
}

fn Writer.add_keyword(edit self, word: Str) {
  @add_between_gaps(word)
  if not @plain.ends_with(" ") { @add(" ") }
}

fn Writer.mark(self) -> Mark {
  Mark {
    line: @text.count("\n") + 1,
    column: @text.size - (@text.bytes.find_last('\n') else -1),
    offset: @plain.size,
    steps: @holds.size,
  }
}

// Notes that the clause that ends here holds the steps from `first` on, unless an inner one does.
fn Writer.hold(edit self, start: Mark, first: Size, reason: HoldReason) {
  hold = Hold {
    path: @path,
    line: start.line,
    column: start.column,
    text: @plain[start.offset..],
    reason,
  }

  for at in first..@holds.size {
    if @holds[at] is none and not @exempt.has(at) { @holds[at] = hold }
  }
}

fn Writer.add_choice(edit self, depth: Size) {
  @add_sequence(depth)
  for _ in 0..@rng.below(3) {
    @add_between_gaps(",")
    @add_sequence(depth)
  }
}

fn Writer.add_sequence(edit self, depth: Size) {
  var earlier = @mark()
  @add_item(depth)
  for _ in 0..@rng.below(4) {
    stage: Text = @plain[earlier.offset..]
    @add_between_gaps(";")
    later = @mark()
    @add_item(depth)
    @hold(earlier, later.steps, :awaiting(stage))
    earlier = later
  }
}

fn Writer.add_item(edit self, depth: Size) {
  match if depth == 0 { 4 } else { @rng.below(7) } {
    0 => @add_group(depth - 1)
    1 => @add_counted("[", "]", depth - 1)
    2 => {
      (start, limit) = (@mark(), @rng.below(2))
      @add("{limit}")
      @add_between_gaps(":")
      @add_counted("(", ")", depth - 1)
      if limit == 0 { @hold(start, start.steps, :full(0)) }
    }
    3 => @add_batch(depth - 1)
    else => @add_name()
  }
}

fn Writer.add_name(edit self) {
  @add("{["a", "_", "End", "end", "path", "until", "from"][@rng.below(7)]}{@holds.size}")
  @holds.push(none)
}

fn Writer.add_batch(edit self, depth: Size) {
  (start, count, position) = (@mark(), 1 + @rng.below(500), @batches.size)
  @add("{count}")
  @add_between_gaps("*")
  @add_counted("(", ")", depth)
  var started = 0
  if @rng.below(2) == 0 {
    if @may_carry { started = @rng.below(count) }
    @add_keyword("from")
    @add("{started}")
    if started > 0 {
      for at in start.steps..@holds.size { @exempt.add(at) }
    }
  }

  if @rng.below(2) == 0 {
    @add_keyword("until")
    @exempt.add(@holds.size)
    @add_name()
  }

  @batches.insert(position, Progress {
    path: @path,
    line: start.line,
    column: start.column,
    text: @plain[start.offset..],
    count,
    started,
  })
}

// Parentheses that have only a limit or a batch in them count as part of its clause.
fn Writer.add_group(edit self, depth: Size) {
  start = @mark()
  @add_bracketed("(", ")", depth)
  inside: Text = @plain[start.offset + 1..@plain.size - 1].trim()
  for edit held in @holds {
    if held is some(hold) and hold.reason == :full(0) and hold.text == inside {
      held = Hold { ..hold, line: start.line, column: start.column, text: @plain[start.offset..] }
    }
  }

  for edit batch in @batches {
    if batch.text == inside {
      batch = Progress {
        ..batch,
        line: start.line,
        column: start.column,
        text: @plain[start.offset..],
      }
    }
  }
}

// Writes the inside of a limit, a burst or a batch.
fn Writer.add_counted(edit self, open: Str, close: Str, depth: Size) {
  could_carry = replace(edit @may_carry, false)
  @add_bracketed(open, close, depth)
  @may_carry = could_carry
}

fn Writer.add_bracketed(edit self, open: Str, close: Str, depth: Size) {
  @add(open)
  @add_gap()
  @add_choice(depth)
  @add_gap()
  @add(close)
}

fn write_two_paths(seed: u32) -> Writer {
  var writer = Writer { rng: random.new(seed) }
  for path in 1..=2 {
    writer.path = path
    writer.add_between_gaps("path ")
    writer.add_choice(2)
    writer.add_between_gaps(" end ")
  }

  writer
}

// Returns the beginning of a description, which may be cut off anywhere.
pub fn cut_off_description(seed: u32) -> Text {
  var writer = write_two_paths(seed)
  writer.text.first_bytes(writer.rng.below(writer.text.size))
}

test "a held step is told its clause's words, place and reason, however it's laid out" (seed: u32) {
  writer = write_two_paths(seed)
  line = Scheduler.new(Paths.compile(each("", "\u{feff}") + writer.text))
  names = line.paths.step_names()
  expect names.size == writer.holds.size
  expect line.progress() == writer.batches
  for at, name in names {
    expect line.holds(line.paths.step(name))
      == if writer.holds[at] is some(hold) { [hold] } else { [] }
  }
}

test "a byte order mark counts in no clause's column" {
  expect told(scheduler_for("\u{feff}path load; stamp end"), "stamp")
    == ["`load; stamp` (path 1, line 1, column 6) is waiting for `load` to finish"]
}
