// Reads a description into trees.
//
//     description = path { path }
//     path        = "path" choice "end"
//     choice      = sequence { "," sequence }
//     sequence    = item { ";" item }
//     item        = name | limit | batch | "[" choice "]" | "(" choice ")"
//     limit       = number ":" "(" choice ")"
//     batch       = number "*" "(" choice ")" [ "from" number ] [ "until" name ]

import scan { Scanner }
import ./meaning

// This keeps the parser, and whatever walks its trees, well within a task's stack.
const max_nesting = 200

const digits = ascii_set("0123456789")
const name_bytes = ascii_set_where(c => c is 'a'..='z' | 'A'..='Z' | '0'..='9' | '_')

// A range of bytes in the description, counting from after any byte order mark.
pub data Span { start: Size, end: Size }

// `begun` is how many of it are under way from the outset, because of a `from`.
pub type Expression { pub readonly span: Span, pub readonly form: Form, pub readonly begun: Size }
  claim @begun == meaning.begun(@form)

pub type Limit = Int where it >= 0
pub type BatchSize = Int where it >= 1
pub type Carried = Int where it >= 0

pub type Form =
  | step(Text)
  | choice(List<Expression>)
  | sequence(List<Expression>)
  | limit(Limit, Expression)
  | burst(Expression)
  | batch(BatchForm)

// `size*(inner) from carried until closer`. With no `from`, `carried` is 0.
pub data BatchForm { size: BatchSize, inner: Expression, carried: Carried, closer: Text? }
  where carried < size

inline fn Expression.new(span: Span, take form: Form) -> Expression {
  begun: Size = match form {
    :step(_) => 0
    :choice(parts) | :sequence(parts) => parts.sum(part => part.begun)
    :limit(_, inner) => inner.begun
    :burst(inner) => min(inner.begun, 1)
    :batch(batch) => Int((u64(batch.carried) + u64(batch.inner.begun)).ceil_div(u64(batch.size)))
  }

  Expression { span, form, begun }
}

// Returns each path's expression, in the order that they're written.
pub fn parse(description: Str) -> List<Expression> fails scan.ParseError {
  text = without_mark(description)
  parse_paths(text) catch e {
    fail scan.ParseError { ..e, offset: e.offset + description.size - text.size }
  }
}

// Some editors begin a file with a byte order mark, which they don't show.
pub fn without_mark(description: Str) -> Str { description.trim_prefix("\u{feff}") }

fn parse_paths(description: Str) -> List<Expression> fails scan.ParseError {
  var input = scan.new(description, scan.Comments { line: "#" })
  if find_false_comment_end(description) is some(at) {
    fail input.error_at(at, "a comment has to end with a line feed")
  }

  var paths = List<Expression>()
  loop {
    if not input.eat_keyword("path", name_bytes) { fail input.error("expected `path`") }
    var names = Set<Text>()
    paths.push(parse_choice(edit input, edit names, 0))
    if not input.eat_keyword("end", name_bytes) { fail input.error("expected `,`, `;` or `end`") }
    if input.skip_to_token() is none { return paths }
  }
}

// Finds where a comment goes on past a character that some editors show as the end of its line.
// Their users would take the rest for rules that are in force.
fn find_false_comment_end(description: Str) -> Size? {
  var at: Size = 0, is_in_comment = false, false_end: Size? = none
  for char in description.chars {
    match char {
      '\n' => {
        is_in_comment = false
        false_end = none
      }
      '\r' | '\u{b}' | '\u{c}' | '\u{85}' | '\u{2028}' | '\u{2029}' => if is_in_comment {
        false_end = at
      }
      ' ' | '\t' => {}
      _ if false_end is not none => return false_end
      '#' => is_in_comment = true
      else => {}
    }

    at += char.utf8_size()
  }

  none
}

// `names` has the steps that this path has named so far, and `depth` counts the open brackets.
// allow(may-not-terminate): each round of the recursion adds one to `depth`, which is limited.
fn parse_choice(edit input: Scanner, edit names: Set<Text>, depth: Size) -> Expression
    fails scan.ParseError {
  if depth > max_nesting {
    fail input.error("brackets are nested over {max_nesting} deep")
  }

  var options: List<Expression> = [parse_sequence(edit input, edit names, depth)]
  while input.eat_token(",") { options.push(parse_sequence(edit input, edit names, depth)) }
  if options.size == 1 { return options.remove(0) }
  Expression.new(span_of(options), :choice(options))
}

fn parse_sequence(edit input: Scanner, edit names: Set<Text>, depth: Size) -> Expression
    fails scan.ParseError {
  var stages: List<Expression> = [parse_item(edit input, edit names, depth)]
  while input.eat_token(";") { stages.push(parse_item(edit input, edit names, depth)) }
  if stages.size == 1 { return stages.remove(0) }
  Expression.new(span_of(stages), :sequence(stages))
}

fn parse_item(edit input: Scanner, edit names: Set<Text>, depth: Size) -> Expression
    fails scan.ParseError {
  first = input.skip_to_token()
  start = input.offset()
  form: Form = match first {
    some('(') => {
      var group = parse_bracketed(edit input, edit names, depth, "(", ")")
      group.span = Span { start, end: input.offset() }
      return group
    }
    some('[') => :burst(parse_bracketed(edit input, edit names, depth, "[", "]"))
    some('0'..='9') => {
      number = input.eat_word(digits).to_int()
      if input.eat_token("*") {
        return parse_batch(edit input, edit names, depth, start, number)
      }

      limit = number else fail input.error_at(start, "the limit is too large")
      if not input.eat_token(":") { fail input.error("expected `:` after a limit") }
      inner = parse_bracketed(edit input, edit names, depth, "(", ")")

      // The path would be broken before any step had started.
      if inner.begun > limit {
        fail input.error_at(
          start,
          "`from` puts {inner.begun} under way, over this limit of {limit}",
        )
      }

      :limit(limit, inner)
    }
    else => :step(parse_name(edit input, edit names, "a step's name, a limit, `(` or `[`"))
  }

  Expression.new(Span { start, end: input.offset() }, form)
}

fn parse_bracketed(
  edit input: Scanner,
  edit names: Set<Text>,
  depth: Size,
  open: Str,
  close: Str,
) -> Expression fails scan.ParseError {
  if not input.eat_token(open) { fail input.error("expected `{open}`") }
  inner = parse_choice(edit input, edit names, depth + 1)
  if not input.eat_token(close) { fail input.error("expected `,`, `;` or `{close}`") }
  inner
}

// Reads what follows a `*`. The `number` before that is at `start`, and is none if it's too large.
fn parse_batch(
  edit input: Scanner,
  edit names: Set<Text>,
  depth: Size,
  start: Size,
  number: Int?,
) -> Expression fails scan.ParseError {
  size = number else fail input.error_at(start, "the count is too large")
  if size == 0 { fail input.error_at(start, "a batch's count can't be 0") }
  inner = parse_bracketed(edit input, edit names, depth, "(", ")")
  var span = Span { start, end: input.offset() }, carried: Carried = 0, closer: Text? = none
  if input.eat_keyword("from", name_bytes) {
    carried = parse_carried(edit input, size)
    span.end = input.offset()
  }

  if input.eat_keyword("until", name_bytes) {
    _ = input.skip_to_token()
    closer = parse_name(edit input, edit names, "a step's name after `until`")
    span.end = input.offset()
  }

  Expression.new(span, :batch(BatchForm { size, inner, carried, closer }))
}

fn parse_carried(edit input: Scanner, size: BatchSize) -> Carried fails scan.ParseError {
  if input.skip_to_token() is not some('0'..='9') {
    fail input.error("expected a number after `from`")
  }

  start = input.offset()
  if input.eat_word(digits).to_int() is some(carried) and carried < size { return carried }
  fail input.error_at(start, "the number after `from` has to be less than the count of {size}")
}

fn parse_name(edit input: Scanner, edit names: Set<Text>, expected: Str) -> Text
    fails scan.ParseError {
  start = input.offset()
  name: Text = input.eat_word(name_bytes)
  if name is "" | "path" | "end" or name[0].is_digit() {
    fail input.error_at(start, "expected {expected}")
  }

  // Entry tests all of a step's counters before it changes any. That's only sound if the step
  // meets each counter once.
  if not names.add(name) {
    fail input.error_at(start, "this path already names `{name}`, so use a second path")
  }

  name
}

fn span_of(parts: [Expression]) -> Span {
  Span { start: parts[0].span.start, end: parts[parts.size - 1].span.end }
}
