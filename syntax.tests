import scan
import ./clauses { cut_off_description }
import ./compiler { Paths }

// Writes a tree with every group in angle brackets.
fn shape(expression: Expression) -> Text {
  match expression.form {
    :step(name) => name
    :choice(options) => "<{options.map(option => shape(option)).join(" or ")}>"
    :sequence(stages) => "<{stages.map(stage => shape(stage)).join(" then ")}>"
    :limit(limit, inner) => "<{limit} of {shape(inner)}>"
    :burst(inner) => "<burst {shape(inner)}>"
    :batch(BatchForm { size, inner, carried, closer }) => {
      done: Text = if carried > 0 { " with {carried} done" } else { "" }
      closed: Text = if closer is some(name) { " closed by {name}" } else { "" }
      "<{size} times {shape(inner)}{done}{closed}>"
    }
  }
}

fn reading(description: Str) -> Text {
  paths = parse(description) catch e { return "{e.line}:{e.column} {e.message}" }
  paths.map(path => shape(path)).join(" and ")
}

test reading {
  "path load end"                                => "load"
  "path a; b; c end"                             => "<a then b then c>"
  "path a; b, c; d end"                          => "<<a then b> or <c then d>>"
  "path a; (b, c); d end"                        => "<a then <b or c> then d>"
  "path 1:([load, stamp], change_die) end"       => "<1 of <<burst <load or stamp>> or change_die>>"
  "path 0 : ( _a1 ) end"                         => "<0 of _a1>"
  "path[a]end path(a)end"                        => "<burst a> and a"
  "path paths; ending end"                       => "<paths then ending>"
  "# Prägen\r\npath a; # first\r\n b end # last" => "<a then b>"
  "path a end # last\r"                          => "a"
  "path 9223372036854775807:(a) end"             => "<9223372036854775807 of a>"
  "path a; 04 * (b, c); d end"                   => "<a then <4 times <b or c>> then d>"
  "path 9223372036854775807*(a) end"             => "<9223372036854775807 times a>"
  "path 2*(a), 3*(b)until c; d end"              => "<<2 times a> or <<3 times b closed by c> then d>>"
  "path 2*(3*(a) until b) until c end"           => "<2 times <3 times a closed by b> closed by c>"
  "path 2*(a) until until end"                   => "<2 times a closed by until>"
  "path 2*(until) until a end"                   => "<2 times until closed by a>"
  "path 2*(a); until end"                        => "<<2 times a> then until>"
  "path 3*(a) from 2; b end"                     => "<<3 times a with 2 done> then b>"
  "path 3*(a)from # worn\n 02 until b end"       => "<3 times a with 2 done closed by b>"
  "path 1*(a) from 0 end"                        => "<1 times a>"
  "path 3*(from) from 1 end"                     => "<3 times from with 1 done>"
  "path 3*(a) from 1 until from end"             => "<3 times a with 1 done closed by from>"
  "path 3*(a), from end path from end"           => "<<3 times a> or from> and from"
}

test "a mistake is reported where it is" {
  expect reading("") == "1:1 expected `path`"
  expect reading("path a end b") == "1:12 expected `path`"
  expect reading("path end") == "1:6 expected a step's name, a limit, `(` or `[`"
  expect reading("path a;\n  end") == "2:3 expected a step's name, a limit, `(` or `[`"
  expect reading("path -1:(a) end") == "1:6 expected a step's name, a limit, `(` or `[`"
  expect reading("path a b end") == "1:8 expected `,`, `;` or `end`"
  expect reading("path a") == "1:7 expected `,`, `;` or `end`"
  expect reading("path [a) end") == "1:8 expected `,`, `;` or `]`"
  expect reading("path 2(a) end") == "1:7 expected `:` after a limit"
  expect reading("path 2:a end") == "1:8 expected `(`"
  expect reading("path 9223372036854775808:(a) end") == "1:6 the limit is too large"
  expect reading("path a; [b, a] end") == "1:13 this path already names `a`, so use a second path"
}

test "a mistake in a batch is reported where it is" {
  expect reading("path 0*(a) end") == "1:6 a batch's count can't be 0"
  expect reading("path a;\n 00 *(b) end") == "2:2 a batch's count can't be 0"
  expect reading("path 9223372036854775808*(a) end") == "1:6 the count is too large"
  expect reading("path 2*a end") == "1:8 expected `(`"
  expect reading("path 2*(a) until end") == "1:18 expected a step's name after `until`"
  expect reading("path 2*(a) until (b) end") == "1:18 expected a step's name after `until`"
  expect reading("path 2*(a) until 3b end") == "1:18 expected a step's name after `until`"
  expect reading("path 2*(a) untilb end") == "1:12 expected `,`, `;` or `end`"
  expect reading("path 2:(a) until b end") == "1:12 expected `,`, `;` or `end`"
  expect reading("path (2*(a)) until b end") == "1:14 expected `,`, `;` or `end`"
  expect reading("path 2*(a) until b until c end") == "1:20 expected `,`, `;` or `end`"
}

test "a mistake in a `from` is reported where it is" {
  expect reading("path 3*(a) from {each("3", "04", "9223372036854775808")} end")
    == "1:17 the number after `from` has to be less than the count of 3"
  expect reading("path 3*(a) from {each("end", "-1 end", "+1 end", "(1) end", "until b end", "")}")
    == "1:17 expected a number after `from`"
  expect reading("path 3*(a) from # 1\n b end") == "2:2 expected a number after `from`"
  expect reading("path 3*(a) until b from 1 end") == "1:20 expected `,`, `;` or `end`"
  expect reading("path 3:(a) from 1 end") == "1:12 expected `,`, `;` or `end`"
  expect reading("path 3*(a) from1 end") == "1:12 expected `,`, `;` or `end`"
  expect reading("path (3*(a)) from 1 end") == "1:14 expected `,`, `;` or `end`"
  expect reading("path 3*(a) from 1 from 1 end") == "1:19 expected `,`, `;` or `end`"
}

test "no more can be carried over than a limit allows" {
  expect reading("path 0:(3*(a) from 1) end") == "1:6 `from` puts 1 under way, over this limit of 0"
  expect parse("path 0:(3*(a) from 0) end") succeeds

  two = "3*(a) from 2{each(",", ";")} 3*(b) from 1"
  over = "`from` puts 2 under way, over this limit of 1"
  expect reading("path c;\n 1:({two}) end") == "2:2 {over}"
  expect reading("path 1:(2*({two}) from 1) end") == "1:6 {over}"
  expect parse("path 2:({two}) end path 1:([{two}]) end path 1:(2*({two})) end") succeeds
}

test "a path can't name its closing step again" {
  again = "this path already names `a`, so use a second path"
  expect reading("path 2*(a) until a end") == "1:18 {again}"
  expect reading("path a; 2*(b) until a end") == "1:21 {again}"
  expect reading("path 2*(b) until a; a end") == "1:21 {again}"
  expect reading("path 2*(b) until a, 2*(c) until\n a end") == "2:2 {again}"
}

test "a comment doesn't swallow the path after a lone carriage return" {
  expect reading("path load; stamp end # in order\rpath 1:(stamp, change_die) end\r")
    == "1:32 a comment has to end with a line feed"
}

test "whatever an editor shows as the end of a comment's line, no path is lost" {
  // This has each character that Unicode says must break a line.
  line_end = each("\n", "\r\n", "\r\r\n", "\r", "\u{b}", "\u{c}", "\u{85}", "\u{2028}", "\u{2029}")
  comment = each("#", "# in order ", "# Prägen # 2")
  text = "# a press\npath a; b end {comment}{line_end}path 1:(a, b) end{each("", "\n")}"
  expect reading(text)
    == if line_end.ends_with("\n") {
      "<a then b> and <1 of <a or b>>"
    } else {
      "2:{15 + comment.char_count()} a comment has to end with a line feed"
    }
}

test "a byte order mark is ignored only at the very beginning, and moves no mistake" {
  expect Paths.compile("\u{feff}path a; end") fails scan.ParseError { line: 1, column: 9, .. }
  expect Paths.compile(each("\u{feff}", "\u{feff}\u{feff}path a end")) fails scan.ParseError {
    line: 1,
    column: 1,
    ..,
  }

  // Anywhere else, it's like any other character that isn't ASCII.
  expect Paths.compile(" \u{feff}path a end") fails scan.ParseError { line: 1, column: 2, .. }
  expect Paths.compile("path a end\n\u{feff}path b end") fails scan.ParseError {
    line: 2,
    column: 1,
    ..,
  }

  expect Paths.compile("path a end # \u{feff}") succeeds
}

fn mistake_in(description: Str) -> scan.ParseError? {
  _ = Paths.compile(description) catch e { return e }
  none
}

test "a byte order mark changes nothing about a mistake but its offset in bytes" (seed: u32) {
  text = cut_off_description(seed) + each("", "?", "#\rb")
  expect mistake_in("\u{feff}{text}")
    == mistake_in(text).map(e => scan.ParseError { ..e, offset: e.offset + 3 })
}

test "a span covers its brackets, and none of the space around them" {
  description = "path  (a, b) ; 2:(c)  end"
  path = parse(description)[0]
  :sequence(stages) = path.form else panic("it's a sequence")
  texts = ([path] + stages).map(part => copy description[part.span.start..part.span.end])
  expect texts == ["(a, b) ; 2:(c)", "(a, b)", "2:(c)"]
}

fn nested(depth: Size) -> Text { "path {"[".repeat(depth)}a{"]".repeat(depth)} end" }

test "deep nesting is refused before it can overflow the stack" {
  expect parse(nested(200)) succeeds
  expect reading(nested(201)) == "1:207 brackets are nested over 200 deep"
  expect parse(nested(100_000)) fails scan.ParseError { .. }
}
