// What path expressions mean, written slowly and plainly. It judges a whole history against a tree,
// and uses nothing of the package's: no parser, counters or queues.

import random

pub type Tree =
  | step(Text)
  | either(Tree, Tree)
  | then(Tree, Tree)
  | limit(Int, Tree)
  | burst(Tree)
  | batch(Int, Tree, Int?, Text?)  // Its parts are in the order that they're written.

pub type Happening = start(Text) | finish(Text)

// How often an expression has started, and how often it has finished.
data Tally { starts: Int = 0, finishes: Int = 0 }

fn Tally.active(self) -> Int { @starts - @finishes }

pub fn Tree.text(self) -> Text {
  match self {
    :step(name) => name
    :either(a, b) => "({a.text()}, {b.text()})"
    :then(a, b) => "({a.text()}; {b.text()})"
    :limit(n, inner) => "{n}:({inner.text()})"
    :burst(inner) => "[{inner.text()}]"
    :batch(n, inner, carried, closer) => {
      var text = "{n}*({inner.text()})"
      if carried is some(count) { text.add(" from {count}") }
      if closer is some(name) { text.add(" until {name}") }
      text
    }
  }
}

pub fn description_of(paths: [Tree]) -> Text {
  paths.map(path => "path {path.text()} end").join("\n")
}

pub fn satisfies(paths: [Tree], history: [Happening]) -> Bool {
  paths.all(path => tallies(path, history) is not none)
}

// A clause's text, and what it's waiting for, unless it's a limit.
pub data Breach { text: Text, awaited: Text? = none }

// Returns the clause that a history's last start breaks, in a path. It's the innermost, since what
// a clause sees is only defined once those inside it hold.
pub fn broken_clause(tree: Tree, history: [Happening]) -> Breach? {
  if tallies(tree, history) is not none { return none }
  match tree {
    :step(_) => none
    :either(a, b) => broken_clause(a, history) else broken_clause(b, history)
    :then(a, b) => broken_clause(a, history)
      else broken_clause(b, history)
      else Breach { text: "{a.text()}; {b.text()}", awaited: a.text() }
    :limit(_, inner) => broken_clause(inner, history) else Breach { text: tree.text() }
    :burst(inner) | :batch(_, inner, _, none) => broken_clause(inner, history)
    :batch(_, inner, _, some(closer)) => {
      before = history[..history.size - 1]
      is_closing = before.count(entry => entry == :start(closer))
        > before.count(entry => entry == :finish(closer))
      awaited = if is_closing { closer } else { inner.text() }
      broken_clause(inner, history) else Breach { text: tree.text(), awaited }
    }
  }
}

// How many of a clause's batches have finished that the stage after its `;` hasn't started on.
pub data Backlog { count: Int = 0, stage: Text = "" }

// Returns each batch clause's backlog, in the order that they're written. `next` is the stage after
// the tree, if a `;` comes right after it.
pub fn backlogs(tree: Tree, next: Tree?, history: [Happening]) -> List<Backlog> {
  match tree {
    :step(_) => []
    :either(a, b) => backlogs(a, none, history) + backlogs(b, none, history)
    :then(a, b) => backlogs(a, b, history) + backlogs(b, none, history)
    :limit(_, inner) | :burst(inner) => backlogs(inner, none, history)
    :batch(_, inner, _, _) => {
      own = if next is some(stage) { backlog(tree, stage, history) } else { Backlog {} }
      [own] + backlogs(inner, none, history)
    }
  }
}

fn backlog(batch: Tree, stage: Tree, history: [Happening]) -> Backlog {
  made = tallies(batch, history) else panic("the history satisfies the batch")
  used = tallies(stage, history) else panic("the history satisfies the stage")
  started_on = used[history.size].starts - used[0].starts
  Backlog { count: made[history.size].finishes - started_on, stage: stage.text() }
}

// Returns the tree's tally before the history and after each happening in it, or none if the
// history ever breaks one of the tree's clauses.
fn tallies(tree: Tree, history: [Happening]) -> List<Tally>? {
  match tree {
    :step(name) => running_tallies(
      Tally {},
      history.size,
      at => history[at] == :start(name),
      at => history[at] == :finish(name),
    )

    // A choice starts or finishes when either side does.
    :either(left, right) => {
      (a, b) = (try tallies(left, history), try tallies(right, history))
      List.filled_by(a.size, at => Tally {
        starts: a[at].starts + b[at].starts,
        finishes: a[at].finishes + b[at].finishes,
      })
    }

    // The second part has never started more often than the first has finished. What it carries
    // over went through the first part in an earlier shift.
    :then(first, second) => {
      (a, b) = (try tallies(first, history), try tallies(second, history))
      earlier = b[0].starts
      for at in 0..a.size {
        if b[at].starts > earlier + a[at].finishes { return none }
      }

      List.filled_by(a.size, at => Tally {
        starts: earlier + a[at].starts,
        finishes: b[at].finishes,
      })
    }

    // No more than n are under way at once.
    :limit(n, inner) => {
      inside = try tallies(inner, history)
      if inside.all(tally => tally.active() <= n) { inside } else { none }
    }

    // Seen from outside, a run of overlapping activity is one start and one finish.
    :burst(inner) => {
      is_busy = (try tallies(inner, history)).map(tally => tally.active() > 0)
      running_tallies(
        Tally { starts: Int(is_busy[0]) },
        history.size,
        at => not is_busy[at] and is_busy[at + 1],
        at => is_busy[at] and not is_busy[at + 1],
      )
    }

    :batch(n, inner, carried, closer) =>
      batch_tallies(n, carried else 0, closer, try tallies(inner, history), history)
  }
}

// One batch's members. Closing it cuts its `room` down to those that it has.
data Bin { room: Int, starts: Int = 0, finishes: Int = 0 }

// Deals the members out to bins. Seen from outside, each bin is one start and then one finish.
fn batch_tallies(
  n: Int,
  carried: Int,
  closer: Text?,
  inside: [Tally],
  history: [Happening],
) -> List<Tally>? {
  var bins = List<Bin>()
  if carried > 0 {
    bins.push(Bin { room: n, starts: carried, finishes: carried })
  }

  for _ in 0..inside[0].starts { add_member(edit bins, n) }

  var is_closing = false, all: List<Tally> = [Tally { starts: bins.size }]
  for at, happening in history {
    if happening is :start(name) and name == closer {
      if is_closing or inside[at].active() > 0 { return none }
      is_closing = true
    } else if happening is :finish(name) and name == closer {
      is_closing = false
      for edit bin in bins { bin.room = bin.starts }
    } else if inside[at + 1].starts > inside[at].starts {
      if is_closing { return none }
      add_member(edit bins, n)
    } else if inside[at + 1].finishes > inside[at].finishes {
      oldest = bins.find_where(bin => bin.finishes < bin.room) else panic("a member has started")
      bins[oldest].finishes += 1
    }

    all.push(Tally { starts: bins.size, finishes: bins.count(bin => bin.finishes == bin.room) })
  }

  all
}

fn add_member(edit bins: List<Bin>, room: Int) {
  if bins.all(bin => bin.starts == bin.room) { bins.push(Bin { room }) }
  bins[bins.size - 1].starts += 1
}

fn running_tallies(
  outset: Tally,
  size: Size,
  starts_at: fn(Int) -> Bool,
  finishes_at: fn(Int) -> Bool,
) -> List<Tally> {
  var all: List<Tally> = [outset]
  for at in 0..size {
    all.push(Tally {
      starts: all[at].starts + Int(starts_at(at)),
      finishes: all[at].finishes + Int(finishes_at(at)),
    })
  }

  all
}

// Returns one to three paths over a few names, so that they often share steps.
pub fn random_paths(edit rng: random.Rng) -> List<Tree> {
  var paths = List<Tree>()
  for _ in 0..1 + rng.below(3) {
    var path = random_path(edit rng)
    while not satisfies([path], []) { path = random_path(edit rng) }
    paths.push(path)
  }

  paths
}

// It may carry over more than a limit allows, so that it's broken from the outset.
pub fn random_path(edit rng: random.Rng) -> Tree {
  var names: List<Text> = ["a", "b", "c", "d", "e"]
  rng.shuffle(edit names)
  used = 1 + rng.below(names.size)
  random_tree(edit rng, names[..used])
}

// Returns a batch with a stage after it, over names that `random_paths` doesn't use.
pub fn random_bins(edit rng: random.Rng) -> Tree {
  loop {
    path = Tree.then(random_batch(edit rng, ["f", "g"], "h"), random_tree(edit rng, ["i", "j"]))
    if satisfies([path], []) { return path }
  }
}

fn random_batch(edit rng: random.Rng, names: [Text], closer: Text?) -> Tree {
  n = 1 + rng.below(3)
  carried: Int? = if rng.below(3) > 0 { rng.below(n) } else { none }
  :batch(n, random_tree(edit rng, names), carried, closer)
}

fn random_tree(edit rng: random.Rng, names: [Text]) -> Tree {
  match rng.below(10) {
    0 | 1 | 2 => {
      limit = [0, 1, 1, 1, 1, 1, 1, 1, 1, 1, 1, 2, 2, 2, 2, 3][rng.below(16)]
      :limit(limit, random_tree(edit rng, names))
    }
    3 => :burst(random_tree(edit rng, names))
    4 => random_batch(edit rng, names, none)
    5 if names.size > 1 => random_batch(edit rng, names[1..], names[0])
    _ if names.size == 1 => :step(names[0])
    else => {
      cut = 1 + rng.below(names.size - 1)
      (a, b) = (random_tree(edit rng, names[..cut]), random_tree(edit rng, names[cut..]))
      if rng.below(3) == 0 { :then(a, b) } else { :either(a, b) }
    }
  }
}

test "the model agrees with histories that were judged by hand" {
  buffer = Tree.limit(1, :then(:step("a"), :step("b")))
  expect satisfies([buffer], [:start("a"), :finish("a"), :start("b"), :finish("b"), :start("a")])
  expect not satisfies([buffer], [:start("a"), :start("b")])
  expect not satisfies([buffer], [:start("a"), :finish("a"), :start("b"), :start("a")])

  readers = Tree.limit(1, :either(:burst(:step("r")), :step("w")))
  expect satisfies([readers], [:start("r"), :start("r"), :finish("r"), :finish("r"), :start("w")])
  expect not satisfies([readers], [:start("r"), :start("r"), :finish("r"), :start("w")])
  expect not satisfies([readers], [:start("w"), :start("r")])

  bin = Tree.then(:batch(2, :step("a"), none, "c"), :step("b"))
  one: List<Happening> = [:start("a"), :finish("a")]
  close: List<Happening> = [:start("c"), :finish("c")]
  expect satisfies([bin], one + one + [:start("b")])
    and satisfies([bin], one + close + [:start("b")])
  expect not satisfies([bin], one + [:start("b")]) and not satisfies([bin], close + [:start("b")])
  expect not satisfies([bin], [:start("a"), :start("c")])
  expect not satisfies([bin], [:start("c"), :start(each("a", "c"))])

  worn = Tree.batch(2, :step("a"), 1, "c")
  expect satisfies([:then(worn, :step("b"))], each(one, close) + [:start("b")])
  expect not satisfies([:then(worn, :step("b"))], one + one + [:start("b"), :start("b")])
  expect not satisfies([:limit(0, worn)], [])

  sheet = Tree.limit(1, :then(:step("b"), worn))
  expect satisfies([sheet], one + [:start("b")])
  expect not satisfies([sheet], [:start("b")]) and not satisfies([sheet], one + [:start("a")])
}
