// What path expressions mean, written slowly and plainly. It judges a whole history against a tree,
// and uses nothing of the package's: no parser, counters or queues.

import random

pub type Tree =
  | step(Text)
  | either(Tree, Tree)
  | then(Tree, Tree)
  | limit(Int, Tree)
  | burst(Tree)
  | batch(Int, Tree)

pub type Happening = start(Text) | finish(Text)

// How often an expression has started, and how often it has finished.
data Tally { starts: Int = 0, finishes: Int = 0 }

fn Tally.active(self) -> Int { @starts - @finishes }

pub fn Tree.text(self) -> Text {
  match self {
    :step(name) => name
    :either(a, b) => "({a.text()}, {b.text()})"
    :then(a, b) => "({a.text()}; {b.text()})"
    :limit(n, inner) => "{n}:({inner.text()})"
    :burst(inner) => "[{inner.text()}]"
    :batch(n, inner) => "{n}*({inner.text()})"
  }
}

pub fn description_of(paths: [Tree]) -> Text {
  paths.map(path => "path {path.text()} end").join("\n")
}

pub fn satisfies(paths: [Tree], history: [Happening]) -> Bool {
  paths.all(path => tallies(path, history) is not none)
}

// Returns the text of the clause that a history breaks, in a path. It's the innermost, since what
// a clause sees is only defined once those inside it hold.
pub fn broken_clause(tree: Tree, history: [Happening]) -> Text? {
  if tallies(tree, history) is not none { return none }
  match tree {
    :step(_) => none
    :either(a, b) => broken_clause(a, history) else broken_clause(b, history)
    :then(a, b) =>
      broken_clause(a, history) else broken_clause(b, history) else "{a.text()}; {b.text()}"
    :limit(_, inner) => broken_clause(inner, history) else tree.text()
    :burst(inner) | :batch(_, inner) => broken_clause(inner, history)
  }
}

// Returns the tree's tally before the history and after each happening in it, or none if the
// history ever breaks one of the tree's clauses.
fn tallies(tree: Tree, history: [Happening]) -> List<Tally>? {
  match tree {
    :step(name) => running_tallies(
      history.size,
      at => history[at] == :start(name),
      at => history[at] == :finish(name),
    )

    // A choice starts or finishes when either side does.
    :either(left, right) => {
      (a, b) = (try tallies(left, history), try tallies(right, history))
      List.filled_by(a.size, at => Tally {
        starts: a[at].starts + b[at].starts,
        finishes: a[at].finishes + b[at].finishes,
      })
    }

    // The second part has never started more often than the first has finished.
    :then(first, second) => {
      (a, b) = (try tallies(first, history), try tallies(second, history))
      for at in 0..a.size {
        if b[at].starts > a[at].finishes { return none }
      }

      List.filled_by(a.size, at => Tally { starts: a[at].starts, finishes: b[at].finishes })
    }

    // No more than n are under way at once.
    :limit(n, inner) => {
      inside = try tallies(inner, history)
      if inside.all(tally => tally.active() <= n) { inside } else { none }
    }

    // Seen from outside, a run of overlapping activity is one start and one finish.
    :burst(inner) => {
      is_busy = (try tallies(inner, history)).map(tally => tally.active() > 0)
      running_tallies(
        history.size,
        at => not is_busy[at] and is_busy[at + 1],
        at => is_busy[at] and not is_busy[at + 1],
      )
    }

    // Each n count as one, from the first of their starts to the last of their finishes.
    :batch(n, inner) => (try tallies(inner, history)).map(tally => {
      Tally { starts: tally.starts.ceil_div(n), finishes: tally.finishes / n }
    })
  }
}

fn running_tallies(
  size: Size,
  starts_at: fn(Int) -> Bool,
  finishes_at: fn(Int) -> Bool,
) -> List<Tally> {
  var all: List<Tally> = [Tally {}]
  for at in 0..size {
    all.push(Tally {
      starts: all[at].starts + Int(starts_at(at)),
      finishes: all[at].finishes + Int(finishes_at(at)),
    })
  }

  all
}

// Returns one to three paths over a few names, so that they often share steps.
pub fn random_paths(edit rng: random.Rng) -> List<Tree> {
  var paths = List<Tree>()
  for _ in 0..1 + rng.below(3) {
    var names: List<Text> = ["a", "b", "c", "d", "e"]
    rng.shuffle(edit names)
    used = 1 + rng.below(names.size)
    paths.push(random_tree(edit rng, names[..used]))
  }

  paths
}

fn random_tree(edit rng: random.Rng, names: [Text]) -> Tree {
  match rng.below(9) {
    0 | 1 | 2 => {
      limit = [0, 1, 1, 1, 1, 1, 1, 1, 1, 1, 1, 2, 2, 2, 2, 3][rng.below(16)]
      :limit(limit, random_tree(edit rng, names))
    }
    3 => :burst(random_tree(edit rng, names))
    4 => :batch(1 + rng.below(3), random_tree(edit rng, names))
    _ if names.size == 1 => :step(names[0])
    else => {
      cut = 1 + rng.below(names.size - 1)
      (a, b) = (random_tree(edit rng, names[..cut]), random_tree(edit rng, names[cut..]))
      if rng.below(3) == 0 { :then(a, b) } else { :either(a, b) }
    }
  }
}

test "the model agrees with histories that were judged by hand" {
  buffer = Tree.limit(1, :then(:step("a"), :step("b")))
  expect satisfies([buffer], [:start("a"), :finish("a"), :start("b"), :finish("b"), :start("a")])
  expect not satisfies([buffer], [:start("a"), :start("b")])
  expect not satisfies([buffer], [:start("a"), :finish("a"), :start("b"), :start("a")])

  readers = Tree.limit(1, :either(:burst(:step("r")), :step("w")))
  expect satisfies([readers], [:start("r"), :start("r"), :finish("r"), :finish("r"), :start("w")])
  expect not satisfies([readers], [:start("r"), :start("r"), :finish("r"), :start("w")])
  expect not satisfies([readers], [:start("w"), :start("r")])
}
