import random
import ./model { Happening }

data BadScript { word: Text }

// Plays a script such as "+a -a +b", in which + tries to start a step and - finishes it. Returns
// the starts that were refused. Like a Scheduler, it won't finish a step that isn't running.
fn refused(description: Str, script: Str) -> Text {
  paths = Paths.compile(description)
  var state = paths.initial_counters(), running = List<Text>(), names = List<Text>()
  for word in script.words() {
    name: Text = word.trim_chars(ascii_set("+-"))
    step = paths.step(name).index
    chains = paths.chains_of(step)
    if word.starts_with("-") {
      running.remove(running.find(name) else fail BadScript { word })
      _ = state.give_permissions(paths.links, step, chains)
    } else if state.take_permissions(paths.links, step, chains) is none {
      running.push(name)
    } else {
      names.push(name)
    }
  }

  names.join(" ")
}

test refused {
  "path a, b end", "+a +a +b"                           => ""
  "path 1:(a, b) end", "+a +a +b -a +b"                 => "a b"
  "path a; b; c end", "+b +a +b -a +c +b +b -b +c"      => "b b c b"
  "path 2:(a; b) end", "+a +a -a -a +a +b +a -b +a"     => "a a"
  "path 0:(a), b end", "+a +b"                          => "a"
  "path 1:([r], w) end", "+r +r +w -r +w -r +w +r"      => "w w r"
  "path a; [b]; c end", "+a -a +b +b -b +c -b +b +c +c" => "c b c"
  "path 1:([a; b], c) end", "+a -a +c +b -b +c"         => "c"
  "path 1:(a, b) end path 1:(b, c) end", "+c +b +a"     => "b"
  "path 9223372036854775807:(a) end", "+a -a +a"        => ""
}

test "steps are found by name" {
  paths = Paths.compile("path load; stamp end path 1:(stamp, change_die) end")
  expect paths.step_names() == ["load", "stamp", "change_die"]
  expect paths.name_of(paths.step("stamp")) == "stamp"
  expect paths.step("stmap") fails UnknownStep { name: "stmap" }
  expect not paths.has(Paths.compile("path load end").step("load"))
}

test "the compiled form grows with the text, and not with its states" {
  // These 100 buffers have over a million states each.
  paths = Paths.compile(List.filled_by(100, i => "path 1000000:(put{i}; get{i}) end").join(" "))
  expect paths.links.size == 200
  expect paths.chains.size == 200
}

test "the counters allow exactly the starts that the model does" (seed: u32) {
  var rng = random.new(seed)
  trees = model.random_paths(edit rng)
  paths = Paths.compile(model.description_of(trees))
  var state = paths.initial_counters(), history = List<Happening>(), running = List<u32>()
  for _ in 0..60 {
    if not running.is_empty() and rng.below(5) < 2 {
      step = running.swap_remove(rng.below(running.size))
      _ = state.give_permissions(paths.links, step, paths.chains_of(step))
      history.push(:finish(paths.wording.names[step]))
      continue
    }

    step = u32(rng.below(paths.step_count()))
    before = copy state
    has_started = state.take_permissions(paths.links, step, paths.chains_of(step)) is none
    expect has_started == model.satisfies(trees, history + [:start(paths.wording.names[step])])
    if has_started {
      history.push(:start(paths.wording.names[step]))
      running.push(step)
    } else {
      expect state == before
    }
  }
}

test "a path is refused just when the model says that it's broken from the outset" (seed: u32) {
  var rng = random.new(seed)
  for _ in 0..30 {
    tree = model.random_path(edit rng)
    if model.satisfies([tree], []) {
      expect Paths.compile(model.description_of([tree])) succeeds
    } else {
      expect Paths.compile(model.description_of([tree])) fails scan.ParseError { .. }
    }
  }
}
