// Steps that newcomers keep passing, and README.md's remedy for a starved closing step.

import random
import sim
import tasks
import ./helpers { scheduler_for, told }
import ./pathexpr { Gate, NotStarted, Paths, run }
import ./test/support { pause, take_events }

test "a step that two paths share starves until both have room at once" {
  var line = scheduler_for("path 1:(stamp1, change_die) end path 1:(stamp2, change_die) end")
  (stamp1, stamp2) = (line.paths.step("stamp1"), line.paths.step("stamp2"))
  first = line.request(stamp1)
  change = line.request(line.paths.step("change_die"))
  second = line.request(stamp2)
  expect line.status(change) == :waiting and line.status(second) == :running
  expect line.finish(first) == []
  expect told(line, "change_die")
    == ["`1:(stamp2, change_die)` (path 2, line 1, column 38) is at its limit of 1"]

  third = line.request(stamp1)
  expect line.status(third) == :running
  expect line.finish(second) == []
  expect line.finish(third) == [change]
}

const rules = """
  path 1:(500*(2:(load; stamp)) until crack; change_die) end
  path 1:(load, stop_feed) end
  path 1:(feed) end
  """

fn load_blank(paths: Paths, time: Duration) {
  run(paths.step("feed"), () => run(paths.step("load"), () => pause(time)))
}

// The die cracks once `cracks_at` blanks have started, and the feed is stopped `delay` later.
data Press {
  loaders: Size,
  load_time: Duration = 4ms,
  stamp_time: Duration = 1ms,
  cracks_at: Int = 13,
  delay: Duration = 0s,
}

// Loads and stamps until it's canceled.
fn Press.work(self, paths: Paths) {
  tasks.each_index(
    @loaders + 1,
    at => loop {
      if at < @loaders {
        load_blank(paths, @load_time)
      } else {
        run(paths.step("stamp"), () => pause(@stamp_time))
      }
    },
  )
}

// Returns how many stamps start between asking to stop the feed and the finish of `crack`.
fn Press.stop_at_crack(self, paths: Paths) -> Int {
  (stamp, crack) = (paths.step("stamp"), paths.step("crack"))
  while Gate.progress()[0].started < @cracks_at { pause(1ms) }
  pause(@delay)
  _ = Gate.take_record()
  run(paths.step("stop_feed"), () => run(crack, () => {}))

  expect Gate.holds(paths.step("change_die")) == []
  take_events().count(event => event.step == stamp and event.kind == :started)
}

fn Press.strokes_after_crack(self) -> Int {
  sim.set_max_delay(0ms)
  paths = pathexpr.compile(rules)
  with Gate = pathexpr.new_gate(paths, is_recording: true) {
    tasks.cancel_when(
      () => @stop_at_crack(paths),
      () => { expect @work(paths) fails NotStarted { .. } },
    )
  }
}

// There's always a blank in the press, and the die cracks when it has made 13 strokes.
test "a busy press starves its closing step, unless that's entered with the feed stopped" {
  sim.set_max_delay(0ms)
  paths = pathexpr.compile(rules)
  (stamp, crack, stop_feed) = (paths.step("stamp"), paths.step("crack"), paths.step("stop_feed"))
  (stops_feed, more_strokes) = each((false, 487), (true, 2))
  with Gate = pathexpr.new_gate(paths, is_recording: true) {
    tasks.cancel_when(
      () => {
        pause(55s)
        _ = take_events()
        if stops_feed {
          run(stop_feed, () => run(crack, () => {}))
        } else {
          run(crack, () => {})
        }

        pause(1m)  // Any stamp that could still start would do so by now.
      },
      () => {
        press = Press { loaders: 1, load_time: 1s, stamp_time: 4s }
        expect press.work(paths) fails NotStarted { .. }
      },
    )

    expect take_events().count(event => event.step == stamp and event.kind == :finished)
      == more_strokes
    expect Gate.holds(paths.step("change_die")) == []
  }
}

test "with the feed stopped, a cracked die takes at most two more strokes, with 1 to 500 loaders" {
  expect Press { loaders: each(1, 10, 100, 500) }.strokes_after_crack() <= 2
}

test "with the feed stopped, a die takes at most two more strokes whenever it cracks" (seed: u32) {
  var rng = random.new(seed)
  press = Press {
    loaders: 1 + rng.below(60),
    load_time: 1ms * rng.below(6),
    stamp_time: 1ms * (1 + rng.below(5)),
    cracks_at: 1 + rng.below(30),
    delay: 1ms * rng.below(10),
  }

  expect press.strokes_after_crack() <= 2
}
