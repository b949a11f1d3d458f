// Tries README.md's remedy for a starved closing step, with any number of loading tasks.

import random
import sim
import tasks
import ./pathexpr { Gate, NotStarted, Paths, run }
import ./test/support { pause, take_events }

const rules = """
  path 1:(500*(2:(load; stamp)) until crack; change_die) end
  path 1:(load, stop_feed) end
  path 1:(feed) end
  """

fn load_blank(paths: Paths, time: Duration) {
  run(paths.step("feed"), () => run(paths.step("load"), () => pause(time)))
}

// The die cracks once `cracks_at` blanks have started, and the feed is stopped `delay` later.
data Press {
  loaders: Size,
  load_time: Duration = 4ms,
  stamp_time: Duration = 1ms,
  cracks_at: Int = 13,
  delay: Duration = 0s,
}

// Loads and stamps until it's canceled.
fn Press.work(self, paths: Paths) {
  tasks.each_index(
    @loaders + 1,
    at => loop {
      if at < @loaders {
        load_blank(paths, @load_time)
      } else {
        run(paths.step("stamp"), () => pause(@stamp_time))
      }
    },
  )
}

// Returns how many stamps start between asking to stop the feed and the finish of `crack`.
fn Press.stop_at_crack(self, paths: Paths) -> Int {
  (stamp, crack) = (paths.step("stamp"), paths.step("crack"))
  while Gate.progress()[0].started < @cracks_at { pause(1ms) }
  pause(@delay)
  _ = Gate.take_record()
  run(paths.step("stop_feed"), () => run(crack, () => {}))

  expect Gate.holds(paths.step("change_die")) == []
  take_events().count(event => event.step == stamp and event.kind == :started)
}

fn Press.strokes_after_crack(self) -> Int {
  sim.set_max_delay(0ms)
  paths = pathexpr.compile(rules)
  with Gate = pathexpr.new_gate(paths, is_recording: true) {
    tasks.cancel_when(
      () => @stop_at_crack(paths),
      () => { expect @work(paths) fails NotStarted { .. } },
    )
  }
}

test "a cracked die takes at most two more strokes, with few loaders or many" {
  expect Press { loaders: each(1, 10, 100, 500) }.strokes_after_crack() <= 2
}

test "that holds whatever the loaders, their speed and the moment of the crack" (seed: u32) {
  var rng = random.new(seed)
  press = Press {
    loaders: 1 + rng.below(60),
    load_time: 1ms * rng.below(6),
    stamp_time: 1ms * (1 + rng.below(5)),
    cracks_at: 1 + rng.below(30),
    delay: 1ms * rng.below(10),
  }

  expect press.strokes_after_crack() <= 2
}
