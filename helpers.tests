// What several .tests files share. The helpers that scripts need too are in test/support.stet.

import ./model { Happening }
import ./pathexpr { NotStarted, Paths, Scheduler, Step, Way }
import ./test/support { Witness, pause }

pub fn scheduler_for(description: Str) -> Scheduler { Scheduler.new(pathexpr.compile(description)) }

// Returns what a step is told of each clause that holds it.
pub fn told(line: Scheduler, name: Str) -> List<Text> {
  line.holds(line.paths.step(name)).map(hold => "{hold}")
}

// Reads a history that's written as `recorded` writes it.
pub fn history_of(text: Str) -> List<Happening> {
  text.words().map(word => {
    if word.starts_with("+") { Happening.start(word[1..]) } else { Happening.finish(word[1..]) }
  })
}

// The failure of a step's work.
pub data Jam {}

pub fn jam() { fail Jam {} }

// Does what `run` does, by any of the three ways into a step.
pub fn run_by<E>(way: Way, step: Step, timeout: Duration, work: fn() fails E) fails E | NotStarted {
  _pass = match way {
    :run => return pathexpr.run(step, timeout, work)
    :enter => pathexpr.enter(step, timeout)
    :enter_reporting =>
      pathexpr.enter_reporting(step, timeout, 30ms, holds => { expect not holds.is_empty() })
  }

  work()
}

// Runs a step that notes its own start and finish.
pub fn witnessed(paths: Paths, name: Str, timeout: Duration, time: Duration) {
  pathexpr.run(paths.step(name), timeout, () => {
    Witness.note("+{name}")
    pause(time)
    Witness.note("-{name}")
  })
}
