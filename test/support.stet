// What the scripts in this folder share. The .tests files use it too, since a script can't import
// their helpers.

import pathexpr { Event, Gate, Paths, Step }
import tasks

pub data Broken { rule: Text }

pub Broken is Shown {
  fn text(self) -> Text { "it isn't true that {@rule}" }
}

// A script's `expect`.
pub fn check(is_true: Bool, rule: Str) {
  if not is_true { fail Broken { rule } }
}

pub fn pause(time: Duration) { _ = tasks.sleep(time) }

pub fn take_events() -> List<Event> { Gate.take_record() else panic("the gate is recording") }

// Takes the gate's record, and writes it as in "+load -load", where + is a start and - a finish.
pub fn recorded(paths: Paths) -> Text {
  take_events()
    .map(event => "{if event.kind == :started { "+" } else { "-" }}{paths.name_of(event.step)}")
    .join(" ")
}

// What the tasks themselves did, or were told.
pub locked port Witness = Diary { note, read, count }

pub data Diary { entries: List<Text> = [] }

fn Diary.note(edit self, take entry: Text) { @entries.push(entry) }

fn Diary.read(self) -> List<Text> { @entries }

fn Diary.count(self, beginning: Str) -> Int {
  @entries.count(entry => entry.starts_with(beginning))
}

// A value whose cleanup runs a step, which takes `time`. It tells the Witness how long it waited,
// as in "parked after 0s", or else why it was refused.
pub unique type Setter { step: Step, timeout: Duration, time: Duration }
  cleanup park_tools(step, timeout, time)

pub fn Setter.new(step: Step, timeout: Duration = forever, time: Duration = 0s) -> Setter {
  Setter { step, timeout, time }
}

fn park_tools(step: Step, timeout: Duration, time: Duration) {
  start = Clock.monotonic()
  pathexpr.run(step, timeout, () => {
    Witness.note("parked after {Clock.monotonic() - start}")
    if time > 0s { pause(time) }
  }) catch refusal {
    Witness.note("{refusal}")
  }
}
