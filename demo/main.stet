// A press line on three threads. The loader is quicker than the press, so it soon has to wait, and
// the setter has to wait for both. It prints what held each thread, and then the recorded order.

import cores
import pathexpr { Gate, Paths }
import tasks

const rules = """
  path 2:(load; stamp) end                # Loading precedes stamping, with room for two blanks.
  path 1:([load, stamp], change_die) end  # A die change excludes both.
  """

data Worker { step: Str, arrives_after: Duration, rounds: Size, each_takes: Duration }

const crew = [
  Worker { step: "load", arrives_after: 50ms, rounds: 3, each_takes: 100ms },
  Worker { step: "stamp", arrives_after: 0ms, rounds: 3, each_takes: 250ms },
  Worker { step: "change_die", arrives_after: 200ms, rounds: 1, each_takes: 200ms },
]

fn Worker.work(self, paths: Paths) {
  step = paths.step(@step)
  _ = tasks.sleep(@arrives_after)
  for _ in 0..@rounds {
    pass = pathexpr.enter_reporting(step, holds => {
      for hold in holds { Console.print("{@step} is held: {hold}") }
    })

    _ = tasks.sleep(@each_takes)
    pass.leave()
  }
}

fn main() {
  paths = pathexpr.compile(rules)
  with Gate = pathexpr.new_gate(paths, is_recording: true) {
    cores.each(crew.size, core => crew[core].work(paths))

    Console.print("")
    for event in Gate.take_record() else panic("the gate is recording") {
      Console.print("{paths.name_of(event.step)} {event.kind.name}")
    }
  }
}
