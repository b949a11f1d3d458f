import cores
import pathexpr { Gate, Step }
import tasks

const rules = """
  path 2:(load; stamp) end                # Loading precedes stamping, with room for two blanks.
  path 1:([load, stamp], change_die) end  # A die change excludes both.
  """

fn run_loader(load: Step) {
  pathexpr.run(load, () => {
    _ = tasks.sleep(500ms)  // Loading takes a while.
    Console.print("A blank is loaded.")
  })
}

fn run_press(stamp: Step) {
  pass = pathexpr.enter_reporting(stamp, holds => {
    for hold in holds { Console.print("The press is held: {hold}") }
  })

  Console.print("The blank is stamped.")
  pass.leave()
}

fn main() {
  paths = pathexpr.compile(rules)
  (load, stamp) = (paths.step("load"), paths.step("stamp"))
  with Gate = pathexpr.new_gate(paths) {
    cores.each(2, core => if core == 0 { run_loader(load) } else { run_press(stamp) })
  }
}
