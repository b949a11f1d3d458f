// Compiles a description into counters, and into each step's chains through them.

import fnv
import scan
import ./counters { Chains, Count, Counter, CounterId }
import ./syntax { Expression }

// A compiled description. It never changes, so any number of threads can read it.
pub type Paths {
  fingerprint: u64,
  internal initial_counters: List<Counter> = [],
  internal steps: List<CompiledStep> = [],
  step_indexes: Map<Text, u32> = Map(),
}

// `chains` has an item for each path that names the step.
internal data CompiledStep { name: Text, chains: List<Chains> = [] }

// Stands for a named step, so that entering it needs no lookup. It works only with the description
// that it came from.
pub type Step { internal index: u32, fingerprint: u64 }

pub Step is Equal

pub data UnknownStep { name: Text }

UnknownStep is Shown {
  fn text(self) -> Text { "no path names the step `{@name}`" }
}

pub fn Paths.compile(description: Str) -> Paths fails scan.ParseError {
  var paths = Paths { fingerprint: fnv.hash_64(description) }
  for expression in syntax.parse(description) { paths.add(expression, Chains {}) }
  paths
}

pub fn Paths.step(self, name: Str) -> Step fails UnknownStep {
  index = @step_indexes.get(name) else fail UnknownStep { name }
  Step { index, fingerprint: @fingerprint }
}

// Returns the steps' names, in the order that they first appear.
pub fn Paths.step_names(self) -> List<Text> { @steps.map(step => step.name) }

// Whether a step came from this description.
pub fn Paths.has(self, step: Step) -> Bool { step.fingerprint == @fingerprint }

pub fn Paths.name_of(self, step: Step) -> Str {
  require @has(step)

  @steps[step.index].name
}

// `outer` is what the clauses around this expression do when it starts and when it finishes.
fn Paths.add(edit self, expression: Expression, outer: Chains) {
  match expression.form {
    :step(name) => {
      index = @step_indexes.get_or_insert(name, u32(@steps.size))
      if index == @steps.size { @steps.push(CompiledStep { name }) }
      @steps[index].chains.push(outer)
    }
    :choice(options) => for option in options { @add(option, outer) }
    :sequence(stages) => {
      var on_start = outer.on_start
      for stage in stages[..stages.size - 1] {
        between = @add_counter(Counter { count: 0 })
        @add(stage, Chains { on_start, on_finish: between })
        on_start = between
      }

      @add(stages[stages.size - 1], Chains { on_start, on_finish: outer.on_finish })
    }
    :limit(limit, inner) => @add(inner, @enclose(limit, false, outer))
    :burst(inner) => @add(inner, @enclose(0, true, outer))
  }
}

// Adds the counter of a limit or a burst, and returns the chains for what's inside it.
fn Paths.enclose(edit self, count: Count, is_burst: Bool, outer: Chains) -> Chains {
  id = @add_counter(Counter {
    count,
    is_burst,
    next_on_start: outer.on_start,
    next_on_finish: outer.on_finish,
  })

  Chains { on_start: id, on_finish: id }
}

fn Paths.add_counter(edit self, counter: Counter) -> CounterId {
  @initial_counters.push(counter)
  u32(@initial_counters.size - 1)
}
