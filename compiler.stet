// Compiles a description into counters, and into each step's chains through them.

import fnv
import scan
import ./clauses { Clause, Hold, Source }
import ./counters { Chains, Counter, CounterId }
import ./syntax { Expression, Span }

// A compiled description. It never changes, so any number of threads can read it.
pub type Paths {
  fingerprint: u64,
  source: Source,
  internal initial_counters: List<Counter> = [],
  clauses: List<Clause> = [],  // for each counter
  internal steps: List<CompiledStep> = [],
  step_indexes: Map<Text, u32> = Map(),
}

// `chains` has an item for each path that names the step.
internal data CompiledStep { name: Text, chains: List<Chains> = [] }

// Stands for a named step, so that entering it needs no lookup. It works only with the description
// that it came from.
pub type Step { internal index: u32, fingerprint: u64 }

pub Step is Equal

pub data UnknownStep { name: Text }

UnknownStep is Shown {
  fn text(self) -> Text { "no path names the step `{@name}`" }
}

pub fn Paths.compile(description: Str) -> Paths fails scan.ParseError {
  expressions = syntax.parse(description)
  source = Source.new(description, expressions.map(expression => expression.span.start))
  var paths = Paths { fingerprint: fnv.hash_64(description), source }
  for expression in expressions { paths.add(expression, Chains {}) }
  paths
}

pub fn Paths.step(self, name: Str) -> Step fails UnknownStep {
  @step_at(@step_indexes.get(name) else fail UnknownStep { name })
}

internal fn Paths.step_at(self, index: u32) -> Step { Step { index, fingerprint: @fingerprint } }

// Returns the steps' names, in the order that they first appear.
pub fn Paths.step_names(self) -> List<Text> { @steps.map(step => step.name) }

// Whether a step came from this description.
pub fn Paths.has(self, step: Step) -> Bool { step.fingerprint == @fingerprint }

pub fn Paths.name_of(self, step: Step) -> Str {
  require @has(step)

  @steps[step.index].name
}

// Describes the clause that a limit's or a sequence's counter came from.
internal fn Paths.explain(self, id: CounterId) -> Hold { @source.explain(@clauses[id]) }

// `outer` is what the clauses around this expression do when it starts and when it finishes.
fn Paths.add(edit self, expression: Expression, outer: Chains) {
  span = expression.span
  match expression.form {
    :step(name) => {
      index = @step_indexes.get_or_insert(name, u32(@steps.size))
      if index == @steps.size { @steps.push(CompiledStep { name }) }
      @steps[index].chains.push(outer)
    }
    :choice(options) => for option in options { @add(option, outer) }
    :sequence(stages) => @add_sequence(stages, outer)
    :limit(limit, inner) => {
      counter = Counter { count: limit }
      @add(inner, @enclose(counter, Clause { span, kind: :limit(limit) }, outer))
    }
    :burst(inner) => {
      counter = Counter { count: 0, is_burst: true }
      @add(inner, @enclose(counter, Clause { span, kind: :burst }, outer))
    }
  }
}

fn Paths.add_sequence(edit self, stages: [Expression], outer: Chains) {
  var on_start = outer.on_start
  for at, stage in stages[..stages.size - 1] {
    span = Span { start: stage.span.start, end: stages[at + 1].span.end }
    between = @add_counter(Counter { count: 0 }, Clause { span, kind: :follows(stage.span) })
    @add(stage, Chains { on_start, on_finish: between })
    on_start = between
  }

  @add(stages[stages.size - 1], Chains { on_start, on_finish: outer.on_finish })
}

// Adds the counter of a limit or a burst, and returns the chains for what's inside it.
fn Paths.enclose(edit self, counter: Counter, clause: Clause, outer: Chains) -> Chains {
  linked = Counter { ..counter, next_on_start: outer.on_start, next_on_finish: outer.on_finish }
  id = @add_counter(linked, clause)
  Chains { on_start: id, on_finish: id }
}

fn Paths.add_counter(edit self, counter: Counter, clause: Clause) -> CounterId {
  @initial_counters.push(counter)
  @clauses.push(clause)
  u32(@initial_counters.size - 1)
}
