// Compiles a description into counters, and into each step's chains through them.

import fnv
import scan
import ./clauses { Clause, Hold, Source }
import ./counters { Chains, CounterId, Counters, Link, Role, chain_end }
import ./syntax { Expression, Span }

// A compiled description. It never changes, so any number of threads can read it.
pub type Paths {
  fingerprint: u64,
  wording: Frozen<Wording>,
  internal links: List<Link>,  // for each counter
  internal shared_count: u32,

  // A step has an item of `chains` for each path that names it. Those of step `i` lie between
  // `chain_bounds[i]` and the next bound.
  chains: List<Chains>,
  chain_bounds: List<u32>,
}

// What it takes to name steps and explain waits. That's most of a compiled description, and
// entering a step needs none of it, so copies share it.
data Wording {
  source: Source,
  clauses: List<Clause> = [],  // for each counter
  names: List<Text> = [],      // for each step
  step_indexes: Map<Text, u32> = Map(),
}

// A description that's being compiled.
type Draft {
  wording: Wording,
  links: List<Link> = [],
  shared_count: u32 = 0,
  mentions: List<Mention> = [],
}

// One place where a path names a step.
data Mention { step: u32, chains: Chains }

// Stands for a named step, so that entering it needs no lookup. It works only with the description
// that it came from.
pub type Step { internal index: u32, fingerprint: u64 }

pub Step is Equal

pub data UnknownStep { name: Text }

UnknownStep is Shown {
  fn text(self) -> Text { "no path names the step `{@name}`" }
}

pub fn Paths.compile(description: Str) -> Paths fails scan.ParseError {
  var draft = Draft.of(description)
  draft.mentions.sort_by_int(mention => mention.step)
  Draft { wording, links, shared_count, mentions } = take draft

  var chain_bounds = List.filled(wording.names.size + 1, u32(0))
  for at, mention in mentions { chain_bounds[mention.step + 1] = u32(at + 1) }
  Paths {
    fingerprint: fnv.hash_64(description),
    wording: Frozen.of(wording),
    links,
    shared_count,
    chains: mentions.map(mention => mention.chains),
    chain_bounds,
  }
}

internal fn Paths.step_count(self) -> Size { @wording.names.size }

// Returns where a step's chains begin, for each path that names it, in order.
internal inline fn Paths.chains_of(self, step: u32) -> [Chains] {
  @chains[@chain_bounds[step]..@chain_bounds[Int(step) + 1]]
}

internal fn Paths.lot_of(self, id: CounterId) -> u32 {
  :shared(lot) = @links[id].role else panic("only a shared counter has a lot")
  lot
}

internal fn Paths.initial_counters(self) -> Counters {
  Counters.new(@wording.clauses.map(clause => if clause.kind is :limit(limit) { limit } else { 0 }))
}

pub fn Paths.step(self, name: Str) -> Step fails UnknownStep {
  @step_at(@wording.step_indexes.get(name) else fail UnknownStep { name })
}

internal fn Paths.step_at(self, index: u32) -> Step { Step { index, fingerprint: @fingerprint } }

// Returns the steps' names, in the order that they first appear.
pub fn Paths.step_names(self) -> List<Text> { @wording.names }

// Whether a step came from this description.
pub fn Paths.has(self, step: Step) -> Bool { step.fingerprint == @fingerprint }

pub fn Paths.name_of(self, step: Step) -> Str {
  require @has(step)

  @wording.names[step.index]
}

// Describes the clause that a limit's or a sequence's counter came from.
internal fn Paths.explain(self, id: CounterId) -> Hold {
  @wording.source.explain(@wording.clauses[id])
}

fn Draft.of(description: Str) -> Draft {
  expressions = syntax.parse(description)
  source = Source.new(description, expressions.map(expression => expression.span.start))
  var draft = Draft { wording: Wording { source } }
  for expression in take expressions { draft.add(expression, Chains {}) }
  draft
}

// `outer` is what the clauses around this expression do when it starts and when it finishes.
fn Draft.add(edit self, expression: Expression, outer: Chains) {
  span = expression.span
  match expression.form {
    :step(name) => {
      step = @wording.step_indexes.get_or_insert(name, u32(@wording.names.size))
      if step == @wording.names.size { @wording.names.push(name) }
      @mentions.push(Mention { step, chains: outer })
      @add_taker(step, outer)
    }
    :choice(options) => for option in options { @add(option, outer) }
    :sequence(stages) => @add_sequence(stages, outer)
    :limit(limit, inner) => @add(inner, @enclose(Clause { span, kind: :limit(limit) }, outer))
    :burst(inner) => @add(inner, @enclose(Clause { span, kind: :burst }, outer))
  }
}

fn Draft.add_sequence(edit self, stages: [Expression], outer: Chains) {
  var on_start = outer.on_start
  for at, stage in stages[..stages.size - 1] {
    span = Span { start: stage.span.start, end: stages[at + 1].span.end }
    between = @add_counter(Link {}, Clause { span, kind: :follows(stage.span) })
    @add(stage, Chains { on_start, on_finish: between })
    on_start = between
  }

  @add(stages[stages.size - 1], Chains { on_start, on_finish: outer.on_finish })
}

// Notes that a step takes from the counters on its chain.
fn Draft.add_taker(edit self, step: u32, chains: Chains) {
  var id = chains.on_start
  while id != chain_end {
    edit link = @links[id]
    match link.role {
      :burst => {}
      :untaken => link.role = :sole(step)
      :sole(_) => {
        link.role = :shared(@shared_count)
        @shared_count += 1
      }
      :shared(_) => return  // So is the rest of the chain.
    }

    id = link.outward.on_start
  }
}

// Adds the counter of a limit or a burst, and returns the chains for what's inside it.
fn Draft.enclose(edit self, clause: Clause, outer: Chains) -> Chains {
  role: Role = if clause.kind is :burst { :burst } else { :untaken }
  id = @add_counter(Link { outward: outer, role }, clause)
  Chains { on_start: id, on_finish: id }
}

fn Draft.add_counter(edit self, link: Link, clause: Clause) -> CounterId {
  @links.push(link)
  @wording.clauses.push(clause)
  u32(@links.size) - 1
}
