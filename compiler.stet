// Compiles a description into counters, and into each step's chains through them.

import fnv
import scan
import ./clauses { Clause, Hold, Source }
import ./counters { Chains, CounterId, Counters, Link, Role, chain_end }
import ./meaning { counts_for, holds }
import ./roles
import ./syntax { Expression, Span }
import ./wiring { Leaf, Purpose, Wiring }

// A compiled description. It never changes, so any number of threads can read it.
pub type Paths {
  fingerprint: u64,
  wording: Frozen<Wording>,
  internal links: List<Link>,  // for each counter
  internal shared_count: u32,

  // A step has an item of `chains` for each path that names it. Those of step `i` lie between
  // `chain_bounds[i]` and the next bound.
  chains: List<Chains>,
  chain_bounds: List<u32>,
}

// What it takes to name steps and explain waits. That's most of a compiled description, and
// entering a step needs none of it, so copies share it.
type Wording {
  source: Source,
  clauses: List<Clause> = [],  // for each counter
  names: List<Text> = [],      // for each step
  step_indexes: Map<Text, u32> = Map(),
}
  claim every step, name in @names { @step_indexes.get(name) is some(index) and index == step }
  claim every name, step in @step_indexes { @names.get(step) == name }

// A description that's being compiled.
type Draft {
  wording: Wording,
  links: List<Link> = [],
  mentions: List<Mention> = [],
  wiring: ProofOnly<Wiring> = proof_only(Wiring {}),
}
  claim @wiring.is_ordered() and @links.size <= chain_end
  claim @links.size == @wiring.purposes.size and @links.size == @wording.clauses.size
  claim every id, link in @links {
    is_built_for(@wiring.purposes[id], link, @wording.clauses[id])
      and link.role is :burst | :untaken
  }
  claim @mentions.size == @wiring.leaves.size
  claim every at, mention in @mentions { @wording.is_step(mention, @wiring.leaves[at]) }

// One place where a path names a step.
internal data Mention { step: u32, path: u32, chains: Chains }

// Stands for a named step, so that entering it needs no lookup. It works only with the description
// that it came from.
pub type Step { internal index: u32, fingerprint: u64 }

pub Step is Equal

pub data UnknownStep { name: Text }

UnknownStep is Shown {
  fn text(self) -> Text { "no path names the step `{@name}`" }
}

pub fn Paths.compile(description: Str) -> Paths fails scan.ParseError {
  var Draft { wording, links, mentions, .. } = Draft.of(description)
  shared_count = roles.assign(edit links, mentions)
  mentions.sort_by_int(mention => mention.step)

  var chain_bounds = List.filled(wording.names.size + 1, u32(0))
  for at, mention in mentions { chain_bounds[mention.step + 1] = u32(at + 1) }
  Paths {
    fingerprint: fnv.hash_64(description),
    wording: Frozen.of(wording),
    links,
    shared_count,
    chains: mentions.map(mention => mention.chains),
    chain_bounds,
  }
}

internal fn Paths.step_count(self) -> Size { @wording.names.size }

// Returns where a step's chains begin, for each path that names it, in order.
internal inline fn Paths.chains_of(self, step: u32) -> [Chains] {
  @chains[@chain_bounds[step]..@chain_bounds[Int(step) + 1]]
}

internal fn Paths.lot_of(self, id: CounterId) -> u32 {
  :shared(lot) = @links[id].role else panic("only a shared counter has a lot")
  lot
}

internal fn Paths.initial_counters(self) -> Counters {
  Counters.new(@wording.clauses.map(clause => clause.initial_count()))
}

pub fn Paths.step(self, name: Str) -> Step fails UnknownStep {
  @step_at(@wording.step_indexes.get(name) else fail UnknownStep { name })
}

internal fn Paths.step_at(self, index: u32) -> Step { Step { index, fingerprint: @fingerprint } }

// Returns the steps' names, in the order that they first appear.
pub fn Paths.step_names(self) -> List<Text> { @wording.names }

// Whether a step came from this description.
pub fn Paths.has(self, step: Step) -> Bool { step.fingerprint == @fingerprint }

pub fn Paths.name_of(self, step: Step) -> Str {
  require @has(step)

  @wording.names[step.index]
}

// Describes the clause that a limit's or a sequence's counter came from.
internal fn Paths.explain(self, id: CounterId) -> Hold {
  @wording.source.explain(@wording.clauses[id])
}

fn Draft.of(description: Str) -> Draft {
  expressions = syntax.parse(description)
  Draft.compile(
    expressions,
    Source.new(description, expressions.map(expression => expression.span.start)),
  )
}

fn Draft.compile(expressions: [Expression], take source: Source) -> Draft {
  claim result.wiring.implements(expressions)

  var draft = Draft { wording: Wording { source } }
  for path, expression in expressions {
    invariant draft.wiring.implements(expressions[..path])

    draft.add(expression, u32(path), Chains {})
  }

  draft
}

// `outer` is what the clauses around this expression do when it starts and when it finishes.
fn Draft.add(edit self, expression: Expression, path: u32, outer: Chains) {
  proved require @is_in_path(outer, path)
  claim @wiring.adds(
    old @wiring,
    outer,
    probe => counts_for(expression, probe.history, probe.next),
    probe => holds(expression, probe.history),
  )

  span = expression.span
  match expression.form {
    :step(name) => @add_mention(name, path, outer)
    :choice(options) => @add_choice(options, path, outer)
    :sequence(stages) => @add_sequence(stages, path, outer)
    :limit(limit, inner) =>
      @add(inner, path, @enclose(Clause { span, kind: :limit(limit) }, inner, path, outer))
    :burst(inner) => @add(inner, path, @enclose(Clause { span, kind: :burst }, inner, path, outer))
  }
}

fn Draft.add_mention(edit self, name: Str, path: u32, chains: Chains) {
  proved require @is_in_path(chains, path)
  claim identical(@wiring, (old @wiring).with_leaf(Leaf { name, path, chains }))

  @mentions.push(Mention { step: @wording.index_of(name), path, chains })
  @wiring = proof_only(@wiring.with_leaf(Leaf { name, path, chains }))
}

// Returns a step's index, and gives it one if it's new.
fn Wording.index_of(edit self, name: Str) -> u32 {
  claim result < @names.size and @names[result] == name
  claim (old @names).is_prefix_of(@names) and identical(@clauses, old @clauses)

  step = @step_indexes.get_or_insert(name, u32(@names.size))
  if step == @names.size { @names.push(name) }
  step
}

fn Draft.add_choice(edit self, options: [Expression], path: u32, outer: Chains) {
  proved require @is_in_path(outer, path)
  claim @wiring.adds(
    old @wiring,
    outer,
    probe => any option in options { counts_for(option, probe.history, probe.next) },
    probe => every option in options { holds(option, probe.history) },
  )

  for at, option in options {
    invariant @wiring.adds(
      old @wiring,
      outer,
      probe => any i in 0..at { counts_for(options[i], probe.history, probe.next) },
      probe => every i in 0..at { holds(options[i], probe.history) },
    )

    @add(option, path, outer)
  }
}

fn Draft.add_sequence(edit self, stages: [Expression], path: u32, outer: Chains) {
  proved require @is_in_path(outer, path)
  claim stages.size > 0
  claim @wiring.adds(
    old @wiring,
    outer,
    probe => counts_for(
      stages[if probe.next.kind == :started { 0 } else { stages.size - 1 }],
      probe.history,
      probe.next,
    ),
    probe => (every stage in stages { holds(stage, probe.history) })
      and every at in 1..stages.size { meaning.follows(stages[at - 1], stages[at], probe.history) },
  )

  var on_start = outer.on_start
  for at, stage in stages[..stages.size - 1] {
    invariant @wiring.adds_stages(old @wiring, outer, stages, at, on_start)
    invariant @is_in_path(Chains { on_start }, path)

    span = Span { start: stage.span.start, end: stages[at + 1].span.end }
    between = @add_counter(
      Link {},
      Clause { span, kind: :follows(stage.span) },
      proof_only(Purpose { path, outward: Chains {}, starter: stages[at + 1], finisher: stage }),
    )
    @add(stage, path, Chains { on_start, on_finish: between })
    on_start = between
  }

  @add(stages[stages.size - 1], path, Chains { on_start, on_finish: outer.on_finish })
}

// Adds the counter of a limit or a burst, and returns the chains for what's inside it.
inline fn Draft.enclose(
  edit self,
  clause: Clause,
  inner: Expression,
  path: u32,
  outer: Chains,
) -> Chains {
  proved require @is_in_path(outer, path)

  is_burst = clause.kind is :burst
  limit = clause.initial_count()
  id = @add_counter(
    Link { outward: outer, role: if is_burst { :burst } else { :untaken } },
    clause,
    proof_only(Purpose { path, outward: outer, starter: inner, finisher: inner, is_burst, limit }),
  )
  Chains { on_start: id, on_finish: id }
}

fn Draft.add_counter(
  edit self,
  link: Link,
  clause: Clause,
  purpose: ProofOnly<Purpose>,
) -> CounterId {
  proved require @is_in_path(link.outward, purpose.path)
  proved require is_built_for(purpose, link, clause) and link.role is :burst | :untaken
  claim result == old @wiring.purposes.size and result < chain_end
  claim identical(@wiring, (old @wiring).with_counter(purpose))

  id = u32(@links.size + 1) - 1  // The last u32 is `chain_end`.
  @links.push(link)
  @wording.clauses.push(clause)
  @wiring = proof_only(@wiring.with_counter(purpose))
  id
}

spec fn Draft.is_in_path(self, chains: Chains, path: Int) -> Bool {
  @wiring.are_in_path(chains, path, @wiring.purposes.size)
}

spec fn is_built_for(purpose: Purpose, link: Link, clause: Clause) -> Bool {
  link.outward == purpose.outward
    and (link.role is :burst) == purpose.is_burst
    and clause.initial_count() == purpose.limit
    and (not purpose.is_burst or purpose.limit == 0)
}

spec fn Wording.is_step(self, mention: Mention, leaf: Leaf) -> Bool {
  mention.step < @names.size
    and @names[mention.step] == leaf.name
    and mention.path == leaf.path
    and mention.chains == leaf.chains
}
