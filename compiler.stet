// Compiles a description into counters, and into each step's chains through them.

part proofs/compiler

import fnv
import scan
import ./batches { Batch }
import ./clauses { Backlog, BatchClause, Clause, Hold, Progress, Source }
import ./counters {
  Chains, Count, CounterId, Counters, Link, Move, chain_end, leads_to, starting, touches,
}
import ./meaning { counts_for, holds }
import ./record { EventKind }
import ./roles
import ./syntax { BatchForm, Expression, Span }
import ./wiring { Leaf, Probe, Purpose, Wiring }

// A compiled description. It never changes, so any number of threads can read it.
pub type Paths {
  fingerprint: u64,
  wording: Frozen<Wording>,
  internal readonly links: List<Link>,  // for each counter
  internal readonly shared_count: u32,
  internal readonly batches_end: Size,  // No counter from here on is a batch's.

  // A step has an item of `chains` for each path that names it. Those of step `i` lie between
  // `chain_bounds[i]` and the next bound.
  chains: List<Chains>,
  chain_bounds: List<u32>,

  internal readonly expressions: ProofOnly<List<Expression>>,  // for each path
  wiring: ProofOnly<Wiring>,
}
  claim @has_wiring() and @has_apart_chains() and @has_roles()
  claim @batches_end <= @links.size
    and every id in @batches_end..@links.size { not @links[id].is_batch }

// What it takes to name steps and explain waits. That's most of a compiled description, and
// entering a step needs none of it, so copies share it.
type Wording {
  source: Source,
  clauses: List<Clause> = [],  // for each counter
  names: List<Text> = [],      // for each step
  step_indexes: Map<Text, u32> = Map(),
}
  claim every step, name in @names { @step_indexes.get(name) is some(index) and index == step }
  claim every name, step in @step_indexes { @names.get(step) == name }

// A description that's being compiled.
type Draft {
  wording: Wording,
  links: List<Link> = [],
  mentions: List<Mention> = [],
  wiring: ProofOnly<Wiring> = proof_only(Wiring {}),
}
  claim @wiring.is_ordered() and @links.size <= chain_end
  claim @links.size == @wiring.purposes.size and @links.size == @wording.clauses.size
  claim every id, link in @links {
    is_built_for(@wiring.purposes[id], link, @wording.clauses[id])
      and link.role is :burst | :untaken
  }
  claim @mentions.size == @wiring.leaves.size
  claim every at, mention in @mentions { @wording.is_step(mention, @wiring.leaves[at]) }

// One place where a path names a step.
internal data Mention { step: u32, path: u32, chains: Chains }

// Stands for a named step, so that entering it needs no lookup. It works only with the description
// that it came from.
pub type Step { internal index: u32, fingerprint: u64 }

pub Step is Equal

pub data UnknownStep { name: Text }

UnknownStep is Shown {
  fn text(self) -> Text { "no path names the step `{@name}`" }
}

pub fn Paths.compile(description: Str) -> Paths fails scan.ParseError {
  claim if syntax.parse(description) returns expressions {
    succeeds and identical(result.expressions, expressions)
  }

  expressions = syntax.parse(description)
  text = syntax.without_mark(description)
  source = Source.new(text, expressions.map(expression => expression.span.start))
  Paths.of(Draft.compile(expressions, source), fnv.hash_64(text), proof_only(expressions))
}

fn Paths.of(
  take draft: Draft,
  fingerprint: u64,
  expressions: ProofOnly<List<Expression>>,
) -> Paths {
  proved require draft.wiring.implements(expressions)
  claim identical(result.expressions, expressions)

  var Draft { wording, links, mentions, wiring } = take draft
  mentions.sort_by_int(mention => mention.step)
  prove are_leaves(mentions, wiring, wording)
  check_named_once(mentions)
  spec bare = links
  shared_count = roles.assign(edit links, mentions)
  batches_end = (links.find_last_where(link => link.is_batch) else -1) + 1
  chain_bounds = bounds_of(mentions, wording.names.size)
  chains = mentions.map(mention => mention.chains)
  paths = Paths {
    fingerprint,
    wording: Frozen.of(wording),
    links,
    shared_count,
    batches_end,
    chains,
    chain_bounds,
    expressions,
    wiring,
  }

  prove paths.groups(mentions)
  prove paths.has_roles() by { roles_are_right(paths.links, bare, mentions) }
  prove paths.has_apart_chains() by { paths_are_apart(paths.wiring, paths.links) }
  paths
}

// The parser sees to this. The proofs rest on it, and don't cover the parser, so it's checked.
fn check_named_once(sorted: [Mention]) {
  proved require are_sorted(sorted)
  claim every j in 0..sorted.size {
    every i in 0..j {
      sorted[i].step != sorted[j].step or sorted[i].path < sorted[j].path
    }
  }

  for at, mention in sorted {
    if at > 0 and sorted[at - 1].step == mention.step and sorted[at - 1].path >= mention.path {
      panic("a path names a step only once")
    }
  }
}

// Returns how many mentions come before each step's, with one more bound for the end.
fn bounds_of(sorted: [Mention], step_count: Size) -> List<u32> {
  proved require are_sorted(sorted)
  claim result.size == step_count + 1
  claim every step, bound in result { is_bound(sorted, step, bound) }

  var bounds = List<u32>(), at = 0
  for step in 0..step_count + 1 {
    invariant 0 <= at <= sorted.size and every i in 0..at { sorted[i].step < step }

    while at < sorted.size and sorted[at].step < step { at += 1 }

    bounds.push(u32(at))
  }

  bounds
}

internal fn Paths.has_batches(self) -> Bool { @batches_end > 0 }

internal fn Paths.step_count(self) -> Size { @wording.names.size }

// Returns where a step's chains begin, for each path that names it, in order.
internal inline fn Paths.chains_of(self, step: u32) -> [Chains] {
  claim step < @step_count() and result == @chains_for(step)

  @chains[@chain_bounds[step]..@chain_bounds[Int(step) + 1]]
}

internal fn Paths.lot_of(self, id: CounterId) -> u32 {
  :shared(lot) = @links[id].role else panic("only a shared counter has a lot")
  lot
}

internal fn Paths.initial_counters(self) -> Counters {
  claim @are_counts_after(result.counts(), [])

  Counters.new(
    @wording.clauses.map(clause => clause.initial_count()),
    @wording.clauses[..@batches_end].map(clause => @wording.initial_batch(clause)),
  )
}

fn Wording.initial_batch(self, clause: Clause) -> Batch {
  claim if clause.kind is :batch(parts) {
    result.size == parts.size
      and @is_named(result.closer, parts.closer)
      and result.started == parts.carried + parts.begun
      and result.finished == parts.carried
  }

  :batch(batch) = clause.kind else return Batch.new(1, none)
  closer = batch.closer.map(name => @step_indexes.get(name) else panic("a closing step is a step"))
  Batch.new(batch.size, closer, batch.carried, batch.begun)
}

pub fn Paths.step(self, name: Str) -> Step fails UnknownStep {
  claim succeeds == @wording.names.has(name)
  claim if succeeds { @has(result) and @name_of(result) == name }

  @step_at(@wording.step_indexes.get(name) else fail UnknownStep { name })
}

internal fn Paths.step_at(self, index: u32) -> Step { Step { index, fingerprint: @fingerprint } }

// Returns the steps' names, in the order that they first appear.
pub fn Paths.step_names(self) -> List<Text> { @wording.names }

// Whether a step came from this description.
pub fn Paths.has(self, step: Step) -> Bool { step.fingerprint == @fingerprint }

pub fn Paths.name_of(self, step: Step) -> Str {
  require @has(step)

  @wording.names[step.index]
}

// Describes the clause that a counter came from, once that has run out.
internal fn Paths.explain(self, id: CounterId, state: Counters) -> Hold {
  // A batch's one permission is with its members or its closing step. It has run out, so if no
  // member is under way, the closing step is running.
  is_closing = @links[id].is_batch and state.batches[id].is_idle()
  @wording.source.explain(@wording.clauses[id], is_closing)
}

// A batch's counter is added before those inside it, so they're in the order of the text.
internal fn Paths.progress(self, state: Counters) -> List<Progress> {
  var all = List<Progress>()
  for id, batch in state.batches {
    if @links[id].is_batch {
      all.push(@wording.source.progress(@wording.clauses[id].span, batch, @backlog_of(id, state)))
    }
  }

  all
}

// If a `;` comes right after a batch, its counter is just before the batch's, because of the order
// in which `add_sequence` adds them. The spans tell whether the batch is the whole of that stage.
fn Paths.backlog_of(self, batch: Size, state: Counters) -> Backlog? {
  between = try CounterId.of(batch - 1)
  :follows(earlier, stage) = @wording.clauses[between].kind else return none
  if earlier != @wording.clauses[batch].span or state.is_zero(between) { return none }
  Backlog { count: state.value(between), stage }
}

fn Draft.compile(expressions: [Expression], take source: Source) -> Draft {
  claim result.wiring.implements(expressions)

  var draft = Draft { wording: Wording { source } }
  for path, expression in expressions { draft.add(expression, u32(path), Chains {}) }

  draft
}

// `outer` is what the clauses around this expression do when it starts and when it finishes.
fn Draft.add(edit self, expression: Expression, path: u32, outer: Chains) {
  proved require @is_in_path(outer, path)
  claim @wiring.adds(
    old @wiring,
    outer,
    probe => counts_for(expression, probe.history, probe.next),
    probe => holds(expression, probe.history),
  )

  span = expression.span
  match expression.form {
    :step(name) => @add_mention(name, path, outer)
    :choice(options) => @add_choice(options, path, outer)
    :sequence(stages) => @add_sequence(stages, path, outer)
    :limit(limit, inner) => {
      clause = Clause { span, kind: :limit(limit, limit - inner.begun) }
      @add(inner, path, @enclose(clause, inner, path, outer, proof_only(none)))
    }
    :burst(inner) => {
      clause = Clause { span, kind: :burst(inner.begun) }
      @add(inner, path, @enclose(clause, inner, path, outer, proof_only(none)))
    }
    :batch(batch) => @add_batch(span, batch, path, outer)
  }
}

fn Draft.add_mention(edit self, name: Str, path: u32, chains: Chains) {
  proved require @is_in_path(chains, path)
  claim identical(@wiring, (old @wiring).with_leaf(Leaf { name, path, chains }))

  @mentions.push(Mention { step: @wording.index_of(name), path, chains })
  @wiring = proof_only(@wiring.with_leaf(Leaf { name, path, chains }))
}

// Returns a step's index, and gives it one if it's new.
fn Wording.index_of(edit self, name: Str) -> u32 {
  claim result < @names.size and @names[result] == name
  claim (old @names).is_prefix_of(@names) and identical(@clauses, old @clauses)

  step = @step_indexes.get_or_insert(name, u32(@names.size))
  if step == @names.size { @names.push(name) }
  step
}

fn Draft.add_choice(edit self, options: [Expression], path: u32, outer: Chains) {
  proved require @is_in_path(outer, path)
  claim @wiring.adds(
    old @wiring,
    outer,
    probe => any option in options { counts_for(option, probe.history, probe.next) },
    probe => every option in options { holds(option, probe.history) },
  )

  for at, option in options {
    invariant @wiring.adds(
      old @wiring,
      outer,
      probe => any i in 0..at { counts_for(options[i], probe.history, probe.next) },
      probe => every i in 0..at { holds(options[i], probe.history) },
    )

    @add(option, path, outer)
  }
}

fn Draft.add_sequence(edit self, stages: [Expression], path: u32, outer: Chains) {
  proved require @is_in_path(outer, path)
  claim stages.size > 0
  claim @wiring.adds(
    old @wiring,
    outer,
    probe => counts_for(
      stages[if probe.next.kind == :started { 0 } else { stages.size - 1 }],
      probe.history,
      probe.next,
    ),
    probe => (every stage in stages { holds(stage, probe.history) })
      and every at in 1..stages.size { meaning.follows(stages[at - 1], stages[at], probe.history) },
  )

  var on_start = outer.on_start
  for at, stage in stages[..stages.size - 1] {
    invariant @wiring.adds_stages(old @wiring, outer, stages, at, on_start)
    invariant @is_in_path(Chains { on_start }, path)

    // This counter has to be added just before the stage's own, since `backlog_of` looks for it
    // there. No proof covers that.
    span = Span { start: stage.span.start, end: stages[at + 1].span.end }
    between = @add_counter(
      Link {},
      Clause { span, kind: :follows(stage.span, stages[at + 1].span) },
      proof_only(Purpose { path, outward: Chains {}, starter: stages[at + 1], finisher: stage }),
    )
    @add(stage, path, Chains { on_start, on_finish: between })
    on_start = between
  }

  @add(stages[stages.size - 1], path, Chains { on_start, on_finish: outer.on_finish })
}

fn Draft.add_batch(edit self, span: Span, batch: BatchForm, path: u32, outer: Chains) {
  proved require @is_in_path(outer, path)
  claim @wiring.adds(
    old @wiring,
    outer,
    probe => meaning.counts_for_batch(batch, probe.history, probe.next),
    probe => holds(batch.inner, probe.history) and meaning.closes_alone(batch, probe.history),
  )

  BatchForm { size, inner, carried, closer } = batch
  parts = Box.of(BatchClause { size, carried, begun: inner.begun, inner: inner.span, closer })
  inside = @enclose(Clause { span, kind: :batch(parts) }, inner, path, outer, proof_only(batch))
  @add(inner, path, inside)
  if closer is some(name) { @add_mention(name, path, inside) }
}

// Adds the counter of a limit, a burst or a batch, and returns the chains for what's inside it.
inline fn Draft.enclose(
  edit self,
  take clause: Clause,
  inner: Expression,
  path: u32,
  outer: Chains,
  batch: ProofOnly<BatchForm?>,
) -> Chains {
  proved require @is_in_path(outer, path)
  proved require clause.is_for(batch) and if batch is some(form) { identical(inner, form.inner) }

  is_burst = clause.kind is :burst(_)
  is_batch = clause.kind is :batch(_)
  initial_count = clause.initial_count()
  id = @add_counter(
    Link { outward: outer, role: if is_burst { :burst } else { :untaken }, is_batch },
    clause,
    proof_only(
      Purpose {
        path,
        outward: outer,
        starter: inner,
        finisher: inner,
        is_burst,
        initial_count,
        batch,
      }
    ),
  )
  Chains { on_start: id, on_finish: id }
}

fn Draft.add_counter(
  edit self,
  link: Link,
  take clause: Clause,
  purpose: ProofOnly<Purpose>,
) -> CounterId {
  proved require @is_in_path(link.outward, purpose.path)
  proved require is_built_for(purpose, link, clause) and link.role is :burst | :untaken
  claim result == old @wiring.purposes.size and result < chain_end
  claim identical(@wiring, (old @wiring).with_counter(purpose))

  id = u32(@links.size + 1) - 1  // The last u32 is `chain_end`.
  @links.push(link)
  @wording.clauses.push(clause)
  @wiring = proof_only(@wiring.with_counter(purpose))
  id
}

spec fn Draft.is_in_path(self, chains: Chains, path: Int) -> Bool {
  @wiring.are_in_path(chains, path, @wiring.purposes.size)
}

spec fn is_built_for(purpose: Purpose, link: Link, clause: Clause) -> Bool {
  link.outward == purpose.outward
    and (link.role is :burst) == purpose.is_burst
    and clause.initial_count() == purpose.initial_count
    and (clause.kind is :burst(_)) == purpose.is_burst
    and (clause.kind is :batch(_)) == link.is_batch
    and clause.is_for(purpose.batch)
    and if purpose.batch is some(batch) {
      identical(purpose.starter, batch.inner) and identical(purpose.finisher, batch.inner)
    }
}

spec fn Wording.is_step(self, mention: Mention, leaf: Leaf) -> Bool {
  mention.step < @names.size
    and @names[mention.step] == leaf.name
    and mention.path == leaf.path
    and mention.chains == leaf.chains
}

spec fn Wording.is_named(self, step: u32?, name: Text?) -> Bool {
  if step is some(index) { index < @names.size and @names[index] == name } else { name is none }
}
