// A plain scheduler, for the tuned one to be compared with. Its counters are Ints, and it keeps one
// line that it searches from the front. Unlike the model, it's quick enough for long runs of large
// descriptions. It shares only the parser with the package.

import ./syntax { BatchForm, Expression }

// A batch's `count` is how many more may join the one that's filling.
data Counter {
  count: Int = 0,
  kind: Kind = :permits,
  finished: Int = 0,
  under_way: Int = 0,
  is_closing: Bool = false,
}

type Kind = permits | burst | batch(Int)

// Returns whether the next counter sees the start.
fn Counter.start(edit self) -> Bool {
  before = @count
  @under_way += 1
  match @kind {
    :permits => @count -= 1
    :burst => @count += 1
    :batch(size) => @count = if before == 0 { size - 1 } else { before - 1 }
  }

  @kind is :permits or before == 0
}

// Returns whether the next counter sees the finish.
fn Counter.finish(edit self) -> Bool {
  if @is_closing {
    is_part_filled = @count > 0
    self = Counter { kind: @kind }
    return is_part_filled
  }

  @under_way -= 1
  match @kind {
    :permits => {
      @count += 1
      true
    }
    :burst => {
      @count -= 1
      @count == 0
    }
    :batch(size) => {
      @finished = if @finished == size - 1 { 0 } else { @finished + 1 }
      @finished == 0
    }
  }
}

// The counters that a step meets in one path, from the inside out, and the batch that it `closes`.
// `around` has each limit, burst and batch that the step is written inside.
data Chains {
  on_start: List<Size> = [],
  on_finish: List<Size> = [],
  closes: Size? = none,
  around: List<Size> = [],
}

pub data Operation { name: Text, number: Int }

// `waiting` is in order of arrival.
pub type Scheduler {
  counters: List<Counter> = [],
  steps: Map<Text, List<Chains>> = Map(),
  next_number: Int = 0,
  pub readonly waiting: List<Operation> = [],
}

pub fn Scheduler.new(description: Str) -> Scheduler {
  var scheduler = Scheduler {}
  for expression in syntax.parse(description) { scheduler.add(expression, Chains {}) }
  scheduler
}

fn Scheduler.add(edit self, expression: Expression, outer: Chains) {
  match expression.form {
    :step(name) => @steps.get_or_insert(name, []).push(outer)
    :choice(options) => for option in options { @add(option, outer) }
    :limit(count, inner) => @add(inner, @enclose(Counter { count }, outer))
    :burst(inner) => @add(inner, @enclose(Counter { kind: :burst }, outer))
    :batch(BatchForm { size, inner, carried, closer }) => {
      closes = @counters.size
      inside = @enclose(Counter { kind: :batch(size) }, outer)
      @carry_over(carried, inside.around)
      @add(inner, inside)
      if closer is some(name) {
        @steps.get_or_insert(name, []).push(Chains { on_finish: inside.on_finish, closes })
      }
    }
    :sequence(stages) => {
      first = @counters.size
      @counters.grow_by(stages.size - 1, Counter { count: 0 })
      for at, stage in stages {
        @add(stage, Chains {
          on_start: if at == 0 { outer.on_start } else { [first + at - 1] },
          on_finish: if at == stages.size - 1 { outer.on_finish } else { [first + at] },
          around: outer.around,
        })
      }
    }
  }
}

fn Scheduler.enclose(edit self, counter: Counter, outer: Chains) -> Chains {
  own: List<Size> = [@counters.size]
  @counters.push(counter)
  Chains {
    on_start: own + outer.on_start,
    on_finish: own + outer.on_finish,
    around: own + outer.around,
  }
}

// Starts and finishes members one at a time, at a batch's counter, which is the first of `around`.
fn Scheduler.carry_over(edit self, count: Int, around: [Size]) {
  for _ in 0..count {
    for id in around {
      if not @counters[id].start() { break }
    }

    _ = @counters[around[0]].finish()
  }
}

fn Scheduler.is_held_by(self, chains: Chains) -> Bool {
  if chains.closes is some(id) {
    return @counters[id].is_closing or @counters[id].under_way > 0
  }

  for id in chains.on_start {
    Counter { count, kind, is_closing, .. } = @counters[id]
    if is_closing { return true }
    if kind is not :permits and count > 0 { return false }
    if kind is :permits and count == 0 { return true }
  }

  false
}

// How many paths keep a step from starting.
pub fn Scheduler.hold_count(self, name: Str) -> Int {
  (@steps.get(name) else panic("it's a step")).count(chains => @is_held_by(chains))
}

// Returns how many have started in each batch that's filling, and its count.
pub fn Scheduler.progress(self) -> List<(Int, Int)> {
  @counters.filter_map(counter => {
    :batch(size) = counter.kind else return none
    (if counter.count == 0 { 0 } else { size - counter.count }, size)
  })
}

// Returns whether the operation started.
pub fn Scheduler.request(edit self, name: Str) -> Bool {
  @waiting.push(Operation { name, number: @next_number })
  @next_number += 1
  not @start_allowed().is_empty()
}

pub fn Scheduler.withdraw(edit self, number: Int) {
  @waiting.retain(operation => operation.number != number)
}

// Returns the operations that this lets start, in order.
pub fn Scheduler.finish(edit self, name: Str) -> List<Operation> {
  for chains in @steps.get(name) else panic("it's a step") {
    for id in chains.on_finish {
      if not @counters[id].finish() { break }
    }
  }

  @start_allowed()
}

fn Scheduler.start_allowed(edit self) -> List<Operation> {
  var started = List<Operation>()
  while @waiting.find_where(operation => @hold_count(operation.name) == 0) is some(at) {
    operation = @waiting.remove(at)
    for chains in @steps.get(operation.name) else panic("it's a step") {
      if chains.closes is some(id) { @counters[id].is_closing = true }
      for id in chains.on_start {
        if not @counters[id].start() { break }
      }
    }

    started.push(operation)
  }

  started
}
