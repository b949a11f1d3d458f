// A list that keeps its first two items in itself. A finish seldom refills more counters than that,
// or starts more operations, so it can list them with no allocation and no shared memory.

internal type Few<T: Plain> {
  internal readonly first: T? = none,
  internal readonly second: T? = none,
  rest: List<T> = [],
}
  claim (@first is not none or @second is none) and (@second is not none or @rest.is_empty())

internal fn Few.new() -> Few<T> {
  claim result.items().size == 0

  Few<T> {}
}

internal inline fn Few.push(edit self, item: T) {
  claim identical(@items(), (old self).items() + [item])

  if @first is none {
    @first = item
  } else if @second is none {
    @second = item
  } else {
    @rest = appended(replace(edit @rest, []), item)
  }
}

// Editing `rest` in place would keep the whole Few out of registers.
fn appended<T: Plain>(take items: List<T>, item: T) -> List<T> {
  var longer = take items
  longer.push(item)
  longer
}

internal inline fn Few.has_over_two(self) -> Bool {
  claim result == (@items().size > 2)

  not @rest.is_empty()
}

internal inline fn Few.size(self) -> Int {
  claim result == @items().size

  Int(@first is not none) + Int(@second is not none) + @rest.size
}

internal inline fn Few.at(self, at: Int) -> T {
  claim 0 <= at < @items().size and identical(result, @items()[at])

  if at == 0 and @first is some(item) {
    item
  } else if at == 1 and @second is some(item) {
    item
  } else {
    @rest[at - 2]
  }
}

internal inline fn Few.into_list(take self) -> List<T> {
  claim identical(result, (old self).items())

  first = @first else return []
  second = @second else return [first]
  [first, second] + @rest
}

internal spec fn Few.items(self) -> [T] {
  first = @first else return []
  second = @second else return [first]
  [first, second] + @rest
}
