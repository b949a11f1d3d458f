import sim

test "events come back as they went in, on both sides of what can be packed" (count: u8) {
  paths = Paths.compile("path a end")
  var record = Record {}, expected = List<Event>()
  for _ in 0..count % 40 {
    kind = sim.one_of(EventKind.all)
    step = sim.one_of([u32(0), 1, 32_766, 32_767, 32_768, u32.max_value()])
    number = sim.one_of([0, 1, 2, 32_767, 32_768, 32_769, Int.max_value() - 1])
    record.add(Entry { kind, step, number })
    expected.push(Event { kind, step: paths.step_at(step), number })
    if Sim.below(8) == 0 { expect record.take_events(paths) == expected.take() }
  }

  expect record.take_events(paths) == expected
  expect record.take_events(paths) == []
}
