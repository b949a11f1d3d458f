import tasks

test "a new crew doesn't wait for a messenger from the stopped one whose place it takes" {
  var wakes = Wakes.new(Pace { first_rest: 0 })
  id = wakes.add_crew(tasks.isolated(() => tasks.current_unit())) else panic("there's room")
  for slot in [u32(0), 1] { _ = wakes.enlist(slot, id) }
  expect wakes.post_lookout(0, id) is not none

  expect wakes.add_crew(tasks.current_unit()) == id and wakes.looking == []
  wakes.ring(1)
  wakes.enlist(2, id).watch(watch => {
    wakes.ring(2)
    expect watch.was_woken()
  })
}

test "a messenger wakes those that are due just once" {
  var wakes = Wakes.new()
  id = wakes.add_crew(tasks.current_unit())
  _ = wakes.enlist(0, id)
  for is_due in [true, false] {
    wakes.enlist(1, id).watch(watch => {
      wakes.ring(0)
      if is_due { wakes.ring(1) }
      wakes.arrive(0, _ => {})
      expect watch.was_woken() == is_due
    })
  }
}
