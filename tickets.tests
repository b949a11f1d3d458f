type Call = add_waiting(Bool) | add_running(Bool) | start(u8) | end(u8)

data Entry { ticket: Ticket, step: u32, status: Status }

test "the queues agree with a list of every ticket ever issued" (calls: List<Call>) {
  var tickets = Tickets.new(2), issued = List<Entry>(), most_spares = 0
  for call in calls {
    match call {
      :add_waiting(is_second) => {
        step = u32(Int(is_second))
        issued.push(Entry { ticket: tickets.add_waiting(step), step, status: :waiting })
      }
      :add_running(is_second) => {
        step = u32(Int(is_second))
        issued.push(Entry { ticket: tickets.add_running(step), step, status: :running })
      }
      :start(pick) => if edit issued.get(pick % 8) is some(entry) and entry.status == :waiting {
        tickets.start(entry.ticket)
        entry.status = :running
      }
      :end(pick) => if edit issued.get(pick % 8) is some(entry) and entry.status != :ended {
        tickets.end(entry.ticket)
        entry.status = :ended
      }
    }

    for number, entry in issued {
      expect entry.ticket.number == number and tickets.status(entry.ticket) == entry.status
    }

    for step in [u32(0), 1] {
      oldest = issued.first_where(entry => entry.step == step and entry.status == :waiting)
      expect tickets.oldest_waiting(step) == oldest?.ticket
    }

    expect tickets.all_waiting()
      == issued.filter(entry => entry.status == :waiting).map(entry => entry.ticket)

    // Beyond the two homes, a slot is only added when no spare one is free.
    spares = issued.count(entry => entry.status != :ended and entry.ticket.slot >= 2)
    most_spares = max(most_spares, spares)
    expect tickets.slots.size == 2 + most_spares
  }
}
