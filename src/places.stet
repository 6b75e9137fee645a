// Shares out the places for signed-in connections, so that no district is shut out by the others.
must only panic explicitly  // A panic while a shared port is edited would end the server.

// This stops one district from queuing many surveys ahead of the others'.
const max_per_district = 8

pub shared port Places = Seating { enter, leave }

// A connection's place, which is free again once this is dropped.
pub unique type Place { district: Text, ticket: Int } cleanup Places.leave(district, ticket)

pub type Seating {
  total: Size,
  kept: Size,                 // for each district, whether or not it's connected
  spare: Size,                // neither kept nor in use
  held: Map<Text, Set<Int>>,  // each district that has a token, with its connections' tickets
  last_ticket: Int = 0,
}
  claim @kept == if @held.size <= @total { 1 } else { 0 }
  claim @held.values().sum(tickets => max(tickets.size, @kept)) + @spare == @total
  claim every _, tickets in @held {
    tickets.size <= 8 and every ticket in tickets { ticket <= @last_ticket }
  }

// If the districts outnumber the places, it's first come, first served.
pub fn Seating.new(total: Size, districts: [Text]) -> Seating {
  claim every name: Text { result.held.has(name) == districts.has(name) }

  held = Map.of(districts, district => (copy district, Set<Int>()))
  if held.size > total { return Seating { total, kept: 0, spare: total, held } }
  Seating { total, kept: 1, spare: total - held.size, held }
}

pub fn Seating.enter(edit self, district: Str) -> Place? {
  // While there's a place for every district, one that has no connection is never refused.
  claim if (old @held).size <= @total and (old @held).get(district)?.size == 0 {
    result is not none
  }

  // Each place that's given out is counted, and there are never more than fit.
  claim @held.values().sum(tickets => tickets.size)
    == (old @held).values().sum(tickets => tickets.size) + if result is none { 0 } else { 1 }
  claim @held.values().sum(tickets => tickets.size) <= @total

  edit tickets = @held.get(district) else return none
  if tickets.size >= @kept {
    if tickets.size >= max_per_district or @spare == 0 { return none }
    @spare -= 1
  }

  @last_ticket += 1
  tickets.add(@last_ticket)
  Place { district, ticket: @last_ticket }
}

// This goes by the ticket, since a cleanup may run twice.
pub fn Seating.leave(edit self, district: Str, ticket: Int) {
  edit tickets = @held.get(district) else return
  if tickets.swap_remove(ticket) and tickets.size >= @kept { @spare += 1 }
}
