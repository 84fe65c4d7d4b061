// The chooser moves along all of a route's queues at once, and relies on this.
test "no route takes from both of the middling tier's queues" {
  passengers = each(all).legs.map(leg => leg.passenger)
  expect not (passengers.has(:busiest_middling) and passengers.has(:idlest_middling))
}
