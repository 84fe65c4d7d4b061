import ./helpers { small_tiers, tiers_of }

// Extent 0 leaves the fast tier for the slow one, and extent 1 takes its place.
fn trade(scores: [Score; 2], tiers: Tiers) -> Exchange? {
  route = try routes.all.find_where(route => {
    route.legs.map(leg => (leg.from, leg.to)) == [(:fast, :slow), (:slow, :fast)]
  })

  Price(RouteNumber(route), tiers).if_worthwhile([0, 1, 0], [scores[0], scores[1], 99])
}

test "an exchange has to save more than it costs, and a tie isn't enough" {
  tiers = small_tiers([1, 0, 2], copy_us: 9)
  expect trade([10, 15], tiers) is some(Exchange { saving: 45, cost: 36, .. })
  expect trade([10, 14], tiers) is none
  expect trade([15, 10], tiers) is none
}

test "the largest score and delay don't overflow" {
  var tiers = small_tiers([1, 0, 2])
  tiers.slow.read_us = 60_000_000
  expect trade([0, u32.max_value()], tiers)?.saving == 4_294_967_295 * 59_999_999
}

test "an exchange is carried out a copy at a time, and charged to the budget" {
  tiers = small_tiers([1, 0, 2])
  var layout = Layout(tiers), plan = Plan(5)
  layout.add(1, :fast, false)
  layout.add(1, :slow, false)
  plan.add(trade([0, 1], tiers) else panic("it pays"))
  plan.carry_out(edit layout)
  expect plan.copies_left() == 3
  expect tiers_of(layout) == [:slow, :fast]
}
