// Chooses a night's exchanges. It keeps taking the one that gains the most for each copy, until
// none pays for itself or fits in the budget. So a night that's cut short has done its best work.
//
// A route only gets worse as its queues are used up. So once it's the best, it stays the best for
// as long as it beats what the runner-up was worth then, and the others needn't be priced again.
import ./places { Move, are_movable, growth, most_growth }
import ./plan { Exchange, Plan, Price, priced_by_own_scores }
import ./queues { Evening, Key, Passenger, Queues }
import ./routes { Room, RouteNumber }
import ./tiers { Score, Tier, Tiers }

// Adds exchanges to the plan, and takes their slots from `room`. Returns none when the plan is
// finished, or else a queue that has to be drawn up further before this is called again.
pub fn choose(edit plan: Plan, edit room: Room, edit waiting: Queues, tiers: Tiers) -> Passenger? {
  proved require plan.has_fitted(room)
  claim plan.budget == old plan.budget and have_same_keys(old waiting, waiting)
  claim draws_on(old waiting, old plan, plan, tiers)

  // No copy goes into a full tier.
  claim plan.has_fitted(room) and is_charged(old plan, plan, old room, room)

  var offers = open_offers(room, tiers)
  loop {
    // Every copy so far has found room, and `room` is what they have left.
    invariant plan.has_fitted(room) and is_charged(old plan, plan, old room, room)
    invariant are_open(offers, room, tiers)

    var firsts = Firsts {}
    for number, passenger in Passenger.all {
      if first_in_queue(edit waiting, passenger) is some(key) {
        firsts.scores[number] = passenger.score(key)
        firsts.present |= u8(1) << number
      } else if not waiting[number].is_complete {
        return passenger
      }
    }

    (best, runner_up) = best_offer(offers, firsts, plan.copies_left()) else return none
    route = routes.all[offers[best].price.route]
    limit = route.uses_until_change(room, tiers)
    count =
      offers[best].take_while_best(edit waiting, edit plan, limit, runner_up, proof_only(tiers))
    route.use(edit room, count)
    if count == limit { offers = open_offers(room, tiers) }
  }
}

// Each tier has lost as much room as the plan's new copies have made it grow.
pub spec fn is_charged(before: Plan, after: Plan, room_before: Room, room_after: Room) -> Bool {
  every tier: Tier {
    room_after[Int(tier)] + growth(after.moves(), tier)
      == room_before[Int(tier)] + growth(before.moves(), tier)
  }
}

pub spec fn have_same_keys(before: Queues, after: Queues) -> Bool {
  every number in 0..4 { after[number].keys == before[number].keys }
}

// If the queues are true, each new exchange moves only unpinned extents, and is priced by the tiers
// and those extents' own scores.
pub spec fn draws_on(waiting: Queues, before: Plan, after: Plan, tiers: Tiers) -> Bool {
  every evening: Evening {
    if queues.are_true(waiting, evening.places, evening.scores)
        and are_movable(evening.places, before.moves())
        and before.is_priced_by(evening.scores, tiers) {
      are_movable(evening.places, after.moves()) and after.is_priced_by(evening.scores, tiers)
    }
  }
}

// The score at the head of each queue, and a bit for each queue that has one.
data Firsts { scores: [Score; 4] = [0; 4], present: u8 = 0 }

inline fn first_in_queue(edit waiting: Queues, passenger: Passenger) -> Key? {
  claim have_same_keys(old waiting, waiting)

  moved_below = queues.moved_below(waiting, passenger)
  edit queue = waiting[Int(passenger)]
  loop {
    key = try queue.keys.get(queue.next)
    if queues.opposite(key) >= moved_below { return key }
    queue.next += 1
  }
}

// A route that's open. If it has fewer than three legs, its first passenger fills the other places.
// `needs` has a bit for each queue that it takes from.
data Offer { price: Price, passengers: [Passenger; 3], needs: u8 }

spec fn are_open(offers: [Offer], room: Room, tiers: Tiers) -> Bool {
  every offer in offers {
    routes.all[offer.price.route].is_open(room, tiers) and offer.price.is_set_by(tiers)
  }
}

// Leaves out a route that makes the same moves as an earlier one, which would win every tie.
fn open_offers(room: Room, tiers: Tiers) -> List<Offer> {
  claim are_open(result, room, tiers)

  var offers = List<Offer>()
  for i, route in routes.all {
    if not route.is_open(room, tiers) { continue }
    if offers.any(offer => routes.all[offer.price.route].has_same_legs(route)) { continue }
    var passengers = [route.legs[0].passenger; 3]
    var needs: u8 = 0
    for k, leg in route.legs {
      passengers[k] = leg.passenger
      needs |= u8(1) << Int(leg.passenger)
    }

    offers.push(Offer { price: Price(RouteNumber(i), tiers), passengers, needs })
  }

  offers
}

// The gain for each copy, times six so that it's a whole number.
inline fn Offer.worth(self, gain: Int) -> Int { gain * [0, 6, 3, 2][@price.copies] }

inline fn Offer.scores(self, keys: [Key; 3]) -> [Score; 3] {
  [@passengers[0].score(keys[0]), @passengers[1].score(keys[1]), @passengers[2].score(keys[2])]
}

// Returns the best offer's position, and what the next best is worth.
inline fn best_offer(offers: [Offer], firsts: Firsts, copies_left: Int) -> (Int, Int)? {
  var best = 0, most = 0, runner_up = 0
  for i, offer in offers {
    if offer.price.copies > copies_left or offer.needs & ~firsts.present != 0 { continue }
    [a, b, c] = offer.passengers
    scores = [firsts.scores[Int(a)], firsts.scores[Int(b)], firsts.scores[Int(c)]]
    worth = offer.worth(offer.price.gain(scores))
    runner_up = max(runner_up, min(worth, most))
    best = if worth > most { i } else { best }
    most = max(most, worth)
  }

  if most > 0 { (best, runner_up) } else { none }
}

// What some uses of the route do to the tiers. One that ends where it began needs just one slot.
spec fn Offer.is_used(self, times: Int, before: [Move], after: [Move]) -> Bool {
  route = routes.all[@price.route]
  (start, end) = route.ends()
  slots = if start == end { 1 } else { times }
  every tier: Tier {
    growth(after, tier) == growth(before, tier) + route.growth(tier, times)
      and most_growth(after, tier) <= max(
        most_growth(before, tier),
        growth(before, tier) + if tier == start { slots } else { 0 },
      )
  }
}

// Takes the first exchange on offer, and up to `limit` in all. Returns how many it took.
fn Offer.take_while_best(
  self,
  edit waiting: Queues,
  edit plan: Plan,
  limit: Int,
  runner_up: Int,
  tiers: ProofOnly<Tiers>,
) -> Int {
  proved require @price.is_set_by(tiers)
  claim plan.budget == old plan.budget and have_same_keys(old waiting, waiting)
  claim draws_on(old waiting, old plan, plan, tiers)
  claim 0 <= result <= max(limit, 0) and @is_used(result, (old plan).moves(), plan.moves())

  [first, second, third] = @passengers
  starts = [waiting[Int(first)].next, waiting[Int(second)].next, waiting[Int(third)].next]
  a = waiting[Int(first)].keys[starts[0]..]
  b = waiting[Int(second)].keys[starts[1]..]
  c = waiting[Int(third)].keys[starts[2]..]
  moved_below = [
    queues.moved_below(waiting, first),
    queues.moved_below(waiting, second),
    queues.moved_below(waiting, third),
  ]

  var count = 0
  for i in 0..min(min(a.size, b.size), min(c.size, limit)) {
    invariant count == i and @is_used(count, (old plan).moves(), plan.moves())
    invariant draws_on(waiting, old plan, plan, tiers)

    keys = [a[i], b[i], c[i]]
    if @price.copies > plan.copies_left() { break }
    if queues.opposite(keys[0]) < moved_below[0]
        or queues.opposite(keys[1]) < moved_below[1]
        or queues.opposite(keys[2]) < moved_below[2] {
      break
    }

    extents = [queues.extent_of(keys[0]), queues.extent_of(keys[1]), queues.extent_of(keys[2])]
    exchange = @price.if_worthwhile(extents, @scores(keys)) else break
    if i > 0 and @worth(exchange.saving - exchange.cost) <= runner_up { break }
    prove every evening: Evening {
      if queues.are_true(waiting, evening.places, evening.scores) {
        are_movable(evening.places, exchange.moves())
          and exchange.is_priced_by(evening.scores, tiers)
      }
    } by {
      priced_by_own_scores(exchange, @scores(keys), evening.scores, tiers)
    }

    plan.add(exchange)
    count += 1
  }

  for k, passenger in @passengers { waiting[Int(passenger)].next = starts[k] + count }
  count
}
