// Chooses a night's exchanges. It keeps taking the one that gains the most for each copy, until
// none pays for itself or fits in the budget. So a night that's cut short has done its best work.
//
// A route only gets worse as its queues are used up. So once it's the best, it stays the best for
// as long as it beats what the runner-up was worth then, and the others needn't be priced again.
import ./plan { Plan, Price }
import ./queues { Key, Passenger, Queue, Queues }
import ./routes { Room, RouteNumber }
import ./tiers { Score, Tiers }

// Calls `extend` when it needs more of a queue that isn't complete.
pub fn choose(
  edit lines: Queues,
  starting_room: Room,
  tiers: Tiers,
  budget: Size,
  extend: fn(Passenger, edit Queue),
) -> Plan {
  claim result.copies <= budget

  // Every exchange takes a busy extent up.
  likely = Passenger.all.sum(it => if it.is_busiest { lines[Int(it)].keys.size } else { 0 })
  var plan = Plan(budget, likely), room = starting_room, offers = open_offers(room, tiers)
  loop {
    var firsts = Firsts {}
    for line, passenger in Passenger.all {
      key = first_in_line(edit lines, passenger, extend) else continue
      firsts.scores[line] = passenger.score(key)
      firsts.present |= u8(1) << line
    }

    (best, runner_up) = best_offer(offers, firsts, plan.copies_left()) else return plan
    route = routes.all[offers[best].price.route]
    limit = route.uses_until_change(room, tiers)
    count = offers[best].take_while_best(edit lines, edit plan, limit, runner_up)
    route.use(edit room, count)
    if count == limit { offers = open_offers(room, tiers) }
  }
}

// The score at the head of each queue, and a bit for each queue that has one.
data Firsts { scores: [Score; 4] = [0; 4], present: u8 = 0 }

inline fn first_in_line(
  edit lines: Queues,
  passenger: Passenger,
  extend: fn(Passenger, edit Queue),
) -> Key? {
  moved_below = queues.moved_below(lines, passenger)
  edit queue = lines[Int(passenger)]
  loop {
    if queue.keys.get(queue.next) is some(key) {
      if queues.opposite(key) >= moved_below { return key }
      queue.next += 1
    } else if queue.is_complete {
      return none
    } else {
      extend(passenger, edit queue)
    }
  }
}

// A route that's open. If it has fewer than three legs, its first passenger fills the other places.
// `needs` has a bit for each queue that it takes from.
data Offer { price: Price, passengers: [Passenger; 3], needs: u8 }

// Leaves out a route that makes the same moves as an earlier one, which would win every tie.
fn open_offers(room: Room, tiers: Tiers) -> List<Offer> {
  var offers = List<Offer>()
  for i, route in routes.all {
    if not route.is_open(room, tiers) { continue }
    if offers.any(offer => routes.all[offer.price.route].has_same_legs(route)) { continue }
    var passengers = [route.legs[0].passenger; 3]
    var needs: u8 = 0
    for k, leg in route.legs {
      passengers[k] = leg.passenger
      needs |= u8(1) << Int(leg.passenger)
    }

    offers.push(Offer { price: Price(RouteNumber(i), tiers), passengers, needs })
  }

  offers
}

// The gain for each copy, times six so that it's a whole number.
inline fn Offer.worth(self, gain: Int) -> Int { gain * [0, 6, 3, 2][@price.copies] }

inline fn Offer.scores(self, keys: [Key; 3]) -> [Score; 3] {
  [@passengers[0].score(keys[0]), @passengers[1].score(keys[1]), @passengers[2].score(keys[2])]
}

// Returns the best offer's position, and what the next best is worth.
inline fn best_offer(offers: [Offer], firsts: Firsts, copies_left: Int) -> (Int, Int)? {
  var best = 0, most = 0, runner_up = 0
  for i, offer in offers {
    if offer.price.copies > copies_left or offer.needs & ~firsts.present != 0 { continue }
    [a, b, c] = offer.passengers
    scores = [firsts.scores[Int(a)], firsts.scores[Int(b)], firsts.scores[Int(c)]]
    worth = offer.worth(offer.price.gain(scores))
    runner_up = max(runner_up, min(worth, most))
    best = if worth > most { i } else { best }
    most = max(most, worth)
  }

  if most > 0 { (best, runner_up) } else { none }
}

// Takes the first exchange on offer, and up to `limit` in all. Returns how many it took.
fn Offer.take_while_best(
  self,
  edit lines: Queues,
  edit plan: Plan,
  limit: Int,
  runner_up: Int,
) -> Int {
  claim plan.budget == old plan.budget

  [first, second, third] = @passengers
  starts = [lines[Int(first)].next, lines[Int(second)].next, lines[Int(third)].next]
  a = lines[Int(first)].keys[starts[0]..]
  b = lines[Int(second)].keys[starts[1]..]
  c = lines[Int(third)].keys[starts[2]..]
  moved_below = [
    queues.moved_below(lines, first),
    queues.moved_below(lines, second),
    queues.moved_below(lines, third),
  ]

  var count = 0
  for i in 0..min(min(a.size, b.size), min(c.size, limit)) {
    keys = [a[i], b[i], c[i]]
    if @price.copies > plan.copies_left() { break }
    if queues.opposite(keys[0]) < moved_below[0]
        or queues.opposite(keys[1]) < moved_below[1]
        or queues.opposite(keys[2]) < moved_below[2] {
      break
    }

    extents = [queues.extent_of(keys[0]), queues.extent_of(keys[1]), queues.extent_of(keys[2])]
    exchange = @price.if_worthwhile(extents, @scores(keys)) else break
    if i > 0 and @worth(exchange.saving - exchange.cost) <= runner_up { break }
    plan.add(exchange)
    count += 1
  }

  for k, passenger in @passengers { lines[Int(passenger)].next = starts[k] + count }
  count
}
