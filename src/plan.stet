// A night's plan: exchanges that are each worth their cost, within a budget of copies.
import parallel
import ./layout { Layout, Moves }
import ./places { Move, Place, delay, growth, most_growth }
import ./routes { Leg, Room, RouteNumber }
import ./tiers { Extent, Score, Tier, Tiers }

// Up to three moves that are judged together, since one may lose a little to make room for another.
// Each leg of the route has an extent. The saving and the cost are in microseconds.
pub type Exchange {
  pub readonly saving: Int,
  pub readonly cost: u32,
  pub readonly extents: [Extent; 3],
  pub readonly route: RouteNumber,
}
  claim @saving > @cost

pub inline fn Exchange.legs(self) -> [Leg] { routes.all[@route].legs }

pub spec fn Exchange.moves(self) -> [Move] {
  range_list(0, @legs().size).map(k => {
    Move { extent: @extents[k], from: @legs()[k].from, to: @legs()[k].to }
  })
}

pub spec fn moves_of(exchanges: [Exchange]) -> [Move] { exchanges.flat_map(it => it.moves()) }

// Its saving and its cost are those of its own moves. `scores` has one for each extent.
pub spec fn Exchange.is_priced_by(self, scores: [Int], tiers: Tiers) -> Bool {
  @saving == @moves().sum(move => move.saving(scores, tiers))
    and @cost == @moves().sum(move => move.cost(tiers))
}

// The read delay that a route is predicted to save. A move to a slower tier counts against it.
spec fn saving_of(legs: [Leg], scores: [Score; 3], tiers: Tiers) -> Int {
  delay_saved(legs, 0, tiers) * scores[0]
    + delay_saved(legs, 1, tiers) * scores[1]
    + delay_saved(legs, 2, tiers) * scores[2]
}

spec fn delay_saved(legs: [Leg], i: Int, tiers: Tiers) -> Int {
  if legs.get(i) is some(leg) { tiers.of(leg.from).read_us - tiers.of(leg.to).read_us } else { 0 }
}

// Each move reads its extent from one tier, and writes it to another.
spec fn cost_of(legs: [Leg], tiers: Tiers) -> Int {
  legs.sum(leg => tiers.of(leg.from).copy_us + tiers.of(leg.to).copy_us)
}

type DelaySaved = Int where -tiers.max_micros <= it <= tiers.max_micros

// What a route saves for each read of each leg's extent, and what it costs.
pub type Price {
  pub readonly route: RouteNumber,
  pub readonly copies: Int where 1 <= it <= 3,
  per_read: [DelaySaved; 3],
  cost: u32,
}
  claim @copies == routes.all[@route].legs.size

pub spec fn Price.is_set_by(self, tiers: Tiers) -> Bool {
  @cost == cost_of(routes.all[@route].legs, tiers) and every i in 0..3 {
    @per_read[i] == delay_saved(routes.all[@route].legs, i, tiers)
  }
}

pub fn Price.new(route: RouteNumber, tiers: Tiers) -> Price {
  claim result.route == route and result.is_set_by(tiers)

  legs = routes.all[route].legs
  var per_read = [DelaySaved(0); 3], cost = 0
  for i, leg in legs {
    (from, to) = (tiers.of(leg.from), tiers.of(leg.to))
    per_read[i] = from.read_us - to.read_us
    cost += from.copy_us + to.copy_us
  }

  Price { route, copies: legs.size, per_read, cost: u32(cost) }
}

inline fn Price.saving(self, scores: [Score; 3]) -> Int {
  @per_read[0] * scores[0] + @per_read[1] * scores[1] + @per_read[2] * scores[2]
}

// The saving less the cost.
pub inline fn Price.gain(self, scores: [Score; 3]) -> Int { @saving(scores) - @cost }

pub inline fn Price.if_worthwhile(self, extents: [Extent; 3], scores: [Score; 3]) -> Exchange? {
  claim every tiers: Tiers {
    legs = routes.all[@route].legs
    if @is_set_by(tiers) {
      (result is not none) == (saving_of(legs, scores, tiers) > cost_of(legs, tiers))
        and if result is some(exchange) {
          exchange.saving == saving_of(legs, scores, tiers)
            and exchange.cost == cost_of(legs, tiers)
        }
    }
  }

  claim if result is some(exchange) { exchange.route == @route and exchange.extents == extents }

  saving = @saving(scores)
  if saving > @cost { Exchange { saving, cost: @cost, extents, route: @route } } else { none }
}

pub proof fn priced_by_own_scores(exchange: Exchange, own: [Score; 3], all: [Int], tiers: Tiers) {
  require every k in 0..3 { all.get(exchange.extents[k]) == Int(own[k]) }
  require exchange.saving == saving_of(exchange.legs(), own, tiers)
  require exchange.cost == cost_of(exchange.legs(), tiers)
  claim exchange.is_priced_by(all, tiers)
}

pub type Plan {
  pub readonly budget: Size,
  pub readonly exchanges: List<Exchange> = [],
  pub readonly copies: Size = 0,
  pub readonly cost: Int = 0,  // of all the exchanges
}
  claim @copies <= @budget
  claim @copies == @exchanges.sum(exchange => exchange.legs().size)
  claim @copies == moves_of(@exchanges).size
  claim @cost == @exchanges.sum(exchange => exchange.cost)
  claim every method { @budget == old @budget }

// Sets aside memory for `likely` exchanges.
pub fn Plan.new(budget: Size, likely: Size = 0) -> Plan {
  claim result.budget == budget and result.exchanges.is_empty()

  var exchanges = List<Exchange>()
  exchanges.reserve(min(likely, budget))
  Plan { budget, exchanges }
}

pub fn Plan.copies_left(self) -> Int { @budget - @copies }

// Every copy, in order.
pub spec fn Plan.moves(self) -> [Move] { moves_of(@exchanges) }

pub spec fn Plan.is_priced_by(self, scores: [Int], tiers: Tiers) -> Bool {
  every exchange in @exchanges { exchange.is_priced_by(scores, tiers) }
}

// Making the copies in order leads from one set of places to the other, and each of them can be
// made.
pub spec fn Plan.leads(self, before: [Place], after: [Place], slots: [u32; 3]) -> Bool {
  after == places.after_moves(before, @moves())
    and places.finds_each_extent(before, @moves())
    and places.never_overflows(before, @moves(), slots)
}

// A night that moves anything cuts the site's predicted delay by more than all its copies cost.
pub spec fn Plan.pays(self, before: [Place], after: [Place], scores: [Int], tiers: Tiers) -> Bool {
  @cost == @moves().sum(move => move.cost(tiers))
    and (@copies == 0 or delay(after, scores, tiers) + @cost < delay(before, scores, tiers))
}

pub proof fn gains_add_up(exchanges: [Exchange], scores: [Int], tiers: Tiers) {
  require every exchange in exchanges { exchange.is_priced_by(scores, tiers) }

  cost = exchanges.sum(exchange => exchange.cost)
  claim moves_of(exchanges).sum(move => move.cost(tiers)) == cost
  claim moves_of(exchanges).sum(move => move.saving(scores, tiers)) >= cost + exchanges.size

  if exchanges.last() is some(exchange) {
    earlier = exchanges[..exchanges.size - 1]
    gains_add_up(earlier, scores, tiers)
  }
}

// If the copies leave this much room, there was room for each one of them.
pub spec fn Plan.has_fitted(self, room_left: Room) -> Bool {
  every tier: Tier {
    most_growth(@moves(), tier) <= room_left[Int(tier)] + growth(@moves(), tier)
  }
}

pub inline fn Plan.add(edit self, exchange: Exchange) {
  spec route = routes.all[exchange.route]
  proved require exchange.legs().size <= @copies_left()
  claim @exchanges == old @exchanges + [exchange]

  // An exchange needs one empty slot, on the tier that its route starts from.
  claim every tier: Tier {
    before = (old self).moves()
    growth(@moves(), tier) == growth(before, tier) + route.growth(tier, 1)
      and most_growth(@moves(), tier)
        == max(most_growth(before, tier), growth(before, tier) + Int(tier == route.ends().0))
  } by {
    one_slot_is_enough((old self).moves(), exchange, tier)
  }

  @copies += exchange.legs().size
  @cost += exchange.cost
  @exchanges.push(exchange)
}

proof fn one_slot_is_enough(before: [Move], exchange: Exchange, tier: Tier) {
  route = routes.all[exchange.route]
  moves = exchange.moves()
  claim growth(before + moves, tier) == growth(before, tier) + route.growth(tier, 1)
  claim most_growth(before + moves, tier)
    == max(most_growth(before, tier), growth(before, tier) + Int(tier == route.ends().0))

  places.most_growth_of_both(before, moves, tier)
  prove every n in 1..moves.size + 1 {
    growth(moves[..n], tier) == Int(tier == moves[0].to) - Int(tier == moves[n - 1].from)
      and most_growth(moves[..n], tier) == Int(tier == moves[0].to)
  }
}

// How many exchanges a core takes at a time.
const batch_size = 4096

pub fn Plan.carry_out(self, edit layout: Layout) {
  proved require every tier: Tier { most_growth(@moves(), tier) <= layout.room(tier) }
  proved require places.are_movable(layout.places, @moves())
  claim @leads(old layout.places, layout.places, layout.slots)
  claim layout.slots == old layout.slots

  batches = parallel.filled_by(@exchanges.size.ceil_div(batch_size), i => {
    batch_of(@exchanges.chunk_up_to(i, batch_size), layout)
  })

  proof batches_cover(@exchanges, batches)

  // allow(slow-guard): it looks at each batch once, and a batch has thousands of moves
  layout.make(batches)
}

fn batch_of(exchanges: [Exchange], layout: Layout) -> Moves {
  claim result.in_order == moves_of(exchanges)

  var moves = Moves(layout)
  for i, exchange in exchanges {
    invariant moves.in_order == moves_of(exchanges[..i])

    for k, leg in exchange.legs() {
      invariant moves.in_order == moves_of(exchanges[..i]) + exchange.moves()[..k]

      moves.add(Move { extent: exchange.extents[k], from: leg.from, to: leg.to })
    }
  }

  moves
}

proof fn batches_cover(exchanges: [Exchange], batches: [Moves]) {
  require every i, batch in batches {
    i * batch_size < exchanges.size
      and batch.in_order
        == moves_of(exchanges[i * batch_size..min((i + 1) * batch_size, exchanges.size)])
  }

  claim layout.joined(batches)
    == moves_of(exchanges[..min(batches.size * batch_size, exchanges.size)])

  if batches.size > 0 { batches_cover(exchanges, batches[..batches.size - 1]) }
}
