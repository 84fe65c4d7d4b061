// A night's plan: exchanges that are each worth their cost, within a budget of copies.
import ./layout { Layout }
import ./tiers { Extent, Score, Tier, Tiers }

pub data Move { extent: Extent, from: Tier, to: Tier }

// Up to three moves, in the order that they're made.
pub data Moves { items: [Move; 3], size: Int where 1 <= it <= 3 }

pub fn Moves.all(self) -> [Move] { @items[..@size] }

// Moves that are judged together, since one may lose a little to make room for another. The saving
// and the cost are in microseconds.
pub type Exchange { pub readonly moves: Moves, pub readonly saving: Int, pub readonly cost: Int }
  claim @saving > @cost >= 0

// The read delay that some moves are predicted to save. A move to a slower tier counts against it.
spec fn saving_of(moves: [Move], scores: [Score], tiers: Tiers) -> Int {
  moves.sum(move => {
    (tiers.of(move.from).read_us - tiers.of(move.to).read_us) * (scores.get(move.extent) else 0)
  })
}

// Each move reads its extent from one tier, and writes it to another.
spec fn cost_of(moves: [Move], tiers: Tiers) -> Int {
  moves.sum(move => tiers.of(move.from).copy_us + tiers.of(move.to).copy_us)
}

pub spec fn Exchange.is_priced_by(self, scores: [Score], tiers: Tiers) -> Bool {
  @saving == saving_of(@moves.all(), scores, tiers) and @cost == cost_of(@moves.all(), tiers)
}

pub inline fn Exchange.if_worthwhile(moves: Moves, scores: [Score], tiers: Tiers) -> Exchange? {
  claim (result is not none)
    == (saving_of(moves.all(), scores, tiers) > cost_of(moves.all(), tiers))
  claim if result is some(exchange) {
    exchange.moves == moves and exchange.is_priced_by(scores, tiers)
  }

  var saving = 0, cost = 0
  for move in moves.all() {
    from = tiers.of(move.from)
    to = tiers.of(move.to)
    saving += (from.read_us - to.read_us) * scores[move.extent]
    cost += from.copy_us + to.copy_us
  }

  if saving > cost { Exchange { moves, saving, cost } } else { none }
}

pub type Plan {
  pub readonly budget: Size,
  pub readonly exchanges: List<Exchange> = [],
  pub readonly copies: Size = 0,
}
  claim @copies <= @budget
  claim @copies == @exchanges.sum(exchange => exchange.moves.size)

pub fn Plan.new(budget: Size) -> Plan {
  claim result.budget == budget and result.exchanges.is_empty()

  Plan { budget }
}

pub fn Plan.copies_left(self) -> Int { @budget - @copies }

// Adds an exchange to the plan, and makes its moves in the layout.
pub fn Plan.carry_out(edit self, exchange: Exchange, edit layout: Layout) {
  proved require exchange.moves.size <= @copies_left()
  claim @budget == old @budget and @exchanges == old @exchanges + [exchange]
  claim layout.size == old layout.size

  for move in exchange.moves.all() { layout.move(move.extent, move.from, move.to) }
  @copies += exchange.moves.size
  @exchanges.push(exchange)
}
