import random
import ./helpers { GivenScores, places_of, small_tiers, steps_of }
import ./places { Move, Place }
import ./tiers { Extent, Score }

fn layout_of(tiers: Tiers, homes: [Tier], pinned: [Int] = []) -> Layout {
  var layout = Layout(tiers)
  for i, tier in homes { layout.add(1, tier, pinned.has(i)) }
  layout
}

fn plan_for(edit layout: Layout, scores: [Score], tiers: Tiers, budget: Size) -> Plan {
  var guesses = [Key(0); 4]
  surveys = helpers.surveys_of(layout, scores, guesses)
  plan_night(edit layout, edit guesses, surveys, GivenScores { all: scores }, tiers, budget)
}

// Plans a night, and describes its exchanges.
fn night(tiers: Tiers, homes: [Tier], scores: [Score], budget: Size, pinned: [Int] = []) -> Text {
  var layout = layout_of(tiers, homes, pinned)
  plan = plan_for(edit layout, scores, tiers, budget)
  plan.exchanges
    .map(exchange => steps_of(exchange).map(move => "{move.extent} to {move.to.name}").join(", "))
    .join("; ")
}

test "the busiest extents go into unused room first, and leave the spare slots empty" {
  tiers = small_tiers([2, 2, 4], spare: 1)
  expect night(tiers, [:slow, :slow, :slow], [5, 9, 7], 9) == "1 to fast; 2 to middling"
  expect night(tiers, [:slow, :slow, :slow], [5, 9, 7], 1) == "1 to fast"
}

test "a swap goes through whichever tier has a spare slot" {
  homes = [Tier.fast, :slow]
  expect night(small_tiers([1, 0, 2], spare: 1), homes, [1, 9], 9) == "0 to slow, 1 to fast"
  expect night(small_tiers([2, 0, 1], spare: 1), homes, [1, 9], 9) == "1 to fast, 0 to slow"
  expect night(small_tiers([1, 1, 1], spare: 1), homes, [1, 9], 9)
    == "0 to middling, 1 to fast, 0 to slow"
  expect night(small_tiers([1, 0, 1]), homes, [1, 9], 9) == ""
}

test "half a swap is never made" {
  expect night(small_tiers([1, 0, 2]), [:fast, :slow], [1, 9], 1) == ""
}

test "a detour has to pay for its extra copy" {
  homes = [Tier.fast, :slow]
  expect night(small_tiers([1, 0, 2], copy_us: 9, spare: 1), homes, [0, 6], 9) != ""
  expect night(small_tiers([1, 1, 1], copy_us: 9, spare: 1), homes, [0, 6], 9) == ""
}

test "a fast extent goes to the bottom for a middling one, if that beats swapping them" {
  homes = [Tier.fast, :middling]
  expect night(small_tiers([1, 1, 2], spare: 1), homes, [0, 9], 9) == "0 to slow, 1 to fast"
  expect night(small_tiers([1, 1, 2], spare: 1), homes, [0, 9], 2) == "0 to slow, 1 to fast"
  expect night(small_tiers([1, 2, 2], spare: 1), homes, [0, 9], 9) == "0 to middling, 1 to fast"
}

test "a pinned extent neither rises nor makes way" {
  homes = [Tier.fast, :fast, :slow, :slow]
  expect night(small_tiers([2, 0, 3]), homes, [0, 1, 9, 5], 9, pinned: [0, 2])
    == "1 to slow, 3 to fast"
}

test "equally busy extents stay put, even if copying is free" {
  expect night(small_tiers([1, 1, 2]), [:fast, :middling, :slow], [7, 7, 7], 9) == ""
}

// A small site whose tiers are full or nearly so.
data Case { tiers: Tiers, layout: Layout, scores: List<Score>, budget: Size }

fn random_case(seed: Int) -> Case {
  var rng = random.new(seed)
  homes = List.filled_by(rng.below(11), _ => Tier.all[rng.below(3)])
  var tiers = small_tiers([0, 0, 0])
  for tier in Tier.all {
    edit disks = match tier {
      :fast => tiers.fast
      :middling => tiers.middling
      :slow => tiers.slow
    }

    disks.slots = u32(homes.count(home => home == tier) + max(rng.between(-1, 3), 0))
    disks.spare = u32(rng.below(3))
    disks.copy_us = rng.below(12)
  }

  Case {
    tiers,
    layout: layout_of(tiers, homes, [rng.below(12), rng.below(12)]),
    scores: homes.map(_ => Score(rng.below(30))),
    budget: rng.below(12),
  }
}

fn delay(places: [Place], case: Case) -> Int {
  var total = 0
  for i, place in places { total += case.tiers.of(place.tier).read_us * case.scores[i] }
  total
}

// Follows the steps as an operator would, with none of the planner's bookkeeping.
test "a plan can be followed step by step, and every exchange leaves the site better off" {
  for seed in 0..1500 {
    case = random_case(seed)
    var layout = copy case.layout, places = places_of(case.layout), done = 0
    plan = plan_for(edit layout, case.scores, case.tiers, case.budget)
    for exchange in plan.exchanges {
      before = delay(places, case)
      var cost = 0
      for move in steps_of(exchange) {
        expect places[move.extent] == Place { tier: move.from, is_pinned: false }
        expect places.count(place => place.tier == move.to) < case.tiers.of(move.to).slots
        places[move.extent].tier = move.to
        cost += case.tiers.of(move.from).copy_us + case.tiers.of(move.to).copy_us
      }

      expect delay(places, case) + cost < before
      expect exchange.saving == before - delay(places, case) and exchange.cost == cost
      done += exchange.legs().size
    }

    expect done == plan.copies and done <= case.budget and places == places_of(layout)
    for tier in Tier.all {
      expect layout.room(tier) >= min(case.layout.room(tier), case.tiers.of(tier).spare)
    }
  }
}

// The plain version of the choice, which knows nothing of rankings or routes. It tries every run of
// one, two or three copies, of any extents to any tiers.
data Search {
  case: read Case,
  room_before: Room,
  room: Room,
  homes: List<Tier?>,  // none for an extent that's pinned, or has been moved tonight
  allows_exception: Bool,
  moves: List<Move> = [],
}

// Returns the best gain for six copies, which is a whole number.
fn best_gain(layout: Layout, case: Case, copies_left: Int, allows_exception: Bool = true) -> Int {
  room = [layout.room(:fast), layout.room(:middling), layout.room(:slow)]
  homes: List<Tier?> = List.filled_by(layout.size, i => {
    if layout.is_pinned(i) or layout.tier(i) != case.layout.tier(i) { none } else { layout.tier(i) }
  })

  var search = Search { case, room_before: room, room, homes, allows_exception }
  search.best_with_more(min(copies_left, 3))
}

fn Search.best_with_more(edit self, copies: Int) -> Int {
  var best = @gain() else 0
  if copies == 0 { return best }
  for extent in 0..@homes.size {
    from = @homes[extent] else continue
    for to in Tier.all {
      if to == from or @room[Int(to)] == 0 { continue }
      @shift(extent, from, to)
      @moves.push(Move { extent: Extent(extent), from, to })
      best = max(best, @best_with_more(copies - 1))
      @moves.pop()
      @shift(extent, to, from)
    }
  }

  best
}

fn Search.shift(edit self, extent: Int, from: Tier, to: Tier) {
  @homes[extent] = to
  @room[Int(from)] += 1
  @room[Int(to)] -= 1
}

// Rule 6's exception: an extent leaves one of two full tiers for the third, and two others swap
// between the full ones through the slot that it left.
fn Search.is_exception(self) -> Bool {
  [away, there, back] = @moves else return false
  (emptied, other) = (away.from, there.from)
  @room_before[Int(emptied)] == 0
    and @room_before[Int(other)] == 0
    and (there.to, back.from, back.to) == (emptied, emptied, other)
    and back.extent != there.extent
}

// Returns none only if the moves fill a spare slot for good, or are the exception.
fn Search.gain(self) -> Int? {
  if @allows_exception and @is_exception() { return none }
  for i, tier in Tier.all {
    if @room[i] < min(@room_before[i], @case.tiers.of(tier).spare) { return none }
  }

  var net = 0
  for move in @moves {
    (from, to) = (@case.tiers.of(move.from), @case.tiers.of(move.to))
    net += (from.read_us - to.read_us) * @case.scores[move.extent] - from.copy_us - to.copy_us
  }

  net * 6 / max(@moves.size, 1)
}

test "each exchange is the best that's left, and the night ends only when none is" {
  set_time_limit(120s)

  // About one case in 8,000 needs the exception, such as 9815.
  for seed in 0..10_000 {
    case = random_case(seed)
    var morning = copy case.layout, layout = copy case.layout, copies_left = case.budget
    for exchange in plan_for(edit morning, case.scores, case.tiers, case.budget).exchanges {
      expect (exchange.saving - exchange.cost) * 6 / exchange.legs().size
        == best_gain(layout, case, copies_left)
      for move in steps_of(exchange) {
        helpers.make_move(edit layout, move.extent, move.from, move.to)
      }

      copies_left -= exchange.legs().size
    }

    expect best_gain(layout, case, copies_left) == 0
  }
}

test "two full tiers swap through the third, even where emptying a slot first would gain more" {
  var tiers = small_tiers([1, 2, 1])
  tiers.slow.copy_us = 5
  homes = [Tier.fast, :middling, :middling]
  case = Case { tiers, layout: layout_of(tiers, homes), scores: [10, 0, 30], budget: 3 }
  expect night(tiers, homes, case.scores, 3) == "0 to slow, 2 to fast, 0 to middling"

  // That gains 50, and "1 to slow, 0 to middling, 2 to fast" would gain 55.
  expect best_gain(case.layout, case, 3) == 50 * 6 / 3
  expect best_gain(case.layout, case, 3, allows_exception: false) == 55 * 6 / 3
}

test "with steady traffic and free copies, the nights end with the busiest extents on top" {
  var rng = random.new(5)
  tiers = small_tiers([11, 31, 200], spare: 1)
  var layout = layout_of(tiers, List.filled(199, Tier.slow))
  for _ in 0..2 {
    var scores = List.filled_by(199, i => Score(i + 1))
    rng.shuffle(edit scores)
    for _ in 0..20 { _ = plan_for(edit layout, scores, tiers, 9) }
    expect plan_for(edit layout, scores, tiers, 9).exchanges.is_empty()
    for i, score in scores {
      expected: Tier = if score > 189 { :fast } else if score > 159 { :middling } else { :slow }
      expect layout.tier(i) == expected
    }
  }
}

test "a night draws up more of a queue if the sample promised too short a one" {
  tiers = small_tiers([20_001, 0, 40_000], spare: 1)
  var layout = layout_of(tiers, List.filled(30_000, Tier.slow))
  var scores = List.filled_by(layout.size, i => Score(1 + i))
  ranking = Ranking(helpers.surveys_of(layout, scores))

  // With these at the head of the queue, the sample's stretches hold almost nothing.
  for key in ranking.samples[Int(queues.Passenger.busiest_slow)] {
    scores[queues.extent_of(key)] += 100_000
  }

  expected = List.filled_by(scores.size, i => Extent(i)).sorted_by(i => -Int(scores[i]))
  plan = plan_for(edit layout, scores, tiers, 3000)
  expect plan.exchanges.map(exchange => exchange.extents[0]) == expected[..3000]
}
