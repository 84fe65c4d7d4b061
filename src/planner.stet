// Plans a night: ranks the extents, chooses exchanges and carries them out.
import ./chooser
import ./layout { Layout }
import ./places
import ./plan { Plan, gains_add_up }
import ./queues { Evening, Key, Passenger, Queue }
import ./ranking { Ranking }
import ./routes { Room }
import ./survey { Scorer, Survey, sample_gap }
import ./tiers { Tier, Tiers }

// A guess is this many samples past where a queue was left the night before.
const guess_margin = 10

// Leaves the layout as it will be in the morning. Only surveyed extents move. `guesses` has the
// ones that the surveys used, and is changed to those for the next day's.
pub fn plan_night(
  edit layout: Layout,
  edit guesses: [Key; 4],
  surveys: [Survey],
  scorer: any Scorer,
  tiers: Tiers,
  budget: Size,
) -> Plan {
  proved require every survey in surveys { survey.is_of(layout.places, scorer.scores()) }
  claim result.copies <= budget
  claim result.is_priced_by(scorer.scores(), tiers)
  claim result.pays(old layout.places, layout.places, scorer.scores(), tiers)
  claim layout.slots == old layout.slots
  claim result.leads(old layout.places, layout.places, layout.slots)
  claim places.keeps_pins(old layout.places, layout.places)
  claim places.are_movable(old layout.places, result.moves())

  // The plan leaves out nothing that moves.
  claim every extent, place in old layout.places {
    layout.places.get(extent) == place or any move in result.moves() { move.extent == extent }
  }

  spec evening = Evening { places: layout.places, scores: scorer.scores() }
  var room = [layout.room(:fast), layout.room(:middling), layout.room(:slow)]
  var ranking = Ranking(surveys), depths = rehearse(ranking, room, tiers, budget)
  ends = first_ends(ranking, depths, guesses)
  var waiting = ranking.draw_up(ends, surveys, layout, scorer)

  // Every exchange takes a busy extent up.
  likely = Passenger.all.sum(it => if it.is_busiest { waiting[Int(it)].keys.size } else { 0 })
  var plan = Plan(budget, likely)
  while chooser.choose(edit plan, edit room, edit waiting, tiers) is some(passenger) {
    invariant queues.are_true(waiting, evening.places, evening.scores)
    invariant places.are_movable(evening.places, plan.moves())
    invariant plan.has_fitted(room) and plan.is_priced_by(evening.scores, tiers)
    invariant every tier: Tier {
      room[Int(tier)] + places.growth(plan.moves(), tier) == layout.room(tier)
    }

    number = Int(passenger)
    var further = copy ranking.ends
    further[number] = ranking.key_past(number, further[number], margin(depths[number]))
    depths[number] = min(4 * depths[number] + 4, layout.size)
    rest = ranking.draw_up(further, surveys, layout, scorer)[number]
    waiting[number].keys.extend(rest.keys)
    waiting[number].is_complete = rest.is_complete
  }

  for number, queue in waiting {
    guesses[number] = ranking.key_past(number, queue.keys.get(queue.next) else 0, guess_margin)
  }

  plan.carry_out(edit layout)
  proof places.others_stay(old layout.places, plan.moves())
  proof places.savings_are_real(old layout.places, plan.moves(), evening.scores, tiers)
  proof gains_add_up(plan.exchanges, evening.scores, tiers)
  plan
}

// Plans the night for the sample alone, with the room and the budget scaled down to match. Returns
// how many samples of each queue that takes.
fn rehearse(ranking: Ranking, room: Room, tiers: Tiers, budget: Size) -> [Size; 4] {
  proved require every empty in room { empty >= 0 }

  var waiting = [Queue {}; 4], scaled = room
  for number, keys in ranking.samples { waiting[number] = Queue { keys, is_complete: true } }
  for i, tier in Tier.all {
    unused = max(room[i] - tiers.of(tier).spare, 0)
    scaled[i] += unused.ceil_div(sample_gap) - unused
  }

  var plan = Plan(budget.ceil_div(sample_gap))
  _ = chooser.choose(edit plan, edit scaled, edit waiting, tiers)
  [waiting[0].next, waiting[1].next, waiting[2].next, waiting[3].next]
}

// How many more samples to allow for the sample's luck.
fn margin(depth: Size) -> Size { 2 * depth.isqrt() + 3 }

// Stops at a guess that looks far enough, since that saves searching the blocks again.
fn first_ends(ranking: Ranking, depths: [Size; 4], guesses: [Key; 4]) -> [Key; 4] {
  var ends = [Key(0); 4]
  for number, depth in depths {
    ends[number] = ranking.key_past(number, 0, depth + margin(depth))
    if guesses[number] >= ranking.key_past(number, 0, depth) {
      ends[number] = min(ends[number], guesses[number])
    }
  }

  ends
}
