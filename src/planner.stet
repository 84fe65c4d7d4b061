// Plans a night: ranks the extents, chooses exchanges and carries them out.
import ./chooser
import ./layout { Layout }
import ./plan { Plan }
import ./queues { Queue }
import ./ranking { BlockScores, Ranking, Survey, sample_gap }
import ./routes { Room }
import ./tiers { Tier, Tiers }

// Leaves the layout as it will be in the morning. The surveys cover all of its blocks, and `score`
// gives a block's scores again.
pub fn plan_night(
  edit layout: Layout,
  surveys: [Survey],
  score: pure fn(Size, edit BlockScores),
  tiers: Tiers,
  budget: Size,
) -> Plan {
  claim result.copies <= budget
  claim layout.size == old layout.size and layout.slots == old layout.slots

  room = [layout.room(:fast), layout.room(:middling), layout.room(:slow)]
  var ranking = Ranking(surveys), depths = rehearse(ranking, room, tiers, budget)
  var lines = ranking.draw_up(depths, surveys, layout, score)
  plan = chooser.choose(edit lines, room, tiers, budget, (passenger, edit queue) => {
    var more = [Size(0); 4]
    more[Int(passenger)] = depths[Int(passenger)]
    depths[Int(passenger)] *= 2
    rest = ranking.draw_up(more, surveys, layout, score)[Int(passenger)]
    queue.keys.extend(rest.keys)
    queue.is_complete = rest.is_complete
  })

  plan.carry_out(edit layout)
  plan
}

// Plans the night for the sample alone, with the room and the budget scaled down to match. Returns
// how many samples deep each queue is likely to be needed, with a margin for the sample's luck.
fn rehearse(ranking: Ranking, room: Room, tiers: Tiers, budget: Size) -> [Size; 4] {
  var lines = [Queue {}, Queue {}, Queue {}, Queue {}], scaled = room, depths = [Size(0); 4]
  for i, keys in ranking.samples { lines[i] = Queue { keys, is_complete: true } }
  for i, tier in Tier.all {
    unused = max(room[i] - tiers.of(tier).spare, 0)
    scaled[i] += unused.ceil_div(sample_gap) - unused
  }

  _ = chooser.choose(edit lines, scaled, tiers, budget.ceil_div(sample_gap), (_, edit _) => {})
  for i, queue in lines { depths[i] = queue.next + 2 * queue.next.isqrt() + 4 }
  depths
}
