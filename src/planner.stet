// Plans a night: ranks the extents, chooses exchanges and carries them out.
import ./chooser
import ./layout { Layout }
import ./plan { Plan }
import ./ranking
import ./tiers { Score, Tiers }

// Leaves the layout as it will be in the morning.
pub fn plan_night(edit layout: Layout, scores: [Score], tiers: Tiers, budget: Size) -> Plan {
  require scores.size == layout.size
  claim result.copies <= budget
  claim layout.size == old layout.size

  // A night moves at most `budget` extents, so it never needs more from one list.
  var lines = ranking.rank(layout, scores, budget)
  room = [layout.room(:fast), layout.room(:middling), layout.room(:slow)]
  plan =
    chooser.choose(edit lines, room, tiers, budget, (_, edit queue) => { queue.is_complete = true })

  plan.carry_out(edit layout)
  plan
}
