// Finds each tier's busiest and idlest extents. A night moves only a few of the millions, so a
// queue is drawn up a stretch at a time, and a sample of the extents says how long to make each.
//
// The sample affects only how much work is done. The queues are exact whatever it holds.
import parallel
import sorted/numbers
import ./layout { Layout }
import ./queues { Key, Queue, Queues }
import ./survey { Scorer, Stretch, Survey }

// No extent has this key, since none has the highest number.
const past_all = u64.max_value()

type Line = Int where 0 <= it < 4

// The arrays are indexed by passenger.
pub type Ranking {
  pub readonly samples: [List<Key>; 4],
  pub readonly ends: [Key; 4] = [0; 4],  // how far each queue has been drawn up
}

pub fn Ranking.new(surveys: [Survey]) -> Ranking {
  var samples: [List<Key>; 4] = [[], [], [], []]
  for line, edit keys in samples {
    for survey in surveys { keys.extend(survey.samples[line]) }
    numbers.sort_u64s(edit keys)
  }

  Ranking { samples }
}

// Returns the key of the sample that's `count` further along a queue than `from`.
pub fn Ranking.key_past(self, line: Int, from: Key, count: Size) -> Key {
  keys = @samples[line]
  keys.get(keys.partition_point(key => key <= from) + count) else past_all
}

// Returns the next stretch of each queue, up to its new end.
pub fn Ranking.draw_up(
  edit self,
  ends: [Key; 4],
  surveys: [Survey],
  layout: Layout,
  scorer: any Scorer,
) -> Queues {
  proved require every survey in surveys { survey.is_of(layout.places, scorer.scores()) }
  claim queues.are_true(result, layout.places, scorer.scores())

  var stretches = [Stretch {}; 4], lines = [Queue {}; 4]
  for line, end in ends {
    if end > @ends[line] {
      stretches[line] = Stretch { start: replace(edit @ends[line], end), end }
    }
  }

  found = parallel.map(surveys, survey => survey.search(stretches, layout, scorer))
  lines.parallel_each((line, edit queue) => {
    queue = Queue { keys: merged(found, line), is_complete: @ends[line] == past_all }
  })

  lines
}

// Sorts all that the surveys found for one queue.
fn merged(found: [[List<Key>; 4]], line: Line) -> List<Key> {
  claim every key in result {
    any lists in found { lists[line].has(key) }
  }

  var keys = List<Key>()
  keys.reserve(found.sum(lists => lists[line].size))
  for lists in found { keys.extend(lists[line]) }

  numbers.sort_u64s(edit keys)
  keys
}
