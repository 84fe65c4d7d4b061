// Finds each tier's busiest and idlest extents. A night moves only a few of the millions, so a
// queue is drawn up a stretch at a time, and a sample of the extents says how long to make each.
//
// The sample affects only how much work is done. The queues are exact whatever it holds.
import parallel
import sorted/numbers
import ./layout { Layout }
import ./queues { Key, Queue, Queues }
import ./survey { Scorer, Stretch, Survey }

// No extent has this key, since none has the highest number.
const past_all = u64.max_value()

type QueueNumber = Int where 0 <= it < 4

// The arrays are indexed by passenger.
pub type Ranking {
  pub readonly samples: [List<Key>; 4],
  pub readonly ends: [Key; 4] = [0; 4],  // how far each queue has been drawn up
}

pub fn Ranking.new(surveys: [Survey]) -> Ranking {
  var samples: [List<Key>; 4] = [[], [], [], []]
  for number, edit keys in samples {
    for survey in surveys { keys.extend(survey.samples[number]) }
    numbers.sort_u64s(edit keys)
  }

  Ranking { samples }
}

// Returns the key of the sample that's `count` further along a queue than `from`.
pub fn Ranking.key_past(self, queue_number: Int, from: Key, count: Size) -> Key {
  keys = @samples[queue_number]
  keys.get(keys.partition_point(key => key <= from) + count) else past_all
}

// Returns the next stretch of each queue, up to its new end.
pub fn Ranking.draw_up(
  edit self,
  ends: [Key; 4],
  surveys: [Survey],
  layout: Layout,
  scorer: any Scorer,
) -> Queues {
  proved require every survey in surveys { survey.is_of(layout.places, scorer.scores()) }
  claim queues.are_true(result, layout.places, scorer.scores())

  var stretches = [Stretch {}; 4], waiting = [Queue {}; 4]
  for number, end in ends {
    if end > @ends[number] {
      stretches[number] = Stretch { start: replace(edit @ends[number], end), end }
    }
  }

  found = parallel.map(surveys, survey => survey.search(stretches, layout, scorer))
  waiting.parallel_each((number, edit queue) => {
    queue = Queue { keys: merged(found, number), is_complete: @ends[number] == past_all }
  })

  waiting
}

// Sorts all that the surveys found for one queue.
fn merged(found: [[List<Key>; 4]], number: QueueNumber) -> List<Key> {
  claim every key in result {
    any lists in found { lists[number].has(key) }
  }

  var keys = List<Key>()
  keys.reserve(found.sum(lists => lists[number].size))
  for lists in found { keys.extend(lists[number]) }

  numbers.sort_u64s(edit keys)
  keys
}
