import random
import ./blocks { block_size }
import ./helpers { GivenScores, layout_of_places, small_tiers, surveys_of }
import ./places { Place }
import ./tiers { Extent, Score, Tier }

// The plain version sorts everything.
fn plain_rank(places: [Place], scores: [Score]) -> List<List<Extent>> {
  [
    plain_list(places, :middling, i => -Int(scores[i])),
    plain_list(places, :slow, i => -Int(scores[i])),
    plain_list(places, :fast, i => Int(scores[i])),
    plain_list(places, :middling, i => Int(scores[i])),
  ]
}

fn plain_list(places: [Place], tier: Tier, key: fn(Int) -> Int) -> List<Extent> {
  movable = List
    .filled_by(places.size, i => i)
    .filter(i => places[i].tier == tier and not places[i].is_pinned)
  movable.sorted_by(key).map(i => Extent(i))
}

// Draws up every queue to its end, `step` samples at a time. The surveys' guesses are `guess`
// samples along, or nothing.
fn ranked(places: [Place], scores: [Score], step: Size, guess: Size?) -> List<List<Extent>> {
  layout = layout_of_places(places, small_tiers([99_999; 3]))
  var ranking = Ranking(surveys_of(layout, scores)), ends = [Key(0); 4], guesses = [Key(0); 4]
  if guess is some(count) {
    for number in 0..4 { guesses[number] = ranking.key_past(number, 0, count) }
  }

  surveys = surveys_of(layout, scores, guesses)
  var lists: List<List<Extent>> = [[], [], [], []]
  loop {
    for number in 0..4 { ends[number] = ranking.key_past(number, ends[number], step) }
    waiting = ranking.draw_up(ends, surveys, layout, GivenScores { all: scores })
    for i, queue in waiting {
      lists[i].append(queue.keys.map(key => queues.extent_of(key)))
    }

    if waiting.all(queue => queue.is_complete) { return lists }
  }
}

test "it agrees with a full sort" (extents: List<(Place, Score)>, guess: Size?) {
  places = extents.map(extent => extent.0)
  scores = extents.map(extent => extent.1)
  expect ranked(places, scores, 0, guess) == plain_rank(places, scores)
}

type Shape = rising | falling | tied | few_values | scattered | narrow_and_wide

test "it agrees when a queue is drawn up in many stretches" {
  shape = each(Shape.all)
  (step, guess) = each((0, none), (0, some(2)), (2, some(200)), (200, some(0)))
  var rng = random.new(1)
  places = List.filled_by(15_000, i => {
    tier: Tier = if i / block_size == 3 { :slow } else { Tier.all[rng.below(3)] }
    Place { tier, is_pinned: rng.below(10) == 0 }
  })

  scores = List.filled_by(places.size, i => match shape {
    :rising => Score(i)
    :falling => Score.max_value() - Score(i)
    :tied => 0
    :few_values => Score(rng.below(4))
    :scattered => Score(rng.below(1 << 32))
    :narrow_and_wide => Score(65_533 + rng.below(3) + i / block_size % 2 * 2)
  })

  expect ranked(places, scores, step, guess) == plain_rank(places, scores)
}
