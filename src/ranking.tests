import random
import ./helpers { Place, layout_of_places, small_tiers }
import ./tiers { Tier }

// The plain version sorts everything.
fn plain_rank(places: [Place], scores: [Score], limit: Size) -> List<List<Extent>> {
  [
    plain_list(places, :middling, limit, i => -Int(scores[i])),
    plain_list(places, :slow, limit, i => -Int(scores[i])),
    plain_list(places, :fast, limit, i => Int(scores[i])),
    plain_list(places, :middling, limit, i => Int(scores[i])),
  ]
}

fn plain_list(places: [Place], tier: Tier, limit: Size, key: fn(Int) -> Int) -> List<Extent> {
  movable = List
    .filled_by(places.size, i => i)
    .filter(i => places[i].tier == tier and not places[i].is_pinned)
  movable.sorted_by(key).first_items(limit).map(i => Extent(i))
}

fn ranked(places: [Place], scores: [Score], limit: Size) -> List<List<Extent>> {
  lines = rank(layout_of_places(places, small_tiers([9999; 3])), scores, limit)
  lines.map(queue => queue.keys.map(key => queues.extent_of(key)))
}

test "it agrees with a full sort" (extents: List<(Place, Score)>, limit: u8) {
  places = extents.map(extent => extent.0)
  scores = extents.map(extent => extent.1)
  expect ranked(places, scores, limit) == plain_rank(places, scores, limit)
}

type Shape = rising | falling | tied | few_values | scattered

test "it agrees when the bar has to rise many times" {
  shape = each(Shape.all)
  limit = each(0, 1, 7, 200, 5000)
  var rng = random.new(1)
  places = List.filled_by(4000, _ => {
    Place { tier: Tier.all[rng.below(3)], is_pinned: rng.below(10) == 0 }
  })

  scores = List.filled_by(places.size, i => match shape {
    :rising => Score(i)
    :falling => Score.max_value() - Score(i)
    :tied => 0
    :few_values => Score(rng.below(4))
    :scattered => Score(rng.below(1 << 32))
  })

  expect ranked(places, scores, limit) == plain_rank(places, scores, limit)
}
