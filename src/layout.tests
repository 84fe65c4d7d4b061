import sim
import tasks
import ./helpers { places_of, small_tiers }
import ./places { Place }

test "a layout agrees with a list of places" (runs: List<(u8, Place)>, moves: List<(u16, Tier)>) {
  var layout = Layout(small_tiers([100_000; 3])), places = List<Place>()
  for (size, place) in runs.first_items(20) {
    layout.add(1 + Int(size), place.tier, place.is_pinned)
    places.grow_by(1 + Int(size), place)
  }

  for (extent, to) in moves {
    edit place = places.get(extent % max(places.size, 1)) else continue
    if place.is_pinned { continue }
    helpers.make_move(edit layout, Extent(extent % layout.size), replace(edit place.tier, to), to)
  }

  expect places_of(layout) == places
  for tier in Tier.all {
    expect layout.room(tier) == 100_000 - places.count(place => place.tier == tier)
  }
}

test "a tier's empty slots take no memory" {
  var layout = Layout(small_tiers([0, 0, 4_000_000_000]))
  layout.add(1, :slow, false)
  expect layout.room(:slow) == 3_999_999_999
}

fn panics(layout: Layout, moves: [(Extent, Tier, Tier)]) -> Bool {
  _ = tasks.isolated(() => {
    var changed = copy layout, batch = Moves(layout)
    for (extent, from, to) in moves { batch.add(Move { extent, from, to }) }
    changed.make([batch])
  }) catch _ {
    return true
  }

  false
}

test "a move is refused if its tier is full even for one step, or its extent can't leave" {
  sim.allow_panics(3)
  var layout = Layout(small_tiers([1, 0, 3]))
  layout.add(1, :fast, false)
  layout.add(1, :slow, false)
  layout.add(1, :slow, true)
  expect not panics(layout, [(0, :fast, :slow), (1, :slow, :fast)])
  expect panics(layout, [(1, :slow, :fast), (0, :fast, :slow)])
  expect panics(layout, [(0, :fast, :slow), (2, :slow, :fast)])
  expect panics(layout, [(1, :fast, :slow)])
}
