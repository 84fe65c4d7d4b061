import ./helpers { Place, places_of, small_tiers }

test "a layout agrees with a list of places" (runs: List<(u8, Place)>, moves: List<(u16, Tier)>) {
  var layout = Layout(small_tiers([100_000; 3])), places = List<Place>()
  for (size, place) in runs.first_items(20) {
    layout.add(1 + Int(size), place.tier, place.is_pinned)
    places.grow_by(1 + Int(size), place)
  }

  for (extent, to) in moves {
    edit place = places.get(extent % max(places.size, 1)) else continue
    if place.is_pinned { continue }
    layout.move(Extent(extent % layout.size), replace(edit place.tier, to), to)
  }

  expect places_of(layout) == places
  for tier in Tier.all {
    expect layout.room(tier) == 100_000 - places.count(place => place.tier == tier)
  }
}

test "a tier's empty slots take no memory" {
  var layout = Layout(small_tiers([0, 0, 4_000_000_000]))
  layout.add(1, :slow, false)
  expect layout.room(:slow) == 3_999_999_999
}
