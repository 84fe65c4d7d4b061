import ./helpers { small_tiers }

test "a slot that an extent leaves is the next to be used" {
  var layout = Layout(small_tiers([1, 0, 3]))
  layout.add(:fast, false)
  layout.add(:slow, false)
  layout.move(0, :slow)
  layout.move(1, :fast)
  layout.add(:slow, true)
  expect layout.places.map(place => (place.tier, place.slot))
    == [(:slow, 1), (:fast, 0), (:slow, 0)]
  expect Tier.all.map(tier => layout.room(tier)) == [0, 0, 1]
}

test "a tier's empty slots take no memory" {
  var layout = Layout(small_tiers([0, 0, 4_000_000_000]))
  layout.add(:slow, false)
  expect layout.room(:slow) == 3_999_999_999
}
