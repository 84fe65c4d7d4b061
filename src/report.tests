import ./helpers { small_tiers }

test "a mean delay weighs each tier by its reads" {
  var tiers = small_tiers([0, 0, 0])
  tiers.slow.read_us = 10_000
  load = Load { by_tier: [2, 1, 1] }
  expect delay_us(load, tiers) == 10_006 and mean_delay(load, tiers) == "2.502"
  expect Tier.all.map(tier => share(load, tier)) == ["50.0%", "25.0%", "25.0%"]
  expect hours(9_000_000_000_000) == "2,500.0"
}
