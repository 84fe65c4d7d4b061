// Sites for comparing replays and real nights with their plain versions.
import random
import ./tiers { Tier }

// The fast tier fits either the shop or the ledger, and a night can trade only a fifth of it.
pub const contested = """
  start 2027-01-01
  budget 40
  tier fast slots=101 read_us=100 copy_us=1000
  tier middling slots=0 read_us=1000 copy_us=1000
  tier slow slots=400 read_us=8000 copy_us=1000
  volume shop extents=100
    reads 50
  volume ledger extents=100
    reads 20000 on=month_end
  volume archive extents=100
    reads 9000 extents=0-9
    pin slow
  """

fn any_range(edit rng: random.Rng, size: Int) -> (Int, Int) {
  first = rng.below(size)
  (first, first + rng.below(size - first))
}

fn pick(edit rng: random.Rng, words: [Str]) -> Text { words[rng.below(words.size)] }

// A valid site, with tiers that are full, nearly full or roomy, and traffic of every size.
pub fn any_site(edit rng: random.Rng, largest_volume: Int) -> Text {
  var text = "start 2027-01-{rng.between(20, 31)}\n", held = [0; 3]
  text.add("month_end {rng.between(1, 7)}\nhorizon {rng.between(1, 21)}\n")
  text.add("budget {pick(edit rng, ["1", "7", "60", "500", "4294967295"])}\n")
  for volume in 0..rng.between(1, 4) {
    size = rng.between(1, largest_volume)
    tier = min(rng.below(5), 2)
    held[tier] += size
    text.add("volume v{volume} extents={size} tier={Tier.all[tier].name}\n")
    text.add("reads {pick(edit rng, ["0", "0.05", "0.7", "2", "2.9", "3.4", "30"])}\n")
    for _ in 0..rng.below(3) {
      (first, last) = any_range(edit rng, size)
      mean = pick(edit rng, ["0.5", "150", "6000", "4999000"])
      when = pick(edit rng, ["", "drift=37", "on=weekdays", "on=month_end", "from=2027-02-03"])
      text.add("reads {mean} extents={first}-{last} {when}\n")
    }

    if rng.below(3) == 0 {
      (first, last) = any_range(edit rng, size)
      pinned_to = rng.below(3)
      held[tier] -= last - first + 1
      held[pinned_to] += last - first + 1
      text.add("pin {Tier.all[pinned_to].name} extents={first}-{last}\n")
    }
  }

  for i, tier in Tier.all {
    slots = held[i] + [0, 0, 1, 4, largest_volume / 4][rng.below(5)]
    text.add("tier {tier.name} slots={slots} spare={min(rng.below(5), slots)} ")
    text.add("read_us={[100, 1500, 9000][i]} copy_us={pick(edit rng, ["0", "900", "40000"])}\n")
  }

  text
}
