// Lists every copy of every night, in order, as tab-separated lines.
import ./replay { Day }
import ./site { Site, Volume }
import ./tiers { Extent }

pub const heading = [
  "night_before", "exchange", "saving_us", "cost_us", "volume", "extent", "from", "from_slot", "to",
  "to_slot",
].join("\t") + "\n"

// The saving and the cost are the whole exchange's, and are repeated for each of its copies.
pub fn write<E>(day: Day, site: Site, add: fn([u8]) fails E) fails E {
  date = "{day.date}"
  var done = 0, line = ""
  for i, exchange in day.plan.exchanges {
    for step in day.plan.steps[done..done + exchange.moves.size] {
      volume = volume_of(step.extent, site)
      line.clear()
      line.add("{date}\t{i + 1}\t{exchange.saving}\t{exchange.cost}\t")
      line.add("{volume.name}\t{step.extent - volume.extents.start}\t")
      line.add("{step.from.tier.name}\t{step.from.slot}\t{step.to.tier.name}\t{step.to.slot}\n")
      add(line)
    }

    done += exchange.moves.size
  }
}

fn volume_of(extent: Extent, site: Site) -> read Volume {
  site.volumes[site.volumes.partition_point(volume => volume.extents.end <= extent)]
}
