// Lists every copy of every night, in order, as tab-separated lines.
import ./replay { Day }
import ./site { Site, Volume }
import ./slots { Slots }
import ./tiers { Extent }

pub const heading = [
  "night_before", "exchange", "saving_us", "cost_us", "volume", "extent", "from", "from_slot", "to",
  "to_slot",
].join("\t") + "\n"

pub type Listing { slots: Slots }

pub fn Listing.new(site: Site) -> Listing { Listing { slots: Slots(site) } }

// Every day has to be written, in order. The saving and the cost are the whole exchange's, and are
// repeated for each of its copies.
pub fn Listing.write<E>(edit self, day: Day, site: Site, add: fn([u8]) fails E) fails E {
  date = "{day.date}"
  var line = ""
  for i, exchange in day.plan.exchanges {
    for k, leg in exchange.legs() {
      extent = exchange.extents[k]
      (from_slot, to_slot) = @slots.move(extent, leg.from, leg.to)
      volume = volume_of(extent, site)
      line.clear()
      line.add("{date}\t{i + 1}\t{exchange.saving}\t{exchange.cost}\t")
      line.add("{volume.name}\t{extent - volume.extents.start}\t")
      line.add("{leg.from.name}\t{from_slot}\t{leg.to.name}\t{to_slot}\n")
      add(line)
    }
  }
}

fn volume_of(extent: Extent, site: Site) -> read Volume {
  site.volumes[site.volumes.partition_point(volume => volume.extents.end <= extent)]
}
