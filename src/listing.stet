// Lists every copy of every night, in order, as tab-separated lines.
import time { Date }
import ./blocks { block_size }
import ./page { Label, Page, max_number_size, put_label, put_number }
import ./places { after_moves, finds_each_extent }
import ./plan { Exchange, Plan, moves_of }
import ./site { Site }
import ./slots { Slots }
import ./tiers { Extent, Tier }

pub const heading = [
  "night_before", "exchange", "saving_us", "cost_us", "volume", "extent", "from", "from_slot", "to",
  "to_slot",
].join("\t") + "\n"

data Named { name: Label, start: Size, end: Size }

pub type Listing {
  pub readonly slots: Slots,
  tiers: List<Label>,
  volumes: List<Named>,
  first_volumes: List<Size>,  // for each block
}

pub fn Listing.new(site: Site, take slots: Slots) -> Listing {
  claim identical(result.slots, slots)

  volumes = site.volumes.map(volume => {
    Named { name: Label(volume.name), start: volume.extents.start, end: volume.extents.end }
  })

  first_volumes = List.filled_by(site.extents().ceil_div(block_size), block => {
    Size(volumes.partition_point(volume => volume.end <= block * block_size))
  })

  Listing { slots, tiers: Tier.all.map(tier => Label(tier.name)), volumes, first_volumes }
}

// Extents are scattered, so their slots are fetched this many exchanges before they're needed.
const lookahead = 12

// Every night has to be written, in order. The saving and the cost are the whole exchange's, and
// are repeated for each of its copies.
pub fn Listing.write(edit self, date: Date, plan: Plan, edit lines: Page) {
  proved require finds_each_extent(@slots.places, plan.moves())
  claim @slots.places == after_moves(old @slots.places, plan.moves())

  night = Label("{date}")
  for i, exchange in plan.exchanges {
    invariant @slots.places == after_moves(old @slots.places, moves_of(plan.exchanges[..i]))

    if plan.exchanges.get(i + lookahead) is some(later) {
      for k in 0..later.legs().size { @slots.prefetch(later.extents[k]) }
    }

    shared_start = lines.size
    var shared_size = 0
    for k, leg in exchange.legs() {
      invariant @slots.places
        == after_moves(old @slots.places, moves_of(plan.exchanges[..i]) + exchange.moves()[..k])

      proof next_copy(old @slots.places, plan.exchanges, i, k)
      extent = exchange.extents[k]
      (from_slot, to_slot) = @slots.move(extent, leg.from, leg.to)
      volume = @volume_of(extent)
      lines.add(night.size + volume.name.size + 8 * max_number_size, (edit out, start) => {
        var at = start
        if k == 0 {
          at = put_label(edit out, at, night)
          at = put_number(edit out, at, u64(i + 1))
          at = put_number(edit out, at, u64(exchange.saving))
          at = put_number(edit out, at, exchange.cost)
          shared_size = at - start
        } else {
          for from in 0..shared_size by 16 { out.copy16(shared_start + from, at + from) }
          at += shared_size
        }

        at = put_label(edit out, at, volume.name)
        at = put_number(edit out, at, u64(extent - volume.start))
        at = put_label(edit out, at, @tiers[Int(leg.from)])
        at = put_number(edit out, at, from_slot)
        at = put_label(edit out, at, @tiers[Int(leg.to)])
        put_number(edit out, at, to_slot, '\n')
      })
    }
  }
}

proof fn next_copy(before: [places.Place], exchanges: [Exchange], i: Int, k: Int) {
  require finds_each_extent(before, moves_of(exchanges))
  require 0 <= i < exchanges.size, 0 <= k < exchanges[i].moves().size

  own = exchanges[i].moves()
  done = moves_of(exchanges[..i]) + own[..k]
  claim after_moves(before, done).get(own[k].extent)
    == places.Place { tier: own[k].from, is_pinned: false }
  claim after_moves(before, moves_of(exchanges[..i]) + own[..k + 1])
    == after_moves(before, done)
      .with_item_at(own[k].extent, places.Place { tier: own[k].to, is_pinned: false })

  prove exchanges == exchanges[..i] + [exchanges[i]] + exchanges[i + 1..]
  prove moves_of(exchanges)[..done.size] == done and moves_of(exchanges)[done.size] == own[k]
}

inline fn Listing.volume_of(self, extent: Extent) -> read Named {
  later = @volumes[@first_volumes[extent / block_size]..]
  if extent < later[0].end { return later[0] }
  later[later.partition_point(volume => volume.end <= extent)]
}
