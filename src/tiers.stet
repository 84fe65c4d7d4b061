// The three kinds of disk, and what it costs to use them.

// These are in order of speed.
pub type Tier = fast | middling | slow

// A time in microseconds, of up to a minute.
pub type Micros = Int where 0 <= it <= max_micros
pub const max_micros = 60_000_000

// An extent's number, counted through all the volumes.
pub type Extent = u32

pub data Disks {
  slots: u32,       // how many extents fit
  read_us: Micros,  // the delay of one random read
  copy_us: Micros,  // the time to read or write a whole extent
  spare: u32 = 1,   // how many slots are kept empty, for extents to trade places through
}

pub data Tiers { fast: Disks, middling: Disks, slow: Disks }
  where fast.read_us < middling.read_us < slow.read_us

pub fn Tiers.of(self, tier: Tier) -> Disks {
  match tier {
    :fast => @fast
    :middling => @middling
    :slow => @slow
  }
}

// How many random reads an extent is expected to get while a move has to pay for itself.
pub type Score = u32
