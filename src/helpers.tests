import time { Date }
import ./tiers { Disks, Tiers }

// Tiers whose reads take 1, 4 and 10 microseconds.
pub fn small_tiers(slots: [u32; 3], copy_us: u8 = 0, spare: u32 = 0) -> Tiers {
  Tiers {
    fast: Disks { slots: slots[0], read_us: 1, copy_us, spare },
    middling: Disks { slots: slots[1], read_us: 4, copy_us, spare },
    slow: Disks { slots: slots[2], read_us: 10, copy_us, spare },
  }
}

pub fn date(text: Str) -> Date { Date.parse(text) else panic("a test has a bad date") }
