// Where one day's reads come from.
import ./blocks { Span }
import ./measured { Measured }
import ./patch { BlockReads }
import ./traffic { Simulation, Today }

pub type Source = simulated(read Simulation, Today) | measured(read Measured)

// Returns a source that's enough for these extents.
pub fn Source.near(self, extents: Span) -> Source {
  match self {
    :simulated(simulation, today) => :simulated(simulation, today.near(extents))
    :measured(day) => :measured(day)
  }
}

// Gives the reads of the block that begins with extent `start`.
pub inline fn Source.fill(self, start: Size, edit reads: BlockReads, meanwhile: fn(Int)) {
  match self {
    :simulated(simulation, today) => simulation.fill(today, start, edit reads, meanwhile)
    :measured(day) => day.fill(start, edit reads)
  }
}
