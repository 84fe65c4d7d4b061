// A state's file has the state after the last run, and the one before it for --redo to go back to.
import bytes { Bytes }
import time { Date }
import xxh
import ./state { State }
import ./whereabouts { Damaged }

pub data StateFile { latest: State, earlier: Earlier }

// What the last run began from, which is none for a first run. Older versions didn't keep it.
pub type Earlier = kept(State?) | not_kept

StateFile is Bytes { is_saved = true }

// The file has this line, the states, and a checksum of both.
pub const first_line = "tierplan state\n"

pub fn StateFile.encode(self) -> List<u8> {
  var saved = copy first_line.bytes
  bytes.encode_to(self, edit saved)
  saved.put_le64(xxh.xxh64(saved))
  saved
}

pub fn StateFile.decode(saved: [u8]) -> StateFile {
  summed = saved.slice(0, saved.size - 8) else fail Damaged {}
  body = summed.strip_prefix(first_line) else fail Damaged {}
  if saved.le64(summed.size) != xxh.xxh64(summed) { fail Damaged {} }
  if bytes.try_decode<StateFile>(body) is some(file) { return file }

  // Older versions saved just one state.
  latest = bytes.try_decode<State>(body) else fail Damaged {}
  StateFile { latest, earlier: :not_kept }
}

pub type CannotRedo = no_state | not_kept | day_is_not(Date)

// Returns the state that a run for this day begins from, or none if it counts as a first run.
pub fn starting_point(take file: StateFile?, day: Date, redo: Bool) -> State? {
  claim match old file {
    none => if redo { fails } else { succeeds and result is none }
    some(had) if not redo => succeeds and result is some(state) and identical(state, had.latest)
    some(had) => {
      if had.earlier is :kept(earlier) and had.latest.history.latest == day {
        succeeds and identical(result, earlier)
      } else {
        fails
      }
    }
  }

  StateFile { latest, earlier } = take file else {
    if redo { fail CannotRedo.no_state }
    return none
  }

  if not redo { return latest }
  :kept(before) = take earlier else fail CannotRedo.not_kept
  last = latest.history.latest else fail Damaged {}
  if day != last { fail CannotRedo.day_is_not(last) }
  before
}
