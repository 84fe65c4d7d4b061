// A state's file has the state after the last run, and the one before it for --redo to go back to.
import bytes { Bytes }
import time { Date }
import xxh
import ./refusal { Refusal }
import ./state { State }

pub data StateFile { latest: State, earlier: Earlier }

// What the last run began from, which is none for a first run. Older versions didn't keep it.
pub type Earlier = kept(State?) | not_kept

StateFile is Bytes { is_saved = true }

// The file has this line, the states, and a checksum of both.
pub const first_line = "tierplan state\n"

pub fn StateFile.encode(self) -> List<u8> {
  var saved = copy first_line.bytes
  bytes.encode_to(self, edit saved)
  saved.put_le64(xxh.xxh64(saved))
  saved
}

pub fn StateFile.decode(saved: [u8]) -> StateFile {
  summed = saved.slice(0, saved.size - 8) else fail refusal.damaged
  body = summed.strip_prefix(first_line) else fail refusal.damaged
  if saved.le64(summed.size) != xxh.xxh64(summed) { fail refusal.damaged }
  if bytes.try_decode<StateFile>(body) is some(file) { return file }

  // Older versions saved just one state.
  latest = bytes.try_decode<State>(body) else fail refusal.damaged
  StateFile { latest, earlier: :not_kept }
}

// Returns the state that a run for this day begins from, or none if it counts as a first run.
pub fn starting_point(take file: StateFile?, day: Date, redo: Bool) -> State? {
  claim match old file {
    none => if redo { fails } else { succeeds and result is none }
    some(had) if not redo => succeeds and result is some(state) and identical(state, had.latest)
    some(had) => {
      if had.earlier is :kept(earlier) and had.latest.history.latest == day {
        succeeds and identical(result, earlier)
      } else {
        fails
      }
    }
  }

  StateFile { latest, earlier } = take file else {
    if redo { fail redo_needs("a run to replace, but there's no state") }
    return none
  }

  if not redo { return latest }
  :kept(before) = take earlier
    else fail redo_needs("the state from before the last run, which an older version didn't keep")

  last = latest.history.latest else fail refusal.damaged
  if day != last { fail redo_needs("reads of the last run's day, {last}") }
  before
}

fn redo_needs(what: Str) -> Refusal { :other("--redo needs {what}") }
