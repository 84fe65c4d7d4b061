// The command for a real night. It reads the files, has real_night.stet work out the night, and
// saves the plan and then the state.
import file_details
import io
import ./destination
import ./inputs { File, unreadable }
import ./listing
import ./page { Page }
import ./refusal { Refusal }
import ./replay { Request }
import ./report
import ./site
import ./state { State }
import ./state_file { StateFile }

pub data Files { site: Path, reads: Path, state: Path, plan: Path }
pub data Outcome { report: Text, is_site_full: Bool }

// It fails with an io.Error only if the plan or the state can't be saved.
pub fn run(files: Files, request: Request, redo: Bool) -> Outcome {
  // The state is saved only after the whole plan, and bad input leaves both alone.
  claim before io.save(_, _, _) { io.save_or_print returned _ }
  claim before io.save_new(_, _, _) { io.save_or_print returned _ }
  claim if fails Refusal(_) { io.save_or_print never called }
  claim if succeeds { io.save returned _ or io.save_new returned _ }

  // The plan is checked apart from the others, since a bad path for it is a failure to save, while
  // a bad one for them is refused.
  others = [
    File { option: "SITE", path: files.site },
    File { option: "--reads", path: files.reads },
    File { option: "--state", path: files.state },
  ]

  inputs.check_all_differ(others)
  destination.check(files.plan, :real_night(others))
  turn = take_turn(files.state)
  described = inputs.read_site(files.site, site.parse_without_fitting)
  reads = inputs.read_day(files.reads, described)
  earlier = state_file.starting_point(inputs.read_state(files.state), reads.date, redo)
  night = replay.real_night(described, earlier else State.starting(described), reads, request)
  text = report.real_night(night, described)
  next = StateFile { latest: take night.state, earlier: :kept(earlier) }
  save(files, night.copies, next, turn is none)
  Outcome { report: text, is_site_full: described.is_full() }
}

// Two runs at once could leave one's plan beside the other's state. So a run locks the state, and
// tries again if the run that it waited for has replaced it. Returns none if there's none to lock.
fn take_turn(state: Path) -> io.File? {
  loop {
    if io.stat(state)?.kind != :file { return none }
    _ = io.open(state) catch e { fail unreadable(e) }
    file = io.open_to_write(state, create: false)
    file.lock()
    if io.stat(state) is some(now) and now.is_same_file(file.stat()) { return file }
  }
}

// A first run holds no lock, so it gives way if another has made the state meanwhile.
fn save(files: Files, copies: Page, next: StateFile, is_first: Bool) {
  state = next.encode()
  if is_first and io.stat(files.state) is not none { fail io.error(files.state, :exists) }
  io.save_or_print(files.plan, add => {
    add(listing.heading)
    add(copies.bytes())
  })

  if is_first {
    io.save_new(file_details.resolve_link(files.state), state)
  } else {
    io.save(files.state, state)
  }
}
