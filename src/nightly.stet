// Reads a real night's files, and saves its plan and then its state.
import file_details
import io
import time { Date }
import ./destination { Overwrites }
import ./listing
import ./measured { Measured, Parser }
import ./page { Page }
import ./replay { RealNight }
import ./report
import ./site { Site }
import ./state { Refusal, State }
import ./state_file { CannotRedo, StateFile }
import ./statement { Mistake }
import ./whereabouts { Damaged }

// `name` is the path as the operator wrote it, after `option`.
pub data File { option: Text, name: Text, path: Path }
pub data Files { site: File, reads: File, state: File, plan: File }

// The rest of the command line.
pub data Request { done: u32?, after: Date?, redo: Bool, budget: u32? }

// No file has been changed.
pub data BadInput { message: Text }

pub data Outcome { report: Text, is_site_full: Bool }

// It fails with an io.Error only if the plan or the state can't be saved.
pub fn run(files: Files, request: Request) -> Outcome {
  // The state is saved only after the whole plan, and bad input leaves both alone.
  claim before io.save(_, _, _) { io.save_or_print returned _ }
  claim before io.save_new(_, _, _) { io.save_or_print returned _ }
  claim if fails BadInput(_) { io.save_or_print never called }
  claim if succeeds { io.save returned _ or io.save_new returned _ }

  check_all_differ([files.site, files.reads, files.state]) catch io.Error(e) { fail unreadable(e) }
  check_all_differ([files.site, files.reads, files.state, files.plan])
  destination.check(files.plan.path) catch Overwrites(e) { fail BadInput { message: e.message } }
  turn = take_turn(files.state.path)
  described = read_site(files.site)
  (night, earlier) = plan(files, described, request)
  text = report.real_night(night, described)
  next = StateFile { latest: take night.state, earlier: :kept(earlier) }
  save(files, night.copies, next, turn is none)
  Outcome { report: text, is_site_full: described.is_full() }
}

fn unreadable(e: io.Error) -> BadInput { BadInput { message: "{e}" } }
fn File.refusal(self, mistake: Mistake) -> BadInput { BadInput { message: mistake.text_in(@name) } }

fn check_all_differ(files: [File]) {
  for i, later in files {
    for earlier in files[..i] {
      if is_one_file(earlier.path, later.path) {
        fail BadInput { message: "{earlier.option} and {later.option} have to be different files" }
      }
    }
  }
}

// The state and the plan may not exist yet, and one may even be a link to where the other will be.
fn is_one_file(a: Path, b: Path) -> Bool {
  if io.stat(a) is not none or io.stat(b) is not none { return io.is_same_file(a, b) }
  (first, second) = (file_details.resolve_link(a), file_details.resolve_link(b))
  io.is_within(first, second) and io.is_within(second, first)
}

// Two runs at once could leave one's plan beside the other's state. So a run locks the state, and
// tries again if the run that it waited for has replaced it. Returns none if there's none to lock.
fn take_turn(state: Path) -> io.File? {
  loop {
    if io.stat(state)?.kind != :file { return none }
    _ = io.open(state) catch e { fail unreadable(e) }
    file = io.open_to_write(state, create: false)
    file.lock()
    if io.stat(state) is some(now) and now.is_same_file(file.stat()) { return file }
  }
}

// A first run holds no lock, so it gives way if another has made the state meanwhile.
fn save(files: Files, copies: Page, next: StateFile, is_first: Bool) {
  state = next.encode()
  if is_first and io.stat(files.state.path) is not none { fail io.error(files.state.path, :exists) }
  io.save_or_print(files.plan.path, add => {
    add(listing.heading)
    add(copies.bytes())
  })

  if is_first {
    io.save_new(file_details.resolve_link(files.state.path), state)
  } else {
    io.save(files.state.path, state)
  }
}

fn read_site(file: File) -> Site {
  text = io.read_text(file.path) catch e { fail unreadable(e) }
  site.parse_without_fitting(text) catch e { fail file.refusal(e) }
}

fn read_day(file: File, site: Site) -> Measured {
  var parser = Parser(site)
  {
    io.reader(file.path).each_line(line => parser.add_line(line))
    parser.finish()
  } catch e {
    fail match e {
      io.Error(error) => unreadable(error)
      Mistake(mistake) => file.refusal(mistake)
    }
  }
}

fn read_state(file: File) -> StateFile? {
  if io.stat(file.path) is none { none } else { StateFile.decode(io.read(file.path)) }
}

// Returns the night, and the state that it began from.
fn plan(files: Files, site: Site, request: Request) -> (RealNight, State?) {
  reads = read_day(files.reads, site)
  {
    earlier = state_file.starting_point(read_state(files.state), reads.date, request.redo)
    start = earlier else State.starting(site)
    budget = request.budget else site.budget
    (replay.real_night(site, start, reads, request.done, budget, request.after), earlier)
  } catch e {
    fail match e {
      io.Error(error) => unreadable(error)
      Damaged(_) => BadInput { message: "{files.state.name}: this is damaged, or isn't a state" }
      Refusal(:site(mistake)) => files.site.refusal(mistake)
      Refusal(:reads(mistake)) => files.reads.refusal(mistake)
      Refusal(:done_exceeds(copies)) => {
        BadInput { message: "--done can be at most {copies}, the length of the last plan" }
      }
      Refusal(:after_is_not(some(last))) => {
        BadInput { message: "--after should be the last run's day, {last}" }
      }
      Refusal(:after_is_not(none)) => BadInput { message: "--after can't be given on a first run" }
      CannotRedo(reason) => BadInput { message: "--redo needs {needed_for_redo(reason)}" }
    }
  }
}

fn needed_for_redo(reason: CannotRedo) -> Text {
  match reason {
    :no_state => "a run to replace, but there's no state"
    :not_kept => "the state from before the last run, which an older version didn't keep"
    :day_is_not(last) => "reads of the last run's day, {last}"
  }
}
