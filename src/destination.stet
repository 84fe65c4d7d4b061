// Decides what --plan may not overwrite: the run's other files, any state, and the report.
import io
import ./inputs { File }
import ./refusal { Refusal }
import ./state_file { first_line }

// The run's other files. The two commands word this refusal differently.
pub type Others = replay(site: Path) | real_night([File])

pub fn check(plan: Path, others: Others) {
  match others {
    :replay(site) => if io.is_same_file(plan, site) {
      fail Refusal.usage("--plan would overwrite the site file")
    }
    :real_night(files) => File { option: "--plan", path: plan }.check_differs_from(files)
  }

  // Only an ordinary file is opened, so a pipe loses nothing and isn't waited for.
  if io.stat(plan)?.kind != :file { return }
  if not is_printed(plan) and io.is_same_file(plan, "/dev/stdout") { fail overwrites("the report") }
  if holds_state(plan) { fail overwrites("a state") }
}

// These are the names for which `io.save_or_print` prints the plan in turn with the report.
pub fn is_printed(plan: Path) -> Bool { "{plan}" is "/dev/stdout" | "/dev/fd/1" }

fn holds_state(plan: Path) -> Bool {
  // Standard output may have been opened for a user who can't read it.
  file = io.open(plan) catch e {
    if is_printed(plan) and e.reason is :denied { return false }
    fail e
  }

  file.read_exact(0, first_line.size) is some(start) and start == first_line.bytes
}

fn overwrites(what: Str) -> Refusal { :other("--plan would overwrite {what}") }
