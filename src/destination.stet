// Checks that saving a plan won't destroy something else.
import io
import ./refusal { Refusal }
import ./state_file { first_line }

// Only an ordinary file is opened, so a pipe loses nothing and isn't waited for.
pub fn check(plan: Path) {
  if io.stat(plan)?.kind != :file { return }
  if not is_printed(plan) and io.is_same_file(plan, "/dev/stdout") { fail overwrites("the report") }

  // Standard output may have been opened for a user who can't read it.
  file = io.open(plan) catch e {
    if is_printed(plan) and e.reason is :denied { return }
    fail e
  }

  if file.read_exact(0, first_line.size) is some(start) and start == first_line.bytes {
    fail overwrites("a state")
  }
}

// These are the names for which `io.save_or_print` prints the plan in turn with the report.
pub fn is_printed(plan: Path) -> Bool { "{plan}" is "/dev/stdout" | "/dev/fd/1" }

fn overwrites(what: Str) -> Refusal { :other("--plan would overwrite {what}") }
