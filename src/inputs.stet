// Reads the files that a run is given. One that can't be read is refused, as a bad one is.
import file_details
import io
import ./measured { Measured, Parser }
import ./refusal { Mistake, Refusal }
import ./site { Site }
import ./state_file { StateFile }

pub fn unreadable(e: io.Error) -> Refusal { :other("{e}") }

// `option` is how the command line gave it.
pub data File { option: Text, path: Path }

pub fn check_all_differ(files: [File]) {
  for i, file in files {
    file.check_differs_from(files[..i]) catch io.Error(e) { fail unreadable(e) }
  }
}

pub fn File.check_differs_from(self, others: [File]) {
  for other in others {
    if is_one_file(other.path, @path) {
      fail Refusal.other("{other.option} and {@option} have to be different files")
    }
  }
}

// The state and the plan may not exist yet, and one may even be a link to where the other will be.
fn is_one_file(a: Path, b: Path) -> Bool {
  if io.stat(a) is not none or io.stat(b) is not none { return io.is_same_file(a, b) }
  (first, second) = (file_details.resolve_link(a), file_details.resolve_link(b))
  io.is_within(first, second) and io.is_within(second, first)
}

pub fn read_site(path: Path, parse: fn(Str) -> Site fails Mistake) -> Site {
  text = io.read_text(path) catch e { fail unreadable(e) }
  parse(text) catch e { fail Refusal.site(e) }
}

pub fn read_day(path: Path, site: Site) -> Measured {
  var parser = Parser(site)
  {
    io.reader(path).each_line(line => parser.add_line(line))
    parser.finish()
  } catch e {
    fail match e {
      io.Error(error) => unreadable(error)
      Mistake(mistake) => Refusal.reads(mistake)
    }
  }
}

// Returns none if there's no state yet.
pub fn read_state(path: Path) -> StateFile? {
  _ = (io.stat(path) catch e { fail unreadable(e) }) else return none
  saved = io.read(path) catch e { fail unreadable(e) }
  StateFile.decode(saved)
}
