// Reads the files that a run is given. One that can't be read is refused, as a bad one is.
import io
import ./measured { Measured, Parser }
import ./refusal { Mistake, Refusal }
import ./site { Site }
import ./state_file { StateFile }

pub fn unreadable(e: io.Error) -> Refusal { :other("{e}") }

pub fn read_site(path: Path, parse: fn(Str) -> Site fails Mistake) -> Site {
  text = io.read_text(path) catch e { fail unreadable(e) }
  parse(text) catch e { fail Refusal.site(e) }
}

pub fn read_day(path: Path, site: Site) -> Measured {
  var parser = Parser(site)
  {
    io.reader(path).each_line(line => parser.add_line(line))
    parser.finish()
  } catch e {
    fail match e {
      io.Error(error) => unreadable(error)
      Mistake(mistake) => Refusal.reads(mistake)
    }
  }
}

// Returns none if there's no state yet.
pub fn read_state(path: Path) -> StateFile? {
  _ = (io.stat(path) catch e { fail unreadable(e) }) else return none
  saved = io.read(path) catch e { fail unreadable(e) }
  StateFile.decode(saved)
}
